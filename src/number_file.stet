// A file that holds a sequence of numbers, and is written and read as a stream. Histories and
// volumes are both kept in one.
//
// After a line that names its kind, the file is a series of frames. Each has its payload's size and
// a CRC-32C of all the payloads so far, both as 32 little-endian bits, and then the payload: whole
// numbers in LEB128. An empty frame ends the file. A reader hands out no number that it hasn't
// checked.
import crc
import io
import leb128

const header_bytes = 8
const max_payload_bytes = 1 << 16

pub table Kind | first_line: Str {
  history      | "agevol history 1\n"
  volume       | "agevol volume 1\n"
}

pub table Damage | message: Str {
  wrong_kind     | "it isn't the kind that this command reads"
  cut_short      | "it ends too soon"
  bad_checksum   | "a checksum is wrong"
  extra_data     | "it goes on after its end"
  bad_number     | "a number is out of range"
}

pub type Writer { ready: List<u8>, payload: List<u8> = [], checksum: u32 = 0 }

pub fn Writer.new(kind: Kind) -> Writer { Writer { ready: copy kind.first_line.bytes } }

pub inline fn Writer.put(edit self, number: Int) { @put_u64(u64(number)) }

pub inline fn Writer.put_u64(edit self, number: u64) {
  if @payload.size > max_payload_bytes - leb128.max_size { @end_frame() }
  leb128.put(edit @payload, number)
}

fn Writer.end_frame(edit self) {
  @checksum = crc.crc32c(@checksum, @payload)
  @ready.put_le32(u32(@payload.size))
  @ready.put_le32(@checksum)
  @ready.extend(@payload)
  @payload.clear()
}

// Passes on the frames that are complete, so that they needn't stay in memory.
pub fn Writer.drain<E>(edit self, write: fn([u8]) fails E) {
  if @ready.is_empty() { return }
  write(@ready)
  @ready.clear()
}

pub fn Writer.finish<E>(take self, write: fn([u8]) fails E) {
  if not @payload.is_empty() { @end_frame() }
  @end_frame()
  @drain(write)
}

pub type Reader { input: io.Reader, payload: List<u8> = [], at: Int = 0, checksum: u32 = 0 }

pub fn Reader.open(path: Path, kind: Kind) -> Reader {
  var input = io.reader(path)
  _ = input.fill(kind.first_line.size)
  if not input.buffered().starts_with(kind.first_line) { fail Damage.wrong_kind }
  input.skip(kind.first_line.size)
  Reader { input }
}

pub inline fn Reader.next_u64(edit self) -> u64 {
  if @at == @payload.size and not @read_frame() { fail Damage.cut_short }
  leb128.read(@payload, edit @at) else fail Damage.bad_number
}

pub inline fn Reader.next(edit self) -> Size { Size.of(@next_u64()) else fail Damage.bad_number }

// Fails unless the file ends here.
pub fn Reader.finish(take self) {
  if @at < @payload.size or @read_frame() or @input.fill(1) > 0 { fail Damage.extra_data }
}

// Returns false for the empty frame at the end.
fn Reader.read_frame(edit self) -> Bool {
  if @input.fill(header_bytes) < header_bytes { fail Damage.cut_short }
  size = Int(@input.buffered().load_le32(0))
  checksum = @input.buffered().load_le32(4)
  @input.skip(header_bytes)
  if size > max_payload_bytes { fail Damage.bad_number }
  if @input.fill(size) < size { fail Damage.cut_short }

  @payload = copy @input.buffered()[..size]
  @at = 0
  @input.skip(size)
  @checksum = crc.crc32c(@checksum, @payload)
  if @checksum != checksum { fail Damage.bad_checksum }
  size > 0
}

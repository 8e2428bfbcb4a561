// A file that holds a sequence of numbers, and is written and read as a stream. Histories and
// volumes are both kept in one.
//
// After a line that names its kind, the file is a series of frames. Each has its payload's size and
// a CRC-32C of all the payloads so far, both as 32 little-endian bits, and then the payload: whole
// numbers in LEB128. An empty frame ends the file. A reader hands out no number that it hasn't
// checked.
import crc
import io
import leb128 { encoding }
import ./number_file_spec { adding_a_number, is_short_number, low_bytes, short_encoding, spells }

const header_bytes = 8
const max_payload_bytes = 1 << 16

pub table Kind | first_line: Str {
  history      | "agevol history 1\n"
  volume       | "agevol volume 1\n"
}

pub table Damage | message: Str {
  wrong_kind     | "it isn't the kind that this command reads"
  cut_short      | "it ends too soon"
  bad_checksum   | "a checksum is wrong"
  extra_data     | "it goes on after its end"
  bad_number     | "a number is out of range"
}

// Numbers in LEB128. Their lengths vary too much to predict, so the usual ones take no branch.
pub type Numbers { buffer: List<u8> = [], size: Size = 0 }
  claim @size <= @buffer.size

pub spec fn Numbers.bytes(self) -> [u8] { @buffer[..min(@size, @buffer.size)] }

pub fn Numbers.new() -> Numbers { Numbers {} }

pub inline fn Numbers.put(edit self, number: Int) { @put_u64(u64(number)) }

pub inline fn Numbers.put_u64(edit self, number: u64) {
  claim @bytes() == (old self).bytes() + encoding(number)

  if number >= 1 << 28 { return @put_long(number) }

  halves = (number & 0x3fff) | ((number >> 14) << 16)
  digits = (halves & 0x7f_007f) | ((halves & 0x3f80_3f80) << 1)
  last = Int(number >= 1 << 7) + Int(number >= 1 << 14) + Int(number >= 1 << 21)
  word = u32(digits) | (u32(0x80_8080) >> (24 - 8 * last))
  proof short_encoding(word, last + 1, number)
  @put_bytes(word, last + 1)
}

// The same as two calls of `put`, and quicker if the numbers are small.
pub inline fn Numbers.put_pair(edit self, first: u64, second: u64) {
  claim @bytes() == (old self).bytes() + encoding(first) + encoding(second)

  if first >= 1 << 14 or second >= 1 << 7 {
    @put_u64(first)
    return @put_u64(second)
  }

  more = Int(first >= 1 << 7)
  digits = first + (first & 0x3f80) + u64(more << 7) + (second << (8 + 8 * more))
  @put_bytes(u32(digits), 2 + more)
}

inline fn Numbers.put_bytes(edit self, bytes: u32, count: Size) {
  proved require count <= 4
  claim @bytes() == (old self).bytes() + low_bytes(bytes, count)

  at = @size
  if at + 4 > @buffer.size { @buffer.grow_by(4096, 0) }
  @buffer.store_le32(at, bytes)
  @size = at + count
}

fn Numbers.put_long(edit self, number: u64) {
  claim @bytes() == (old self).bytes() + encoding(number)

  var rest = number
  while rest >= 0x80 {
    invariant @bytes() + encoding(rest) == (old self).bytes() + encoding(number)

    @put_bytes(u32(rest & 0x7f) | 0x80, 1)
    rest >>= 7
  }

  @put_bytes(u32(rest), 1)
}

pub fn Numbers.extend(edit self, more: Numbers) {
  claim @bytes() == (old self).bytes() + more.bytes()

  @buffer.truncate(@size)
  @buffer.extend(more.buffer[..more.size])
  @size += more.size
}

// The first frame's header starts with the file's first line.
pub type Writer {
  pub numbers: Numbers = Numbers {},
  header: List<u8>,
  checksum: u32 = 0,
  framed: ProofOnly<List<u8>> = proof_only([]),  // the payloads that it has passed on
}

// The payloads of all its frames, including those that it has yet to pass on.
pub spec fn Writer.payloads(self) -> [u8] { @framed + @numbers.bytes() }

pub fn Writer.new(kind: Kind) -> Writer { Writer { header: copy kind.first_line.bytes } }

// Passes on the frames that are complete, so that they needn't stay in memory.
pub fn Writer.drain<E>(edit self, write: fn([u8]) fails E) {
  claim if succeeds { @payloads() == (old self).payloads() }

  @drain_to(max_payload_bytes, write)
}

pub fn Writer.finish<E>(take self, write: fn([u8]) fails E) {
  @drain_to(0, write)
  @write_frame(0, 0, write)
}

// A frame ends once the longest number might not fit.
fn Writer.drain_to<E>(edit self, most_left: Size, write: fn([u8]) fails E) {
  claim if succeeds {
    @payloads() == (old self).payloads() and @numbers.size <= most_left
  }

  if @numbers.size <= most_left { return }

  var from = 0
  while @numbers.size - from > most_left {
    var to = min(from + max_payload_bytes - leb128.max_size + 1, @numbers.size)
    while to < @numbers.size and @numbers.buffer[to - 1] >= 0x80 { to += 1 }
    @write_frame(from, to, write)
    from = to
  }

  @numbers.size -= from
  @numbers.buffer.copy_items(from, 0, @numbers.size)
}

fn Writer.write_frame<E>(edit self, from: Size, to: Size, write: fn([u8]) fails E) {
  payload = @numbers.buffer[from..to]
  @checksum = crc.crc32c(@checksum, payload)
  @header.put_le32(u32(payload.size))
  @header.put_le32(@checksum)
  write(@header)
  write(payload)
  @framed = proof_only(@framed + payload)
  @header.clear()
}

pub type Reader {
  input: io.Reader,
  payload: List<u8> = [],
  at: Int = 0,
  checksum: u32 = 0,
  passed: ProofOnly<List<u8>> = proof_only([]),                 // the payloads before this one
  pub readonly numbers: ProofOnly<List<u64>> = proof_only([]),  // all that it has read
}
  claim 0 <= @at <= @payload.size and spells(@payloads(), @numbers)

// The payloads of its frames, as far as it has read.
pub spec fn Reader.payloads(self) -> [u8] { @passed + @payload[..@at.clamp(0, @payload.size)] }

pub fn Reader.open(path: Path, kind: Kind) -> Reader {
  claim if succeeds { result.numbers.is_empty() }

  var input = io.reader(path)
  _ = input.fill(kind.first_line.size)
  if not input.buffered().starts_with(kind.first_line) { fail Damage.wrong_kind }
  input.skip(kind.first_line.size)
  Reader { input }
}

pub fn Reader.next_u64(edit self) -> u64 {
  claim if succeeds { @numbers == old @numbers + [result] }

  if @at == @payload.size and not @read_frame() { fail Damage.cut_short }
  spec start = @at
  number = leb128.read(@payload, edit @at) else fail Damage.bad_number
  proof number_file_spec.rest_is_ignored(@payload[start..], @payload[start..@at])
  proof adding_a_number(@passed + @payload[..start], @numbers, @payload[start..@at], number)
  @numbers = proof_only(@numbers + [number])
  number
}

pub inline fn Reader.next(edit self) -> Size {
  claim if succeeds { @numbers == old @numbers + [u64(result)] }

  at = @at
  if at + 4 <= @payload.size {
    bytes = @payload.load_le32(at)
    ends = ~bytes & 0x8080_8080
    if ends != 0 {
      digits = bytes & (ends ^ (ends - 1))
      halves = (digits & 0x7f_007f) | ((digits & 0x7f00_7f00) >> 1)
      number = (halves & 0x3fff) | ((halves >> 16) << 14)
      @pass(ends.trailing_zeros() / 8 + 1, proof_only(bytes), proof_only(u64(number)))
      return number
    }
  }

  Size.of(@next_u64()) else fail Damage.bad_number
}

// Reads two numbers of the sizes that `put_pair` is quick for, if that's what comes next and the
// first one's low bits are as given. It leaves a frame's first and last numbers to `next`.
pub inline fn Reader.next_pair_if(edit self, mask: u8, low_bits: u8) -> (u16, u8)? {
  claim if result is some((first, second)) {
    @numbers == old @numbers + [u64(first)] + [u64(second)]
      and (mask >= 0x80 or (first & mask) == low_bits)
  } else {
    @numbers == old @numbers
  }

  bytes = try @payload.le32(@at)
  more = (bytes >> 7) & 1
  rest = bytes >> Int(8 * more)
  if (bytes & mask) != low_bits or (rest & 0x8080) != 0 { return none }

  (first, second) = (u16((bytes & 0x7f) | (more * ((rest & 0x7f) << 7))), u8.wrap(rest >> 8))
  @pass(1 + more, proof_only(bytes), proof_only(u64(first)))
  @pass(1, proof_only(rest >> 8), proof_only(u64(second)))
  (first, second)
}

// Moves past a number that's in the first `count` bytes of a word.
inline fn Reader.pass(edit self, count: Int, word: ProofOnly<u32>, number: ProofOnly<u64>) {
  proved require is_short_number(word, count, number)
  proved require @at + count <= @payload.size
    and @payload[@at..@at + count] == low_bytes(word, count)
  claim @numbers == old @numbers + [number] and @at == old @at + count

  proof number_file_spec.short_number(word, count, number)
  proof adding_a_number(@payloads(), @numbers, low_bytes(word, count), number)
  @at += count
  @numbers = proof_only(@numbers + [number])
}

// Fails unless the file ends here.
pub fn Reader.finish(take self) {
  if @at < @payload.size or @read_frame() or @input.fill(1) > 0 { fail Damage.extra_data }
}

// Returns false for the empty frame at the end.
fn Reader.read_frame(edit self) -> Bool {
  proved require @at == @payload.size
  claim @payloads() == (old self).payloads() and @numbers == old @numbers

  if @input.fill(header_bytes) < header_bytes { fail Damage.cut_short }
  size = Int(@input.buffered().load_le32(0))
  checksum = @input.buffered().load_le32(4)
  @input.skip(header_bytes)
  if size > max_payload_bytes { fail Damage.bad_number }
  if @input.fill(size) < size { fail Damage.cut_short }

  @passed = proof_only(@passed + @payload)
  @payload = copy @input.buffered()[..size]
  @at = 0
  @input.skip(size)
  @checksum = crc.crc32c(@checksum, @payload)
  if @checksum != checksum { fail Damage.bad_checksum }
  size > 0
}

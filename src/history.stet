// Records the calls that a fresh file system is given, and replays them.
//
// A history is a number file: the capacity, the seed, the calls, an end mark and the fingerprint of
// the final layout. It holds no block numbers, so a replay has to work the layout out again.
import ./calls { Call, Caller }
import ./file_system { FileSystem }
import ./number_file { Damage, Reader, Writer }
import ./volume { Capacity, FileId, Slot, Volume, block_bytes }

// A call's first number has its Code in the low bits. Above them is how many files are newer than
// the one that it names, which is nearly always few. An append has a second number for its size.
// The order of these cases is part of the format.
type Code = end | create | wait | delete | append_blocks | append_bytes
const code_bits = 3

// A fresh file system that can't be changed without its history saying so.
pub type Recorder { pub readonly system: FileSystem, writer: Writer }

pub fn Recorder.new(capacity: Capacity, seed: u64) -> Recorder {
  var writer = Writer.new(:history)
  writer.numbers.put(capacity)
  writer.numbers.put_u64(seed)
  Recorder { system: FileSystem.new(capacity, seed), writer }
}

pub inline fn Recorder.create(edit self) -> Slot {
  @put_code(:create, 0)
  @system.create()
}

pub inline fn Recorder.append(edit self, slot: Slot, bytes: Size) {
  if bytes % block_bytes == 0 {
    @put_blocks(slot, bytes / block_bytes)
  } else {
    @put_code(:append_bytes, @files_newer_than(slot))
    @writer.numbers.put(bytes)
  }

  @system.append(slot, bytes)
}

// The same as an append of `blocks * block_bytes`.
pub inline fn Recorder.append_blocks(edit self, slot: Slot, blocks: Size) {
  @put_blocks(slot, blocks)
  @system.append_blocks(slot, blocks)
}

inline fn Recorder.put_blocks(edit self, slot: Slot, blocks: Size) {
  @writer.numbers.put_pair(first_number(:append_blocks, @files_newer_than(slot)), u64(blocks))
}

pub fn Recorder.delete_all(edit self, slots: [Slot]) {
  for slot in slots { @system.prefetch(slot) }
  for slot in slots { @put_code(:delete, @files_newer_than(slot)) }
  @system.delete_all(slots)
}

pub fn Recorder.wait(edit self) {
  @put_code(:wait, 0)
  @system.wait()
}

inline fn Recorder.files_newer_than(self, slot: Slot) -> Size {
  @system.directory.newest - @system.directory.ids[slot]
}

inline fn Recorder.put_code(edit self, code: Code, newer_files: Size) {
  @writer.numbers.put_u64(first_number(code, newer_files))
}

inline fn first_number(code: Code, newer_files: Size) -> u64 {
  (u64(newer_files) << code_bits) | u64(Int(code))
}

// Passes on the part of the history that's ready.
pub fn Recorder.drain<E>(edit self, write: fn([u8]) fails E) { @writer.drain(write) }

// Passes on the rest of the history, and returns the volume that it leads to, and its fingerprint.
pub fn Recorder.finish<E>(take self, write: fn([u8]) fails E) -> (Volume, u64) {
  @put_code(:end, 0)
  Recorder { system, writer } = take self
  disk = system.unmount()
  fingerprint = disk.fingerprint()
  var ending = writer
  ending.numbers.put_u64(fingerprint)
  ending.finish(write)
  (disk, fingerprint)
}

pub table Mismatch | message: Str {
  refused_call     | "the file system refuses one of its calls"
  other_layout     | "its calls don't lead to the layout that was recorded"
}

// Makes a history's calls on a fresh file system. After each, `observe` gets the call and the
// number of the newest file.
pub fn replay<E>(path: Path, observe: fn(Call, FileId) fails E) -> Volume {
  (opened, capacity, seed) = open(path)
  var reader = opened, caller = Caller.new(capacity, seed)
  while read_call(edit reader, caller.newest_file()) is some(call) {
    caller.apply(call) catch _ { fail Mismatch.refused_call }
    observe(call, caller.newest_file())
  }

  disk = caller.unmount()
  check_ending(reader, disk)
  disk
}

// Returns a reader that's at the first call, the capacity and the seed.
pub fn open(path: Path) -> (Reader, Capacity, u64) {
  var reader = Reader.open(path, :history)
  capacity = Capacity.of(reader.next()) else fail Damage.bad_number
  seed = reader.next_u64()
  (reader, capacity, seed)
}

// Reads what follows the end mark, and fails unless this is the volume that was recorded.
// Returns its fingerprint.
pub fn check_ending(take reader: Reader, disk: Volume) -> ignorable u64 {
  recorded = reader.next_u64()
  if recorded != disk.fingerprint() { fail Mismatch.other_layout }
  reader.finish()
  recorded
}

// Returns none at the end mark.
pub inline fn read_call(edit reader: Reader, newest_file: FileId) -> Call? {
  number = reader.next()
  code = Code.all.get(number % (1 << code_bits)) else fail Damage.bad_number
  file = Size.of(newest_file - (number >> code_bits)) else fail Damage.bad_number
  match code {
    :end => none
    :create => :create
    :wait => :wait
    :delete => :delete(file)
    :append_bytes => :append(file, reader.next())
    :append_blocks => {
      blocks = reader.next()
      if blocks > volume.max_blocks { fail Damage.bad_number }
      :append(file, blocks * block_bytes)
    }
  }
}

// Reads the commonest call, if it's next: an append of a few whole blocks to one of the newest
// files. Returns how many files are newer, and the blocks.
pub inline fn read_short_append(edit reader: Reader) -> (u16, u8)? {
  (number, blocks) = try reader.next_pair_if((1 << code_bits) - 1, u8(Int(Code.append_blocks)))
  (number >> code_bits, blocks)
}

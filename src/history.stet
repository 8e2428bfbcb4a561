// Records the calls that a fresh file system is given, and replays them.
//
// A history is a number file: the capacity, the seed, the calls, an end mark and the fingerprint of
// the final layout. It holds no block numbers, so a replay has to work the layout out again.
import ./calls { Call, Caller }
import ./file_system { FileSystem }
import ./file_system_spec { PlainSystem, deletions, is_outcome, outcome }
import ./history_spec { adding_a_call, is_call, is_end_mark, leads_to, records, records_all }
import ./number_file { Damage, Reader, Writer }
import ./number_file_spec { bytes_for }
import ./volume { Capacity, FileId, Slot, Volume, block_bytes }

// A call's first number has its Code in the low bits. Above them is how many files are newer than
// the one that it names, which is nearly always few. An append has a second number for its size.
// The order of these cases is part of the format.
type Code = end | create | wait | delete | append_blocks | append_bytes
const code_bits = 3

// The history so far.
type Journal {
  writer: Writer,
  capacity: ProofOnly<Capacity>,
  numbers: ProofOnly<List<u64>>,
  calls: ProofOnly<List<Call>> = proof_only([]),
}
  claim @writer.payloads() == bytes_for(@numbers) and records(@numbers, @capacity, @calls)

inline fn Journal.put(edit self, first: u64, call: ProofOnly<Call>) {
  proved require is_call([first], outcome(@calls).directory.newest, call)
  claim @has_added(old self, call)

  @writer.numbers.put_u64(first)
  proof adding_a_call(@numbers, @capacity, @calls, [first], call)
  (@numbers, @calls) = (proof_only(@numbers + [first]), proof_only(@calls + [call]))
}

// An append of whole blocks usually has a pair of small numbers.
inline fn Journal.put_append(
  edit self,
  code: Code,
  newer_files: Size,
  size: u64,
  call: ProofOnly<Call>,
) {
  spec numbers = [first_number(code, newer_files), size]
  proved require is_call(numbers, outcome(@calls).directory.newest, call)
  claim @has_added(old self, call)

  if code == :append_blocks {
    @writer.numbers.put_pair(first_number(code, newer_files), size)
  } else {
    @writer.numbers.put_u64(first_number(code, newer_files))
    @writer.numbers.put_u64(size)
  }

  proof adding_a_call(@numbers, @capacity, @calls, numbers, call)
  (@numbers, @calls) = (proof_only(@numbers + numbers), proof_only(@calls + [call]))
}

spec fn Journal.has_added(self, before: Journal, call: Call) -> Bool {
  @calls == before.calls + [call]
    and outcome(@calls) == outcome(before.calls).after_call(call)
    and @capacity == before.capacity
}

// A fresh file system that can't be changed without its history saying so.
pub type Recorder { pub readonly system: FileSystem, journal: Journal }
  claim @system.plain() == outcome(@journal.calls) and @system.layout.capacity == @journal.capacity

pub fn Recorder.new(capacity: Capacity, seed: u64) -> Recorder {
  var writer = Writer.new(:history)
  writer.numbers.put(capacity)
  writer.numbers.put_u64(seed)
  journal = Journal {
    writer,
    capacity: proof_only(capacity),
    numbers: proof_only([u64(capacity), seed]),
  }

  Recorder { system: FileSystem.new(capacity, seed), journal }
}

pub inline fn Recorder.create(edit self) -> Slot {
  claim @journal.calls == old @journal.calls + [Call.create]

  @journal.put(first_number(:create, 0), proof_only(:create))
  @system.create()
}

pub inline fn Recorder.append(edit self, slot: Slot, bytes: Size) {
  spec call = Call.append((old self).id_in(slot), bytes)
  claim @journal.calls == old @journal.calls + [call]

  newer_files = @system.directory.files_newer_than(slot)
  @system.append(slot, bytes)
  if bytes % block_bytes == 0 {
    @journal.put_append(:append_blocks, newer_files, u64(bytes / block_bytes), proof_only(call))
  } else {
    @journal.put_append(:append_bytes, newer_files, u64(bytes), proof_only(call))
  }
}

pub inline fn Recorder.append_blocks(edit self, slot: Slot, blocks: Size) {
  spec call = Call.append((old self).id_in(slot), blocks * block_bytes)
  claim @journal.calls == old @journal.calls + [call]

  newer_files = @system.directory.files_newer_than(slot)
  @system.append_blocks(slot, blocks)
  @journal.put_append(:append_blocks, newer_files, u64(blocks), proof_only(call))
}

pub fn Recorder.delete_all(edit self, slots: [Slot]) {
  spec ids = (old @system.directory).ids_in(slots)
  claim @journal.calls == old @journal.calls + deletions(ids)

  for slot in slots { @system.prefetch(slot) }
  for done, slot in slots {
    invariant @journal.calls == old @journal.calls + deletions(ids[..done])

    @journal.put(
      first_number(:delete, @system.directory.files_newer_than(slot)),
      proof_only(:delete(ids[done])),
    )
  }

  proof file_system_spec.calling_in_turn(PlainSystem {}, old @journal.calls, deletions(ids))
  @system.delete_all(slots)
}

pub fn Recorder.wait(edit self) {
  claim @journal.calls == old @journal.calls + [Call.wait]

  @journal.put(first_number(:wait, 0), proof_only(:wait))
  @system.wait()
}

spec fn Recorder.id_in(self, slot: Slot) -> FileId { @system.directory.ids.get(slot) else 0 }

inline fn first_number(code: Code, newer_files: Size) -> u64 {
  claim result == 8 * newer_files + Int(code)

  (u64(newer_files) << code_bits) | u64(Int(code))
}

// Passes on the part of the history that's ready.
pub fn Recorder.drain(edit self, write: fn([u8])) { @journal.writer.drain(write) }

// Passes on the rest of the history, and returns the volume that it leads to, and its fingerprint.
pub fn Recorder.finish<E>(take self, write: fn([u8]) fails E) -> (Volume, u64) {
  claim if succeeds {
    any Writer.finish(writer, _) returned _ { leads_to(writer.payloads(), result.0) }
  }

  spec (numbers, calls) = (@journal.numbers + [first_number(:end, 0)], @journal.calls)
  Recorder { system, journal } = take self
  disk = system.unmount()
  fingerprint = disk.fingerprint()
  var ending = take journal.writer
  ending.numbers.put_u64(first_number(:end, 0))
  ending.numbers.put_u64(fingerprint)
  prove ending.payloads() == bytes_for(numbers + [fingerprint])
  proof number_file_spec.numbers_read_back(numbers + [fingerprint])
  proof history_spec.ending_a_history(ending.payloads(), numbers, fingerprint, calls, disk)
  ending.finish(write)
  (disk, fingerprint)
}

pub table Mismatch | message: Str {
  refused_call     | "the file system refuses one of its calls"
  other_layout     | "its calls don't lead to the layout that was recorded"
}

// Makes a history's calls on a fresh file system. After each, `observe` gets the call and the
// number of the newest file.
pub fn replay<E>(path: Path, observe: fn(Call, FileId) fails E) -> Volume {
  claim if succeeds {
    any Reader.finish(reader) returned _ { leads_to(reader.payloads(), result) }
  }

  (opened, capacity, seed) = open(path)
  var reader = opened, caller = Caller.new(capacity, seed)
  spec var calls = List<Call>()
  loop {
    invariant records(reader.numbers, capacity, calls) and caller.system.plain() == outcome(calls)
    invariant caller.system.layout.capacity == capacity

    spec before = reader.numbers
    call = read_call(edit reader, caller.newest_file()) else break
    proof adding_a_call(before, capacity, calls, reader.numbers[before.size..], call)
    spec calls = calls + [call]
    caller.apply(call) catch _ { fail Mismatch.refused_call }
    observe(call, caller.newest_file())
  }

  disk = caller.unmount()
  check_ending(reader, disk, proof_only(calls))
  disk
}

// Returns a reader that's at the first call, the capacity and the seed.
pub fn open(path: Path) -> (Reader, Capacity, u64) {
  claim if succeeds { result.0.numbers == [u64(result.1), result.2] }

  var reader = Reader.open(path, :history)
  capacity = Capacity.of(reader.next()) else fail Damage.bad_number
  seed = reader.next_u64()
  (reader, capacity, seed)
}

// Reads what follows the end mark, and fails unless this is the volume that was recorded.
// Returns its fingerprint.
pub fn check_ending(
  take reader: Reader,
  disk: Volume,
  calls: ProofOnly<List<Call>>,
) -> ignorable u64 {
  proved require records_all(reader.numbers, disk.capacity, calls) and is_outcome(disk, calls)
  claim if succeeds {
    any Reader.finish(ended) returned _ {
      leads_to(ended.payloads(), disk) and history_spec.recorded_calls(ended.payloads()) == calls
    }
  }

  spec numbers = reader.numbers
  recorded = reader.next_u64()
  proof history_spec.ending_a_history(reader.payloads(), numbers, recorded, calls, disk)
  if recorded != disk.fingerprint() { fail Mismatch.other_layout }
  reader.finish()
  recorded
}

// Returns none at the end mark.
pub inline fn read_call(edit reader: Reader, newest_file: FileId) -> Call? {
  spec start = old reader.numbers.size
  claim if succeeds {
    (old reader.numbers).is_prefix_of(reader.numbers)
      and if result is some(call) {
        is_call(reader.numbers[start..], newest_file, call)
      } else {
        reader.numbers.size == start + 1 and is_end_mark(reader.numbers[start])
      }
  }

  number = reader.next()
  code = Code.all.get(number % (1 << code_bits)) else fail Damage.bad_number
  file = Size.of(newest_file - (number >> code_bits)) else fail Damage.bad_number
  match code {
    :end => none
    :create => :create
    :wait => :wait
    :delete => :delete(file)
    :append_bytes => :append(file, reader.next())
    :append_blocks => {
      blocks = reader.next()
      if blocks > volume.max_blocks { fail Damage.bad_number }
      :append(file, blocks * block_bytes)
    }
  }
}

// Reads the commonest call, if it's next: an append of a few whole blocks to one of the newest
// files. Returns how many files are newer, and the blocks.
pub inline fn read_short_append(edit reader: Reader) -> (u16, u8)? {
  claim if result is some((newer_files, blocks)) {
    reader.numbers == old reader.numbers + [first_number(:append_blocks, newer_files), u64(blocks)]
  } else {
    reader.numbers == old reader.numbers
  }

  (number, blocks) = try reader.next_pair_if((1 << code_bits) - 1, u8(Int(Code.append_blocks)))
  (number >> code_bits, blocks)
}

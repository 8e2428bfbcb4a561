// The spec of history.stet: which calls a history's numbers stand for. It's only for the claims,
// and none of it runs.
import ./calls { Call }
import ./direct_count
import ./file_system_spec { is_outcome }
import ./number_file_spec { numbers_in }
import ./volume { Volume, block_bytes, max_blocks }

// Whether the volume is the one that a history with these payloads leads to.
pub spec fn leads_to(payloads: [u8], disk: Volume) -> Bool {
  numbers = numbers_in(payloads)
  numbers.size >= 2 and numbers[0] == disk.capacity and is_outcome(disk, calls_in(numbers[2..], 0))
}

// A history leads to only one layout.
pub proof fn replay_is_exact(payloads: [u8], aged: Volume, replayed: Volume) {
  require leads_to(payloads, aged), leads_to(payloads, replayed)
  claim replayed.capacity == aged.capacity and replayed.directory.plain() == aged.directory.plain()
  claim every slot in aged.files {
    direct_count.blocks_of(replayed.extents.stored, slot)
      == direct_count.blocks_of(aged.extents.stored, slot)
  }
}

// Whether the history reaches this hour, and the volume is the one that it had at that hour's end.
pub spec fn passes_through(payloads: [u8], hour: Int, disk: Volume) -> Bool {
  calls = recorded_calls(payloads)
  numbers_in(payloads).first() == u64(disk.capacity)
    and disk.age == hour <= waits_in(calls)
    and is_outcome(disk, calls_through(calls, hour))
}

pub spec fn waits_in(calls: [Call]) -> Int { calls.count(call => call is :wait) }

// The calls before wait number `hour + 1`, or all of them if there's no such wait.
pub spec fn calls_through(calls: [Call], hour: Int) -> [Call] {
  if calls.is_empty() or waits_in(calls) <= hour { return calls }
  calls_through(calls[..calls.size - 1], hour)
}

// Whether each hour that has ended in `earlier` ends in just the same way in `calls`.
pub spec fn keeps_past_hours(earlier: [Call], calls: [Call]) -> Bool {
  waits_in(earlier) <= waits_in(calls) and every hour in 0..waits_in(earlier) {
    calls_through(calls, hour) == calls_through(earlier, hour)
  }
}

pub proof fn adding_later_calls(earlier: [Call], calls: [Call]) {
  require earlier.is_prefix_of(calls)
  decreases calls.size
  claim keeps_past_hours(earlier, calls)

  if calls.size > earlier.size { adding_later_calls(earlier, calls[..calls.size - 1]) }
}

// The calls of a history with these payloads.
pub spec fn recorded_calls(payloads: [u8]) -> [Call] {
  numbers = numbers_in(payloads)
  if numbers.size < 2 { [] } else { calls_in(numbers[2..], 0) }
}

// The calls before the end mark.
spec fn calls_in(numbers: [u64], newest_file: Int) -> [Call] {
  opaque

  decreases numbers.size

  call = first_call(numbers, newest_file) else return []
  [call] + calls_in(numbers[call_size(numbers[0])..], newest_file + Int(call is :create))
}

spec fn call_size(first: u64) -> Int {
  if first % 8 >= 4 { 2 } else { 1 }
}

pub spec fn is_end_mark(number: u64) -> Bool { number % 8 == 0 }

pub spec fn first_call(numbers: [u64], newest_file: Int) -> Call? {
  first = try numbers.first()
  file = newest_file - first / 8
  if not 0 <= file <= Size.largest() or numbers.size < call_size(first) { return none }

  match first % 8 {
    1 => :create
    2 => :wait
    3 => :delete(file)
    4 if numbers[1] <= max_blocks => :append(file, Int(numbers[1]) * block_bytes)
    5 if numbers[1] <= Size.largest() => :append(file, Int(numbers[1]))
    else => none
  }
}

// Whether the numbers are this call, with nothing left over.
pub spec fn is_call(numbers: [u64], newest_file: Int, call: Call) -> Bool {
  numbers.size > 0
    and numbers.size == call_size(numbers[0])
    and first_call(numbers, newest_file) == call
}

spec fn are_calls(numbers: [u64], newest_file: Int, calls: [Call]) -> Bool {
  decreases calls.size

  call = calls.first() else return numbers.is_empty()
  first_call(numbers, newest_file) == call
    and are_calls(numbers[call_size(numbers[0])..], newest_file + Int(call is :create), calls[1..])
}

// Whether the numbers are a history's start, and then these calls.
pub spec fn records(numbers: [u64], capacity: Int, calls: [Call]) -> Bool {
  opaque

  claim if numbers.size == 2 and numbers[0] == capacity and calls.is_empty() { result }

  numbers.size >= 2 and numbers[0] == capacity and are_calls(numbers[2..], 0, calls)
}

// The same, and then the end mark.
pub spec fn records_all(numbers: [u64], capacity: Int, calls: [Call]) -> Bool {
  numbers.last() is some(last)
    and is_end_mark(last)
    and records(numbers[..numbers.size - 1], capacity, calls)
}

pub proof fn adding_a_call(numbers: [u64], capacity: Int, calls: [Call], more: [u64], call: Call) {
  require records(numbers, capacity, calls)
  require is_call(more, file_system_spec.outcome(calls).directory.newest, call)
  claim records(numbers + more, capacity, calls + [call])
  claim file_system_spec.outcome(calls + [call]) == file_system_spec.outcome(calls).after_call(call)

  one_more_call(numbers[2..], 0, calls, more, call)
}

proof fn one_more_call(numbers: [u64], newest_file: Int, calls: [Call], more: [u64], call: Call) {
  require are_calls(numbers, newest_file, calls)
  require is_call(more, newest_file + calls.count(made => made is :create), call)
  decreases calls.size
  claim are_calls(numbers + more, newest_file, calls + [call])

  if calls.first() is some(first) {
    spec size = call_size(numbers[0])
    one_more_call(numbers[size..], newest_file + Int(first is :create), calls[1..], more, call)
  }
}

// Recorded calls read back as the same calls, whatever follows the end mark.
proof fn calls_read_back(numbers: [u64], newest_file: Int, calls: [Call], ending: [u64]) {
  require are_calls(numbers, newest_file, calls), ending.size > 0, is_end_mark(ending[0])
  decreases calls.size
  claim calls_in(numbers + ending, newest_file) == calls

  if calls.first() is some(first) {
    spec size = call_size(numbers[0])
    calls_read_back(numbers[size..], newest_file + Int(first is :create), calls[1..], ending)
  }
}

pub proof fn ending_a_history(
  payloads: [u8],
  numbers: [u64],
  fingerprint: u64,
  calls: [Call],
  disk: Volume,
) {
  require numbers_in(payloads) == numbers + [fingerprint]
  require records_all(numbers, disk.capacity, calls), is_outcome(disk, calls)
  claim leads_to(payloads, disk) and recorded_calls(payloads) == calls

  spec last = numbers.size - 1
  calls_read_back(numbers[..last][2..], 0, calls, [numbers[last], fingerprint])
}

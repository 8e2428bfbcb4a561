import io
import random
import system { FakeDisk }
import ./helpers { unpacked }

with Fs, Disk, FileInfo, FileControl = FakeDisk.new()

// Returns false, and does nothing, if the file is missing or there's no room.
fn Recorder.attempt(edit self, call: Call) -> Bool {
  match call {
    :create => _ = @create()
    :wait => @wait()
    :delete(id) => @delete_all([@slot_of(id) else return false])
    :append(id, bytes) => {
      slot = @slot_of(id) else return false
      if @system.directory.blocks_needed(slot, bytes) > @system.layout.free_blocks() {
        return false
      }

      @append(slot, bytes)
    }
  }

  true
}

fn Recorder.slot_of(self, id: FileId) -> Slot? {
  if id == 0 { none } else { u32(try @system.directory.ids.find(id)) }
}

test "a replay makes the same calls, and gives the same volume" (seed: u64) {
  var rng = random.new(seed), recorder = Recorder.new(60, seed), made = List<Call>()
  for _ in 0..rng.below(200) {
    id = rng.between(0, recorder.system.directory.newest + 1)
    call: Call = match rng.below(6) {
      0 => :create
      1 => :wait
      2 => :delete(id)
      3 => :append(id, rng.below(4) * 4096)
      else => :append(id, rng.below(40_000))
    }

    if recorder.attempt(call) { made.push(call) }
  }

  var contents = List<u8>(), seen = List<Call>()
  (recorded, _) = recorder.finish(piece => contents.extend(piece))
  io.save("history", contents)
  expect unpacked(replay("history", (call, _) => seen.push(call))) == unpacked(recorded)
  expect seen == made
}

fn replay_numbers(numbers: [u64]) -> Volume {
  io.save("history", helpers.encoded(:history, numbers))
  replay("history", (_, _) => {})
}

test "the format stays as it is" {
  var expected = Volume.empty(capacity: 9, seed: 7, age: 1)
  expected.add(1, volume.File { ..helpers.file_at([(0, 2), (3, 1)]), bytes: 8192 + 5 })
  expect unpacked(replay_numbers([9, 7, 1, 4, 2, 1, 5, 1, 13, 5, 2, 3, 0, expected.fingerprint()]))
    == unpacked(expected)
}

test "a history with good checksums and wrong contents is refused" {
  expect replay_numbers([0, 7, 0, 0]) fails Damage.bad_number
  expect replay_numbers([9, 7, 6]) fails Damage.bad_number
  expect replay_numbers([9, 7, 1, 19]) fails Damage.bad_number
  expect replay_numbers([9, 7, 1, 4, 1 << 56]) fails Damage.bad_number
  expect replay_numbers([9, 7, 1]) fails Damage.cut_short
  expect replay_numbers([9, 7, 3]) fails Mismatch.refused_call
  expect replay_numbers([9, 7, 1, 5, 1, 5, 1 << 56]) fails Mismatch.refused_call
  expect replay_numbers([9, 7, 1, 0, 12345]) fails Mismatch.other_layout
}

test "a history may leave no files, and then its fingerprint is the capacity" {
  expect replay_numbers([50, 7, 1, 3, 0, 50]).files.is_empty()
  expect replay_numbers([51, 7, 1, 3, 0, 50]) fails Mismatch.other_layout
}

test "made-up calls are refused without a panic" (numbers: List<u64>) {
  // Numbers that ended with the capacity could be a good history, as above.
  capacity: u64 = if numbers.last() == 50 { 51 } else { 50 }
  start: List<u64> = [capacity, 7, 1]
  expect replay_numbers(start + numbers) fails _
}

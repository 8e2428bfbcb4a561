import random
import system { FakeDisk }
import ./history { Recorder }
import ./plain { Unpacked, unpacked }

with Fs, Disk, FileInfo, FileControl = FakeDisk.new()

type Outcome = volume(Unpacked) | damaged(Damage) | mismatch(Mismatch)

fn outcome_of(replay: fn() -> Volume fails io.Error | Damage | Mismatch) -> Outcome {
  disk = replay() catch failure {
    return match failure {
      Damage(damage) => :damaged(damage)
      Mismatch(mismatch) => :mismatch(mismatch)
      io.Error(_) => panic("the fake disk doesn't fail")
    }
  }

  :volume(unpacked(disk))
}

test "any history gives the volume that was recorded" (seed: u64, batch: u8) {
  var rng = random.new(seed), recorder = Recorder.new(300, seed), files = List<Slot>()
  for _ in 0..rng.below(400) {
    match if files.is_empty() { 0 } else { rng.below(9) } {
      0..=2 => files.push(recorder.create())
      3 => recorder.wait()
      4 | 5 => recorder.delete_all([files.swap_remove(rng.below(files.size))])
      else => {
        bytes = min(rng.below(90_000), 4096 * recorder.system.layout.free_blocks())
        recorder.append(files[rng.below(files.size)], bytes)
      }
    }
  }

  var contents = List<u8>()
  (recorded, _) = recorder.finish(piece => contents.extend(piece))
  io.save("history", contents)
  expect unpacked(rebuild("history", Int(batch) + 1).0) == unpacked(recorded)
}

test "a bad history is refused for its first fault, as in a plain replay" (seed: u32, batch: u8) {
  pieces: List<List<u64>> = [
    [1],
    [1],
    [1],
    [2],
    [3],
    [11],
    [4, 2],
    [4, 4],
    [12, 3],
    [5, 100],
    [4, 0],
    [5, 1 << 56],
    [6],
    [1 << 40],
    [0, 1],
  ]

  var rng = random.new(seed), numbers: List<u64> = [9, 7, 1, 1]
  for _ in 0..rng.below(12) { numbers.extend(pieces[rng.below(pieces.size)]) }
  io.save("history", plain.encoded(:history, numbers))
  expect outcome_of(() => rebuild("history", batch % 9 + 1).0)
    == outcome_of(() => history.replay("history", (_, _) => {}))
}

// Records calls on files of any age, and returns the history and the volume. Each file has to have
// the size and the hour that its calls gave it.
fn record(calls: Int) -> (List<u8>, Unpacked) {
  var rng = random.new(1), recorder = Recorder.new(100 * calls, 1), contents = List<u8>()
  var files = List<(Slot, Int)>(), expected = Map<Int, (Int, Int)>(), newest = 0, now = 0
  for _ in 0..calls {
    match if files.is_empty() { 0 } else { rng.below(10) } {
      0 | 1 => {
        newest += 1
        files.push((recorder.create(), newest))
        expected[newest] = (now, 0)
      }
      2 => {
        (slot, id) = files.swap_remove(rng.below(files.size))
        recorder.delete_all([slot])
        _ = expected.swap_remove(id)
      }
      3 => {
        recorder.wait()
        recorder.drain(piece => contents.extend(piece))
        now += 1
      }
      else => {
        (slot, id) = files[rng.below(files.size)]
        bytes = rng.below(140) * [4096, 100][rng.below(2)]
        recorder.append(slot, bytes)
        expected[id].1 += bytes
      }
    }
  }

  disk = unpacked(recorder.finish(piece => contents.extend(piece)).0)
  expect disk.files.size == expected.size
  for id, file in disk.files { expect (Int(file.created), Int(file.bytes)) == expected[id] }
  (contents, disk)
}

fn outcomes_for(contents: [u8]) -> List<Outcome> {
  io.save("history", contents)
  [
    outcome_of(() => rebuild("history").0),
    outcome_of(() => history.replay("history", (_, _) => {})),
  ]
}

test "a history of several frames, with calls on old files, is accepted" {
  (contents, recorded) = record(60_000)
  expect contents.size > 2 << 16
  expect outcomes_for(contents).all(found => found == :volume(recorded))
}

test "both replays refuse a history with any cut or any flipped bit" {
  (contents, _) = record(20)
  for at in 0..contents.size {
    expect outcomes_for(contents[..at]).all(found => found is :damaged(_))
    for bit in 0..8 {
      var damaged = copy contents
      damaged[at] ^= u8(1 << bit)
      expect outcomes_for(damaged).all(found => found is :damaged(_))
    }
  }
}

test "a short append is refused if its file is deleted, is number 0, or is before that" {
  refused = Outcome.mismatch(:refused_call)
  (newer_files, expected) = each((0, refused), (1, refused), (2, Outcome.damaged(:bad_number)))
  contents = plain.encoded(:history, [9, 7, 1, 3, u64(8 * newer_files + 4), 1, 0, 1 << 40])
  expect outcomes_for(contents) == [expected, expected]
}

test "a read that fails never gives another volume, or passes for damage" {
  (contents, recorded) = record(20)
  io.save("history", contents)
  simulate(() => {
    (disk, _) = rebuild("history", 4) catch io.Error(_) { return }
    expect unpacked(disk) == recorded
  })
}

test "a read that fails in a later frame is reported as a failed read" {
  var numbers: List<u64> = [9, 7]
  numbers.grow_by(1 << 19, 2)  // These are all waits.
  io.save("history", plain.encoded(:history, numbers))
  (reader, capacity, _) = history.open("history")
  var stream = Stream { decoder: Decoder { reader, capacity: proof_only(capacity) } }
  var layout = Layout.new(capacity)

  Disk.read_at_yielding.answer_next(:failed(:denied))
  delivery = stream.next(numbers.size) else panic("the history hasn't ended")
  expect lay_out(edit layout, delivery) fails io.Error(_)
  expect stream.next(1) is none
}

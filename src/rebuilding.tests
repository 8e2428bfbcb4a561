import random
import system { FakeDisk }
import ./file_system_model { Model }
import ./helpers { Unpacked, unpacked }
import ./history { Recorder }

with Fs, Disk, FileInfo, FileControl = FakeDisk.new()

type Outcome = volume(Unpacked) | damaged(Damage) | mismatch(Mismatch) | too_young(Hour)

fn outcome_of(replay: fn() -> Volume fails io.Error | Damage | Mismatch | TooYoung) -> Outcome {
  disk = replay() catch failure {
    return match failure {
      Damage(damage) => :damaged(damage)
      Mismatch(mismatch) => :mismatch(mismatch)
      TooYoung(young) => :too_young(young.age)
      io.Error(_) => panic("the fake disk doesn't fail")
    }
  }

  :volume(unpacked(disk))
}

// Returns the volume that it leads to.
fn save_any_history(seed: u64) -> Unpacked {
  var rng = random.new(seed), recorder = Recorder.new(300, seed), files = List<Slot>()
  for _ in 0..rng.below(400) {
    match if files.is_empty() { 0 } else { rng.below(9) } {
      0..=2 => files.push(recorder.create())
      3 => recorder.wait()
      4 | 5 => recorder.delete_all([files.swap_remove(rng.below(files.size))])
      else => {
        bytes = min(rng.below(90_000), 4096 * recorder.system.layout.free_blocks())
        recorder.append(files[rng.below(files.size)], bytes)
      }
    }
  }

  var contents = List<u8>()
  (recorded, _) = recorder.finish(piece => contents.extend(piece))
  io.save("history", contents)
  unpacked(recorded)
}

test "any history gives the volume that was recorded" (seed: u64, batch: u8) {
  recorded = save_any_history(seed)
  expect unpacked(rebuild("history", Int(batch) + 1).0) == recorded
}

test "a bad history is refused for its first fault, as in a plain replay" (seed: u32, batch: u8) {
  pieces: List<List<u64>> = [
    [1],
    [1],
    [1],
    [2],
    [3],
    [11],
    [4, 2],
    [4, 4],
    [12, 3],
    [5, 100],
    [4, 0],
    [5, 1 << 56],
    [6],
    [1 << 40],
    [0, 1],
  ]

  var rng = random.new(seed), numbers: List<u64> = [9, 7, 1, 1]
  for _ in 0..rng.below(12) { numbers.extend(pieces[rng.below(pieces.size)]) }
  io.save("history", helpers.encoded(:history, numbers))
  expected = outcome_of(() => history.replay("history", (_, _) => {}))
  expect outcome_of(() => rebuild("history", batch % 9 + 1).0) == expected
  for hour in 0..3 {
    expect outcome_of(() => rebuild_at("history", hour, batch % 9 + 1).0) == expected
  }
}

// Records calls on files of any age, and returns the history and the volume. Each file has to have
// the size and the hour that its calls gave it.
fn record(calls: Int) -> (List<u8>, Unpacked) {
  var rng = random.new(1), recorder = Recorder.new(100 * calls, 1), contents = List<u8>()
  var files = List<(Slot, Int)>(), expected = Map<Int, (Int, Int)>(), newest = 0, now = 0
  for _ in 0..calls {
    match if files.is_empty() { 0 } else { rng.below(10) } {
      0 | 1 => {
        newest += 1
        files.push((recorder.create(), newest))
        expected[newest] = (now, 0)
      }
      2 => {
        (slot, id) = files.swap_remove(rng.below(files.size))
        recorder.delete_all([slot])
        _ = expected.swap_remove(id)
      }
      3 => {
        recorder.wait()
        recorder.drain(piece => contents.extend(piece))
        now += 1
      }
      else => {
        (slot, id) = files[rng.below(files.size)]
        bytes = rng.below(140) * [4096, 100][rng.below(2)]
        recorder.append(slot, bytes)
        expected[id].1 += bytes
      }
    }
  }

  disk = unpacked(recorder.finish(piece => contents.extend(piece)).0)
  expect disk.files.size == expected.size
  for id, file in disk.files { expect (Int(file.created), Int(file.bytes)) == expected[id] }
  (contents, disk)
}

fn outcomes_for(contents: [u8]) -> List<Outcome> {
  io.save("history", contents)
  [
    outcome_of(() => rebuild("history").0),
    outcome_of(() => history.replay("history", (_, _) => {})),
  ]
}

test "a history of several frames, with calls on old files, is accepted" {
  (contents, recorded) = record(60_000)
  expect contents.size > 2 << 16
  expect outcomes_for(contents).all(found => found == :volume(recorded))
}

test "both replays refuse a history with any cut or any flipped bit" {
  (contents, _) = record(20)
  for at in 0..contents.size {
    expect outcomes_for(contents[..at]).all(found => found is :damaged(_))
    for bit in 0..8 {
      var damaged = copy contents
      damaged[at] ^= u8(1 << bit)
      expect outcomes_for(damaged).all(found => found is :damaged(_))
    }
  }
}

test "a short append is refused if its file is deleted, is number 0, or is before that" {
  refused = Outcome.mismatch(:refused_call)
  (newer_files, expected) = each((0, refused), (1, refused), (2, Outcome.damaged(:bad_number)))
  contents = helpers.encoded(:history, [9, 7, 1, 3, u64(8 * newer_files + 4), 1, 0, 1 << 40])
  expect outcomes_for(contents) == [expected, expected]
}

test "a read that fails never gives another volume, or passes for damage" {
  (contents, recorded) = record(20)
  io.save("history", contents)
  simulate(() => {
    (disk, _) = rebuild("history", 4) catch io.Error(_) { return }
    expect unpacked(disk) == recorded
  })
}

test "a read that fails in a later frame is reported as a failed read" {
  var numbers: List<u64> = [9, 7]
  numbers.grow_by(1 << 19, 2)  // These are all waits.
  io.save("history", helpers.encoded(:history, numbers))
  (reader, capacity, _) = history.open("history")
  var stream = Stream { decoder: Decoder { reader, capacity: proof_only(capacity) } }
  var layout = Layout.new(capacity)

  Disk.read_at_yielding.answer_next(:failed(:denied))
  delivery = stream.next(numbers.size, Hour.largest()) else panic("the history hasn't ended")
  expect lay_out(edit layout, delivery) fails io.Error(_)
  expect stream.next(1, Hour.largest()) is none
}

// Each file's hour of creation, size and blocks, by its number.
type Listing = Map<Int, (Int, Int, List<Int>)>

fn listing_of(disk: Volume) -> Listing {
  var files: Listing = Map()
  disk.each_file((id, file) => files[id] = (file.created, file.bytes, helpers.blocks_of(file)))
  files
}

// Gives the plain file system the history's calls before wait number `hour + 1`.
fn plain_listing_at(capacity: Int, hour: Int) -> Listing {
  var model = Model { is_used: List.filled(capacity, false) }, created = Map<Int, Int>(), waits = 0
  _ = history.replay("history", (call, newest_file) => {
    if call is :wait { waits += 1 }
    if call is :create { created[newest_file] = waits }
    if waits <= hour { expect model.apply(call) is none }
  })

  var files: Listing = Map()
  for id, blocks in model.blocks {
    files[id] = (created[id], model.bytes.get(id) else 0, blocks)
  }

  files
}

test "every hour of a history has the files that the plain file system had" (seed: u64, batch: u8) {
  recorded = save_any_history(seed)
  for hour in 0..=recorded.age {
    (disk, fingerprint) = rebuild_at("history", hour, Int(batch) + 1)
    expect (disk.capacity, disk.seed, disk.age) == (recorded.capacity, seed, hour)
    expect listing_of(disk) == plain_listing_at(recorded.capacity, hour)
    expect fingerprint == disk.fingerprint()
  }
}

test "the last hour is the recorded volume, and a later one is refused" (seed: u64, batch: u8) {
  recorded = save_any_history(seed)
  expect unpacked(rebuild_at("history", recorded.age, Int(batch) + 1).0) == recorded
  for hour in [recorded.age + 1, Hour.largest()] {
    expect outcome_of(() => rebuild_at("history", hour, Int(batch) + 1).0)
      == :too_young(recorded.age)
  }
}

test "a cut or a flipped bit is refused, even in a later frame than the hour" {
  (contents, _) = record(60_000)
  at = each(contents.size / 2, contents.size - 1)
  var flipped = copy contents
  flipped[at] ^= 1
  for damaged in [copy contents[..at], flipped] {
    io.save("history", damaged)
    expect outcome_of(() => rebuild_at("history", 1).0) is :damaged(_)
  }
}

test "a read that fails never gives another hour's volume, or passes for the history's end" {
  (contents, recorded) = record(100)
  expect recorded.age > 1
  io.save("history", contents)
  expected = plain_listing_at(recorded.capacity, 1)
  simulate(() => {
    (disk, _) = rebuild_at("history", 1, 4) catch io.Error(_) { return }
    expect listing_of(disk) == expected
  })
}

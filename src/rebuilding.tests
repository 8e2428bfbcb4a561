import random
import system { FakeDisk }
import ./history { Recorder }
import ./plain { Unpacked, unpacked }

with Fs, Disk, FileInfo, FileControl = FakeDisk.new()

type Outcome = volume(Unpacked) | damaged(Damage) | mismatch(Mismatch)

fn outcome_of(replay: fn() -> Volume fails io.Error | Damage | Mismatch) -> Outcome {
  disk = replay() catch failure {
    return match failure {
      Damage(damage) => :damaged(damage)
      Mismatch(mismatch) => :mismatch(mismatch)
      io.Error(_) => panic("the fake disk doesn't fail")
    }
  }

  :volume(unpacked(disk))
}

test "any history gives the volume that was recorded" (seed: u64, batch: u8) {
  var rng = random.new(seed), recorder = Recorder.new(300, seed), files = List<Slot>()
  for _ in 0..rng.below(400) {
    match if files.is_empty() { 0 } else { rng.below(9) } {
      0..=2 => files.push(recorder.create())
      3 => recorder.wait()
      4 | 5 => recorder.delete_all([files.swap_remove(rng.below(files.size))])
      else => {
        bytes = min(rng.below(90_000), 4096 * recorder.system.layout.free_blocks())
        recorder.append(files[rng.below(files.size)], bytes)
      }
    }
  }

  var contents = List<u8>()
  (recorded, _) = recorder.finish(piece => contents.extend(piece))
  io.save("history", contents)
  expect unpacked(rebuild("history", Int(batch) + 1).0) == unpacked(recorded)
}

test "a bad history is refused for its first fault, as in a plain replay" (seed: u32, batch: u8) {
  pieces: List<List<u64>> = [
    [1],
    [1],
    [1],
    [2],
    [3],
    [11],
    [4, 2],
    [4, 4],
    [12, 3],
    [5, 100],
    [4, 0],
    [5, 1 << 56],
    [6],
    [1 << 40],
    [0, 1],
  ]

  var rng = random.new(seed), numbers: List<u64> = [9, 7, 1, 1]
  for _ in 0..rng.below(12) { numbers.extend(pieces[rng.below(pieces.size)]) }
  io.save("history", plain.encoded(:history, numbers))
  expect outcome_of(() => rebuild("history", batch % 9 + 1).0)
    == outcome_of(() => history.replay("history", (_, _) => {}))
}

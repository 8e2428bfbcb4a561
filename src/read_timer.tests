import random { Rng }
import ./helpers { file_at }
import ./volume { File }

pub const capacity = 100_000

// Some of its jumps are short enough to read through, and some go backward.
pub fn scattered_file(edit rng: Rng) -> File {
  var runs = List<(u32, u32)>(), end = 0
  for _ in 0..rng.between(1, 200) {
    start = if rng.chance(0.5) { end + rng.below(20) } else { rng.below(capacity / 2) }
    end = start + rng.between(1, 4)
    runs.push((u32(start), u32(end - start)))
  }

  file_at(runs)
}

test "any part takes as long as a file of just its blocks, however the file grew" (seed: u32) {
  var rng = random.new(seed)
  file = scattered_file(edit rng)
  original = 1 + rng.below(file.extents.size)
  var timer = ReadTimer.new(file.extents[..original], capacity)
  for gained in file.extents[original..].chunks(rng.between(1, 70)) { timer.extend(gained) }

  blocks = helpers.blocks_of(file).map(block => Extent { start: u32(block), length: 1 })
  for _ in 0..30 {
    to = 1 + rng.below(blocks.size)
    from = rng.below(to)
    for drive, seconds in timing.time_extents(blocks[from..to], capacity) {
      expect (timer.time(from, to)[drive] - seconds).abs() < 1e-12
    }
  }
}

import random
import ./helpers
import ./twins { Twins }

// All that could be kept for a file, from its first read on.
data Kept { timer: ReadTimer, original_blocks: Int, original_seconds: ByDrive<F64> }

fn Kept.new(extents: [Extent], capacity: Capacity) -> Kept {
  Kept {
    timer: ReadTimer.new(extents, capacity),
    original_blocks: volume.blocks_in(extents),
    original_seconds: timing.time_extents(extents, capacity),
  }
}

fn Kept.time(self, from: Int, to: Int) -> ByDrive<F64> {
  if from == 0 and to == @original_blocks { @original_seconds } else { @timer.time(from, to) }
}

test "any read takes the time that a timer kept from the first gives, to the last bit" (seed: u32) {
  var rng = random.new(seed), pair = Twins.of(helpers.volume_of(100_000, []))
  var cache = ReadCache.new(), files = Map<Slot, Kept>()
  slots = [pair.add_slot(), pair.add_slot(), pair.add_slot()]
  for _ in 0..100 {
    slot = slots[rng.below(2)]
    blocks = volume.blocks_for(pair.sizes[slot])
    if blocks == 0 or rng.chance(0.1) {
      for _ in 0..[1, 2, 31, 32, 33, 65, 150][rng.below(7)] {
        pair.append(slot, rng.between(4096, 12_000))
        if rng.chance(0.95) { pair.append(slots[2], rng.between(4096, 9000)) }
      }
    } else if rng.chance(0.15) {
      pair.clear(slot)
      cache.forget(slot)
      _ = files.swap_remove(slot)
    } else {
      edit kept = files.get_or_insert(slot, Kept.new(pair.aged.extents_of(slot), 100_000))
      kept.timer.extend(pair.aged.last_blocks(slot, blocks - kept.timer.blocks()))
      end = if rng.chance(0.8) { blocks } else { kept.original_blocks }
      to = if rng.chance(0.7) { end } else { rng.between(1, blocks) }
      from = if rng.chance(0.7) { 0 } else { rng.below(to) }
      expect cache.time(pair.aged, slot, blocks, from, to) == kept.time(from, to)
    }
  }
}

test "few timers are kept for files that are read once, or only whole, or have few extents" {
  (extents, reads, from, timers) =
    each((40, 1, 0, 0), (40, 1, 7, 1), (40, 3, 0, 0), (9, 1, 7, 0), (9, 3, 7, few_timers))
  files = List.filled_by(few_timers + 10, number => {
    helpers.file_at(List.filled_by(extents, at => (u32(100 * number + 2 * at), u32(1))))
  })

  layout = Twins.of(helpers.volume_of(100 * files.size, files)).aged
  var cache = ReadCache.new()
  for at in 0..reads * files.size {
    _ = cache.time(layout, Slot(at % files.size), extents, from, extents)
  }

  expect cache.timers.size == timers
}

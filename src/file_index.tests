import random
import ./directory { Directory }

test "every file is found until it's removed, however the numbers collide" (seed: u32) {
  var rng = random.new(seed), directory = Directory.new(), index = FileIndex.new()
  var slots = Map<FileId, Slot>(), ids: List<FileId> = [0]

  // Numbers that are 64 apart share their chains.
  stride = [1, 64][rng.below(2)]
  for _ in 0..200 {
    if rng.chance(0.6) {
      id = directory.newest + stride
      slots[id] = directory.add(id, 0)
      index.add(directory.ids, slots[id])
      ids.push(id)
    } else {
      id = ids[rng.below(ids.size)]
      removed = index.remove(directory.ids, id)
      expect removed == slots.swap_remove(id)
      if removed is some(slot) { directory.remove(slot) }
    }

    expect ids.all(id => index.find(directory.ids, id) == slots.get(id))
  }
}

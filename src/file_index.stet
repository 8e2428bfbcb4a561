// Finds a file's slot by its number. It's a chained hash table that keeps no keys, as the directory
// has them in `ids`. Numbers come in order, so their low bits spread them well, and the newest
// files, which are asked for most, lie together at the front of their chains.
import ./volume { FileId, Slot }

const no_slot = u32.max_value()

pub type FileIndex { firsts: List<Slot>, nexts: List<Slot> = [] }

pub fn FileIndex.new() -> FileIndex { FileIndex { firsts: [no_slot] } }

// Adds the file that the directory has just put in this slot.
pub inline fn FileIndex.add(edit self, ids: [FileId], slot: Slot) {
  if slot == @nexts.size {
    @nexts.push(no_slot)
    if 2 * ids.size > 3 * @firsts.size { return @grow(ids) }
  }

  @link(ids[slot], slot)
}

fn FileIndex.grow(edit self, ids: [FileId]) {
  @firsts.fill(no_slot)
  @firsts.grow_by(@firsts.size, no_slot)
  for slot, id in ids {
    if id != 0 { @link(id, u32(slot)) }
  }
}

inline fn FileIndex.link(edit self, id: FileId, slot: Slot) {
  @nexts[slot] = replace(edit @firsts[@chain_of(id)], slot)
}

inline fn FileIndex.chain_of(self, id: FileId) -> Int { id & (@firsts.size - 1) }

pub inline fn FileIndex.find(self, ids: [FileId], id: FileId) -> Slot? {
  var slot = @firsts[@chain_of(id)]
  while slot != no_slot {
    if ids[slot] == id { return slot }
    slot = @nexts[slot]
  }

  none
}

pub inline fn FileIndex.remove(edit self, ids: [FileId], id: FileId) -> Slot? {
  var slot = @firsts[@chain_of(id)], previous = no_slot
  while slot != no_slot and ids[slot] != id { (previous, slot) = (slot, @nexts[slot]) }
  if slot == no_slot { return none }

  if previous == no_slot {
    @firsts[@chain_of(id)] = @nexts[slot]
  } else {
    @nexts[previous] = @nexts[slot]
  }

  slot
}

// Starts to load what removing these files will read.
pub fn FileIndex.prefetch(self, ids: [FileId], wanted: [FileId]) {
  for id in wanted {
    slot = @firsts[@chain_of(id)]
    ids.prefetch(slot)
    @nexts.prefetch(slot)
  }
}

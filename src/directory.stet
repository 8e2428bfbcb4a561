// All that's known of each file, apart from where its blocks lie.
import ./volume { FileId, Hour, Slot, block_bytes }

// The files from this number on were created in this hour, up to the next Birth's.
data Birth { first: FileId, hour: Hour }

type Unused = u16 where it < block_bytes

pub type Directory {
  pub readonly newest: FileId = 0,
  pub readonly ids: List<FileId> = [],  // each slot's file, or 0 if it has none
  unused: List<Unused> = [],            // how many more bytes fit in each file's last block
  free_slots: List<Slot> = [],
  births: List<Birth> = [],
}

pub fn Directory.new() -> Directory { Directory {} }

// Adds an empty file.
pub inline fn Directory.add(edit self, id: FileId, created: Hour) -> Slot {
  require id > @newest

  @newest = id
  if @births.last()?.hour != created { @add_birth(Birth { first: id, hour: created }) }
  if @free_slots.pop() is some(slot) {
    @ids[slot] = id
    @unused[slot] = 0
    return slot
  }

  @ids.push(id)
  @unused.push(0)
  u32(@ids.size - 1)
}

// Drops the hours that no file is left from, once they're sure to be most of them.
fn Directory.add_birth(edit self, birth: Birth) {
  if @births.size > 2 * @ids.size + 100 {
    var kept = @slots().map(slot => @birth_of(slot))
    kept.dedup()
    @births = kept
  }

  @births.push(birth)
}

pub inline fn Directory.remove(edit self, slot: Slot) {
  require @ids[slot] != 0

  @ids[slot] = 0
  @free_slots.push(slot)
}

// How many more blocks the file needs, to hold this many more bytes.
pub inline fn Directory.blocks_needed(self, slot: Slot, bytes: Size) -> Size {
  (bytes + (block_bytes - 1 - @unused[slot])) / block_bytes
}

// Returns the blocks that are needed.
pub inline fn Directory.lengthen(edit self, slot: Slot, bytes: Size) -> ignorable Size {
  require @ids[slot] != 0

  blocks = @blocks_needed(slot, bytes)
  @unused[slot] = u16((@unused[slot] - bytes).floor_mod(block_bytes))
  blocks
}

// The size of a file that has this many blocks.
pub fn Directory.bytes_of(self, slot: Slot, blocks: Size) -> Size {
  blocks * block_bytes - @unused[slot]
}

pub fn Directory.created(self, slot: Slot) -> Hour { @birth_of(slot).hour }

fn Directory.birth_of(self, slot: Slot) -> Birth {
  id = @ids[slot]
  @births[@births.partition_point(birth => birth.first <= id) - 1]
}

// The slots that have files, from the oldest file to the newest.
pub fn Directory.slots(self) -> List<Slot> {
  var slots = List<Slot>()
  for slot, id in @ids {
    if id != 0 { slots.push(u32(slot)) }
  }

  slots.sort_by_int(slot => @ids[slot])
  slots
}

pub inline fn Directory.prefetch(self, slot: Slot) {
  @ids.prefetch(slot)
  @unused.prefetch(slot)
}

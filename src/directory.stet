// All that's known of each file, apart from where its blocks lie.
import ./volume { FileId, Hour, Slot, block_bytes }

// The files from this number on were created in this hour, up to the next Birth's.
data Birth { first: FileId, hour: Hour }

type Unused = u16 where it < block_bytes

pub type Directory {
  pub readonly newest: FileId = 0,
  pub readonly ids: List<FileId> = [],  // each slot's file, or 0 if it has none
  unused: List<Unused> = [],            // how many more bytes fit in each file's last block
  free_slots: List<Slot> = [],
  births: List<Birth> = [],
}

pub fn Directory.new() -> Directory { Directory {} }

// Adds an empty file.
pub inline fn Directory.add(edit self, id: FileId, created: Hour) -> Slot {
  require id > @newest

  @newest = id
  if @births.last()?.hour != created { @add_birth(Birth { first: id, hour: created }) }
  if @free_slots.pop() is some(slot) {
    @ids[slot] = id
    @unused[slot] = 0
    return slot
  }

  @ids.push(id)
  @unused.push(0)
  u32(@ids.size - 1)
}

// Drops the hours that no file is left from, once they're sure to be most of them.
fn Directory.add_birth(edit self, birth: Birth) {
  if @births.size > 2 * @ids.size + 100 {
    var kept = @ids.filter(id => id != 0).map(id => @birth_index(id)).sorted()
    kept.dedup()
    @births = kept.map(at => @births[at])
  }

  @births.push(birth)
}

pub inline fn Directory.remove(edit self, slot: Slot) {
  require @ids[slot] != 0

  @ids[slot] = 0
  @free_slots.push(slot)
}

// How many more blocks the file needs, to hold this many more bytes.
pub inline fn Directory.blocks_needed(self, slot: Slot, bytes: Size) -> Size {
  (bytes + (block_bytes - 1 - @unused[slot])) / block_bytes
}

// Returns the blocks that are needed.
pub inline fn Directory.lengthen(edit self, slot: Slot, bytes: Size) -> ignorable Size {
  require @ids[slot] != 0

  blocks = @blocks_needed(slot, bytes)
  @unused[slot] = u16((@unused[slot] - bytes).floor_mod(block_bytes))
  blocks
}

// The size of a file that has this many blocks.
pub fn Directory.bytes_of(self, slot: Slot, blocks: Size) -> Size {
  blocks * block_bytes - @unused[slot]
}

// Returns the hour when the file was created, and the number where that hour's files stop.
pub fn Directory.created(self, slot: Slot) -> (Hour, Int) {
  at = @birth_index(@ids[slot])
  (@births[at].hour, if at + 1 < @births.size { @births[at + 1].first } else { @newest + 1 })
}

fn Directory.birth_index(self, id: FileId) -> Int {
  @births.partition_point(birth => birth.first <= id) - 1
}

// The slots that have files, from the oldest file to the newest.
//
// With a bit for each number that's in use, a file's place is the count of the bits before its own.
// That takes far less time and memory than a sort. Sparse numbers are done a window at a time.
pub fn Directory.slots(self) -> List<Slot> {
  var slots = List.filled(@ids.size - @free_slots.size, Slot(0)), placed = 0, first = 1
  words = @ids.size / 4 + 1
  while placed < slots.size {
    var bits = List.filled(words, u64(0)), next_first = @newest
    end = first + 64 * words
    for id in @ids {
      if first <= id < end { bits[(id - first) / 64] |= u64(1) << ((id - first) % 64) }
      if id >= end { next_first = min(next_first, id) }
    }

    placed_before = bits.map(word => u32(replace(edit placed, placed + word.count_ones())))
    for slot, id in @ids {
      if not first <= id < end { continue }
      (word, bit) = ((id - first) / 64, (id - first) % 64)
      slots[placed_before[word] + (bits[word] & ((u64(1) << bit) - 1)).count_ones()] = u32(slot)
    }

    first = next_first
  }

  slots
}

pub inline fn Directory.prefetch(self, slot: Slot) {
  @ids.prefetch(slot)
  @unused.prefetch(slot)
}

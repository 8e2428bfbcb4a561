// All that's known of each file, apart from where its blocks lie.
part proofs/directory

import ./file_system_spec { PlainDirectory }
import ./volume { FileId, Hour, Slot, block_bytes }

// The files from this number on were created in this hour, up to the next Birth's.
data Birth { first: FileId, hour: Hour }

type Unused = u16 where it < block_bytes

pub type Directory {
  pub readonly newest: FileId = 0,
  pub readonly ids: List<FileId> = [],  // each slot's file, or 0 if it has none
  unused: List<Unused> = [],            // how many more bytes fit in each file's last block
  free_slots: List<Slot> = [],
  births: List<Birth> = [],
}
  claim are_distinct(@ids) and every id in @ids { id <= @newest }
  claim @unused.size == @ids.size

  // The free slots are those with no file, once each.
  claim @free_slots.size == @ids.count(id => id == 0)
  claim every slot in @free_slots { @ids.get(slot) == 0 }
  claim every at, slot in @free_slots {
    every before in 0..at { @free_slots[before] != slot }
  }

// Whether no two slots have the same file.
spec fn are_distinct(ids: [FileId]) -> Bool {
  every slot, id in ids {
    every before in 0..slot { id == 0 or ids[before] != id }
  }
}

// Whether `slots` has each file exactly once, from the oldest to the newest, and nothing else.
pub spec fn lists_each_file(ids: [FileId], slots: [Slot]) -> Bool {
  (every slot in slots { slot < ids.size and ids[slot] != 0 })
    and (every slot, id in ids {
      id == 0 or any listed in slots { listed == slot }
    })
    and every at, slot in slots {
      every before in 0..at { ids[slots[before]] < ids[slot] }
    }
}

pub spec fn Directory.plain(self) -> PlainDirectory {
  PlainDirectory { newest: @newest, ids: @ids, unused: @unused, free_slots: @free_slots }
}

pub spec fn Directory.has_file(self, slot: Slot) -> Bool { slot < @ids.size and @ids[slot] != 0 }

pub spec fn Directory.ids_in(self, slots: [Slot]) -> [FileId] {
  slots.map(slot => @ids.get(slot) else 0)
}

pub proof fn Directory.appending_whole_blocks(self, slot: Slot, blocks: Size) {
  require @has_file(slot)
  claim @plain().blocks_needed(slot, blocks * block_bytes) == blocks
  claim @plain().lengthened(slot, blocks * block_bytes) == @plain()

  prove @plain().unused[slot] == @unused[slot]
}

pub fn Directory.new() -> Directory {
  claim result.plain() == PlainDirectory {}

  Directory {}
}

// Adds an empty file.
pub inline fn Directory.add(edit self, id: FileId, created: Hour) -> Slot {
  require id > @newest
  claim @plain() == (old self).plain().with_file(id)
  claim if result < old @ids.size {
    (old @ids)[result] == 0 and @ids == (old @ids).with_item_at(result, id)
  } else {
    result == old @ids.size and @ids == old @ids + [id]
  }

  @newest = id
  if @births.last()?.hour != created { @add_birth(Birth { first: id, hour: created }) }
  if @free_slots.pop() is some(slot) {
    @ids[slot] = id
    @unused[slot] = 0
    return slot
  }

  @ids.push(id)
  @unused.push(0)
  u32(@ids.size - 1)
}

// Drops the hours that no file is left from, once they're sure to be most of them.
fn Directory.add_birth(edit self, birth: Birth) {
  claim @plain() == (old self).plain()

  if @births.size > 2 * @ids.size + 100 {
    var kept = @ids.filter(id => id != 0).map(id => @birth_index(id)).sorted()
    kept.dedup()
    @births = kept.map(at => @births[at])
  }

  @births.push(birth)
}

pub inline fn Directory.remove(edit self, slot: Slot) {
  require @ids[slot] != 0
  claim @plain() == (old self).plain().without(slot)

  @ids[slot] = 0
  @free_slots.push(slot)
}

pub inline fn Directory.files_newer_than(self, slot: Slot) -> Size { @newest - @ids[slot] }

// How many more blocks the file needs, to hold this many more bytes.
pub inline fn Directory.blocks_needed(self, slot: Slot, bytes: Size) -> Size {
  (bytes + (block_bytes - 1 - @unused[slot])) / block_bytes
}

// Returns the blocks that are needed.
pub inline fn Directory.lengthen(edit self, slot: Slot, bytes: Size) -> ignorable Size {
  require @ids[slot] != 0
  claim @plain() == (old self).plain().lengthened(slot, bytes)
  claim result == (old self).plain().blocks_needed(slot, bytes)

  blocks = @blocks_needed(slot, bytes)
  @unused[slot] = u16((@unused[slot] - bytes).floor_mod(block_bytes))
  blocks
}

// The size of a file that has this many blocks.
pub fn Directory.bytes_of(self, slot: Slot, blocks: Size) -> Size {
  blocks * block_bytes - @unused[slot]
}

pub spec fn Directory.hour_of(self, slot: Slot) -> Hour? {
  @births.get(@birth_index(try @ids.get(slot)))?.hour
}

// Returns the hour when the file was created, and the number where that hour's files stop.
pub fn Directory.created(self, slot: Slot) -> (Hour, Int) {
  claim @hour_of(slot) == result.0

  at = @birth_index(@ids[slot])
  (@births[at].hour, if at + 1 < @births.size { @births[at + 1].first } else { @newest + 1 })
}

// No file with a lower number than this was created in that hour.
pub fn Directory.first_created_in(self, hour: Hour) -> Int {
  claim every slot: Slot {
    if @has_file(slot) and @hour_of(slot) == hour { result <= @ids[slot] }
  }

  @births.filter(birth => birth.hour == hour).map(birth => birth.first).min() else @newest + 1
}

fn Directory.birth_index(self, id: FileId) -> Int {
  @births.partition_point(birth => birth.first <= id) - 1
}

// The slots that have files, from the oldest file to the newest.
//
// With a bit for each number that's in use, a file's place is the count of the bits before its own.
// That takes far less time and memory than a sort. Sparse numbers are done a window at a time.
pub fn Directory.slots(self) -> List<Slot> {
  claim lists_each_file(@ids, result)

  var slots = List.filled(@ids.size - @free_slots.size, Slot(0)), placed = 0, first = 1
  words = @ids.size / 4 + 1
  while placed < slots.size {
    invariant placed == rank(@ids, first) and are_placed(@ids, slots, first)

    (bits, next_first) = @numbers_in_use(first, words)
    var placed_before = List<u32>()
    placed_before.reserve(words)
    for at, word in bits {
      invariant placed == rank(@ids, first + 64 * at) and placed_before.size == at
      invariant every before in 0..at { placed_before[before] == rank(@ids, first + 64 * before) }

      proof ones_give_rank(@ids, word, first + 64 * at, 64)
      placed_before.push(u32(placed))
      placed += word.count_ones()
    }

    end = first + 64 * words
    for slot, id in @ids {
      invariant every other, number in @ids {
        if 0 < number < (if other < slot { end } else { first }) { is_placed(@ids, slots, other) }
      }

      if not first <= id < end { continue }
      (word, bit) = ((id - first) / 64, (id - first) % 64)
      place = placed_before[word] + (bits[word] & ((u64(1) << bit) - 1)).count_ones()
      prove place == rank(@ids, id) by { ones_give_rank(@ids, bits[word], first + 64 * word, bit) }
      proof ranks_differ(@ids, slot)
      slots[place] = u32(slot)
    }

    first = next_first
  }

  proof placing_lists_each_file(@ids, slots, first, @newest + 1)
  slots
}

// Returns a bit for each number from `first` on, and where the next such window should start.
fn Directory.numbers_in_use(self, first: Int, words: Size) -> (List<u64>, Int) {
  proved require first >= 1
  claim result.0.size == words and every at, word in result.0 { shows(word, @ids, first + 64 * at) }
  claim result.1 >= 1 and every id in @ids { (id < result.1) == (id < first + 64 * words) }

  var bits = List.filled(words, u64(0)), next_first = @newest + 1
  end = first + 64 * words
  for slot, id in @ids {
    // The bits show the numbers in the slots that are done.
    invariant bits.size == words
      and every at, word in bits { shows(word, @ids[..slot], first + 64 * at) }
    invariant min(end, @newest + 1) <= next_first

    if first <= id < end { bits[(id - first) / 64] |= u64(1) << ((id - first) % 64) }

    if id >= end { next_first = min(next_first, id) }
  }

  (bits, next_first)
}

pub inline fn Directory.prefetch(self, slot: Slot) {
  @ids.prefetch(slot)
  @unused.prefetch(slot)
}

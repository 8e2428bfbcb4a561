// What "a direct count of adjacent blocks" means, for the claims. It lists every block of a file
// and looks at each pair. None of this runs.
import ./runs { uses_in }
import ./volume { Extent, Slot, Volume }

// The numbers of a file's blocks, in the file's order.
pub spec fn block_list(extents: [Extent]) -> [Int] {
  last = extents.last() else return []
  block_list(extents[..extents.size - 1]) + range_list(last.start, last.start + last.length)
}

// The blocks of the file in this slot, given every slot's extents.
pub spec fn blocks_of(stored: [List<Extent>], slot: Int) -> [Int] {
  if 0 <= slot < stored.size { block_list(stored[slot]) } else { [] }
}

// How many times the block appears in all the files together.
pub spec fn uses(stored: [List<Extent>], block: Int) -> Int {
  claim result >= 0

  stored.sum(file => uses_in(file, block))
}

// How many of these blocks have a predecessor.
pub spec fn followers_in(blocks: [Int]) -> Int { max(blocks.size - 1, 0) }

// How many of these blocks directly follow their predecessor.
pub spec fn adjacent_in(blocks: [Int]) -> Int {
  last = blocks.size - 1
  if last < 1 { return 0 }
  adjacent_in(blocks[..last]) + if blocks[last] == blocks[last - 1] + 1 { 1 } else { 0 }
}

pub spec fn used(disk: Volume) -> Int {
  disk.files.sum(slot => blocks_of(disk.extents.stored, slot).size)
}

pub spec fn followers(disk: Volume) -> Int {
  disk.files.sum(slot => followers_in(blocks_of(disk.extents.stored, slot)))
}

pub spec fn adjacent(disk: Volume) -> Int {
  disk.files.sum(slot => adjacent_in(blocks_of(disk.extents.stored, slot)))
}

// The files whose creation hour is the volume's age.
spec fn new_slots(disk: Volume) -> [Slot] {
  disk.files.filter(slot => disk.directory.hour_of(slot) == disk.age)
}

pub spec fn new_files(disk: Volume) -> Int { new_slots(disk).size }

pub spec fn new_blocks(disk: Volume) -> Int {
  new_slots(disk).sum(slot => blocks_of(disk.extents.stored, slot).size)
}

pub spec fn is_mostly_new(disk: Volume) -> Bool {
  10 * new_files(disk) > disk.files.size or 10 * new_blocks(disk) > used(disk)
}

proof fn file_has(file: [Extent], block: Int) {
  claim block_list(file).count_of(block) == uses_in(file, block)

  if file.last() is some(last) {
    file_has(file[..file.size - 1], block)
    range_has(last.start, last.end(), block)
  }
}

proof fn range_has(from: Int, to: Int, block: Int) {
  decreases to - from
  claim range_list(from, to).count_of(block) == Int(from <= block < to)

  if from < to { range_has(from, to - 1, block) }
}

// A block has a use if some file has it, and if it has just one, no other file does.
pub proof fn owners_of(stored: [List<Extent>], block: Int) {
  claim (uses(stored, block) > 0)
    == any slot in 0..stored.size { blocks_of(stored, slot).has(block) }
  claim if uses(stored, block) <= 1 {
    every slot in 0..stored.size {
      every other in 0..slot {
        not (blocks_of(stored, slot).has(block) and blocks_of(stored, other).has(block))
      }
    }
  }

  if stored.last() is some(last) {
    spec earlier = stored[..stored.size - 1]
    owners_of(earlier, block)
    file_has(last, block)
    prove blocks_of(stored, earlier.size).has(block) == (uses_in(last, block) > 0)
    prove every slot in 0..earlier.size { blocks_of(stored, slot) == blocks_of(earlier, slot) }
  }
}

// Whether the list has no slot twice, and leaves out none that has blocks.
spec fn covers(slots: [Slot], stored: [List<Extent>]) -> Bool {
  (every slot, file in stored {
    file.is_empty() or any listed in slots { listed == slot }
  })
    and every at, slot in slots {
      every before in 0..at { slots[before] != slot }
    }
}

// Counting such a list's files is the same as counting every slot's.
pub proof fn counting_by_slots(stored: [List<Extent>], slots: [Slot]) {
  require covers(slots, stored)
  decreases slots.size
  claim slots.sum(slot => blocks_of(stored, slot).size) == stored.sum(file => block_list(file).size)
  claim slots.sum(slot => followers_in(blocks_of(stored, slot)))
    == stored.sum(file => followers_in(block_list(file)))
  claim slots.sum(slot => adjacent_in(blocks_of(stored, slot)))
    == stored.sum(file => adjacent_in(block_list(file)))

  if slots.last() is some(last) {
    spec earlier = slots[..slots.size - 1]
    spec others = if last < stored.size { stored.with_item_at(last, []) } else { stored }
    counting_by_slots(others, earlier)
    prove every slot in earlier { blocks_of(others, slot) == blocks_of(stored, slot) }
  }
}

// In a run that's added to a file, all but the first block are adjacent, and that one may be too.
pub proof fn adding_a_run(blocks: [Int], start: Int, length: Int) {
  require length >= 1
  claim adjacent_in(blocks + range_list(start, start + length))
    == adjacent_in(blocks)
      + length
      - if blocks.size > 0 and blocks[blocks.size - 1] + 1 == start { 0 } else { 1 }

  if length > 1 { adding_a_run(blocks, start, length - 1) }
}

// Which blocks each file has, with running totals, so that feedback is cheap.
part proofs/file_blocks

import ./direct_count { adjacent_in, block_list, blocks_of, followers_in, uses }
import ./extent_pages { copies }
import ./extent_record { is_lengthened }
import ./extent_table { ExtentTable, is_cleared, is_padded }
import ./runs { uses_in }
import ./volume { Extent, Slot, Tally }

pub type FileBlocks {
  pub readonly extents: ExtentTable,
  pub readonly block_count: u32 = 0,
  extent_count: u32 = 0,
  file_count: u32 = 0,  // of those that have blocks
}
  claim @block_count == @extents.stored.sum(file => file.sum(extent => Int(extent.length)))
  claim @extent_count == @extents.stored.sum(file => file.size)
  claim @file_count == @extents.stored.sum(file => Int(file.size > 0))
  claim every file in @extents.stored { breaks_at_each_extent(file) }
  claim every slot, file in @extents.stored { slot <= Slot.max_value() or file.is_empty() }

// Whether no extent directly follows the one before it.
spec fn breaks_at_each_extent(file: [Extent]) -> Bool {
  every at in 1..file.size { file[at].start != file[at - 1].end() }
}

pub spec fn FileBlocks.of(self, slot: Int) -> [Int] { blocks_of(@extents.stored, slot) }
pub spec fn FileBlocks.uses(self, block: Int) -> Int { uses(@extents.stored, block) }

// Whether the only change is that the blocks in `from..to` were added to this file's end.
pub spec fn FileBlocks.is_growth_of(
  self,
  before: FileBlocks,
  slot: Int,
  from: Int,
  to: Int,
) -> Bool {
  @of(slot) == before.of(slot) + range_list(from, to)
    and (every other: Slot { other == slot or @of(other) == before.of(other) })
    and every block: Size { @uses(block) == before.uses(block) + Int(from <= block < to) }
}

pub fn FileBlocks.new() -> FileBlocks {
  claim result.extents.stored.is_empty()

  FileBlocks { extents: ExtentTable.new() }
}

pub inline fn FileBlocks.tally(self) -> Tally {
  // The running totals equal a direct count.
  claim result.is_count_of_all(@extents.stored)

  proof counting_by_extents(@extents.stored)
  Tally {
    blocks: @block_count,
    followers: @block_count - @file_count,
    adjacent: @block_count - @extent_count,
  }
}

pub inline fn FileBlocks.make_slots(edit self, slots: Size) {
  claim every slot: Slot { @of(slot) == (old self).of(slot) }
  claim every block: Size { @uses(block) == (old self).uses(block) }

  @extents.grow_to(slots)
}

// The block after the file's last one, or 0 if it has none.
pub inline fn FileBlocks.end_of(self, slot: Slot) -> u32 {
  claim if @of(slot).last() is some(last) { result == last + 1 > 0 } else { result == 0 }

  @extents.end_of(slot)
}

// Adds the blocks that directly follow the file's end.
pub inline fn FileBlocks.lengthen(edit self, slot: Slot, blocks: u32) {
  spec end = ((old self).of(slot).last() else 0) + 1
  proved require not @of(slot).is_empty()
  claim @is_growth_of(old self, slot, end, end + blocks)

  @block_count += blocks
  @extents.lengthen_last(slot, blocks)
  proof lengthening((old @extents.stored)[slot], @extents.stored[slot], blocks)
}

pub inline fn FileBlocks.push(edit self, slot: Slot, extent: Extent) {
  proved require @of(slot).last() != extent.start - 1
  claim @is_growth_of(old self, slot, extent.start, extent.end())

  @file_count += u32(Int(@extents.end_of(slot) == 0))
  @extent_count += 1
  @block_count += extent.length
  @extents.push(slot, extent)
}

// Empties the files, and replaces `freed` with their extents. `prefetch_end` is only for speed, as
// in `Record.unpack_backward`.
pub inline fn FileBlocks.clear_all(
  edit self,
  slots: [Slot],
  edit freed: List<Extent>,
  prefetch_end: fn(u32),
) {
  claim every slot: Slot {
    if slots.has(slot) { @of(slot).is_empty() } else { @of(slot) == (old self).of(slot) }
  }

  claim every block: Size {
    @uses(block) + uses_in(freed, block) == (old self).uses(block)
  }

  @file_count -= u32(@extents.clear_all(slots, edit freed, prefetch_end))
  @extent_count -= u32(freed.size)
  @block_count -= u32(freed.sum(extent => Int(extent.length)))
  proof moving_keeps_totals(old @extents.stored, @extents.stored, freed)
}

pub fn FileBlocks.into_extents(take self) -> ExtentTable { take @extents }

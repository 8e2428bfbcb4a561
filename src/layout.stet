// Decides where each file's blocks go.
import ./bitmap { max_short }
import ./extent_table { ExtentTable }
import ./free_space { FreeSpace }
import ./volume { Capacity, Extent, Slot, Tally }

pub type Layout {
  pub readonly capacity: Capacity,
  pub readonly extents: ExtentTable,
  space: FreeSpace,
  cursor: Size = 0,          // where the last allocation ended
  freed: List<Extent> = [],  // scratch space

  // Running totals, so that feedback is cheap. No extent directly follows the one before it.
  block_count: u32 = 0,
  extent_count: u32 = 0,
  file_count: u32 = 0,  // of those that have blocks
}

pub fn Layout.new(capacity: Capacity) -> Layout {
  Layout { capacity, extents: ExtentTable.new(), space: FreeSpace.new(capacity) }
}

pub inline fn Layout.free_blocks(self) -> Int { @capacity - @block_count }

pub inline fn Layout.tally(self) -> Tally {
  Tally {
    blocks: @block_count,
    followers: @block_count - @file_count,
    adjacent: @block_count - @extent_count,
  }
}

pub inline fn Layout.make_slots(edit self, slots: Size) { @extents.grow_to(slots) }

// Gives the file more blocks, directly after its end for as long as they're free there.
pub inline fn Layout.grow(edit self, slot: Slot, blocks: Size) {
  require blocks <= @free_blocks()

  @block_count += u32(blocks)
  if not 1 <= blocks <= max_short or @space.has_index() { return @grow_far(slot, blocks) }

  // This is `grow_far` for a few blocks that are found nearby, as most are.
  var wanted = blocks
  end = Int(@extents.end_of(slot))
  if (end > 0) & @space.is_free(end) {
    in_place = @space.take_short_run_at(end, wanted)
    @extents.lengthen_last(slot, u32(in_place))
    @cursor = end + in_place
    wanted -= in_place
    if wanted == 0 { return }
  }

  start = @space.take_short_run_near(@cursor, wanted) else return @grow_far(slot, wanted)
  @cursor = start + wanted
  @file_count += u32(Int(end == 0))
  @extent_count += 1
  @extents.push(slot, Extent { start: u32(start), length: u32(wanted) })
}

simd fn Layout.grow_far(edit self, slot: Slot, blocks: Size) {
  var wanted = blocks
  end = @extents.end_of(slot)
  if end == 0 {
    @file_count += u32(Int(blocks > 0))
  } else {
    in_place = @space.run_at(end, wanted)
    if in_place > 0 {
      @space.occupy(end, in_place)
      @cursor = end + in_place
      @extents.lengthen_last(slot, u32(in_place))
      wanted -= in_place
    }
  }

  // An extent that falls short fills its whole run, so the next can't continue it.
  while wanted > 0 {
    extent = @space.take_next_fit(@cursor, wanted)
    @cursor = extent.end()
    @extents.push(slot, extent)
    @extent_count += 1
    wanted -= extent.length
  }
}

// Frees all of these files' blocks.
pub simd fn Layout.clear_all(edit self, slots: [Slot]) {
  for slot in slots { @file_count -= u32(Int(@extents.end_of(slot) > 0)) }

  @extents.clear_all(slots, edit @freed, end => @space.prefetch(end))
  @space.release_all(@freed)
  @extent_count -= u32(@freed.size)
  @block_count -= u32(@freed.sum(extent => Int(extent.length)))
}

pub fn Layout.into_extents(take self) -> ExtentTable { take @extents }

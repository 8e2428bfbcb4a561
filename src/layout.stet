// Decides where each file's blocks go.
import ./bitmap { max_short }
import ./extent_table { ExtentTable }
import ./file_blocks { FileBlocks }
import ./free_space { FreeSpace }
import ./runs { Blocks }
import ./volume { Capacity, Extent, Slot, Tally }

pub type Layout {
  pub readonly capacity: Capacity,
  pub readonly files: FileBlocks,
  space: FreeSpace,
  cursor: Size = 0,          // where the last allocation ended
  freed: List<Extent> = [],  // scratch space
}
  // No block belongs to two files, and no block is lost.
  claim @space.blocks().size() == @capacity and is_accounted_for(@space.blocks(), @files)

// Whether the files have each used block exactly once, and no block that's free or past the end.
spec fn is_accounted_for(blocks: Blocks, files: FileBlocks) -> Bool {
  every block: Size {
    files.uses(block) == Int(block < blocks.size() and blocks.is_used(block))
  }
}

// Whether the file can't continue in place.
spec fn Layout.is_blocked(self, slot: Slot) -> Bool {
  if @files.of(slot).last() is some(last) { @space.blocks().is_used(last + 1) }
}

pub fn Layout.new(capacity: Capacity) -> Layout {
  Layout { capacity, files: FileBlocks.new(), space: FreeSpace.new(capacity) }
}

pub inline fn Layout.free_blocks(self) -> Int { @capacity - @files.block_count }
pub inline fn Layout.tally(self) -> Tally { @files.tally() }
pub inline fn Layout.make_slots(edit self, slots: Size) { @files.make_slots(slots) }

// Gives the file more blocks, directly after its end for as long as they're free there.
pub inline fn Layout.grow(edit self, slot: Slot, blocks: Size) {
  require blocks <= @free_blocks()

  if not 1 <= blocks <= max_short or @space.has_index() { return @grow_far(slot, blocks) }

  // This is `grow_far` for a few blocks that are found nearby, as most are.
  var wanted = blocks
  end = Int(@files.end_of(slot))
  if (end > 0) & @space.is_free(end) {
    in_place = @space.take_short_run_at(end, wanted)
    @files.lengthen(slot, u32(in_place))
    @cursor = end + in_place
    wanted -= in_place
    if wanted == 0 { return }
  }

  prove @is_blocked(slot) and is_accounted_for(@space.blocks(), @files)
  start = @space.take_short_run_near(@cursor, wanted) else return @grow_far(slot, wanted)
  @cursor = start + wanted
  @files.push(slot, Extent { start: u32(start), length: u32(wanted) })
}

simd fn Layout.grow_far(edit self, slot: Slot, blocks: Size) {
  var wanted = blocks
  end = @files.end_of(slot)
  in_place = if end == 0 { 0 } else { @space.run_at(end, wanted) }
  if in_place > 0 {
    @space.occupy(end, in_place)
    @cursor = end + in_place
    @files.lengthen(slot, u32(in_place))
    wanted -= in_place
  }

  while wanted > 0 {
    // An extent that falls short fills its whole run, so the next can't continue it.
    invariant wanted == 0 or @is_blocked(slot)
    invariant @space.blocks().size() == @capacity and is_accounted_for(@space.blocks(), @files)

    extent = @space.take_next_fit(@cursor, wanted)
    @cursor = extent.end()
    @files.push(slot, extent)
    wanted -= extent.length
  }
}

// Frees all of these files' blocks.
pub simd fn Layout.clear_all(edit self, slots: [Slot]) {
  @files.clear_all(slots, edit @freed, end => @space.prefetch(end))
  @space.release_all(@freed)
}

pub fn Layout.into_extents(take self) -> ExtentTable { (take @files).into_extents() }

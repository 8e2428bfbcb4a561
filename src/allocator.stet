// Decides where each file's blocks go.
import ./bitmap { FreeRuns, max_short }
import ./direct_count { owners_of }
import ./extent_table { ExtentTable }
import ./file_blocks { FileBlocks }
import ./free_space { FreeSpace }
import ./layout_spec { PlainLayout, growing }
import ./runs { Blocks }
import ./volume { Capacity, Extent, Slot }

pub type Allocator {
  pub readonly files: FileBlocks,
  space: FreeSpace,
  cursor: Size = 0,          // where the last allocation ended
  freed: List<Extent> = [],  // scratch space
}
  // No block belongs to two files, and no block is lost.
  claim is_accounted_for(@space.blocks(), @files)

// Whether the files have each used block exactly once, and no block that's free or past the end.
spec fn is_accounted_for(blocks: Blocks, files: FileBlocks) -> Bool {
  every block: Size { files.uses(block) == blocks.uses(block) }
}

pub spec fn Allocator.size(self) -> Int { @space.blocks().size() }

pub spec fn Allocator.matches(self, plain: PlainLayout) -> Bool {
  @space.blocks() == plain.blocks
    and @cursor == plain.cursor
    and every slot: Slot { @files.of(slot) == plain.file(slot) }
}

// Whether the file can't continue in place.
spec fn Allocator.is_blocked(self, slot: Slot) -> Bool {
  if @files.of(slot).last() is some(last) { @space.blocks().is_used(last + 1) }
}

pub fn Allocator.new(capacity: Capacity) -> Allocator {
  claim result.matches(PlainLayout { blocks: Blocks.fresh(capacity) })

  Allocator { files: FileBlocks.new(), space: FreeSpace.new(capacity) }
}

pub inline fn Allocator.make_slots(edit self, slots: Size) { @files.make_slots(slots) }

pub inline fn Allocator.grow(edit self, slot: Slot, blocks: Size, plain: ProofOnly<PlainLayout>) {
  proved require @matches(plain)
  claim @matches(plain.grown(slot, blocks)) and @size() == (old self).size()
  claim @files.of(slot).size == (old @files).of(slot).size + blocks

  if not 1 <= blocks <= max_short or @space.has_index() { return @grow_far(slot, blocks, plain) }

  // This is `grow_far` for a few blocks that are found nearby, as most are.
  var wanted = blocks
  spec var now = plain
  end = Int(@files.end_of(slot))
  if (end > 0) & @space.is_free(end) {
    in_place = @space.take_short_run_at(end, wanted)
    @files.lengthen(slot, u32(in_place))
    @cursor = end + in_place
    proof growing(now, slot, wanted, end, in_place)
    spec now = now.given(slot, end, @cursor)
    wanted -= in_place
    if wanted == 0 { return }
  }

  prove @is_blocked(slot) and is_accounted_for(@space.blocks(), @files) and @matches(now)
  start =
    @space.take_short_run_near(@cursor, wanted) else return @grow_far(slot, wanted, proof_only(now))
  proof growing(now, slot, wanted, start, wanted)
  @cursor = start + wanted
  @files.push(slot, Extent { start: u32(start), length: u32(wanted) })
}

simd fn Allocator.grow_far(edit self, slot: Slot, blocks: Size, plain: ProofOnly<PlainLayout>) {
  proved require @matches(plain)
  claim @matches(plain.grown(slot, blocks)) and @size() == (old self).size()
  claim @files.of(slot).size == (old @files).of(slot).size + blocks

  var wanted = blocks
  spec var now = plain
  end = @files.end_of(slot)
  in_place = if end == 0 { 0 } else { @space.run_at(end, wanted) }
  if in_place > 0 {
    @space.occupy(end, in_place)
    @cursor = end + in_place
    @files.lengthen(slot, u32(in_place))

    // Each run that's taken is one step of the plain allocator's growth.
    proof growing(now, slot, wanted, end, in_place)
    spec now = now.given(slot, end, @cursor)
    wanted -= in_place
  }

  while wanted > 0 {
    // An extent that falls short fills its whole run, so the next can't continue it.
    invariant wanted == 0 or @is_blocked(slot)
    invariant @size() == (old self).size() and is_accounted_for(@space.blocks(), @files)
    invariant @matches(now) and identical(now.grown(slot, wanted), plain.grown(slot, blocks))
    invariant wanted >= 0 and @files.of(slot).size + wanted == (old @files).of(slot).size + blocks

    extent = @space.take_next_fit(@cursor, wanted)
    @cursor = extent.end()
    @files.push(slot, extent)
    proof growing(now, slot, wanted, extent.start, extent.length)
    spec now = now.given(slot, extent.start, @cursor)
    wanted -= extent.length
  }
}

// Adds these very blocks to the file's end. They have to be free.
pub fn Allocator.place(edit self, slot: Slot, extent: Extent) {
  claim @files.is_growth_of(old @files, slot, extent.start, extent.end()) and @cursor == old @cursor
  claim @space.blocks() == (old @space).blocks().marked(extent.start, extent.end(), true)

  if @space.run_at(extent.start, extent.length) < extent.length { panic("a block is placed twice") }
  @space.occupy(extent.start, extent.length)
  if 0 < extent.start == @files.end_of(slot) {
    @files.lengthen(slot, extent.length)
  } else {
    @files.push(slot, extent)
  }
}

pub simd fn Allocator.clear_all(edit self, slots: [Slot]) {
  claim @cursor == old @cursor and @size() == (old self).size()
  claim every slot: Slot {
    @files.of(slot) == if slots.has(slot) { [] } else { (old @files).of(slot) }
  }

  // It frees all of these files' blocks, and no others.
  claim every block in 0..@size() {
    @space.blocks().is_used(block)
      == ((old @space).blocks().is_used(block)
        and every slot in slots { not (old @files).of(slot).has(block) })
  } by {
    owners_of(old @files.extents.stored, block)
    owners_of(@files.extents.stored, block)
    prove (old @files).uses(block) == Int((old @space).blocks().is_used(block))
    prove @files.uses(block) == Int(@space.blocks().is_used(block))
  }

  @files.clear_all(slots, edit @freed, end => @space.prefetch(end))
  @space.release_all(@freed)
}

// The blocks that some file has.
pub spec fn Allocator.blocks(self) -> Blocks { @space.blocks() }

pub fn Allocator.free_runs(self) -> FreeRuns {
  claim result.is_count_of(@blocks())

  @space.free_runs()
}

pub fn Allocator.into_extents(take self) -> ExtentTable { (take @files).into_extents() }

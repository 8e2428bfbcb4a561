// A volume's layout, as a fresh one is changed by growing and clearing files.
import ./allocator { Allocator }
import ./extent_table { ExtentTable }
import ./layout_spec { Change, clearings, laid_out }
import ./volume { Capacity, Extent, Slot, Tally }

pub type Layout {
  pub readonly capacity: Capacity,
  pub readonly allocator: Allocator,
  pub readonly changes: ProofOnly<List<Change>> = proof_only([]),  // all that it's been asked for
}
  // The blocks are where the plain allocator puts them. So they depend on the changes alone, and
  // not on which path made them, how deletions were grouped or when the index was built.
  claim @allocator.matches(laid_out(@capacity, @changes)) and @allocator.size() == @capacity

pub spec fn Layout.file(self, slot: Int) -> [Int] { @allocator.files.of(slot) }

// Whether every other file has the blocks that it had before.
pub spec fn Layout.keeps_others(self, before: Layout, slot: Int) -> Bool {
  every other: Slot { other == slot or @file(other) == before.file(other) }
}

pub fn Layout.new(capacity: Capacity) -> Layout {
  claim result.capacity == capacity and result.changes.is_empty()

  Layout { capacity, allocator: Allocator.new(capacity) }
}

pub inline fn Layout.free_blocks(self) -> Int { @capacity - @allocator.files.block_count }

pub inline fn Layout.tally(self) -> Tally {
  claim result.is_count_of_all(@allocator.files.extents.stored)

  @allocator.files.tally()
}

pub inline fn Layout.make_slots(edit self, slots: Size) { @allocator.make_slots(slots) }
pub inline fn Layout.prefetch(self, slot: Slot) { @allocator.files.extents.prefetch(slot) }

pub fn Layout.extents_of(self, slot: Slot) -> List<Extent> {
  @allocator.files.extents.extents_of(slot)
}

pub fn Layout.last_blocks(self, slot: Slot, blocks: Size) -> List<Extent> {
  @allocator.files.extents.last_blocks(slot, blocks)
}

// Gives the file more blocks, directly after its end for as long as they're free there.
pub inline fn Layout.grow(edit self, slot: Slot, blocks: Size) {
  require blocks <= @free_blocks()
  claim @changes == old @changes + [Change.grow(slot, blocks)] and @capacity == old @capacity
  claim @file(slot).size == (old self).file(slot).size + blocks and @keeps_others(old self, slot)

  @allocator.grow(slot, blocks, proof_only(laid_out(@capacity, @changes)))
  @changes = proof_only(@changes + [Change.grow(slot, blocks)])
}

// Gives the file these very blocks, to set up a benchmark. No file call does this. The search for
// free space still starts where it did.
pub fn Layout.place(edit self, slot: Slot, extent: Extent) {
  claim @file(slot) == (old self).file(slot) + range_list(extent.start, extent.end())
  claim @keeps_others(old self, slot) and @capacity == old @capacity

  @allocator.place(slot, extent)
  @changes = proof_only(@changes + [Change.place(slot, extent.start, extent.end())])
}

// Frees all of these files' blocks.
pub inline fn Layout.clear_all(edit self, slots: [Slot]) {
  claim @changes == old @changes + clearings(slots) and @capacity == old @capacity
  claim every slot: Slot {
    @file(slot) == if slots.has(slot) { [] } else { (old self).file(slot) }
  }

  proof layout_spec.clearing(@capacity, @changes, slots)
  @changes = proof_only(@changes + clearings(slots))
  @allocator.clear_all(slots)
}

pub fn Layout.into_extents(take self) -> ExtentTable { (take @allocator).into_extents() }

// Every file's extents, packed so that most take two bytes, and most files one cache line.
//
// Each file has a head record, with its last few extents. When that fills up, it's spilled to a
// page of older records, and starts afresh.
import ./extent_pages { Pages, copies }
import ./extent_record { Record, is_lengthened, steps_per_record }
import ./volume { Extent, Slot, blocks_in }

pub type ExtentTable {
  heads: List<Record> = [],
  pages: Pages,

  // Each slot's extents as they were stored, with no packing.
  pub readonly stored: ProofOnly<List<List<Extent>>> = proof_only([]),
}
  claim is_packing_of(@stored, @heads, @pages) and @pages.queued.is_empty()

spec fn is_packing_of(stored: [List<Extent>], heads: [Record], pages: Pages) -> Bool {
  stored.size == heads.size and every slot, head in heads {
    pages.is_link_of(slot, head.earlier)
      and stored[slot] == pages.behind(head.earlier) + head.extents
  }
}

pub fn ExtentTable.new() -> ExtentTable {
  claim result.stored.is_empty()

  ExtentTable { pages: Pages.new() }
}

pub fn ExtentTable.record_count(self) -> Size { @heads.size + @pages.record_count() }

// Adds empty files until there are at least this many slots.
pub inline fn ExtentTable.grow_to(edit self, slots: Size) {
  claim is_padded(old @stored, @stored) and @stored.size == max(old @stored.size, slots)

  while @heads.size < slots {
    @heads.push(Record.new())
    @stored = proof_only(@stored + [[]])
  }
}

// Whether the only change is that empty files were added at the end.
pub spec fn is_padded(before: [List<Extent>], after: [List<Extent>]) -> Bool {
  before.size <= after.size and every slot, extents in after {
    if slot < before.size { extents == before[slot] } else { extents.is_empty() }
  }
}

// Where the file's last extent ends, or 0 if it has none.
pub inline fn ExtentTable.end_of(self, slot: Slot) -> u32 {
  claim slot < @stored.size and result == (@stored[slot].last()?.end() else 0)

  @heads[slot].end
}

pub inline fn ExtentTable.lengthen_last(edit self, slot: Slot, blocks: u32) {
  proved require slot < @stored.size and not @stored[slot].is_empty()
  claim @stored.size == old @stored.size
  claim @stored == (old @stored).with_item_at(slot, @stored[slot])
  claim is_lengthened((old @stored)[slot], @stored[slot], blocks)

  @heads[slot].lengthen_last(blocks)
  spec head = @heads[slot]
  @stored = proof_only(@stored.with_item_at(slot, @pages.behind(head.earlier) + head.extents))
}

pub inline fn ExtentTable.push(edit self, slot: Slot, extent: Extent) {
  claim slot < old @stored.size
  claim @stored == (old @stored).with_item_at(slot, (old @stored)[slot] + [extent])

  if not @heads[slot].push_near(extent) { return @push_far(slot, extent) }
  @stored = proof_only(@stored.with_item_at(slot, @stored[slot] + [extent]))
}

fn ExtentTable.push_far(edit self, slot: Slot, extent: Extent) {
  proved require slot < @stored.size and not @heads[slot].extents.is_empty()
  claim @stored == (old @stored).with_item_at(slot, (old @stored)[slot] + [extent])

  edit head = @heads[slot]
  if not head.push_far(extent) {
    link = @pages.spill(head, proof_only(slot))
    head.restart(link, extent)
  }

  @stored = proof_only(@stored.with_item_at(slot, @stored[slot] + [extent]))
}

pub fn ExtentTable.extents_of(self, slot: Slot) -> List<Extent> {
  claim slot < @stored.size and result == @stored[slot]

  var extents = List<Extent>()
  extents.reserve(steps_per_record + 1)
  @read(slot, edit extents)
  extents
}

// Replaces `extents` with the file's.
pub fn ExtentTable.read(self, slot: Slot, edit extents: List<Extent>) {
  claim slot < @stored.size and extents == @stored[slot]

  extents.clear()
  head = @heads[slot]
  if head.end == 0 { return }

  head.unpack_backward(edit extents, _ => {})
  @pages.unpack_backward(head.earlier, proof_only(slot), edit extents)
  extents.reverse()
}

// Where the file's last blocks lie. This takes no longer if it has many extents before them.
pub fn ExtentTable.last_blocks(self, slot: Slot, blocks: Size) -> List<Extent> {
  var extents = List<Extent>()
  head = @heads[slot]
  if head.end > 0 {
    head.unpack_backward(edit extents, _ => {})
  }

  @pages.unpack_at_least(blocks - blocks_in(extents), head.earlier, proof_only(slot), edit extents)

  var excess = u32(blocks_in(extents) - blocks)
  while extents.pop() is some(first) {
    if first.length > excess {
      extents.push(Extent { start: first.start + excess, length: first.length - excess })
      break
    }

    excess -= first.length
  }

  extents.reverse()
  extents
}

// Empties the files, and replaces `freed` with their extents, in any order. Returns how many of the
// files had any. `prefetch_end` is only for speed, as in `Record.unpack_backward`.
pub inline fn ExtentTable.clear_all(
  edit self,
  slots: [Slot],
  edit freed: List<Extent>,
  prefetch_end: fn(u32),
) -> ignorable Size {
  spec had_extents = (old @stored).sum(file => Int(file.size > 0))
  claim result == had_extents - @stored.sum(file => Int(file.size > 0))
  claim is_cleared(old @stored, @stored, slots)
  claim every extent: Extent {
    copies(old @stored, extent) == copies(@stored, extent) + freed.count_of(extent)
  }

  freed.clear()
  queue_start = @pages.free_count()
  var emptied = 0
  for done, slot in slots {
    invariant emptied == had_extents - @stored.sum(file => Int(file.size > 0))
    invariant is_packing_of(@stored, @heads, @pages) and @pages.queue_start() == queue_start
    invariant is_cleared(old @stored, @stored, slots[..done])
    invariant every extent: Extent {
      copies(old @stored, extent)
        == copies(@stored, extent) + copies(@pages.queued, extent) + freed.count_of(extent)
    }

    edit head = @heads[slot]
    if head.end == 0 { continue }
    if head.earlier > 0 { @pages.queue(head.earlier, proof_only(slot)) }
    head.unpack_backward(edit freed, prefetch_end)
    head.clear()
    emptied += 1
    @stored = proof_only(@stored.with_item_at(slot, []))
  }

  @pages.free_queued(queue_start, edit freed, prefetch_end)
  emptied
}

// Whether the only change is that these slots were emptied.
pub spec fn is_cleared(before: [List<Extent>], after: [List<Extent>], slots: [Slot]) -> Bool {
  before.size == after.size and every slot, extents in after {
    if any cleared in slots { cleared == slot } {
      extents.is_empty()
    } else {
      extents == before[slot]
    }
  }
}

pub inline fn ExtentTable.prefetch(self, slot: Slot) { @heads.prefetch(slot) }

pub inline fn ExtentTable.prefetch_spilled(self, slot: Slot) {
  @pages.prefetch(@heads[slot].earlier)
}

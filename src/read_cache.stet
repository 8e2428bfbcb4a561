// Times the reads on one volume. A timer takes several times the memory of its file, so one is kept
// mainly for a fragmented file that's read again in part, or a file that grows between its reads.
//
// Each time is, to the last bit, what a timer would give if it had been kept from the first read.
import ./layout { Layout }
import ./read_timer { ReadTimer, extents_per_checkpoint }
import ./timing { ByDrive }
import ./volume { Extent, Slot }

// A timer saves little on a file with few extents, so past this many, such a file gets none.
const few_timers = 4096

pub type ReadCache {
  original_blocks: List<u32> = [],          // each file's at its first read, or 0 until then
  wholes: Map<Slot, ByDrive<F64>> = Map(),  // the time for those, if they're in many extents
  timers: Map<Slot, ReadTimer> = Map(),
  on_trial: Slot? = none,  // the only file that has a timer after just one read
}

pub fn ReadCache.new() -> ReadCache { ReadCache {} }

// The time to read the blocks in `from..to` of a file that has `blocks` in all.
pub fn ReadCache.time(
  edit self,
  layout: Layout,
  slot: Slot,
  blocks: Size,
  from: Int,
  to: Int,
) -> ByDrive<F64> {
  if edit @timers.get(slot) is some(timer) {
    if @on_trial == slot { @on_trial = none }
    catch_up(edit timer, layout, slot, blocks)
    return timer.time(from, to)
  }

  @original_blocks.grow_to(Int(slot) + 1, 0)
  is_first = @original_blocks[slot] == 0
  if is_first { @original_blocks[slot] = u32(blocks) }

  has_grown = blocks > @original_blocks[slot]
  is_whole = to - from == blocks and not has_grown
  if is_whole and @wholes.get(slot) is some(seconds) { return seconds }

  var extents = layout.extents_of(slot)
  if extents.size > extents_per_checkpoint {
    if is_whole {
      return @wholes.get_or_insert(slot, timing.time_extents(extents, layout.capacity))
    }
  } else if not has_grown and (is_first or @timers.size >= few_timers) {
    keep_part(edit extents, from, to)
    return timing.time_extents(extents, layout.capacity)
  }

  if is_first and replace(edit @on_trial, slot) is some(unused) { _ = @timers.swap_remove(unused) }
  if has_grown { keep_part(edit extents, 0, @original_blocks[slot]) }

  edit timer = @timers.get_or_insert(slot, ReadTimer.new(extents, layout.capacity))
  catch_up(edit timer, layout, slot, blocks)
  timer.time(from, to)
}

fn catch_up(edit timer: ReadTimer, layout: Layout, slot: Slot, blocks: Size) {
  if blocks > timer.blocks() {
    timer.extend(layout.last_blocks(slot, blocks - timer.blocks()))
  }
}

pub fn ReadCache.forget(edit self, slot: Slot) {
  if slot < @original_blocks.size { @original_blocks[slot] = 0 }
  if @on_trial == slot { @on_trial = none }
  _ = @wholes.swap_remove(slot)
  _ = @timers.swap_remove(slot)
}

// Cuts a file's extents down to its blocks in `from..to`.
fn keep_part(edit extents: List<Extent>, from: Int, to: Int) {
  var kept = 0, before = 0
  for at in 0..extents.size {
    extent = extents[at]
    (low, high) = (max(from - before, 0), min(to - before, Int(extent.length)))
    before += extent.length
    if low >= high { continue }
    extents[kept] = Extent { start: extent.start + u32(low), length: u32(high - low) }
    kept += 1
  }

  extents.truncate(kept)
}

// Times the reads on one volume. A read can be timed by a pass over its file's extents. A timer
// saves that pass, but takes several times the memory of its file. So `what_to_keep` picks the
// files that are worth one, and besides those, any file that grows between two reads gets one.
//
// Each time is the same, to the last bit, as if every file had kept a timer from its first read.
import ./layout { Layout }
import ./originals { Originals, Visit }
import ./read_timer { ReadTimer, extents_per_checkpoint }
import ./timing { ByDrive }
import ./volume { Capacity, Extent, Slot }

// Once there are this many timers, a file that isn't fragmented has to do without.
const few_timers = 4096

pub type ReadCache {
  originals: Originals = Originals.new(),
  timers: Map<Slot, ReadTimer> = Map(),
  on_trial: Slot? = none,  // the only file that has a timer after just one read
}

type Keeping = nothing | original_time | timer | timer_on_trial

// A file counts as fragmented if a timer would have a checkpoint to skip to.
table what_to_keep(visit: Visit, is_fragmented: Bool, is_whole: Bool, has_room: Bool) -> Keeping {
  // `follow_growth` has given it a timer already, so only its original's time can be missing.
  :grown | _     | _     | _    => :original_time

  // A backup reads every file whole, and one time is enough to answer that again.
  _      | true  | true  | _    => :original_time

  // One part may be all that's ever read, so the timer goes when another file starts its trial.
  :first | true  | false | _    => :timer_on_trial

  // Scattered reads of a huge file would take hours without a timer.
  :again | true  | false | _    => :timer

  // A pass over a few extents is cheap, so it's saved only for a few files that are read again.
  :again | false | _     | true => :timer
  _      | false | _     | _    => :nothing
}

pub fn ReadCache.new() -> ReadCache { ReadCache {} }

// The time to read the blocks in `from..to` of a file that has `blocks` in all.
pub fn ReadCache.time(
  edit self,
  layout: Layout,
  slot: Slot,
  blocks: Size,
  from: Int,
  to: Int,
) -> ByDrive<F64> {
  visit = @originals.note_read(slot, blocks)
  @end_trial(slot)
  if visit == :grown { @follow_growth(layout, slot, blocks) }
  @recall(slot, from, to) else @time_by_pass(layout, slot, visit, from, to)
}

pub fn ReadCache.forget(edit self, slot: Slot) {
  @originals.forget(slot)
  @end_trial(slot)
  _ = @timers.swap_remove(slot)
}

// Returns none if nothing that's kept can time this read.
inline fn ReadCache.recall(self, slot: Slot, from: Int, to: Int) -> ByDrive<F64>? {
  if @originals.is_whole(slot, from, to) { return @originals.kept_time(slot) }
  timer = try @timers.get(slot)
  timer.time(from, to)
}

// Times a read that `recall` can't, and keeps what's worth keeping for the next.
fn ReadCache.time_by_pass(
  edit self,
  layout: Layout,
  slot: Slot,
  visit: Visit,
  from: Int,
  to: Int,
) -> ByDrive<F64> {
  var extents = @original_extents(layout, slot, visit)
  is_fragmented = extents.size > extents_per_checkpoint
  is_whole = @originals.is_whole(slot, from, to)
  match what_to_keep(visit, is_fragmented, is_whole, has_room: @timers.size < few_timers) {
    :nothing => {
      if not is_whole { keep_part(edit extents, from, to) }
      return timing.time_extents(extents, layout.capacity)
    }
    :original_time => @originals.keep_time(slot, extents, layout.capacity)
    :timer => @keep_timer(slot, extents, layout.capacity)
    :timer_on_trial => {
      @start_trial(slot)
      @keep_timer(slot, extents, layout.capacity)
    }
  }

  @recall(slot, from, to) else panic("what's kept can time the read that it was kept for")
}

// A timer starts a new extent wherever a read found that its file had grown, and that decides how
// its sums are rounded. The layout doesn't record those places, so such a file always has a timer.
fn ReadCache.follow_growth(edit self, layout: Layout, slot: Slot, blocks: Size) {
  if edit @timers.get(slot) is some(timer) { return catch_up(edit timer, layout, slot, blocks) }

  var timer = ReadTimer.new(@original_extents(layout, slot, :grown), layout.capacity)
  catch_up(edit timer, layout, slot, blocks)
  @timers[slot] = timer
}

fn catch_up(edit timer: ReadTimer, layout: Layout, slot: Slot, blocks: Size) {
  if blocks > timer.blocks() {
    timer.extend(layout.last_blocks(slot, blocks - timer.blocks()))
  }
}

inline fn ReadCache.original_extents(
  self,
  layout: Layout,
  slot: Slot,
  visit: Visit,
) -> List<Extent> {
  var extents = layout.extents_of(slot)
  if visit == :grown { keep_part(edit extents, 0, @originals.blocks[slot]) }
  extents
}

// The original's time is kept with it, so that no read of the file needs another pass.
fn ReadCache.keep_timer(edit self, slot: Slot, original: [Extent], capacity: Capacity) {
  @timers[slot] = ReadTimer.new(original, capacity)
  @originals.keep_time(slot, original, capacity)
}

// The file that was on trial hasn't been read again, so it loses what was kept for it.
fn ReadCache.start_trial(edit self, slot: Slot) {
  unused = replace(edit @on_trial, slot) else return
  _ = @timers.swap_remove(unused)
  @originals.drop_time(unused)
}

fn ReadCache.end_trial(edit self, slot: Slot) {
  if @on_trial == slot { @on_trial = none }
}

// Cuts a file's extents down to its blocks in `from..to`.
fn keep_part(edit extents: List<Extent>, from: Int, to: Int) {
  var kept = 0, before = 0
  for at in 0..extents.size {
    extent = extents[at]
    (low, high) = (max(from - before, 0), min(to - before, Int(extent.length)))
    before += extent.length
    if low >= high { continue }
    extents[kept] = Extent { start: extent.start + u32(low), length: u32(high - low) }
    kept += 1
  }

  extents.truncate(kept)
}

// A few of a file's extents, packed into half a cache line.
//
// A record has its last extent in full, and steps that lead back from it to the earlier ones.
import ./volume { Extent }

pub const steps_per_record = 9

// A near step is one number: the gap after the extent, and its length in the low bits. A far step
// is three: the two halves of the extent's start, and its length where the gap would be.
const length_bits = 5
const max_near_length = (1 << length_bits) - 1
const max_gap = (1 << (16 - length_bits)) - 1

type StepCount = u16 where it <= steps_per_record

pub type Record {
  start: u32 = 0,
  pub readonly end: u32 = 0,      // 0 if it has no extents
  pub readonly earlier: u32 = 0,  // one more than the index of the record before this one, or 0
  step_count: StepCount = 0,
  steps: [u16; steps_per_record] = [0; steps_per_record],
  pub readonly extents: ProofOnly<List<Extent>> = proof_only([]),  // as they were stored
}
  claim if @extents.last() is some(last) {
    @start == last.start and @end == last.end() and leads_back(@steps, @step_count, @extents)
  } else {
    @start == 0 and @end == 0 and @earlier == 0 and @step_count == 0
  }

// Whether the first `count` steps lead from the last of these extents back through all the others.
spec fn leads_back(steps: [u16], count: Int, extents: [Extent]) -> Bool {
  decreases extents.size

  if extents.size < 2 { return extents.size == 1 and count == 0 }
  if not 1 <= count <= steps.size { return false }

  rest = extents[..extents.size - 1]
  extent = rest[rest.size - 1]
  (high, low) = (steps[count - 1] / (1 << length_bits), steps[count - 1] % (1 << length_bits))
  if low > 0 {
    extent.length == low
      and extent.end() + high == extents[rest.size].start
      and leads_back(steps, count - 1, rest)
  } else {
    count >= 3
      and extent.length == high
      and extent.start == steps[count - 3] * (1 << 16) + steps[count - 2]
      and leads_back(steps, count - 3, rest)
  }
}

proof fn later_steps_are_ignored(steps: [u16], others: [u16], count: Int, extents: [Extent]) {
  require 0 <= count <= steps.size, steps.size == others.size
  require every at in 0..count { steps[at] == others[at] }
  claim leads_back(steps, count, extents) == leads_back(others, count, extents)
}

pub inline fn Record.new() -> Record {
  claim result.extents.is_empty()

  Record {}
}

// Adds the extent if a near step leads back from it, and there's room for one.
pub inline fn Record.push_near(edit self, extent: Extent) -> Bool {
  claim @extents == if result { old @extents + [extent] } else { old @extents }
  claim @earlier == old @earlier and not @extents.is_empty()

  // The first extent writes a step that isn't counted, which saves a branch.
  steps = Int(@end > 0)
  gap = (Int(extent.start) - @end) & -steps
  length = Int(@end) - @start
  if not (0 <= gap <= max_gap
      and 0 <= length <= max_near_length
      and @step_count < steps_per_record) {
    return false
  }

  @steps[@step_count] = u16((gap << length_bits) + length)
  proof later_steps_are_ignored(old @steps, @steps, @step_count, @extents)
  @step_count += u16(steps)
  @start = extent.start
  @end = extent.start + extent.length
  @extents = proof_only(@extents + [extent])
  true
}

// Adds the extent if a far step leads back from it, and there's room for one.
pub inline fn Record.push_far(edit self, extent: Extent) -> Bool {
  proved require not @extents.is_empty()
  claim @extents == if result { old @extents + [extent] } else { old @extents }
  claim @earlier == old @earlier

  length = @end - @start
  if length > max_gap or @step_count + 3 > steps_per_record { return false }

  @steps[@step_count] = u16(@start >> 16)
  @steps[@step_count + 1] = u16.wrap(@start)
  @steps[@step_count + 2] = u16(length << length_bits)
  proof later_steps_are_ignored(old @steps, @steps, @step_count, @extents)
  @step_count += 3
  @start = extent.start
  @end = extent.start + extent.length
  @extents = proof_only(@extents + [extent])
  true
}

// Starts afresh with one extent, and a link to where the others were copied.
pub inline fn Record.restart(edit self, earlier: u32, extent: Extent) {
  claim @extents == [extent] and @earlier == earlier

  (@start, @end, @earlier, @step_count) = (extent.start, extent.start + extent.length, earlier, 0)
  @extents = proof_only([extent])
}

pub inline fn Record.clear(edit self) {
  claim @extents.is_empty()

  (@start, @end, @earlier, @step_count) = (0, 0, 0, 0)
  @extents = proof_only([])
}

pub inline fn Record.lengthen_last(edit self, blocks: u32) {
  proved require not @extents.is_empty()
  claim is_lengthened(old @extents, @extents, blocks)

  @end += blocks
  spec longer = Extent { start: @start, length: u32(@end - @start) }
  @extents = proof_only(@extents[..@extents.size - 1] + [longer])
}

// Whether the only change is that the last extent has gained this many blocks.
pub spec fn is_lengthened(before: [Extent], after: [Extent], blocks: Int) -> Bool {
  last = before.size - 1
  last >= 0
    and after.size == before.size
    and after[..last] == before[..last]
    and after[last].start == before[last].start
    and after[last].length == before[last].length + blocks
}

// Adds the extents to `out`, from the last to the first. `prefetch_end` is told where each one
// ends, only so that a caller who's about to free them can have that part of the bitmap fetched by
// then.
pub inline fn Record.unpack_backward(self, edit out: List<Extent>, prefetch_end: fn(u32)) {
  proved require not @extents.is_empty()
  claim out == old out + @extents.reversed()

  var start = @start, end = @end, at = Int(@step_count)
  spec var left = @extents.size
  loop {
    invariant 1 <= left <= @extents.size and leads_back(@steps, at, @extents[..left])
    invariant start == @extents[left - 1].start and end == @extents[left - 1].end()
    invariant out == old out + @extents[left..].reversed()

    prefetch_end(end)
    out.push(Extent { start, length: end - start })
    spec left -= 1
    if at == 0 { return }

    step = u32(@steps[at - 1])
    if (step & max_near_length) > 0 {
      end = start - (step >> length_bits)
      start = end - (step & max_near_length)
      at -= 1
    } else {
      start = (u32(@steps[at - 3]) << 16) | @steps[at - 2]
      end = start + (step >> length_bits)
      at -= 3
    }
  }
}

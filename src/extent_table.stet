// Every file's extents, packed so that most take two bytes, and most files one cache line.
//
// A record has one extent in full, and steps that lead back from it to a few earlier ones. Each
// file has a head record, with its last extent. When that fills up, it's spilled to a page of older
// records, and starts afresh.
import ./volume { Extent, Slot }

const steps_per_record = 9
const records_per_page = 4

// A near step is one number: the gap after the extent, and its length in the low bits. A far step
// is three: the two halves of the extent's start, and its length where the gap would be.
const length_bits = 5
const max_near_length = (1 << length_bits) - 1
const max_gap = (1 << (16 - length_bits)) - 1

type StepCount = u16 where it <= steps_per_record

data Record {
  start: u32 = 0,
  end: u32 = 0,      // 0 if the file has no blocks
  earlier: u32 = 0,  // one more than the index of the spilled record before this one, or 0
  step_count: StepCount = 0,
  steps: [u16; steps_per_record] = [0; steps_per_record],
}

pub type ExtentTable {
  heads: List<Record> = [],
  spilled: List<Record> = [],
  free_pages: List<u32> = [],  // the index of each one's first record
}

pub fn ExtentTable.new() -> ExtentTable { ExtentTable {} }

pub fn ExtentTable.record_count(self) -> Size { @heads.size + @spilled.size }

// Adds empty files until there are at least this many slots.
pub inline fn ExtentTable.grow_to(edit self, slots: Size) {
  while @heads.size < slots { @heads.push(Record {}) }
}

// Where the file's last extent ends, or 0 if it has none.
pub inline fn ExtentTable.end_of(self, slot: Slot) -> u32 { @heads[slot].end }

pub inline fn ExtentTable.lengthen_last(edit self, slot: Slot, blocks: u32) {
  @heads[slot].end += blocks
}

pub inline fn ExtentTable.push(edit self, slot: Slot, extent: Extent) {
  edit head = @heads[slot]

  // A file's first extent writes a step that isn't counted, which saves a branch.
  steps = Int(head.end > 0)
  gap = (Int(extent.start) - head.end) & -steps
  length = Int(head.end) - head.start
  if not (0 <= gap <= max_gap
      and 0 <= length <= max_near_length
      and head.step_count < steps_per_record) {
    return @push_far(slot, extent)
  }

  head.steps[head.step_count] = u16((gap << length_bits) + length)
  head.step_count += u16(steps)
  head.start = extent.start
  head.end = extent.start + extent.length
}

fn ExtentTable.push_far(edit self, slot: Slot, extent: Extent) {
  edit head = @heads[slot]
  length = head.end - head.start
  if length <= max_gap and head.step_count + 3 <= steps_per_record {
    head.steps[head.step_count] = u16(head.start >> 16)
    head.steps[head.step_count + 1] = u16.wrap(head.start)
    head.steps[head.step_count + 2] = u16(length << length_bits)
    head.step_count += 3
  } else {
    var at = head.earlier
    if at % records_per_page == 0 {
      at = @free_pages.pop() else u32(@spilled.size)
      @spilled.grow_to(at + records_per_page, Record {})
    }

    @spilled[at] = head
    head.earlier = at + 1
    head.step_count = 0
  }

  head.start = extent.start
  head.end = extent.start + extent.length
}

pub fn ExtentTable.extents_of(self, slot: Slot) -> List<Extent> {
  var extents = List<Extent>()
  extents.reserve(steps_per_record + 1)
  @read(slot, edit extents)
  extents
}

// Replaces `extents` with the file's.
pub fn ExtentTable.read(self, slot: Slot, edit extents: List<Extent>) {
  extents.clear()
  head = @heads[slot]
  if head.end == 0 { return }

  head.each_backward((start, end) => extents.push(Extent { start, length: end - start }))
  var earlier = head.earlier
  while earlier > 0 {
    page = @spilled[page_start(earlier - 1)..earlier]
    earlier = page[0].earlier
    prefetch_page(@spilled, Int(earlier) - 1)
    for record in reverse page {
      record.each_backward((start, end) => extents.push(Extent { start, length: end - start }))
    }
  }

  extents.reverse()
}

// Empties the files, and passes on the start and the end of each of their extents, in any order.
//
// It takes a page from each file in turn, so that their waits for memory overlap.
pub inline fn ExtentTable.clear_all(edit self, slots: [Slot], visit: fn(u32, u32)) {
  // Until its page is read, an item at the end of `free_pages` is the page's last record in use.
  var next = @free_pages.size
  for slot in slots {
    edit head = @heads[slot]
    if head.end == 0 { continue }
    if head.earlier > 0 { queue_page(edit @free_pages, @spilled, head.earlier - 1) }
    head.each_backward(visit)
    (head.start, head.end, head.earlier, head.step_count) = (0, 0, 0, 0)
  }

  while next < @free_pages.size {
    last = @free_pages[next]
    first = page_start(last)
    earlier = @spilled[first].earlier
    if earlier > 0 { queue_page(edit @free_pages, @spilled, earlier - 1) }
    for record in @spilled[first..last + 1] { record.each_backward(visit) }
    @free_pages[next] = first
    next += 1
  }
}

pub inline fn ExtentTable.prefetch(self, slot: Slot) { @heads.prefetch(slot) }

pub inline fn ExtentTable.prefetch_spilled(self, slot: Slot) {
  prefetch_page(@spilled, Int(@heads[slot].earlier) - 1)
}

inline fn queue_page(edit queue: List<u32>, spilled: [Record], last: u32) {
  prefetch_page(spilled, last)
  queue.push(last)
}

inline fn prefetch_page(spilled: [Record], last: Int) {
  spilled.prefetch(last & -records_per_page)
  spilled.prefetch(last)
}

inline fn page_start(record: u32) -> u32 { record - record % records_per_page }

inline fn Record.each_backward(self, visit: fn(u32, u32)) {
  var start = @start, end = @end, at = Int(@step_count)
  loop {
    visit(start, end)
    if at == 0 { return }

    step = u32(@steps[at - 1])
    if (step & max_near_length) > 0 {
      end = start - (step >> length_bits)
      start = end - (step & max_near_length)
      at -= 1
    } else {
      start = (u32(@steps[at - 3]) << 16) | @steps[at - 2]
      end = start + (step >> length_bits)
      at -= 3
    }
  }
}

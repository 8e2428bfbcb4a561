// The records that have been spilled from files' heads. Each file's are in a chain of pages, from
// the newest to the oldest. A link is one more than a record's index, or 0 for none.
import ./extent_record { Record }
import ./volume { Extent, Slot, blocks_in }

pub const records_per_page = 4

// What links to a record. Only one thing can, so no two chains share a record.
spec type Holder = nobody | head(slot: Int) | record(at: Int) | queue(at: Int)

// The extents are those of the record and all the ones before it.
spec data Note { holder: Holder = :nobody, extents: List<Extent> = [] }

pub type Pages {
  records: List<Record> = [],

  // The index of each free page's first record. While chains are queued to be freed, it ends with
  // the index of each one's newest record.
  free: List<u32> = [],

  pub readonly queued: ProofOnly<List<List<Extent>>> = proof_only([]),  // those chains' extents
  notes: ProofOnly<List<Note>> = proof_only([]),                        // one for each record
}
  claim @notes.size == @records.size and @records.size % records_per_page == 0
  claim every at, note in @notes { note.holder == :nobody or @is_chained(at) }
  claim @queued.size <= @free.size
  claim every at in 0..@queue_start() { @is_empty_page(@free[at]) }
  claim every at in 0..@queue_start() {
    every before in 0..at { @free[before] != @free[at] }
  }
  claim every at in @queue_start()..@free.size {
    @note(@free[at]).holder == :queue(at)
      and @note(@free[at]).extents == @queued[at - @queue_start()]
  }

spec fn Pages.note(self, at: Int) -> Note {
  if 0 <= at < @notes.size { @notes[at] } else { Note {} }
}

pub spec fn Pages.queue_start(self) -> Int { @free.size - @queued.size }

// The extents of the chain that this link leads to, in the file's order.
pub spec fn Pages.behind(self, link: Int) -> [Extent] { @note(link - 1).extents }

// Whether this slot's head may have this link.
pub spec fn Pages.is_link_of(self, slot: Int, link: Int) -> Bool {
  link == 0 or @note(link - 1).holder == :head(slot)
}

spec fn Pages.is_chained(self, at: Int) -> Bool {
  record = @records.get(at) else return false
  not record.extents.is_empty()
    and @note(at).extents == @behind(record.earlier) + record.extents
    and (record.earlier == 0 or @note(record.earlier - 1).holder == :record(at))
    and (at % records_per_page == 0 or record.earlier == at)
}

spec fn Pages.is_empty_page(self, first: Int) -> Bool {
  first % records_per_page == 0 and first < @records.size and @note(first).holder == :nobody
}

// Whether every head's chain is as it was before, apart from this slot's.
pub spec fn Pages.keeps_chains(self, before: Pages, changed: Int) -> Bool {
  every at, note in before.notes {
    if note.holder is :head(slot) and slot != changed { @note(at) == note }
  }
}

// The notes, once something else has this link.
spec fn handed_over(notes: [Note], link: Int, holder: Holder) -> [Note] {
  if not 0 < link <= notes.size { return notes }
  notes.with_item_at(link - 1, Note { holder, extents: notes[link - 1].extents })
}

// How many times the extent is in these lists.
pub spec fn copies(lists: [List<Extent>], extent: Extent) -> Int {
  lists.sum(extents => extents.count_of(extent))
}

pub fn Pages.new() -> Pages {
  claim result.queued.is_empty()

  Pages {}
}

pub fn Pages.record_count(self) -> Size { @records.size }

pub inline fn Pages.free_count(self) -> Size {
  claim result == @queue_start() + @queued.size

  @free.size
}

// Adds a copy of this slot's head to its chain, and returns the link to that.
pub inline fn Pages.spill(edit self, head: Record, slot: ProofOnly<Slot>) -> u32 {
  proved require @queued.is_empty() and @is_link_of(slot, head.earlier)
  proved require not head.extents.is_empty()
  claim @is_link_of(slot, result)
    and @behind(result) == (old self).behind(head.earlier) + head.extents
  claim @queued.is_empty() and @keeps_chains(old self, slot)

  at = if head.earlier % records_per_page == 0 { @take_page() } else { head.earlier }
  prove at < @notes.size and @notes[at].holder == :nobody
  @records[at] = head
  spec note = Note { holder: :head(slot), extents: @behind(head.earlier) + head.extents }
  @notes = proof_only(handed_over(@notes, head.earlier, :record(at)).with_item_at(at, note))
  at + 1
}

inline fn Pages.take_page(edit self) -> u32 {
  proved require @queued.is_empty()
  claim @is_empty_page(result) and every page in @free { page != result }
  claim @queued.is_empty() and every at, note in old @notes { @note(at) == note }

  if @free.pop() is some(page) { return page }
  page = u32(@records.size)
  @records.grow_by(records_per_page, Record.new())
  @notes = proof_only(@notes + range_list(0, records_per_page).map(_ => Note {}))
  page
}

// Adds the chain's extents to `out`, from the last to the first.
pub inline fn Pages.unpack_backward(
  self,
  link: u32,
  slot: ProofOnly<Slot>,
  edit out: List<Extent>,
) {
  proved require @is_link_of(slot, link)
  claim out == old out + @behind(link).reversed()

  var earlier = link
  while earlier > 0 {
    invariant old out + @behind(link).reversed() == out + @behind(earlier).reversed()

    last = earlier - 1
    earlier = @records[page_start(last)].earlier
    @prefetch(earlier)
    @unpack_page(last, edit out, _ => {})
  }
}

// The same, but it stops after the page that brings the blocks that it has added up to `wanted`.
pub fn Pages.unpack_at_least(
  self,
  wanted: Int,
  link: u32,
  slot: ProofOnly<Slot>,
  edit out: List<Extent>,
) {
  proved require @is_link_of(slot, link)

  var earlier = link, found = 0
  while earlier > 0 and found < wanted {
    (last, done) = (earlier - 1, out.size)
    earlier = @records[page_start(last)].earlier
    @unpack_page(last, edit out, _ => {})
    found += blocks_in(out[done..])
  }
}

// Adds the extents of a page's records to `out`, going backward from this one.
inline fn Pages.unpack_page(self, last: u32, edit out: List<Extent>, prefetch_end: fn(u32)) {
  spec first = last - last % records_per_page
  proved require @note(last).holder != :nobody
  claim @note(first).holder != :nobody
  claim old out + @note(last).extents.reversed()
    == out + @behind(@records[first].earlier).reversed()

  for at in reverse Int(page_start(last))..Int(last) + 1 {
    spec link = if at > first { at } else { @records[first].earlier }

    invariant @note(max(at - 1, first)).holder != :nobody
    invariant old out + @note(last).extents.reversed() == out + @behind(link).reversed()

    @records[at].unpack_backward(edit out, prefetch_end)
  }
}

// Queues this slot's chain to be freed.
pub inline fn Pages.queue(edit self, link: u32, slot: ProofOnly<Slot>) {
  proved require link > 0 and @is_link_of(slot, link)
  claim @queued == old @queued + [(old self).behind(link)]
  claim @queue_start() == (old self).queue_start() and @keeps_chains(old self, slot)

  @prefetch(link)
  @queued = proof_only(@queued + [@behind(link)])
  @notes = proof_only(handed_over(@notes, link, :queue(@free.size)))
  @free.push(link - 1)
}

// Frees the queued chains, and adds their extents to `freed`. `from` is what `free_count` returned
// before any was queued.
//
// It takes a page from each chain in turn, so that their waits for memory overlap. `prefetch_end`
// is only for speed too, as in `Record.unpack_backward`.
pub inline fn Pages.free_queued(
  edit self,
  from: Size,
  edit freed: List<Extent>,
  prefetch_end: fn(u32),
) {
  proved require from == @queue_start()
  claim @queued.is_empty() and @keeps_chains(old self, -1)
  claim every extent: Extent {
    freed.count_of(extent) == (old freed).count_of(extent) + copies(old @queued, extent)
  }

  var next = from
  while next < @free.size {
    invariant next == @queue_start() and @keeps_chains(old self, -1)
    invariant every extent: Extent {
      freed.count_of(extent) + copies(@queued, extent)
        == (old freed).count_of(extent) + copies(old @queued, extent)
    }

    last = @free[next]
    spec (before, waiting) = (freed, @queued)
    @unpack_page(last, edit freed, prefetch_end)
    spec rest = @behind(@records[page_start(last)].earlier)
    @free_page(next)
    prove every extent: Extent {
      freed.count_of(extent) + copies(@queued, extent)
        == before.count_of(extent) + copies(waiting, extent)
    } by {
      prove (before + waiting[0].reversed()).count_of(extent)
        == (freed + rest.reversed()).count_of(extent)
      prove before.count_of(extent) + waiting[0].count_of(extent)
        == freed.count_of(extent) + rest.count_of(extent)
      prove waiting == [waiting[0]] + waiting[1..]
    }

    next += 1
  }
}

// Frees the page at the front of the queue, and puts the rest of its chain at the back.
inline fn Pages.free_page(edit self, next: Size) {
  spec link = (old @records)[page_start((old @free)[next])].earlier
  proved require next == @queue_start() and next < @free.size
  claim @queue_start() == next + 1 and @keeps_chains(old self, -1)
  claim @queued
    == if link > 0 { (old @queued)[1..] + [(old self).behind(link)] } else { (old @queued)[1..] }

  last = @free[next]
  first = page_start(last)
  earlier = @records[first].earlier
  proof page_is_one_chain(self, last)
  @queued = proof_only(@queued[1..])
  if earlier > 0 {
    @queued = proof_only(@queued + [@notes[earlier - 1].extents])
    @notes = proof_only(handed_over(@notes, earlier, :queue(@free.size)))
    prefetch_page(@records, earlier)
    @free.push(earlier - 1)
  }

  @free[next] = first
  @notes = proof_only(
    range_list(0, @notes.size).map(at => if first <= at <= last { Note {} } else { @notes[at] })
  )
}

proof fn page_is_one_chain(pages: Pages, last: Int) {
  require pages.note(last).holder != :nobody
  decreases last
  claim every at in last - last % records_per_page..last {
    pages.note(at).holder == :record(at + 1)
  }

  if last % records_per_page > 0 { page_is_one_chain(pages, last - 1) }
}

pub inline fn Pages.prefetch(self, link: u32) { prefetch_page(@records, link) }

inline fn prefetch_page(records: [Record], link: Int) {
  records.prefetch((link - 1) & -records_per_page)
  records.prefetch(link - 1)
}

inline fn page_start(record: u32) -> u32 { record - record % records_per_page }

// Finds and measures a bitmap's free runs, however long or far away they are.
//
// A run's end is the used block that follows it. For each word of the bitmap, the index has the
// length of the longest run whose end is there. Only one of those runs can be as long as a word, so
// the index knows the length of every long run, and the bitmap soon gives that of a short one.
part proofs/run_index

import ./bitmap { Bitmap, run_starts }
import ./max_tree { Draft, MaxTree }
import ./runs { Blocks }
import ./volume { Extent }

// A run whose blocks are being used in order, from `first` on. Those in `start..end` are left, and
// so are `skipped` blocks before `first`.
data OpenRun { skipped: Size = 0, first: Size = 0, start: Size = 0, end: Size = 0 }

// Allocations often follow each other in one run, so the tree is updated when they leave it.
pub type RunIndex { longest: MaxTree, open: OpenRun = OpenRun {} }

// Whether the index is up to date for these blocks.
pub spec fn RunIndex.describes(self, blocks: Blocks) -> Bool {
  if @open == OpenRun {} { return is_exact(@longest, blocks) }

  opened = blocks.marked(@open.first, @open.start, false)
  is_exact(@longest, opened)
    and @open.is_run_in(opened)
    and every block in @open.first..@open.start { blocks.is_used(block) }
}

pub fn RunIndex.of(used: Bitmap) -> RunIndex {
  claim result.describes(used.blocks)

  var start = 0, longest = Draft.zeros(used.words.size)
  for index, word in used.words {
    invariant start == 64 * index - used.blocks.run_before(64 * index)
    invariant longest.size() > used.words.size and every at in 0..longest.size() {
      longest.number(at) == if at < index { longest_at(used.blocks, at) } else { 0 }
    }

    proof first_run_of_word(used, index)
    if word == 0 { continue }

    first_run = 64 * index + word.trailing_zeros() - start
    start = 64 * index + 64 - word.leading_zeros()
    longest.set(index, u32(max(first_run, longest_inside(used, index))))
  }

  RunIndex { longest: longest.build() }
}

// Marks the free blocks in `from..to` as used.
pub simd fn RunIndex.occupy(edit self, edit used: Bitmap, from: Size, to: Size) {
  proved require @describes(used.blocks) and 0 < to - from <= used.blocks.run(from)
  claim @describes(used.blocks) and used.blocks == (old used.blocks).marked(from, to, true)

  @close_run(used)
  @open = @run_at(used, from)
  _ = @take_from_open_run(edit used, to - from)
}

// See `FreeSpace.take_next_fit`.
pub inline fn RunIndex.take_next_fit(
  edit self,
  edit used: Bitmap,
  from: Size,
  wanted: Size,
) -> Extent {
  proved require @describes(used.blocks) and wanted > 0
  claim (old used.blocks).is_next_fit(from, wanted, result.start, result.length)
  claim used.blocks == (old used.blocks).marked(result.start, result.end(), true)
  claim @describes(used.blocks)

  if from != @open.start or @open.end - from < wanted { @open_next_fit(used, from, wanted) }
  @take_from_open_run(edit used, min(wanted, @open.end - @open.start))
}

inline fn RunIndex.take_from_open_run(edit self, edit used: Bitmap, length: Size) -> Extent {
  proved require @describes(used.blocks) and 0 < length <= @open.end - @open.start
  claim result.start == old @open.start and result.length == length
  claim used.blocks == (old used.blocks).marked(result.start, result.end(), true)
  claim @describes(used.blocks)

  start = @open.start
  @open.start += length
  used.mark(start, start + length, true)
  proof runs.same_flags(
    used.blocks.marked(@open.first, @open.start, false),
    (old used.blocks).marked(@open.first, start, false),
  )
  Extent { start: u32(start), length: u32(length) }
}

simd fn RunIndex.open_next_fit(edit self, used: Bitmap, from: Size, wanted: Size) {
  proved require @describes(used.blocks)
  claim @describes(used.blocks)
  claim used.blocks.is_next_fit(from, wanted, @open.start, min(wanted, @open.end - @open.start))

  @close_run(used)
  longest = @longest.largest()
  proof no_run_is_longer(@longest, used.blocks, longest)
  length = min(wanted, longest)
  for tries, start in [from, 0] {
    invariant tries == 0 or used.blocks.has_no_fit(from, used.blocks.size(), length)

    @open = @find_run(used, start, length) else continue
    return
  }

  panic("the longest run is somewhere")
}

inline fn RunIndex.close_run(edit self, used: Bitmap) {
  proved require @describes(used.blocks)
  claim @open == OpenRun {} and is_exact(@longest, used.blocks)

  run = replace(edit @open, OpenRun {})
  proof runs.marking_nothing(used.blocks, run.first, false)
  if run.start == run.first { return }

  spec opened = used.blocks.marked(run.first, run.start, false)
  proof splitting_a_run(opened, used.blocks, run.first, run.start)
  @shrink(used, run.end / 64, run.skipped + run.end - run.first, run.end - run.start)
  if run.skipped > 0 { @longest.raise(run.first / 64, u32(run.skipped)) }
}

// Marks these used blocks as free.
pub simd fn RunIndex.release_all(edit self, edit used: Bitmap, extents: [Extent]) {
  proved require @describes(used.blocks) and used.blocks.can_release(extents)
  claim @describes(used.blocks) and used.blocks.is_release_of(old used.blocks, extents)

  @close_run(used)
  for done, extent in extents {
    proof runs.releasing_the_next(old used.blocks, used.blocks, extents, done)
    @release(edit used, extent)
  }
}

inline fn RunIndex.release(edit self, edit used: Bitmap, extent: Extent) {
  proved require is_exact(@longest, used.blocks) and used.blocks.has_in_use(extent)
  claim is_exact(@longest, used.blocks) and @open == old @open
  claim used.blocks == (old used.blocks).marked(extent.start, extent.end(), false)

  before = @run_before(used, extent.start)
  end = @run_end(used, extent.end())
  used.mark(extent.start, extent.end(), false)
  proof splitting_a_run(used.blocks, old used.blocks, extent.start, extent.end())
  @longest.raise(end / 64, u32(before + end - extent.start))
  if (before > 0) & (extent.start / 64 != end / 64) { @shrink(used, extent.start / 64, before, 0) }
}

pub inline fn RunIndex.prefetch(self, block: Size) { @longest.prefetch(block / 64) }

// Finds the first block, from `from` on, where `length` blocks in a row are free.
inline fn RunIndex.find_run(self, used: Bitmap, from: Size, length: Size) -> OpenRun? {
  require length > 0
  proved require is_exact(@longest, used.blocks)
  claim if result is some(run) {
    run.is_run_in(used.blocks)
      and run.start == run.first
      and used.blocks.is_first_fit(from, length, run.start)
  } else {
    used.blocks.has_no_fit(from, used.blocks.size(), length)
  }

  end = @run_end(used, from)
  var start = from
  if end - from < length {
    var index = end / 64, starts = run_starts(used.words[index], length)
    proof bitmap.first_start(used.words[index], used.blocks, 64 * index, length, starts, end % 64)
    starts = starts >> (end % 64) << (end % 64)
    if starts == 0 {
      found = @longest.find(index + 1, u32(length), row => prefetch_words(used, row))
      proof skipping_words(@longest, used.blocks, end, found else @longest.size(), length)
      index = try found

      proof first_run_of_word(used, index)
      first_end = 64 * index + used.words[index].trailing_zeros()
      longest = Int(@longest.get(index))
      first_run = if longest >= 64 { longest } else { short_run_before(used, first_end) }
      if first_run >= length {
        start = first_end - first_run
        return OpenRun { first: start, start, end: first_end }
      }

      starts = run_starts(used.words[index], length)
      proof bitmap.first_start(used.words[index], used.blocks, 64 * index, length, starts, 0)
      proof fit_inside_word(used.blocks, index, length)
    }

    start = 64 * index + starts.trailing_zeros()
  }

  @run_at(used, start)
}

inline fn prefetch_words(used: Bitmap, first: Size) {
  used.words.prefetch(first)
  used.words.prefetch(first + 8)
}

inline fn RunIndex.run_at(self, used: Bitmap, start: Size) -> OpenRun {
  proved require is_exact(@longest, used.blocks)
  claim result.is_run_in(used.blocks) and result.first == start and result.start == start

  end = @run_end(used, start)
  OpenRun { skipped: @run_before(used, start), first: start, start, end }
}

// Returns the first used block from `from` on.
inline fn RunIndex.run_end(self, used: Bitmap, from: Size) -> Size {
  proved require is_exact(@longest, used.blocks)
  claim result == from + used.blocks.run(from)

  window = used.window(from)
  if window != 0 { return from + window.trailing_zeros() }

  proof end_of_run(used.blocks, from)
  index = @longest.find(from / 64 + 1, 1, _ => {}) else panic("every run has an end")
  64 * index + used.words[index].trailing_zeros()
}

// Returns how many blocks in a row are free just before `block`.
inline fn RunIndex.run_before(self, used: Bitmap, block: Size) -> Size {
  proved require is_exact(@longest, used.blocks)
  claim result == used.blocks.run_before(block)

  short = short_run_before(used, block)
  if short < 64 { return short }

  end = @run_end(used, block)
  proof end_of_run(used.blocks, block)
  @longest.get(end / 64) - (end - block)
}

// Updates a word where a run's end was, now that only `length` of its blocks lead up to there.
inline fn RunIndex.shrink(edit self, used: Bitmap, index: Size, old_length: Size, length: Size) {
  spec was = (old @longest).number(index)
  spec now = shrunk(was, longest_at(used.blocks, index), old_length, length)
  proved require index < @longest.size() and now <= was
  claim @longest.is_update_of(old @longest, index, now) and @open == old @open

  if old_length < @longest.get(index) { return }

  word = used.words[index]
  first_run = if word == 0 { 0 } else { short_run_before(used, 64 * index + word.trailing_zeros()) }
  @longest.lower(index, u32(max(max(length, first_run), longest_inside(used, index))))
}

// Returns how many of the 64 blocks before `block` are free, going back from it.
inline fn short_run_before(used: Bitmap, block: Size) -> Size {
  claim result == min(used.blocks.run_before(block), 64)

  window = if block >= 64 { used.window(block - 64) } else { used.window_before_start(block) }
  proof bitmap.edges_of_window(window, used.blocks, block - 64)
  window.leading_zeros()
}

// The length of the longest run that lies between two used blocks of a word.
inline fn longest_inside(used: Bitmap, index: Size) -> Size {
  claim result == longest_after_first(used.blocks, index, 64)

  word = used.words[index]
  proof no_run_before_first_gap(word, used.blocks, index)
  var longest = 0, rest = word | (word -% 1)
  spec var shift = 0
  while (rest & (rest +% 1)) != 0 {
    invariant 0 <= shift < 64
      and rest == filled(word >> shift)
      and (word >> shift != 0 or word == 0)
    invariant longest
      == longest_after_first(used.blocks, index, min(shift + (~rest).trailing_zeros(), 64))

    proof passing_used_blocks(word, used.blocks, index, shift)
    spec shift += (~rest).trailing_zeros()
    rest >>= (~rest).trailing_zeros()
    longest = max(longest, rest.trailing_zeros())
    rest |= rest -% 1
  }

  proof passing_used_blocks(word, used.blocks, index, shift)
  longest
}

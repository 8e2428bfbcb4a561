// Finds and measures a bitmap's free runs, however long or far away they are.
//
// A run's end is the used block that follows it. For each word of the bitmap, the index has the
// length of the longest run whose end is there. Only one of those runs can be as long as a word, so
// the index knows the length of every long run, and the bitmap soon gives that of a short one.
import ./bitmap { Bitmap, run_starts }
import ./max_tree { Draft, MaxTree }
import ./volume { Extent }

// A run whose blocks are being used in order, from `first` on. Those in `start..end` are left, and
// so are `skipped` blocks before `first`.
data OpenRun { skipped: Size = 0, first: Size = 0, start: Size = 0, end: Size = 0 }

// Allocations often follow each other in one run, so the tree is updated when they leave it.
pub type RunIndex { longest: MaxTree, open: OpenRun = OpenRun {} }

pub fn RunIndex.of(used: Bitmap) -> RunIndex {
  var start = 0, longest = Draft.zeros(used.words.size)
  for index, word in used.words {
    if word == 0 { continue }

    first_run = 64 * index + word.trailing_zeros() - start
    start = 64 * index + 64 - word.leading_zeros()
    longest.set(index, u32(max(first_run, longest_inside(word))))
  }

  RunIndex { longest: longest.build() }
}

// Marks the free blocks in `from..to` as used.
pub simd fn RunIndex.occupy(edit self, edit used: Bitmap, from: Size, to: Size) {
  @close_run(used)
  @open = @run_at(used, from)
  _ = @take_from_open_run(edit used, to - from)
}

// See `FreeSpace.take_next_fit`.
pub inline fn RunIndex.take_next_fit(
  edit self,
  edit used: Bitmap,
  from: Size,
  wanted: Size,
) -> Extent {
  if from != @open.start or @open.end - from < wanted { @open_next_fit(used, from, wanted) }
  @take_from_open_run(edit used, min(wanted, @open.end - @open.start))
}

inline fn RunIndex.take_from_open_run(edit self, edit used: Bitmap, length: Size) -> Extent {
  start = @open.start
  @open.start += length
  used.mark(start, start + length, true)
  Extent { start: u32(start), length: u32(length) }
}

simd fn RunIndex.open_next_fit(edit self, used: Bitmap, from: Size, wanted: Size) {
  @close_run(used)
  length = min(wanted, @longest.largest())
  for start in [from, 0] {
    @open = @find_run(used, start, length) else continue
    return
  }

  panic("the longest run is somewhere")
}

inline fn RunIndex.close_run(edit self, used: Bitmap) {
  run = replace(edit @open, OpenRun {})
  if run.start == run.first { return }
  @shrink(used, run.end / 64, run.skipped + run.end - run.first, run.end - run.start)
  if run.skipped > 0 { @longest.raise(run.first / 64, u32(run.skipped)) }
}

// Marks these used blocks as free.
pub simd fn RunIndex.release_all(edit self, edit used: Bitmap, extents: [Extent]) {
  @close_run(used)
  for extent in extents {
    before = @run_before(used, extent.start)
    end = @run_end(used, extent.end())
    used.mark(extent.start, extent.end(), false)
    @longest.raise(end / 64, u32(before + end - extent.start))
    if (before > 0) & (extent.start / 64 != end / 64) {
      @shrink(used, extent.start / 64, before, 0)
    }
  }
}

pub inline fn RunIndex.prefetch(self, block: Size) { @longest.prefetch(block / 64) }

// Finds the first block, from `from` on, where `length` blocks in a row are free.
inline fn RunIndex.find_run(self, used: Bitmap, from: Size, length: Size) -> OpenRun? {
  end = @run_end(used, from)
  var start = from
  if end - from < length {
    var index = end / 64, starts = run_starts(used.words[index], length) >> (end % 64) << (end % 64)
    if starts == 0 {
      index = try @longest.find(index + 1, u32(length), row => prefetch_words(used, row))
      first_end = 64 * index + used.words[index].trailing_zeros()
      longest = Int(@longest.get(index))
      first_run = if longest >= 64 { longest } else { short_run_before(used, first_end) }
      if first_run >= length {
        start = first_end - first_run
        return OpenRun { first: start, start, end: first_end }
      }

      starts = run_starts(used.words[index], length)
    }

    start = 64 * index + starts.trailing_zeros()
  }

  @run_at(used, start)
}

inline fn prefetch_words(used: Bitmap, first: Size) {
  used.words.prefetch(first)
  used.words.prefetch(first + 8)
}

inline fn RunIndex.run_at(self, used: Bitmap, start: Size) -> OpenRun {
  end = @run_end(used, start)
  OpenRun { skipped: @run_before(used, start), first: start, start, end }
}

// Returns the first used block from `from` on.
inline fn RunIndex.run_end(self, used: Bitmap, from: Size) -> Size {
  window = used.window(from)
  if window != 0 { return from + window.trailing_zeros() }

  index = @longest.find(from / 64 + 1, 1, _ => {}) else panic("every run has an end")
  64 * index + used.words[index].trailing_zeros()
}

// Returns how many blocks in a row are free just before `block`.
inline fn RunIndex.run_before(self, used: Bitmap, block: Size) -> Size {
  short = short_run_before(used, block)
  if short < 64 { return short }

  end = @run_end(used, block)
  @longest.get(end / 64) - (end - block)
}

// Updates a word where a run's end was, now that only `length` of its blocks lead up to there.
inline fn RunIndex.shrink(edit self, used: Bitmap, index: Size, old_length: Size, length: Size) {
  if old_length < @longest.get(index) { return }

  word = used.words[index]
  first_run = if word == 0 { 0 } else { short_run_before(used, 64 * index + word.trailing_zeros()) }
  @longest.lower(index, u32(max(max(length, first_run), longest_inside(word))))
}

// Returns how many of the 64 blocks before `block` are free, going back from it.
inline fn short_run_before(used: Bitmap, block: Size) -> Size {
  if block >= 64 { return used.window(block - 64).leading_zeros() }
  min((used.words[0] <<% 1 <<% (63 - block)).leading_zeros(), block)
}

// The length of the longest run that lies between two used blocks of a word.
inline fn longest_inside(word: u64) -> Size {
  var longest = 0, rest = word | (word -% 1)
  while (rest & (rest +% 1)) != 0 {
    rest >>= (~rest).trailing_zeros()
    longest = max(longest, rest.trailing_zeros())
    rest |= rest -% 1
  }

  longest
}

// Finds and measures a bitmap's free runs, however long or far away they are.
//
// A run's end is the used block that follows it. For each word of the bitmap, the index has the
// length of the longest run whose end is there. Only one of those runs can be as long as a word, so
// the index knows the length of every long run, and the bitmap soon gives that of a short one.
import ./bitmap { Bitmap, run_starts }
import ./max_tree { MaxTree }

pub type RunIndex { longest: MaxTree }

pub fn RunIndex.of(used: Bitmap) -> RunIndex {
  var start = 0
  longest = MaxTree.filled_by(used.words.size, index => {
    word = used.words[index]
    if word == 0 { return 0 }

    first_run = 64 * index + word.trailing_zeros() - start
    start = 64 * index + 64 - word.leading_zeros()
    u32(max(first_run, longest_inside(word)))
  })

  RunIndex { longest }
}

pub inline fn RunIndex.longest_run(self) -> Size { @longest.largest() }
pub inline fn RunIndex.prefetch(self, block: Size) { @longest.prefetch(block / 64) }

// Marks the free blocks in `from..to` as used.
pub inline fn RunIndex.occupy(edit self, edit used: Bitmap, from: Size, to: Size) {
  before = @run_before(used, from)
  end = @run_end(used, to)
  used.mark(from, to, true)
  @shrink(used, end / 64, before + end - from, end - to)
  if before > 0 { @longest.raise(from / 64, u32(before)) }
}

// Marks the used blocks in `from..to` as free.
pub inline fn RunIndex.release(edit self, edit used: Bitmap, from: Size, to: Size) {
  before = @run_before(used, from)
  end = @run_end(used, to)
  used.mark(from, to, false)
  if (before > 0) & (from / 64 != end / 64) { @shrink(used, from / 64, before, 0) }
  @longest.raise(end / 64, u32(before + end - from))
}

// Returns the first block, from `from` on, where `length` blocks in a row are free.
pub inline fn RunIndex.find_run(self, used: Bitmap, from: Size, length: Size) -> Size? {
  end = @run_end(used, from)
  if end - from >= length { return from }

  nearby = run_starts(used.words[end / 64], length) >> (end % 64)
  if nearby != 0 { return end + nearby.trailing_zeros() }

  index = try @longest.find(end / 64 + 1, try u32.of(length))
  word = used.words[index]
  first_end = 64 * index + word.trailing_zeros()
  first_run = @run_before(used, first_end)
  if first_run >= length { return first_end - first_run }
  64 * index + run_starts(word, length).trailing_zeros()
}

// Returns the first used block from `from` on.
inline fn RunIndex.run_end(self, used: Bitmap, from: Size) -> Size {
  window = used.window(from)
  if window != 0 { return from + window.trailing_zeros() }

  index = @longest.find(from / 64 + 1, 1) else panic("every run has an end")
  64 * index + used.words[index].trailing_zeros()
}

// Returns how many blocks in a row are free just before `block`.
inline fn RunIndex.run_before(self, used: Bitmap, block: Size) -> Size {
  short = short_run_before(used, block)
  if short < 64 { return short }

  end = @run_end(used, block)
  @longest.get(end / 64) - (end - block)
}

// Updates a word where a run's end was, now that only `length` of its blocks lead up to there.
inline fn RunIndex.shrink(edit self, used: Bitmap, index: Size, old_length: Size, length: Size) {
  if old_length < @longest.get(index) { return }

  word = used.words[index]
  first_run = if word == 0 { 0 } else { short_run_before(used, 64 * index + word.trailing_zeros()) }
  @longest.lower(index, u32(max(max(length, first_run), longest_inside(word))))
}

// Returns how many of the 64 blocks before `block` are free, going back from it.
inline fn short_run_before(used: Bitmap, block: Size) -> Size {
  if block >= 64 { return used.window(block - 64).leading_zeros() }
  min((used.words[0] <<% 1 <<% (63 - block)).leading_zeros(), block)
}

// The length of the longest run that lies between two used blocks of a word.
inline fn longest_inside(word: u64) -> Size {
  var longest = 0, rest = word | (word -% 1)
  while (rest & (rest +% 1)) != 0 {
    rest >>= (~rest).trailing_zeros()
    longest = max(longest, rest.trailing_zeros())
    rest |= rest -% 1
  }

  longest
}

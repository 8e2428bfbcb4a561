// Why the index stays exact as runs are split and joined, and why it leads to the first fit.
part of run_index

// The length of the run whose end is this block, or 0.
spec fn ending(blocks: Blocks, block: Int) -> Int {
  if blocks.is_used(block) { blocks.run_before(block) } else { 0 }
}

spec fn longest_ending(blocks: Blocks, from: Int, to: Int) -> Int {
  opaque

  decreases to - from
  claim result >= 0 and every block in from..to { ending(blocks, block) <= result }
  claim result == 0 or any block in from..to { ending(blocks, block) == result }

  if from >= to {
    0
  } else {
    max(longest_ending(blocks, from, to - 1), ending(blocks, to - 1))
  }
}

spec fn longest_at(blocks: Blocks, index: Int) -> Int {
  longest_ending(blocks, 64 * index, 64 * index + 64)
}

// The same for a word's low `bits`, leaving out its first run.
spec fn longest_after_first(blocks: Blocks, index: Int, bits: Int) -> Int {
  longest_ending(blocks, 64 * index + blocks.run(64 * index) + 1, 64 * index + bits)
}

spec fn is_exact(longest: MaxTree, blocks: Blocks) -> Bool {
  longest.size() > blocks.size() / 64 + 2
    and every index in 0..longest.size() { longest.number(index) == longest_at(blocks, index) }
}

spec fn OpenRun.is_run_in(self, blocks: Blocks) -> Bool {
  @first <= @start <= @end
    and @end == @first + blocks.run(@first)
    and @skipped == blocks.run_before(@first)
}

// What `shrink` leaves for a word, which is `exact` unless a long run was just split there.
spec fn shrunk(was: Int, exact: Int, old_length: Int, length: Int) -> Int {
  if old_length < was { was } else { max(length, min(exact, 64)) }
}

proof fn later_runs_are_short(blocks: Blocks, used: Int) {
  require blocks.is_used(used)
  claim every block in used + 1..used + 64 { ending(blocks, block) < block - used }
}

proof fn first_run_of_word(used: Bitmap, index: Int) {
  require 0 <= index < used.words.size

  spec word = used.words[index]
  spec first_end = 64 * index + word.trailing_zeros()
  spec inside = longest_after_first(used.blocks, index, 64)
  claim word.trailing_zeros() == min(used.blocks.run(64 * index), 64)
  claim word.leading_zeros() == min(used.blocks.run_before(64 * index + 64), 64)
  claim inside < 64
    and if word == 0 {
      longest_at(used.blocks, index) == 0 and inside == 0
    } else {
      longest_at(used.blocks, index) == max(used.blocks.run_before(first_end), inside)
    }

  bitmap.edges_of_window(word, used.blocks, 64 * index)
  if word != 0 { later_runs_are_short(used.blocks, first_end) }
}

// What the index has for the words that a run passes through, and for the one where it ends.
proof fn end_of_run(blocks: Blocks, from: Int) {
  require from >= 0

  spec end = from + blocks.run(from)
  spec length = blocks.run_before(from) + blocks.run(from)
  claim every index in from / 64 + 1..end / 64 { longest_at(blocks, index) == 0 }
  claim longest_at(blocks, end / 64) >= length
  claim length < 64 or longest_at(blocks, end / 64) == length
}

proof fn no_run_is_longer(longest: MaxTree, blocks: Blocks, most: Int) {
  require is_exact(longest, blocks),
    every index in 0..longest.size() { longest.number(index) <= most }
  claim every start in 0..blocks.size() { blocks.run(start) <= most } by {
    end_of_run(blocks, start)
  }
}

// If no long enough run ends before this word, none starts before the run that reaches it.
proof fn skipping_words(longest: MaxTree, blocks: Blocks, from: Int, next: Int, length: Int) {
  require is_exact(longest, blocks), from >= 0, length > 0
  require blocks.has_no_fit(from, 64 * (from / 64 + 1) - length, length)
  require every index in from / 64 + 1..next { longest.number(index) < length }
  claim every start in from..64 * next - blocks.run_before(64 * next) {
    blocks.run(start) < length
  } by {
    end_of_run(blocks, start)
  }
}

proof fn fit_inside_word(blocks: Blocks, index: Int, length: Int) {
  require longest_after_first(blocks, index, 64) >= length > 0
  claim not blocks.has_no_fit(64 * index, 64 * index + 64 - length, length)

  spec first_end = 64 * index + blocks.run(64 * index)
  prove every end in first_end + 1..64 * index + 64 {
    if ending(blocks, end) >= length { blocks.run(end - length) >= length }
  }
}

// Whether `split` is `whole` with the blocks in `from..to` taken out of a free run.
spec fn is_split(whole: Blocks, split: Blocks, from: Int, to: Int) -> Bool {
  0 <= from < to <= split.size()
    and whole == split.marked(from, to, false)
    and every block in from..to { split.is_used(block) }
}

proof fn endings_after_split(whole: Blocks, split: Blocks, from: Int, to: Int) {
  require is_split(whole, split, from, to)

  spec end = to + split.run(to)
  claim whole.run(from) == end - from and whole.run_before(from) == split.run_before(from)
  claim ending(whole, end) == split.run_before(from) + end - from and ending(whole, from) == 0
  claim ending(split, end) == end - to and ending(split, from) == split.run_before(from)
  claim every block in 0..split.size() + 1 {
    block == from or block == end or ending(split, block) == ending(whole, block)
  }
}

// Beside a run that ends in a word, no shorter one there is as long as a word.
proof fn one_long_run(blocks: Blocks, end: Int) {
  require end >= 0, blocks.is_used(end)
  claim every block in end - end % 64..end - end % 64 + 64 {
    block == end or ending(blocks, block) < 64 or ending(blocks, end) < 64
  }
}

// How the index changes between the two, in either direction.
proof fn splitting_a_run(whole: Blocks, split: Blocks, from: Int, to: Int) {
  require is_split(whole, split, from, to)

  spec before = split.run_before(from)
  spec end = to + split.run(to)
  spec length = before + end - from
  spec low = from / 64
  spec high = end / 64
  spec left = shrunk(longest_at(whole, high), longest_at(split, high), length, end - to)
  claim whole.run(from) == end - from and whole.run_before(from) == before
  claim every index in 0..split.size() / 64 + 1 {
    index == low or index == high or longest_at(split, index) == longest_at(whole, index)
  }

  claim longest_at(whole, high) == max(longest_at(split, high), length)
  claim longest_at(split, high) == if low == high { max(left, before) } else { left }
  claim low == high or longest_at(split, low) == max(longest_at(whole, low), before)
  claim low == high
    or longest_at(whole, low) == shrunk(longest_at(split, low), longest_at(whole, low), before, 0)

  endings_after_split(whole, split, from, to)
  one_long_run(whole, end)
  one_long_run(split, from)
}

// The word with its trailing zeros set.
spec fn filled(word: u64) -> u64 { word | (word -% 1) }

// The first free block after the first used one, from this bit on.
spec fn next_gap(word: u64, shift: Int) -> Int {
  if 0 <= shift < 64 { min(shift + (~filled(word >> shift)).trailing_zeros(), 64) } else { 64 }
}

proof fn first_gap(word: u64) {
  spec rest = filled(word)
  spec gap = (~rest).trailing_zeros()
  spec is_last = (rest & (rest +% 1)) == 0
  claim every bit in 0..64 {
    if bit < gap { has_bit(word, bit) == (bit >= word.trailing_zeros()) }
  }

  claim if word != 0 { word.trailing_zeros() < gap } else { gap == 64 }
  claim every bit in 0..64 {
    if is_last and bit >= gap { not has_bit(word, bit) }
  }

  claim is_last or gap < 64 and word >> gap != 0 and rest >> gap == word >> gap
}

proof fn shifting(word: u64, shift: Int, more: Int) {
  require 0 <= shift < 64, 0 <= more <= 64
  claim every bit in 0..64 {
    if bit >= shift { has_bit(word, bit) == has_bit(word >> shift, bit - shift) }
  }

  claim word >> shift == 0 or shift + (word >> shift).trailing_zeros() < 64
  claim if more < 64 {
    word >> shift >> more == if shift + more < 64 { word >> (shift + more) } else { 0 }
  }
}

proof fn bits_up_to_gap(word: u64, shift: Int) {
  require 0 <= shift < 64

  spec rest = filled(word >> shift)
  spec first = shift + bitmap.zeros_from(word, shift)
  spec gap = next_gap(word, shift)
  claim every bit in 0..64 {
    if shift <= bit < gap { has_bit(word, bit) == (bit >= first) }
  }

  claim if word >> shift != 0 { first < gap } else { gap == 64 }
  claim if (rest & (rest +% 1)) == 0 {
    every bit in 0..64 { bit < gap or not has_bit(word, bit) }
  } else {
    gap < 64 and word >> gap != 0 and rest >> (gap - shift) == word >> gap
  }

  first_gap(word >> shift)
  shifting(word, shift, (~rest).trailing_zeros())
}

proof fn no_run_before_first_gap(word: u64, blocks: Blocks, index: Int) {
  require bitmap.is_window(word, blocks, 64 * index)
  claim longest_after_first(blocks, index, next_gap(word, 0)) == 0

  bits_up_to_gap(word, 0)
  prove every block in 64 * index + blocks.run(64 * index) + 1..64 * index + next_gap(word, 0) {
    ending(blocks, block) == 0
  }
}

proof fn passing_used_blocks(word: u64, blocks: Blocks, index: Int, shift: Int) {
  require bitmap.is_window(word, blocks, 64 * index), 0 <= shift < 64

  spec rest = filled(word >> shift)
  spec gap = next_gap(word, shift)
  spec so_far = longest_after_first(blocks, index, gap)
  claim if (rest & (rest +% 1)) == 0 {
    longest_after_first(blocks, index, 64) == so_far
  } else {
    gap < 64
      and word >> gap != 0
      and rest >> (gap - shift) == word >> gap
      and longest_after_first(blocks, index, next_gap(word, gap))
        == max(so_far, (word >> gap).trailing_zeros())
  }

  bits_up_to_gap(word, shift)
  if (rest & (rest +% 1)) != 0 {
    spec start = 64 * index + gap
    spec end = start + blocks.run(start)
    bits_up_to_gap(word, gap)
    bitmap.first_used_from(word, blocks, 64 * index, gap)
    runs.same_run(blocks, start, end)
    prove blocks.is_used(start - 1)
    prove 64 * index + blocks.run(64 * index) < start
    prove ending(blocks, end) == (word >> gap).trailing_zeros()
    prove every block in start..64 * index + next_gap(word, gap) {
      block == end or ending(blocks, block) == 0
    } by {
      prove block <= end or blocks.is_used(block - 1)
    }
  }
}

// What the tricks with words say about blocks.
part of bitmap

proof fn middle_bits(from: Int, to: Int) {
  require 0 <= from < to < 64
  claim every bit in 0..64 {
    has_bit((u64(1) <<% to) -% (u64(1) <<% from), bit) == (from <= bit < to)
  }
}

proof fn masking(word: u64, mask: u64) {
  claim every bit in 0..64 {
    has_bit(word | mask, bit) == (has_bit(word, bit) or has_bit(mask, bit))
  }

  claim every bit in 0..64 {
    has_bit(word & ~mask, bit) == (has_bit(word, bit) and not has_bit(mask, bit))
  }
}

proof fn outer_bits(word: u64) {
  claim every bit in 0..64 {
    if has_bit(word, bit) { word.trailing_zeros() <= bit < 64 - word.leading_zeros() }
  }

  claim if word == 0 {
    word.trailing_zeros() == 64 and word.leading_zeros() == 64
  } else {
    has_bit(word, word.trailing_zeros()) and has_bit(word, 63 - word.leading_zeros())
  }
}

pub proof fn first_used_from(word: u64, blocks: Blocks, at: Int, bit: Int) {
  require is_window(word, blocks, at), 0 <= bit < 64
  claim zeros_from(word, bit) == min(blocks.run(at + bit), 64 - bit)
  claim (word >> bit == 0) == (zeros_from(word, bit) == 64 - bit)
}

pub proof fn edges_of_window(word: u64, blocks: Blocks, at: Int) {
  require is_window(word, blocks, at)
  claim word.trailing_zeros() == min(blocks.run(at), 64)
  claim word.leading_zeros() == min(blocks.run_before(at + 64), 64)
  claim (word == 0) == (blocks.run(at) >= 64) and (word == 0) == (blocks.run_before(at + 64) >= 64)

  outer_bits(word)
}

// The lowest of a window's run starts is the first fit, if the first `skipped` are left out. With
// none, a fit can only start in the run that goes on past the window.
pub proof fn first_start(
  word: u64,
  blocks: Blocks,
  at: Int,
  length: Int,
  starts: u64,
  skipped: Int,
) {
  require is_window(word, blocks, at), are_run_starts(starts, word, length)
  require length > 0, 0 <= skipped < 64

  spec left = starts >> skipped <<% skipped
  claim if left == 0 {
    blocks.has_no_fit(at + skipped, at + 64 - min(word.leading_zeros(), length - 1), length)
  } else {
    blocks.is_first_fit(at + skipped, length, at + left.trailing_zeros())
  }

  prove every start in at..at + 64 {
    has_bit(left, start - at)
      == (start >= at + skipped and blocks.run(start) >= length and start + length <= at + 64)
  } by {
    first_used_from(word, blocks, at, start - at)
  }

  outer_bits(left)
  edges_of_window(word, blocks, at)
}

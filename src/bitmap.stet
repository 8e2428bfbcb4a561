// One bit for each block of a volume, set while the block is in use. Everything here works on 64
// blocks at a time. The blocks past the volume's end count as used, so every free run has an end.
part proofs/bitmap

import ./runs { Blocks }

pub type Bitmap { pub readonly words: List<u64>, pub readonly blocks: ProofOnly<Blocks> }
  claim @words.size == @blocks.size() / 64 + 2
  claim every index, word in @words { is_window(word, @blocks, 64 * index) }

// Whether the word has the bits of the 64 blocks from `at` on.
pub spec fn is_window(word: u64, blocks: Blocks, at: Int) -> Bool {
  every block in at..at + 64 { blocks.is_used(block) == has_bit(word, block - at) }
}

const all_bits = u64.max_value()

// The longest run that the functions for short runs take.
pub const max_short = 16

const nearby_blocks = 4096

pub type Short = Int where 1 <= it <= max_short

pub fn Bitmap.new(blocks: Size) -> Bitmap {
  claim result.blocks == Blocks.fresh(blocks)

  var words = List.filled(blocks / 64 + 2, u64(0))
  words[blocks / 64] = all_bits <<% (blocks % 64)
  words[blocks / 64 + 1] = all_bits
  Bitmap { words, blocks: proof_only(Blocks.fresh(blocks)) }
}

// Marks the blocks in `from..to` as used or as free.
pub inline fn Bitmap.mark(edit self, from: Size, to: Size, is_used: Bool) {
  require from < to
  proved require to <= @blocks.size()
  claim @blocks == (old @blocks).marked(from, to, is_used)

  if (from ^ to) >= 64 { return @mark_words(from, to, is_used) }
  mask = (u64(1) << (to % 64)) - (u64(1) << (from % 64))
  if is_used { @words[from / 64] |= mask } else { @words[from / 64] &= ~mask }
  @blocks = proof_only(@blocks.marked(from, to, is_used))
  prove from / 64 == to / 64
  proof middle_bits(from % 64, to % 64)
  proof masking((old @words)[from / 64], mask)
}

fn Bitmap.mark_words(edit self, from: Size, to: Size, is_used: Bool) {
  proved require from / 64 < to / 64 and to <= @blocks.size()
  claim @blocks == (old @blocks).marked(from, to, is_used)

  first_mask = all_bits <<% (from % 64)
  last_mask = ~(all_bits <<% (to % 64))
  @words[from / 64 + 1..to / 64].fill(if is_used { all_bits } else { 0 })
  if is_used {
    @words[from / 64] |= first_mask
    @words[to / 64] |= last_mask
  } else {
    @words[from / 64] &= ~first_mask
    @words[to / 64] &= ~last_mask
  }

  @blocks = proof_only(@blocks.marked(from, to, is_used))
}

// The bits of the 64 blocks from `at` on.
pub inline fn Bitmap.window(self, at: Size) -> u64 {
  claim is_window(result, @blocks, at)

  shift_pair(@words[at / 64 + 1], @words[at / 64], at % 64)
}

// The bits of the 64 blocks before `end`, some of which would lie before the volume's start.
pub inline fn Bitmap.window_before_start(self, end: Size) -> u64 {
  require end < 64
  claim is_window(result, @blocks, end - 64)

  shift_pair(@words[0], all_bits, end)
}

inline fn shift_pair(high: u64, low: u64, shift: Int) -> u64 {
  require 0 <= shift < 64
  claim every bit in 0..64 {
    has_bit(result, bit) == (has_bit(low, bit + shift) or has_bit(high, bit + shift - 64))
  }

  (high <<% 1 <<% (63 - shift)) | (low >> shift)
}

// Returns the first used block in `from..to`, or `to` if there's none.
pub inline fn Bitmap.next_used(self, from: Size, to: Size) -> Size {
  claim result == min(from + @blocks.run(from), to)

  var at: Int = from
  while at < to {
    invariant from <= at <= from + @blocks.run(from)

    bits = @words[at / 64] >> (at % 64)
    if bits != 0 { return min(at + bits.trailing_zeros(), to) }
    at += 64 - at % 64
  }

  to
}

pub data FreeRuns { count: Size = 0, longest: Size = 0 }

pub spec fn FreeRuns.is_count_of(self, blocks: Blocks) -> Bool {
  @count == blocks.run_count(blocks.size())
    and blocks.has_no_fit(0, blocks.size(), @longest + 1)
    and (@longest == 0 or not blocks.has_no_fit(0, blocks.size(), @longest))
}

pub fn Bitmap.free_runs(self) -> FreeRuns {
  claim result.is_count_of(@blocks)

  limit = 64 * (@words.size - 1)
  var found = FreeRuns {}, at = 0
  while at < limit {
    invariant 0 <= at and (@blocks.is_used(at - 1) or @blocks.is_used(at))
    invariant found.count == @blocks.run_count(at) and @blocks.has_no_fit(0, at, found.longest + 1)
    invariant found.longest == 0 or not @blocks.has_no_fit(0, @blocks.size(), found.longest)

    spec from = at
    length = @next_used(at, limit) - at
    if length > 0 {
      found = FreeRuns { count: found.count + 1, longest: max(found.longest, length) }
      at += length
    } else {
      at += (~@window(at)).trailing_zeros()
    }

    proof runs.counting_alike(@blocks, from, at)
  }

  found
}

// Returns the first block, from `from` on, where `length` blocks in a row are free. It gives up
// after `nearby_blocks`.
pub inline fn Bitmap.find_nearby_run(self, from: Size, length: Short) -> Size? {
  claim if result is some(start) { @blocks.is_first_fit(from, length, start) }

  var at = from
  while at < from + nearby_blocks and at / 64 + 1 < @words.size {
    invariant from <= at and @blocks.has_no_fit(from, at, length)

    window = @window(at)
    starts = short_run_starts(window, length)
    proof first_start(window, @blocks, at, length, starts, 0)
    if starts != 0 { return at + starts.trailing_zeros() }
    at += 65 - length
  }

  none
}

// Returns the first block, from `from` on, where `length` blocks in a row are free.
pub fn Bitmap.find_run(self, from: Size, length: Size) -> Size? {
  proved require length > 0
  claim if result is some(found) {
    @blocks.is_first_fit(from, length, found)
  } else {
    @blocks.has_no_fit(from, @blocks.size(), length)
  }

  // The search takes the blocks before `from` to be used.
  spec seen = @blocks.marked(0, from, true)
  proof runs.marking_before(@blocks, from)

  var start = from, passed = ~(all_bits <<% (from % 64))
  for index in from / 64..@words.size {
    invariant if index == from / 64 {
      start == from and passed == ~(all_bits <<% (from % 64))
    } else {
      start == 64 * index - seen.run_before(64 * index) and passed == 0
    }

    invariant from <= start and seen.has_no_fit(from, start, length)

    word = @words[index] | passed

    passed = 0
    proof edges_of_window(word, seen, 64 * index)
    if 64 * index + word.trailing_zeros() - start >= length { return start }
    if word == 0 { continue }

    starts = run_starts(word, length)
    proof first_start(word, seen, 64 * index, length, starts, 0)
    if starts != 0 { return 64 * index + starts.trailing_zeros() }
    start = 64 * index + 64 - word.leading_zeros()
  }

  none
}

// Sets each bit where `length` free blocks in a row start, all within the word.
pub inline fn run_starts(word: u64, length: Size) -> u64 {
  proved require length > 0
  claim are_run_starts(result, word, length)

  if length > 64 { return 0 }

  shifts = shifts_for[length]
  var starts = ~word
  for step in 0..6 { starts &= starts >> shifts[step] }
  starts
}

inline fn short_run_starts(word: u64, length: Short) -> u64 {
  claim are_run_starts(result, word, length)

  shifts = shifts_for[length]
  var starts = ~word
  for step in 0..4 { starts &= starts >> shifts[step] }
  starts
}

pub spec fn are_run_starts(starts: u64, word: u64, length: Int) -> Bool {
  every bit in 0..64 { has_bit(starts, bit) == (zeros_from(word, bit) >= length) }
}

// How many bits in a row are clear, from this one up.
pub spec fn zeros_from(word: u64, bit: Int) -> Int {
  if 0 <= bit < 64 { min((word >> bit).trailing_zeros(), 64 - bit) } else { 0 }
}

type Shift = u8 where it < 64

// `bits & (bits >> shift)` shortens each run of ones. A length's shifts add up to one less than it,
// and each is about half the last, so that together they miss no zero.
const shifts_for: List<[Shift; 8]> =
  List.filled_by(65, length => shifts_to_shorten(max(length - 1, 0)))

fn shifts_to_shorten(total: Size) -> [Shift; 8] {
  var shifts = [Shift(0); 8]
  for step in 0..8 {
    shifts[step] = Shift(u8((total + (1 << step)) >> (step + 1)))
  }

  shifts
}

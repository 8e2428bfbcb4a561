// One bit for each block of a volume, set while the block is in use. Everything here works on 64
// blocks at a time. The blocks past the volume's end count as used, so every free run has an end.

pub type Bitmap { pub readonly words: List<u64> }

const all_bits = u64.max_value()

// The longest run that the functions for short runs take.
pub const max_short = 16

const nearby_blocks = 4096

pub type Short = Int where 1 <= it <= max_short

pub fn Bitmap.new(blocks: Size) -> Bitmap {
  var words = List.filled(blocks / 64 + 2, u64(0))
  words[blocks / 64] = all_bits <<% (blocks % 64)
  words[blocks / 64 + 1] = all_bits
  Bitmap { words }
}

// Marks the blocks in `from..to` as used or as free.
pub inline fn Bitmap.mark(edit self, from: Size, to: Size, is_used: Bool) {
  require from < to

  if (from ^ to) >= 64 { return @mark_words(from, to, is_used) }
  mask = (u64(1) << (to % 64)) - (u64(1) << (from % 64))
  if is_used { @words[from / 64] |= mask } else { @words[from / 64] &= ~mask }
}

fn Bitmap.mark_words(edit self, from: Size, to: Size, is_used: Bool) {
  first_mask = all_bits <<% (from % 64)
  last_mask = ~(all_bits <<% (to % 64))
  @words[from / 64 + 1..to / 64].fill(if is_used { all_bits } else { 0 })
  if is_used {
    @words[from / 64] |= first_mask
    @words[to / 64] |= last_mask
  } else {
    @words[from / 64] &= ~first_mask
    @words[to / 64] &= ~last_mask
  }
}

// The bits of the 64 blocks from `at` on.
pub inline fn Bitmap.window(self, at: Size) -> u64 {
  (@words[at / 64 + 1] <<% 1 <<% (63 - at % 64)) | (@words[at / 64] >> (at % 64))
}

// Returns the first used block in `from..to`, or `to` if there's none.
pub inline fn Bitmap.next_used(self, from: Size, to: Size) -> Size {
  var at: Int = from
  while at < to {
    bits = @words[at / 64] >> (at % 64)
    if bits != 0 { return min(at + bits.trailing_zeros(), to) }
    at += 64 - at % 64
  }

  to
}

// Returns the first block, from `from` on, where `length` blocks in a row are free. It gives up
// after `nearby_blocks`.
pub inline fn Bitmap.find_nearby_run(self, from: Size, length: Short) -> Size? {
  shifts = shifts_for[length]
  var at = from
  while at < from + nearby_blocks and at / 64 + 1 < @words.size {
    var starts = ~@window(at)
    for step in 0..4 { starts &= starts >> shifts[step] }
    if starts != 0 { return at + starts.trailing_zeros() }
    at += 65 - length
  }

  none
}

// Returns the first block, from `from` on, where `length` blocks in a row are free.
pub fn Bitmap.find_run(self, from: Size, length: Size) -> Size? {
  var start = from, passed = ~(all_bits <<% (from % 64))
  for index in from / 64..@words.size {
    word = @words[index] | passed
    passed = 0
    if 64 * index + word.trailing_zeros() - start >= length { return start }
    if word == 0 { continue }

    starts = run_starts(word, length)
    if starts != 0 { return 64 * index + starts.trailing_zeros() }
    start = 64 * index + 64 - word.leading_zeros()
  }

  none
}

// Sets each bit where `length` free blocks in a row start, all within the word.
pub inline fn run_starts(word: u64, length: Size) -> u64 {
  if length > 64 { return 0 }

  shifts = shifts_for[length]
  var starts = ~word
  for step in 0..6 { starts &= starts >> shifts[step] }
  starts
}

type Shift = u8 where it < 64

// `bits & (bits >> shift)` shortens each run of ones. A length's shifts add up to one less than it,
// and each is about half the last, so that together they miss no zero.
const shifts_for: List<[Shift; 8]> =
  List.filled_by(65, length => shifts_to_shorten(max(length - 1, 0)))

fn shifts_to_shorten(total: Size) -> [Shift; 8] {
  var shifts = [Shift(0); 8]
  for step in 0..8 {
    shifts[step] = Shift(u8((total + (1 << step)) >> (step + 1)))
  }

  shifts
}

// One bit for each block of a volume, set while the block is in use. Everything here works on 64
// blocks at a time.

pub type Bitmap { words: List<u64> }

const all_bits = u64.max_value()

pub fn Bitmap.new(blocks: Size) -> Bitmap {
  Bitmap { words: List.filled(blocks.ceil_div(64), u64(0)) }
}

// Marks the blocks in `from..to` as used or as free.
pub fn Bitmap.mark(edit self, from: Size, to: Size, is_used: Bool) {
  require from < to

  first = from / 64
  last = (to - 1) / 64
  for index in first..=last {
    var mask = all_bits
    if index == first { mask &= all_bits <<% (from % 64) }
    if index == last { mask &= all_bits >> (63 - (to - 1) % 64) }
    if is_used { @words[index] |= mask } else { @words[index] &= ~mask }
  }
}

// Returns the first used block in `from..to`, or `to` if there's none.
pub fn Bitmap.next_used(self, from: Size, to: Size) -> Size { @next_bit(from, to, 0) }

// Returns the first free block in `from..to`, or `to` if there's none.
pub fn Bitmap.next_free(self, from: Size, to: Size) -> Size { @next_bit(from, to, all_bits) }

inline fn Bitmap.next_bit(self, from: Size, to: Size, flip: u64) -> Size {
  var at: Int = from
  while at < to {
    bits = (@words[at / 64] ^ flip) >> (at % 64)
    if bits != 0 { return min(at + bits.trailing_zeros(), to) }
    at += 64 - at % 64
  }

  to
}

// The spec of number_file.stet: which numbers some bytes of LEB128 stand for. It's only for the
// claims, and none of it runs.
import leb128 { encoding, end, first, value }

pub spec fn numbers_in(bytes: [u8]) -> [u64] {
  opaque

  decreases bytes.size

  if end(bytes, 0) == 0 { [] } else { [first(bytes)] + numbers_in(bytes[end(bytes, 0)..]) }
}

// Whether the bytes are these numbers, with nothing left over.
pub spec fn spells(bytes: [u8], numbers: [u64]) -> Bool {
  opaque

  decreases numbers.size
  claim if result { numbers_in(bytes) == numbers }
  claim if bytes.is_empty() and numbers.is_empty() { result }

  number = numbers.first() else return bytes.is_empty()
  end(bytes, 0) > 0 and first(bytes) == number and spells(bytes[end(bytes, 0)..], numbers[1..])
}

pub spec fn is_number(bytes: [u8], number: Int) -> Bool {
  0 < bytes.size == end(bytes, 0) and first(bytes) == number
}

pub spec fn bytes_for(numbers: [u64]) -> [u8] { numbers.flat_map(number => encoding(number)) }

pub proof fn numbers_read_back(numbers: [u64]) {
  decreases numbers.size
  claim spells(bytes_for(numbers), numbers)

  if numbers.last() is some(last) {
    spec earlier = numbers[..numbers.size - 1]
    numbers_read_back(earlier)

    // The last number reads back alone,
    leb128.reads_back(encoding(last), last)

    // and so it does after the others.
    adding_a_number(bytes_for(earlier), earlier, encoding(last), last)
  }
}

proof fn end_ignores_the_rest(bytes: [u8], others: [u8], from: Int) {
  spec size = end(bytes, from)

  require 0 < size <= others.size, every at in 0..size { bytes[at] == others[at] }
  decreases leb128.max_size - from

  claim end(others, from) == size > from

  if bytes[from] >= 128 { end_ignores_the_rest(bytes, others, from + 1) }
}

proof fn value_ignores_the_rest(bytes: [u8], others: [u8], size: Int) {
  require size <= min(bytes.size, others.size), every at in 0..size { bytes[at] == others[at] }
  claim value(bytes, size) == value(others, size)

  if size > 0 { value_ignores_the_rest(bytes, others, size - 1) }
}

// What follows a number doesn't change how it's read.
pub proof fn rest_is_ignored(bytes: [u8], others: [u8]) {
  spec size = end(bytes, 0)

  require 0 < size <= others.size, every at in 0..size { bytes[at] == others[at] }

  claim end(others, 0) == size and first(others) == first(bytes)

  end_ignores_the_rest(bytes, others, 0)
  value_ignores_the_rest(bytes, others, size)
}

pub proof fn adding_a_number(bytes: [u8], numbers: [u64], more: [u8], number: u64) {
  require spells(bytes, numbers), is_number(more, number)
  decreases numbers.size
  claim spells(bytes + more, numbers + [number])

  if not numbers.is_empty() {
    rest_is_ignored(bytes, bytes + more)
    adding_a_number(bytes[end(bytes, 0)..], numbers[1..], more, number)
  }
}

// A word's first bytes, from the lowest.
pub spec fn low_bytes(word: u32, count: Int) -> [u8] {
  [u8.wrap(word), u8.wrap(word >> 8), u8.wrap(word >> 16), u8.wrap(word >> 24)][..count.clamp(0, 4)]
}

// Whether a word's first `count` bytes are this number.
pub spec fn is_short_number(word: u32, count: Int, number: Int) -> Bool {
  (a, b, c, d) =
    (word & 0x7f, (word >> 1) & 0x3f80, (word >> 2) & 0x1f_c000, (word >> 3) & 0xfe0_0000)
  match count {
    1 => (word & 0x80) == 0 and number == a
    2 => (word & 0x8080) == 0x80 and number == (a | b)
    3 => (word & 0x80_8080) == 0x8080 and number == (a | b | c)
    4 => (word & 0x8080_8080) == 0x80_8080 and number == (a | b | c | d)
    else => false
  }
}

pub proof fn short_encoding(word: u32, count: Int, number: u64) {
  require is_short_number(word, count, number), count == 1 or number >= 1 << (7 * count - 7)
  claim low_bytes(word, count) == encoding(number)

  if count > 1 { short_encoding(word >> 8, count - 1, number >> 7) }
}

pub proof fn short_number(word: u32, count: Int, number: Int) {
  require is_short_number(word, count, number)
  claim is_number(low_bytes(word, count), number)

  cases count
  unfold end(low_bytes(word, count), 0) 5
  unfold value(low_bytes(word, count), count) 5
}

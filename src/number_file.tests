import system { FakeDisk }
import ./helpers { encoded }

with Fs, Disk, FileInfo, FileControl = FakeDisk.new()

fn decoded(contents: [u8], count: Int) -> List<u64> {
  io.save("numbers", contents)
  var reader = Reader.open("numbers", :history), numbers = List<u64>()
  for _ in 0..count { numbers.push(reader.next_u64()) }
  reader.finish()
  numbers
}

test "numbers read back" (numbers: List<u64>) {
  expect decoded(encoded(:history, numbers), numbers.size) == numbers
}

test "numbers read back from several frames, and a lost frame is noticed" {
  numbers = List.filled(20_000, u64.max_value())
  var contents = encoded(:history, numbers)
  expect decoded(contents, numbers.size) == numbers

  start = Kind.history.first_line.size
  contents.remove_range(start, start + header_bytes + contents.load_le32(start))
  expect decoded(contents, 1) fails Damage.bad_checksum
}

test "every cut and every flipped bit is refused" {
  contents = encoded(:history, [0, 300, 1 << 40])
  for at in 0..contents.size {
    expect decoded(contents[..at], 3) fails Damage(_)
    for bit in 0..8 {
      var damaged = copy contents
      damaged[at] ^= u8(1 << bit)
      expect decoded(damaged, 3) fails Damage(_)
    }
  }
}

test "a file has to be of the right kind, and hold just what's read" {
  expect decoded(encoded(:volume, [1]), 1) fails Damage.wrong_kind
  expect decoded(encoded(:history, [1]), 2) fails Damage.cut_short
  expect decoded(encoded(:history, [1, 2]), 1) fails Damage.extra_data
  expect decoded(encoded(:history, [1]) + [0], 1) fails Damage.extra_data
}

test "numbers of every length are plain LEB128, alone or in pairs" {
  var numbers = Numbers.new(), expected = List<u8>(), edges = List<u64>()
  for bits in 0..64 { edges.extend([(u64(1) << bits) - 1, u64(1) << bits]) }
  for first in edges {
    for second in edges {
      numbers.put_u64(second)
      numbers.put_pair(first, second)
      for number in [second, first, second] { leb128.put(edit expected, number) }
    }
  }

  expect numbers.buffer[..numbers.size] == expected

  io.save("numbers", encoded(:history, edges))
  var reader = Reader.open("numbers", :history)
  for number in edges.filter(edge => edge <= 1 << 56) { expect reader.next() == number }
  expect reader.next() fails Damage.bad_number
}

test "a pair is read only if it's small and has the low bits" {
  first = each(4, 5, 124, 132, 16_380, 16_388)
  second = each(0, 127, 128)
  io.save("numbers", encoded(:history, [0, u64(first), u64(second), 1 << 20]))
  var reader = Reader.open("numbers", :history)
  expect reader.next() == 0  // This loads the frame.
  if first % 8 == 4 and first < 16_384 and second < 128 {
    expect reader.next_pair_if(7, 4) == (u16(first), u8(second)) and reader.next() == 1 << 20
  } else {
    expect reader.next_pair_if(7, 4) is none and reader.next() == first
  }
}

test "no frame ends inside a number, wherever the longest one falls" {
  var numbers = List.filled(max_payload_bytes - each(0..=2 * leb128.max_size), u64(1))
  numbers.extend([u64.max_value(), 300, u64.max_value(), 2])
  expect decoded(encoded(:history, numbers), numbers.size) == numbers
}

test "a number that's too long or unfinished is refused, even with a good checksum" {
  var writer = Writer.new(:history), contents = List<u8>()
  for _ in 0..each(1, 9, 10, 11) { writer.numbers.put_bytes(0xff, 1) }
  writer.finish(piece => contents.extend(piece))
  expect decoded(contents, 1) fails Damage.bad_number
}

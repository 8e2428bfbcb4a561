fn bytes_of(seed: u64, file: Int, from: Int, to: Int) -> List<u8> {
  var out = List<u8>()
  generate(seed, file, from, to, piece => out.extend(piece))
  out
}

test "a part of a file reads the same as it does in the whole" (seed: u64, from: u8, length: u8) {
  to = Int(from) + length
  expect bytes_of(seed, 3, from, to) == bytes_of(seed, 3, 0, 512)[from..to]
}

test "the pieces of a long read join up" {
  whole = bytes_of(1, 3, 5, 3 * piece_bytes)
  expect whole.size == 3 * piece_bytes - 5
  expect bytes_of(1, 3, piece_bytes - 5, piece_bytes + 15) == whole[piece_bytes - 10..][..20]
}

test "contents differ between files, volumes and blocks" {
  samples = [
    bytes_of(1, 1, 0, 8),
    bytes_of(1, 2, 0, 8),
    bytes_of(2, 1, 0, 8),
    bytes_of(1, 1, 4096, 4104),
  ]
  expect Set.of(samples).size == samples.size
}

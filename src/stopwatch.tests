import ./helpers { file_at, volume_of }

fn sample() -> Twins {
  Twins.of(volume_of(100, [file_at([(50, 2), (10, 2)]), file_at([(12, 4)])]))
}

// On flash, each request takes 80 us, and each block 8.192 us.
fn Stopwatch.flash_micros(self, direction: Direction) -> Text {
  flash = @totals[Int(direction)].timings[1]
  "{(flash.aged * 1e6).to_fixed(3)} and {(flash.fresh * 1e6).to_fixed(3)}"
}

fn micros_to_read(pieces: [(Slot, Size, Size)]) -> Text {
  var watch = Stopwatch {}
  for (slot, from, to) in pieces {
    watch.add(Transfer { direction: :read, slot, from, to }, sample())
  }

  watch.end_transfer(sample())
  watch.flash_micros(:read)
}

test "reads are joined only if each starts at the byte where the last ended, in the same file" {
  expect micros_to_read([(0, 0, 5000), (0, 5000, 5000), (0, 5000, 8193)]) == "184.576 and 104.576"
  expect micros_to_read([(0, 0, 10), (0, 11, 20)]) == "176.384 and 176.384"
  expect micros_to_read([(0, 0, 10), (1, 10, 20)]) == "176.384 and 176.384"
}

test "a read of no bytes takes no time, but can end a transfer" {
  expect micros_to_read([(0, 5, 5)]) == "0.000 and 0.000"
  expect micros_to_read([(0, 0, 10), (0, 5, 5), (0, 10, 20)]) == "176.384 and 176.384"
}

test "a read sees the blocks that its file has gained since the last" {
  var twins = sample(), watch = Stopwatch {}
  watch.add(Transfer { direction: :read, slot: 0, from: 0, to: 1 }, twins)
  twins.append(0, 100)
  watch.add(Transfer { direction: :write, slot: 0, from: 16_384, to: 16_484 }, twins)
  watch.add(Transfer { direction: :read, slot: 0, from: 16_383, to: 16_484 }, twins)
  watch.end_transfer(twins)
  expect watch.flash_micros(:write) == "88.192 and 88.192"
  expect watch.flash_micros(:read) == "264.576 and 217.344"  // The twin reads through 4 blocks.
}

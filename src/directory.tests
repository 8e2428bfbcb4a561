test "a file needs a block for each 4K that it starts" (appends: List<u16>) {
  var directory = Directory.new(), bytes = 0, blocks = 0
  slot = directory.add(1, 0)
  for more in appends {
    blocks += directory.lengthen(slot, more)
    bytes += more
    expect blocks == volume.blocks_for(bytes) and directory.bytes_of(slot, blocks) == bytes
  }
}

test "files keep their hours, and deleted ones take up no room" {
  var directory = Directory.new()
  for id in 1..=1000 {
    slot = directory.add(id, id / 2)
    if id % 301 > 1 { directory.remove(slot) }
  }

  expect directory.slots().map(slot => Int(directory.created(slot).0))
    == [0, 150, 151, 301, 301, 451, 452]
  expect directory.ids.size == 8 and directory.births.size < 120
}

test "slots come in the order of their files' numbers" (steps: List<(u8, Bool)>) {
  var directory = Directory.new(), expected = List<Slot>()
  for (gap, removes) in steps {
    expected.push(directory.add(directory.newest + 1 + gap, 0))
    if removes { directory.remove(expected.remove(gap % expected.size)) }
  }

  expect directory.slots() == expected
}

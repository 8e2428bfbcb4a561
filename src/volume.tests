import ./helpers { file_at, volume_of }

fn File.tally(self) -> Tally { tally_of(@extents) }

test "a file's first block follows nothing" {
  expect file_at([]).tally() == Tally {}
  expect file_at([(7, 1)]).tally() == Tally { blocks: 1 }
  expect file_at([(7, 3)]).tally() == Tally { blocks: 3, followers: 2, adjacent: 2 }
}

test "a block is adjacent only if it comes directly after the one before it in the same file" {
  expect file_at([(0, 2), (2, 2)]).tally().adjacent == 3
  expect file_at([(0, 2), (3, 2)]).tally().adjacent == 2
  expect file_at([(1, 1), (0, 1)]).tally().adjacent == 0
  expect volume_of(9, [file_at([(0, 1)]), file_at([(1, 1)])]).tally() == Tally { blocks: 2 }
}

type Small = u32 where 1 <= it <= 6

test "the tally is a count of single blocks" (files: List<List<(Small, Small)>>) {
  disk = volume_of(12, files.map(runs => file_at(runs.map(((a, b)) => (u32(a), u32(b))))))
  expect disk.tally() == helpers.count_blocks(disk)
}

test "moving a block, or giving it to another file, changes the fingerprint" {
  layouts = [
    volume_of(9, [file_at([(0, 1), (2, 1)])]),
    volume_of(9, [file_at([(0, 1), (3, 1)])]),
    volume_of(9, [file_at([(2, 1), (0, 1)])]),
    volume_of(9, [file_at([(0, 1)]), file_at([(2, 1)])]),
  ]
  expect Set.of(layouts.map(disk => disk.fingerprint())).size == layouts.size
}

test "parts come in order, however many there are" {
  disk = volume_of(9, List.filled(each(0, 1, 40_000), file_at([])))
  var slots = List<Slot>()
  disk.map_parts(part => part.list(), part => slots.extend(part))
  expect slots == disk.files
}

test "a volume of many files is counted in halves, with the same result" {
  disk = volume_of(9, List.filled(5001, file_at([(0, 2), (3, 1)])))
  expect disk.tally() == Tally { blocks: 15_003, followers: 10_002, adjacent: 5001 }
}

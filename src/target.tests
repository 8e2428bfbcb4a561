import ./helpers { target_of }

fn tally_of(blocks: Int, adjacent: Int) -> Tally { Tally { blocks, followers: 500, adjacent } }

test "the edge of the tolerance is a success, and one block further is a miss" {
  goal = target_of("80%", "0.9", "0.01")
  expect goal.is_met(tally_of(each(790, 810), each(445, 455)), 1000)
  expect not goal.is_met(tally_of(each(789, 811), 450), 1000)
  expect not goal.is_met(tally_of(800, each(444, 456)), 1000)
}

test "one block counts even on the largest volume" {
  most = volume.max_blocks
  goal = target_of("1", "1", "0")
  expect goal.is_met(Tally { blocks: most, followers: most - 1, adjacent: most - 1 }, most)
  expect not goal.is_met(Tally { blocks: most, followers: most - 1, adjacent: most - 2 }, most)
}

test "files of one block can't pass for fragmented" {
  expect target_of("50%", "1", "0").is_met(Tally { blocks: 5 }, 10)
  expect not target_of("50%", each("0", "0.5"), "0.01").is_met(Tally { blocks: 5 }, 10)
}

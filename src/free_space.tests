import random

// For each block, how many in a row are free from there on. The last item is for the volume's end.
fn plain_runs(is_used: [Bool]) -> List<Int> {
  var runs = List.filled(is_used.size + 1, 0)
  for block in reverse 0..is_used.size {
    if not is_used[block] { runs[block] = runs[block + 1] + 1 }
  }

  runs
}

fn extent_at(start: Int, length: Int) -> Extent {
  Extent { start: u32(start), length: u32(length) }
}

fn plain_fit(runs: [Int], from: Int, wanted: Int) -> Extent? {
  length = min(wanted, try runs.max())
  if length == 0 { return none }
  ahead = runs[from..].find_where(run => run >= length).map(at => from + at)
  extent_at(try (ahead else runs.find_where(run => run >= length)), length)
}

fn FreeSpace.next_fit(self, from: Int, wanted: Int) -> Extent {
  var trial = copy self
  trial.take_next_fit(from, wanted)
}

fn expect_fresh_index(space: FreeSpace) {
  var settled = copy space
  settled.release_all([])
  if settled.index is some(index) { expect index == RunIndex.of(space.used) }
}

type Indexing = always | adaptive

test "searches agree with a look at every block" (seed: u32, indexing: Indexing) {
  var rng = random.new(seed)
  blocks = [1, 64, 511, 512, 513, 960, 2048, 3000][rng.below(8)]
  var space = FreeSpace.new(blocks), is_used = List.filled(blocks, false), start = 0
  if indexing == :always { space.build_index() }
  for _ in 0..40 {
    if indexing == :always { space.benefit = 1000 }

    // Changes that are close together put several runs in one word.
    start = (start + rng.below(if rng.chance(0.5) { 20 } else { blocks })) % blocks
    was_used = is_used[start]
    alike = is_used[start..].find(not was_used) else (blocks - start)
    length = min(rng.between(1, 1 << rng.below(12)), alike)
    if was_used {
      space.release_all([extent_at(start, length)])
    } else {
      space.occupy(start, length)
    }

    is_used[start..start + length].fill(not was_used)
    expect_fresh_index(space)

    runs = plain_runs(is_used)
    from = if rng.chance(0.3) { start + length } else { rng.between(0, blocks) }
    wanted = rng.between(1, 1 << rng.below(13))
    expect space.run_at(from, wanted) == min(runs[from], wanted)
    if plain_fit(runs, from, wanted) is some(fit) {
      expect space.next_fit(from, wanted) == fit
      if rng.chance(0.3) {
        _ = space.take_next_fit(from, wanted)
        is_used[fit.start..fit.end()].fill(true)
      }
    }
  }
}

test "a run that crosses many words is found if it fits exactly" {
  var space = FreeSpace.new(4096)
  space.occupy(0, 4096)
  space.release_all([extent_at(1000, 1500)])
  if each(false, true) { space.build_index() }
  expect space.next_fit(each(0, 1001, 4096), each(1500, 1501)) == extent_at(1000, 1500)
}

test "the index is built when searches go far, and dropped when they stop" {
  var space = FreeSpace.new(100_000)
  space.occupy(0, 99_990)
  for at in 99_990..100_000 { expect space.take_next_fit(0, 1) == extent_at(at, 1) }
  expect space.index is not none

  space.release_all(List.filled_by(1000, at => extent_at(2 * at, 1)))
  expect space.index is none
}

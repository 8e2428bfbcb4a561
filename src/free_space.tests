import random

// For each block, how many in a row are free from there on. The last item is for the volume's end.
fn plain_runs(is_used: [Bool]) -> List<Int> {
  var runs = List.filled(is_used.size + 1, 0)
  for block in reverse 0..is_used.size {
    if not is_used[block] { runs[block] = runs[block + 1] + 1 }
  }

  runs
}

test "searches agree with a look at every block" (seed: u32) {
  var rng = random.new(seed)
  blocks = [1, 64, 511, 512, 513, 2048, 3000][rng.below(7)]
  var space = FreeSpace.new(blocks), is_used = List.filled(blocks, false)
  for _ in 0..30 {
    start = rng.below(blocks)
    length = min(rng.between(1, 1 << rng.below(12)), blocks - start)
    occupies = rng.chance(0.5)
    if occupies { space.occupy(start, length) } else { space.release(start, length) }
    is_used[start..start + length].fill(occupies)

    runs = plain_runs(is_used)
    from = rng.between(0, blocks)
    wanted = rng.between(1, 1 << rng.below(12))
    expect space.run_at(from, wanted) == min(runs[from], wanted)
    expect space.find_run(from, wanted).map(found => found - from)
      == runs[from..].find_where(run => run >= wanted)

    // Asking every time would leave no summary stale for the next search.
    if rng.chance(0.3) { expect runs.max() == space.longest_run() }
  }
}

test "a run that crosses groups is found if it fits exactly" {
  var space = FreeSpace.new(4096)
  space.occupy(0, 4096)
  space.release(1000, 1500)
  expect space.find_run(0, 1500) == 1000
  expect space.find_run(0, 1501) is none
  expect space.find_run(1001, 1500) is none
  expect space.find_run(4096, 1) is none
}

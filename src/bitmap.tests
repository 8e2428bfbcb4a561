const blocks = 200

type Block = Int where 0 <= it < blocks

test "searches agree with a list of flags" (marks: List<(Block, Block, Bool)>, a: Block, b: Block) {
  var bitmap = Bitmap.new(blocks), flags = List.filled(blocks, false)
  for (one, other, is_used) in marks {
    bitmap.mark(min(one, other), max(one, other) + 1, is_used)
    flags[min(one, other)..max(one, other) + 1].fill(is_used)
  }

  to = max(a, b) + 1
  for from in min(a, b)..=to {
    expect bitmap.next_used(from, to) == from + (flags[from..to].find(true) else (to - from))
    expect bitmap.find_run(from, 1) == flags[from..].find(false).map(at => from + at)
  }
}

test "the free runs are those of a list of flags" (marks: List<(Block, Block, Bool)>) {
  var bitmap = Bitmap.new(blocks), flags = List.filled(blocks, false)
  for (one, other, is_used) in marks {
    bitmap.mark(min(one, other), max(one, other) + 1, is_used)
    flags[min(one, other)..max(one, other) + 1].fill(is_used)
  }

  lengths = flags.split_where(is_used => is_used).map(run => run.size).filter(size => size > 0)
  expect bitmap.free_runs() == FreeRuns { count: lengths.size, longest: lengths.max() else 0 }
}

test "an empty volume is one free run, and a full one has none" {
  size = each(1, 63, 64, 65, 128)
  var bitmap = Bitmap.new(size)
  expect bitmap.free_runs() == FreeRuns { count: 1, longest: size }
  bitmap.mark(0, size, true)
  expect bitmap.free_runs() == FreeRuns { count: 0, longest: 0 }
}

test "a run is found wherever it lies, if it's long enough" {
  length = each(1, 2, 3, 7, 15, 16, 17, 33, 63, 64, 65)
  for start in 0..=blocks - length {
    var bitmap = Bitmap.new(2 * blocks)
    bitmap.mark(0, 2 * blocks, true)
    bitmap.mark(start, start + length, false)
    expect bitmap.find_run(0, length) == start and bitmap.find_run(0, length + 1) is none
    if length <= max_short { expect bitmap.find_nearby_run(0, length) == start }
    if length < max_short { expect bitmap.find_nearby_run(0, length + 1) is none }
  }
}

test "one used block anywhere in a run spoils it" {
  for length in 1..=64 {
    for used in 0..64 {
      expect (run_starts(u64(1) << used, length) % 2 == 1) == (used >= length)
    }
  }
}

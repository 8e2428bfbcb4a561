// What the claims mean by a run of free blocks, with a flag for each block. None of this runs.

pub spec data Blocks { used: List<Bool> }

pub spec fn Blocks.size(self) -> Int { @used.size }

// The blocks outside the volume count as used.
pub spec fn Blocks.is_used(self, block: Int) -> Bool { not 0 <= block < @size() or @used[block] }

pub spec fn Blocks.fresh(size: Int) -> Blocks {
  opaque

  claim result.size() == max(size, 0) and every block in 0..size { not result.is_used(block) }

  Blocks { used: range_list(0, size).map(_ => false) }
}

pub spec fn Blocks.marked(self, from: Int, to: Int, is_used: Bool) -> Blocks {
  opaque

  claim result.size() == @size()
  claim every block in 0..@size() {
    result.is_used(block) == if from <= block < to { is_used } else { @is_used(block) }
  }

  Blocks {
    used: range_list(0, @size())
      .map(block => if from <= block < to { is_used } else { @is_used(block) }),
  }
}

// How many blocks in a row are free, from `start` on.
pub spec fn Blocks.run(self, start: Int) -> Int {
  opaque

  decreases @size() - start
  claim result >= 0 and @is_used(start + result)
  claim result == 0 or 0 <= start and start + result <= @size()
  claim every block in start..start + result { not @is_used(block) }

  if @is_used(start) { 0 } else { 1 + @run(start + 1) }
}

// How many blocks in a row are free, just before `end`.
pub spec fn Blocks.run_before(self, end: Int) -> Int {
  opaque

  decreases end
  claim result >= 0 and @is_used(end - result - 1)
  claim result == 0 or result <= end <= @size()
  claim every block in end - result..end { not @is_used(block) }

  if @is_used(end - 1) { 0 } else { 1 + @run_before(end - 1) }
}

// Whether no place for `length` blocks starts in `from..to`.
pub spec fn Blocks.has_no_fit(self, from: Int, to: Int, length: Int) -> Bool {
  every start in from..to { @run(start) < length }
}

pub spec fn Blocks.is_first_fit(self, from: Int, length: Int, start: Int) -> Bool {
  from <= start and @run(start) >= length and @has_no_fit(from, start, length)
}

pub proof fn same_run(blocks: Blocks, from: Int, to: Int) {
  require from <= to, to - from <= max(blocks.run(from), blocks.run_before(to))
  claim blocks.run(from) == blocks.run(to) + to - from
  claim blocks.run_before(to) == blocks.run_before(from) + to - from
}

// Every block of a run sees the same start and end.
pub proof fn within_run(blocks: Blocks, at: Int) {
  spec start = at - blocks.run_before(at)
  spec end = at + blocks.run(at)
  claim every block in start..=end {
    blocks.run(block) == end - block and blocks.run_before(block) == block - start
  } by {
    same_run(blocks, min(block, at), max(block, at))
  }
}

pub proof fn marking_before(blocks: Blocks, from: Int) {
  claim every start in from..blocks.size() {
    blocks.marked(0, from, true).run(start) == blocks.run(start)
  }
}

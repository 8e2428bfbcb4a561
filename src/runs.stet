// What the claims mean by a run of free blocks, with a flag for each block. None of this runs.
import ./volume { Extent }

pub spec data Blocks { used: List<Bool> }

pub spec fn Blocks.size(self) -> Int { @used.size }

// The blocks outside the volume count as used.
pub spec fn Blocks.is_used(self, block: Int) -> Bool { not 0 <= block < @size() or @used[block] }

// How many files should have this block.
pub spec fn Blocks.uses(self, block: Int) -> Int { Int(0 <= block < @size() and @is_used(block)) }

pub spec fn Blocks.fresh(size: Int) -> Blocks {
  opaque

  claim result.size() == max(size, 0) and every block in 0..size { not result.is_used(block) }

  Blocks { used: range_list(0, size).map(_ => false) }
}

pub spec fn Blocks.marked(self, from: Int, to: Int, is_used: Bool) -> Blocks {
  opaque

  claim result.size() == @size()
  claim every block in 0..@size() {
    result.is_used(block) == if from <= block < to { is_used } else { @is_used(block) }
  }

  Blocks {
    used: range_list(0, @size())
      .map(block => if from <= block < to { is_used } else { @is_used(block) }),
  }
}

// How many blocks in a row are free, from `start` on.
pub spec fn Blocks.run(self, start: Int) -> Int {
  opaque

  decreases @size() - start
  claim result >= 0 and @is_used(start + result)
  claim result == 0 or 0 <= start and start + result <= @size()
  claim every block in start..start + result { not @is_used(block) }

  if @is_used(start) { 0 } else { 1 + @run(start + 1) }
}

// How many blocks in a row are free, just before `end`.
pub spec fn Blocks.run_before(self, end: Int) -> Int {
  opaque

  decreases end
  claim result >= 0 and @is_used(end - result - 1)
  claim result == 0 or result <= end <= @size()
  claim every block in end - result..end { not @is_used(block) }

  if @is_used(end - 1) { 0 } else { 1 + @run_before(end - 1) }
}

// How many free runs start before `end`.
pub spec fn Blocks.run_count(self, end: Int) -> Int {
  decreases end

  if end <= 0 {
    0
  } else {
    @run_count(end - 1) + Int(@is_used(end - 2) and not @is_used(end - 1))
  }
}

// Among blocks that are all used or all free, only the first can start a run.
pub proof fn counting_alike(blocks: Blocks, from: Int, to: Int) {
  require 0 <= from < to, every block in from..to { blocks.is_used(block) == blocks.is_used(from) }
  decreases to
  claim blocks.run_count(to) == blocks.run_count(from + 1)

  if from + 1 < to { counting_alike(blocks, from, to - 1) }
}

// Whether no place for `length` blocks starts in `from..to`.
pub spec fn Blocks.has_no_fit(self, from: Int, to: Int, length: Int) -> Bool {
  every start in from..to { @run(start) < length }
}

pub spec fn Blocks.is_first_fit(self, from: Int, length: Int, start: Int) -> Bool {
  from <= start and @run(start) >= length and @has_no_fit(from, start, length)
}

// Whether this is the first place for `wanted` blocks, from `from` on and then from the volume's
// start, or if there's none, the first of the longest runs.
pub spec fn Blocks.is_next_fit(self, from: Int, wanted: Int, start: Int, length: Int) -> Bool {
  0 < length <= wanted
    and (length == wanted or @has_no_fit(0, @size(), length + 1))
    and (@is_first_fit(from, length, start)
      or @has_no_fit(from, @size(), length) and @is_first_fit(0, length, start))
}

// How many of these extents have the block.
pub spec fn uses_in(extents: [Extent], block: Int) -> Int {
  extents.sum(extent => Int(extent.has(block)))
}

pub spec fn Blocks.has_in_use(self, extent: Extent) -> Bool {
  extent.end() <= @size() and every block in extent.start..extent.end() { @is_used(block) }
}

// Whether these extents have only used blocks of the volume, and have none twice.
pub spec fn Blocks.can_release(self, extents: [Extent]) -> Bool {
  every block: Size { uses_in(extents, block) <= @uses(block) }
}

// Whether the only change is that these extents' blocks are free.
pub spec fn Blocks.is_release_of(self, before: Blocks, extents: [Extent]) -> Bool {
  @size() == before.size() and every block in 0..@size() {
    @is_used(block) == (before.is_used(block) and uses_in(extents, block) == 0)
  }
}

pub proof fn releasing_the_next(before: Blocks, now: Blocks, extents: [Extent], done: Int) {
  require 0 <= done < extents.size, before.can_release(extents)
  require now.is_release_of(before, extents[..done])

  spec extent = extents[done]
  claim now.has_in_use(extent)
  claim now.marked(extent.start, extent.end(), false).is_release_of(before, extents[..done + 1])

  prove extents == extents[..done] + [extent] + extents[done + 1..]

  prove uses_in(extents, extent.end() - 1) > 0
}

pub proof fn same_flags(one: Blocks, other: Blocks) {
  require one.size() == other.size()
  require every block in 0..one.size() { one.is_used(block) == other.is_used(block) }
  claim one == other
}

pub proof fn marking_nothing(blocks: Blocks, at: Int, is_used: Bool) {
  claim blocks.marked(at, at, is_used) == blocks
}

pub proof fn same_run(blocks: Blocks, from: Int, to: Int) {
  require from <= to, to - from <= max(blocks.run(from), blocks.run_before(to))
  claim blocks.run(from) == blocks.run(to) + to - from
  claim blocks.run_before(to) == blocks.run_before(from) + to - from
}

pub proof fn marking_before(blocks: Blocks, from: Int) {
  claim every start in from..blocks.size() {
    blocks.marked(0, from, true).run(start) == blocks.run(start)
  }
}

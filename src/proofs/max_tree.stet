// Why each level of a tree sums up the one below it, and why a search can rely on that.
part of max_tree

spec fn row_max(row: [u32]) -> Int {
  opaque

  claim every number in row { number <= result }
  claim result == 0 or any number in row { number == result }

  last = row.last() else return 0
  max(row_max(row[..row.size - 1]), Int(last))
}

spec fn rows_in(starts: [Size], total: Int, level: Int) -> Int {
  if not 0 <= level < starts.size { return 0 }
  (if level + 1 < starts.size { starts[level + 1] } else { total }) - starts[level]
}

// Whether each level has a cell for each row below it, and a spare one.
spec fn are_stacked(starts: [Size], total: Int) -> Bool {
  starts.size > 0 and starts[0] == 0 and every level, start in starts {
    start < total
      and (every below in 0..level { starts[below] < start })
      and (level == 0
        or rows_in(starts, total, level) == rows_in(starts, total, level - 1) / row_size + 1)
  }
}

spec fn has_levels(starts: [Size], total: Int) -> Bool {
  are_stacked(starts, total) and rows_in(starts, total, starts.size - 1) == 1
}

spec fn width(rows: [Row], starts: [Size], level: Int) -> Int {
  row_size * rows_in(starts, rows.size, level)
}

spec fn cell(rows: [Row], starts: [Size], level: Int, at: Int) -> Int {
  if not 0 <= at < width(rows, starts, level) { return 0 }
  row = rows.get(starts[level] + at / row_size) else return 0
  row[at % row_size]
}

// What a cell above the numbers should hold.
spec fn summary(rows: [Row], starts: [Size], level: Int, at: Int) -> Int {
  if not 0 <= at < rows_in(starts, rows.size, level - 1) { return 0 }
  row = rows.get(starts[level - 1] + at) else return 0
  row_max(row)
}

// Whether every such cell does, apart from one.
spec fn is_summed_up(rows: [Row], starts: [Size], stale_level: Int, stale: Int) -> Bool {
  every level in 1..starts.size {
    every at in 0..width(rows, starts, level) {
      level == stale_level and at == stale
        or cell(rows, starts, level, at) == summary(rows, starts, level, at)
    }
  }
}

spec fn is_updated_up_to(before: [Row], rows: [Row], starts: [Size], level: Int, at: Int) -> Bool {
  rows.size == before.size
    and (level > 0 or rows == before)
    and (level == starts.size or at < width(rows, starts, level))
    and is_summed_up(rows, starts, level, at)
}

spec fn is_built_up_to(draft: [Row], rows: [Row], starts: [Size], top: Int, next: Int) -> Bool {
  rows.size == draft.size and every level in 0..starts.size {
    every at in 0..width(rows, starts, level) {
      cell(rows, starts, level, at)
        == if level == 0 {
          cell(draft, starts, 0, at)
        } else if level < top or level == top and at < next {
          summary(rows, starts, level, at)
        } else {
          0
        }
    }
  }
}

proof fn setting_a_cell(before: [Row], rows: [Row], starts: [Size], changed: Int, position: Int) {
  require has_levels(starts, rows.size), rows.size == before.size
  require 0 <= changed < starts.size, 0 <= position < width(rows, starts, changed)

  spec index = starts[changed] + position / row_size

  require every other in 0..rows.size { other == index or rows[other] == before[other] }
  require every at in 0..row_size {
    at == position % row_size or rows[index][at] == before[index][at]
  }

  claim every level in 0..starts.size {
    every at in 0..width(rows, starts, level) {
      level == changed and at == position
        or cell(rows, starts, level, at) == cell(before, starts, level, at)
    }
  }

  claim every level in 1..starts.size {
    every at in 0..width(rows, starts, level) {
      level == changed + 1 and at == position / row_size
        or summary(rows, starts, level, at) == summary(before, starts, level, at)
    }
  }
}

spec fn is_tree(rows: [Row], starts: [Size]) -> Bool {
  has_levels(starts, rows.size) and is_summed_up(rows, starts, 0, 0)
}

// The first such cell of a level, or the level's width.
spec fn first_at_least(rows: [Row], starts: [Size], level: Int, from: Int, least: Int) -> Int {
  opaque

  decreases width(rows, starts, level) - from
  claim min(from, width(rows, starts, level)) <= result <= width(rows, starts, level)
  claim result == width(rows, starts, level) or cell(rows, starts, level, result) >= least
  claim every at in from..result { cell(rows, starts, level, at) < least }

  if from >= width(rows, starts, level) { return width(rows, starts, level) }
  if cell(rows, starts, level, from) >= least { return from }
  first_at_least(rows, starts, level, from + 1, least)
}

// Where a search ends if it goes down from this cell, or the tree's size if there's no such cell.
spec fn MaxTree.descent(self, level: Int, at: Int, least: Int) -> Int {
  decreases level

  if at >= width(@rows, @level_starts, level) { return @size() }
  if level <= 0 { return at }
  @descent(level - 1, first_at_least(@rows, @level_starts, level - 1, at * row_size, least), least)
}

proof fn parent_is_no_less(rows: [Row], starts: [Size], level: Int, at: Int) {
  require is_tree(rows, starts), 0 < level < starts.size, 0 <= at < width(rows, starts, level - 1)
  claim at / row_size < width(rows, starts, level)
  claim cell(rows, starts, level - 1, at) <= cell(rows, starts, level, at / row_size)
}

proof fn going_down(rows: [Row], starts: [Size], level: Int, at: Int, least: Int) {
  require is_tree(rows, starts), 0 < level < starts.size, cell(rows, starts, level, at) >= least > 0
  claim at < rows_in(starts, rows.size, level - 1)
  claim first_at_least(rows, starts, level - 1, at * row_size, least) < (at + 1) * row_size

  prove cell(rows, starts, level, at) == summary(rows, starts, level, at)
  prove every column, number in rows[starts[level - 1] + at] {
    cell(rows, starts, level - 1, at * row_size + column) == number
  }
}

proof fn going_up(tree: MaxTree, level: Int, at: Int, least: Int) {
  spec rows = tree.rows
  spec starts = tree.level_starts

  require 0 < level < starts.size, 0 <= at <= rows_in(starts, rows.size, level - 1), least > 0

  spec below = first_at_least(rows, starts, level - 1, at * row_size, least)
  spec above = first_at_least(rows, starts, level, at, least)
  claim tree.descent(level - 1, below, least) == tree.descent(level, above, least)

  if below < width(rows, starts, level - 1) { parent_is_no_less(rows, starts, level, below) }
}

spec fn marks_at_least(bits: u32, row: Row, least: Int) -> Bool {
  bits < 1 << row_size and every at, number in row { has_bit32(bits, at) == (number >= least) }
}

proof fn searching_a_row(rows: [Row], starts: [Size], level: Int, at: Int, least: Int, bits: u32) {
  require has_levels(starts, rows.size),
    0 <= level < starts.size,
    0 <= at < width(rows, starts, level)
  require marks_at_least(bits, rows[starts[level] + at / row_size], least)

  spec found = bits >> (at % row_size)
  spec next_row = (at / row_size + 1) * row_size
  claim first_at_least(rows, starts, level, at, least)
    == if found == 0 {
      first_at_least(rows, starts, level, next_row, least)
    } else {
      at + found.trailing_zeros()
    }

  claim found == 0 or at + found.trailing_zeros() < next_row

  lowest_bit(bits, at % row_size)
}

proof fn lowest_bit(bits: u32, from: Int) {
  require bits < 1 << row_size, 0 <= from < row_size

  spec lowest = from + (bits >> from).trailing_zeros()
  claim every bit in 0..row_size {
    if from <= bit < lowest { not has_bit32(bits, bit) }
  }

  claim if bits >> from == 0 {
    lowest >= row_size
  } else {
    lowest < row_size and has_bit32(bits, lowest)
  }
}

proof fn top_is_largest(rows: [Row], starts: [Size], level: Int) {
  require is_tree(rows, starts), 0 <= level < starts.size
  decreases starts.size - level

  spec top = row_max(rows[rows.size - 1])
  claim every at in 0..width(rows, starts, level) { cell(rows, starts, level, at) <= top }
  claim top == 0 or cell(rows, starts, level, first_at_least(rows, starts, level, 0, top)) == top

  if level + 1 < starts.size {
    top_is_largest(rows, starts, level + 1)

    if top > 0 {
      going_down(rows, starts, level + 1, first_at_least(rows, starts, level + 1, 0, top), top)
    }
  }
}

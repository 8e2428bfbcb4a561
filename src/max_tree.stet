// A list of numbers that can quickly find the next one that's large enough.
//
// The numbers are kept in rows that a vector instruction or two can compare. Each level above them
// has the largest number of each row below, and the top level is a single row.
part proofs/max_tree

import masks

const row_size = 16

type Row = [u32; row_size]

// The levels lie one after another in `rows`, from the numbers themselves to the top.
pub type MaxTree { rows: List<Row>, level_starts: List<Size> }
  claim has_levels(@level_starts, @rows.size) and is_summed_up(@rows, @level_starts, 0, 0)

// How many numbers it has, counting the zeros that fill its last row.
pub spec fn MaxTree.size(self) -> Int { row_size * rows_in(@level_starts, @rows.size, 0) }

pub spec fn MaxTree.number(self, at: Int) -> Int { cell(@rows, @level_starts, 0, at) }

// The numbers of a tree that has yet to be built.
pub type Draft { rows: List<Row>, level_starts: List<Size> }
  claim has_levels(@level_starts, @rows.size)
  claim every at, row in @rows {
    at < rows_in(@level_starts, @rows.size, 0) or every number in row { number == 0 }
  }

pub spec fn Draft.size(self) -> Int { row_size * rows_in(@level_starts, @rows.size, 0) }
pub spec fn Draft.number(self, at: Int) -> Int { cell(@rows, @level_starts, 0, at) }

pub fn Draft.zeros(size: Size) -> Draft {
  claim result.size() > size and every at in 0..result.size() { result.number(at) == 0 }

  // Each level ends with a spare zero, where a search can go on from after the last number.
  var level_starts: List<Size> = [0], level_rows = size / row_size + 1, total_rows = level_rows
  while level_rows > 1 {
    level_starts.push(total_rows)
    level_rows = level_rows / row_size + 1
    total_rows += level_rows
  }

  Draft { rows: List<Row>.filled(total_rows, [0; row_size]), level_starts }
}

pub inline fn Draft.set(edit self, position: Size, number: u32) {
  proved require position < @size()
  claim @size() == (old self).size()
  claim every at in 0..@size() {
    @number(at) == if at == position { number } else { (old self).number(at) }
  }

  @rows[position / row_size][position % row_size] = number
}

pub fn Draft.build(take self) -> MaxTree {
  claim result.size() == @size() and every at in 0..@size() { result.number(at) == @number(at) }

  spec draft = self
  var rows = take @rows
  level_starts = take @level_starts
  for level in 1..level_starts.size {
    invariant is_built_up_to(draft.rows, rows, level_starts, level, 0)

    (below, start) = (level_starts[level - 1], level_starts[level])
    for at in 0..start - below {
      invariant is_built_up_to(draft.rows, rows, level_starts, level, at)

      spec before = rows
      rows[start + at / row_size][at % row_size] = largest_in(rows[below + at])
      proof setting_a_cell(before, rows, level_starts, level, at)
    }
  }

  MaxTree { rows, level_starts }
}

pub inline fn MaxTree.get(self, at: Size) -> u32 {
  claim if at < @size() { result == @number(at) }

  @rows[at / row_size][at % row_size]
}

pub inline fn MaxTree.prefetch(self, at: Size) { @rows.prefetch(at / row_size) }

pub inline fn MaxTree.largest(self) -> u32 {
  claim every at in 0..@size() { @number(at) <= result }
  claim result == 0 or any at in 0..@size() { @number(at) == result }

  proof top_is_largest(@rows, @level_starts, 0)
  largest_in(@rows[@rows.size - 1])
}

// Whether the only change is that this position now has this number.
pub spec fn MaxTree.is_update_of(self, before: MaxTree, position: Int, number: Int) -> Bool {
  @size() == before.size() and every at in 0..@size() {
    @number(at) == if at == position { number } else { before.number(at) }
  }
}

// Makes the number at `position` at least `number`.
pub inline fn MaxTree.raise(edit self, position: Size, number: u32) {
  proved require position < @size()
  claim @is_update_of(old self, position, max((old self).number(position), number))

  var at = position
  for level, start in @level_starts {
    invariant is_updated_up_to(old @rows, @rows, @level_starts, level, at)
    invariant if level == 0 {
      at == position
    } else {
      @is_update_of(old self, position, max((old self).number(position), number))
    }

    invariant if 0 < level < @level_starts.size {
      summary(@rows, @level_starts, level, at) == max(cell(@rows, @level_starts, level, at), number)
    }

    spec before = @rows
    edit largest = @rows[start + at / row_size][at % row_size]
    if largest >= number { return }
    largest = number
    proof setting_a_cell(before, @rows, @level_starts, level, at)
    at /= row_size
  }
}

// Replaces the number at `position` with one that's no larger.
pub inline fn MaxTree.lower(edit self, position: Size, number: u32) {
  proved require position < @size() and number <= @number(position)
  claim @is_update_of(old self, position, number)

  var at = position, largest = number
  for level, start in @level_starts {
    invariant is_updated_up_to(old @rows, @rows, @level_starts, level, at)
    invariant if level == 0 {
      at == position and largest == number
    } else {
      @is_update_of(old self, position, number)
    }

    invariant if 0 < level < @level_starts.size {
      summary(@rows, @level_starts, level, at) == largest <= cell(@rows, @level_starts, level, at)
    }

    spec before = @rows
    edit row = @rows[start + at / row_size]
    others = largest_except(row, at % row_size)
    replaced = replace(edit row[at % row_size], largest)
    proof setting_a_cell(before, @rows, @level_starts, level, at)
    prove row_max(before[start + at / row_size]) == max(replaced, others)
    prove row_max(@rows[start + at / row_size]) == max(largest, others)
    if replaced <= others { return }
    largest = max(largest, others)
    at /= row_size
  }
}

// Returns the first position, from `from` on, whose number is at least `least`. If that's in a
// later row, `on_row` gets the row's first position before it's read.
pub inline fn MaxTree.find(self, from: Size, least: u32, on_row: fn(Size)) -> Size? {
  require least > 0
  proved require from < @size()
  claim if result is some(found) { from <= found < @size() and @number(found) >= least }
  claim every at in from..(result else @size()) { @number(at) < least }

  // The search ends at the answer, since it's always at or before the cell that's above that.
  spec answer = first_at_least(@rows, @level_starts, 0, from, least)

  var at = from, level = 0
  loop {
    invariant answer
      == @descent(level, first_at_least(@rows, @level_starts, level, at, least), least)

    bits = at_least(@rows[@level_starts[level] + at / row_size], least)
    proof searching_a_row(@rows, @level_starts, level, at, least, bits)
    found = bits >> (at % row_size)
    if found != 0 {
      at += found.trailing_zeros()
      break
    }

    at = at / row_size + 1
    level += 1
    if level == @level_starts.size { return none }
    proof going_up(self, level, at, least)
  }

  for below, start in reverse @level_starts[..level] {
    invariant cell(@rows, @level_starts, below, at) >= least
      and answer == @descent(below, at, least)

    if start == 0 { on_row(at * row_size) }
    bits = at_least(@rows[start + at], least)
    proof going_down(@rows, @level_starts, below + 1, at, least)
    proof searching_a_row(@rows, @level_starts, below, at * row_size, least, bits)
    at = at * row_size + bits.trailing_zeros()
  }

  at
}

inline fn at_least(row: Row, least: u32) -> u32 {
  claim marks_at_least(result, row, least)

  masks.bitmask_x16(at => row[at] >= least)
}

inline fn largest_in(row: Row) -> u32 {
  claim result == row_max(row)

  var largest = u32(0)
  for at in 0..row_size {
    invariant largest == row_max(row[..at])

    largest = max(largest, row[at])
  }

  largest
}

inline fn largest_except(row: Row, skipped: Int) -> u32 {
  proved require 0 <= skipped < row_size
  claim every at, number in row { at == skipped or number <= result }
  claim result == 0 or any at, number in row { at != skipped and number == result }

  var others = row
  for at in 0..row_size {
    others[at] = if u32(at) == u32(skipped) { 0 } else { row[at] }
  }

  largest_in(others)
}

// A list of numbers that can quickly find the next one that's large enough.
//
// The numbers are kept in rows that a vector instruction or two can compare. Each level above them
// has the largest number of each row below, and the top level is a single row.
import masks

const row_size = 16

type Row = [u32; row_size]

// The levels lie one after another in `rows`, from the numbers themselves to the top.
pub type MaxTree { rows: List<Row>, level_starts: List<Size> }

pub fn MaxTree.filled_by(size: Size, number_at: fn(Size) -> u32) -> MaxTree {
  // Each level ends with a spare zero, where a search can go on from after the last number.
  var level_starts: List<Size> = [0], level_rows = size / row_size + 1, total_rows = level_rows
  while level_rows > 1 {
    level_starts.push(total_rows)
    level_rows = level_rows / row_size + 1
    total_rows += level_rows
  }

  var rows = List<Row>.filled(total_rows, [0; row_size])
  for at in 0..size { rows[at / row_size][at % row_size] = number_at(at) }
  for level in 1..level_starts.size {
    (below, start) = (level_starts[level - 1], level_starts[level])
    for at in 0..start - below {
      rows[start + at / row_size][at % row_size] = largest_in(rows[below + at])
    }
  }

  MaxTree { rows, level_starts }
}

pub inline fn MaxTree.get(self, at: Size) -> u32 { @rows[at / row_size][at % row_size] }
pub inline fn MaxTree.prefetch(self, at: Size) { @rows.prefetch(at / row_size) }
pub inline fn MaxTree.largest(self) -> u32 { largest_in(@rows[@rows.size - 1]) }

// Makes the number at `position` at least `number`.
pub inline fn MaxTree.raise(edit self, position: Size, number: u32) {
  var at = position
  for start in @level_starts {
    edit largest = @rows[start + at / row_size][at % row_size]
    if largest >= number { return }
    largest = number
    at /= row_size
  }
}

// Replaces the number at `position` with one that's no larger.
pub inline fn MaxTree.lower(edit self, position: Size, number: u32) {
  var at = position, largest = number
  for start in @level_starts {
    edit row = @rows[start + at / row_size]
    others = largest_except(row, at % row_size)
    if replace(edit row[at % row_size], largest) <= others { return }
    largest = max(largest, others)
    at /= row_size
  }
}

// Returns the first position, from `from` on, whose number is at least `least`. If that's in a
// later row, `on_row` gets the row's first position before it's read.
pub inline fn MaxTree.find(self, from: Size, least: u32, on_row: fn(Size)) -> Size? {
  require least > 0

  var at = from, level = 0
  loop {
    found = at_least(@rows[@level_starts[level] + at / row_size], least) >> (at % row_size)
    if found != 0 {
      at += found.trailing_zeros()
      break
    }

    at = at / row_size + 1
    level += 1
    if level == @level_starts.size { return none }
  }

  for start in reverse @level_starts[..level] {
    if start == 0 { on_row(at * row_size) }
    at = at * row_size + at_least(@rows[start + at], least).trailing_zeros()
  }

  at
}

inline fn at_least(row: Row, least: u32) -> u32 { masks.bitmask_x16(at => row[at] >= least) }

inline fn largest_in(row: Row) -> u32 {
  var largest = u32(0)
  for at in 0..row_size { largest = max(largest, row[at]) }
  largest
}

inline fn largest_except(row: Row, skipped: Int) -> u32 {
  var others = row
  for at in 0..row_size {
    others[at] = if u32(at) == u32(skipped) { 0 } else { row[at] }
  }

  largest_in(others)
}

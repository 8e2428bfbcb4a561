const blocks = 200

type Block = Int where 0 <= it < blocks

test "searches agree with a list of flags" (marks: List<(Block, Block, Bool)>, a: Block, b: Block) {
  var bitmap = Bitmap.new(blocks), flags = List.filled(blocks, false)
  for (one, other, is_used) in marks {
    bitmap.mark(min(one, other), max(one, other) + 1, is_used)
    flags[min(one, other)..max(one, other) + 1].fill(is_used)
  }

  to = max(a, b) + 1
  for from in min(a, b)..=to {
    expect bitmap.next_used(from, to) == from + (flags[from..to].find(true) else (to - from))
    expect bitmap.next_free(from, to) == from + (flags[from..to].find(false) else (to - from))
  }
}

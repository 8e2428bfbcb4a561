// Finds runs of free blocks.
//
// The bitmap is cut into groups, which are the leaves of a binary tree. Each node summarizes the
// free runs below it, so a search can pass over any part of the volume that has none long enough.
// Most searches end in the group where they begin, without the tree. So a change only marks
// summaries as stale, and they're worked out again when a search needs them.
import ./bitmap { Bitmap }

const group_blocks = 512
const root = 1

// The lengths of the free runs at the start and the end of some blocks, and of their longest.
data Runs { first: Size = 0, last: Size = 0, longest: Size = 0 }

// A node of the tree, and the blocks that it covers.
data Node { index: Size, from: Size, to: Size }

fn Node.is_leaf(self) -> Bool { @to - @from == group_blocks }
fn Node.middle(self) -> Size { (@from + @to) / 2 }
fn Node.left(self) -> Node { Node { index: 2 * @index, from: @from, to: @middle() } }
fn Node.right(self) -> Node { Node { index: 2 * @index + 1, from: @middle(), to: @to } }

pub type FreeSpace {
  groups: Size,  // A power of two. The blocks past the volume's end are marked as used.
  bitmap: Bitmap,
  summaries: List<Runs>,
  is_stale: List<Bool>,  // If a node is stale, so are all those above it.
}

pub fn FreeSpace.new(blocks: Size) -> FreeSpace {
  var groups = 1
  while groups * group_blocks < blocks { groups *= 2 }

  padded = groups * group_blocks
  var bitmap = Bitmap.new(padded)
  if blocks < padded { bitmap.mark(blocks, padded, true) }
  FreeSpace {
    groups,
    bitmap,
    summaries: List.filled(2 * groups, Runs {}),
    is_stale: List.filled(2 * groups, true),
  }
}

pub fn FreeSpace.occupy(edit self, start: Size, length: Size) { @mark(start, length, true) }
pub fn FreeSpace.release(edit self, start: Size, length: Size) { @mark(start, length, false) }

inline fn FreeSpace.mark(edit self, start: Size, length: Size, is_used: Bool) {
  @bitmap.mark(start, start + length, is_used)
  for group in start / group_blocks..=(start + length - 1) / group_blocks {
    var index = @groups + group
    while index >= root and not @is_stale[index] {
      @is_stale[index] = true
      index /= 2
    }
  }
}

// Returns how many blocks in a row are free from `start` on, counting no further than `limit`.
pub fn FreeSpace.run_at(self, start: Size, limit: Size) -> Size {
  @bitmap.next_used(start, min(start + limit, @whole().to)) - start
}

pub fn FreeSpace.longest_run(edit self) -> Size { @summary(@whole()).longest }

// Returns the first block, from `from` on, where `length` blocks in a row are free.
pub fn FreeSpace.find_run(edit self, from: Size, length: Size) -> Size? {
  require length > 0

  next_group = min((from / group_blocks + 1) * group_blocks, @whole().to)
  @scan(from, next_group, length) else @search(@whole(), next_group, length)
}

fn FreeSpace.whole(self) -> Node { Node { index: root, from: 0, to: @groups * group_blocks } }

// Looks in the bitmap for a run that starts in `from..to`. It may end later.
fn FreeSpace.scan(self, from: Size, to: Size, length: Size) -> Size? {
  var start = @bitmap.next_free(from, to)
  while start < to {
    found = @run_at(start, length)
    if found == length { return start }
    start = @bitmap.next_free(start + found, to)
  }

  none
}

// Looks for a run that lies wholly inside `node`, and doesn't start before `from`.
fn FreeSpace.search(edit self, node: Node, from: Size, length: Size) -> Size? {
  if node.to <= from { return none }
  if node.from >= from and @summary(node).longest < length { return none }
  if node.is_leaf() { return @scan(max(node.from, from), node.to, length) }
  if @search(node.left(), from, length) is some(start) { return start }

  middle = node.middle()
  if from < middle {
    start = max(middle - @summary(node.left()).last, from)
    if middle + @summary(node.right()).first - start >= length { return start }
  }

  @search(node.right(), from, length)
}

fn FreeSpace.summary(edit self, node: Node) -> Runs {
  if @is_stale[node.index] {
    runs = if node.is_leaf() {
      @measure(node)
    } else {
      left = @summary(node.left())
      joined(left, @summary(node.right()), node.middle() - node.from)
    }

    @summaries[node.index] = runs
    @is_stale[node.index] = false
  }

  @summaries[node.index]
}

fn FreeSpace.measure(self, leaf: Node) -> Runs {
  var runs = Runs {}, start = @bitmap.next_free(leaf.from, leaf.to)
  while start < leaf.to {
    end = @bitmap.next_used(start, leaf.to)
    if start == leaf.from { runs.first = end - start }
    if end == leaf.to { runs.last = end - start }
    runs.longest = max(runs.longest, end - start)
    start = @bitmap.next_free(end, leaf.to)
  }

  runs
}

// Summarizes two neighbors that each cover `half` blocks.
fn joined(left: Runs, right: Runs, half: Size) -> Runs {
  Runs {
    first: if left.first == half { half + right.first } else { left.first },
    last: if right.last == half { half + left.last } else { right.last },
    longest: max(max(left.longest, right.longest), left.last + right.first),
  }
}

// Where README.md says that blocks go, for the claims. It looks at a block at a time, and has no
// index, no packing and no fast path. None of this runs.
import ./runs { Blocks }
import ./volume { Slot }

pub spec type Change =
  | grow(slot: Slot, blocks: Int)
  | clear(slot: Slot)
  | place(slot: Slot, from: Int, to: Int)

pub spec data PlainFile { blocks: List<Int> }

pub spec data PlainLayout {
  blocks: Blocks,
  cursor: Int = 0,
  files: SpecMap<Slot, PlainFile> = SpecMap<Slot, PlainFile>(),
}

// The layout that these changes lead to, on a fresh volume.
pub spec fn laid_out(capacity: Int, changes: [Change]) -> PlainLayout {
  change = changes.last() else return PlainLayout { blocks: Blocks.fresh(capacity) }
  before = laid_out(capacity, changes[..changes.size - 1])
  match change {
    :grow(slot, blocks) => before.grown(slot, blocks)
    :clear(slot) => before.cleared(slot)
    :place(slot, from, to) => PlainLayout { ..before.given(slot, from, to), cursor: before.cursor }
  }
}

pub spec fn PlainLayout.file(self, slot: Slot) -> [Int] { @files.get(slot)?.blocks else [] }

pub spec fn PlainLayout.grown(self, slot: Slot, wanted: Int) -> PlainLayout {
  opaque

  decreases wanted
  claim if wanted == 0 { identical(result, self) }

  // No block that a file has is ever moved or taken away.
  claim every other: Slot { other == slot or result.file(other) == @file(other) }
  claim @file(slot).is_prefix_of(result.file(slot))

  if wanted <= 0 { return self }
  (start, length) = @next_run(slot, wanted)
  if length <= 0 { return self }  // The volume is full.
  @given(slot, start, start + length).grown(slot, wanted - length)
}

// A file continues in place if it can. Otherwise it takes the next free run that holds what it
// wants, or failing that the longest.
spec fn PlainLayout.next_run(self, slot: Slot, wanted: Int) -> (Int, Int) {
  if @file(slot).last() is some(last) and not @blocks.is_used(last + 1) {
    return (last + 1, min(@blocks.run(last + 1), wanted))
  }

  length = min(wanted, longest_run(@blocks, 0))
  ahead = first_fit(@blocks, @cursor, length)
  (if ahead < @blocks.size() { ahead } else { first_fit(@blocks, 0, length) }, length)
}

pub spec fn PlainLayout.given(self, slot: Slot, from: Int, to: Int) -> PlainLayout {
  PlainLayout {
    blocks: @blocks.marked(from, to, true),
    cursor: to,
    files: @files.with_entry(slot, PlainFile { blocks: @file(slot) + range_list(from, to) }),
  }
}

pub spec fn PlainLayout.cleared(self, slot: Slot) -> PlainLayout {
  PlainLayout { ..self, blocks: released(@blocks, @file(slot)), files: @files.without(slot) }
}

spec fn released(blocks: Blocks, file: [Int]) -> Blocks {
  opaque

  claim result.size() == blocks.size() and every block in 0..blocks.size() {
    result.is_used(block) == (blocks.is_used(block) and not file.has(block))
  }

  Blocks {
    used: range_list(0, blocks.size()).map(block => blocks.is_used(block) and not file.has(block)),
  }
}

spec fn longest_run(blocks: Blocks, from: Int) -> Int {
  opaque

  decreases blocks.size() - from
  claim result >= 0 and blocks.has_no_fit(from, blocks.size(), result + 1)
  claim result == 0 or not blocks.has_no_fit(from, blocks.size(), result)

  if from >= blocks.size() { 0 } else { max(blocks.run(from), longest_run(blocks, from + 1)) }
}

// It's the volume's size if there's none.
spec fn first_fit(blocks: Blocks, from: Int, length: Int) -> Int {
  opaque

  decreases blocks.size() - from
  claim result <= blocks.size() and blocks.has_no_fit(from, result, length)
  claim result == blocks.size() or blocks.is_first_fit(from, length, result)

  if from >= blocks.size() { return blocks.size() }
  if blocks.run(from) >= length { from } else { first_fit(blocks, from + 1, length) }
}

// Taking these blocks is the first step of the growth.
pub proof fn growing(layout: PlainLayout, slot: Slot, wanted: Int, start: Int, length: Int) {
  require if layout.file(slot).last() is some(last) and not layout.blocks.is_used(last + 1) {
    start == last + 1 and 0 < length == min(layout.blocks.run(start), wanted)
  } else {
    layout.blocks.is_next_fit(layout.cursor, wanted, start, length)
  }

  claim identical(
    layout.grown(slot, wanted),
    layout.given(slot, start, start + length).grown(slot, wanted - length),
  )
}

pub spec fn clearings(slots: [Slot]) -> [Change] { slots.map(slot => Change.clear(slot)) }

// Clearing files one at a time is the same as clearing them together.
pub proof fn clearing(capacity: Int, changes: [Change], slots: [Slot]) {
  spec before = laid_out(capacity, changes)
  spec after = laid_out(capacity, changes + clearings(slots))

  decreases slots.size

  claim after.cursor == before.cursor and after.blocks.size() == before.blocks.size()
  claim every slot: Slot {
    after.file(slot) == if slots.has(slot) { [] } else { before.file(slot) }
  }

  claim every block in 0..before.blocks.size() {
    after.blocks.is_used(block)
      == (before.blocks.is_used(block) and every slot in slots { not before.file(slot).has(block) })
  }

  if slots.last() is some(last) {
    spec earlier = slots[..slots.size - 1]
    clearing(capacity, changes, earlier)
    prove identical(after, laid_out(capacity, changes + clearings(earlier)).cleared(last))
  }
}

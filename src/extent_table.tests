import random
import ./helpers
import ./volume { File }

test "extents read back as plain lists would give them" (seed: u32) {
  var rng = random.new(seed), packed = ExtentTable.new(), lists = List<List<Extent>>.filled(3, [])
  packed.grow_to(3)
  for _ in 0..400 {
    slot = u32(rng.below(3))
    if rng.chance(0.01) {
      var cleared = List<Extent>(), expected = List<(u32, u32)>()
      slots = [slot, (slot + 1) % 3]
      packed.clear_all(slots, edit cleared, _ => {})
      for at in slots {
        expected += lists[at].take().map(extent => (extent.start, extent.length))
      }

      expect cleared.map(extent => (extent.start, extent.length)).sorted() == expected.sorted()
    }

    is_odd = rng.chance(0.2)
    gap = if is_odd { [0, 2047, 2048, -1, 1 << 31][rng.below(5)] } else { rng.below(99) }
    length = if is_odd { [31, 32, 2047, 2048, 1 << 20][rng.below(5)] } else { rng.between(1, 9) }
    start = (packed.end_of(slot) + gap).floor_mod(4_000_000_000)
    extent = Extent { start: u32(start), length: u32(length) }
    packed.push(slot, extent)
    lists[slot].push(extent)
    expect packed.extents_of(slot) == lists[slot]
  }
}

test "a cleared file's pages are used again" {
  var packed = ExtentTable.new(), freed = List<Extent>()
  packed.grow_to(1)
  for _ in 0..5 {
    for at in 0..90 { packed.push(0, Extent { start: u32(2 * at), length: 1 }) }
    packed.clear_all([0], edit freed, _ => {})
  }

  expect packed.pages.record_count() == 2 * extent_pages.records_per_page
}

test "a file's last blocks are found, wherever its records and pages end" {
  var packed = ExtentTable.new()
  packed.grow_to(1)
  for at in 0..each(0, 1, 10, 11, 50, 51, 130) {
    packed.push(0, Extent { start: u32(5 * at), length: u32(1 + at % 3) })
  }

  all = helpers.blocks_of(File { created: 0, extents: packed.extents_of(0) })
  for count in 0..=all.size {
    expect helpers.blocks_of(File { created: 0, extents: packed.last_blocks(0, count) })
      == all.last_items(count)
  }
}

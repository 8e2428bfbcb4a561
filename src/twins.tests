import ./helpers { file_at, volume_of }
import ./volume { File }

fn sample() -> Twins {
  last = File { ..file_at([(4, 1), (5, 1)]), bytes: 5000 }
  Twins.of(volume_of(10, [file_at([(7, 2), (1, 1)]), file_at([]), last]))
}

fn runs_of(layout: Layout, slot: Slot) -> List<(u32, u32)> {
  layout.extents_of(slot).map(extent => (extent.start, extent.length))
}

test "the aged files stay where they lie, and the twin's are packed in order" {
  twins = sample()
  slots: List<Slot> = [0, 1, 2]
  expect twins.sizes == [12_288, 0, 5000]
  expect slots.map(slot => runs_of(twins.aged, slot)) == [[(7, 2), (1, 1)], [], [(4, 2)]]
  expect slots.map(slot => runs_of(twins.fresh, slot)) == [[(0, 3)], [], [(3, 2)]]
}

test "on both, the search for free space starts at block 0" {
  var twins = sample()
  twins.clear(0)
  slot = twins.add_slot()
  twins.append(slot, 1)
  expect runs_of(twins.aged, slot) == [(0, 1)] and runs_of(twins.fresh, slot) == [(0, 1)]
}

test "an append can take the last free byte, and no more" {
  var twins = sample()
  room = 7 * 4096 - 5000
  expect twins.append(2, room + 1) fails NoSpace { needed_blocks: 6, free_blocks: 5 }
  expect twins.append(2, 1 << 56) fails NoSpace { .. }
  twins.append(2, room)
  expect twins.aged.free_blocks() == 0 and twins.fresh.free_blocks() == 0
}

// An aged volume and its fresh twin, which can only be changed together.
import ./layout { Layout }
import ./volume { Extent, Slot, Volume, block_bytes }

pub type Twins {
  pub readonly sizes: List<Size> = [],  // the bytes of each slot's file, on both volumes
  pub readonly aged: Layout,
  pub readonly fresh: Layout,
}

// An append that's refused changes nothing.
pub data NoSpace { needed_blocks: Int, free_blocks: Int }

// The volume's files get the first slots, in order of number.
pub fn Twins.of(disk: Volume) -> Twins {
  var twins = Twins { aged: Layout.new(disk.capacity), fresh: Layout.new(disk.capacity) }
  var packed: u32 = 0
  for saved in disk.files {
    slot = twins.add_slot()
    var blocks: u32 = 0
    for extent in disk.extents.extents_of(saved) {
      twins.aged.place(slot, extent)
      blocks += extent.length
    }

    if blocks > 0 {
      twins.fresh.place(slot, Extent { start: packed, length: blocks })
    }

    packed += blocks
    twins.sizes[slot] = disk.directory.bytes_of(saved, blocks)
  }

  twins
}

pub fn Twins.add_slot(edit self) -> Slot {
  slot = Slot(@sizes.size)
  @sizes.push(0)
  @aged.make_slots(@sizes.size)
  @fresh.make_slots(@sizes.size)
  slot
}

pub fn Twins.append(edit self, slot: Slot, bytes: Size) {
  size = @sizes[slot] + bytes
  needed_blocks = size.ceil_div(block_bytes) - @sizes[slot].ceil_div(block_bytes)
  free_blocks = @aged.free_blocks()
  if needed_blocks > free_blocks { fail NoSpace { needed_blocks, free_blocks } }

  @sizes[slot] = size
  @aged.grow(slot, needed_blocks)
  @fresh.grow(slot, needed_blocks)
}

pub fn Twins.clear(edit self, slot: Slot) {
  @sizes[slot] = 0
  @aged.clear_all([slot])
  @fresh.clear_all([slot])
}

// An aged volume and its fresh twin, which can only be changed together.
import ./direct_count { block_list, blocks_of }
import ./layout { Layout }
import ./volume { Extent, Slot, Volume, block_bytes }

pub type Twins {
  pub readonly sizes: List<Size> = [],  // the bytes of each slot's file, on both volumes
  pub readonly aged: Layout,
  pub readonly fresh: Layout,
}
  // The comparison is fair. On both volumes, each file has just the blocks that its bytes need.
  claim @aged.capacity == @fresh.capacity
  claim has_sizes(@aged, @sizes) and has_sizes(@fresh, @sizes)

spec fn has_sizes(layout: Layout, sizes: [Size]) -> Bool {
  every slot: Slot {
    layout.file(slot).size == ((sizes.get(slot) else 0) + 4095) / 4096
  }
}

pub data NoSpace { needed_blocks: Int, free_blocks: Int }

// The volume's files get the first slots, in order of number.
pub fn Twins.of(disk: Volume) -> Twins {
  claim result.starts_as(disk, disk.files.size)

  var twins = Twins { aged: Layout.new(disk.capacity), fresh: Layout.new(disk.capacity) }
  var packed: u32 = 0
  for done, saved in disk.files {
    invariant twins.starts_as(disk, done) and packed == blocks_before(disk, done)

    extents = disk.extents.extents_of(saved)
    blocks = u32(volume.tally_of(extents).blocks)
    twins.add_file(disk.directory.bytes_of(saved, blocks), extents, packed)
    packed += blocks
  }

  twins
}

// Whether the twins have just this many of the volume's files. On one they lie where they did, and
// on the other they're packed from block 0.
spec fn Twins.starts_as(self, disk: Volume, files: Int) -> Bool {
  @aged.capacity == disk.capacity and @sizes.size == files <= disk.files.size and every slot: Slot {
    if slot < files {
      @aged.file(slot) == blocks_of(disk.extents.stored, disk.files[slot])
        and @fresh.file(slot)
          == range_list(blocks_before(disk, slot), blocks_before(disk, slot + 1))
    }
  }
}

spec fn blocks_before(disk: Volume, files: Int) -> Int {
  decreases files

  if not 0 < files <= disk.files.size { return 0 }
  blocks_before(disk, files - 1) + blocks_of(disk.extents.stored, disk.files[files - 1]).size
}

fn Twins.add_file(edit self, bytes: Size, extents: [Extent], fresh_start: u32) {
  spec added = old @sizes.size
  proved require (bytes + 4095) / 4096 == block_list(extents).size
  claim @sizes == old @sizes + [bytes] and @aged.capacity == old @aged.capacity
  claim @aged.file(added) == block_list(extents)
  claim @fresh.file(added) == range_list(fresh_start, fresh_start + block_list(extents).size)
  claim @aged.keeps_others(old @aged, added) and @fresh.keeps_others(old @fresh, added)

  slot = @add_slot()
  for done, extent in extents {
    invariant @aged.file(slot) == block_list(extents[..done])
    invariant @aged.keeps_others(old @aged, slot) and @aged.capacity == old @aged.capacity

    @aged.place(slot, extent)
  }

  if bytes > 0 {
    @fresh.place(slot, Extent { start: fresh_start, length: u32(volume.blocks_for(bytes)) })
  }

  @sizes[slot] = bytes
}

pub fn Twins.add_slot(edit self) -> Slot {
  claim result == old @sizes.size and @sizes == old @sizes + [0]

  slot = Slot(@sizes.size)
  @sizes.push(0)
  @aged.make_slots(@sizes.size)
  @fresh.make_slots(@sizes.size)
  slot
}

pub fn Twins.append(edit self, slot: Slot, bytes: Size) {
  claim slot < old @sizes.size
  claim if succeeds {
    @sizes == (old @sizes).with_item_at(slot, (old @sizes)[slot] + bytes)
  }

  // It's refused exactly when the file's own blocks and the free ones can't hold it.
  spec room = 4096 * ((old @aged).file(slot).size + (old @aged).free_blocks())
  claim fails == ((old @sizes)[slot] + bytes > room)
  claim if fails { identical(self, old self) }

  size = @sizes[slot] + bytes
  needed_blocks = size.ceil_div(block_bytes) - @sizes[slot].ceil_div(block_bytes)
  free_blocks = @aged.free_blocks()
  if needed_blocks > free_blocks { fail NoSpace { needed_blocks, free_blocks } }

  @sizes[slot] = size
  @aged.grow(slot, needed_blocks)
  @fresh.grow(slot, needed_blocks)
}

pub fn Twins.clear(edit self, slot: Slot) {
  claim slot < old @sizes.size and @sizes == (old @sizes).with_item_at(slot, 0)

  @sizes[slot] = 0
  @aged.clear_all([slot])
  @fresh.clear_all([slot])
}

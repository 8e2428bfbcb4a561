// The simulated file system. Its callers can look at the volume, but can change it only by create,
// append, delete and wait, and none of those names a block.
//
// A file is named by the slot that `create` returned, as by a handle, until it's deleted.
import ./direct_count
import ./directory { Directory }
import ./file_system_spec { PlainSystem, deletions }
import ./layout { Layout }
import ./layout_spec { clearings }
import ./volume { Capacity, Hour, Slot, Volume, block_bytes, max_blocks }

pub type FileSystem {
  seed: u64,
  pub readonly age: Hour = 0,
  pub readonly directory: Directory,
  pub readonly layout: Layout,
}
  // No block is lost with a deleted file.
  claim every slot: Slot {
    @directory.has_file(slot) or @layout.allocator.files.of(slot).is_empty()
  }
  claim every method { @layout.capacity == old @layout.capacity }

pub spec fn FileSystem.plain(self) -> PlainSystem {
  PlainSystem { directory: @directory.plain(), changes: @layout.changes }
}

pub fn FileSystem.new(capacity: Capacity, seed: u64) -> FileSystem {
  claim result.plain() == PlainSystem {} and result.layout.capacity == capacity

  FileSystem { seed, directory: Directory.new(), layout: Layout.new(capacity) }
}

// Makes an empty file, with the next number.
pub inline fn FileSystem.create(edit self) -> Slot {
  claim @plain() == (old self).plain().after_call(:create)

  slot = @directory.add(@directory.newest + 1, @age)
  @layout.make_slots(@directory.ids.size)
  slot
}

// There has to be room.
pub inline fn FileSystem.append(edit self, slot: Slot, bytes: Size) {
  claim slot < old @directory.ids.size and bytes / block_bytes <= max_blocks
  claim @plain() == (old self).plain().after_call(:append((old @directory.ids)[slot], bytes))

  @layout.grow(slot, @directory.lengthen(slot, bytes))
}

// The same as an append of `blocks * block_bytes`, which leaves the last block as full as it was.
pub inline fn FileSystem.append_blocks(edit self, slot: Slot, blocks: Size) {
  require @directory.ids[slot] != 0
  claim blocks <= max_blocks
  claim @plain()
    == (old self).plain().after_call(:append((old @directory.ids)[slot], blocks * block_bytes))

  proof @directory.appending_whole_blocks(slot, blocks)
  @layout.grow(slot, blocks)
}

pub fn FileSystem.delete_all(edit self, slots: [Slot]) {
  spec ids = (old @directory).ids_in(slots)
  claim @plain() == (old self).plain().after_all(deletions(ids))

  for done, slot in slots {
    invariant every other, id in @directory.ids { id == 0 or (old @directory.ids).get(other) == id }
    invariant (old self).plain().after_all(deletions(ids[..done])) == PlainSystem {
      directory: @directory.plain(),
      changes: @layout.changes + clearings(slots[..done]),
    }

    @directory.remove(slot)
  }

  @layout.clear_all(slots)
}

// Says that the file will be deleted soon, which changes nothing.
pub inline fn FileSystem.prefetch(self, slot: Slot) {
  @directory.prefetch(slot)
  @layout.prefetch(slot)
}

// Lets an hour pass.
pub fn FileSystem.wait(edit self) { @age += 1 }

pub fn FileSystem.unmount(take self) -> Volume {
  // A fresh count of the volume's files gives the running totals that steered the aging.
  claim @layout.tally().is_count_of_volume(result)

  FileSystem { seed, age, directory, layout } = take self
  disk = Volume.of(seed, age, directory, layout)
  proof direct_count.counting_by_slots(disk.extents.stored, disk.files)
  disk
}

// The simulated file system. Its callers can look at the volume, but can change it only by create,
// append, delete and wait, and none of those names a block.
//
// A file is named by the slot that `create` returned, as by a handle, until it's deleted.
import ./directory { Directory }
import ./layout { Layout }
import ./volume { Capacity, Hour, Slot, Volume }

pub type FileSystem {
  seed: u64,
  pub readonly age: Hour = 0,
  pub readonly directory: Directory,
  pub readonly layout: Layout,
}

pub fn FileSystem.new(capacity: Capacity, seed: u64) -> FileSystem {
  FileSystem { seed, directory: Directory.new(), layout: Layout.new(capacity) }
}

// Makes an empty file, with the next number.
pub inline fn FileSystem.create(edit self) -> Slot {
  slot = @directory.add(@directory.newest + 1, @age)
  @layout.make_slots(@directory.ids.size)
  slot
}

// There has to be room.
pub inline fn FileSystem.append(edit self, slot: Slot, bytes: Size) {
  @layout.grow(slot, @directory.lengthen(slot, bytes))
}

// The same as an append of `blocks * block_bytes`, which leaves the last block as full as it was.
pub inline fn FileSystem.append_blocks(edit self, slot: Slot, blocks: Size) {
  require @directory.ids[slot] != 0

  @layout.grow(slot, blocks)
}

pub fn FileSystem.delete_all(edit self, slots: [Slot]) {
  for slot in slots { @directory.remove(slot) }
  @layout.clear_all(slots)
}

// Says that the file will be deleted soon, which changes nothing.
pub inline fn FileSystem.prefetch(self, slot: Slot) {
  @directory.prefetch(slot)
  @layout.prefetch(slot)
}

// Lets an hour pass.
pub fn FileSystem.wait(edit self) { @age += 1 }

pub fn FileSystem.unmount(take self) -> Volume {
  FileSystem { seed, age, directory, layout } = take self
  Volume.of(seed, age, directory, layout)
}

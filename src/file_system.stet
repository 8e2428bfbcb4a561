// The simulated file system. Its callers can look at the volume, but can change it only by a Call,
// and no Call names a block.
import ./directory { Directory }
import ./layout { Layout }
import ./volume { Capacity, FileId, Hour, Slot, Volume }

pub type Call =
  | create  // makes an empty file, with the next number
  | append(file: FileId, bytes: Size)
  | delete(file: FileId)
  | wait  // lets an hour pass

// A call that's refused changes nothing.
pub type Refusal = no_such_file | no_space

pub type FileSystem {
  seed: u64,
  pub readonly age: Hour = 0,
  pub readonly directory: Directory,
  pub readonly layout: Layout,
  pub readonly slots: Map<FileId, Slot> = Map(),
}

pub fn FileSystem.new(capacity: Capacity, seed: u64) -> FileSystem {
  FileSystem { seed, directory: Directory.new(), layout: Layout.new(capacity) }
}

pub fn FileSystem.unmount(take self) -> Volume {
  FileSystem { seed, age, directory, layout, .. } = take self
  capacity = layout.capacity
  extents = layout.into_extents()
  Volume { capacity, seed, age, files: directory.slots(), directory, extents }
}

pub fn FileSystem.apply(edit self, call: Call) {
  match call {
    :create => {
      slot = @directory.add(@directory.newest + 1, @age)
      @layout.make_slots(@directory.ids.size)
      @slots[@directory.newest] = slot
    }
    :append(id, bytes) => {
      slot = @slots.get(id) else fail Refusal.no_such_file
      if @directory.blocks_needed(slot, bytes) > @layout.free_blocks() { fail Refusal.no_space }
      @layout.grow(slot, @directory.lengthen(slot, bytes))
    }
    :delete(id) => {
      slot = @slots.swap_remove(id) else fail Refusal.no_such_file
      @directory.remove(slot)
      @layout.clear_all([slot])
    }
    :wait => @age += 1
  }
}

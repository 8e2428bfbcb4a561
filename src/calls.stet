// File calls as a history has them, with each file named by its number.
import ./file_system { FileSystem }
import ./volume { Capacity, FileId, Slot, Volume }

pub type Call =
  | create  // makes an empty file, with the next number
  | append(file: FileId, bytes: Size)
  | delete(file: FileId)
  | wait  // lets an hour pass

// A call that's refused changes nothing.
pub type Refusal = no_such_file | no_space

// Makes calls on a fresh file system, one at a time.
pub type Caller { pub readonly system: FileSystem, slots: Map<FileId, Slot> = Map() }
  claim every id, slot in @slots { id != 0 and @system.directory.ids.get(slot) == id }

pub fn Caller.new(capacity: Capacity, seed: u64) -> Caller {
  Caller { system: FileSystem.new(capacity, seed) }
}

pub fn Caller.newest_file(self) -> FileId { @system.directory.newest }
pub fn Caller.unmount(take self) -> Volume { (take @system).unmount() }

pub fn Caller.apply(edit self, call: Call) {
  spec before = (old @system).plain()
  claim @system.plain() == if succeeds { before.after_call(call) } else { before }
  claim @system.layout.capacity == old @system.layout.capacity

  match call {
    :create => {
      slot = @system.create()
      @slots[@newest_file()] = slot
    }
    :append(id, bytes) => {
      slot = @slots.get(id) else fail Refusal.no_such_file
      needed = @system.directory.blocks_needed(slot, bytes)
      if needed > @system.layout.free_blocks() { fail Refusal.no_space }
      @system.append(slot, bytes)
    }
    :delete(id) => {
      slot = @slots.swap_remove(id) else fail Refusal.no_such_file
      @system.delete_all([slot])
    }
    :wait => @system.wait()
  }
}

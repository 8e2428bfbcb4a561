// What a list of calls does to a fresh file system, for the claims. Aging and both kinds of replay
// are proved to do the same as this. None of it runs.
import ./calls { Call }
import ./direct_count { blocks_of }
import ./layout_spec { Change, laid_out }
import ./volume { FileId, Slot, Volume, block_bytes }

pub spec data PlainDirectory {
  newest: Int = 0,
  ids: List<Int> = [],     // each slot's file, or 0 if it has none
  unused: List<Int> = [],  // how many more bytes fit in each file's last block
  free_slots: List<Slot> = [],
}

// The changes are those that the layout has been asked for.
pub spec data PlainSystem {
  directory: PlainDirectory = PlainDirectory {},
  changes: List<Change> = [],
}

// Whether the volume has just the files that these calls leave, each with the blocks that they give
// it.
pub spec fn is_outcome(disk: Volume, calls: [Call]) -> Bool {
  layout = laid_out(disk.capacity, outcome(calls).changes)
  disk.directory.plain() == outcome(calls).directory
    and every slot: Slot { blocks_of(disk.extents.stored, slot) == layout.file(slot) }
}

pub spec fn outcome(calls: [Call]) -> PlainSystem { PlainSystem {}.after_all(calls) }

pub spec fn PlainSystem.after_all(self, calls: [Call]) -> PlainSystem {
  claim result.directory.newest == @directory.newest + calls.count(call => call is :create)

  call = calls.last() else return self
  @after_all(calls[..calls.size - 1]).after_call(call)
}

pub spec fn PlainSystem.after_call(self, call: Call) -> PlainSystem {
  match call {
    :create => PlainSystem { ..self, directory: @directory.with_file(@directory.newest + 1) }
    :append(id, bytes) => {
      slot = @directory.slot_of(id) else return self
      growth = Change.grow(slot, @directory.blocks_needed(slot, bytes))
      PlainSystem { directory: @directory.lengthened(slot, bytes), changes: @changes + [growth] }
    }
    :delete(id) => {
      slot = @directory.slot_of(id) else return self
      PlainSystem { directory: @directory.without(slot), changes: @changes + [Change.clear(slot)] }
    }
    :wait => self
  }
}

pub spec fn PlainDirectory.slot_of(self, id: Int) -> Slot? {
  if id == 0 { none } else { Slot.of(try @ids.find_where(found => found == id)) }
}

pub spec fn PlainDirectory.with_file(self, id: Int) -> PlainDirectory {
  slot = @free_slots.last()
    else return PlainDirectory { newest: id, ids: @ids + [id], unused: @unused + [0] }

  PlainDirectory {
    newest: id,
    ids: replaced(@ids, slot, id),
    unused: replaced(@unused, slot, 0),
    free_slots: @free_slots[..@free_slots.size - 1],
  }
}

pub spec fn PlainDirectory.without(self, slot: Slot) -> PlainDirectory {
  PlainDirectory { ..self, ids: replaced(@ids, slot, 0), free_slots: @free_slots + [slot] }
}

pub spec fn PlainDirectory.blocks_needed(self, slot: Slot, bytes: Int) -> Int {
  (bytes - (@unused.get(slot) else 0) + block_bytes - 1) / block_bytes
}

pub spec fn PlainDirectory.lengthened(self, slot: Slot, bytes: Int) -> PlainDirectory {
  room = (@unused.get(slot) else 0) + @blocks_needed(slot, bytes) * block_bytes
  PlainDirectory { ..self, unused: replaced(@unused, slot, room - bytes) }
}

spec fn replaced(numbers: [Int], slot: Slot, number: Int) -> [Int] {
  if slot < numbers.size { numbers.with_item_at(slot, number) } else { numbers }
}

pub spec fn deletions(ids: [FileId]) -> [Call] { ids.map(id => Call.delete(id)) }

pub proof fn calling_in_turn(system: PlainSystem, earlier: [Call], later: [Call]) {
  decreases later.size
  claim system.after_all(earlier + later) == system.after_all(earlier).after_all(later)

  if later.is_empty() {} else { calling_in_turn(system, earlier, later[..later.size - 1]) }
}

pub proof fn deleting_the_next(system: PlainSystem, ids: [FileId], done: Int) {
  require 0 <= done < ids.size
  claim system.after_all(deletions(ids[..done + 1]))
    == system.after_all(deletions(ids[..done])).after_call(:delete(ids[done]))
}

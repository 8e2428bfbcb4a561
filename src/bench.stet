// Plays a workload's calls on a volume and on its fresh twin.
import ./stopwatch { Stopwatch, Total, Transfer }
import ./twins { Twins }
import ./volume { FileId, Slot, Volume }
import ./workload { Call, FileName }

pub type NameError = missing(FileName) | in_use(Text)

data OwnFile { number: FileId, is_deleted: Bool = false }

// Both volumes go by the same names, so they always have the same files.
pub type Bench {
  twins: Twins,
  own_files: List<OwnFile>,  // the volume's, whose slots come first and are never used again
  created: Map<Text, Slot> = Map(),
  free_slots: List<Slot> = [],
  calls: Size = 0,
  watch: Stopwatch = Stopwatch.new(),
}
  // No name stands for one of the volume's files, or for the same file as another name.
  claim @own_files.size <= @twins.sizes.size
  claim every _, slot in @created { @own_files.size <= slot < @twins.sizes.size }
  claim every name, slot in @created {
    every other, same in @created { name == other or slot != same }
  }

  // A free slot is empty, has no name, and is listed once.
  claim every slot in @free_slots { slot >= @own_files.size and @twins.sizes.get(slot) == 0 }
  claim every slot in @free_slots {
    every _, named in @created { named != slot }
  }
  claim every at, slot in @free_slots {
    every before in 0..at { @free_slots[before] != slot }
  }

  // No block is lost with a deleted file.
  claim @own_files.size + @created.size + @free_slots.size == @twins.sizes.size
  claim every slot, own in @own_files { not own.is_deleted or @twins.sizes.get(slot) == 0 }

// `created` has the workload's surviving files.
pub data Outcome { calls: Size, totals: [Total; 2], twins: Twins, created: List<Slot> }

pub fn Bench.new(disk: Volume) -> Bench {
  own_files = disk.files.map(slot => OwnFile { number: disk.directory.ids[slot] })
  Bench { twins: Twins.of(disk), own_files }
}

pub fn Bench.apply(edit self, call: Call) {
  match call {
    :create(name) => @create(name)
    :append(file, bytes) => @append(file, bytes)
    :read(file, offset, length) => @read(file, offset, length)
    :delete(file) => @delete(file)
    :wait => @watch.end_transfer(@twins)
  }

  @calls += 1
}

pub fn Bench.finish(take self) -> Outcome {
  @watch.end_transfer(@twins)
  Outcome { calls: @calls, totals: @watch.totals, twins: take @twins, created: @created.values() }
}

fn Bench.create(edit self, name: Str) {
  if @created.has(name) { fail NameError.in_use(name) }
  @watch.end_transfer(@twins)
  @created[name] = @free_slots.pop() else @twins.add_slot()
}

fn Bench.append(edit self, file: FileName, bytes: Size) {
  slot = @slot_of(file)
  from = @twins.sizes[slot]
  @twins.append(slot, bytes)
  @watch.add(Transfer { direction: :write, slot, from, to: from + bytes }, @twins)
}

fn Bench.read(edit self, file: FileName, offset: Size, length: Size?) {
  slot = @slot_of(file)
  size = @twins.sizes[slot]
  to = min(offset + (length else size), size)
  @watch.add(Transfer { direction: :read, slot, from: min(offset, size), to }, @twins)
}

fn Bench.delete(edit self, file: FileName) {
  slot = @slot_of(file)
  @watch.forget(slot, @twins)
  @twins.clear(slot)
  match file {
    :own(_) => @own_files[slot].is_deleted = true
    :created(name) => {
      _ = @created.swap_remove(name)
      @free_slots.push(slot)
    }
  }
}

fn Bench.slot_of(self, file: FileName) -> Slot {
  claim if succeeds and file is :own(number) { @own_files.get(result)?.number == number }

  match file {
    :created(name) => @created.get(name) else fail NameError.missing(file)
    :own(number) => {
      at = @own_files.partition_point(own => own.number < number)
      own = @own_files.get(at) else fail NameError.missing(file)
      if own.number != number or own.is_deleted { fail NameError.missing(file) }
      Slot(at)
    }
  }
}

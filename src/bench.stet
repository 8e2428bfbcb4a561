// Plays a workload's calls on a volume and on its fresh twin.
import ./stopwatch { Stopwatch, Total, Transfer }
import ./twins { Twins }
import ./volume { FileId, Slot, Volume }
import ./workload { Call, FileName }

pub type NameError = missing(FileName) | in_use(Text)

data OwnFile { number: FileId, is_deleted: Bool = false }

// Both volumes go by the same names, so they always have the same files.
pub type Bench {
  twins: Twins,
  own_files: List<OwnFile>,  // the volume's, whose slots come first and are never used again
  created: Map<Text, Slot> = Map(),
  free_slots: List<Slot> = [],
  calls: Size = 0,
  watch: Stopwatch = Stopwatch.new(),
}

// `created` has the workload's surviving files.
pub data Outcome { calls: Size, totals: [Total; 2], twins: Twins, created: List<Slot> }

pub fn Bench.new(disk: Volume) -> Bench {
  own_files = disk.files.map(slot => OwnFile { number: disk.directory.ids[slot] })
  Bench { twins: Twins.of(disk), own_files }
}

pub fn Bench.apply(edit self, call: Call) {
  match call {
    :create(name) => @create(name)
    :append(file, bytes) => @append(@slot_of(file), bytes)
    :read(file, offset, length) => @read(@slot_of(file), offset, length)
    :delete(file) => @delete(file)
    :wait => @watch.end_transfer(@twins)
  }

  @calls += 1
}

pub fn Bench.finish(take self) -> Outcome {
  @watch.end_transfer(@twins)
  Outcome { calls: @calls, totals: @watch.totals, twins: take @twins, created: @created.values() }
}

fn Bench.create(edit self, name: Str) {
  if @created.has(name) { fail NameError.in_use(name) }
  @watch.end_transfer(@twins)
  @created[name] = @free_slots.pop() else @twins.add_slot()
}

fn Bench.append(edit self, slot: Slot, bytes: Size) {
  from = @twins.sizes[slot]
  @twins.append(slot, bytes)
  @watch.add(Transfer { direction: :write, slot, from, to: from + bytes }, @twins)
}

fn Bench.read(edit self, slot: Slot, offset: Size, length: Size?) {
  size = @twins.sizes[slot]
  to = min(offset + (length else size), size)
  @watch.add(Transfer { direction: :read, slot, from: min(offset, size), to }, @twins)
}

fn Bench.delete(edit self, file: FileName) {
  slot = @slot_of(file)
  @watch.forget(slot, @twins)
  @twins.clear(slot)
  match file {
    :own(_) => @own_files[slot].is_deleted = true
    :created(name) => {
      _ = @created.swap_remove(name)
      @free_slots.push(slot)
    }
  }
}

fn Bench.slot_of(self, file: FileName) -> Slot {
  match file {
    :created(name) => @created.get(name) else fail NameError.missing(file)
    :own(number) => {
      at = @own_files.partition_point(own => own.number < number)
      own = @own_files.get(at) else fail NameError.missing(file)
      if own.number != number or own.is_deleted { fail NameError.missing(file) }
      Slot(at)
    }
  }
}

// Replays a history on two cores.
//
// The directory doesn't depend on where any block lies. So one core reads the calls and keeps the
// directory, and tells the other, a batch at a time, which slots grow and which are cleared.
// `history.replay` is the plain way, and gives the same volume or the same failure.
import cores
import io
import ./directory { Directory }
import ./file_index { FileIndex }
import ./history { Mismatch }
import ./layout { Layout }
import ./number_file { Damage, Reader }
import ./volume { FileId, Hour, Slot, Volume }

data Growth { slot: Slot, blocks: u32 }

// Some files grow, and then some are cleared. These are where the round ends in the batch's lists.
data Round { growths: Size, cleared: Size }

type Batch {
  slots: Size = 0,
  rounds: List<Round> = [],
  growths: List<Growth> = [],
  cleared: List<Slot> = [],
  failure: Failure? = none,  // It waits its turn, since an earlier growth may find no room.
}

type Failure = unreadable(io.Error) | damaged(Damage) | refused

// Returns the volume and its fingerprint.
pub fn rebuild(path: Path, calls_per_batch: Size = 1 << 13) -> (Volume, u64) {
  require calls_per_batch > 0

  (reader, capacity, seed) = history.open(path)
  (layout, decoder) = cores.fold_stream(
    Decoder { reader },
    (edit source) => source.next_batch(calls_per_batch),
    :in_order,
    Layout.new(capacity),
    (take batch) => batch,
    (edit so_far, take batch) => lay_out(edit so_far, batch),
  )

  Decoder { reader: rest, age, directory, .. } = take decoder
  disk = Volume.of(seed, age, directory, layout)
  fingerprint = history.check_ending(rest, disk)
  (disk, fingerprint)
}

simd fn lay_out(edit layout: Layout, batch: Batch) {
  layout.make_slots(batch.slots)
  var done = Round { cleared: 0, growths: 0 }
  for round in batch.rounds {
    for growth in batch.growths[done.growths..round.growths] {
      if growth.blocks > layout.free_blocks() { fail Mismatch.refused_call }
      layout.grow(growth.slot, growth.blocks)
    }

    layout.clear_all(batch.cleared[done.cleared..round.cleared])
    done = round
  }

  failure = batch.failure else return
  match failure {
    :unreadable(error) => fail error
    :damaged(damage) => fail damage
    :refused => fail Mismatch.refused_call
  }
}

type Decoder {
  reader: Reader,
  age: Hour = 0,
  directory: Directory = Directory.new(),
  index: FileIndex = FileIndex.new(),
  // They're looked up together, so that their waits for memory overlap.
  deleted: List<FileId> = [],
  has_ended: Bool = false,
}

fn Decoder.next_batch(edit self, calls: Size) -> Batch? {
  if @has_ended { return none }

  var batch = Batch {}
  batch.growths.reserve(calls)
  @decode(calls, edit batch) catch failure {
    batch.failure = match failure {
      io.Error(error) => :unreadable(error)
      Damage(damage) => :damaged(damage)
      Mismatch(_) => :refused
    }
  }

  @end_round(edit batch) catch _ { batch.failure = :refused }
  if batch.failure is not none { @has_ended = true }
  batch.slots = @directory.ids.size
  batch
}

simd fn Decoder.decode(edit self, calls: Size, edit batch: Batch) {
  for _ in 0..calls {
    if history.read_short_append(edit @reader) is some((newer_files, blocks)) {
      id = FileId.of(@directory.newest - newer_files) else fail Damage.bad_number
      slot = @slot_of(id, edit batch)
      batch.growths.push(Growth { slot, blocks })
      continue
    }

    call = history.read_call(edit @reader, @directory.newest) else {
      @has_ended = true
      return
    }

    match call {
      :append(id, bytes) => {
        slot = @slot_of(id, edit batch)
        blocks = u32.of(@directory.lengthen(slot, bytes)) else fail Mismatch.refused_call
        batch.growths.push(Growth { slot, blocks })
      }
      :create => {
        if not @deleted.is_empty() { @end_round(edit batch) }
        slot = @directory.add(@directory.newest + 1, @age)
        @index.add(@directory.ids, slot)
      }
      :delete(id) => @deleted.push(id)
      :wait => @age += 1
    }
  }
}

inline fn Decoder.slot_of(edit self, id: FileId, edit batch: Batch) -> Slot {
  if not @deleted.is_empty() { @end_round(edit batch) }
  @index.find(@directory.ids, id) else fail Mismatch.refused_call
}

fn Decoder.end_round(edit self, edit batch: Batch) {
  @index.prefetch(@directory.ids, @deleted)
  for id in @deleted {
    slot = @index.remove(@directory.ids, id) else fail Mismatch.refused_call
    @directory.remove(slot)
    batch.cleared.push(slot)
  }

  @deleted.clear()
  batch.rounds.push(Round { growths: batch.growths.size, cleared: batch.cleared.size })
}

// Replays a history on two cores.
//
// The directory doesn't depend on where any block lies. So one core reads the calls and keeps the
// directory, and tells the other, a batch at a time, which slots grow and which are cleared.
// `history.replay` is the plain way, and gives the same volume or the same failure.
import cores
import io
import ./batches { Batch }
import ./call_coding { adding_a_call, leads_to, records, records_all }
import ./calls { Call }
import ./directory { Directory }
import ./file_index { FileIndex }
import ./history { Mismatch }
import ./layout { Layout }
import ./number_file { Damage, Reader }
import ./plain_layout { Change }
import ./plain_system { PlainSystem, deletions, outcome }
import ./volume { Capacity, FileId, Hour, Slot, Volume, block_bytes }

type Delivery {
  batch: Batch,
  slots: Size,
  failure: Failure?,  // It waits its turn, since an earlier growth may find no room.
}
  claim @failure is not none or @batch.is_closed()

type Failure = unreadable(io.Error) | damaged(Damage) | refused

// Returns the volume and its fingerprint.
pub fn rebuild(path: Path, calls_per_batch: Size = 1 << 13) -> (Volume, u64) {
  require calls_per_batch > 0
  claim if succeeds {
    any Reader.finish(reader) returned _ { leads_to(reader.payloads(), result.0) }
  }

  (reader, capacity, seed) = history.open(path)
  (layout, stream) = cores.fold_stream(
    Stream { decoder: Decoder { reader, capacity: proof_only(capacity) } },
    (edit source) => source.next(calls_per_batch),
    :in_order,
    Layout.new(capacity),
    (take delivery) => delivery,
    (edit so_far, take delivery) => lay_out(edit so_far, delivery),
  )

  prove stream.decoder.capacity == capacity and layout.capacity == capacity
  prove stream.has_failed or stream.decoder.has_ended
  prove not stream.has_failed
  prove layout.changes == stream.decoder.sent
  Decoder { reader: rest, age, directory, calls, .. } = take stream.decoder
  disk = Volume.of(seed, age, directory, layout)
  fingerprint = history.check_ending(rest, disk, calls)
  (disk, fingerprint)
}

fn lay_out(edit layout: Layout, delivery: Delivery) {
  claim if succeeds {
    delivery.failure is none and layout.changes == old layout.changes + delivery.batch.changes
  }

  claim layout.capacity == old layout.capacity

  layout.make_slots(delivery.slots)
  delivery.batch.lay_out(edit layout)
  failure = delivery.failure else return
  match failure {
    :unreadable(error) => fail error
    :damaged(damage) => fail damage
    :refused => fail Mismatch.refused_call
  }
}

type Stream { decoder: Decoder, has_failed: Bool = false }
  claim @has_failed or @decoder.deleted.is_empty() and @decoder.is_in_step([])

fn Stream.next(edit self, calls: Size) -> Delivery? {
  claim @decoder.capacity == old @decoder.capacity
  claim if result is some(delivery) {
    @decoder.sent == old @decoder.sent + delivery.batch.changes
      and @has_failed == (delivery.failure is not none)
  } else {
    @decoder.sent == old @decoder.sent
      and @has_failed == old @has_failed
      and (@has_failed or @decoder.has_ended)
  }

  if @has_failed or @decoder.has_ended { return none }

  var batch = Batch.with_room(calls), failure: Failure? = none
  @decoder.decode(calls, edit batch) catch caught {
    failure = match caught {
      io.Error(error) => :unreadable(error)
      Damage(damage) => :damaged(damage)
      Mismatch(_) => :refused
    }
  }

  @decoder.end_round(edit batch) catch _ { failure = :refused }
  @has_failed = failure is not none
  @decoder.sent = proof_only(@decoder.sent + batch.changes)
  Delivery { batch, slots: @decoder.directory.ids.size, failure }
}

type Decoder {
  reader: Reader,
  age: Hour = 0,
  directory: Directory = Directory.new(),
  index: FileIndex = FileIndex.new(),
  // They're looked up together, so that their waits for memory overlap.
  deleted: List<FileId> = [],
  has_ended: Bool = false,

  capacity: ProofOnly<Capacity>,
  calls: ProofOnly<List<Call>> = proof_only([]),   // all that it has read
  sent: ProofOnly<List<Change>> = proof_only([]),  // the earlier batches' changes
}

// The file system, once the current batch's changes and the waiting deletions are made.
spec fn Decoder.plain(self, changes: [Change]) -> PlainSystem {
  PlainSystem { directory: @directory.plain(), changes: @sent + changes }.after_all(
    deletions(@deleted)
  )
}

spec fn Decoder.is_in_step(self, changes: [Change]) -> Bool {
  @plain(changes) == outcome(@calls)
    and if @has_ended {
      records_all(@reader.numbers, @capacity, @calls)
    } else {
      records(@reader.numbers, @capacity, @calls)
    }
}

simd fn Decoder.decode(edit self, calls: Size, edit batch: Batch) {
  proved require not @has_ended and @is_in_step(batch.changes) and batch.can_grow()
  claim if succeeds { @is_in_step(batch.changes) }

  for _ in 0..calls {
    invariant not @has_ended and @is_in_step(batch.changes) and batch.can_grow()

    spec before = @reader.numbers
    if history.read_short_append(edit @reader) is some((newer_files, blocks)) {
      id = FileId.of(@directory.newest - newer_files) else fail Damage.bad_number
      spec append = Call.append(id, Int(blocks) * block_bytes)
      proof adding_a_call(before, @capacity, @calls, @reader.numbers[before.size..], append)
      @append_blocks(id, blocks, edit batch)
      @calls = proof_only(@calls + [append])
      continue
    }

    call = history.read_call(edit @reader, @directory.newest) else {
      @has_ended = true
      return
    }

    proof adding_a_call(before, @capacity, @calls, @reader.numbers[before.size..], call)
    @apply(call, edit batch)
    @calls = proof_only(@calls + [call])
  }
}

inline fn Decoder.append_blocks(edit self, id: FileId, blocks: u8, edit batch: Batch) {
  spec call = Call.append(id, Int(blocks) * block_bytes)
  proved require batch.can_grow()
  claim if succeeds {
    @plain(batch.changes) == (old self).plain(old batch.changes).after_call(call)
      and batch.can_grow()
  }

  slot = @slot_of(id, edit batch)
  proof @directory.appending_whole_blocks(slot, blocks)
  batch.grow(slot, blocks)
}

inline fn Decoder.apply(edit self, call: Call, edit batch: Batch) {
  proved require batch.can_grow()
  claim if succeeds {
    @plain(batch.changes) == (old self).plain(old batch.changes).after_call(call)
      and batch.can_grow()
  }

  match call {
    :append(id, bytes) => {
      slot = @slot_of(id, edit batch)
      blocks = u32.of(@directory.lengthen(slot, bytes)) else fail Mismatch.refused_call
      batch.grow(slot, blocks)
    }
    :create => {
      if not @deleted.is_empty() { @end_round(edit batch) }
      slot = @directory.add(@directory.newest + 1, @age)
      @index.add(@directory.ids, slot)
    }
    :delete(id) => @deleted.push(id)
    :wait => @age += 1
  }
}

inline fn Decoder.slot_of(edit self, id: FileId, edit batch: Batch) -> Slot {
  proved require batch.can_grow()
  claim if succeeds { @plain(batch.changes) == (old self).plain(old batch.changes) }
  claim if succeeds {
    @deleted.is_empty() and batch.can_grow() and @directory.plain().slot_of(id) == result
  }

  if not @deleted.is_empty() { @end_round(edit batch) }
  if id == 0 { fail Mismatch.refused_call }
  slot = @index.find(@directory.ids, id) else fail Mismatch.refused_call
  slot
}

fn Decoder.end_round(edit self, edit batch: Batch) {
  claim if succeeds { @plain(batch.changes) == (old self).plain(old batch.changes) }
  claim if succeeds { @deleted.is_empty() and batch.is_closed() }

  spec start = PlainSystem { directory: @directory.plain(), changes: @sent + batch.changes }
  @index.prefetch(@directory.ids, @deleted)
  for done, id in @deleted {
    invariant start.after_all(deletions(@deleted[..done]))
      == PlainSystem { directory: @directory.plain(), changes: @sent + batch.changes }

    slot = @index.remove(@directory.ids, id) else fail Mismatch.refused_call
    proof plain_system.deleting_the_next(start, @deleted, done)
    @directory.remove(slot)
    batch.clear(slot)
  }

  @deleted.clear()
  batch.end_round()
}

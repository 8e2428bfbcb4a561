// Replays a history on two cores.
//
// The directory doesn't depend on where any block lies. So one core reads the calls and keeps the
// directory, and tells the other, a batch at a time, which slots grow and which are cleared.
// `history.replay` is the plain way, and gives the same volume or the same failure.
import cores
import io
import ./batches { Batch }
import ./calls { Call }
import ./directory { Directory }
import ./file_index { FileIndex }
import ./file_system_spec { PlainSystem, deletions, outcome }
import ./history { Mismatch }
import ./history_spec { adding_a_call, leads_to, recorded_calls, records, records_all, waits_in }
import ./layout { Layout }
import ./layout_spec { Change }
import ./number_file { Damage, Reader }
import ./volume { Capacity, FileId, Hour, Slot, Volume, block_bytes }

type Delivery {
  batch: Batch,
  slots: Size,
  failure: Failure?,  // It waits its turn, since an earlier growth may find no room.
}
  claim @failure is not none or @batch.is_closed()

type Failure = unreadable(io.Error) | damaged(Damage) | refused

// The history ends before the hour that was asked for.
pub data TooYoung { age: Hour }

const usual_batch = 1 << 13

// Returns the volume and its fingerprint.
pub fn rebuild(path: Path, calls_per_batch: Size = usual_batch) -> (Volume, u64) {
  require calls_per_batch > 0
  claim if succeeds {
    any Reader.finish(reader) returned _ { leads_to(reader.payloads(), result.0) }
  }

  Rebuilder.open(path, calls_per_batch).finish()
}

// The same, for the volume as it stood at the end of this hour.
pub fn rebuild_at(path: Path, hour: Hour, calls_per_batch: Size = usual_batch) -> (Volume, u64) {
  require calls_per_batch > 0
  claim if succeeds {
    any Reader.finish(reader) returned _ {
      history_spec.passes_through(reader.payloads(), hour, result.0)
    }
  }

  // No hour that the history has is refused as too late, and the age that's given is the true one.
  claim if fails TooYoung { age } {
    any Reader.finish(reader) returned _ {
      waits_in(recorded_calls(reader.payloads())) == age < hour
    }
  }

  paused = Rebuilder.open(path, calls_per_batch).run_through(hour)
  if paused.stream.decoder.has_ended {
    (disk, fingerprint) = paused.finish()
    if disk.age < hour { fail TooYoung { age: disk.age } }
    return (disk, fingerprint)
  }

  disk = Volume.of(paused.seed, hour, paused.stream.decoder.directory, paused.layout)

  // Only the last layout has a recorded fingerprint, so it takes the later calls to check these.
  _ = paused.finish()
  fingerprint = disk.fingerprint()
  (disk, fingerprint)
}

// A replay, at a point where the layout has caught up with the directory.
type Rebuilder { stream: Stream, layout: Layout, seed: u64, calls_per_batch: Size }
  claim not @stream.has_failed
  claim @layout.changes == @stream.decoder.sent and @layout.capacity == @stream.decoder.capacity

fn Rebuilder.open(path: Path, calls_per_batch: Size) -> Rebuilder {
  claim if succeeds { result.stream.decoder.age == 0 }

  (reader, capacity, seed) = history.open(path)
  stream = Stream { decoder: Decoder { reader, capacity: proof_only(capacity) } }
  Rebuilder { stream, layout: Layout.new(capacity), seed, calls_per_batch }
}

// Stops just after the wait that ends this hour, or else at the history's end.
fn Rebuilder.run_through(take self, hour: Hour) -> Rebuilder {
  claim if succeeds {
    result.stream.decoder.has_ended or result.stream.decoder.age > hour
  }

  claim if succeeds { result.stream.decoder.continues(old @stream.decoder, hour) }

  Rebuilder { stream: unread, layout: start, seed, calls_per_batch } = take self
  (layout, stream) = cores.fold_stream(
    unread,
    (edit source) => source.next(calls_per_batch, hour),
    :in_order,
    start,
    (take delivery) => delivery,
    (edit so_far, take delivery) => lay_out(edit so_far, delivery),
  )

  prove not stream.has_failed
  Rebuilder { stream, layout, seed, calls_per_batch }
}

// Makes the rest of the calls, and fails unless they lead to the volume that was recorded.
fn Rebuilder.finish(take self) -> (Volume, u64) {
  spec so_far = (old @stream).decoder
  claim if succeeds {
    any Reader.finish(reader) returned _ {
      leads_to(reader.payloads(), result.0)
        and history_spec.keeps_past_hours(so_far.calls, recorded_calls(reader.payloads()))
        and result.0.age == waits_in(recorded_calls(reader.payloads()))
    }
  }

  claim if succeeds { result.0.capacity == so_far.capacity }
  claim if succeeds and so_far.has_ended { result.0.age == so_far.age }

  Rebuilder { stream, layout, seed, .. } = @run_through(Hour.largest())
  Decoder { reader: rest, age, directory, calls, .. } = take stream.decoder
  proof history_spec.adding_later_calls(so_far.calls, calls)
  disk = Volume.of(seed, age, directory, layout)
  fingerprint = history.check_ending(rest, disk, calls)
  (disk, fingerprint)
}

fn lay_out(edit layout: Layout, delivery: Delivery) {
  claim if succeeds {
    delivery.failure is none and layout.changes == old layout.changes + delivery.batch.changes
  }

  claim layout.capacity == old layout.capacity

  layout.make_slots(delivery.slots)
  delivery.batch.lay_out(edit layout)
  failure = delivery.failure else return
  match failure {
    :unreadable(error) => fail error
    :damaged(damage) => fail damage
    :refused => fail Mismatch.refused_call
  }
}

type Stream { decoder: Decoder, has_failed: Bool = false }
  claim @has_failed or @decoder.deleted.is_empty() and @decoder.is_in_step([])

fn Stream.next(edit self, calls: Size, last_hour: Hour) -> Delivery? {
  claim @decoder.capacity == old @decoder.capacity
  claim @has_failed or @decoder.continues(old @decoder, last_hour)
  claim if result is some(delivery) {
    @decoder.sent == old @decoder.sent + delivery.batch.changes
      and @has_failed == (delivery.failure is not none)
  } else {
    @decoder.sent == old @decoder.sent
      and @has_failed == old @has_failed
      and (@has_failed or @decoder.has_ended or @decoder.age > last_hour)
  }

  if @has_failed or @decoder.has_ended or @decoder.age > last_hour { return none }

  var batch = Batch.with_room(calls), failure: Failure? = none
  @decoder.decode(calls, last_hour, edit batch) catch caught {
    failure = match caught {
      io.Error(error) => :unreadable(error)
      Damage(damage) => :damaged(damage)
      Mismatch(_) => :refused
    }
  }

  @decoder.end_round(edit batch) catch _ { failure = :refused }
  @has_failed = failure is not none
  @decoder.sent = proof_only(@decoder.sent + batch.changes)
  Delivery { batch, slots: @decoder.directory.ids.size, failure }
}

type Decoder {
  reader: Reader,
  age: Hour = 0,
  directory: Directory = Directory.new(),
  index: FileIndex = FileIndex.new(),
  // They're looked up together, so that their waits for memory overlap.
  deleted: List<FileId> = [],
  has_ended: Bool = false,

  capacity: ProofOnly<Capacity>,
  calls: ProofOnly<List<Call>> = proof_only([]),   // all that it has read
  sent: ProofOnly<List<Change>> = proof_only([]),  // the earlier batches' changes
}

// The file system, once the current batch's changes and the waiting deletions are made.
spec fn Decoder.plain(self, changes: [Change]) -> PlainSystem {
  PlainSystem { directory: @directory.plain(), changes: @sent + changes }.after_all(
    deletions(@deleted)
  )
}

spec fn Decoder.is_in_step(self, changes: [Change]) -> Bool {
  @plain(changes) == outcome(@calls)
    and @age == waits_in(@calls)
    and if @has_ended {
      records_all(@reader.numbers, @capacity, @calls)
    } else {
      records(@reader.numbers, @capacity, @calls)
    }
}

// Whether it has read on from `before`, and not past the wait that ends this hour.
spec fn Decoder.continues(self, before: Decoder, hour: Hour) -> Bool {
  before.calls.is_prefix_of(@calls)
    and @capacity == before.capacity
    and (if before.has_ended { @has_ended and @age == before.age })
    and if before.is_within(hour) { @is_within(hour) }
}

spec fn Decoder.is_within(self, hour: Hour) -> Bool {
  @age <= hour or @age == hour + 1 and @calls.last() == Call.wait and not @has_ended
}

simd fn Decoder.decode(edit self, calls: Size, last_hour: Hour, edit batch: Batch) {
  proved require not @has_ended and @is_in_step(batch.changes) and batch.can_grow()
  proved require @age <= last_hour
  claim if succeeds {
    @is_in_step(batch.changes) and @continues(old self, last_hour)
  }

  for _ in 0..calls {
    invariant not @has_ended and @is_in_step(batch.changes) and batch.can_grow()
    invariant @age <= last_hour and (old @calls).is_prefix_of(@calls)

    spec before = @reader.numbers
    if history.read_short_append(edit @reader) is some((newer_files, blocks)) {
      id = FileId.of(@directory.newest - newer_files) else fail Damage.bad_number
      spec append = Call.append(id, Int(blocks) * block_bytes)
      proof adding_a_call(before, @capacity, @calls, @reader.numbers[before.size..], append)
      @append_blocks(id, blocks, edit batch)
      @calls = proof_only(@calls + [append])
      continue
    }

    call = history.read_call(edit @reader, @directory.newest) else {
      @has_ended = true
      return
    }

    proof adding_a_call(before, @capacity, @calls, @reader.numbers[before.size..], call)
    @apply(call, edit batch)
    @calls = proof_only(@calls + [call])
    if @age > last_hour { return }
  }
}

inline fn Decoder.append_blocks(edit self, id: FileId, blocks: u8, edit batch: Batch) {
  spec call = Call.append(id, Int(blocks) * block_bytes)
  proved require batch.can_grow()
  claim if succeeds {
    @plain(batch.changes) == (old self).plain(old batch.changes).after_call(call)
      and batch.can_grow()
  }

  slot = @slot_of(id, edit batch)
  proof @directory.appending_whole_blocks(slot, blocks)
  batch.grow(slot, blocks)
}

inline fn Decoder.apply(edit self, call: Call, edit batch: Batch) {
  proved require batch.can_grow()
  claim if succeeds {
    @plain(batch.changes) == (old self).plain(old batch.changes).after_call(call)
      and batch.can_grow()
  }

  claim if succeeds { @age == old @age + Int(call is :wait) }

  match call {
    :append(id, bytes) => {
      slot = @slot_of(id, edit batch)
      blocks = u32.of(@directory.lengthen(slot, bytes)) else fail Mismatch.refused_call
      batch.grow(slot, blocks)
    }
    :create => {
      if not @deleted.is_empty() { @end_round(edit batch) }
      slot = @directory.add(@directory.newest + 1, @age)
      @index.add(@directory.ids, slot)
    }
    :delete(id) => @deleted.push(id)
    :wait => @age += 1
  }
}

inline fn Decoder.slot_of(edit self, id: FileId, edit batch: Batch) -> Slot {
  proved require batch.can_grow()
  claim if succeeds { @plain(batch.changes) == (old self).plain(old batch.changes) }
  claim if succeeds {
    @deleted.is_empty() and batch.can_grow() and @directory.plain().slot_of(id) == result
  }

  if not @deleted.is_empty() { @end_round(edit batch) }
  if id == 0 { fail Mismatch.refused_call }
  slot = @index.find(@directory.ids, id) else fail Mismatch.refused_call
  slot
}

fn Decoder.end_round(edit self, edit batch: Batch) {
  claim if succeeds { @plain(batch.changes) == (old self).plain(old batch.changes) }
  claim if succeeds { @deleted.is_empty() and batch.is_closed() }

  spec start = PlainSystem { directory: @directory.plain(), changes: @sent + batch.changes }
  @index.prefetch(@directory.ids, @deleted)
  for done, id in @deleted {
    invariant start.after_all(deletions(@deleted[..done]))
      == PlainSystem { directory: @directory.plain(), changes: @sent + batch.changes }

    slot = @index.remove(@directory.ids, id) else fail Mismatch.refused_call
    proof file_system_spec.deleting_the_next(start, @deleted, done)
    @directory.remove(slot)
    batch.clear(slot)
  }

  @deleted.clear()
  batch.end_round()
}

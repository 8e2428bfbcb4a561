// Ages a fresh volume, an hour at a time. Each hour deletes the files whose lifetimes have ended,
// and creates as many as bring the fullness back to its goal.
//
// All of it is done by calls on a Recorder, which offers no other way to change the volume.
import random { Rng }
import ./bursts { Bursts }
import ./calendar { Calendar }
import ./gap
import ./history { Recorder }
import ./mix { Draw, Mix }
import ./roster { Roster }
import ./sampler { Sampler }
import ./target { Target }
import ./units { Span, million }
import ./volume { Capacity, Hour, Slot, Tally, Volume, block_bytes, blocks_for }
import ./writing

// The volume fills up over the first quarter of its life.
const filling_parts = 4

// A file is skipped only while more than this many hours of the span are left.
const final_hours = 24

// A file that's deleted early is the worst of this many that are picked at random.
const candidates = 8

const max_ring_hours = 1 << 16

pub data Plan { capacity: Capacity, mix: Mix, target: Target, span: Span, seed: u64 }

pub fn Plan.goal_blocks(self) -> Size {
  (@capacity * @target.fullness.millionths + million / 2) / million
}

fn Plan.goal_blocks_at(self, hour: Hour) -> Int {
  filling_hours = @span.hours.ceil_div(filling_parts)
  @goal_blocks().mul_div(min(hour, filling_hours), filling_hours, :floor) else never
}

// Whether the file wouldn't fit under the target fullness beside those that outlast the span.
fn Plan.is_hopeless(self, file: Draw, lasting_blocks: Size) -> Bool {
  // No hour has room for a hopeless file, even with all the other files gone. Any other file has
  // room by the last hour.
  claim if result {
    every hour: Hour {
      blocks_for(file.bytes) > @goal_blocks_at(hour) - lasting_blocks
    }
  } else {
    blocks_for(file.bytes) <= @goal_blocks_at(@span.hours) - lasting_blocks
  }

  lasting_blocks + blocks_for(file.bytes) > @goal_blocks()
}

// The most blocks that can be in use with the fullness within tolerance.
fn Plan.most_blocks(self) -> Size {
  @capacity * min(@target.fullness.millionths + @target.tolerance.millionths, million) / million
}

// Whether each of the mix's files would fit on an empty volume.
pub fn Plan.has_room_for_mix(self) -> Bool { blocks_for(@mix.largest_bytes()) <= @goal_blocks() }

// Empty files take no room, so nothing else would stop a mix of hardly any others.
pub fn Plan.needs_too_many_files(self) -> Bool {
  F64(@goal_blocks()) > F64(volume.max_files) * @mix.most_mean_blocks()
}

// What happened to the mix's files.
pub data Churn {
  created: Size = 0,
  blocks_written: Size = 0,
  expired: Size = 0,
  deleted_early: Size = 0,
  skipped: Size = 0,
}

pub data Aged { volume: Volume, fingerprint: u64, churn: Churn }

pub type Ager {
  plan: Plan,
  rng: Rng,
  recorder: Recorder,
  next: Draw,  // Unless it's hopeless it waits for room, as drawing again would favor small files.
  sampler: Sampler,
  bursts: Bursts,
  deaths: Calendar,
  lasting_blocks: Size = 0,  // of the files that outlast the span
  files: Roster = Roster.new(),
  churn: Churn = Churn {},
  patience: Patience? = none,  // none until the time is up
}

pub fn Ager.new(plan: Plan) -> Ager {
  require plan.has_room_for_mix()

  var rng = random.new(plan.seed)
  next = plan.mix.draw(edit rng)
  bursts = Bursts.new(plan.target.score)
  deaths = Calendar.new(min(1 << plan.span.hours.bit_width(), max_ring_hours))
  Ager {
    plan,
    rng,
    recorder: Recorder.new(plan.capacity, plan.seed),
    next,
    sampler: Sampler.new(plan.mix),
    bursts,
    deaths,
  }
}

// Ages the volume until about this much more of the history is ready, and replaces `piece` with
// that. Returns false, with nothing in `piece`, once it's time to call `finish`.
pub fn Ager.advance(edit self, bytes: Size, edit piece: List<u8>) -> Bool uses nothing {
  piece.clear()
  while piece.size < bytes and @step() { @recorder.drain(more => piece.extend(more)) }
  not piece.is_empty()
}

// Passes on the rest of the history. The result may miss the target, so callers judge it.
pub fn Ager.finish<E>(take self, write: fn([u8]) fails E) -> Aged uses nothing {
  claim if succeeds { was_recorded(result.volume) }

  (recorder, churn) = @into_results()
  (disk, fingerprint) = recorder.finish(write)
  Aged { volume: disk, fingerprint, churn }
}

// Whether the volume is just as a history's calls left it.
pub spec fn was_recorded(disk: Volume) -> Bool {
  any Recorder.finish(_, _) returned recorded { identical(recorded.0, disk) }
}

// Frees all the rest before the volume is put in order.
fn Ager.into_results(take self) -> (Recorder, Churn) { (take @recorder, @churn) }

// Returns false if there was nothing left to do.
fn Ager.step(edit self) -> Bool {
  if @now() < @plan.span.hours {
    @pass_hour()
  } else if @patience is some(patience) {
    if @plan.target.is_met(@tally(), @plan.capacity) or not patience.outlasts(@churn) {
      return false
    }

    @replace_a_file()
  } else {
    @top_up()
    @patience = @new_patience()
  }

  true
}

fn Ager.now(self) -> Hour { @recorder.system.age }
fn Ager.tally(self) -> Tally { @recorder.system.layout.tally() }
fn Ager.has_fullness(self) -> Bool { @plan.target.has_fullness(@tally(), @plan.capacity) }

fn Ager.pass_hour(edit self) {
  @recorder.wait()
  expired = @deaths.next_hour()
  @delete_all(expired)
  @churn.expired += expired.size
  @refill()
  if @plan.span.hours - @now() > final_hours and @plan.is_hopeless(@next, @lasting_blocks) {
    @next = @sampler.draw(edit @rng)
    @churn.skipped += 1
  }
}

fn Ager.delete_all(edit self, slots: [Slot]) {
  @files.remove_all(slots)
  @recorder.delete_all(slots)
}

fn Ager.refill(edit self) {
  var batch = List<Draw>(), room = @plan.goal_blocks_at(@now()) - @tally().blocks
  @next = @sampler.fill(@next, edit room, edit batch, edit @rng)
  @create(batch)
}

// When the time is up, files are replaced until both targets are met, or that seems hopeless. The
// clock has stopped, so `deaths` and `lasting_blocks` aren't read again.
fn Ager.replace_a_file(edit self) {
  victim = @pick_victim()
  @delete_all([victim])
  @churn.deleted_early += 1
  @refill()

  // Topping up favors small files, so it's done only when it has to be.
  if not @has_fullness() { @top_up() }
}

// The totals at which settling gives up.
data Patience { deleted_early: Size, blocks_written: Size }

// It's enough to replace the whole volume a few times, and a small one many times, as that's cheap.
fn Ager.new_patience(self) -> Patience {
  Patience {
    deleted_early: 2 * @files.slots.size + 500,
    blocks_written: @churn.blocks_written + 4 * @plan.capacity + (1 << 20),
  }
}

fn Patience.outlasts(self, churn: Churn) -> Bool {
  churn.deleted_early < @deleted_early and churn.blocks_written < @blocks_written
}

// Picks a file whose deletion does much to move the score toward its target. There's always one,
// since any file of the mix fits on an empty volume.
fn Ager.pick_victim(edit self) -> Slot {
  goal = @plan.target.score
  direction = if target.excess_breaks(@tally(), goal) > 0.0 { 1.0 } else { -1.0 }
  var victim = Slot(0), worst = -F64.infinity()
  for _ in 0..candidates {
    slot = @files.slots[@rng.below(@files.slots.size)]
    tally = volume.tally_of(@recorder.system.layout.extents_of(slot))
    harm = direction * target.excess_breaks(tally, goal) / F64(tally.blocks + 1)
    if harm > worst { (victim, worst) = (slot, harm) }
  }

  victim
}

// Fills the gap that's left when the time is up, from the part of the mix that fits it.
fn Ager.top_up(edit self) {
  batch = gap.fill(@plan.mix, @plan.goal_blocks() - @tally().blocks, edit @rng)
  @create(batch)

  // If even the smallest file overshoots the goal, it may still land within tolerance.
  if @has_fullness() { return }
  room = @plan.most_blocks() - @tally().blocks
  if @plan.mix.up_to(room * block_bytes) is some(fitting) { @create([fitting.draw(edit @rng)]) }
}

fn Ager.create(edit self, batch: [Draw]) {
  if batch.is_empty() { return }

  sizes = batch.map(draw => draw.bytes)
  files = writing.write_files(edit @recorder, sizes, edit @bursts, edit @rng)
  for at, draw in batch {
    death = @now() + draw.lifetime_hours
    if death <= @plan.span.hours {
      @deaths.add(files[at], death)
    } else {
      @lasting_blocks += blocks_for(draw.bytes)
    }

    @files.add(files[at])
    @churn.created += 1
    @churn.blocks_written += blocks_for(draw.bytes)
  }
}

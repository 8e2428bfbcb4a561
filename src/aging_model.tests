// Aging with no shortcuts, for the tests to compare the real one with. It draws one file at a time,
// works out every burst from the feedback rule, and makes each call by the file's number.
import random { Rng }
import ./aging { Churn, Plan }
import ./calls { Call, Caller }
import ./mix { Draw }
import ./target
import ./volume { FileId, Tally, block_bytes, blocks_for }

pub fn calls_for(plan: Plan) -> (List<Call>, Churn) {
  var rng = random.new(plan.seed)
  next = plan.mix.draw(edit rng)
  var ager = Ager { plan, rng, next, caller: Caller.new(plan.capacity, plan.seed) }
  for _ in 0..plan.span.hours { ager.pass_hour() }
  ager.settle()
  (ager.calls, ager.churn)
}

type Ager {
  plan: Plan,
  rng: Rng,
  next: Draw,
  caller: Caller,
  now: Int = 0,
  newest: FileId = 0,
  files: Map<FileId, Tally> = Map(),
  deaths: Map<Int, List<FileId>> = Map(),
  calls: List<Call> = [],
  churn: Churn = Churn {},
}

fn Ager.tally(self) -> Tally { @caller.system.layout.tally() }
fn Ager.has_fullness(self) -> Bool { @plan.target.has_fullness(@tally(), @plan.capacity) }

fn Tally.minus(self, other: Tally) -> Tally {
  Tally {
    blocks: @blocks - other.blocks,
    followers: @followers - other.followers,
    adjacent: @adjacent - other.adjacent,
  }
}

fn Ager.call(edit self, call: Call) {
  before = @tally()
  @caller.apply(call)
  @calls.push(call)
  match call {
    :wait => @now += 1
    :create => {
      @newest += 1
      @files[@newest] = Tally {}
    }
    :append(id, _) => {
      earlier = @files.get(id) else panic("the file system accepted the call")
      @files[id] = earlier.plus(@tally().minus(before))
    }
    :delete(id) => _ = @files.swap_remove(id)
  }
}

fn Ager.pass_hour(edit self) {
  @call(:wait)
  expired = @deaths.swap_remove(@now) else []
  for file in expired { @call(:delete(file)) }
  @churn.expired += expired.size
  @refill()
  if @now + 24 < @plan.span.hours and @is_next_hopeless() {
    @churn.skipped += 1
    @next = @plan.mix.draw(edit @rng)
  }
}

fn Ager.is_next_hopeless(self) -> Bool {
  var room = @plan.goal_blocks()
  for hour, files in @deaths {
    if hour > @plan.span.hours { room -= files.sum(file => @files[file].blocks) }
  }

  blocks_for(@next.bytes) > room
}

fn Ager.refill(edit self) {
  filling_hours = @plan.span.hours.ceil_div(4)
  goal = @plan.goal_blocks() * min(@now, filling_hours) / filling_hours
  var room = goal - @tally().blocks, batch = List<Draw>()
  while blocks_for(@next.bytes) <= room {
    room -= blocks_for(@next.bytes)
    batch.push(@next)
    @next = @plan.mix.draw(edit @rng)
  }

  @create(batch)
}

fn Ager.settle(edit self) {
  @top_up()
  most_deleted = 2 * @files.size + 500
  most_written = @churn.blocks_written + 4 * @plan.capacity + (1 << 20)
  while not @plan.target.is_met(@tally(), @plan.capacity) {
    if @churn.deleted_early >= most_deleted or @churn.blocks_written >= most_written { return }
    victim = @pick_victim()
    @call(:delete(victim))
    @churn.deleted_early += 1
    @refill()
    if not @has_fullness() { @top_up() }
  }
}

fn Ager.pick_victim(edit self) -> FileId {
  goal = @plan.target.score
  direction = if target.excess_breaks(@tally(), goal) > 0.0 { 1.0 } else { -1.0 }
  var victim = 0, worst = -F64.infinity()
  for _ in 0..8 {
    at = @rng.below(@files.size)
    tally = @files.value_at(at)
    harm = direction * target.excess_breaks(tally, goal) / F64(tally.blocks + 1)
    if harm > worst { (victim, worst) = (@files.key_at(at), harm) }
  }

  victim
}

fn Ager.top_up(edit self) {
  var room = @plan.goal_blocks() - @tally().blocks, batch = List<Draw>()
  while @plan.mix.up_to(room * block_bytes) is some(fitting) {
    draw = fitting.draw(edit @rng)
    room -= blocks_for(draw.bytes)
    batch.push(draw)
  }

  @create(batch)
  if @has_fullness() { return }

  most = min(@plan.target.fullness.millionths + @plan.target.tolerance.millionths, 1_000_000)
  room = @plan.capacity * most / 1_000_000 - @tally().blocks
  if @plan.mix.up_to(room * block_bytes) is some(fitting) { @create([fitting.draw(edit @rng)]) }
}

data OpenFile { id: FileId, bytes_left: Size }

fn Ager.create(edit self, batch: [Draw]) {
  var created = 0, open = Deque<OpenFile>()
  while created < batch.size or open.size > 1 {
    if created < batch.size and (open.size < 4 or batch[created].bytes == 0) {
      draw = batch[created]
      created += 1
      @call(:create)
      if draw.bytes > 0 {
        open.push_back(OpenFile { id: @newest, bytes_left: draw.bytes })
      }

      @deaths.get_or_insert(@now + draw.lifetime_hours, []).push(@newest)
      @churn.created += 1
      @churn.blocks_written += blocks_for(draw.bytes)
    } else {
      var file = open.pop_front() else panic("at least two files are open")
      _ = @write_burst(edit file)
      if file.bytes_left > 0 { open.push_back(file) }
    }
  }

  if open.size == 1 { @finish_alone(edit open[0]) }
}

fn Ager.finish_alone(edit self, edit file: OpenFile) {
  var burst = @write_burst(edit file)
  while file.bytes_left > 0 {
    var spare = @plan.capacity - @tally().blocks - blocks_for(file.bytes_left)
    if spare == 0 { return @call(:append(file.id, file.bytes_left)) }

    @call(:create)
    while file.bytes_left > 0 and spare > 0 {
      gap = min(burst, spare)
      @call(:append(@newest, gap * block_bytes))
      spare -= gap
      burst = @write_burst(edit file)
    }

    @call(:delete(@newest))
  }
}

fn Ager.write_burst(edit self, edit file: OpenFile) -> Size {
  if file.bytes_left == 0 { return 0 }

  mean = @mean_burst()
  blocks = (1.5 + 2.0 * (mean - 1.0) * @rng.float()).to_int_clamped(1, blocks_for(file.bytes_left))
  bytes = min(blocks * block_bytes, file.bytes_left)
  @call(:append(file.id, bytes))
  file.bytes_left -= bytes
  blocks
}

fn Ager.mean_burst(self) -> F64 {
  score = @plan.target.score
  if score.millionths == 1_000_000 { return F64(volume.max_blocks) }

  break_share = 1.0 - score.float()
  slack = max(0.001 * break_share * F64(@tally().followers), 2.0)
  max((1.0 + target.excess_breaks(@tally(), score) / slack) / break_share, 1.0)
}

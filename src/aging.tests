import io
import system { FakeDisk }
import ./aging_model
import ./calls { Call }
import ./helpers { target_of, unpacked }
import ./rebuilding

with Fs, Disk, FileInfo, FileControl = FakeDisk.new()

const office = "70 1K..16K 1h..2d\n28 16K..256K 1d..4w\n2 256K..1M 1d..1y"

fn plan_for(mix_text: Str, capacity: Int, goal: Target, hours: Int, seed: u64 = 1) -> Plan {
  Plan { capacity, mix: mix.parse(mix_text), target: goal, span: Span { hours }, seed }
}

// Leaves the history in the file "history".
fn run(plan: Plan) -> Aged {
  var contents = List<u8>(), ager = Ager.new(plan), ready = List<u8>()
  while ager.advance(1, edit ready) { contents.extend(ready) }
  aged = ager.finish(piece => contents.extend(piece))
  io.save("history", contents)
  aged
}

test "the fullness is reached, from nearly empty to completely full" {
  percent = each(5, 50, 90, 100)
  aged = run(plan_for(office, 10_000, target_of("{percent}%", "0.9", "0.01"), 500))
  expect helpers.count_blocks(aged.volume).blocks == 100 * percent
}

test "the score is reached, from scattered to nearly contiguous" {
  percent = each(0, 30, 75, 95)
  goal = target_of(each("20%", "85%"), "{percent}%", "0.01")
  counted = helpers.count_blocks(run(plan_for(office, 10_000, goal, 500)).volume)
  expect (100 * counted.adjacent - percent * counted.followers).abs() <= counted.followers
}

test "a low score is reached even if most files are empty" {
  goal = target_of("50%", "0", "0.01")
  aged = run(plan_for("9 0 1d\n1 8K..32K 1d", 2000, goal, 100))
  expect goal.has_score(helpers.count_blocks(aged.volume))
}

test "the last gap is filled even if the files that fit it are rare" {
  aged = run(plan_for("1e9 400K 1d\n1 4K 1d", 1000, target_of("55%", "1", "0"), 2))
  expect helpers.count_blocks(aged.volume).blocks == 550
}

test "the fullness overshoots if only that is within tolerance" {
  aged = run(plan_for("1 400K 1d", 1000, target_of("59%", "1", "0.01"), 50))
  expect helpers.count_blocks(aged.volume).blocks == 600
}

// At 97% full, too little is free to get all the way from 0.78 to 0.95.
test "fragmented files are deleted early if the score is still too low" {
  (fullness, gain, is_reached) = each(("93%", 0.02, true), ("97%", 0.1, false))
  plan = plan_for("1 1K..64K 1h..2w", 5000, target_of(fullness, "0.95", "0.005"), 2000)
  unsettled = run(Plan { ..plan, target: target_of(fullness, "0.95", "1") })
  settled = run(plan)
  expect unsettled.churn.deleted_early == 0 and settled.churn.deleted_early > 0

  before = helpers.count_blocks(unsettled.volume)
  after = helpers.count_blocks(settled.volume)
  expect not plan.target.has_score(before)
  expect target.score(after).float() > target.score(before).float() + gain
  expect plan.target.is_met(after, 5000) == is_reached
}

test "files are replaced until their sizes add up to the fullness" {
  aged = run(plan_for("1 300K..500K 1d", 1000, target_of("50%", "1", "0"), 2, each(1, 2, 3)))
  expect helpers.count_blocks(aged.volume).blocks == 500
}

test "settling gives up on a target that can't be met" {
  aged = run(plan_for("1 4K 1d", 100, target_of("50%", "0.5", "0.01"), 10))
  expect aged.churn.deleted_early == 600
}

test "settling gives up sooner if the files are huge" {
  aged = run(plan_for("1 1G 1d", 1 << 20, target_of("60%", "1", "0.01"), 1))
  expect aged.churn.deleted_early == 20
}

test "a file may have the longest lifetime that can be written" {
  aged = run(plan_for("1 4K 8225752744055.7y", 100, target_of("50%", "1", "0"), 72))
  expect aged.churn == Churn { created: 50, blocks_written: 50, skipped: 30 }
}

test "the largest volume may be filled with the smallest files, but has no slots for more" {
  full = target_of("100%", "1", "0")
  expect not plan_for("0.1 1 1d\n".repeat(each(1..12)), volume.max_blocks, full, 1)
    .needs_too_many_files()
  expect plan_for("1 1 1d\n0.001 0 1d", volume.max_blocks, full, 1).needs_too_many_files()
}

fn results_of(plan: Plan) -> (helpers.Unpacked, u64, Churn, List<u8>) {
  aged = run(plan)
  (unpacked(aged.volume), aged.fingerprint, aged.churn, io.read("history"))
}

test "the same seed gives the same volume, and another seed doesn't" {
  plan = plan_for(office, 2000, target_of("50%", "0.9", "0.01"), 100)
  expect results_of(plan) == results_of(plan)
  expect unpacked(run(plan).volume).files != unpacked(run(Plan { ..plan, seed: 2 }).volume).files
}

test "files keep to the mix's weights, sizes and lifetimes" {
  aged = run(plan_for("3 5000 5h\n1 100K 2d", 2000, target_of("70%", "0.8", "1"), 1000))
  var now = 0, live = Map<Int, volume.File>(), small = 0, large = 0
  _ = history.replay("history", (call, newest) => match call {
    :wait => now += 1
    :create => live[newest] = volume.File { created: now }
    :append(id, bytes) => if edit live.get(id) is some(file) { file.bytes += bytes }
    :delete(id) => {
      file = live.swap_remove(id) else panic("the replay accepted the call")
      if file.created == now { return }  // It was a temporary file.
      expect (file.bytes, now - file.created) is (5000, 5) | (102_400, 48)
      if file.bytes == 5000 { small += 1 } else { large += 1 }
    }
  })

  expect now == 1000 and small + large == aged.churn.expired
  expect large > 700 and 27 * large < 10 * small < 34 * large
  expect aged.churn.created == aged.churn.expired + aged.volume.files.size
  expect unpacked(aged.volume).files.all((_, file) => file.bytes is 5000 | 102_400)
}

table Sample   | text: Str {
  varied       | "5 0..20K 1h..9h\n1 20K..100K 5h..1y"
  one_block    | "1 1..4K 2h"
  one_size     | "1 40K 3h"
  permanent    | "1 1K..60K 100y"
  mostly_empty | "9 0 4h\n1 30K 4h"
}

test "any plan's history replays to exactly the same volume" (
  sample: Sample,
  goal: Target,
  size: u8,
  hours: u8,
  seed: u64,
) {
  plan = plan_for(sample.text, 2 * Int(size) + 25, goal, Int(hours) % 30 + 1, seed)
  if not plan.has_room_for_mix() { return }
  aged = run(plan)
  expect unpacked(history.replay("history", (_, _) => {})) == unpacked(aged.volume)
  expect unpacked(rebuilding.rebuild("history").0) == unpacked(aged.volume)
  expect aged.volume.tally() == helpers.count_blocks(aged.volume)
}

fn expect_plain_calls(plan: Plan) {
  aged = run(plan)
  var calls = List<Call>()
  _ = history.replay("history", (call, _) => calls.push(call))
  expect (calls, aged.churn) == aging_model.calls_for(plan)
}

test "any plan makes the same calls as plain aging does" (
  sample: Sample,
  goal: Target,
  size: u8,
  hours: u8,
  seed: u64,
) {
  plan = plan_for(sample.text, 8 * Int(size) + 25, goal, Int(hours) % 30 + 1, seed)
  if plan.has_room_for_mix() { expect_plain_calls(plan) }
}

test "a larger volume gets the same calls as from plain aging" {
  (fullness, score) = each(("80%", "0.85"), ("95%", "0.99"), ("90%", "0.3"))
  expect_plain_calls(plan_for(office, 60_000, target_of(fullness, score, "0.01"), 200))
}

// Large and small files, some of which may outlast the span.
fn crowded_plan(classes: [(u8, u8, u8)], size: u8, hours: u8, seed: u64) -> Plan {
  var text = "1 4K 1h..9d\n"
  for (weight, blocks, lifetime) in classes.first_items(4) {
    text += "{weight % 9 + 1} 1..{4 * (blocks % 20 + 1)}K {Int(lifetime) + 1}h\n"
  }

  plan_for(text, 40 + size % 64, target_of("50%", "0.9", "1"), 25 + hours % 128, seed)
}

// A file that's first in line all through an hour holds up the others.
test "before the last day, the churn waits only for a file that gets room in the end" (
  classes: List<(u8, u8, u8)>,
  size: u8,
  hours: u8,
  seed: u64,
) {
  plan = crowded_plan(classes, size, hours, seed)
  var ager = Ager.new(plan), waiting_since: Hour? = none
  for hour in 1..=plan.span.hours {
    (created, random_number) = (ager.churn.created, ager.peek())
    ager.pass_hour()
    if ager.churn.created > created {
      waiting_since = none
    } else if ager.peek() != random_number {
      expect waiting_since is none  // Another file was drawn in its place.
    } else if plan.span.hours - hour > 24 {
      waiting_since = waiting_since else hour
    }
  }

  expect waiting_since is none
}

// The next random number, which changes whenever a file is drawn.
fn Ager.peek(self) -> u64 {
  var rng = copy @rng
  rng.next()
}

// The room that the last hour would have, if nothing more were created.
fn Ager.room_in_the_end(take self) -> Int {
  for _ in @now()..@plan.span.hours {
    expired = @deaths.next_hour()
    @delete_all(expired)
  }

  @plan.goal_blocks() - @tally().blocks
}

test "a file is skipped only if waiting to the end would have brought it no room" (
  classes: List<(u8, u8, u8)>,
  size: u8,
  hours: u8,
  seed: u64,
) {
  plan = crowded_plan(classes, size, hours, seed)
  var ager = Ager.new(plan)
  for _ in 0..plan.span.hours {
    var patient = copy ager
    ager.pass_hour()
    if ager.churn.skipped == patient.churn.skipped { continue }

    // This is the same hour, with no skipping.
    patient.recorder.wait()
    expired = patient.deaths.next_hour()
    patient.delete_all(expired)
    patient.refill()
    expect ager.churn.skipped == patient.churn.skipped + 1 and ager.tally() == patient.tally()
    expect blocks_for(patient.next.bytes) > patient.room_in_the_end()
  }
}

test "a crowded volume gets the same calls as from plain aging" (
  classes: List<(u8, u8, u8)>,
  size: u8,
  hours: u8,
  seed: u64,
) {
  expect_plain_calls(crowded_plan(classes, size, hours, seed))
}

// The goal is 50.5 blocks, which is rounded up. Each file has to wait for the one before it.
test "a file that will just fit waits, even until the last hour" {
  aged = run(plan_for("1 204K 75h", 101, target_of("50%", "1", "0.01"), 100))
  expect aged.churn == Churn { created: 2, blocks_written: 102, expired: 1 }
}

// Says what a volume is like, and whether aging succeeded. The figures and the verdict come from a
// fresh count of the volume, and never from the running totals that steered the aging.
must only panic explicitly

import printf
import ./aging { Aged }
import ./direct_count
import ./target { Ratio, Target }
import ./timing { AgedAndFresh, Drive }
import ./units
import ./volume { Capacity, Tally, Volume, block_bytes }

pub data Report { text: Text, is_success: Bool }

pub fn judge(aged: Aged, goal: Target) -> Report {
  claim result.is_success == goal.allows(
    direct_count.used(aged.volume),
    aged.volume.capacity,
    direct_count.adjacent(aged.volume),
    direct_count.followers(aged.volume),
  )

  // Nobody who asked for wear is told that an empty or an unfragmented volume has it.
  claim if result.is_success and goal.fullness.millionths > goal.tolerance.millionths {
    direct_count.used(aged.volume) > 0
  }

  claim if result.is_success and goal.score.millionths + goal.tolerance.millionths < 1_000_000 {
    direct_count.adjacent(aged.volume) < direct_count.followers(aged.volume)
  }

  // Any warning is about this volume, and comes just before the result.
  claim any warning_row(disk, _) returned warning {
    identical(disk, aged.volume)
      and result.text.ends_with(
        warning + row("result", if result.is_success { "success" } else { "FAILED" })
      )
  }

  // The text says the same as the exit code.
  claim result.text.ends_with(if result.is_success { "success\n" } else { "FAILED\n" })

  disk = aged.volume
  tally = disk.tally()
  is_success = goal.is_met(tally, disk.capacity)
  fullness_verdict = met_text(goal.has_fullness(tally, disk.capacity))
  score_verdict = met_text(goal.has_score(tally))

  var text = figures(disk, tally, aged.fingerprint)
  text += row("churn", churn_text(aged))
  if aged.churn.skipped > 0 {
    text += row("skipped", "{aged.churn.skipped} (no room before the span's end)")
  }

  text += row("target", "fullness {goal.fullness} +/- {goal.tolerance}: {fullness_verdict}")
  text += row("target", "layout score {goal.score} +/- {goal.tolerance}: {score_verdict}")
  text += warning_row(disk, tally)
  text += row("result", if is_success { "success" } else { "FAILED" })
  Report { text, is_success }
}

pub fn describe(disk: Volume, fingerprint: u64) -> Text { figures(disk, disk.tally(), fingerprint) }

fn figures(disk: Volume, tally: Tally, fingerprint: u64) -> Text {
  proved require tally.is_count_of_volume(disk)

  score = ratio_text(target.score(tally))

  var text = row("volume", "{blocks_text(disk.capacity)}, aged {units.hours_text(disk.age)}")
  text += row("files", "{disk.files.size}")
  text += fullness_row(tally, disk.capacity)
  text += row(
    "layout score",
    "{score} ({tally.adjacent} of {tally.followers} blocks with a predecessor)",
  )
  timings = timing.time_volume(disk)
  for drive in Drive.all { text += row(drive.title, timing_text(timings[Int(drive)])) }

  text + row("fingerprint", fingerprint.hex(16))
}

pub fn fullness_row(tally: Tally, capacity: Capacity) -> Text {
  fullness = ratio_text(target.fullness(tally, capacity))
  row("fullness", "{fullness} ({tally.blocks} of {capacity} blocks)")
}

// Says so if the volume is mostly new, and is otherwise empty.
fn warning_row(disk: Volume, tally: Tally) -> Text {
  proved require tally.is_count_of_volume(disk)
  claim if direct_count.is_mostly_new(disk) {
    result == warning_of(
      direct_count.new_files(disk),
      disk.files.size,
      direct_count.new_blocks(disk),
      direct_count.used(disk),
    )
  } else {
    result == ""
  }

  new = disk.last_hour()
  if new.files <= disk.files.size / 10 and new.blocks <= tally.blocks / 10 { return "" }
  warning_of(new.files, disk.files.size, new.blocks, tally.blocks)
}

fn warning_of(new_files: Int, files: Int, new_blocks: Int, blocks: Int) -> Text {
  row(
    "warning",
    "made in the last hour: {new_files} of {files} files, {new_blocks} of {blocks} blocks",
  )
}

fn timing_text(total: AgedAndFresh) -> Text {
  if total.fresh == 0.0 { return "nothing to read" }
  times = "{total.aged.to_fixed(3)} s, against {total.fresh.to_fixed(3)} s fresh"
  "reads every file in {times} ({(total.aged / total.fresh).to_fixed(2)}x)"
}

fn churn_text(aged: Aged) -> Text {
  churn = aged.churn
  created = "{churn.created} files created ({blocks_text(churn.blocks_written)})"
  "{created}, {churn.expired} expired, {churn.deleted_early} deleted early"
}

const label_width = 14

pub fn row(label: Str, value: Str) -> Text { "{label.pad_end(label_width)}{value}\n" }

// What every report of `age` begins with.
pub fn beginning() -> Text { "volume".pad_end(label_width) }

fn met_text(is_met: Bool) -> Str {
  if is_met { "met" } else { "MISSED" }
}

pub fn ratio_text(ratio: Ratio) -> Text { ratio.float().to_fixed(6) }

const blocks_per_eib = (1 << 60) / block_bytes

// A long run can write more bytes than an Int holds.
fn blocks_text(blocks: Size) -> Text {
  if blocks < blocks_per_eib { return printf.format_size(blocks * block_bytes, :binary) }
  "{(F64(blocks) / F64(blocks_per_eib)).to_fixed(1)} EiB"
}

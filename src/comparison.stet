// Says how a workload went on an aged volume, against its fresh twin.
import ./bench { Outcome }
import ./bitmap { FreeRuns }
import ./direct_count { adjacent_in, followers_in }
import ./layout { Layout }
import ./report { fullness_row, ratio_text, row }
import ./stopwatch { Direction, Total }
import ./target
import ./timing { Drive }
import ./volume { Capacity, Slot, Tally }

pub fn describe(outcome: Outcome) -> Text {
  // The last four rows are worded from a direct count of each twin.
  claim any layout_rows(first, second, capacity) returned rows {
    first.is_count_of(outcome.twins.aged, outcome.created)
      and second.is_count_of(outcome.twins.fresh, outcome.created)
      and capacity == outcome.twins.aged.capacity
      and result.ends_with(rows)
  }

  [read, written] = outcome.totals
  var text =
    row("workload", "{outcome.calls} calls, {read.bytes} bytes read, {written.bytes} bytes written")
  for drive in Drive.all {
    text += row(drive.title, timing_text(drive, :read, read))
    text += row(drive.title, timing_text(drive, :write, written))
  }

  aged = count(outcome.twins.aged, outcome.created)
  fresh = count(outcome.twins.fresh, outcome.created)
  text + layout_rows(aged, fresh, outcome.twins.aged.capacity)
}

data Counts { all: Tally, created: Tally, free: FreeRuns }

spec fn Counts.is_count_of(self, layout: Layout, created: [Slot]) -> Bool {
  @all.is_count_of_all(layout.allocator.files.extents.stored)
    and @created.followers == created.sum(slot => followers_in(layout.file(slot)))
    and @created.adjacent == created.sum(slot => adjacent_in(layout.file(slot)))
    and @free.is_count_of(layout.allocator.blocks())
}

fn count(layout: Layout, created: [Slot]) -> Counts {
  claim result.is_count_of(layout, created)

  Counts {
    all: layout.tally(),
    created: volume.tally_files(layout.allocator.files.extents, created),
    free: layout.allocator.free_runs(),
  }
}

fn layout_rows(aged: Counts, fresh: Counts, capacity: Capacity) -> Text {
  fullness_row(aged.all, capacity)
    + row("layout score", against(score_text(aged.all), score_text(fresh.all)))
    + row("created files", against(score_text(aged.created), score_text(fresh.created)))
    + row("free runs", against(runs_text(aged.free), runs_text(fresh.free)))
}

fn timing_text(drive: Drive, direction: Direction, total: Total) -> Text {
  if total.bytes == 0 { return "nothing to {direction.name}" }
  seconds = total.timings[Int(drive)]
  times = against(ms_text(seconds.aged), ms_text(seconds.fresh))
  "{direction.name}s in {times} ({(seconds.aged / seconds.fresh).to_fixed(2)}x)"
}

fn against(aged: Str, fresh: Str) -> Text { "{aged}, against {fresh} fresh" }

fn ms_text(seconds: F64) -> Text { "{(seconds * 1e3).to_fixed(3)} ms" }

fn score_text(tally: Tally) -> Text {
  "{ratio_text(target.score(tally))} ({tally.adjacent} of {tally.followers})"
}

fn runs_text(free: FreeRuns) -> Text { "{free.count} (longest {free.longest})" }

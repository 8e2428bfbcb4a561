// Joins a workload's reads and appends into transfers, and adds up their times on both twins.
import ./layout { Layout }
import ./read_cache { ReadCache }
import ./timing { AgedAndFresh, ByDrive }
import ./twins { Twins }
import ./volume { Slot, block_bytes, blocks_for }

pub type Direction = read | write

// The bytes in `from..to` of one file.
pub data Transfer { direction: Direction, slot: Slot, from: Size, to: Size } where from <= to

// A million reads of the largest file have more bytes than an Int holds.
pub data Total { bytes: i128 = 0, timings: ByDrive<AgedAndFresh> = [AgedAndFresh {}; 2] }

pub type Stopwatch {
  pub readonly totals: [Total; 2] = [Total {}; 2],  // in the order of `Direction.all`
  open: Transfer? = none,  // not yet in the totals, as the next call may continue it
  aged_reads: ReadCache = ReadCache.new(),
  fresh_reads: ReadCache = ReadCache.new(),
}

pub fn Stopwatch.new() -> Stopwatch { Stopwatch {} }

// Adds a read or an append that has just been made.
pub fn Stopwatch.add(edit self, piece: Transfer, twins: Twins) {
  // A piece that continues a transfer only moves its end. The cuts can still change a write's
  // time, since each append has been given its blocks separately.
  claim if old @open is some(earlier)
      and (piece.direction, piece.slot, piece.from)
        == (earlier.direction, earlier.slot, earlier.to) {
    identical(self, Stopwatch { ..old self, open: Transfer { ..earlier, to: piece.to } })
  } else {
    @open == piece
  }

  if edit @open is some(open) and piece.continues(open) {
    open.to = piece.to
    return
  }

  @end_transfer(twins)
  @open = piece
}

fn Transfer.continues(self, earlier: Transfer) -> Bool {
  @direction == earlier.direction and @slot == earlier.slot and @from == earlier.to
}

pub fn Stopwatch.end_transfer(edit self, twins: Twins) {
  transfer = @open.take() else return
  if transfer.from == transfer.to { return }

  blocks = blocks_for(twins.sizes[transfer.slot])
  aged = transfer.time(blocks, twins.aged, edit @aged_reads)
  fresh = transfer.time(blocks, twins.fresh, edit @fresh_reads)
  edit total = @totals[Int(transfer.direction)]
  total.bytes += transfer.to - transfer.from
  for drive, edit timing in total.timings {
    timing.aged += aged[drive]
    timing.fresh += fresh[drive]
  }
}

// This has to come before the file is deleted, while its blocks are still known.
pub fn Stopwatch.forget(edit self, slot: Slot, twins: Twins) {
  @end_transfer(twins)
  @aged_reads.forget(slot)
  @fresh_reads.forget(slot)
}

// `blocks` is how many the whole file has.
fn Transfer.time(self, blocks: Size, layout: Layout, edit reads: ReadCache) -> ByDrive<F64> {
  (from, to) = (@from / block_bytes, blocks_for(@to))
  match @direction {
    :write => timing.time_extents(layout.last_blocks(@slot, to - from), layout.capacity)
    :read => reads.time(layout, @slot, blocks, from, to)
  }
}

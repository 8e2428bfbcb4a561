// Changes to a layout, saved up to be made on another core.
import ./history { Mismatch }
import ./layout { Layout }
import ./layout_spec { Change, clearings }
import ./volume { Slot }

data Growth { slot: Slot, blocks: u32 }

// Some files grow, and then some are cleared. These are where the round ends in the batch's lists.
data Round {
  growths: Size = 0,
  cleared: Size = 0,
  changes: ProofOnly<List<Change>> = proof_only([]),
}

pub type Batch {
  rounds: List<Round> = [],
  growths: List<Growth> = [],
  cleared: List<Slot> = [],
  pub readonly changes: ProofOnly<List<Change>> = proof_only([]),  // in the order that they came
}
  claim every at, round in @rounds { @follows(@round_before(at), round) }
  claim @follows(@round_before(@rounds.size), @open_round())

spec fn Batch.round_before(self, at: Int) -> Round { @rounds.get(at - 1) else Round {} }

spec fn Batch.open_round(self) -> Round {
  Round { growths: @growths.size, cleared: @cleared.size, changes: @changes }
}

spec fn Batch.follows(self, done: Round, round: Round) -> Bool {
  done.growths <= round.growths <= @growths.size
    and done.cleared <= round.cleared <= @cleared.size
    and round.changes
      == done.changes
        + growings(@growths[done.growths..round.growths])
        + clearings(@cleared[done.cleared..round.cleared])
}

spec fn growings(growths: [Growth]) -> [Change] {
  growths.map(growth => Change.grow(growth.slot, growth.blocks))
}

pub spec fn Batch.can_grow(self) -> Bool { @round_before(@rounds.size).cleared == @cleared.size }
pub spec fn Batch.is_closed(self) -> Bool { @round_before(@rounds.size) == @open_round() }

pub fn Batch.with_room(growths: Size) -> Batch {
  claim result.changes.is_empty() and result.is_closed()

  var batch = Batch {}
  batch.growths.reserve(growths)
  batch
}

pub inline fn Batch.grow(edit self, slot: Slot, blocks: u32) {
  proved require @can_grow()
  claim @changes == old @changes + [Change.grow(slot, blocks)] and @can_grow()

  @growths.push(Growth { slot, blocks })
  @changes = proof_only(@changes + [Change.grow(slot, blocks)])
}

pub inline fn Batch.clear(edit self, slot: Slot) {
  claim @changes == old @changes + [Change.clear(slot)]

  @cleared.push(slot)
  @changes = proof_only(@changes + [Change.clear(slot)])
}

pub inline fn Batch.end_round(edit self) {
  claim @changes == old @changes and @is_closed()

  @rounds.push(Round { growths: @growths.size, cleared: @cleared.size, changes: @changes })
}

pub simd fn Batch.lay_out(self, edit layout: Layout) {
  claim if succeeds and @is_closed() { layout.changes == old layout.changes + @changes }
  claim layout.capacity == old layout.capacity

  var done = Round {}
  for at, round in @rounds {
    invariant done == @round_before(at) and layout.changes == old layout.changes + done.changes

    growths = @growths[done.growths..round.growths]
    for grown, growth in growths {
      invariant layout.changes == old layout.changes + done.changes + growings(growths[..grown])

      if growth.blocks > layout.free_blocks() { fail Mismatch.refused_call }
      layout.grow(growth.slot, growth.blocks)
    }

    layout.clear_all(@cleared[done.cleared..round.cleared])
    done = round
  }
}

// Draws the lengths of bursts, by feedback from the volume's score.
//
// The feedback rule divides twice, and each burst would wait for that and for the burst before it.
// But the rule's answer changes slowly. So it's bounded for all the tallies near the current one,
// and only worked out exactly for a draw that the bounds don't decide.
import random { Rng }
import ./units { Share, million }
import ./volume { Tally }
import ./target

// Bursts double in length when the volume has this share of breaks too many, and shrink to one
// block when it has that share too few.
const slack_share = 0.001
const min_slack_breaks = 2.0

// The bounds are renewed when the excess moves by more than this many breaks, or the followers grow
// by one part in this many.
const excess_margin = 6
const followers_margin = 1024

// The bounds are fixed-point numbers of blocks. Up to `max_bounded`, a float is far more precise.
const fraction_bits = 24
const one: u64 = 1 << fraction_bits
const max_bounded = 1e6

pub type Bursts {
  score: Share,

  // The bounds hold in these ranges. The excess is exact here, in millionths of a break.
  least_excess: Int = 1,
  most_excess: Int = 0,
  least_followers: Size = 0,
  most_followers: Size = 0,

  least_spread: u64 = 0,
  doubt: u64 = 0,  // how much longer a burst may be than `least_spread` makes it
}

pub fn Bursts.new(score: Share) -> Bursts { Bursts { score } }

// Returns the blocks in the next burst. If that's `enough` or more, it may return any such number.
pub inline fn Bursts.draw(edit self, tally: Tally, enough: Size, edit rng: Rng) -> Size {
  if not (@least_excess <= @exact_excess(tally) <= @most_excess
      and @least_followers <= tally.followers <= @most_followers) {
    @renew(tally)
  }

  bits = rng.next()
  least = bits.mul_high(@least_spread) + (one + one / 2 - 1)
  blocks = Int(least >> fraction_bits)
  if least % one + @doubt < one or blocks >= enough { return blocks }
  exact_burst(tally, @score, F64(bits >> 11) / F64(1 << 53))
}

inline fn Bursts.exact_excess(self, tally: Tally) -> Int {
  @score.millionths * tally.followers - million * tally.adjacent
}

// The rule rises with the excess, and goes one way with the followers, even as it's rounded. So
// it's least and greatest at corners.
fn Bursts.renew(edit self, tally: Tally) {
  @least_excess = @exact_excess(tally) - excess_margin * million
  @most_excess = @exact_excess(tally) + excess_margin * million
  @least_followers = tally.followers
  @most_followers = tally.followers + tally.followers / followers_margin + 64

  // The rule's own excess is rounded, by far less than the 0.01 that's added for it.
  excess = target.excess_breaks(tally, @score)
  margin = F64(excess_margin) + 0.01
  (low, high) = (excess - margin, excess + margin)
  least = min(spread(low, @least_followers, @score), spread(low, @most_followers, @score))
  most = max(spread(high, @least_followers, @score), spread(high, @most_followers, @score))
  @least_spread = fixed_point(min(least, max_bounded))
  @doubt = if most > max_bounded { one } else { fixed_point(most) - @least_spread + 4 }
}

fn fixed_point(blocks: F64) -> u64 { u64((blocks * F64(one)).to_int() else panic("it's bounded")) }

// The length is drawn evenly from 1 to 2 * mean - 1, and rounded.
fn exact_burst(tally: Tally, score: Share, chance: F64) -> Size {
  width = spread(target.excess_breaks(tally, score), tally.followers, score)
  (1.5 + width * chance).to_int_clamped(1, volume.max_blocks)
}

fn spread(excess: F64, followers: Size, score: Share) -> F64 {
  2.0 * (mean_burst(excess, followers, score) - 1.0)
}

// The feedback rule. Bursts of n blocks give a score of 1 - 1/n, and the rest corrects for whatever
// else moves the score: deletions, small files, and free space that's already in pieces.
fn mean_burst(excess: F64, followers: Size, score: Share) -> F64 {
  if score.millionths == million { return F64(volume.max_blocks) }

  break_share = 1.0 - score.float()
  slack = max(slack_share * break_share * F64(followers), min_slack_breaks)
  max((1.0 + excess / slack) / break_share, 1.0)
}

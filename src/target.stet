// What a volume should be like, and whether it is. The comparisons are exact, so that no rounding
// can turn a miss into a success.
import ./units { Share, million }
import ./volume { Capacity, Tally }

pub data Target { fullness: Share, score: Share, tolerance: Share }

pub data Ratio { part: Size, whole: Size } where whole > 0

pub fn Ratio.float(self) -> F64 { F64(@part) / F64(@whole) }

pub fn fullness(tally: Tally, capacity: Capacity) -> Ratio {
  Ratio { part: tally.blocks, whole: capacity }
}

// If no block has a predecessor, then none is out of place, and the score is 1.
pub fn score(tally: Tally) -> Ratio {
  if tally.followers == 0 { return Ratio { part: 1, whole: 1 } }
  Ratio { part: tally.adjacent, whole: tally.followers }
}

// A break is a block that doesn't lie directly after its predecessor. This is how many more of them
// the tally has than it would at the goal's score. It's for steering, and isn't exact.
pub fn excess_breaks(tally: Tally, goal: Share) -> F64 {
  goal.float() * F64(tally.followers) - F64(tally.adjacent)
}

pub fn Target.has_fullness(self, tally: Tally, capacity: Capacity) -> Bool {
  @is_near(fullness(tally, capacity), @fullness)
}

pub fn Target.has_score(self, tally: Tally) -> Bool { @is_near(score(tally), @score) }

pub fn Target.is_met(self, tally: Tally, capacity: Capacity) -> Bool {
  claim result == @allows(tally.blocks, capacity, tally.adjacent, tally.followers)

  @has_fullness(tally, capacity) and @has_score(tally)
}

fn Target.is_near(self, actual: Ratio, goal: Share) -> Bool {
  distance = (actual.part * million - goal.millionths * actual.whole).abs()
  distance <= @tolerance.millionths * actual.whole
}

// Whether both `used / capacity` and `adjacent / followers` are within tolerance.
pub spec fn Target.allows(self, used: Int, capacity: Int, adjacent: Int, followers: Int) -> Bool {
  is_within(used, capacity, @fullness, @tolerance)
    and if followers == 0 {
      is_within(1, 1, @score, @tolerance)
    } else {
      is_within(adjacent, followers, @score, @tolerance)
    }
}

spec fn is_within(part: Int, whole: Int, goal: Share, tolerance: Share) -> Bool {
  lowest = goal.millionths - tolerance.millionths
  highest = goal.millionths + tolerance.millionths
  lowest * whole <= part * 1_000_000 <= highest * whole
}

// Tells which class `Rng.weighted` would pick, by a search and not by a pass over the weights.
//
// That takes a random share of the weights' total, and subtracts each weight in turn. It rounds
// differently from the running totals here, so a share very near a class's edge is in doubt.
pub type Odds {
  totals: List<F64>,
  rounding: F64,  // the most that each weight adds to the doubt, as a share of the total so far
}

pub fn Odds.new(weights: [F64]) -> Odds {
  var total = 0.0, totals = List<F64>()
  totals.reserve(weights.size)
  for weight in weights {
    total += weight
    totals.push(total)
  }

  is_exact = total < F64(1 << 53) and weights.all(weight => weight == weight.floor())
  Odds { totals, rounding: if is_exact { 0.0 } else { F64.epsilon() } }
}

pub fn Odds.total(self) -> F64 { @totals[@totals.size - 1] }

// The class that's picked when `Rng.float` would give `share`, unless it's in doubt. It's still
// picked if the weights shrink by up to `slack` in all.
pub fn Odds.sure_class(self, share: F64, slack: F64 = 0.0) -> u32? {
  point = share * @total()
  class = @totals.partition_point(total => total <= point)
  end = try @totals.get(class)
  start = if class == 0 { 0.0 } else { @totals[class - 1] }
  doubt = slack + @rounding * F64(class + 2) * end
  if point - start >= doubt and end - point > doubt { u32(class) } else { none }
}

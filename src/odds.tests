import random { Rng }

// Equal weights all round the same way, so their errors add up the most.
fn any_weights(edit rng: Rng) -> List<F64> {
  unit = [1.0, 0.1, 1e12, 3e15, 1e-150, 1e-310, 5e-324, 1e290][rng.below(8)]
  spread = 1 << rng.below(6)
  List.filled_by(rng.between(1, 1 << rng.below(12)), _ => unit * F64(rng.between(1, spread)))
}

test "a sure class is the one that's picked, however near the share is to its edge" (seed: u32) {
  var rng = random.new(seed)
  for _ in 0..50 {
    var weights = any_weights(edit rng)
    nudge = F64(rng.between(-1, 1) * (1 << rng.below(14))) * F64.epsilon()
    var twin = copy rng
    share = rng.float()

    // The last class starts just about where the share falls.
    weights.push(weights.sum() * (1.0 + nudge) / share - weights.sum())
    if weights[0] >= 1.0 {
      weights[weights.size - 1] = weights[weights.size - 1].round()
    }

    if Odds.new(weights).sure_class(share) is some(class) { expect twin.weighted(weights) == class }
  }
}

test "hardly any share is in doubt" (seed: u32) {
  var rng = random.new(seed)
  odds = Odds.new(any_weights(edit rng).map(weight => 1e6 * weight))
  expect List.filled_by(1000, _ => odds.sure_class(rng.float())).count(class => class is none) < 3
}

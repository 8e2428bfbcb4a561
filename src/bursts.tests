const three_quarters = Share { millionths: 750_000 }

fn burst_at(adjacent: Int) -> F64 {
  tally = Tally { blocks: million, followers: million, adjacent }
  mean_burst(target.excess_breaks(tally, three_quarters), million, three_quarters)
}

test "bursts grow when the score is too low, and shrink when it's too high" {
  expect burst_at(750_000) == 4.0
  expect burst_at(749_750) == 8.0
  expect burst_at(750_125) == 2.0
  expect burst_at(900_000) == 1.0
}

test "a draw is what the rule gives, however the tally drifts or jumps" (seed: u32) {
  var rng = random.new(seed)
  millionths = [0, 1, 700_000, 990_000, 999_999, million, rng.below(million)][rng.below(7)]
  score = Share { millionths }
  var bursts = Bursts.new(score), followers = rng.below(1 << rng.below(33))
  var adjacent = followers * millionths / million
  for _ in 0..2000 {
    step = if rng.chance(0.01) { 1 << rng.below(20) } else { 3 }
    followers = max(followers + rng.between(-step / 4, step), 0)
    adjacent = (adjacent + rng.between(-step / 4, step)).clamp(0, followers)
    tally = Tally { blocks: followers, followers, adjacent }
    enough = 1 << rng.below(32)

    var twin = copy rng
    expect min(bursts.draw(tally, enough, edit rng), enough)
      == min(exact_burst(tally, score, twin.float()), enough)
    expect rng.next() == twin.next()
  }
}

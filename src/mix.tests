test "a mix has a class on each line, and may have comments and blank lines" {
  mix = parse("# files\r\n\r\n 3\t0..1K 1d  # small\r\n0.5 2M 1h..1w")
  expect mix.weights == [3.0, 0.5]
  expect mix.classes == [
    Class { bytes: Range { low: 0, high: 1024 }, hours: Range { low: 24, high: 24 } },
    Class { bytes: Range { low: 2 << 20, high: 2 << 20 }, hours: Range { low: 1, high: 168 } },
  ]
  expect mix.largest_bytes() == 2 << 20
}

test "a mistake is reported with its line" {
  mistakes: List<(Str, Problem)> = [
    ("1 4K", :bad_line),
    ("1 4 K 1d", :bad_line),
    ("0 4K 1d", :bad_weight),
    ("nan 4K 1d", :bad_weight),
    ("1.7e308 4K 1d", :bad_weight),
    ("1 4K.. 1d", :bad_size),
    ("1 4K 0d..1d", :bad_lifetime),
    ("1 4K 1y..1d", :backward_range),
  ]
  for (line, problem) in mistakes {
    _ = parse("1e308 4K 1d\n{line}") catch invalid {
      expect invalid == InvalidMix { line: 2, problem }
      continue
    }

    panic("a bad line was accepted")
  }
}

test "a mix that could never fill a volume is refused" {
  expect parse(each("", "# nothing", "1 0 1d")) fails InvalidMix { line: none, problem: :no_data }
}

test "a draw is inside its range" (range: Range, seed: u32) {
  var rng = random.new(seed)
  expect range.low <= range.draw(edit rng) <= range.high
}

test "draws follow the weights, on a log scale, and reach both ends of a range" {
  mix = parse("3 1K..1M 1h..3h\n1 2M 1y")
  var rng = random.new(1), draws = List<Draw>()
  for _ in 0..8000 { draws.push(mix.draw(edit rng)) }

  expect 1850 < draws.count(draw => draw == Draw { bytes: 2 << 20, lifetime_hours: 8760 }) < 2150
  expect 2850 < draws.count(draw => draw.bytes < 32 << 10) < 3150
  expect Set.of(draws.map(draw => Int(draw.lifetime_hours))) == Set.of([1, 2, 3, 8760])
}

test "a part of a mix keeps the odds of the files that are left" {
  mix = parse("1 0 1h\n8 9..998 1d\n1 50 1w\n1 1M 1y")
  part = mix.up_to(98) else panic("two classes have such files")
  expect part.classes.map(class => (class.bytes.low, class.bytes.high)) == [(9, 98), (50, 50)]
  expect part.weights.map(weight => weight.to_fixed(6)) == ["4.000000", "1.000000"]
  expect mix.up_to(each(-4096, 0, 8)) is none
}

// The share of the mix's files that live no longer than this.
fn Mix.share_gone_after(self, hours: Int) -> F64 {
  var rng = random.new(1), gone = 0
  for _ in 0..4000 { gone += Int(@draw(edit rng).lifetime_hours <= hours) }
  F64(gone) / 4000.0
}

// An hour is 47% of the way from a second to a year, on a log scale.
test "a range that starts below an hour keeps its short lifetimes" {
  expect 0.47 < parse("1 4K 1s..1y").share_gone_after(1) < 0.53
}

test "a range is backward even if its ends are in the same hour" {
  expect parse("1 4K 50min..10min") fails InvalidMix { line: 1, problem: :backward_range }
}

// The class of old files shows that the range keeps its whole weight, and gets no more.
test "any range gives lifetimes under an hour their share of the log scale" (
  low: u16,
  high: u16,
  limit: u8,
) {
  (seconds, hours, within) = (Int(low) % 3600 + 1, Int(high) + 1, Int(limit) + 1)
  brief = (3600.0 / F64(seconds)).ln()
  share = if seconds == 3600 { 0.0 } else { brief / (brief + F64(hours).ln()) }
  others = parse("1 4K 1h..{hours}h").share_gone_after(within)
  found = parse("3 4K {seconds}s..{hours}h\n1 4K 9y").share_gone_after(within)
  expect (found - 0.75 * (share + (1.0 - share) * others)).abs() < 0.04
}

test "any two lifetimes make a range if they're in order, and only then" (
  minutes: u8,
  seconds: u16,
) {
  text = "1 4K {Int(minutes) + 1}min..{Int(seconds) + 1}s"
  if 60 * (Int(minutes) + 1) <= Int(seconds) + 1 {
    expect parse(text).share_gone_after(Int(minutes) / 60) == 0.0
    expect parse(text).share_gone_after(Int(seconds) / 3600 + 1) == 1.0
  } else {
    expect parse(text) fails InvalidMix { line: 1, problem: :backward_range }
  }
}

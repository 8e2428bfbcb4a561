import sim

test "a gap is filled exactly and by the weights, however many classes there are" {
  source = mix.parse("3 4K 1d\n1 12K 1d\n9 1G 1d\n".repeat(each(1, few_classes)))
  var rng = random.new(each(1, 2, 3))
  batch = fill(source, 6000, edit rng)
  expect batch.sum(draw => blocks_for(draw.bytes)) == 6000
  expect 950 < batch.count(draw => draw.bytes == 12 << 10) < 1050
}

// A histogram of small files, and a few classes that stop fitting, or fit less, as a gap narrows.
fn mix_for_gap(blocks: Int, unit: Str, edit rng: Rng) -> Mix {
  var text = ""
  lines = [1, 3, 40, 256, few_classes - 3][rng.below(5)]
  for line in 0..lines {
    low = 16_000 * line / lines
    text += "{rng.between(1, 9)}{unit} {low}..{low + rng.between(1, 64)} 1h..{line + 1}d\n"
  }

  for _ in 0..rng.below(4) {
    high = rng.between(1, (blocks * block_bytes) << rng.below(3))
    low = [0, high >> rng.below(12), high][rng.below(3)]
    text += "{["0.001", "1", "300"][rng.below(3)]}{unit} {low}..{high} 1y\n"
  }

  var shuffled = text.lines()
  rng.shuffle(edit shuffled)
  mix.parse(shuffled.join("\n"))
}

// A pass over the mix shows in the memory that it asks for.
test "any gap is filled with far fewer passes over the mix than it has blocks" (seed: u32) {
  var rng = random.new(seed), fitting: Mix? = none, batch = List<Draw>()
  blocks = 200_000
  source = mix_for_gap(blocks, ["", "e-300"][rng.below(2)], edit rng)
  one_pass = sim.bytes_allocated(() => fitting = source.up_to(blocks * block_bytes))
  in_all = sim.bytes_allocated(() => batch = fill(source, blocks, edit rng))
  expect fitting is not none and in_all < 100 * batch.size + blocks / 10 * one_pass
}

test "a gap has the files that would be drawn one at a time, from what fits by then" (seed: u32) {
  var rng = random.new(seed)
  blocks = rng.between(1, 1 << rng.between(4, 13))
  source = mix_for_gap(blocks, ["", "", "e-300", "e-319"][rng.below(4)], edit rng)
  var twin = copy rng, room = blocks, expected = List<Draw>()
  while source.up_to(room * block_bytes) is some(fitting) {
    draw = fitting.draw(edit twin)
    room -= blocks_for(draw.bytes)
    expected.push(draw)
  }

  expect fill(source, blocks, edit rng) == expected and rng.next() == twin.next()
}

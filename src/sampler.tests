test "a batch has the files that would be drawn one at a time" (seed: u32) {
  var rng = random.new(seed), text = ""
  unit = ["", "", "e-150", "e-323", "e300"][rng.below(5)]
  for _ in 0..rng.between(1, 12) {
    text += "{rng.between(1, 1 << rng.below(9))}{unit} {rng.below(9000)}..{9000 + rng.below(1 << rng.below(25))} 1h..{rng.between(1, 9999)}h\n"
  }

  source = mix.parse(text)
  var next = source.draw(edit rng), room = rng.between(-1, 1 << rng.below(15))
  var twin = copy rng, batch = List<Draw>(), expected = List<Draw>(), room_left = room
  waiting = Sampler.new(source).fill(next, edit room_left, edit batch, edit rng)
  while blocks_for(next.bytes) <= room {
    room -= blocks_for(next.bytes)
    expected.push(next)
    next = source.draw(edit twin)
  }

  expect batch == expected and room_left == room and waiting == next and rng.next() == twin.next()
  expect Sampler.new(source).draw(edit rng) == source.draw(edit twin) and rng.next() == twin.next()
}

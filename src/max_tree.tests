import random

test "searches agree with a plain list" (seed: u32) {
  var rng = random.new(seed)
  size = [1, 15, 16, 17, 255, 256, 700][rng.below(7)]
  var numbers = List.filled_by(size, _ => u32(rng.below(5)))
  var draft = Draft.zeros(size)
  for position, number in numbers { draft.set(position, number) }

  var tree = draft.build(), at = 0
  for _ in 0..50 {
    if rng.chance(0.5) { at = rng.below(size) }
    number = u32.max_value() >> rng.below(32)
    if number > numbers[at] { tree.raise(at, number) } else { tree.lower(at, number) }
    numbers[at] = number

    (from, least) = (rng.between(0, size), u32.max_value() >> rng.below(32))
    expect tree.find(from, least, _ => {}).map(found => found - from)
      == numbers[from..].find_where(found => found >= least)
    expect tree.get(at) == number and numbers.max() == tree.largest()
  }
}

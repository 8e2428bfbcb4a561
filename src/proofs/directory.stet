// Why counting bits puts each file in a place of its own, and leaves no place empty.
part of directory

// How many files have a lower number.
spec fn rank(ids: [FileId], number: Int) -> Int { ids.count(id => 0 < id < number) }

// Whether the word's bits say which of the 64 numbers from `first` on are in use.
spec fn shows(word: u64, ids: [FileId], first: Int) -> Bool {
  every bit in 0..64 {
    has_bit(word, bit) == any id in ids { id == first + bit }
  }
}

spec fn is_placed(ids: [FileId], slots: [Slot], slot: Int) -> Bool {
  ids.get(slot) is some(id) and slots.get(rank(ids, id)) is some(found) and found == slot
}

spec fn are_placed(ids: [FileId], slots: [Slot], below: Int) -> Bool {
  every slot, id in ids {
    if 0 < id < below { is_placed(ids, slots, slot) }
  }
}

spec fn ones_below(word: u64, bit: Int) -> Int {
  if 0 <= bit < 64 { (word & ((u64(1) <<% bit) -% 1)).count_ones() } else { word.count_ones() }
}

proof fn rank_steps(ids: [FileId], number: Int) {
  require are_distinct(ids), number >= 1
  claim rank(ids, number + 1) == rank(ids, number) + Int(any id in ids { id == number })

  if ids.size > 0 { rank_steps(ids[..ids.size - 1], number) }
}

proof fn ranks_differ(ids: [FileId], slot: Int) {
  require are_distinct(ids), 0 <= slot < ids.size, ids[slot] > 0
  claim every other, id in ids {
    other == slot or id == 0 or rank(ids, id) != rank(ids, ids[slot])
  }
}

proof fn ones_step(word: u64, bit: Int) {
  require 0 <= bit < 64
  claim ones_below(word, bit + 1) == ones_below(word, bit) + Int(has_bit(word, bit))
}

proof fn ones_give_rank(ids: [FileId], word: u64, first: Int, bit: Int) {
  require are_distinct(ids), first >= 1, shows(word, ids, first), 0 <= bit <= 64
  decreases bit
  claim rank(ids, first + bit) == rank(ids, first) + ones_below(word, bit)

  if bit > 0 {
    ones_give_rank(ids, word, first, bit - 1)
    ones_step(word, bit - 1)
    rank_steps(ids, first + bit - 1)
  }
}

proof fn places_are_filled(ids: [FileId], slots: [Slot], below: Int) {
  require are_distinct(ids), are_placed(ids, slots, below), below >= 1
  decreases below
  claim every at in 0..rank(ids, below) {
    at < slots.size
      and slots[at] < ids.size
      and ids[slots[at]] != 0
      and rank(ids, ids[slots[at]]) == at
  }

  if below > 1 {
    places_are_filled(ids, slots, below - 1)
    rank_steps(ids, below - 1)
  }
}

proof fn placing_lists_each_file(ids: [FileId], slots: [Slot], below: Int, limit: Int) {
  require are_distinct(ids), are_placed(ids, slots, below), below >= 1
  require every id in ids { id < limit }
  require rank(ids, limit) == slots.size <= rank(ids, below)
  claim lists_each_file(ids, slots)

  places_are_filled(ids, slots, below)
}

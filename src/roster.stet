// A list of files to pick from at random. The last one takes a removed one's place.
import ./volume { Slot }

pub type Roster { pub readonly slots: List<Slot> = [], positions: List<u32> = [] }

pub fn Roster.new() -> Roster { Roster {} }

pub inline fn Roster.add(edit self, slot: Slot) {
  while @positions.size <= slot { @positions.push(0) }
  @positions[slot] = u32(@slots.size)
  @slots.push(slot)
}

pub fn Roster.remove_all(edit self, removed: [Slot]) {
  for slot in removed { @slots.prefetch(@positions[slot]) }
  for slot in removed {
    position = @positions[slot]
    @positions[@slots[@slots.size - 1]] = position
    @slots.swap_remove(position)
  }
}

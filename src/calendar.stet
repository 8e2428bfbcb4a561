// The files whose lifetimes end in each hour that's still to come.
import ./volume { Hour, Slot }

// The hours just ahead are in a ring, which is quicker than the map that has the rest.
pub type Calendar { now: Hour = 0, ring: List<List<Slot>>, later: Map<Hour, List<Slot>> = Map() }

pub fn Calendar.new(ring_hours: Size) -> Calendar {
  require ring_hours.is_power_of_two()

  Calendar { ring: List.filled(ring_hours, []) }
}

pub inline fn Calendar.add(edit self, slot: Slot, death: Hour) {
  if death - @now < @ring.size {
    @ring[death & (@ring.size - 1)].push(slot)
  } else {
    @later.get_or_insert(death, []).push(slot)
  }
}

// Moves on an hour, and returns its files in the order that they were added.
pub fn Calendar.next_hour(edit self) -> List<Slot> {
  @now += 1
  recent = @ring[@now & (@ring.size - 1)].take()
  if @later.swap_remove(@now) is some(older) { older + recent } else { recent }
}

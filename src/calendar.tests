test "files come up in their hour, in order, however far ahead that was" (lifetimes: List<u8>) {
  var calendar = Calendar.new(4), deaths = List<List<Slot>>.filled(lifetimes.size + 10, [])
  for hour, lifetime in lifetimes {
    death = hour + 1 + lifetime % 9
    calendar.add(u32(hour), death)
    deaths[death].push(u32(hour))
    expect calendar.next_hour() == deaths[hour + 1]
  }
}

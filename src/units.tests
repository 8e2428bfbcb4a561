test "sizes" {
  expect ByteCount.read("0")?.bytes == 0
  expect ByteCount.read("64K")?.bytes == 65_536
  expect ByteCount.read("1.5G")?.bytes == 3 << 29
  expect ByteCount.read(each("", "-1", "big", "1000P", "99999999999999999999")) is none
}

test "spans are rounded up to whole hours" {
  expect Span.read("2.5y")?.hours == 21_900
  expect Span.read("1w")?.hours == 168
  expect Span.read("1s")?.hours == 1
  expect Span.read("61min")?.hours == 2

  // 6m could be minutes or months.
  expect Span.read(each("", "y", "3", "0d", "-1d", "6m", "9000000000000y")) is none
}

test "shares" {
  expect Share.read(each("0.825", ".825", "82.5%"))?.millionths == 825_000
  expect Share.read(each("1", "1.0", "100%"))?.millionths == million
  expect Share.read(each("", ".", "%", "80", "101%", "-0.1", "0.1234567", "0.5.1", "5%%")) is none
}

test "what's printed reads back" (share: Share, hours: u32) {
  span = Span { hours: Int(hours) + 1 }
  expect Share.read("{share}") == share
  expect Span.read("{span}") == span
}

test "no text makes a reader panic" (text: Text) {
  _ = (ByteCount.read(text), Span.read("{text}y"), Share.read(text))
}

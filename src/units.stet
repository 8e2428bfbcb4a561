// Sizes, lengths of time and shares, as people write them in options and in a mix.
import settings

// A number of bytes, such as 512, 64K or 1.5G. The units are powers of 1,024.
pub data ByteCount { bytes: Size }

pub ByteCount is Shown {
  fn text(self) -> Text { "{@bytes}" }
}

pub ByteCount is FromText {
  misfit = "must be a size, such as 4096, 64K or 1.5G"

  fn read(text: Str) -> ByteCount? {
    ByteCount { bytes: try Size.of(try settings.SizeBase.binary.parse_size(text)) }
  }
}

table TimeUnit | suffix: Str | seconds: Int {
  year         | "y"         | 365 * 24 * 3600
  week         | "w"         | 7 * 24 * 3600
  day          | "d"         | 24 * 3600
  hour         | "h"         | 3600
  minute       | "min"       | 60
  second       | "s"         | 1
}

// A length of simulated time, such as 36h or 2.5y. It's rounded up to the clock's tick, an hour.
pub data Span { hours: Size } where hours > 0

pub Span is Shown {
  fn text(self) -> Text { hours_text(@hours) }
}

pub Span is FromText {
  misfit = "must be a time above zero, such as 12h, 30d, 6w or 2.5y"

  fn read(text: Str) -> Span? { read_time(text)?.span }
}

// A length of time as it was written, and as it's rounded.
pub data Time { hours: F64, span: Span }

pub fn read_time(text: Str) -> Time? {
  unit = try TimeUnit.all.first_where(unit => text.ends_with(unit.suffix))
  millionths = try read_scaled(text.trim_suffix(unit.suffix), 6)
  per_hour = million * TimeUnit.hour.seconds
  hours = try Size.of(try millionths.mul_div(unit.seconds, per_hour, :ceiling))
  if hours == 0 { return none }
  Time { hours: F64(millionths) * F64(unit.seconds) / F64(per_hour), span: Span { hours } }
}

// Floats can't tell the longest times apart, so whole hours are compared too.
pub fn Time.is_longer_than(self, other: Time) -> Bool {
  @hours > other.hours or @span.hours > other.span.hours
}

// Uses the largest unit that gives a whole number.
pub fn hours_text(hours: Size) -> Text {
  for unit in [TimeUnit.year, :week, :day] {
    unit_hours = unit.seconds / TimeUnit.hour.seconds
    if hours % unit_hours == 0 { return "{hours / unit_hours}{unit.suffix}" }
  }

  "{hours}h"
}

pub const million = 1_000_000

pub type Millionths = Int where 0 <= it <= million

// An exact share of a whole, written as 0.825 or as 82.5%.
pub data Share { millionths: Millionths }

pub fn Share.float(self) -> F64 { F64(@millionths) / F64(million) }

pub Share is Shown {
  fn text(self) -> Text {
    "{@millionths / million}.{(@millionths % million).zero_pad(6)}".without_trailing_zeros()
  }
}

pub Share is FromText {
  misfit = "must be from 0 to 1 with up to six decimals, or a percentage such as 80%"

  fn read(text: Str) -> Share? {
    places = if text.ends_with("%") { 4 } else { 6 }
    Share { millionths: try Millionths.of(try read_scaled(text.trim_suffix("%"), places)) }
  }
}

// Reads a decimal with no sign and at most `places` places, and moves its point that far right.
fn read_scaled(text: Str, places: Size) -> Int? {
  (whole, after_point) = text.cut('.')
  fraction = after_point else ""
  if fraction.size > places or whole.size + fraction.size == 0 { return none }
  "{whole}{fraction}{"0".repeat(places - fraction.size)}".parse_digits(10)
}

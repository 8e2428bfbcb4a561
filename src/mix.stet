// The mix of files that aging creates. Each line of a mix is a class, as in
//
//     60  1K..16K  1h..2w  # a weight, a size and a lifetime
import random { Rng }
import ./lines
import ./units { ByteCount }
import ./volume { blocks_for }

pub data Range { low: Size, high: Size } where low <= high

pub data Class { bytes: Range, hours: Range }

pub type Mix { pub readonly classes: List<Class>, pub readonly weights: List<F64> }

// A file that's been drawn from the mix, and not yet created.
pub data Draw { bytes: Size, lifetime_hours: Size }

pub table Problem | message: Str {
  bad_line        | "expected a weight, a size and a lifetime, as in: 60 1K..16K 1h..2w"
  bad_weight      | "a weight must be a number above zero"
  bad_size        | "a size must be like 4096, 64K or 1M..1.5G"
  bad_lifetime    | "a lifetime must be above zero, like 12h, 30d or 6w..2.5y"
  backward_range  | "a range must have its low end first"
  no_data         | "it has no files that hold any data"
}

// The line is none if the problem is with the whole mix.
pub data InvalidMix { line: Int?, problem: Problem }

pub fn parse(text: Str) -> Mix {
  var mix = Mix { classes: [], weights: [] }, total_weight = 0.0
  lines.each_in(text, (number, line) => {
    words = lines.words_of(line)
    if words.is_empty() { return }
    classes = parse_line(words) catch problem { fail InvalidMix { line: number, problem } }
    for (weight, class) in classes {
      total_weight += weight
      if not total_weight.is_finite() { fail InvalidMix { line: number, problem: :bad_weight } }
      mix.weights.push(weight)
      mix.classes.push(class)
    }
  })

  if mix.largest_bytes() == 0 { fail InvalidMix { line: none, problem: :no_data } }
  mix
}

// Lifetimes are drawn in whole hours, so any that are under an hour get a class of their own.
fn parse_line(words: [Str]) -> List<(F64, Class)> {
  [weight_text, size_text, lifetime_text] = words else fail Problem.bad_line
  weight = weight_text.to_float() else fail Problem.bad_weight
  if not weight > 0.0 { fail Problem.bad_weight }

  (low, high) = parse_ends(size_text, end => ByteCount.read(end)?.bytes) else fail Problem.bad_size
  if low > high { fail Problem.backward_range }
  (shortest, longest) = parse_ends(lifetime_text, units.read_time) else fail Problem.bad_lifetime
  if shortest.is_longer_than(longest) { fail Problem.backward_range }

  hours = Range { low: shortest.span.hours, high: longest.span.hours }
  class = Class { bytes: Range { low, high }, hours }
  if not shortest.hours < 1.0 < longest.hours { return [(weight, class)] }

  rest = weight * (longest.hours.ln() / (longest.hours / shortest.hours).ln())
  [(weight - rest, Class { ..class, hours: Range { low: 1, high: 1 } }), (rest, class)]
}

// Reads LOW..HIGH, or a single value. Returns none if `read_end` does.
fn parse_ends<T>(text: Str, read_end: fn(Str) -> T?) -> (T, T)? {
  (first, second) = text.cut_text("..")
  (try read_end(first), try read_end(second else first))
}

pub fn Mix.largest_bytes(self) -> Size { @classes.map(class => class.bytes.high).max() else 0 }

// How many blocks a file would have on average, if each were the largest of its class.
pub fn Mix.most_mean_blocks(self) -> F64 {
  total_weight = @weights.sum()
  var mean = 0.0
  for at, class in @classes {
    mean += @weights[at] / total_weight * F64(blocks_for(class.bytes.high))
  }

  mean
}

pub fn Mix.draw(self, edit rng: Rng) -> Draw {
  class = @classes[rng.weighted(@weights) else panic("parse checked the weights")]
  bytes = class.bytes.draw(edit rng)
  Draw { bytes, lifetime_hours: class.hours.draw(edit rng) }
}

// Returns the part of the mix whose files have from 1 to `max_bytes` bytes, if there's any.
pub fn Mix.up_to(self, max_bytes: Int) -> Mix? {
  var part = Mix { classes: [], weights: [] }
  for at, class in @classes {
    bytes = class.bytes.up_to(max_bytes) else continue
    share = if bytes == class.bytes { 1.0 } else { bytes.log_width() / class.bytes.log_width() }
    weight = @weights[at] * share
    if weight > 0.0 {
      part.classes.push(Class { ..class, bytes })
      part.weights.push(weight)
    }
  }

  if part.classes.is_empty() { none } else { part }
}

// Returns the part from 1 to `most`, if there's any.
pub fn Range.up_to(self, most: Int) -> Range? {
  (low, high) = (max(@low, 1), min(@high, most))
  if low <= high { Range { low, high } } else { none }
}

// Draws evenly on a log scale, since small and short-lived files far outnumber the rest. The scale
// is shifted by one, so that a range can start at zero. The clamp only undoes rounding errors.
pub fn Range.draw(self, edit rng: Rng) -> Size {
  (F64(@low + 1) * (@log_width() * rng.float()).exp() - 1.0).to_int_clamped(@low, @high)
}

pub fn Range.log_width(self) -> F64 { (F64(@high - @low + 1) / F64(@low + 1)).log1p() }

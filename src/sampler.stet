// Draws many files from a mix at once. They're the very files that `Mix.draw` would give.
import random { Rng }
import ./mix { Draw, Mix, Range }
import ./odds { Odds }
import ./volume { blocks_for }

// In a short mix, this many of a random number's top bits nearly always tell its class.
const top_bits = 10

const draws_at_once = 16

// A range, with what `Range.draw` works out on each call.
data Scale { range: Range, base: F64, log_width: F64 }
data Scales { bytes: Scale, hours: Scale }

pub type Sampler {
  weights: List<F64>,
  odds: Odds,
  classes: List<Scales>,
  class_by_top_bits: List<u32?>,
}

pub fn Sampler.new(source: Mix) -> Sampler {
  odds = Odds.new(source.weights)
  Sampler {
    weights: source.weights,
    odds,
    classes: source.classes.map(class => Scales {
      bytes: scale_of(class.bytes),
      hours: scale_of(class.hours),
    }),
    class_by_top_bits: List.filled_by(1 << top_bits, top => only_class(odds, top)),
  }
}

fn scale_of(range: Range) -> Scale {
  Scale { range, base: F64(range.low + 1), log_width: range.log_width() }
}

// The class of all the random numbers with these top bits, if they're sure to have the same.
fn only_class(odds: Odds, top: Int) -> u32? {
  first = odds.sure_class(F64(top) / F64(1 << top_bits))
  if first == odds.sure_class(F64(top + 1) / F64(1 << top_bits)) { first } else { none }
}

// Unlike `Mix.draw`, this seldom costs a pass over the mix.
pub fn Sampler.draw(self, edit rng: Rng) -> Draw {
  class = @classes[@pick_class(edit rng)]
  bytes = class.bytes.range.draw(edit rng)
  Draw { bytes, lifetime_hours: class.hours.range.draw(edit rng) }
}

// Starting with `first`, adds files to `batch` for as long as they fit, and takes their blocks from
// `room`. Returns the one that doesn't fit.
pub simd fn Sampler.fill(
  self,
  first: Draw,
  edit room: Int,
  edit batch: List<Draw>,
  edit rng: Rng,
) -> Draw {
  if blocks_for(first.bytes) > room { return first }

  room -= blocks_for(first.bytes)
  batch.push(first)
  var picked = [u32(0); draws_at_once], powers = [0.0; 2 * draws_at_once]
  loop {
    var ahead = copy rng
    for at in 0..draws_at_once {
      picked[at] = @pick_class(edit ahead)
      class = @classes[picked[at]]
      powers[2 * at] = class.bytes.log_width * ahead.float()
      powers[2 * at + 1] = class.hours.log_width * ahead.float()
    }

    for at in 0..powers.size { powers[at] = powers[at].exp() }

    for at in 0..draws_at_once {
      class = @classes[picked[at]]
      draw = Draw {
        bytes: class.bytes.at(powers[2 * at]),
        lifetime_hours: class.hours.at(powers[2 * at + 1]),
      }

      blocks = blocks_for(draw.bytes)
      if blocks > room {
        for _ in 0..3 * (at + 1) { _ = rng.next() }  // Each draw takes three numbers.
        return draw
      }

      room -= blocks
      batch.push(draw)
    }

    rng = ahead
  }
}

inline fn Sampler.pick_class(self, edit rng: Rng) -> u32 {
  before = copy rng
  @class_by_top_bits[Int(rng.next() >> (64 - top_bits))] else @weigh(before)
}

fn Sampler.weigh(self, before: Rng) -> u32 {
  var rng = copy before
  if @odds.sure_class(rng.float()) is some(class) { return class }

  rng = before
  u32(rng.weighted(@weights) else panic("parse checked the weights"))
}

inline fn Scale.at(self, power: F64) -> Size {
  (@base * power - 1.0).to_int_clamped(@range.low, @range.high)
}

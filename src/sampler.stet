// Draws many files from a mix at once. They're the very files that `Mix.draw` would give.
import random { Rng }
import ./mix { Draw, Mix, Range }
import ./odds { Odds }
import ./volume { block_bytes, blocks_for }

// In a short mix, this many of a random number's top bits nearly always tell its class.
const top_bits = 10

const draws_at_once = 16

// A gap's files are drawn in one way up to this many classes, and in another above it. Both give
// the same odds, but a seed has to keep the files that it always gave.
const few_classes = 1000

// The odds are worked out again each time that a gap has narrowed by one part in this many.
const gap_parts = 8

// A range, with what `Range.draw` works out on each call.
data Scale { range: Range, base: F64, log_width: F64 }
data Scales { bytes: Scale, hours: Scale }

pub type Sampler {
  weights: List<F64>,
  odds: Odds,
  classes: List<Scales>,
  class_by_top_bits: List<u32?>,
}

pub fn Sampler.new(source: Mix) -> Sampler {
  odds = Odds.new(source.weights)
  Sampler {
    weights: source.weights,
    odds,
    classes: source.classes.map(class => Scales {
      bytes: scale_of(class.bytes),
      hours: scale_of(class.hours),
    }),
    class_by_top_bits: List.filled_by(1 << top_bits, top => only_class(odds, top)),
  }
}

fn scale_of(range: Range) -> Scale {
  Scale { range, base: F64(range.low + 1), log_width: range.log_width() }
}

// The class of all the random numbers with these top bits, if they're sure to have the same.
fn only_class(odds: Odds, top: Int) -> u32? {
  first = odds.sure_class(F64(top) / F64(1 << top_bits))
  if first == odds.sure_class(F64(top + 1) / F64(1 << top_bits)) { first } else { none }
}

// Unlike `Mix.draw`, this seldom costs a pass over the mix.
pub fn Sampler.draw(self, edit rng: Rng) -> Draw {
  class = @classes[@pick_class(edit rng)]
  bytes = class.bytes.range.draw(edit rng)
  Draw { bytes, lifetime_hours: class.hours.range.draw(edit rng) }
}

// Starting with `first`, adds files to `batch` for as long as they fit in `blocks`. Returns the one
// that doesn't.
pub simd fn Sampler.fill(
  self,
  first: Draw,
  blocks: Int,
  edit batch: List<Draw>,
  edit rng: Rng,
) -> Draw {
  var room = blocks - blocks_for(first.bytes)
  if room < 0 { return first }

  batch.push(first)
  var picked = [u32(0); draws_at_once], powers = [0.0; 2 * draws_at_once]
  loop {
    var ahead = copy rng
    for at in 0..draws_at_once {
      picked[at] = @pick_class(edit ahead)
      class = @classes[picked[at]]
      powers[2 * at] = class.bytes.log_width * ahead.float()
      powers[2 * at + 1] = class.hours.log_width * ahead.float()
    }

    for at in 0..powers.size { powers[at] = powers[at].exp() }

    for at in 0..draws_at_once {
      class = @classes[picked[at]]
      draw = Draw {
        bytes: class.bytes.at(powers[2 * at]),
        lifetime_hours: class.hours.at(powers[2 * at + 1]),
      }

      room -= blocks_for(draw.bytes)
      if room < 0 {
        for _ in 0..3 * (at + 1) { _ = rng.next() }  // Each draw takes three numbers.
        return draw
      }

      batch.push(draw)
    }

    rng = ahead
  }
}

inline fn Sampler.pick_class(self, edit rng: Rng) -> u32 {
  before = copy rng
  @class_by_top_bits[Int(rng.next() >> (64 - top_bits))] else @weigh(before)
}

fn Sampler.weigh(self, before: Rng) -> u32 {
  var rng = copy before
  if @odds.sure_class(rng.float()) is some(class) { return class }

  rng = before
  u32(rng.weighted(@weights) else panic("parse checked the weights"))
}

inline fn Scale.at(self, power: F64) -> Size {
  (@base * power - 1.0).to_int_clamped(@range.low, @range.high)
}

// Draws files until none fits in `blocks`, each from the part of the mix that fits what's left.
pub fn fill_gap(source: Mix, blocks: Int, edit rng: Rng) -> List<Draw> {
  var room = blocks, batch = List<Draw>()
  while source.up_to(room * block_bytes) is some(fitting) {
    start = batch.size
    first = fitting.draw(edit rng)
    if source.classes.size <= few_classes {
      batch.push(first)
      narrow_gap(
        source,
        fitting,
        room - blocks_for(first.bytes),
        room - room / gap_parts,
        edit batch,
        edit rng,
      )
    } else {
      // The first file that no longer fits is dropped.
      _ = Sampler.new(fitting).fill(first, room, edit batch, edit rng)
    }

    room -= batch[start..].sum(draw => blocks_for(draw.bytes))
  }

  batch
}

// Draws the very files that `source.up_to` would give for a gap of `blocks` as it narrows, until
// fewer than `least` are left or a class is in doubt. `fitting` is what it gave for a wider gap.
fn narrow_gap(
  source: Mix,
  fitting: Mix,
  blocks: Int,
  least: Int,
  edit batch: List<Draw>,
  edit rng: Rng,
) {
  if blocks < least { return }

  // Weights only shrink as the gap does. The small terms allow for rounding, even of tiny weights.
  odds = Odds.new(fitting.weights)
  least_weight = source.up_to(least * block_bytes)?.weights.sum() else 0.0
  slack = odds.total() - least_weight + 1e-10 * odds.total() + 1e-320

  var room = blocks
  while room >= least {
    var ahead = copy rng
    class = fitting.classes[odds.sure_class(ahead.float(), slack) else return]
    rng = ahead
    sizes = class.bytes.up_to(room * block_bytes) else panic("a sure class has some weight left")
    bytes = sizes.draw(edit rng)
    batch.push(Draw { bytes, lifetime_hours: class.hours.draw(edit rng) })
    room -= blocks_for(bytes)
  }
}

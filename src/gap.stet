// Fills the gap that's left under the target fullness when the time is up. Each file is drawn from
// the part of the mix that still fits, which `Mix.up_to` gives at the cost of a pass over the mix.
//
// There are two ways to need few such passes. They give the same odds but not the same files, and a
// seed has to keep its files, so neither can take the other's place.
import random { Rng }
import ./mix { Class, Draw, Mix }
import ./odds { Odds }
import ./sampler { Sampler }
import ./volume { block_bytes, blocks_for }

// A mix with up to this many classes is drawn by `draw_as_it_narrows`, and a longer one by
// `draw_until_one_misses`.
const few_classes = 1000

// The odds are worked out again each time that a gap has narrowed by one part in this many.
const gap_parts = 8

// Two allowances for rounding, in totals of up to `few_classes` weights. They're generous, since a
// larger allowance only costs more passes, while one that's too small could change a seed's files.
//
// Each addition is off by at most 1.1e-16 of the total, so a total is off by about 1e-13 of itself.
// A few totals are compared, and this is hundreds of times what they could add up to.
const relative_rounding = 1e-10

// A weight below 2e-308 is rounded to a step of 5e-324, however large a share of it that is. This
// is about two such steps for each class.
const absolute_rounding = 1e-320

data Gap { room: Int, files: List<Draw> = [] }  // The room is in blocks.

// Draws files until none fits in what's left of `blocks`.
pub fn fill(source: Mix, blocks: Int, edit rng: Rng) -> List<Draw> {
  var gap = Gap { room: blocks }
  while source.up_to(gap.room * block_bytes) is some(fitting) {
    if source.classes.size <= few_classes {
      gap.draw_as_it_narrows(source, fitting, edit rng)
    } else {
      gap.draw_until_one_misses(fitting, edit rng)
    }
  }

  take gap.files
}

// The first file that no longer fits is dropped.
fn Gap.draw_until_one_misses(edit self, fitting: Mix, edit rng: Rng) {
  first = fitting.draw(edit rng)
  _ = Sampler.new(fitting).fill(first, edit @room, edit @files, edit rng)
}

// Draws the very files that a new pass for each would give. It stops once the gap has lost one of
// its `gap_parts`, or sooner if only a new pass can tell the next file's class. `fitting` is the
// part of `source` that fits at the start.
fn Gap.draw_as_it_narrows(edit self, source: Mix, fitting: Mix, edit rng: Rng) {
  least_room = @room - @room / gap_parts
  @add(fitting.draw(edit rng))
  if @room < least_room { return }

  odds = Odds.new(fitting.weights)
  slack = most_weight_lost(source, odds.total(), least_room)
  while @room >= least_room and pick_if_sure(odds, slack, edit rng) is some(class) {
    @add(draw_within(fitting.classes[class], @room, edit rng))
  }
}

fn Gap.add(edit self, file: Draw) {
  @files.push(file)
  @room -= blocks_for(file.bytes)
}

// How far the weights can fall from this total, by the time that only `least_room` is left. None of
// them grows as a gap narrows.
fn most_weight_lost(source: Mix, total: F64, least_room: Int) -> F64 {
  least_total = source.up_to(least_room * block_bytes)?.weights.sum() else 0.0
  total - least_total + relative_rounding * total + absolute_rounding
}

// If the class is in doubt, the random number is left for the next pass.
fn pick_if_sure(odds: Odds, slack: F64, edit rng: Rng) -> u32? {
  var ahead = copy rng
  class = try odds.sure_class(ahead.float(), slack)
  rng = ahead
  class
}

fn draw_within(class: Class, room: Int, edit rng: Rng) -> Draw {
  sizes = class.bytes.up_to(room * block_bytes) else panic("a sure class has some weight left")
  bytes = sizes.draw(edit rng)
  Draw { bytes, lifetime_hours: class.hours.draw(edit rng) }
}

// Guesses where the other side's gaps are. It samples many ways that they could lie, and believes
// most in those that explain the shapes which that side has left unpoured.
import random
import ./canvas { Canvas, holds }
import ./doubt { always_holds, could_be, is_doubtful }
import ./flood { connected, flood, regions }
import ./grid { Mask, Pixel, pixel_count }
import ./limits
import ./stroke { Stroke }
import ./view { View }

const sample_count = 400

// How often a stroke is expected to have a gap, before any other evidence.
const usual_bluff_rate = 0.55

// A stroke whose gap has been found is this many times less likely to have another. Gaps are
// scarce, and one is usually enough to spoil a shape, but the rules allow several.
const second_gap_rarity = 4.0

// How often a player leaves a shape for another turn, though none of their own gaps spoils it.
// That's rare if they know that it holds, and common if it might have one of the viewer's gaps.
const leaves_sure_shape = 0.3
const leaves_risky_shape = 0.75

// Leaving a shape that's smaller than this says less, since little was at stake.
const tempting_size = 6

// Returns the pixels around a shape at which one gap would be enough to let its paint out.
pub fn weak_spots(blank: Mask, shape: [Pixel]) -> List<Pixel> {
  var spots = List<Pixel>()
  for inside in shape {
    for neighbor in grid.neighbors(inside) {
      wall = neighbor else continue
      if blank[wall] { continue }
      if grid.neighbors(wall)
          .any(next => next is some(past) and blank[past] and not shape.has(past)) {
        spots.push_unique(wall)
      }
    }
  }

  spots
}

// A shape that the other side could have poured, and didn't. A gap of theirs at one of `spots`
// would explain that. Any other guess has the log of its weight lowered by `surprise`.
data Tell { spots: List<Pixel>, surprise: F64 }

// Replays the game, to see which shapes were on offer at each of the other side's turns.
fn tells(view: View) -> List<Tell> {
  ground = view.canvas.ground
  var found = List<Tell>(), free = grid.mask_where(pixel => ground[pixel] is not :frame)
  for turn in view.history.turns {
    if turn.side != view.side {
      // Pouring one shape says nothing about those that are no larger.
      taken_size = if turn.event is :poured(pour) { pour.stake } else { 0 }
      for shape in regions(free) {
        if not (taken_size < shape.size <= limits.max_shape_size) { continue }
        spots = weak_spots(free, shape)
        is_risky = spots.any(spot => ground[spot].owner() == view.side)
        rate = if is_risky { leaves_risky_shape } else { leaves_sure_shape }
        temptation = F64(min(shape.size, tempting_size)) / F64(tempting_size)
        found.push(Tell {
          spots: spots.filter(spot => ground[spot].owner() == turn.side),
          surprise: -rate.ln() * temptation,
        })
      }
    }

    match turn.event {
      :drew(drawn) => for pixel in drawn.pixels { free[pixel] = false }
      :poured(pour) => for pixel in pour.reached { free[pixel] = false }
      :passed | :resigned => {}
    }
  }

  found
}

// Estimates how often the other side bluffs. Each stroke that paint has shown to be solid lowers
// it.
fn bluff_rate(seen: Canvas, strokes: [Stroke]) -> F64 {
  // The latest stroke has had no chance to be tested. The usual rate counts as three strokes.
  earlier = strokes.first_items(max(strokes.size - 1, 0))
  doubtful_count = earlier.count(drawn => drawn.pixels.any(pixel => seen.may_be_gap(pixel)))
  min((3.0 * usual_bluff_rate + F64(doubtful_count)) / F64(3 + earlier.size), usual_bluff_rate)
}

// Returns each pixel that could be a hidden gap, with its chance of that before any tells.
fn suspects(view: View) -> List<(Pixel, F64)> {
  seen = view.canvas
  strokes = view.history.strokes_of(view.side.other())
  rate = bluff_rate(seen, strokes)
  var found = List<(Pixel, F64)>()
  for drawn in strokes {
    has_known_gap = drawn.pixels.any(pixel => seen.ground[pixel] is :gap(_))
    stroke_chance = if has_known_gap { rate / second_gap_rarity } else { rate }
    chance = 1.0 - (1.0 - stroke_chance).pow(1.0 / F64(drawn.pixels.size))
    for pixel in drawn.pixels {
      if is_doubtful(seen, view.side, pixel) { found.push((pixel, chance)) }
    }
  }

  found
}

// Returns the pixels that would be open if the other side had a gap wherever it might have one.
fn worst_case(view: View) -> Mask {
  seen = view.canvas
  open = seen.open_pixels()
  has_unfound = seen.gaps_left(view.side.other()) > 0
  grid.mask_where(pixel => open[pixel] or (has_unfound and is_doubtful(seen, view.side, pixel)))
}

// Whether the shape would hold even if every doubtful pixel were a gap. It takes no samples.
//
// This has to differ from verdict.is_safe, which counts the gaps that a leak would take. Behind a
// double wall, with one gap still to be found, a shape is safe but the computer isn't sure of it.
// So it states a chance of 99%, where by that rule it would state none.
pub fn is_sure(view: View, shape: [Pixel]) -> Bool {
  claim if result and view.canvas.is_shape(shape) { always_holds(view.canvas, view.side, shape[0]) }

  open = worst_case(view)
  reached = flood(open, shape[0])
  prove every real: Canvas, pixel: Pixel {
    if could_be(view.canvas, view.side, real) and connected(real.open_pixels(), shape[0], pixel) {
      reached.has(pixel)
    }
  } by {
    doubt.gaps_are_doubted(view.canvas, view.side, real)

    // Real paint has no open pixel that the worst case lacks, so it goes no further.
    flood.stays_within(real.open_pixels(), shape[0], wet => connected(open, shape[0], wet))
  }

  prove every real: Canvas {
    if could_be(view.canvas, view.side, real) {
      identical(real.blank_pixels(), view.canvas.blank_pixels())
    }
  }

  holds(view.canvas.blank_pixels(), shape, reached)
}

// One way that the hidden gaps could lie, as the pixels that would then be open.
data Guess { open: Mask, weight: F64 }

// The weights add up to more than 0.
pub type Suspicion { blank: Mask, guesses: List<Guess> }

pub fn Suspicion.new(view: View, edit rng: random.Rng) -> Suspicion {
  evidence = tells(view)
  candidates = suspects(view)
  known_open = view.canvas.open_pixels()
  unfound_count = view.canvas.gaps_left(view.side.other())
  var samples = List<(Mask, F64)>()
  for _ in 0..sample_count {
    var gaps = List<Pixel>(), open = known_open
    for (pixel, chance) in candidates {
      if rng.chance(chance) { gaps.push(pixel) }
    }

    for gap in rng.sample(gaps, min(gaps.size, unfound_count)) { open[gap] = true }
    surprise =
      evidence.sum(tell => if tell.spots.any(spot => open[spot]) { 0.0 } else { tell.surprise })
    samples.push((open, surprise))
  }

  // Measuring from the best sample keeps a long game's weights from all rounding to 0.
  (_, least) = samples.min_by(((_, surprise)) => surprise) else panic("there are samples")
  Suspicion {
    blank: view.canvas.blank_pixels(),
    guesses: samples.map(((open, surprise)) => Guess { open, weight: (least - surprise).exp() }),
  }
}

fn Suspicion.chance_that(self, is_true: fn(Mask) -> Bool) -> F64 {
  @guesses.sum(guess => if is_true(guess.open) { guess.weight } else { 0.0 })
    / @guesses.sum(guess => guess.weight)
}

// Pours into each guess, by the referee's own rule.
pub fn Suspicion.hold_chance(self, shape: [Pixel]) -> F64 {
  @chance_that(open => holds(@blank, shape, flood(open, shape[0])))
}

// Returns the chance that none of these pixels is a gap.
pub fn Suspicion.solid_chance(self, spots: [Pixel]) -> F64 {
  @chance_that(open => spots.all(spot => not open[spot]))
}

// Chooses the computer's next stroke, and whether to bluff with it.
import random
import ./flood { regions }
import ./grid { Mask, Pixel, column_of, pixel_count, row_of }
import ./limits
import ./move { Move }
import ./stroke { Stroke }
import ./suspicion { Suspicion, weak_spots }
import ./view { View }

part proofs/sketch

// It bluffs this many times as often as it expects to be called, since a trap only pays when it's
// poured. From the starting rate of a third, that makes just over half of its strokes bluffs, so
// that pouring into every one of them loses points.
const bluffs_per_call = 1.7

// Some strokes stay solid even against a player who always pours, or it would cost that player
// nothing to stop.
const max_bluff_rate = 0.9

fn free_neighbor(free: Mask, pixel: Pixel, across: Int, down: Int) -> Pixel? {
  next = try grid.pixel_at(column_of(pixel) + across, row_of(pixel) + down)
  if free[next] { next } else { none }
}

// Returns the strokes that run from one line or edge to another.
fn spanning_strokes(free: Mask) -> List<Stroke> {
  claim every drawn in result, pixel in drawn.pixels { free[pixel] }

  var found = List<Stroke>()
  for from in 0..pixel_count {
    invariant every drawn in found, pixel in drawn.pixels { free[pixel] }

    if not free[from] { continue }
    for (across, down) in [(1, 0), (0, 1), (1, 1), (-1, 1)] {
      if free_neighbor(free, from, -across, -down) is not none { continue }
      var to: Pixel = from
      spec var steps = 0
      while free_neighbor(free, to, across, down) is some(next) {
        invariant steps >= 0
          and column_of(to) == column_of(from) + steps * across
          and row_of(to) == row_of(from) + steps * down
        invariant every at in 0..=steps {
          grid.pixel_at(column_of(from) + at * across, row_of(from) + at * down) is some(pixel)
            and free[pixel]
        }

        to = next
        spec steps += 1
      }

      found.push(Stroke(from, to) catch _ { continue })  // It may be too long.
    }
  }

  found
}

// Estimates how often the other side pours straight after one of the viewer's strokes. It starts at
// a third, where a bluff and a solid stroke pay the same.
fn call_rate(view: View) -> F64 {
  // With all of its gaps found, the viewer can't frighten anyone.
  if view.canvas.seen_by(view.side.other()).gaps_left(view.side) == 0 { return 1.0 }

  turns = view.history.turns
  var offers = 3, calls = 1
  for at in 1..turns.size {
    if turns[at - 1].side != view.side or turns[at - 1].event is not :drew(_) { continue }
    offers += 1
    if turns[at].event is :poured(_) { calls += 1 }
  }

  F64(calls) / F64(offers)
}

// The rate at which the other side is expected to pour, and the rate at which to bluff in reply.
data Odds { call: F64, bluff: F64 }

// `worth` is in points. A gap at any of `hiding_places` would make its best shape a trap.
data Plan { drawn: Stroke, worth: F64, hiding_places: List<Pixel> }

// A shape that the viewer can decide the fate of, and its size times its chance of holding if
// solid.
data Prize { value: F64, spots: List<Pixel> }

fn plan(view: View, suspicion: Suspicion, odds: Odds, free_before: Mask, drawn: Stroke) -> Plan {
  claim result.drawn == drawn and every place in result.hiding_places { drawn.pixels.has(place) }

  var free = free_before, worth = 0.0, prizes = List<Prize>()
  for pixel in drawn.pixels { free[pixel] = false }
  for shape in regions(free) {
    invariant every prize in prizes, spot in prize.spots { drawn.pixels.has(spot) }

    if shape.size > limits.max_shape_size or not drawn.borders(shape) { continue }
    spots = weak_spots(free, shape)
    own = spots.filter(spot => view.canvas.ground[spot].owner() == view.side)
    others = spots.filter(spot => view.canvas.ground[spot].owner() == view.side.other())
    value = F64(shape.size) * suspicion.solid_chance(others)
    new_spots = spots.filter(spot => drawn.pixels.has(spot))
    if suspicion.solid_chance(own) == 0.0 {
      worth += odds.call * value  // An older gap makes it a trap for free.
    } else if new_spots.is_empty() {
      worth -= value  // The stroke adds no doubt, so it's a gift.
    } else {
      prizes.push(Prize { value, spots: new_spots })
    }
  }

  prizes.sort_by(prize => -prize.value)
  best = prizes.first() else return Plan { drawn, worth, hiding_places: [] }

  // If it's solid, the sides take its shapes by turns, and a caller gets the first.
  var edge = 0.0
  for at, prize in prizes {
    edge += if at % 2 == 0 { prize.value } else { -prize.value }
  }

  if_solid = (1.0 - 2.0 * odds.call) * edge
  if_bluff = odds.call * best.value
  worth += odds.bluff * if_bluff + (1.0 - odds.bluff) * if_solid
  Plan { drawn, worth, hiding_places: best.spots }
}

pub data Sketch { move: Move, worth: F64 }

// Returns the most promising stroke, or none if there's none left to draw.
pub fn best_sketch(view: View, suspicion: Suspicion, edit rng: random.Rng) -> Sketch? {
  claim if view.is_to_move() and result is some(best) {
    best.move is :draw(_, _) and view.allows(best.move)
  }

  if view.history.strokes_left(view.side) <= 0 { return none }
  call = call_rate(view)
  has_gap = view.canvas.gaps_left(view.side) > 0
  odds = Odds {
    call,
    bluff: if has_gap { min(bluffs_per_call * call, max_bluff_rate) } else { 0.0 },
  }

  // A little noise varies the play. The stroke is chosen before the bluff, so that its place can't
  // give the bluff away.
  free = view.canvas.free_pixels()
  plans = spanning_strokes(free).map(drawn => plan(view, suspicion, odds, free, drawn))
  ranks = plans.map(each => each.worth * (0.6 + 0.4 * rng.float()))
  chosen = plans[try ranks.find_max_by(rank => rank)]
  var gaps = List<Pixel>()
  if rng.chance(odds.bluff) and rng.choice(chosen.hiding_places) is some(gap) { gaps.push(gap) }
  prove if not has_gap { gaps.is_empty() }
  prove gaps.size <= 1
  proof uses_no_more_than_named(chosen.drawn, gaps)
  Sketch { move: :draw(chosen.drawn, gaps), worth: chosen.worth }
}

// Judges whether a shape would hold, over every way that the computer's undiscovered gaps could
// lie. `seen` is always the canvas as the player sees it.
import ./canvas { Canvas, holds, is_hidden_from }
import ./doubt { always_holds, could_be, is_doubtful, never_holds }
import ./flood { connected, flood }
import ./game { Game }
import ./grid { Mask, Pixel, pixel_count, share_edge }

part proofs/verdict

// The pixels are in reading order.
pub type Verdict = safe | leaks(through: List<Pixel>) | at_risk(gap_count: Int, among: List<Pixel>)

// Returns `open` with the doubtful ink that shares an edge with `reached`.
fn widened(seen: Canvas, open: Mask, reached: [Pixel]) -> Mask {
  claim is_widened(seen, open, reached, result)

  var wider = open
  for done, pixel in reached {
    around = grid.neighbors(pixel)
    for at, neighbor in around {
      // The walls around the pixels that are done have been opened already.
      invariant is_widened(seen, open, reached[..done], wider)
      invariant every i in 0..at {
        if around[i] is some(wall) and is_doubtful(seen, :player, wall) { wider[wall] }
      }

      if neighbor is some(wall) and is_doubtful(seen, :player, wall) { wider[wall] = true }
    }
  }

  wider
}

// Returns the fewest undiscovered gaps that would let the shape leak, on top of `known_open`, or
// none if the computer hasn't enough. Each round takes the paint through one more doubtful pixel,
// in every direction at once.
fn fewest_gaps(seen: Canvas, known_open: Mask, shape: [Pixel]) -> Int? {
  spec is_pour = seen.is_shape(shape) and identical(known_open, seen.open_pixels())
  claim if is_pour and result is none { always_holds(seen, :player, shape[0]) }
  claim if is_pour and result is some(count) and count <= 0 { never_holds(seen, :player, shape[0]) }

  blank = seen.blank_pixels()
  var open = known_open
  for gap_count in 0..seen.gaps_left(:computer) + 1 {
    invariant if gap_count == 0 { identical(open, known_open) }

    // Each round that holds shows that a leak would take one more hidden gap.
    invariant if is_pour { leak_needs(seen, shape[0], open, gap_count) }

    reached = flood(open, shape[0])
    if not holds(blank, shape, reached) {
      proof if is_pour and gap_count == 0 { more_gaps_mend_no_leak(seen, shape) }
      return gap_count
    }

    wider = widened(seen, open, reached)
    proof if is_pour {
      leak_needs_another(seen, shape, open, reached, wider, gap_count)
    }

    if wider == open { return none }
    open = wider
  }

  proof hidden_gaps_are_few(seen, open)
  none
}

// A pixel is in a smallest set of gaps just if a gap there would leave one fewer to find.
fn weakest_pixels(seen: Canvas, shape: [Pixel], gap_count: Int) -> List<Pixel> {
  var found = List<Pixel>()
  for pixel in 0..pixel_count {
    if not is_doubtful(seen, :player, pixel) { continue }
    var open = seen.open_pixels()
    open[pixel] = true
    if fewest_gaps(seen, open, shape) == gap_count - 1 { found.push(pixel) }
  }

  found
}

// Whether a leak would take more gaps than the computer can still have hidden. suspicion.is_sure
// doesn't count them, and its comment says why the two have to differ.
pub fn is_safe(seen: Canvas, shape: [Pixel]) -> Bool {
  claim if result and seen.is_shape(shape) { always_holds(seen, :player, shape[0]) }

  fewest_gaps(seen, seen.open_pixels(), shape) is none
}

pub fn judge(seen: Canvas, shape: [Pixel]) -> Verdict {
  claim if result is :safe and seen.is_shape(shape) { always_holds(seen, :player, shape[0]) }
  claim if result is :leaks(_) and seen.is_shape(shape) { never_holds(seen, :player, shape[0]) }

  open = seen.open_pixels()
  gap_count = fewest_gaps(seen, open, shape) else return :safe
  if gap_count > 0 {
    return :at_risk(gap_count, weakest_pixels(seen, shape, gap_count))
  }

  :leaks(flood(open, shape[0]).filter(pixel => seen.ground[pixel] == :gap(:player)).sorted())
}

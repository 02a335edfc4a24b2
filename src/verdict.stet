// Judges whether a shape would hold, over every way that the computer's undiscovered gaps could
// lie. `seen` is always the canvas as the player sees it.
import ./canvas { Canvas, holds }
import ./flood { flood }
import ./grid { Mask, Pixel, pixel_count }

// The pixels are in reading order.
pub type Verdict = safe | leaks(through: List<Pixel>) | at_risk(gap_count: Int, among: List<Pixel>)

fn is_doubtful(seen: Canvas, pixel: Pixel) -> Bool {
  seen.ground[pixel] == :ink(:computer) and seen.may_be_gap(pixel)
}

// Returns `open` with the doubtful ink that shares an edge with `reached`.
fn widened(seen: Canvas, open: Mask, reached: [Pixel]) -> Mask {
  var wider = open
  for pixel in reached {
    for neighbor in grid.neighbors(pixel) {
      if neighbor is some(wall) and is_doubtful(seen, wall) { wider[wall] = true }
    }
  }

  wider
}

// Returns the fewest undiscovered gaps that would let the shape leak, on top of `known_open`, or
// none if the computer hasn't enough. Each round takes the paint through one more doubtful pixel,
// in every direction at once.
fn fewest_gaps(seen: Canvas, known_open: Mask, shape: [Pixel]) -> Int? {
  blank = seen.blank_pixels()
  var open = known_open
  for gap_count in 0..seen.gaps_left(:computer) + 1 {
    reached = flood(open, shape[0])
    if not holds(blank, shape, reached) { return gap_count }
    wider = widened(seen, open, reached)
    if wider == open { return none }
    open = wider
  }

  none
}

// A pixel is in a smallest set of gaps just if a gap there would leave one fewer to find.
fn weakest_pixels(seen: Canvas, shape: [Pixel], gap_count: Int) -> List<Pixel> {
  var found = List<Pixel>()
  for pixel in 0..pixel_count {
    if not is_doubtful(seen, pixel) { continue }
    var open = seen.open_pixels()
    open[pixel] = true
    if fewest_gaps(seen, open, shape) == gap_count - 1 { found.push(pixel) }
  }

  found
}

pub fn is_safe(seen: Canvas, shape: [Pixel]) -> Bool {
  fewest_gaps(seen, seen.open_pixels(), shape) is none
}

pub fn judge(seen: Canvas, shape: [Pixel]) -> Verdict {
  open = seen.open_pixels()
  gap_count = fewest_gaps(seen, open, shape) else return :safe
  if gap_count > 0 {
    return :at_risk(gap_count, weakest_pixels(seen, shape, gap_count))
  }

  :leaks(flood(open, shape[0]).filter(pixel => seen.ground[pixel] == :gap(:player)).sorted())
}

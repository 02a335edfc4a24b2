// Finds the solid strokes that would give the player a new safe shape.
import ./canvas { Canvas }
import ./doubt { always_holds, could_be }
import ./flood { flood }
import ./game { Game }
import ./grid { Mask, Pixel, pixel_count }
import ./stroke { Stroke }
import ./verdict { is_safe }

part proofs/cuts

const max_listed = 5

// The stroke's ends and the shape's pixels are in reading order.
pub data Cut { drawn: Stroke, shape: List<Pixel> }

// There's room for the stroke, and then its shape can be poured, and holds wherever the gaps are.
pub spec fn keeps_promise(seen: Canvas, cut: Cut) -> Bool {
  opaque
  seen.can_draw(cut.drawn, []) and every after: Canvas {
    if has_solid_stroke(seen, cut.drawn, after) {
      after.is_shape(cut.shape) and always_holds(after, :player, cut.shape[0])
    }
  }
}

pub spec fn has_solid_stroke(seen: Canvas, drawn: Stroke, after: Canvas) -> Bool {
  after.paint == seen.paint and every pixel: Pixel {
    after.ground[pixel] == if drawn.pixels.has(pixel) { :ink(:player) } else { seen.ground[pixel] }
  }
}

// Returns each stroke that there's room for, once.
fn drawable_strokes(seen: Canvas) -> List<Stroke> {
  var found = List<Stroke>()
  for from in 0..pixel_count {
    for to in from..pixel_count {
      drawn = Stroke(from, to) catch _ { continue }  // Most pairs of ends make no stroke.
      if drawn.pixels.all(pixel => seen.is_free(pixel)) { found.push(drawn) }
    }
  }

  found
}

fn with_solid_stroke(seen: Canvas, drawn: Stroke) -> Canvas {
  claim seen.can_draw(drawn, []) and has_solid_stroke(seen, drawn, result)

  var after = seen
  after.draw(:player, drawn, []) catch _ { panic("there's room for the stroke") }
  after
}

fn safe_pixels(seen: Canvas) -> Mask {
  pixels = seen.shapes().filter(shape => is_safe(seen, shape)).flat_map(shape => shape)
  grid.mask_where(pixel => pixels.has(pixel))
}

// Returns every cut, best first. A stroke can make a shape safe without touching it, by covering
// the pixels that it would leak to, so each stroke is tried against all of the shapes.
fn ranked(seen: Canvas) -> List<Cut> {
  claim every cut in result { keeps_promise(seen, cut) }

  is_safe_now = safe_pixels(seen)
  var found = List<Cut>()
  for drawn in drawable_strokes(seen) {
    after = with_solid_stroke(seen, drawn)
    for shape in after.shapes() {
      // A stroke never joins regions, so one pixel tells which region a shape came from.
      if not is_safe_now[shape[0]] and is_safe(after, shape) {
        cut = Cut { drawn, shape: shape.sorted() }
        proof safe_in_any_order(seen, after, shape, cut)
        found.push(cut)
      }
    }
  }

  found.sort_by(cut => (-cut.shape.size, cut.drawn.pixels.size, cut.drawn.ends(), cut.shape[0]))
  found
}

// Returns the best cut of each region that has one, best first.
pub fn best_of_each_region(seen: Canvas) -> List<Cut> {
  claim every cut in result { keeps_promise(seen, cut) }

  var best = List<Cut>(), has_cut: Mask = [false; pixel_count]
  for cut in ranked(seen) {
    if has_cut[cut.shape[0]] { continue }
    for pixel in flood(seen.free_pixels(), cut.shape[0]) { has_cut[pixel] = true }
    best.push(cut)
  }

  best
}

// Returns the best few cuts of the region at `at`, each with a different shape.
pub fn best_of_region(seen: Canvas, at: Pixel) -> List<Cut> {
  require seen.is_free(at)
  claim every cut in result { keeps_promise(seen, cut) }

  region = flood(seen.free_pixels(), at)
  var best = List<Cut>()
  for cut in ranked(seen) {
    if best.size == max_listed { break }
    if region.has(cut.shape[0]) and best.all(kept => kept.shape != cut.shape) { best.push(cut) }
  }

  best
}

// The shared canvas, and what drawing and pouring do to it.
import random
import ./flood { connected, flood, is_region, region_size, regions }
import ./grid { Mask, Pixel, mask_where, pixel_count, share_edge }
import ./limits
import ./refusal { Refusal }
import ./stroke { Stroke }

part proofs/canvas

pub type Side = player | computer

pub fn Side.other(self) -> Side {
  if self is :player { :computer } else { :player }
}

// What a pixel is made of. The frame divides the canvas into panels, and has no gaps.
pub type Ground = blank | frame | ink(Side) | gap(Side)

// Returns the side whose stroke the pixel is part of.
pub fn Ground.owner(self) -> Side? {
  match self {
    :ink(side) | :gap(side) => side
    :blank | :frame => none
  }
}

// Who poured the paint on a pixel, and whether that pour held.
pub data Paint { side: Side, held: Bool }

pub type Canvas {
  pub readonly ground: [Ground; pixel_count],
  pub readonly paint: [Paint?; pixel_count] = [none; pixel_count],
}
  claim every method { keeps_lines(old self, self) and keeps_paint(old self, self) }
  // Paint is only on open pixels, and has already gone everywhere that it can.
  claim every pixel: Pixel {
    if @paint[pixel] is not none { lets_paint_in(@ground[pixel]) }
  }
  claim every a: Pixel, b: Pixel {
    if @paint[a] is not none and share_edge(a, b) and lets_paint_in(@ground[b]) {
      @paint[b] is not none
    }
  }

pub spec fn lets_paint_in(ground: Ground) -> Bool { ground is :blank | :gap(_) }

// Whatever has been drawn stays as it was drawn.
pub spec fn keeps_lines(before: Canvas, after: Canvas) -> Bool {
  every pixel: Pixel {
    if before.ground[pixel] is not :blank { after.ground[pixel] == before.ground[pixel] }
  }
}

// Nothing is ever painted or drawn over paint.
pub spec fn keeps_paint(before: Canvas, after: Canvas) -> Bool {
  every pixel: Pixel {
    if before.paint[pixel] is not none {
      after.paint[pixel] == before.paint[pixel] and after.ground[pixel] == before.ground[pixel]
    }
  }
}

pub spec fn Canvas.is_untouched(self) -> Bool {
  every pixel: Pixel { @ground[pixel] is :blank | :frame and @paint[pixel] is none }
}

pub fn Canvas.new(is_frame: Mask) -> Canvas {
  claim result.is_untouched()

  var ground: [Ground; pixel_count] = [:blank; pixel_count]
  for pixel in 0..pixel_count {
    if is_frame[pixel] { ground[pixel] = :frame }
  }

  Canvas { ground }
}

// Returns a canvas of six panels, each 7 to 9 pixels wide and 5 to 7 high.
pub fn Canvas.with_panels(edit rng: random.Rng) -> Canvas {
  claim result.is_untouched()

  left_line = rng.between(7, 9)
  right_line = rng.between(max(left_line + 8, 16), min(left_line + 10, 18))
  shelves = [rng.between(5, 7), rng.between(5, 7), rng.between(5, 7)]
  var is_frame: Mask = [false; pixel_count]
  for pixel in 0..pixel_count {
    column = grid.column_of(pixel)
    shelf = shelves[if column < left_line { 0 } else if column < right_line { 1 } else { 2 }]
    is_frame[pixel] = column == left_line or column == right_line or grid.row_of(pixel) == shelf
  }

  Canvas(is_frame)
}

// Whether the pixel can be drawn on or poured at.
pub fn Canvas.is_free(self, pixel: Pixel) -> Bool {
  @ground[pixel] is :blank and @paint[pixel] is none
}

// Returns the pixels that would be open if no stroke had a gap.
pub fn Canvas.blank_pixels(self) -> Mask {
  claim every pixel: Pixel { result[pixel] == (@ground[pixel] is :blank) }

  mask_where(pixel => @ground[pixel] is :blank)
}

pub fn Canvas.open_pixels(self) -> Mask {
  claim every pixel: Pixel { result[pixel] == lets_paint_in(@ground[pixel]) }

  mask_where(pixel => @ground[pixel] is :blank | :gap(_))
}

// `shape` is the region that a pour at its first pixel would be a bet on.
pub spec fn Canvas.is_shape(self, shape: [Pixel]) -> Bool {
  is_region(@blank_pixels(), shape) and @can_pour(shape[0])
}

// Returns the regions that can be poured.
pub fn Canvas.shapes(self) -> List<List<Pixel>> {
  claim every shape in result { @is_shape(shape) }

  // Each pixel that can be poured at is in just one of them, and no other pixel is in any.
  claim every pixel: Pixel {
    result.count(shape => shape.has(pixel)) == if @can_pour(pixel) { 1 } else { 0 }
  }

  found = regions(@free_pixels())
  prove every region in found {
    is_region(@blank_pixels(), region)
      and every pixel in region { @is_free(pixel) and @size_at(pixel) == region.size }
  } by {
    is_one_region(self, region)
  }

  found.filter(region => region.size <= limits.max_shape_size)
}

// Returns the sizes of all the shapes, added together.
pub fn Canvas.points_on_offer(self) -> Int {
  claim result == @pourable_count()

  shapes = @shapes()
  proof flood.sizes_add_up(@blank_pixels(), shapes)
  shapes.sum(shape => shape.size)
}

pub fn Canvas.free_pixels(self) -> Mask {
  claim every pixel: Pixel { result[pixel] == @is_free(pixel) }

  mask_where(pixel => @is_free(pixel))
}

pub fn Canvas.gaps_left(self, side: Side) -> Int {
  limits.gaps_per_side - @ground.count(ground => ground == :gap(side))
}

// A gap is its owner's secret until paint has found it.
pub spec fn is_hidden_from(canvas: Canvas, pixel: Pixel, viewer: Side) -> Bool {
  canvas.ground[pixel] is :gap(owner) and owner != viewer and canvas.paint[pixel] is none
}

// Returns the canvas with ink in place of the other side's secret gaps.
pub fn Canvas.seen_by(self, viewer: Side) -> Canvas {
  claim result.paint == @paint
  claim every pixel: Pixel {
    result.ground[pixel]
      == if is_hidden_from(self, pixel, viewer) { :ink(viewer.other()) } else { @ground[pixel] }
  }

  rival = viewer.other()
  var ground = @ground
  for pixel in 0..pixel_count {
    if ground[pixel] == :gap(rival) and @paint[pixel] is none { ground[pixel] = :ink(rival) }
  }

  Canvas { ground, paint: @paint }
}

// A dry pixel that has paint beside it has stopped that paint, so it's solid.
pub fn Canvas.may_be_gap(self, pixel: Pixel) -> Bool {
  @paint[pixel] is not none
    or not grid.neighbors(pixel).any(next => next is some(beside) and @paint[beside] is not none)
}

pub spec fn Canvas.can_draw(self, drawn: Stroke, gaps: [Pixel]) -> Bool {
  (every pixel in drawn.pixels { @is_free(pixel) }) and every gap in gaps { drawn.pixels.has(gap) }
}

pub fn Canvas.refusal_to_draw(self, drawn: Stroke, gaps: [Pixel]) -> Refusal? {
  if drawn.pixels.first_where(pixel => not @is_free(pixel)) is some(pixel) { return :taken(pixel) }
  :gap_off_stroke(try gaps.first_where(gap => not drawn.pixels.has(gap)))
}

// Inks the stroke's pixels, apart from `gaps`.
pub fn Canvas.draw(edit self, side: Side, drawn: Stroke, gaps: [Pixel]) {
  claim succeeds == (old self).can_draw(drawn, gaps)
  claim if fails refusal { refusal == (old self).refusal_to_draw(drawn, gaps) }
  claim if fails { self == old self }
  claim @paint == old @paint
  claim if succeeds {
    every pixel: Pixel {
      @ground[pixel]
        == if gaps.has(pixel) {
          :gap(side)
        } else if drawn.pixels.has(pixel) {
          :ink(side)
        } else {
          (old self).ground[pixel]
        }
    }
  }

  claim if succeeds {
    @gaps_left(side) == (old self).gaps_left(side) - drawn.pixels.count(pixel => gaps.has(pixel))
      and @gaps_left(side.other()) == (old self).gaps_left(side.other())
  }

  if @refusal_to_draw(drawn, gaps) is some(refusal) { fail refusal }
  for at, pixel in drawn.pixels {
    invariant every other: Pixel {
      @ground[other]
        == if not drawn.pixels[..at].has(other) {
          (old self).ground[other]
        } else if gaps.has(other) {
          :gap(side)
        } else {
          :ink(side)
        }
    }

    invariant @gaps_left(side)
      == (old self).gaps_left(side) - drawn.pixels[..at].count(other => gaps.has(other))
    invariant @gaps_left(side.other()) == (old self).gaps_left(side.other())

    @ground[pixel] = if gaps.has(pixel) { :gap(side) } else { :ink(side) }
  }
}

// The size of the shape that paint was poured into.
pub type Stake = Int where 0 <= it <= limits.max_shape_size

// `reached` is in reading order.
pub data Pour { at: Pixel, stake: Stake, held: Bool, reached: List<Pixel> }

// A pour holds if it reaches no blank pixel outside its shape. It may still fill a gap that leads
// nowhere.
pub fn holds(blank: Mask, shape: [Pixel], reached: [Pixel]) -> Bool {
  reached.all(pixel => not blank[pixel] or shape.has(pixel))
}

// The size of the region that looks closed around `at`, as it would be if no stroke had a gap.
pub spec fn Canvas.size_at(self, at: Pixel) -> Int { region_size(@blank_pixels(), at) }

pub spec fn Canvas.can_pour(self, at: Pixel) -> Bool {
  @is_free(at) and @size_at(at) <= limits.max_shape_size
}

// A pour wins a point a pixel, so no more than this can be won without another stroke.
pub spec fn Canvas.pourable_count(self) -> Int {
  range_list(0, pixel_count).count(pixel => @can_pour(pixel))
}

// Paint that's poured at `at` would reach no blank pixel outside that region.
pub spec fn Canvas.would_hold(self, at: Pixel) -> Bool {
  every pixel: Pixel {
    if connected(@open_pixels(), at, pixel) and @ground[pixel] is :blank {
      connected(@blank_pixels(), at, pixel)
    }
  }
}

// Returns the shape that a pour at `at` would be a bet on, or fails as that pour would.
pub fn Canvas.shape_at(self, at: Pixel) -> List<Pixel> {
  if not @is_free(at) { fail Refusal.taken(at) }
  shape = flood(@blank_pixels(), at)
  if shape.size > limits.max_shape_size { fail Refusal.too_large(at, shape.size) }
  shape
}

pub fn Canvas.pour(edit self, side: Side, at: Pixel) -> Pour {
  spec open = (old @open_pixels())
  claim succeeds == (old self).can_pour(at)
  claim if fails refusal {
    if (old self).is_free(at) {
      refusal is :too_large(named, size) and named == at and size == (old self).size_at(at)
    } else {
      refusal == :taken(at)
    }
  }

  claim if fails { self == old self }
  claim @ground == old @ground
  claim if succeeds {
    every pixel: Pixel {
      result.reached.has(pixel) == connected(open, at, pixel)
        and @paint[pixel]
          == if connected(open, at, pixel) {
            Paint { side, held: result.held }
          } else {
            (old self).paint[pixel]
          }
    }
  }

  claim if succeeds { result.at == at and result.stake == (old self).size_at(at) }
  claim if succeeds { result.held == (old self).would_hold(at) }
  claim if succeeds { result.reached.strictly_sorted((a, b) => a < b) }

  shape = @shape_at(at)
  reached = flood(@open_pixels(), at)
  held = holds(@blank_pixels(), shape, reached)
  proof only_reaches_dry_pixels(self, at)
  proof flood.spreads(open, at)
  for done, pixel in reached {
    invariant every other: Pixel {
      @paint[other]
        == if reached[..done].has(other) { Paint { side, held } } else { (old self).paint[other] }
    }

    @paint[pixel] = Paint { side, held }
  }

  Pour { at, stake: shape.size, held, reached: reached.sorted() }
}

// The shared canvas, and what drawing does to it.
import random
import ./grid { Mask, Pixel, pixel_count }
import ./refusal { Refusal }
import ./stroke { Stroke }

pub type Side = player | computer

pub fn Side.other(self) -> Side {
  if self is :player { :computer } else { :player }
}

// What a pixel is made of. The frame divides the canvas into panels, and has no gaps.
pub type Ground = blank | frame | ink(Side) | gap(Side)

pub type Canvas { pub readonly ground: [Ground; pixel_count] }
  claim every method { keeps_lines(old self, self) }

// Whatever has been drawn stays as it was drawn.
pub spec fn keeps_lines(before: Canvas, after: Canvas) -> Bool {
  every pixel: Pixel {
    if before.ground[pixel] is not :blank { after.ground[pixel] == before.ground[pixel] }
  }
}

pub fn Canvas.new(is_frame: Mask) -> Canvas {
  var ground: [Ground; pixel_count] = [:blank; pixel_count]
  for pixel in 0..pixel_count {
    if is_frame[pixel] { ground[pixel] = :frame }
  }

  Canvas { ground }
}

// Returns a canvas of six panels, each 7 to 9 pixels wide and 5 to 7 high.
pub fn Canvas.with_panels(edit rng: random.Rng) -> Canvas {
  left_line = rng.between(7, 9)
  right_line = rng.between(max(left_line + 8, 16), min(left_line + 10, 18))
  shelves = [rng.between(5, 7), rng.between(5, 7), rng.between(5, 7)]
  var is_frame: Mask = [false; pixel_count]
  for pixel in 0..pixel_count {
    column = grid.column_of(pixel)
    shelf = shelves[if column < left_line { 0 } else if column < right_line { 1 } else { 2 }]
    is_frame[pixel] = column == left_line or column == right_line or grid.row_of(pixel) == shelf
  }

  Canvas(is_frame)
}

// Whether the pixel can be drawn on.
pub fn Canvas.is_free(self, pixel: Pixel) -> Bool { @ground[pixel] is :blank }

// Inks the stroke's pixels, apart from `gaps`.
pub fn Canvas.draw(edit self, side: Side, drawn: Stroke, gaps: [Pixel]) {
  claim succeeds
    == (drawn.pixels.all(pixel => (old self).is_free(pixel))
      and gaps.all(gap => drawn.pixels.has(gap)))
  claim if fails { self == old self }
  claim if succeeds {
    every pixel: Pixel {
      @ground[pixel]
        == if gaps.has(pixel) {
          :gap(side)
        } else if drawn.pixels.has(pixel) {
          :ink(side)
        } else {
          (old self).ground[pixel]
        }
    }
  }

  if drawn.pixels.first_where(pixel => not @is_free(pixel)) is some(pixel) {
    fail Refusal.taken(pixel)
  }

  if gaps.first_where(gap => not drawn.pixels.has(gap)) is some(gap) {
    fail Refusal.gap_off_stroke(gap)
  }

  for at, pixel in drawn.pixels {
    invariant every other: Pixel {
      @ground[other]
        == if not drawn.pixels[..at].has(other) {
          (old self).ground[other]
        } else if gaps.has(other) {
          :gap(side)
        } else {
          :ink(side)
        }
    }

    @ground[pixel] = if gaps.has(pixel) { :gap(side) } else { :ink(side) }
  }
}

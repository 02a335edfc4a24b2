// A short, straight line of pixels, as both sides see it. It says nothing about gaps.
import ./grid { Pixel, column_of, row_of }
import ./limits
import ./refusal { Refusal }

pub type Stroke { pub readonly pixels: List<Pixel> }
  claim 1 <= @pixels.size <= limits.max_stroke_size
  claim every i in 0..@pixels.size, j in 0..i { @pixels[i] != @pixels[j] }

// Returns the stroke that has these two ends.
pub fn Stroke.new(from: Pixel, to: Pixel) -> Stroke {
  spec columns = column_of(to) - column_of(from)
  spec rows = row_of(to) - row_of(from)
  claim succeeds
    == ((columns == 0 or rows == 0 or columns == rows or columns == -rows)
      and max(columns.abs(), rows.abs()) < limits.max_stroke_size)

  // It steps straight from one end to the other, and never wraps around the canvas.
  claim if succeeds {
    result.pixels[result.pixels.size - 1] == to and every at, pixel in result.pixels {
      column_of(pixel) == column_of(from) + at * columns.sign()
        and row_of(pixel) == row_of(from) + at * rows.sign()
    }
  }

  across = column_of(to) - column_of(from)
  down = row_of(to) - row_of(from)
  if across != 0 and down != 0 and across.abs() != down.abs() { fail Refusal.not_straight }
  size = max(across.abs(), down.abs()) + 1
  if size > limits.max_stroke_size { fail Refusal.too_long(size) }

  step = down.sign() * grid.width + across.sign()
  Stroke { pixels: List.filled_by(size, at => Pixel(from + at * step)) }
}

pub fn Stroke.ends(self) -> (Pixel, Pixel) { (@pixels[0], @pixels[@pixels.size - 1]) }

// Returns its ends, as in "a4 to d1".
pub fn Stroke.name(self) -> Text {
  first = grid.name_of(@pixels[0])
  if @pixels.size == 1 { first } else { "{first} to {grid.name_of(@pixels[@pixels.size - 1])}" }
}

// Whether it shares an edge with the region.
pub fn Stroke.borders(self, region: [Pixel]) -> Bool {
  @pixels.any(
    pixel => grid.neighbors(pixel).any(next => next is some(beside) and region.has(beside))
  )
}

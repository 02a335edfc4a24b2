// Lets tests name pixels and strokes as a player would.
import ./grid { Pixel }
import ./stroke { Stroke }

pub fn pixel(name: Str) -> Pixel { grid.pixel_named(name) else panic("no such pixel") }

pub fn pixels(names: Str) -> List<Pixel> { names.words().map(pixel) }

// Takes both ends, as in "a4 d1".
pub fn line(ends: Str) -> Stroke {
  [from, to] = pixels(ends) else panic("a stroke has two ends")
  Stroke(from, to)
}

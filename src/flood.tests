import random
import ./helpers { pixel }

fn open_except(walls: Str) -> Mask {
  var open: Mask = [true; pixel_count]
  for name in walls.words() { open[pixel(name)] = false }
  open
}

fn flooded(walls: Str, start: Str) -> List<Text> {
  flood(open_except(walls), pixel(start)).sorted().map(grid.name_of)
}

test "a diagonal line holds paint" { expect flooded("a3 b2 c1", "a1") == ["a1", "b1", "a2"] }

test "one missing pixel lets it all out" { expect flooded("a3 c1", "a1").size == pixel_count - 2 }

test "paint doesn't wrap around the canvas" {
  expect flooded("y1 z2", "z1") == ["z1"]
  expect flooded("a1 b2 a3", "a2") == ["a2"]
}

// Spreads the paint one step at a time, until a sweep of the whole canvas adds nothing.
fn swept(open: Mask, start: Pixel) -> List<Int> {
  var wet = Set.of([(start % 26, start / 26)]), size_before = 0
  while wet.size > size_before {
    size_before = wet.size
    for y in 0..13 {
      for x in 0..26 {
        beside = [(x - 1, y), (x + 1, y), (x, y - 1), (x, y + 1)]
        if open[y * 26 + x] and beside.any(place => wet.has(place)) { wet.add((x, y)) }
      }
    }
  }

  wet.map(((x, y)) => y * 26 + x).sorted()
}

test "agrees with a slow sweep, on mazes" (seed: u32, start: Pixel) {
  var rng = random.new(seed), open: Mask = [true; pixel_count]
  for edit is_open in open { is_open = rng.chance(0.6) }
  expect flood(open, start).sorted() == swept(open, start)
}

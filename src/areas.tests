// Lets tests make random moves. They stay in a small area, so that they often meet.
import random
import ./canvas { Canvas }
import ./game { Game }
import ./grid { Pixel }
import ./move { Move }
import ./stroke { Stroke }

// A rectangle in the top left corner of the canvas.
pub data Area { width: Int, height: Int }

// On a canvas with the usual panels, this is about the first of them.
pub const corner = Area { width: 9, height: 7 }

// Returns a new game, in which all the rest of the canvas is frame.
pub fn Area.as_only_panel(self) -> Game {
  Game(Canvas(grid.mask_where(at => grid.column_of(at) >= @width or grid.row_of(at) >= @height)))
}

pub fn Area.any_pixel(self, edit rng: random.Rng) -> Pixel {
  rng.below(@height) * grid.width + rng.below(@width)
}

// There may be no room for it.
pub fn Area.any_stroke(self, edit rng: random.Rng) -> Stroke {
  loop {
    return Stroke(@any_pixel(edit rng), @any_pixel(edit rng)) catch _ { continue }
  }
}

// It has `gap_count` gaps, unless the stroke is shorter than that.
pub fn Area.any_drawing(self, gap_count: Size, edit rng: random.Rng) -> Move {
  drawn = @any_stroke(edit rng)
  :draw(drawn, rng.sample(drawn.pixels, gap_count))
}

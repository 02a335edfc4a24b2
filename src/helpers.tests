// Lets tests name pixels and strokes as a player would.
import ./canvas { Canvas }
import ./game { Game }
import ./grid { Pixel }
import ./move { Move }
import ./stroke { Stroke }

pub fn pixel(name: Str) -> Pixel { grid.pixel_named(name) else panic("no such pixel") }

pub fn pixels(names: Str) -> List<Pixel> { names.words().map(pixel) }

// Takes both ends, as in "a4 d1".
pub fn line(ends: Str) -> Stroke {
  [from, to] = pixels(ends) else panic("a stroke has two ends")
  Stroke(from, to)
}

// Returns a game on a canvas that has no panels.
pub fn open_game() -> Game { Game(Canvas([false; grid.pixel_count])) }

pub fn draw(ends: Str, gaps: Str = "") -> Move { :draw(line(ends), pixels(gaps)) }
pub fn pour(at: Str) -> Move { :pour(pixel(at)) }

pub fn game_after(moves: [Move]) -> Game {
  var game = open_game()
  for move in moves { _ = game.play(move) }
  game
}

// Random endgames in which the player has no strokes left, with leads on both sides of the total on
// offer.
import random
import ./areas { Area }
import ./computer
import ./game { Game }
import ./grid
import ./move { Move }
import ./suspicion { is_sure }

const panel = Area { width: 12, height: 6 }

// Returns a random game as it stood at each of the computer's turns, after the player's last
// stroke.
fn endgames(seed: Int) -> List<Game> {
  var rng = random.new(u64(seed)), game = panel.as_only_panel(), found = List<Game>()
  for _ in 0..200 {
    // The computer pours more than the player does, so it often leads and has strokes left.
    is_pour = rng.chance(if game.is_turn_of(:computer) { 0.3 } else { 0.02 })
    move: Move = if is_pour {
      :pour(panel.any_pixel(edit rng))
    } else {
      panel.any_drawing(gap_count: if rng.chance(0.2) { 1 } else { 0 }, edit rng)
    }

    _ = game.play(move) catch _ { continue }
    if game.is_turn_of(:computer) and game.history.strokes_left(:player) == 0 { found.push(game) }
  }

  found
}

fn lead(game: Game) -> Int { game.history.score(:computer) - game.history.score(:player) }

// Returns the computer's lead, less a point for each pixel at which the referee would allow a pour.
fn margin(game: Game) -> Int {
  var left = lead(game)
  for at in 0..grid.pixel_count {
    _ = game.after(:pour(at)) catch _ { continue }
    left -= 1
  }

  left
}

// Tries every way that the player could go on. Pours in another order mostly come to the same
// shapes and score, so each of those is only followed once.
fn computer_always_wins(start: Game, seed: u64) -> Bool {
  var waiting: List<Game> = [start], seen = Set<(List<List<grid.Pixel>>, Int)>()
  while waiting.pop() is some(game) {
    if game.history.is_over() {
      if game.history.leader() != :computer { return false }
    } else if game.is_turn_of(:computer) {
      waiting.push(game.after(computer.take_turn(game, seed)))
    } else {
      shapes = game.view(:player).canvas.shapes()
      if not seen.add((shapes, lead(game))) { continue }
      waiting.append([game.after(:pass), game.after(:resign)])
      for shape in shapes { waiting.push(game.after(:pour(shape[0]))) }
    }
  }

  true
}

const game_count = 2000

test "with a lead of more than is on offer, the computer passes, and wins whatever I do" {
  set_time_limit(120s)
  var margins = List<Int>()
  for seed in 0..game_count {
    for game in endgames(seed).filter(each => margin(each) > 0) {
      expect computer_always_wins(game, u64(seed))
      expect computer.take_turn(game, u64(seed)) == :pass
      margins.push(margin(game))
    }
  }

  expect margins.size >= 100 and margins.has(1)
}

test "with any less, it doesn't pass up a shape that it's sure of" {
  set_time_limit(120s)
  var margins = List<Int>()
  for seed in 0..game_count {
    for game in endgames(seed).filter(each => -2 <= margin(each) <= 0) {
      view = game.view(:computer)
      if not view.canvas.shapes().any(shape => is_sure(view, shape)) { continue }
      expect computer.take_turn(game, u64(seed)) != :pass
      margins.push(margin(game))
    }
  }

  expect margins.has(0)
}

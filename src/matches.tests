// Whole games between the computer and players with fixed habits.
import random
import ./canvas { Canvas, Side }
import ./computer
import ./game { Game }
import ./grid
import ./move { Move }
import ./sketch { best_sketch }
import ./stroke { Stroke }
import ./suspicion { Suspicion, weak_spots }
import ./view { View }

table Habit        | bluffs: Bool | calls: Bool {
  honest_and_timid | false        | false
  honest_and_eager | false        | true
  sly_and_timid    | true         | false
  sly_and_eager    | true         | true
}

// Draws where the computer would. It bluffs and calls either whenever it can, or never.
fn Habit.move(self, view: View, edit rng: random.Rng) -> Move {
  seen = view.canvas
  for shape in seen.shapes().sorted_by(shape => -shape.size) {
    walls = weak_spots(seen.blank_pixels(), shape).map(spot => seen.ground[spot])
    if not walls.has(:gap(:player)) and (@calls or not walls.has(:ink(:computer))) {
      return :pour(shape[0])
    }
  }

  some(:draw(drawn, _)) =
    best_sketch(view, Suspicion(view, edit rng), edit rng)?.move else return :pass
  :draw(drawn, if @bluffs and seen.gaps_left(:player) > 0 { [drawn.pixels[0]] } else { [] })
}

// Fails if either side's move is refused.
fn played(seed: u64, player: fn(View, edit random.Rng) -> Move) -> Game {
  var rng = random.new(seed)
  var game = Game(Canvas.with_panels(edit rng))
  while not game.history.is_over() {
    _ = game.play(match game.history.next_side() {
      :player => player(game.view(:player), edit rng)
      :computer => computer.take_turn(game, seed)
    })
  }

  game
}

test "the computer beats each fixed habit in most games" {
  set_time_limit(120s)
  habit = each(Habit.all)
  var wins = 0
  for seed in 0..12 {
    finished = played(u64(seed), (view, edit rng) => habit.move(view, edit rng))
    if finished.history.leader() == :computer { wins += 1 }
  }

  expect wins >= 7
}

test "against itself, there are fills, leaks and wins for both sides" {
  set_time_limit(120s)
  var winners = List<Side?>(), points = List<Int>()
  for seed in 0..12 {
    history = played(u64(seed), (view, edit rng) => computer.decide(view, edit rng)).history
    winners.push(history.leader())
    points.append(history.turns.map(turn => turn.event.points()))
  }

  expect winners.has(:player) and winners.has(:computer)
  expect points.count(won => won > 0) >= 24 and points.count(won => won < 0) >= 24
}

// Makes any move that the rules allow, with no plan.
fn scribble(view: View, edit rng: random.Rng) -> Move {
  if rng.chance(0.3) and rng.choice(view.canvas.shapes()) is some(shape) { return :pour(shape[0]) }
  if view.history.strokes_left(:player) == 0 { return :pass }
  for _ in 0..1000 {
    drawn = Stroke(rng.below(grid.pixel_count), rng.below(grid.pixel_count)) catch _ { continue }
    if not drawn.pixels.all(pixel => view.canvas.is_free(pixel)) { continue }
    gap_count = min(rng.below(3), view.canvas.gaps_left(:player))
    return :draw(drawn, rng.sample(drawn.pixels, gap_count))
  }

  :pass
}

test "the computer's moves are legal, whatever the player scribbles" {
  set_time_limit(120s)
  expect played(u64(each(0..40)), scribble).history.is_over()
}

import ./helpers { draw, game_after, open_game, pixel, pour }
import ./limits

fn scores(game: Game) -> (Int, Int) { (game.history.score(:player), game.history.score(:computer)) }

test "a shape goes to whoever pours it, and not to whoever drew it" {
  expect scores(game_after([draw("a5 e1"), pour("a1")])) == (0, 10)
  expect scores(game_after([draw("a5 e1"), :pass, pour("b2")])) == (10, 0)
}

test "a leak costs what it would have won" {
  expect scores(game_after([draw("a5 e1", "c3"), pour("a1")])) == (0, -10)
}

test "two passes in a row end the game" {
  var game = game_after([:pass, draw("a5 e1"), pour("a1"), :pass])
  expect not game.history.is_over()
  _ = game.play(:pass)
  expect game.history.is_over() and game.history.leader() == :player
  expect game.play(draw("h1 h2")) fails :game_over
  expect game_after([:pass, :pass]).history.leader() is none
}

test "resigning loses, even when ahead" {
  game = game_after([draw("a5 e1"), :pass, pour("a1"), :pass, :resign])
  expect game.history.is_over() and game.history.leader() == :computer
}

test "each side has its own strokes" {
  var game = open_game()
  for row in 1..=limits.strokes_per_side {
    _ = game.play(draw("a{row} b{row}"))
    _ = game.play(:pass)
  }

  expect game.play(draw("h1 h2")) fails :no_strokes_left
  expect game.history.strokes_left(:computer) == limits.strokes_per_side
}

test "each side has its own gaps, and one that's named twice counts once" {
  var game = game_after([draw("a1 f1", "a1 b1 c1 d1 d1"), draw("a3 f3", "a3 b3 c3 d3 e3")])
  expect game.play(draw("a5 f5", "a5 b5")) fails :too_many_gaps(1)
  _ = game.play(draw("a5 f5", "a5 a5"))
  expect game.play(draw("a7 f7", "a7")) fails :too_many_gaps(0)
}

test "a gap shows only to its owner, until paint finds it" {
  var game = game_after([draw("a5 e1", "c3")])
  expect game.view(:computer) == game_after([draw("a5 e1")]).view(:computer)
  expect game.view(:player).canvas.ground[pixel("c3")] == :gap(:player)
  _ = game.play(pour("a1"))
  expect game.view(:computer).canvas.ground[pixel("c3")] == :gap(:player)
}

test "the real canvas is given out only at the end" {
  var game = game_after([:pass, draw("a5 e1", "c3"), :pass])
  expect game.final_canvas() is none
  _ = game.play(:pass)
  expect game.final_canvas()?.ground[pixel("c3")] == :gap(:computer)
}

import ./game { Game }
import ./helpers { draw, game_after, line, pour }

fn sketch_for(game: Game, seed: Int) -> Sketch? {
  var rng = random.new(seed)
  view = game.view(:computer)
  best_sketch(view, Suspicion(view, edit rng), edit rng)
}

// Returns how many of 40 strokes that the computer might draw next have a gap.
fn bluff_count(game: Game) -> Int {
  var count = 0
  for seed in 0..40 {
    if sketch_for(game, seed)?.move is some(:draw(_, [_])) { count += 1 }
  }

  count
}

test "a spanning stroke goes from one line or edge to another" {
  found = spanning_strokes(game_after([draw("e1 e4")]).view(:computer).canvas.free_pixels())
  expect found.has(line("u1 z6")) and found.has(line("a2 d2"))
  expect not found.has(line("a2 c2")) and not found.has(line("a5 f5"))
}

test "a stroke fences off a large shape, which leaks just if it was a bluff" {
  var game = game_after([:pass])
  sketch = sketch_for(game, each(0..8)) else panic("it has strokes")
  :draw(_, gaps) = sketch.move else panic("a sketch is a stroke")
  _ = game.play(sketch.move)
  [shape] = game.view(:player).canvas.shapes() else panic("it makes one shape")
  expect shape.size >= 10
  expect game.play(:pour(shape[0])).event is :poured(poured) and poured.held == gaps.is_empty()
}

test "it bluffs more against a player who pours than one who doesn't" {
  opening: List<Move> = [:pass, draw("a3 c1")]
  eager = game_after(opening + [pour("a1"), draw("z3 x1"), pour("z1")])
  timid = game_after(opening + [draw("m5 m5"), draw("z3 x1"), draw("p5 p5")])
  expect bluff_count(eager) >= 30
  expect 5 <= bluff_count(timid) <= 20
}

test "it leaves no gap when it has none left" {
  expect bluff_count(game_after([:pass, draw("h7 m7", "h7 i7 j7 k7 l7"), :pass])) == 0
}

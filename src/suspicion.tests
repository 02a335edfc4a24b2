import ./helpers { draw, game_after, pixel, pixels, pour }
import ./move { Move }

fn suspicion_after(moves: [Move]) -> Suspicion {
  var rng = random.new(1)
  Suspicion(game_after(moves).view(:computer), edit rng)
}

// Returns the computer's estimate that the shape at a1 holds.
fn corner_chance(moves: [Move]) -> F64 {
  blank = game_after(moves).view(:computer).canvas.blank_pixels()
  suspicion_after(moves).hold_chance(flood(blank, pixel("a1")))
}

test "a weak spot has the shape on one side, and other blank pixels on another" {
  blank = game_after([draw("a3 c1"), draw("b3 c2")]).view(:player).canvas.blank_pixels()
  expect weak_spots(blank, pixels("a1 b1 a2")).sorted() == pixels("c1 a3")
}

test "the player's new shape is about as likely to leak as to hold" {
  expect 0.37 < corner_chance([draw("a5 e1")]) < 0.53
}

test "each turn that the player leaves it makes a gap more likely" {
  once = corner_chance([draw("a5 e1"), draw("m5 m6"), draw("p5 p6")])
  twice = corner_chance([draw("a5 e1"), draw("m5 m6"), draw("p5 p6"), draw("r5 r6"), :pass])
  expect 0.14 < once < 0.26
  expect 0.04 < twice < 0.1
}

test "the suspicion falls on the outline that was avoided" {
  suspicion = suspicion_after([draw("a5 e1"), draw("m5 m6"), draw("p5 p9")])
  expect suspicion.solid_chance(pixels("a5 b4 c3 d2 e1")) < 0.26
  expect suspicion.solid_chance(pixels("p5 p6 p7 p8 p9")) > 0.37
}

test "avoiding a shape says less if the computer drew part of it" {
  chance = corner_chance([draw("a4 d4"), draw("e1 e4"), :pass])
  expect 0.3 < chance < 0.45
}

test "pouring a larger shape first isn't a tell" {
  chance = corner_chance([draw("a5 e1"), draw("z6 u1"), pour("z1")])
  expect 0.37 < chance < 0.53
}

test "the computer is sure of its own strokes" {
  expect corner_chance([:pass, draw("a5 e1")]) == 1.0
  expect corner_chance([:pass, draw("a5 e1", "c3")]) == 0.0
}

test "a stroke that has held paint is trusted from its other side" {
  moves = [draw("a4 c4"), draw("d1 d6"), :pass, draw("a7 c7"), pour("a5")]
  expect corner_chance(moves) == 1.0
}

test "once all of the player's gaps are found, the rest is solid" {
  moves = [draw("z6 u1", "z6 y5 x4 w3 v2"), draw("t1 t6"), :pass, draw("u7 z7"), pour("z1"), :pass]
  expect corner_chance(moves + [draw("a5 e1")]) == 1.0
}

test "it comes to trust a player whose strokes keep holding" {
  moves: List<Move> = [
    draw("z3 x1"),
    pour("z1"),
    draw("a11 c13"),
    pour("a13"),
    draw("z11 x13"),
    pour("z13"),
  ]
  expect 0.65 < corner_chance(moves + [draw("a5 e1")]) < 0.8
}

import ./helpers { draw, game_after, pixel, pour }
import ./limits

// Returns how many of 40 seeds make the computer pour at a1.
fn pour_count(moves: [Move]) -> Int {
  position = game_after(moves)
  var count = 0
  for seed in 0..40 {
    if take_turn(position, u64(seed)) == pour("a1") { count += 1 }
  }

  count
}

test "it sometimes calls a new shape, and as often whether or not there's a gap" {
  expect 6 <= pour_count([draw("a5 e1")]) <= 24
  expect pour_count([draw("a5 e1", "c3")]) == pour_count([draw("a5 e1")])
}

test "it stays out of a shape that the player has avoided" {
  expect pour_count([draw("a5 e1"), draw("m5 m6"), draw("p5 p6")]) == 0
}

test "it usually takes its own solid shape, and never its own trap" {
  expect 24 <= pour_count([:pass, draw("a5 e1"), draw("p5 p6")]) <= 38
  expect pour_count([:pass, draw("a5 e1", "c3"), draw("p5 p6")]) == 0
}

test "when it's ahead and the player passes, it takes the win" {
  ahead = game_after([draw("a5 e1"), pour("a1"), :pass])
  expect take_turn(ahead, 1) == :pass
}

// The computer leads by a point, and the player has passed. Three strokes wall a1 in, so few
// samples have gaps that line up.
test "it isn't sure of a shape just because its samples happened to miss the leak" {
  moves: List<Move> = [
    draw("b1 b6", "b1"),
    draw("z2 y1"),
    draw("c1 c6", "c1"),
    pour("z1"),
    draw("d1 d6", "d1"),
    draw("a2 a2"),
    :pass,
  ]
  expect pour_count(moves) == 0
  for seed in 0..40 {
    expect stated_chance(game_after(moves), pixel("a1"), u64(seed)) is not none
  }
}

test "it takes the win even over a shape that can't leak" {
  ahead = game_after([draw("z2 y1"), pour("z1"), draw("m5 m6"), draw("a5 e1"), :pass])
  for seed in 0..40 { expect take_turn(ahead, u64(seed)) == :pass }
}

test "rather than lose by passing, it takes a long shot" {
  var moves: List<Move> = [draw("a5 e1"), draw("z2 y1"), pour("z1")]
  for row in 2..=limits.strokes_per_side { moves.append([draw("m{row} m{row}"), :pass]) }
  expect pour_count(moves) == 40
}

fn corner_doubt(moves: [Move]) -> F64? { stated_chance(game_after(moves), pixel("a1"), 1) }

test "it states a chance only for a pour that might leak" {
  expect corner_doubt([draw("a5 e1")]) is some(chance) and 0.37 < chance < 0.53
  expect corner_doubt([:pass, draw("a5 e1"), :pass]) is none
}

test "the chance that it states doesn't give away its own gap behind the player's wall" {
  solid = corner_doubt([:pass, draw("b3 c2"), draw("a3 c1")])
  expect solid is not none
  expect corner_doubt([:pass, draw("b3 c2", "c2"), draw("a3 c1")]) == solid
}

import ./helpers { draw, game_after, pixel, pixels, pour }
import ./move { Move }

fn corner_verdict(moves: [Move]) -> Verdict {
  seen = game_after(moves).view(:player).canvas
  judge(seen, seen.shape_at(pixel("a1")))
}

// The computer walls a1 in with this many diagonals, each against the last.
fn thick_wall(thickness: Int) -> List<Move> {
  var moves = List<Move>()
  for ends in ["a2 b1", "a3 c1", "a4 d1", "a5 e1", "a6 f1"][..thickness] {
    moves.append([:pass, draw(ends)])
  }

  moves
}

test "the player's own wall is safe or leaks, and seeping is holding" {
  expect corner_verdict([draw("a3 c1")]) == :safe
  expect corner_verdict([draw("a3 c1", "a3 b2")]) == :leaks(pixels("b2 a3"))
  expect corner_verdict([draw("a3 c1", "b2"), :pass, draw("b3 c2")]) == :safe
}

test "the computer's wall is at risk, whether or not it has a gap" {
  expect corner_verdict([:pass, draw("a3 c1", each("", "b2"))]) == :at_risk(1, pixels("c1 b2 a3"))
}

test "the player's gap leads to the computer's ink behind it" {
  expect corner_verdict([draw("a3 c1", "b2"), draw("a4 d1")]) == :at_risk(1, pixels("c2 b3"))
}

test "a thick wall needs a gap in each layer" {
  thickness = each(1..=5)
  :at_risk(gap_count, among) = corner_verdict(thick_wall(thickness)) else panic("it's at risk")
  expect gap_count == thickness and among.size == thickness * (thickness + 3) / 2
}

test "a wall is safe once it's thicker than the gaps that are left" {
  one_found: List<Move> = [draw("z3 x1"), draw("z2 y1", "y1"), pour("z1"), draw("m7 m7")]
  expect corner_verdict(one_found + thick_wall(4)) is :at_risk(4, _)
  expect corner_verdict(one_found + thick_wall(5)) == :safe
}

test "ink that has stopped paint is solid" {
  expect corner_verdict([draw("a4 d1"), draw("a2 b1"), pour("b2")]) == :safe
}

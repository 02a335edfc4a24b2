// Sessions in which a line is mistyped or a move is refused, played through the real main.
import server/scenarios
import ./harness { expect_session, transcript }

fn from_final_picture(output: Str) -> Text {
  output.cut_text("THE FINAL PICTURE").1 else panic("no ending")
}

test "a mistake is explained, and costs nothing" with scenarios {
  mistakes = "paint\npour m3\npour j1\ndraw a1 a7\ndraw h1 k1\ndraw a1 a6 gap a1 a2 a3 a4 a5 a6\n"
  output = transcript(1, concat([mistakes, [0xff], "\nlook\nhelp\ndraw a5 e1\n"]))
  for answer in [
    "The commands are draw, pour, pass, try, check, cuts, moves, look, help and quit.",
    "The region at m3 has 48 pixels. Cut it down to 20 or fewer first.",
    "j1 isn't blank.",
    "That's 7 pixels, and a stroke has at most 6.",
    "You have 5 gaps left.",
  ] {
    expect output.contains("Your move:\n{answer}\nYour move:\n")
  }

  expect from_final_picture(output) == from_final_picture(transcript(1, "draw a5 e1\n"))
}

test "a mistyped move is told how to type it, and an empty line looks" with scenarios {
  expect_session(1, """
    > draw
    Name both ends, as in: draw a5 e1. To leave a gap: draw a5 e1 gap c3
    > draw a5
    Name both ends, as in: draw a5 e1. To leave a gap: draw a5 e1 gap c3
    > draw a5 e1 gap
    Name both ends, as in: draw a5 e1. To leave a gap: draw a5 e1 gap c3
    > draw a5 e1 c3
    Name both ends, as in: draw a5 e1. To leave a gap: draw a5 e1 gap c3
    > pour
    Name one pixel of a shape, as in: pour a1
    > pour a1 a2
    Name one pixel of a shape, as in: pour a1
    > draw a0 a3
    A pixel is a column and a row, from a1 to z13.
    > draw a5 e1 gap c33
    A pixel is a column and a row, from a1 to z13.
    > pour a14
    A pixel is a column and a row, from a1 to z13.
    > pass a1
    The commands are draw, pour, pass, try, check, cuts, moves, look, help and quit.
    > quit now
    The commands are draw, pour, pass, try, check, cuts, moves, look, help and quit.
    > ?
    ONE MISSING PIXEL
    Fence off a shape of up to 20 pixels, and either side may pour paint into it.
    If it holds, the pourer wins a point a pixel. If it leaks, the pourer loses as
    many, and the spill ruins all that it reaches. You each have 9 strokes, and
    5 gaps to hide in them. Mind your tells: the computer sees what you don't pour.
      draw a5 e1          a solid stroke: up to 6 pixels, straight or diagonal
      draw a5 e1 gap c3   the same to its eyes, but with c3 left out
      pour a1             pour into the shape at a1
      pass                two passes in a row end the game
      try a5 e1 gap c3    see a stroke before you draw it
      check, check a1     which shapes are safe to pour
      cuts, cuts a1       strokes that make a safe shape
      moves               the game so far
      look, help, quit
    >
    Nothing to pour.
    > draw a5 e1
    You draw a5 to e1.
    The computer draws d8 to d13.
    Shapes: a1 for 10, a8 for 18.
    >
    Shapes: a1 for 10, a8 for 18.
    > quit
    You resign.
    THE FINAL PICTURE
    Your gaps: none.
    Its gaps: d11 (hidden).
    Final score: you 0, computer 0. You resigned, so the computer wins.
    To play this canvas again, use --seed 1.
    """)
}

test "the last gaps can be used, and no more" with scenarios {
  expect_session(1, """
    > draw a1 b3
    A stroke has to follow a row, a column or a diagonal.
    > draw h1 k1
    j1 isn't blank.
    > draw a5 e1 gap a1
    a1 isn't on that stroke, so it can't be its gap.
    > draw k1 p1 gap k1 l1 m1 n1 o1 p1
    You have 5 gaps left.
    > draw k1 p1 gap k1 l1 m1 n1 n1
    You draw k1 to p1.
    The computer draws o8 to o13.
    Shapes: p8 for 18.
    > draw k3 p3 gap k3 l3
    You have 1 gap left.
    > draw l1 l1
    l1 isn't blank.
    > pour l1
    l1 isn't blank.
    > draw k3 p3 gap k3 k3
    You draw k3 to p3.
    The computer draws f8 to f13.
    Shapes: g8 for 18, p8 for 18.
    > draw k5 p5 gap k5
    You have 0 gaps left.
    > try k5 p5 gap k5
    You have 0 gaps left.
    > draw k5 p5
    You draw k5 to p5.
    The computer draws e10 to b13.
    Shapes: a8 for 20, g8 for 18, p8 for 18, e11 for 6.
    > check
    a8 for 20: at risk from 1 gap, among f8, f9, e10, d11, c12, b13.
    g8 for 18: at risk from 1 gap, among f8, f9, f11, f12, f13.
    p8 for 18: at risk from 1 gap, among o8, o9, o10, o11, o12, o13.
    e11 for 6: at risk from 1 gap, among e10, d11, f11, c12, f12, b13, f13.
    > quit
    You resign.
    THE FINAL PICTURE
    Your gaps: k1 (hidden), l1 (hidden), m1 (hidden), n1 (hidden), k3 (hidden).
    Its gaps: o8 (hidden), d11 (hidden), f13 (hidden).
    Final score: you 0, computer 0. You resigned, so the computer wins.
    To play this canvas again, use --seed 1.
    """)
}

test "odd spacing and line ends aren't mistakes, with the greatest seed" with scenarios {
  seed = u64.max_value()
  expect_session(seed, """
    > draw a2 b1
    You draw a2 to b1.
    The computer draws e1 to e6.
    Shapes: a1 for 1, f1 for 18.
    > try a1 a1
    If you draw a1:
    f1 for 18: at risk from 1 gap, among e1, e2, e3, e4, e5, e6.
    > pass
    You pass.
    The computer draws d8 to d13.
    Shapes: a1 for 1, f1 for 18, a8 for 18.
    > quit
    You resign.
    THE FINAL PICTURE
    Your gaps: none.
    Its gaps: e5 (hidden).
    Final score: you 0, computer 0. You resigned, so the computer wins.
    To play this canvas again, use --seed 18446744073709551615.
    """)
  expect transcript(seed, "  DRAW\tA2  b1 \r\ntry a1 a1\r\npass")
    == transcript(seed, "draw a2 b1\ntry a1 a1\npass\nquit\n")
}

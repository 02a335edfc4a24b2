// Sessions in which the computer states its chances, played through the real main.
import server/scenarios
import ./harness { expect_session }

test "a chance in the eighties takes an" with scenarios {
  expect_session(316, """
    > draw e1 h4
    You draw e1 to h4.
    The computer pours at f1. It holds: +6.
    It gave that a 50% chance of holding.
    Nothing to pour.
    > draw c1 h6
    You draw c1 to h6.
    The computer pours at e2. It holds: +1.
    It gave that an 85% chance of holding.
    Shapes: d1 for 1, f3 for 1, g4 for 1, h5 for 1.
    > quit
    You resign.
    THE FINAL PICTURE
    The computer pours at f1. It holds: +6.
    The computer pours at e2. It holds: +1.
    Your gaps: none.
    Its gaps: none.
    Final score: you 0, computer 7. You resigned, so the computer wins.
    To play this canvas again, use --seed 316.
    """)
}

// The computer falls behind and takes a long shot, and the player then resigns while ahead.
pub const long_shot_seed: u64 = 2727
pub const long_shot_session = """
  > draw i2 h1
  You draw i2 to h1.
  The computer pours at i1. It holds: +1.
  It gave that a 53% chance of holding.
  Nothing to pour.
  > draw i3 f6
  You draw i3 to f6.
  The computer pours at i4. It holds: +6.
  It gave that a 56% chance of holding.
  Nothing to pour.
  > draw g1 g1
  You draw g1.
  The computer draws d8 to d13.
  Shapes: a8 for 18.
  > pour a8
  You pour at a8. It holds: +18.
  The computer draws f8 to i11.
  Shapes: e8 for 20, g8 for 6.
  > pour e8
  You pour at e8. It holds: +20.
  The computer pours at g8. It holds: +6.
  Nothing to pour.
  > draw q5 q5 gap q5
  You draw q5.
  The computer draws v9 to v13.
  Shapes: s9 for 15, w9 for 20.
  > pass
  You pass.
  The computer draws y9 to z10.
  Shapes: s9 for 15, w9 for 17, z9 for 1.
  > pass
  You pass.
  The computer draws w12 to x13.
  Shapes: s9 for 15, w9 for 14, z9 for 1, w13 for 1.
  > draw q4 n1 gap q4
  You draw q4 to n1.
  The computer pours at w13. It holds: +1.
  Shapes: o1 for 6, s9 for 15, w9 for 14, z9 for 1.
  > draw z9 z9
  You draw z9.
  The computer draws a1 to e5.
  Shapes: b1 for 20, o1 for 6, a2 for 15, s9 for 15, w9 for 14.
  > pour a2
  You pour at a2. It holds: +15.
  The computer pours at b1. It holds: +20.
  Shapes: o1 for 6, s9 for 15, w9 for 14.
  > draw o3 o3 gap o3
  You draw o3.
  The computer draws t9 to s10.
  Shapes: o1 for 6, s9 for 1, u9 for 12, w9 for 14.
  > draw u9 s11
  You draw u9 to s11.
  The computer pours at s9. It seeps into t9, but holds: +1.
  Shapes: o1 for 6, w9 for 14, u10 for 9.
  > draw z11 z13
  You draw z11 to z13.
  The computer draws s2 to x7.
  Shapes: o1 for 6, s3 for 15, w9 for 11, u10 for 9.
  > pour w9
  You pour at w9. It LEAKS through y9, v10, over 9 more pixels: -11.
  The computer draws z2 to u7.
  Shapes: o1 for 6, s1 for 20, s3 for 11, z3 for 11, v7 for 2.
  > pass
  You pass.
  The computer pours at v7. It holds: +2.
  Shapes: o1 for 6, s1 for 20, s3 for 11, z3 for 11.
  > pass
  You pass.
  The computer pours at o1. It LEAKS through o3, q4, q5, over 23 more pixels: -6.
  It gave that a 1% chance of holding.
  Shapes: s1 for 20, s3 for 11, z3 for 11.
  > quit
  You resign.
  THE FINAL PICTURE
  The computer pours at i1. It holds: +1.
  The computer pours at i4. It holds: +6.
  You pour at a8. It holds: +18.
  You pour at e8. It holds: +20.
  The computer pours at g8. It holds: +6.
  The computer pours at w13. It holds: +1.
  You pour at a2. It holds: +15.
  The computer pours at b1. It holds: +20.
  The computer pours at s9. It seeps into t9, but holds: +1.
  You pour at w9. It LEAKS through y9, v10, over 9 more pixels: -11.
  The computer pours at v7. It holds: +2.
  The computer pours at o1. It LEAKS through o3, q4, q5, over 23 more pixels: -6.
  Your gaps: o3 (found), q4 (found), q5 (found).
  Its gaps: s2 (hidden), x4 (hidden), t9 (found), y9 (found), v10 (found).
  Final score: you 42, computer 31. You resigned, so the computer wins.
  To play this canvas again, use --seed 2727.
  """

test "the longest shot is told as 1%" with scenarios {
  expect_session(long_shot_seed, long_shot_session)
}

test "five traps in a row leave it no warier than it began" with scenarios {
  expect_session(85, """
    > draw b1 f5 gap c2
    You draw b1 to f5.
    The computer pours at a1. It LEAKS through c2, over 20 more pixels: -15.
    It gave that a 44% chance of holding.
    Nothing to pour.
    > draw m1 m6 gap m6
    You draw m1 to m6.
    The computer pours at j1. It LEAKS through m6, over 24 more pixels: -18.
    It gave that a 48% chance of holding.
    Nothing to pour.
    > draw v1 v6 gap v5
    You draw v1 to v6.
    The computer pours at s1. It LEAKS through v5, over 24 more pixels: -18.
    It gave that a 47% chance of holding.
    Nothing to pour.
    > draw m8 m13 gap m8
    You draw m8 to m13.
    The computer pours at j8. It LEAKS through m8, over 24 more pixels: -18.
    It gave that a 45% chance of holding.
    Nothing to pour.
    > draw v8 v13 gap v10
    You draw v8 to v13.
    The computer pours at s8. It LEAKS through v10, over 24 more pixels: -18.
    It gave that a 46% chance of holding.
    Nothing to pour.
    > quit
    You resign.
    THE FINAL PICTURE
    The computer pours at a1. It LEAKS through c2, over 20 more pixels: -15.
    The computer pours at j1. It LEAKS through m6, over 24 more pixels: -18.
    The computer pours at s1. It LEAKS through v5, over 24 more pixels: -18.
    The computer pours at j8. It LEAKS through m8, over 24 more pixels: -18.
    The computer pours at s8. It LEAKS through v10, over 24 more pixels: -18.
    Your gaps: c2 (found), v5 (found), m6 (found), m8 (found), v10 (found).
    Its gaps: none.
    Final score: you 0, computer -87. You resigned, so the computer wins.
    To play this canvas again, use --seed 85.
    """)
}

// The player has one gap left, and i1 could only leak through two. This is where suspicion.is_sure
// differs from verdict.is_safe.
test "a shape that's safe only by counting gaps is told as 99%" with scenarios {
  expect_session(3958, """
    > draw o8 o13 gap o12 o10 o11 o13
    You draw o8 to o13.
    The computer pours at p8. It LEAKS through o10, o11, o12, o13, over 36 more pixels: -6.
    It gave that a 47% chance of holding.
    Nothing to pour.
    > draw o1 j6
    You draw o1 to j6.
    The computer draws c9 to g13.
    Shapes: a9 for 20, d9 for 10.
    > draw y1 u5
    You draw y1 to u5.
    The computer pours at z1. It holds: +15.
    It gave that a 59% chance of holding.
    Shapes: a9 for 20, d9 for 10.
    > draw n1 i6
    You draw n1 to i6.
    The computer pours at i1. It holds: +15.
    It gave that a 99% chance of holding.
    Shapes: a9 for 20, d9 for 10.
    > quit
    You resign.
    THE FINAL PICTURE
    The computer pours at p8. It LEAKS through o10, o11, o12, o13, over 36 more pixels: -6.
    The computer pours at z1. It holds: +15.
    The computer pours at i1. It holds: +15.
    Your gaps: o10 (found), o11 (found), o12 (found), o13 (found).
    Its gaps: c9 (hidden).
    Final score: you 0, computer 24. You resigned, so the computer wins.
    To play this canvas again, use --seed 3958.
    """)
}

// Sessions in which the player lists the moves so far, played through the real main.
import server/scenarios
import ./harness { expect_session, replies }

test "mistakes and commands that use no turn aren't listed" with scenarios {
  expect_session(1, """
    > moves
    No moves yet.
    > help
    ONE MISSING PIXEL
    Fence off a shape of up to 20 pixels, and either side may pour paint into it.
    If it holds, the pourer wins a point a pixel. If it leaks, the pourer loses as
    many, and the spill ruins all that it reaches. You each have 9 strokes, and
    5 gaps to hide in them. Mind your tells: the computer sees what you don't pour.
      draw a5 e1          a solid stroke: up to 6 pixels, straight or diagonal
      draw a5 e1 gap c3   the same to its eyes, but with c3 left out
      pour a1             pour into the shape at a1
      pass                two passes in a row end the game
      try a5 e1 gap c3    see a stroke before you draw it
      check, check a1     which shapes are safe to pour
      cuts, cuts a1       strokes that make a safe shape
      moves               the game so far
      look, help, quit
    > moves 3
    The commands are draw, pour, pass, try, check, cuts, moves, look, help and quit.
    > move
    The commands are draw, pour, pass, try, check, cuts, moves, look, help and quit.
    > draw a1 a7
    That's 7 pixels, and a stroke has at most 6.
    > pour m3
    The region at m3 has 48 pixels. Cut it down to 20 or fewer first.
    > try a5 e1 gap c3
    If you draw a5 to e1:
    a1 for 10: leaks through c3.
    f1 for 39: too large.
    > check
    Nothing to pour.
    > cuts a1
    draw d1 d6: a1 for 18.
    draw f1 f6: g1 for 18.
    draw a1 f6: a2 for 15.
    draw d1 i6: e1 for 15.
    draw f1 a6: a1 for 15.
    The computer moves next, and may pour your shape first or draw in it.
    > look
    Nothing to pour.
    > MOVES
    No moves yet.
    """)
}

test "a leak puts the computer's gap in its stroke's line" with scenarios {
  expect_session(13, """
    > draw k1 k5 gap k1
    You draw k1 to k5.
    The computer draws m1 to m5.
    Shapes: i1 for 10, l1 for 5, n1 for 20.
    > pour l1
    You pour at l1. It LEAKS through k1, m1, over 30 more pixels: -5.
    The computer draws c9 to g13.
    Shapes: a9 for 20, d9 for 10.
    > moves
    1. You draw k1 to k5, with a gap at k1.
    2. The computer draws m1 to m5, with a gap at m1.
    3. You pour at l1. It LEAKS through k1, m1, over 30 more pixels: -5.
    4. The computer draws c9 to g13.
    > moves
    1. You draw k1 to k5, with a gap at k1.
    2. The computer draws m1 to m5, with a gap at m1.
    3. You pour at l1. It LEAKS through k1, m1, over 30 more pixels: -5.
    4. The computer draws c9 to g13.
    > look
    Shapes: a9 for 20, d9 for 10.
    """)
}

test "a gap is named once, and a pour is listed without its chance" with scenarios {
  expect_session(37, """
    > draw j13 j9 gap j13
    You draw j13 to j9.
    The computer pours at i9. It LEAKS through j13, over 35 more pixels: -5.
    It gave that a 43% chance of holding.
    Nothing to pour.
    > moves
    1. You draw j13 to j9, with a gap at j13.
    2. The computer pours at i9. It LEAKS through j13, over 35 more pixels: -5.
    > draw s9 s13 gap s12 s11 s12
    You draw s9 to s13.
    The computer draws x9 to x13.
    Shapes: t9 for 20, y9 for 10.
    > moves
    1. You draw j13 to j9, with a gap at j13.
    2. The computer pours at i9. It LEAKS through j13, over 35 more pixels: -5.
    3. You draw s9 to s13, with gaps at s11, s12.
    4. The computer draws x9 to x13.
    > draw s9 s9
    s9 isn't blank.
    > check
    t9 for 20: at risk from 1 gap, among x9, x10, x11, x12, x13.
    y9 for 10: at risk from 1 gap, among x9, x10, x11, x12, x13.
    > pour t9
    You pour at t9. It seeps into s11, s12, but holds: +20.
    The computer pours at y9. It holds: +10.
    Nothing to pour.
    > moves
    1. You draw j13 to j9, with a gap at j13.
    2. The computer pours at i9. It LEAKS through j13, over 35 more pixels: -5.
    3. You draw s9 to s13, with gaps at s11, s12.
    4. The computer draws x9 to x13.
    5. You pour at t9. It seeps into s11, s12, but holds: +20.
    6. The computer pours at y9. It holds: +10.
    """)
}

test "a stroke of one pixel is listed with its gap" with scenarios {
  expect_session(895, """
    > draw k8 p13
    You draw k8 to p13.
    The computer pours at k9. It holds: +15.
    It gave that a 45% chance of holding.
    Nothing to pour.
    > draw q13 q13 gap q13
    You draw q13.
    The computer pours at l8. It seeps into q13, but holds: +20.
    Nothing to pour.
    > moves
    1. You draw k8 to p13.
    2. The computer pours at k9. It holds: +15.
    3. You draw q13, with a gap at q13.
    4. The computer pours at l8. It seeps into q13, but holds: +20.
    > draw f6 f1 gap f1
    You draw f6 to f1.
    The computer pours at g1. It LEAKS through f1, over 30 more pixels: -18.
    It gave that a 43% chance of holding.
    Nothing to pour.
    > Moves
    1. You draw k8 to p13.
    2. The computer pours at k9. It holds: +15.
    3. You draw q13, with a gap at q13.
    4. The computer pours at l8. It seeps into q13, but holds: +20.
    5. You draw f6 to f1, with a gap at f1.
    6. The computer pours at g1. It LEAKS through f1, over 30 more pixels: -18.
    """)
}

test "earlier lines stand as the list grows, and a pass is listed" with scenarios {
  expect_session(8, """
    > draw w1 z4
    You draw w1 to z4.
    The computer draws d8 to d13.
    Shapes: x1 for 6, a8 for 18.
    > moves
    1. You draw w1 to z4.
    2. The computer draws d8 to d13.
    > pour a8
    You pour at a8. It holds: +18.
    The computer draws e9 to i9.
    Shapes: x1 for 6, e8 for 5, e10 for 20.
    > draw t9 u8 gap t9
    You draw t9 to u8.
    The computer pours at t8. It LEAKS through t9, over 39 more pixels: -1.
    It gave that a 44% chance of holding.
    Shapes: x1 for 6, e8 for 5, e10 for 20.
    > draw z5 y5
    You draw z5 to y5.
    The computer draws e12 to f13.
    Shapes: x1 for 6, e8 for 5, e10 for 17, e13 for 1.
    > draw h13 e10 gap g12 e10
    You draw h13 to e10.
    The computer pours at e8. It LEAKS through e9, e10, g12, over 13 more pixels: -5.
    Shapes: x1 for 6, e13 for 1.
    > pass
    You pass.
    The computer pours at e13. It holds: +1.
    Shapes: x1 for 6.
    > moves
    1. You draw w1 to z4.
    2. The computer draws d8 to d13.
    3. You pour at a8. It holds: +18.
    4. The computer draws e9 to i9, with a gap at e9.
    5. You draw t9 to u8, with a gap at t9.
    6. The computer pours at t8. It LEAKS through t9, over 39 more pixels: -1.
    7. You draw z5 to y5.
    8. The computer draws e12 to f13.
    9. You draw h13 to e10, with gaps at e10, g12.
    10. The computer pours at e8. It LEAKS through e9, e10, g12, over 13 more pixels: -5.
    11. You pass.
    12. The computer pours at e13. It holds: +1.
    """)
}

test "the computer's pass is listed, and each of its gaps that was found" with scenarios {
  expect_session(1135, """
    > draw u9 y13 gap w11
    You draw u9 to y13.
    The computer pours at v9. It LEAKS through w11, over 25 more pixels: -15.
    It gave that a 46% chance of holding.
    Nothing to pour.
    > pass
    You pass.
    The computer draws h8 to c13.
    Shapes: h9 for 15.
    > pour h9
    You pour at h9. It LEAKS through f10, over 35 more pixels: -15.
    The computer draws g1 to c5.
    Shapes: a1 for 20, h1 for 15.
    > pour h1
    You pour at h1. It LEAKS through c5, over 20 more pixels: -15.
    The computer draws m8 to m13.
    Shapes: j8 for 18, n8 for 18.
    > pour j8
    You pour at j8. It LEAKS through m13, over 18 more pixels: -18.
    The computer draws m1 to m6.
    Shapes: j1 for 18, n1 for 18.
    > pour n1
    You pour at n1. It LEAKS through m3, over 18 more pixels: -18.
    The computer draws u1 to z6.
    Shapes: v1 for 15.
    > pour v1
    You pour at v1. It LEAKS through x4, over 42 more pixels: -15.
    The computer passes.
    Nothing to pour.
    If you pass now, the game ends.
    > moves
    1. You draw u9 to y13, with a gap at w11.
    2. The computer pours at v9. It LEAKS through w11, over 25 more pixels: -15.
    3. You pass.
    4. The computer draws h8 to c13, with a gap at f10.
    5. You pour at h9. It LEAKS through f10, over 35 more pixels: -15.
    6. The computer draws g1 to c5, with a gap at c5.
    7. You pour at h1. It LEAKS through c5, over 20 more pixels: -15.
    8. The computer draws m8 to m13, with a gap at m13.
    9. You pour at j8. It LEAKS through m13, over 18 more pixels: -18.
    10. The computer draws m1 to m6, with a gap at m3.
    11. You pour at n1. It LEAKS through m3, over 18 more pixels: -18.
    12. The computer draws u1 to z6, with a gap at x4.
    13. You pour at v1. It LEAKS through x4, over 42 more pixels: -15.
    14. The computer passes.
    > pass
    You pass.
    THE FINAL PICTURE
    The computer pours at v9. It LEAKS through w11, over 25 more pixels: -15.
    You pour at h9. It LEAKS through f10, over 35 more pixels: -15.
    You pour at h1. It LEAKS through c5, over 20 more pixels: -15.
    You pour at j8. It LEAKS through m13, over 18 more pixels: -18.
    You pour at n1. It LEAKS through m3, over 18 more pixels: -18.
    You pour at v1. It LEAKS through x4, over 42 more pixels: -15.
    Your gaps: w11 (found).
    Its gaps: m3 (found), x4 (found), c5 (found), f10 (found), m13 (found).
    Final score: you -81, computer -15. The computer wins.
    To play this canvas again, use --seed 1135.
    """)
}

test "a pass that was made for the player is listed without its reason" with scenarios {
  expect_session(568, """
    > draw v6 s3
    You draw v6 to s3.
    The computer pours at s4. It holds: +6.
    It gave that a 45% chance of holding.
    Nothing to pour.
    > draw q2 m6
    You draw q2 to m6.
    The computer pours at q3. It holds: +10.
    It gave that a 56% chance of holding.
    Nothing to pour.
    > draw k3 m5 gap l4 k3
    You draw k3 to m5.
    The computer pours at k1. It LEAKS through k3, l4, over 5 more pixels: -19.
    It gave that a 72% chance of holding.
    Nothing to pour.
    > draw p8 q9 gap p8
    You draw p8 to q9.
    The computer pours at q8. It LEAKS through p8, over 39 more pixels: -1.
    It gave that a 59% chance of holding.
    Nothing to pour.
    > draw z13 z13
    You draw z13.
    The computer draws f8 to f13.
    Shapes: g8 for 18.
    > draw v5 v5
    You draw v5.
    The computer draws e10 to b13.
    Shapes: a8 for 20, g8 for 18, e11 for 6.
    > draw c6 a4 gap b5
    You draw c6 to a4.
    The computer pours at a5. It LEAKS through b5, over 48 more pixels: -3.
    It gave that a 50% chance of holding.
    Shapes: a8 for 20, g8 for 18, e11 for 6.
    > draw w13 s9
    You draw w13 to s9.
    The computer pours at s10. It holds: +10.
    It gave that a 64% chance of holding.
    Shapes: a8 for 20, g8 for 18, e11 for 6.
    > draw c8 d9 gap d9
    You draw c8 to d9.
    The computer pours at d8. It LEAKS through d9, c12, f12, over 39 more pixels: -3.
    It gave that a 68% chance of holding.
    You have no strokes left, and nothing to pour.
    You pass.
    The computer draws t8 to y13.
    Shapes: s8 for 1, u8 for 20, t9 for 1, u10 for 1, v11 for 1, w12 for 1, x13 for 1.
    > moves
    1. You draw v6 to s3.
    2. The computer pours at s4. It holds: +6.
    3. You draw q2 to m6.
    4. The computer pours at q3. It holds: +10.
    5. You draw k3 to m5, with gaps at k3, l4.
    6. The computer pours at k1. It LEAKS through k3, l4, over 5 more pixels: -19.
    7. You draw p8 to q9, with a gap at p8.
    8. The computer pours at q8. It LEAKS through p8, over 39 more pixels: -1.
    9. You draw z13.
    10. The computer draws f8 to f13, with a gap at f12.
    11. You draw v5.
    12. The computer draws e10 to b13, with a gap at c12.
    13. You draw c6 to a4, with a gap at b5.
    14. The computer pours at a5. It LEAKS through b5, over 48 more pixels: -3.
    15. You draw w13 to s9.
    16. The computer pours at s10. It holds: +10.
    17. You draw c8 to d9, with a gap at d9.
    18. The computer pours at d8. It LEAKS through d9, c12, f12, over 39 more pixels: -3.
    19. You pass.
    20. The computer draws t8 to y13.
    """)
}

test "the computer's hidden gap isn't listed until paint finds it" with scenarios {
  heard = replies(1, ["draw a5 e1 gap c3", "moves", "pour a8", "moves"])
  expect heard[1] == "1. You draw a5 to e1, with a gap at c3.\n2. The computer draws d8 to d13.\n"
  expect heard[3].lines()[1] == "2. The computer draws d8 to d13, with a gap at d11."
}

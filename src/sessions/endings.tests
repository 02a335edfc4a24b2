// Sessions that show how a game ends, played through the real main.
import server/scenarios
import ../grid
import ./chances { long_shot_seed, long_shot_session }
import ./harness { expect_session, replies, transcript, typed_in }

test "a player who resigns while ahead is told why the computer wins" with scenarios {
  with_quit = typed_in(long_shot_session)
  moves = with_quit[..with_quit.size - 1]
  expect replies(long_shot_seed, each(moves, with_quit[..]))[moves.size].lines().last_items(2) == [
    "Final score: you 42, computer 31. You resigned, so the computer wins.",
    "To play this canvas again, use --seed 2727.",
  ]
}

test "with any lead, it takes the win from a player who can't move" with scenarios {
  expect_session(327, """
    > draw w9 w13
    You draw w9 to w13.
    The computer draws e8 to e13.
    Shapes: f8 for 18.
    > draw w2 x3 gap x3
    You draw w2 to x3.
    The computer draws h1 to c6.
    Shapes: h2 for 15, f8 for 18.
    > draw j2 m5 gap k3
    You draw j2 to m5.
    The computer pours at f8. It holds: +18.
    Shapes: h2 for 15, j3 for 6.
    > pour h2
    You pour at h2. It holds: +15.
    The computer pours at j3. It LEAKS through k3, over 25 more pixels: -6.
    It gave that a 51% chance of holding.
    Nothing to pour.
    > draw u1 r4 gap r4
    You draw u1 to r4.
    The computer pours at r1. It LEAKS through x3, r4, over 33 more pixels: -6.
    It gave that a 48% chance of holding.
    Nothing to pour.
    > draw b1 d3 gap b1
    You draw b1 to d3.
    The computer pours at c1. It LEAKS through b1, over 15 more pixels: -9.
    It gave that a 48% chance of holding.
    Nothing to pour.
    > draw v10 u11
    You draw v10 to u11.
    The computer draws b8 to d10.
    Shapes: a8 for 18, c8 for 3.
    > draw j11 l13 gap j11
    You draw j11 to l13.
    The computer pours at a8. It holds: +18.
    Shapes: c8 for 3, j12 for 3.
    > pour c8
    You pour at c8. It holds: +3.
    The computer pours at j12. It LEAKS through j11, over 43 more pixels: -3.
    It gave that a 75% chance of holding.
    Nothing to pour.
    > draw z12 y13
    You draw z12 to y13.
    The computer pours at z13. It holds: +1.
    Nothing to pour.
    > draw r9 v13
    You draw r9 to v13.
    The computer pours at r10. It holds: +10.
    Shapes: v11 for 2.
    > pour v11
    You pour at v11. It holds: +2.
    The computer passes.
    You have no strokes left, and nothing to pour.
    You pass.
    THE FINAL PICTURE
    The computer pours at f8. It holds: +18.
    You pour at h2. It holds: +15.
    The computer pours at j3. It LEAKS through k3, over 25 more pixels: -6.
    The computer pours at r1. It LEAKS through x3, r4, over 33 more pixels: -6.
    The computer pours at c1. It LEAKS through b1, over 15 more pixels: -9.
    The computer pours at a8. It holds: +18.
    You pour at c8. It holds: +3.
    The computer pours at j12. It LEAKS through j11, over 43 more pixels: -3.
    The computer pours at z13. It holds: +1.
    The computer pours at r10. It holds: +10.
    You pour at v11. It holds: +2.
    Your gaps: b1 (found), k3 (found), x3 (found), r4 (found), j11 (found).
    Its gaps: none.
    Final score: you 20, computer 23. The computer wins.
    To play this canvas again, use --seed 327.
    """)
}

test "it passes when its lead is more than the shapes on offer" with scenarios {
  expect_session(440, """
    > draw o1 p2
    You draw o1 to p2.
    The computer draws e9 to a13.
    Shapes: p1 for 1, a9 for 10, f9 for 20.
    > pour p1
    You pour at p1. It holds: +1.
    The computer draws a12 to b13.
    Shapes: a9 for 9, f9 for 19.
    > draw r6 s7 gap r6
    You draw r6 to s7.
    The computer pours at r7. It LEAKS through r6, over 60 more pixels: -1.
    It gave that a 58% chance of holding.
    Shapes: a9 for 9, f9 for 19.
    > draw i1 i1 gap i1
    You draw i1.
    The computer draws d9 to g12.
    Shapes: a9 for 8, f9 for 5, d11 for 11.
    > draw p12 o13 gap p12
    You draw p12 to o13.
    The computer pours at p13. It LEAKS through p12, over 45 more pixels: -1.
    It gave that a 44% chance of holding.
    Shapes: a9 for 8, f9 for 5, d11 for 11.
    > draw a9 a9 gap a9
    You draw a9.
    The computer draws u9 to y13.
    Shapes: b9 for 7, f9 for 5, v9 for 15, d11 for 11.
    > draw l1 i4 gap l1
    You draw l1 to i4.
    The computer pours at j1. It LEAKS through i1, l1, over 35 more pixels: -5.
    It gave that a 46% chance of holding.
    Shapes: b9 for 7, f9 for 5, v9 for 15, d11 for 11.
    > draw y9 z10
    You draw y9 to z10.
    The computer pours at z9. It holds: +1.
    It gave that a 61% chance of holding.
    Shapes: b9 for 7, f9 for 5, v9 for 12, d11 for 11.
    > draw g9 c13
    You draw g9 to c13.
    The computer pours at f9. It holds: +1.
    It gave that an 86% chance of holding.
    Shapes: b9 for 7, v9 for 12, g10 for 2, d11 for 1, c12 for 1, e12 for 6.
    > draw a4 d7
    You draw a4 to d7.
    The computer pours at a5. It holds: +6.
    It gave that a 69% chance of holding.
    Shapes: b9 for 7, v9 for 12, g10 for 2, d11 for 1, c12 for 1, e12 for 6.
    > pour v9
    You pour at v9. It LEAKS through x12, over 25 more pixels: -12.
    The computer pours at c12. It holds: +1.
    It gave that a 75% chance of holding.
    Shapes: b9 for 7, g10 for 2, d11 for 1, e12 for 6.
    > pour b9
    You pour at b9. It LEAKS through a9, d10, over 1 more pixel: -7.
    The computer passes.
    Shapes: g10 for 2, e12 for 6.
    If you pass now, the game ends.
    > cuts
    You have no strokes left. You can still pour or pass.
    > moves
    1. You draw o1 to p2.
    2. The computer draws e9 to a13, with a gap at d10.
    3. You pour at p1. It holds: +1.
    4. The computer draws a12 to b13.
    5. You draw r6 to s7, with a gap at r6.
    6. The computer pours at r7. It LEAKS through r6, over 60 more pixels: -1.
    7. You draw i1, with a gap at i1.
    8. The computer draws d9 to g12.
    9. You draw p12 to o13, with a gap at p12.
    10. The computer pours at p13. It LEAKS through p12, over 45 more pixels: -1.
    11. You draw a9, with a gap at a9.
    12. The computer draws u9 to y13, with a gap at x12.
    13. You draw l1 to i4, with a gap at l1.
    14. The computer pours at j1. It LEAKS through i1, l1, over 35 more pixels: -5.
    15. You draw y9 to z10.
    16. The computer pours at z9. It holds: +1.
    17. You draw g9 to c13.
    18. The computer pours at f9. It holds: +1.
    19. You draw a4 to d7.
    20. The computer pours at a5. It holds: +6.
    21. You pour at v9. It LEAKS through x12, over 25 more pixels: -12.
    22. The computer pours at c12. It holds: +1.
    23. You pour at b9. It LEAKS through a9, d10, over 1 more pixel: -7.
    24. The computer passes.
    > pour e12
    You pour at e12. It LEAKS through f11, over 2 more pixels: -6.
    The computer passes.
    You have no strokes left, and nothing to pour.
    You pass.
    THE FINAL PICTURE
    You pour at p1. It holds: +1.
    The computer pours at r7. It LEAKS through r6, over 60 more pixels: -1.
    The computer pours at p13. It LEAKS through p12, over 45 more pixels: -1.
    The computer pours at j1. It LEAKS through i1, l1, over 35 more pixels: -5.
    The computer pours at z9. It holds: +1.
    The computer pours at f9. It holds: +1.
    The computer pours at a5. It holds: +6.
    You pour at v9. It LEAKS through x12, over 25 more pixels: -12.
    The computer pours at c12. It holds: +1.
    You pour at b9. It LEAKS through a9, d10, over 1 more pixel: -7.
    You pour at e12. It LEAKS through f11, over 2 more pixels: -6.
    Your gaps: i1 (found), l1 (found), r6 (found), a9 (found), p12 (found).
    Its gaps: d10 (found), f11 (found), x12 (found).
    Final score: you -24, computer 2. The computer wins.
    To play this canvas again, use --seed 440.
    """)
}

test "it plays on with a lead of exactly the shapes on offer, and passes with more" with scenarios {
  expect_session(279, """
    > draw i8 i13 gap i8
    You draw i8 to i13.
    The computer draws m1 to m6.
    Shapes: n1 for 18.
    > draw j8 o13 gap k9
    You draw j8 to o13.
    The computer pours at j9. It LEAKS through k9, over 21 more pixels: -15.
    It gave that a 47% chance of holding.
    Shapes: n1 for 18.
    > draw n4 p4 gap p4
    You draw n4 to p4.
    The computer draws k1 to k6.
    Shapes: i1 for 12, l1 for 6, n1 for 9, n5 for 6.
    > draw s1 r2 gap s1
    You draw s1 to r2.
    The computer pours at i1. It holds: +12.
    Shapes: l1 for 6, n1 for 9, r1 for 1, n5 for 6.
    > draw w1 z4 gap w1
    You draw w1 to z4.
    The computer pours at x1. It LEAKS through s1, w1, over 33 more pixels: -6.
    It gave that a 49% chance of holding.
    Shapes: l1 for 6, n1 for 9, n5 for 6.
    > draw o1 n2
    You draw o1 to n2.
    The computer draws f1 to a6.
    Shapes: a1 for 15, l1 for 6, n1 for 1, p1 for 6, n5 for 6.
    > draw r9 v13
    You draw r9 to v13.
    The computer pours at a1. It holds: +15.
    Shapes: l1 for 6, n1 for 1, p1 for 6, n5 for 6, r10 for 10.
    > pour r10
    You pour at r10. It holds: +10.
    The computer draws y7 to u11.
    Shapes: l1 for 6, n1 for 1, p1 for 6, n5 for 6, r7 for 19.
    > draw e9 g11
    You draw e9 to g11.
    The computer pours at r7. It holds: +19.
    Shapes: l1 for 6, n1 for 1, p1 for 6, n5 for 6, f9 for 3.
    > draw e4 g6
    You draw e4 to g6.
    The computer pours at d4. It holds: +16.
    It gave that a 77% chance of holding.
    Shapes: g1 for 9, l1 for 6, n1 for 1, p1 for 6, n5 for 6, f9 for 3.
    > pour g1
    You pour at g1. It holds: +9.
    The computer pours at f9. It holds: +3.
    It gave that a 56% chance of holding.
    Shapes: l1 for 6, n1 for 1, p1 for 6, n5 for 6.
    > pour l1
    You pour at l1. It LEAKS through m1, over 1 more pixel: -6.
    The computer passes.
    Shapes: p1 for 6, n5 for 6.
    If you pass now, the game ends.
    > pass
    You pass.
    THE FINAL PICTURE
    The computer pours at j9. It LEAKS through k9, over 21 more pixels: -15.
    The computer pours at i1. It holds: +12.
    The computer pours at x1. It LEAKS through s1, w1, over 33 more pixels: -6.
    The computer pours at a1. It holds: +15.
    You pour at r10. It holds: +10.
    The computer pours at r7. It holds: +19.
    The computer pours at d4. It holds: +16.
    You pour at g1. It holds: +9.
    The computer pours at f9. It holds: +3.
    You pour at l1. It LEAKS through m1, over 1 more pixel: -6.
    Your gaps: s1 (found), w1 (found), p4 (hidden), i8 (hidden), k9 (found).
    Its gaps: m1 (found).
    Final score: you 13, computer 44. The computer wins.
    To play this canvas again, use --seed 279.
    """)
}

test "a player with no strokes and no shapes passes without being asked" with scenarios {
  var typed = ""
  for pixel in 0..grid.width {
    typed.add("draw {grid.name_of(pixel)} {grid.name_of(pixel)}\n")
  }

  for pixel in 0..grid.pixel_count { typed.add("pour {grid.name_of(pixel)}\n") }
  expect transcript(1, typed)
    .contains("You have no strokes left, and nothing to pour.\nYou pass.\n")
}

test "the end of the input resigns" with scenarios {
  expect transcript(1, "").ends_with(
    "Final score: you 0, computer 0. You resigned, so the computer wins.\nTo play this canvas again, use --seed 1.\n"
  )
}

test "a player who's ahead after two passes wins" with scenarios {
  expect_session(3051, """
    > draw f1 a6
    You draw f1 to a6.
    The computer pours at a1. It holds: +15.
    It gave that a 46% chance of holding.
    Nothing to pour.
    > draw z2 u7 gap u7
    You draw z2 to u7.
    The computer pours at z3. It LEAKS through u7, over 42 more pixels: -15.
    It gave that a 62% chance of holding.
    Nothing to pour.
    > draw d8 d13
    You draw d8 to d13.
    The computer draws f2 to g2.
    Shapes: g1 for 1, e3 for 18, a8 for 18, e8 for 18.
    > pour a8
    You pour at a8. It holds: +18.
    The computer pours at e3. It holds: +18.
    Shapes: g1 for 1, e8 for 18.
    > pour e8
    You pour at e8. It holds: +18.
    The computer pours at g1. It holds: +1.
    Nothing to pour.
    > draw l7 p11 gap m8
    You draw l7 to p11.
    The computer pours at m7. It LEAKS through m8, over 41 more pixels: -10.
    It gave that a 61% chance of holding.
    Nothing to pour.
    > draw t9 t13 gap t9
    You draw t9 to t13.
    The computer pours at r9. It LEAKS through t9, over 30 more pixels: -10.
    It gave that a 53% chance of holding.
    Nothing to pour.
    > draw n1 p3 gap p3
    You draw n1 to p3.
    The computer pours at o1. It LEAKS through p3, over 34 more pixels: -3.
    It gave that a 50% chance of holding.
    Nothing to pour.
    > pass
    You pass.
    The computer passes.
    THE FINAL PICTURE
    The computer pours at a1. It holds: +15.
    The computer pours at z3. It LEAKS through u7, over 42 more pixels: -15.
    You pour at a8. It holds: +18.
    The computer pours at e3. It holds: +18.
    You pour at e8. It holds: +18.
    The computer pours at g1. It holds: +1.
    The computer pours at m7. It LEAKS through m8, over 41 more pixels: -10.
    The computer pours at r9. It LEAKS through t9, over 30 more pixels: -10.
    The computer pours at o1. It LEAKS through p3, over 34 more pixels: -3.
    Your gaps: p3 (found), u7 (found), m8 (found), t9 (found).
    Its gaps: none.
    Final score: you 36, computer -4. You win!
    To play this canvas again, use --seed 3051.
    """)
}

test "equal scores are a tie" with scenarios {
  expect_session(3474, """
    > draw w1 s5 gap u3
    You draw w1 to s5.
    The computer pours at s1. It LEAKS through u3, over 25 more pixels: -10.
    It gave that a 47% chance of holding.
    Nothing to pour.
    > draw a3 e7 gap a3
    You draw a3 to e7.
    The computer pours at a4. It LEAKS through a3, over 34 more pixels: -10.
    It gave that a 44% chance of holding.
    Nothing to pour.
    > draw i9 i13 gap i11
    You draw i9 to i13.
    The computer draws a9 to e13.
    Shapes: b9 for 20, a10 for 10.
    > draw x7 s12 gap t11
    You draw x7 to s12.
    The computer pours at a10. It holds: +10.
    Shapes: s7 for 15, b9 for 20.
    > pour b9
    You pour at b9. It holds: +20.
    The computer draws q2 to l7.
    Shapes: q3 for 15, s7 for 15.
    > draw w9 z9 gap z9
    You draw w9 to z9.
    The computer pours at y7. It LEAKS through z9, t11, over 41 more pixels: -5.
    It gave that a 36% chance of holding.
    Shapes: q3 for 15.
    > pass
    You pass.
    The computer draws i2 to l5.
    Shapes: i3 for 13, q3 for 15.
    > draw o9 q11
    You draw o9 to q11.
    The computer pours at i3. It holds: +13.
    Shapes: q3 for 15, p9 for 3.
    > pour p9
    You pour at p9. It holds: +3.
    The computer draws k3 to o3.
    Shapes: i1 for 16, q3 for 15, l4 for 4.
    > pass
    You pass.
    The computer draws l9 to l13.
    Shapes: i1 for 16, q3 for 15, l4 for 4, j9 for 10, m9 for 19.
    > pour i1
    You pour at i1. It LEAKS through l3, o4, over 19 more pixels: -16.
    The computer pours at m9. It holds: +19.
    Shapes: j9 for 10.
    > pour j9
    You pour at j9. It seeps into i11, but holds: +10.
    The computer passes.
    Nothing to pour.
    If you pass now, the game ends.
    > pass
    You pass.
    THE FINAL PICTURE
    The computer pours at s1. It LEAKS through u3, over 25 more pixels: -10.
    The computer pours at a4. It LEAKS through a3, over 34 more pixels: -10.
    The computer pours at a10. It holds: +10.
    You pour at b9. It holds: +20.
    The computer pours at y7. It LEAKS through z9, t11, over 41 more pixels: -5.
    The computer pours at i3. It holds: +13.
    You pour at p9. It holds: +3.
    You pour at i1. It LEAKS through l3, o4, over 19 more pixels: -16.
    The computer pours at m9. It holds: +19.
    You pour at j9. It seeps into i11, but holds: +10.
    Your gaps: a3 (found), u3 (found), z9 (found), i11 (found), t11 (found).
    Its gaps: l3 (found), o4 (found).
    Final score: you 17, computer 17. It's a tie.
    To play this canvas again, use --seed 3474.
    """)
}

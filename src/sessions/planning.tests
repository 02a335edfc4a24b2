// Sessions in which the player plans moves, played through the real main.
import server/scenarios
import ./harness { expect_session, replies }

test "the computer's walls are safe once its five gaps are found" with scenarios {
  expect_session(168, """
    > draw g8 b13 gap f9
    You draw g8 to b13.
    The computer draws e1 to e6.
    Shapes: f1 for 18.
    > pour f1
    You pour at f1. It LEAKS through e4, over 24 more pixels: -18.
    The computer draws p1 to l5.
    Shapes: j1 for 20, q1 for 20.
    > pour q1
    You pour at q1. It LEAKS through m4, over 20 more pixels: -20.
    The computer draws w8 to w13.
    Shapes: t8 for 18, x8 for 18.
    > draw v9 t11 gap v9
    You draw v9 to t11.
    The computer draws z13.
    Shapes: t8 for 6, x8 for 17, v10 for 9.
    > pour x8
    You pour at x8. It LEAKS through v9, w13, over 15 more pixels: -17.
    The computer draws w1 to w6.
    Shapes: t1 for 18, x1 for 18.
    > pour t1
    You pour at t1. It LEAKS through w2, over 18 more pixels: -18.
    The computer draws r8 to m13.
    Shapes: r9 for 15.
    > check
    r9 for 15: at risk from 1 gap, among r8, q9, p10, o11, n12, m13.
    > pour r9
    You pour at r9. It LEAKS through o11, over 42 more pixels: -15.
    The computer draws b8 to g13.
    Shapes: a8 for 12, c8 for 6, h8 for 12, d12 for 6.
    > check
    a8 for 12: safe.
    c8 for 6: leaks through f9.
    h8 for 12: leaks through f9.
    d12 for 6: safe.
    > pour a8
    You pour at a8. It holds: +12.
    The computer pours at d12. It holds: +6.
    Shapes: c8 for 6, h8 for 12.
    """)
}

test "a shape is safe if a leak needs more gaps than the computer has left" with scenarios {
  expect_session(770, """
    > draw h8 c13
    You draw h8 to c13.
    The computer draws d1 to d6.
    Shapes: a1 for 18.
    > draw a12 b13 gap a12
    You draw a12 to b13.
    The computer draws i1 to e5.
    Shapes: a1 for 18, e1 for 10, i2 for 15, a13 for 1.
    > pour i2
    You pour at i2. It LEAKS through d3, f4, over 28 more pixels: -15.
    The computer draws v9 to v13.
    Shapes: s9 for 15, w9 for 20, a13 for 1.
    > pour w9
    You pour at w9. It LEAKS through v9, over 15 more pixels: -20.
    The computer draws n1 to n6.
    Shapes: k1 for 18, o1 for 18, a13 for 1.
    > draw o2 q4
    You draw o2 to q4.
    The computer draws m1.
    Shapes: k1 for 17, o1 for 6, o3 for 9, a13 for 1.
    > draw l1 l6
    You draw l1 to l6.
    The computer pours at k1. It holds: +6.
    It gave that a 47% chance of holding.
    Shapes: o1 for 6, m2 for 5, o3 for 9, a13 for 1.
    > pour a13
    You pour at a13. It LEAKS through a12, over 24 more pixels: -1.
    The computer draws h9 to i9.
    Shapes: o1 for 6, m2 for 5, o3 for 9, i8 for 1, g10 for 18.
    > draw i8 i8
    You draw i8.
    The computer pours at g10. It seeps into i9, but holds: +18.
    Shapes: o1 for 6, m2 for 5, o3 for 9.
    > check
    o1 for 6: safe.
    m2 for 5: at risk from 1 gap, among n3, n4, n5, n6.
    o3 for 9: at risk from 1 gap, among n3, n4, n5, n6.
    > look
    Shapes: o1 for 6, m2 for 5, o3 for 9.
    """)
}

test "try judges every shape, and names the larger regions beside its stroke" with scenarios {
  expect_session(1, """
    > check
    Nothing to pour.
    > try a5 e1
    If you draw a5 to e1:
    a1 for 10: safe.
    f1 for 39: too large.
    > try a5 e1 gap c3
    If you draw a5 to e1:
    a1 for 10: leaks through c3.
    f1 for 39: too large.
    > try e1 e6
    If you draw e1 to e6:
    a1 for 24: too large.
    f1 for 24: too large.
    > TRY C3 C3 GAPS C3
    If you draw c3:
    a1 for 53: too large.
    > draw a5 e1 gap c3
    You draw a5 to e1.
    The computer draws d8 to d13.
    Shapes: a1 for 10, a8 for 18.
    > check
    a1 for 10: leaks through c3.
    a8 for 18: at risk from 1 gap, among d8, d9, d10, d11, d12, d13.
    > check b2
    a1 for 10: leaks through c3.
    > try e8 e13
    If you draw e8 to e13:
    a1 for 10: leaks through c3.
    a8 for 18: safe.
    f8 for 24: too large.
    > try e8 e13 gap e11
    If you draw e8 to e13:
    a1 for 10: leaks through c3.
    a8 for 18: at risk from 1 gap, among d11.
    f8 for 24: too large.
    > try h1 h2 gap h1
    If you draw h1 to h2:
    a1 for 10: leaks through h1, c3.
    f1 for 37: too large.
    a8 for 18: at risk from 1 gap, among d8, d9, d10, d11, d12, d13.
    > look
    Shapes: a1 for 10, a8 for 18.
    """)
}

test "cuts gives the best stroke for each region, or five for one, and may back a wall"
    with scenarios {
  expect_session(1, """
    > cuts
    draw t9 x13: u9 for 20.
    draw d1 d6: a1 for 18.
    draw n1 n6: k1 for 18.
    draw d8 d13: a8 for 18.
    draw n8 n13: k8 for 18.
    draw u1 z6: v1 for 15.
    The computer moves next, and may pour your shape first or draw in it.
    > draw a5 e1 gap c3
    You draw a5 to e1.
    The computer draws d8 to d13.
    Shapes: a1 for 10, a8 for 18.
    > cuts
    draw t9 x13: u9 for 20.
    draw e3 h6: f1 for 19.
    draw n1 n6: k1 for 18.
    draw e8 e13: a8 for 18.
    draw f8 f13: g8 for 18.
    draw n8 n13: k8 for 18.
    draw u1 z6: v1 for 15.
    draw d3 c4: a1 for 10.
    The computer moves next, and may pour your shape first or draw in it.
    > cuts b2
    draw d3 c4: a1 for 10.
    draw c2 b3: a1 for 8.
    draw d1 b3: a1 for 7.
    draw c2 a4: a1 for 7.
    draw d1 a4: a1 for 6.
    The computer moves next, and may pour your shape first or draw in it.
    > cuts a8
    draw e8 e13: a8 for 18.
    draw c8 c13: a8 for 12.
    draw b8 b13: a8 for 6.
    draw c8 a10: a8 for 3.
    draw a11 c13: a12 for 3.
    The computer moves next, and may pour your shape first or draw in it.
    > cuts z1
    draw u1 z6: v1 for 15.
    draw y1 t6: t1 for 15.
    draw t2 y7: t3 for 15.
    draw z2 u7: z3 for 15.
    draw v1 z5: w1 for 10.
    The computer moves next, and may pour your shape first or draw in it.
    > try d3 c4
    If you draw d3 to c4:
    a1 for 10: safe.
    f1 for 37: too large.
    a8 for 18: at risk from 1 gap, among d8, d9, d10, d11, d12, d13.
    > draw d3 c4
    You draw d3 to c4.
    The computer draws f8 to f13.
    Shapes: a1 for 10, a8 for 18, e8 for 6, g8 for 18.
    """)
}

test "a mistaken plan is refused as its move would be" with scenarios {
  expect_session(1, """
    > draw a5 e1 gap c3
    You draw a5 to e1.
    The computer draws d8 to d13.
    Shapes: a1 for 10, a8 for 18.
    > try
    Name both ends, as in: try a5 e1. To leave a gap: try a5 e1 gap c3
    > try a1
    Name both ends, as in: try a5 e1. To leave a gap: try a5 e1 gap c3
    > try a1 a2 gap
    Name both ends, as in: try a5 e1. To leave a gap: try a5 e1 gap c3
    > try a1 a14
    A pixel is a column and a row, from a1 to z13.
    > try a1 b3
    A stroke has to follow a row, a column or a diagonal.
    > try f1 f7
    That's 7 pixels, and a stroke has at most 6.
    > try c3 c3
    c3 isn't blank.
    > try d11 d11
    d11 isn't blank.
    > try f1 f6 gap g1
    g1 isn't on that stroke, so it can't be its gap.
    > try f1 f6 gap f1 f2 f3 f4 f5
    You have 4 gaps left.
    > check a1 a8
    Name one pixel or none, as in: check a1
    > check 1a
    A pixel is a column and a row, from a1 to z13.
    > check z1
    The region at z1 has 49 pixels. Cut it down to 20 or fewer first.
    > check c3
    c3 isn't blank.
    > check d11
    d11 isn't blank.
    > cuts a1 a8
    Name one pixel or none, as in: cuts a1
    > cuts 1a
    A pixel is a column and a row, from a1 to z13.
    > cuts j1
    j1 isn't blank.
    > hint
    The commands are draw, pour, pass, try, check, cuts, moves, look, help and quit.
    """)
}

test "a leak that has to run along a wall takes two gaps" with scenarios {
  expect_session(129, """
    > draw h8 h13 gap h13
    You draw h8 to h13.
    The computer draws f1 to f6.
    Shapes: g1 for 18, i8 for 6.
    > draw g3 i3
    You draw g3 to i3.
    The computer draws b1 to e4.
    Shapes: a1 for 20, c1 for 6, g1 for 6, g4 for 9, i8 for 6.
    > pour i8
    You pour at i8. It LEAKS through h13, over 42 more pixels: -6.
    The computer pours at a1. It holds: +20.
    Shapes: c1 for 6, g1 for 6, g4 for 9.
    > check
    c1 for 6: at risk from 1 gap, among f1, f2.
    g1 for 6: at risk from 1 gap, among f1, f2.
    g4 for 9: at risk from 2 gaps, among f3, f4.
    > check g4
    g4 for 9: at risk from 2 gaps, among f3, f4.
    > cuts g4
    draw g4 g4: h4 for 8.
    draw g4 h4: i4 for 7.
    draw g4 g5: h4 for 7.
    draw g4 h5: h4 for 7.
    draw h4 g5: i4 for 6.
    The computer moves next, and may pour your shape first or draw in it.
    > look
    Shapes: c1 for 6, g1 for 6, g4 for 9.
    """)
}

test "a shape that only seeps is safe, and has no cuts" with scenarios {
  expect_session(193, """
    > draw w1 r6
    You draw w1 to r6.
    The computer draws e9 to a13.
    Shapes: r1 for 15, a9 for 10, f9 for 20.
    > draw d9 a12 gap c10
    You draw d9 to a12.
    The computer pours at f9. It seeps into b12, but holds: +20.
    Shapes: r1 for 15, a9 for 6.
    > check
    r1 for 15: safe.
    a9 for 6: safe.
    > cuts a9
    No cuts.
    > cuts g9
    g9 isn't blank.
    > check g9
    g9 isn't blank.
    > pour a9
    You pour at a9. It seeps into c10, but holds: +6.
    The computer draws f1 to a6.
    Shapes: a1 for 15, r1 for 15.
    """)
}

test "one stroke may cut two regions, and only check works without strokes" with scenarios {
  expect_session(2, """
    > draw a1 a1
    You draw a1.
    The computer draws c1 to c5.
    Shapes: b1 for 9, d1 for 20.
    > draw b1 b1
    You draw b1.
    The computer draws f1 to d3.
    Shapes: d1 for 3, g1 for 14, a2 for 8.
    > draw d1 d1
    You draw d1.
    The computer draws x1 to s6.
    Shapes: e1 for 1, g1 for 14, s1 for 15, a2 for 8, d2 for 1.
    > draw e1 e1
    You draw e1.
    The computer draws w3 to w7.
    Shapes: g1 for 14, s1 for 15, y1 for 20, a2 for 8, d2 for 1, v4 for 10.
    > draw w13 w13
    You draw w13.
    The computer pours at y1. It holds: +20.
    Shapes: g1 for 14, s1 for 15, a2 for 8, d2 for 1, v4 for 10.
    > draw x13 x13
    You draw x13.
    The computer draws y9 to u13.
    Shapes: g1 for 14, s1 for 15, a2 for 8, d2 for 1, v4 for 10, s9 for 20, z9 for 12, v13 for 1.
    > draw y13 y13
    You draw y13.
    The computer pours at s9. It holds: +20.
    Shapes: g1 for 14, s1 for 15, a2 for 8, d2 for 1, v4 for 10, z9 for 11, v13 for 1.
    > draw z13 z13
    You draw z13.
    The computer draws l9 to l13.
    Shapes: g1 for 14, s1 for 15, a2 for 8, d2 for 1, v4 for 10, i9 for 15, z9 for 10, v13 for 1.
    > cuts
    draw m9 m13: n9 for 20.
    draw v4 s7: s1 for 15.
    draw m9 m13: i9 for 15.
    draw l1 q6: m1 for 15.
    draw b7 g12: c7 for 15.
    draw v2 s5: v4 for 10.
    draw d2 g5: g1 for 6.
    draw b2 b5: a2 for 4.
    The computer moves next, and may pour your shape first or draw in it.
    > try a3 a4
    If you draw a3 to a4:
    g1 for 14: at risk from 1 gap, among e2, d3, c4, c5.
    s1 for 15: at risk from 1 gap, among v3, u4, t5, s6.
    a2 for 6: at risk from 1 gap, among c2, c4, c5.
    d2 for 1: at risk from 1 gap, among c2, e2, d3.
    v4 for 10: at risk from 1 gap, among v3, u4, t5, s6.
    i9 for 15: at risk from 1 gap, among l9, l10, l11, l12, l13.
    z9 for 10: safe.
    v13 for 1: safe.
    > draw m9 m13
    You draw m9 to m13.
    The computer pours at n9. It holds: +20.
    Shapes: g1 for 14, s1 for 15, a2 for 8, d2 for 1, v4 for 10, i9 for 15, z9 for 10, v13 for 1.
    > cuts
    You have no strokes left. You can still pour or pass.
    > cuts a1
    You have no strokes left. You can still pour or pass.
    > try a3 a4
    You have no strokes left. You can still pour or pass.
    > check
    g1 for 14: at risk from 1 gap, among e2, d3, c4, c5.
    s1 for 15: at risk from 1 gap, among v3, u4, t5, s6.
    a2 for 8: at risk from 1 gap, among c2, c4, c5.
    d2 for 1: at risk from 1 gap, among c2, e2, d3.
    v4 for 10: at risk from 1 gap, among v3, u4, t5, s6.
    i9 for 15: safe.
    z9 for 10: safe.
    v13 for 1: safe.
    """)
}

test "a list of cuts warns that the computer moves next, as it then does" with scenarios {
  expect_session(217, """
    > draw k1 o5
    You draw k1 to o5.
    The computer draws f1 to a6.
    Shapes: a1 for 15, i1 for 20, l1 for 20.
    > pour l1
    You pour at l1. It holds: +20.
    The computer pours at i1. It holds: +20.
    Shapes: a1 for 15.
    > draw t9 x13
    You draw t9 to x13.
    The computer pours at a1. It holds: +15.
    Shapes: s9 for 15, u9 for 20.
    > pour u9
    You pour at u9. It holds: +20.
    The computer pours at s9. It holds: +15.
    Nothing to pour.
    > cuts
    draw g1 g1: f2 for 20.
    draw d8 d13: a8 for 18.
    draw u1 z6: v1 for 15.
    draw l7 q12: m7 for 15.
    The computer moves next, and may pour your shape first or draw in it.
    > cuts f2
    draw g1 g1: f2 for 20.
    draw f2 f2: g1 for 20.
    draw e3 e3: g1 for 20.
    draw f3 f3: g1 for 20.
    draw g3 g3: g1 for 20.
    The computer moves next, and may pour your shape first or draw in it.
    > cuts k1
    k1 isn't blank.
    > draw g1 g1
    You draw g1.
    The computer draws c6.
    Shapes: f2 for 18, b6 for 1.
    > check
    f2 for 18: at risk from 1 gap, among c6.
    b6 for 1: at risk from 1 gap, among c6.
    > cuts b6
    draw c5 d6: b6 for 1.
    The computer moves next, and may pour your shape first or draw in it.
    > quit
    You resign.
    THE FINAL PICTURE
    You pour at l1. It holds: +20.
    The computer pours at i1. It holds: +20.
    The computer pours at a1. It holds: +15.
    You pour at u9. It holds: +20.
    The computer pours at s9. It holds: +15.
    Your gaps: none.
    Its gaps: c6 (hidden).
    Final score: you 40, computer 50. You resigned, so the computer wins.
    To play this canvas again, use --seed 217.
    """)
}

test "the help shows the commands that use no turn" with scenarios {
  expect replies(1, ["help"])[0].lines()[10..] == [
    "  try a5 e1 gap c3    see a stroke before you draw it",
    "  check, check a1     which shapes are safe to pour",
    "  cuts, cuts a1       strokes that make a safe shape",
    "  moves               the game so far",
    "  look, help, quit",
  ]
}

test "a game goes the same way with plans, or the list of moves, between its moves" with scenarios {
  moves = ["draw a5 e1 gap c3", "draw d3 c4", "pour a8", "pass", "quit"]
  asked = each("check\ncheck a1\ntry k1 k6 gap k2\ntry a1 z1\ncuts z1", "moves").lines()
  heard = replies(1, moves.flat_map(move => asked + [move]))
  expect heard.chunks(asked.size + 1).map(turn => turn[asked.size]) == replies(1, moves)
}

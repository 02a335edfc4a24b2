// Sessions in which the player plans moves, played through the real main.
import server/scenarios { run_command }
import ./main

// Returns what's printed after each prompt.
fn replies(seed: Int, typed: [Str]) -> List<Text> {
  result = run_command("--seed {seed}", input: "{typed.join("\n")}\n")
  expect result.exit_code == 0 and result.stderr == ""
  result.stdout.split_text("Your move:\n").list()[1..].map(reply => copy reply)
}

// `session` has each typed line after "> ", and then its reply without the picture or the score.
fn expect_session(seed: Int, session: Str) {
  typed = session.lines().filter_map(line => line.strip_prefix("> "))
  scenarios.run(main.main, autostart: false, () => {
    var heard = List<Text>()
    for at, reply in replies(seed, typed)[..typed.size] {
      heard.push("> {typed[at]}")
      for line in reply.lines() {
        if line != "" and line[0].is_letter() and not line.starts_with("Score:") {
          heard.push(line)
        }
      }
    }

    expect heard.join("\n") == session
  })
}

test "the computer's walls are safe once its five gaps are found" with scenarios {
  expect_session(168, """
    > draw g8 b13 gap f9
    You draw g8 to b13.
    The computer draws e1 to e6.
    Shapes: f1 for 18.
    > pour f1
    You pour at f1. It LEAKS through e4, over 24 more pixels: -18.
    The computer draws p1 to l5.
    Shapes: j1 for 20, q1 for 20.
    > pour q1
    You pour at q1. It LEAKS through m4, over 20 more pixels: -20.
    The computer draws w8 to w13.
    Shapes: t8 for 18, x8 for 18.
    > draw v9 t11 gap v9
    You draw v9 to t11.
    The computer draws z13.
    Shapes: t8 for 6, x8 for 17, v10 for 9.
    > pour x8
    You pour at x8. It LEAKS through v9, w13, over 15 more pixels: -17.
    The computer draws w1 to w6.
    Shapes: t1 for 18, x1 for 18.
    > pour t1
    You pour at t1. It LEAKS through w2, over 18 more pixels: -18.
    The computer draws r8 to m13.
    Shapes: r9 for 15.
    > check
    r9 for 15: at risk from 1 gap, among r8, q9, p10, o11, n12, m13.
    > pour r9
    You pour at r9. It LEAKS through o11, over 42 more pixels: -15.
    The computer draws b8 to g13.
    Shapes: a8 for 12, c8 for 6, h8 for 12, d12 for 6.
    > check
    a8 for 12: safe.
    c8 for 6: leaks through f9.
    h8 for 12: leaks through f9.
    d12 for 6: safe.
    > pour a8
    You pour at a8. It holds: +12.
    The computer pours at d12. It holds: +6.
    Shapes: c8 for 6, h8 for 12.
    """)
}

test "a shape is safe if a leak needs more gaps than the computer has left" with scenarios {
  expect_session(770, """
    > draw h8 c13
    You draw h8 to c13.
    The computer draws d1 to d6.
    Shapes: a1 for 18.
    > draw a12 b13 gap a12
    You draw a12 to b13.
    The computer draws i1 to e5.
    Shapes: a1 for 18, e1 for 10, i2 for 15, a13 for 1.
    > pour i2
    You pour at i2. It LEAKS through d3, f4, over 28 more pixels: -15.
    The computer draws v9 to v13.
    Shapes: s9 for 15, w9 for 20, a13 for 1.
    > pour w9
    You pour at w9. It LEAKS through v9, over 15 more pixels: -20.
    The computer draws n1 to n6.
    Shapes: k1 for 18, o1 for 18, a13 for 1.
    > draw o2 q4
    You draw o2 to q4.
    The computer draws m1.
    Shapes: k1 for 17, o1 for 6, o3 for 9, a13 for 1.
    > draw l1 l6
    You draw l1 to l6.
    The computer pours at k1. It holds: +6.
    It gave that a 47% chance of holding.
    Shapes: o1 for 6, m2 for 5, o3 for 9, a13 for 1.
    > pour a13
    You pour at a13. It LEAKS through a12, over 24 more pixels: -1.
    The computer draws h9 to i9.
    Shapes: o1 for 6, m2 for 5, o3 for 9, i8 for 1, g10 for 18.
    > draw i8 i8
    You draw i8.
    The computer pours at g10. It seeps into i9, but holds: +18.
    Shapes: o1 for 6, m2 for 5, o3 for 9.
    > check
    o1 for 6: safe.
    m2 for 5: at risk from 1 gap, among n3, n4, n5, n6.
    o3 for 9: at risk from 1 gap, among n3, n4, n5, n6.
    > look
    Shapes: o1 for 6, m2 for 5, o3 for 9.
    """)
}

test "try judges every shape, and names the larger regions beside its stroke" with scenarios {
  expect_session(1, """
    > check
    Nothing to pour.
    > try a5 e1
    If you draw a5 to e1:
    a1 for 10: safe.
    f1 for 39: too large.
    > try a5 e1 gap c3
    If you draw a5 to e1:
    a1 for 10: leaks through c3.
    f1 for 39: too large.
    > try e1 e6
    If you draw e1 to e6:
    a1 for 24: too large.
    f1 for 24: too large.
    > TRY C3 C3 GAPS C3
    If you draw c3:
    a1 for 53: too large.
    > draw a5 e1 gap c3
    You draw a5 to e1.
    The computer draws d8 to d13.
    Shapes: a1 for 10, a8 for 18.
    > check
    a1 for 10: leaks through c3.
    a8 for 18: at risk from 1 gap, among d8, d9, d10, d11, d12, d13.
    > check b2
    a1 for 10: leaks through c3.
    > try e8 e13
    If you draw e8 to e13:
    a1 for 10: leaks through c3.
    a8 for 18: safe.
    f8 for 24: too large.
    > try e8 e13 gap e11
    If you draw e8 to e13:
    a1 for 10: leaks through c3.
    a8 for 18: at risk from 1 gap, among d11.
    f8 for 24: too large.
    > try h1 h2 gap h1
    If you draw h1 to h2:
    a1 for 10: leaks through h1, c3.
    f1 for 37: too large.
    a8 for 18: at risk from 1 gap, among d8, d9, d10, d11, d12, d13.
    > look
    Shapes: a1 for 10, a8 for 18.
    """)
}

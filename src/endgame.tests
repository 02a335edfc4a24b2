// Sessions that show how a game ends, played through the real main.
import server/scenarios
import ./main
import ./sessions { replies }

test "a player who resigns while ahead is told why the computer wins" with scenarios {
  moves = """
    draw i2 h1
    draw i3 f6
    draw g1 g1
    pour a8
    pour e8
    draw q5 q5 gap q5
    pass
    pass
    draw q4 n1 gap q4
    draw z9 z9
    pour a2
    draw o3 o3 gap o3
    draw u9 s11
    draw z11 z13
    pour w9
    pass
    pass
    """
  typed = "{moves}{each("", "\nquit")}"
  scenarios.run(main.main, autostart: false, () => {
    expect replies(2727, typed.lines())[17].lines().last_items(2) == [
      "Final score: you 42, computer 31. You resigned, so the computer wins.",
      "To play this canvas again, use --seed 2727.",
    ]
  })
}

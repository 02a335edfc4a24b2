import ./helpers { draw, game_after, pour }

// Returns the top left corner of the picture.
fn corner(canvas: Canvas) -> List<Text> {
  render(canvas, canvas.shapes(), has_color: false)[..5].map(line => copy line[..17])
}

test "a shape and the viewer's own gap are marked, and the other side's gap isn't" {
  game = game_after([draw("a3 c1", "b2"), draw("e1 e4", "e2")])
  expect corner(game.view(:player).canvas) == [
    "    a b c d e f g",
    " 1 ::::XX .OO . .",
    " 2 ::>< . .OO . .",
    " 3 XX . . .OO . .",
    " 4  . . . .OO . .",
  ]
}

test "the final picture has fills, found gaps and gaps that were never found" {
  game = game_after([
    draw("a3 c1"),
    pour("a1"),
    draw("a4 d4"),
    draw("e1 e3", "e2"),
    draw("f1 f3"),
    draw("g1 g4", "g4"),
    pour("d1"),
    :resign,
  ])

  expect corner(game.final_canvas() else panic("the game is over")) == [
    "    a b c d e f g",
    " 1 ====XX//OOXXOO",
    " 2 ==XX////()XXOO",
    " 3 XX//////OOXXOO",
    " 4 XXXXXXXX . .()",
  ]
}

test "a spill is shown, with the gap that it came through" {
  game = game_after([:pass, draw("a3 c1", "b2"), pour("a1")])
  expect corner(game.view(:player).canvas)[1..3] == [" 1  ~ ~OO ~ ~ ~ ~", " 2  ~() ~ ~ ~ ~ ~"]
}

test "color wraps a pixel's characters, and ends with them" {
  lines = render(game_after([draw("a1 a1")]).view(:player).canvas, [], has_color: true)
  expect lines[1].starts_with(" 1 \u{1b}[30;106mXX\u{1b}[0m\u{1b}[90m .\u{1b}[0m")
}

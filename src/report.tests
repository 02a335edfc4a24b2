import ./helpers { draw, game_after, pour }
import ./move { Move }
import ./screens { Screen }

fn last_told(moves: [Move]) -> Text {
  view = game_after(moves).view(:player)
  narrate(view.history.turns[moves.size - 1], view.canvas)
}

test "a stroke is told without its gaps" {
  expect last_told([:pass, draw("a5 e1", "c3")]) == "The computer draws a5 to e1."
}

test "a pour is told with its points, and any gaps that it found" {
  expect last_told([draw("a5 e1"), pour("b1")]) == "The computer pours at b1. It holds: +10."
  expect last_told([:pass, draw("a5 e1", "c3"), pour("a1")])
    == "You pour at a1. It LEAKS through c3, over 323 more pixels: -10."
  expect last_told([draw("a3 c1", "b2"), draw("b3 c2"), pour("a1")])
    == "You pour at a1. It seeps into b2, but holds: +3."
}

fn moves_after(played: [Move]) -> List<Text> { moves(game_after(played).view(:player)) }

test "the moves are numbered, and a stroke names its gaps in reading order" {
  expect moves_after([]) == ["No moves yet."]
  expect moves_after([draw("a5 e1", "a5 c3 a5"), :pass, draw("z13 z13", "z13"), pour("a1")]) == [
    "1. You draw a5 to e1, with gaps at c3, a5.",
    "2. The computer passes.",
    "3. You draw z13, with a gap at z13.",
    "4. The computer pours at a1. It LEAKS through c3, a5, z13, over 322 more pixels: -10.",
  ]
}

test "the moves name just those of the computer's gaps that paint has found" {
  played: List<Move> = [draw("b1 b2"), draw("a3 f3", "a3 f3"), draw("a4 b4")]
  expect moves_after(played)[1] == "2. The computer draws a3 to f3."
  expect moves_after(played + [pour("a1")])[1]
    == "2. The computer draws a3 to f3, with a gap at a3."
}

test "the position gives the score, the supplies and the shapes" {
  view = game_after([draw("a5 e1", "c3"), draw("z3 x1", "y2"), pour("a1"), :pass]).view(:player)
  screen = Screen(position(view, has_color: false))
  expect screen.above.is_empty()
  expect screen.below == [
    "Score: you -10, computer 0. You have 8 strokes and 4 gaps. It has 8 strokes.",
    "Nothing to pour.",
    "If you pass now, the game ends.",
  ]

  two_shapes = game_after([draw("a5 e1"), draw("z3 x1", "y2")]).view(:player)
  expect position(two_shapes, has_color: false).ends_with("Shapes: a1 for 10, y1 for 3.")
}

test "the ending lists every pour and every gap" {
  game =
    game_after([draw("a3 c1", "b2"), draw("b3 c2"), pour("a1"), draw("z3 x1", "y2"), :pass, :pass])
  canvas = game.final_canvas() else panic("the game is over")
  screen = Screen(ending(canvas, game.history, has_color: false).join("\n"))
  expect screen.above == ["THE FINAL PICTURE"]
  expect screen.below == [
    "You pour at a1. It seeps into b2, but holds: +3.",
    "Your gaps: b2 (found).",
    "Its gaps: y2 (hidden).",
    "Final score: you 3, computer 0. You win!",
  ]
}

test confidence {
  0.45 => "It gave that a 45% chance of holding."
  1.0  => "It gave that a 99% chance of holding."
}

// Returns the word that a number from 1 to 99 begins with when it's said aloud.
fn first_word(number: Int) -> Str {
  small = """
    one two three four five six seven eight nine ten
    eleven twelve thirteen fourteen fifteen sixteen seventeen eighteen nineteen
    """
  tens = "twenty thirty forty fifty sixty seventy eighty ninety"
  if number < 20 { small.words().list()[number - 1] } else { tens.words().list()[number / 10 - 2] }
}

test "any chance is told as the nearest of 1% to 99%, with the article that it's spoken with" {
  for step in 0..=10_000 {
    told = confidence(F64(step) / 10_000.0)
    ["It", "gave", "that", article, number, "chance", "of", "holding."] =
      told.words().list() else panic("it's another sentence")
    percent = number.strip_suffix("%")?.to_int() else panic("it's not a whole percentage")
    expect 1 <= percent <= 99
    expect every other in 1..=99 { (100 * percent - step).abs() <= (100 * other - step).abs() }

    // "One" is said with a w, so e is the only vowel that begins a number.
    expect article == if first_word(percent).starts_with("e") { "an" } else { "a" }
  }
}

// These tests run the real main on a simulated machine.
import server/scenarios { becomes_true, run_command, start_command }
import ./grid
import ./sessions/harness { transcript, with_game }

fn from_final_picture(output: Str) -> Text {
  output.cut_text("THE FINAL PICTURE").1 else panic("no ending")
}

test "the computer's gap is shown at the end, and not before" with scenarios {
  (during, some(ending)) =
    transcript(1, "draw a5 e1 gap c3\nquit\n").cut_text("THE FINAL PICTURE") else panic("no ending")
  expect during.contains("You draw a5 to e1.\nThe computer draws d8 to d13.\n")
  expect during.contains("\n11 ::::::OO .") and not during.contains("d11")
  expect ending.contains("\n11  . . .() .")
  expect ending.contains("Your gaps: c3 (hidden).\nIts gaps: d11 (hidden).\n")
}

test "pouring into the computer's trap finds its gap" with scenarios {
  expect transcript(1, "draw a5 e1\npour a8\n")
    .contains("You pour at a8. It LEAKS through d11, over 30 more pixels: -18.\n")
}

test "a mistake is explained, and costs nothing" with scenarios {
  mistakes = "paint\npour m3\npour j1\ndraw a1 a7\ndraw h1 k1\ndraw a1 a6 gap a1 a2 a3 a4 a5 a6\n"
  output = transcript(1, concat([mistakes, [0xff], "\nlook\nhelp\ndraw a5 e1\n"]))
  for answer in [
    "The commands are draw, pour, pass, try, check, cuts, moves, look, help and quit.",
    "The region at m3 has 48 pixels. Cut it down to 20 or fewer first.",
    "j1 isn't blank.",
    "That's 7 pixels, and a stroke has at most 6.",
    "You have 5 gaps left.",
  ] {
    expect output.contains("Your move:\n{answer}\nYour move:\n")
  }

  expect from_final_picture(output) == from_final_picture(transcript(1, "draw a5 e1\n"))
}

test "a player with no strokes and no shapes passes without being asked" with scenarios {
  var typed = ""
  for pixel in 0..grid.width {
    typed.add("draw {grid.name_of(pixel)} {grid.name_of(pixel)}\n")
  }

  for pixel in 0..grid.pixel_count { typed.add("pour {grid.name_of(pixel)}\n") }
  expect transcript(1, typed)
    .contains("You have no strokes left, and nothing to pour.\nYou pass.\n")
}

test "the end of the input resigns" with scenarios {
  expect transcript(1, "").ends_with(
    "Final score: you 0, computer 0. You resigned, so the computer wins.\nTo play this canvas again, use --seed 1.\n"
  )
}

test "it answers each line as it's typed, in color on a terminal" with scenarios {
  with_game(() => {
    process = start_command("--seed 1", has_terminal: true)
    expect becomes_true(1s, () => process.stdout().contains("Your move:"))
    process.type_text("draw a5 e1\r")
    expect becomes_true(1s, () => process.stdout().contains("\u{1b}[30;106mXX"))
    process.type_text("quit\r")
    expect process.wait_for_exit(1s) == 0
  })
}

test "a seed has to be a number that isn't negative" with scenarios {
  with_game(() => {
    expect run_command(each("--seed x", "--seed -1")).exit_code == 2
  })
}

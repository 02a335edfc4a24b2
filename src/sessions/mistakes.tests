// Sessions in which a line is mistyped or a move is refused, played through the real main.
import server/scenarios
import ./harness { transcript }

fn from_final_picture(output: Str) -> Text {
  output.cut_text("THE FINAL PICTURE").1 else panic("no ending")
}

test "a mistake is explained, and costs nothing" with scenarios {
  mistakes = "paint\npour m3\npour j1\ndraw a1 a7\ndraw h1 k1\ndraw a1 a6 gap a1 a2 a3 a4 a5 a6\n"
  output = transcript(1, concat([mistakes, [0xff], "\nlook\nhelp\ndraw a5 e1\n"]))
  for answer in [
    "The commands are draw, pour, pass, try, check, cuts, moves, look, help and quit.",
    "The region at m3 has 48 pixels. Cut it down to 20 or fewer first.",
    "j1 isn't blank.",
    "That's 7 pixels, and a stroke has at most 6.",
    "You have 5 gaps left.",
  ] {
    expect output.contains("Your move:\n{answer}\nYour move:\n")
  }

  expect from_final_picture(output) == from_final_picture(transcript(1, "draw a5 e1\n"))
}

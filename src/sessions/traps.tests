// Sessions in which the computer hides a gap, played through the real main.
import server/scenarios
import ./harness { transcript }

test "the computer's gap is shown at the end, and not before" with scenarios {
  (during, some(ending)) =
    transcript(1, "draw a5 e1 gap c3\nquit\n").cut_text("THE FINAL PICTURE") else panic("no ending")
  expect during.contains("You draw a5 to e1.\nThe computer draws d8 to d13.\n")
  expect during.contains("\n11 ::::::OO .") and not during.contains("d11")
  expect ending.contains("\n11  . . .() .")
  expect ending.contains("Your gaps: c3 (hidden).\nIts gaps: d11 (hidden).\n")
}

test "pouring into the computer's trap finds its gap" with scenarios {
  expect transcript(1, "draw a5 e1\npour a8\n")
    .contains("You pour at a8. It LEAKS through d11, over 30 more pixels: -18.\n")
}

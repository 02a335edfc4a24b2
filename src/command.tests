import ./helpers { draw, line, pixel, pixels, pour }
import ./refusal { Refusal }

test "each command is read, in any case and with any spacing" {
  expect parse("draw a5 e1") == :play(draw("a5 e1"))
  expect parse("  DRAW A5\tE1 gap c3 ") == :play(draw("a5 e1", "c3"))
  expect parse("draw a5 e1 gaps c3 d2") == :play(draw("a5 e1", "c3 d2"))
  expect parse("pour z13") == :play(pour("z13"))
  expect parse("pass") == :play(:pass)
  expect parse("quit") == :play(:resign)
  expect parse(each("", "look")) == :look
  expect parse(each("help", "?")) == :help
}

test "a gap that's mistyped never becomes a solid stroke" {
  expect parse(each("draw a5 e1 gap", "draw a5 e1 c3", "draw a5 e1 gpa c3")) fails Typo.bad_draw
  expect parse("draw a5 e1 gap c33") fails Typo.bad_pixel
}

test "other mistakes are told apart" {
  expect parse("draw a5") fails Typo.bad_draw
  expect parse("draw a1 b3") fails Refusal.not_straight
  expect parse(each("pour", "pour a1 a2")) fails Typo.bad_pour
  expect parse("pour 1a") fails Typo.bad_pixel
  expect parse(each("paint a1", "pass a1")) fails Typo.unknown_command
}

test "try takes the same words as draw" {
  expect parse("try a5 e1") == :preview(line("a5 e1"), [])
  expect parse("TRY a5 e1 {each("gap", "gaps")} c3 d2") == :preview(line("a5 e1"), pixels("c3 d2"))
  expect parse(each("try", "try a5", "try a5 e1 gap", "try a5 e1 c3")) fails Typo.bad_try
}

test "check takes one pixel or none" {
  expect parse("check") == :check(none)
  expect parse("Check B2") == :check(pixel("b2"))
  expect parse("check a1 a8") fails Typo.bad_check
  expect parse("check 1a") fails Typo.bad_pixel
}

test "moves takes no more words" {
  expect parse(each("moves", " MOVES ")) == :moves
  expect parse(each("moves 3", "moves a1", "move")) fails Typo.unknown_command
}

test "no text makes it panic" (start: Text, from: Text, to: Text) {
  _ = parse("{each("", "draw ", "pour ", "try ", "check ", "cuts ")}{start} {from} {to}") catch _ {
    return
  }
}

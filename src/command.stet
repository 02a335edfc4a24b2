// Reads what the player types.
import ./game { Move }
import ./grid { Pixel }
import ./stroke { Stroke }

pub type Command = play(Move) | check(Pixel?) | look | help
pub type Typo = unknown_command | bad_draw | bad_pour | bad_check | bad_pixel

pub table Typo.message(self) -> Str {
  :unknown_command => "The commands are draw, pour, pass, check, look, help and quit."
  :bad_draw        => "Name both ends, as in: draw a5 e1. To leave a gap: draw a5 e1 gap c3"
  :bad_pour        => "Name one pixel of a shape, as in: pour a1"
  :bad_check       => "Name one pixel or none, as in: check a1"
  :bad_pixel       => "A pixel is a column and a row, from a1 to z13."
}

fn pixel_named(name: Str) -> Pixel { grid.pixel_named(name) else fail Typo.bad_pixel }

fn drawing(from: Str, to: Str, gaps: [Str]) -> Command {
  :play(:draw(Stroke(pixel_named(from), pixel_named(to)), gaps.map(gap => pixel_named(gap))))
}

// Fails with a Typo, or with a Refusal if two ends make no stroke.
pub fn parse(line: Str) -> Command {
  lowered = line.lower_ascii()
  words = lowered.words().list()
  match words {
    ["draw", from, to] => drawing(from, to, [])
    ["draw", from, to, "gap" | "gaps", _, ..] => drawing(from, to, words[4..])
    ["draw", ..] => fail Typo.bad_draw
    ["pour", at] => :play(:pour(pixel_named(at)))
    ["pour", ..] => fail Typo.bad_pour
    ["pass"] => :play(:pass)
    ["check"] => :check(none)
    ["check", at] => :check(pixel_named(at))
    ["check", ..] => fail Typo.bad_check
    ["quit"] => :play(:resign)
    [] | ["look"] => :look
    ["help" | "?"] => :help
    else => fail Typo.unknown_command
  }
}

// Reads what the player types.
import ./grid { Pixel }
import ./move { Move }
import ./stroke { Stroke }

pub type Command =
  | play(Move)
  | preview(Stroke, gaps: List<Pixel>)
  | check(Pixel?)
  | cuts(Pixel?)
  | moves
  | look
  | help

pub type Typo = unknown_command | bad_draw | bad_pour | bad_try | bad_check | bad_cuts | bad_pixel

pub table Typo.message(self) -> Str {
  :unknown_command => "The commands are draw, pour, pass, try, check, cuts, moves, look, help and quit."
  :bad_draw        => "Name both ends, as in: draw a5 e1. To leave a gap: draw a5 e1 gap c3"
  :bad_pour        => "Name one pixel of a shape, as in: pour a1"
  :bad_try         => "Name both ends, as in: try a5 e1. To leave a gap: try a5 e1 gap c3"
  :bad_check       => "Name one pixel or none, as in: check a1"
  :bad_cuts        => "Name one pixel or none, as in: cuts a1"
  :bad_pixel       => "A pixel is a column and a row, from a1 to z13."
}

fn pixel_named(name: Str) -> Pixel { grid.pixel_named(name) else fail Typo.bad_pixel }

// Reads the words after "draw" or "try", and fails with `typo` if they have the wrong form.
fn stroke_and_gaps(words: [Str], typo: Typo) -> (Stroke, List<Pixel>) {
  gaps = match words {
    [_, _] => words[2..]
    [_, _, "gap" | "gaps", _, ..] => words[3..]
    else => fail typo
  }

  (Stroke(pixel_named(words[0]), pixel_named(words[1])), gaps.map(gap => pixel_named(gap)))
}

// Fails with a Typo, or with a Refusal if two ends make no stroke.
pub fn parse(line: Str) -> Command {
  lowered = line.lower_ascii()
  words = lowered.words().list()
  match words {
    ["draw", ..] => {
      (drawn, gaps) = stroke_and_gaps(words[1..], :bad_draw)
      :play(:draw(drawn, gaps))
    }
    ["try", ..] => {
      (drawn, gaps) = stroke_and_gaps(words[1..], :bad_try)
      :preview(drawn, gaps)
    }
    ["pour", at] => :play(:pour(pixel_named(at)))
    ["pour", ..] => fail Typo.bad_pour
    ["pass"] => :play(:pass)
    ["check"] => :check(none)
    ["check", at] => :check(pixel_named(at))
    ["check", ..] => fail Typo.bad_check
    ["cuts"] => :cuts(none)
    ["cuts", at] => :cuts(pixel_named(at))
    ["cuts", ..] => fail Typo.bad_cuts
    ["moves"] => :moves
    ["quit"] => :play(:resign)
    [] | ["look"] => :look
    ["help" | "?"] => :help
    else => fail Typo.unknown_command
  }
}

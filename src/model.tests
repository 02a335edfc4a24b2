// Compares the referee, the list of moves and the ending with a plain model of the rules, over
// random games.
import random
import ./areas { corner }
import ./canvas { Canvas }
import ./dialogue
import ./game { Game }
import ./move { Move }
import ./report
import ./screens { Screen }
import ./stroke { Stroke }

// `words` has no full stop, and `gaps` are all of a stroke's, found or not.
data Made { side: Int, words: Text, gaps: List<(Int, Int)> = [] }

// Each cell is a pixel's two characters in the final picture. A side is 0 or 1.
type Model {
  cells: Map<(Int, Int), Text>,
  scores: [Int; 2] = [0, 0],
  strokes: [Int; 2] = [9, 9],
  gaps: [Int; 2] = [5, 5],
  found_gaps: List<(Int, Int)> = [],
  told_pours: List<Text> = [],
  made: List<Made> = [],
  has_resigned: Bool = false,
}

fn name(place: (Int, Int)) -> Text {
  (x, y) = place
  "{"abcdefghijklmnopqrstuvwxyz"[x..x + 1]}{y + 1}"
}

fn in_reading_order(places: [(Int, Int)]) -> List<(Int, Int)> {
  places.sorted_by(((x, y)) => (y, x))
}

fn Model.spread(self, start: (Int, Int), through: [Str]) -> List<(Int, Int)> {
  var found: List<(Int, Int)> = [start], at = 0
  while found.get(at) is some((x, y)) {
    for next in [(x - 1, y), (x + 1, y), (x, y - 1), (x, y + 1)] {
      if @cells.get(next) is some(cell) and through.has(cell) { found.push_unique(next) }
    }

    at += 1
  }

  found
}

// Each move returns whether it's allowed.
fn Model.draw(edit self, side: Int, line: [(Int, Int)], gaps: [(Int, Int)]) -> Bool {
  if @strokes[side] == 0 or gaps.size > @gaps[side] { return false }
  if line.any(place => @cells.get(place) != " .") { return false }
  @strokes[side] -= 1
  @gaps[side] -= gaps.size
  for place in line { @cells[place] = ["XX", "OO"][side] }
  for place in gaps { @cells[place] = ["><", "()"][side] }
  ends = if line.size == 1 {
    name(line[0])
  } else {
    "{name(line[0])} to {name(line[line.size - 1])}"
  }

  @made.push(Made { side, words: "{["You draw", "The computer draws"][side]} {ends}", gaps })
  true
}

fn Model.pour(edit self, side: Int, start: (Int, Int)) -> Bool {
  size = @spread(start, [" ."]).size
  if @cells.get(start) != " ." or size > 20 { return false }
  wet = @spread(start, [" .", "><", "()"])
  reached = wet.filter(place => @cells.get(place) == " .")
  gaps = in_reading_order(wet.filter(place => @cells.get(place) != " ."))
  has_held = reached.size == size
  @scores[side] += if has_held { size } else { -size }
  for place in reached {
    @cells[place] = if has_held { ["//", "=="][side] } else { " ~" }
  }

  through = gaps.map(name).join(", ")
  outcome = if not has_held {
    "It LEAKS through {through}, over {(reached.size - size).with_noun("more pixel", "more pixels")}: -{size}."
  } else if gaps.is_empty() {
    "It holds: +{size}."
  } else {
    "It seeps into {through}, but holds: +{size}."
  }

  told = "{["You pour", "The computer pours"][side]} at {name(start)}. {outcome}"
  @told_pours.push(told)
  @made.push(Made { side, words: told[..told.size - 1] })
  @found_gaps.extend(gaps)
  true
}

fn Model.pass(edit self, side: Int) {
  @made.push(Made { side, words: ["You pass", "The computer passes"][side] })
}

fn Model.move_list(self) -> List<Text> {
  if @made.is_empty() { return ["No moves yet."] }
  var lines = List<Text>()
  for made in @made {
    known = made.gaps.filter(gap => made.side == 0 or @found_gaps.has(gap))
    rest = match in_reading_order(known).map(name) {
      [] => "."
      [only] => ", with a gap at {only}."
      several => ", with gaps at {several.join(", ")}."
    }

    lines.push("{lines.size + 1}. {made.words}{rest}")
  }

  lines
}

fn Model.gap_list(self, cell: Str) -> Text {
  gaps = in_reading_order(@cells.keys().filter(place => @cells.get(place) == cell))
  if gaps.is_empty() { return "none" }
  gaps
    .map(gap => "{name(gap)} ({if @found_gaps.has(gap) { "found" } else { "hidden" }})")
    .join(", ")
}

// Returns what follows the final picture.
fn Model.summary(self) -> List<Text> {
  [yours, its] = @scores
  who_won = if @has_resigned {
    "You resigned, so the computer wins."
  } else if yours > its {
    "You win!"
  } else if yours < its {
    "The computer wins."
  } else {
    "It's a tie."
  }

  @told_pours + [
    "Your gaps: {@gap_list("><")}.",
    "Its gaps: {@gap_list("()")}.",
    "Final score: you {yours}, computer {its}. {who_won}",
  ]
}

fn without_color(text: Str) -> Text {
  pieces = text.split('\u{1b}').list()
  pieces[0] + pieces[1..].map(piece => piece.cut('m').1 else panic("a code ends in m")).join("")
}

fn expect_ending(game: Game, model: Model) {
  ending = dialogue.ending(game, has_color: false) else panic("it's over")
  screen = Screen(ending)
  expect screen.above == ["", "THE FINAL PICTURE"]
  for (x, y), cell in model.cells { expect screen.cell(x, y) == cell }
  expect screen.below == model.summary()
  expect dialogue.ending(game, has_color: true).map(without_color) == ending
}

fn place_of(pixel: Int) -> (Int, Int) { (pixel % 26, pixel / 26) }

test "random games match the model" (seed: u32) {
  var rng = random.new(seed), side = 0
  start = Canvas.with_panels(edit rng)
  var game = Game(start), model = Model { cells: Map() }
  for pixel, ground in start.ground {
    model.cells[place_of(pixel)] = if ground is :frame { "##" } else { " ." }
  }

  for _ in 0..200 {
    at = corner.any_pixel(edit rng)
    var move: Move = :pour(at), is_allowed = false
    if rng.chance(0.1) {
      is_allowed = model.pour(side, place_of(at))
    } else {
      drawn = Stroke(at, corner.any_pixel(edit rng)) catch _ { continue }
      gaps = rng.sample(drawn.pixels, rng.below(3))
      move = :draw(drawn, gaps)
      is_allowed = model.draw(side, drawn.pixels.map(place_of), gaps.map(place_of))
    }

    expect is_allowed
      == ({
        _ = game.play(move)
        true
      } catch _ {
        false
      })

    expect [game.history.score(:player), game.history.score(:computer)] == model.scores
    expect report.moves(game.view(:player)) == model.move_list()
    if is_allowed { side = 1 - side }
  }

  on_offer = Set.of(game.view(:player).canvas.shapes().flat_map(shape => shape.map(place_of)))
  for place, cell in model.cells {
    expect on_offer.has(place) == (cell == " ." and model.spread(place, [" ."]).size <= 20)
  }

  // The game is ended both ways from here, whatever the score.
  on_my_turn = if side == 0 { game } else { game.after(:pass) }
  expect_ending(on_my_turn.after(:resign), Model { ..model, has_resigned: true })

  for passer in [side, 1 - side] {
    _ = game.play(:pass)
    model.pass(passer)
  }

  expect report.moves(game.view(:player)) == model.move_list()
  expect_ending(game, model)
}

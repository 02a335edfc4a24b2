// What's said to the player about the game. Until the end, it's all made from the player's view.
import ./canvas { Canvas, Pour, Side }
import ./grid { Pixel, name_of }
import ./history { History, Turn }
import ./limits { gaps_per_side, max_shape_size, max_stroke_size, strokes_per_side }
import ./picture
import ./stroke { Stroke }
import ./view { View }

pub fn help() -> Text {
  """
    ONE MISSING PIXEL
    Fence off a shape of up to {max_shape_size} pixels, and either side may pour paint into it.
    If it holds, the pourer wins a point a pixel. If it leaks, the pourer loses as
    many, and the spill ruins all that it reaches. You each have {strokes_per_side} strokes, and
    {gaps_per_side} gaps to hide in them. Mind your tells: the computer sees what you don't pour.

      draw a5 e1          a solid stroke: up to {max_stroke_size} pixels, straight or diagonal
      draw a5 e1 gap c3   the same to its eyes, but with c3 left out
      pour a1             pour into the shape at a1
      pass                two passes in a row end the game
      try a5 e1 gap c3    see a stroke before you draw it
      check, check a1     which shapes are safe to pour
      cuts, cuts a1       strokes that make a safe shape
      moves               the game so far
      look, help, quit
    """
}

pub fn listed(pixels: [Pixel]) -> Text { pixels.sorted().map(name_of).join(", ") }

// Returns its first pixel in reading order and its size, as in "a1 for 10".
pub fn region_name(region: [Pixel]) -> Text {
  first = region.min() else panic("a region has pixels")
  "{name_of(first)} for {region.size}"
}

fn scores(history: History) -> Text {
  "you {history.score(:player)}, computer {history.score(:computer)}"
}

// `canvas` is from after the pour, so it shows the gaps that the paint found.
fn outcome(pour: Pour, canvas: Canvas) -> Text {
  gaps = pour.reached.filter(pixel => canvas.ground[pixel] is :gap(_))
  if not pour.held {
    spilled = pour.reached.size - pour.stake - gaps.size
    "It LEAKS through {listed(gaps)}, over {spilled.with_noun("more pixel", "more pixels")}: -{pour.stake}."
  } else if gaps.is_empty() {
    "It holds: +{pour.stake}."
  } else {
    "It seeps into {listed(gaps)}, but holds: +{pour.stake}."
  }
}

// Begins a sentence, as in "You draw a5 to e1".
fn who_drew(side: Side, drawn: Stroke) -> Text {
  "{if side is :player { "You draw" } else { "The computer draws" }} {drawn.name()}"
}

// Tells of a turn that has already been played on `canvas`.
pub fn narrate(turn: Turn, canvas: Canvas) -> Text {
  is_player = turn.side is :player
  match turn.event {
    :drew(drawn) => "{who_drew(turn.side, drawn)}."
    :poured(pour) => {
      opening = if is_player { "You pour" } else { "The computer pours" }
      "{opening} at {name_of(pour.at)}. {outcome(pour, canvas)}"
    }
    :passed => if is_player { "You pass." } else { "The computer passes." }
    :resigned => if is_player { "You resign." } else { "The computer resigns." }
  }
}

// Tells of a turn again. A stroke also names those of its gaps that `seen` shows.
fn recap(turn: Turn, seen: Canvas) -> Text {
  claim if turn.event is not :drew(_) { result == narrate(turn, seen) }

  // A pour's line ends in the points that the score counts for it.
  claim if turn.event is :poured(pour) {
    result.ends_with(
      if pour.held { ": +{turn.event.points()}." } else { ": -{-turn.event.points()}." }
    )
  }

  :drew(drawn) = turn.event else return narrate(turn, seen)
  gaps = drawn.pixels.filter(pixel => seen.ground[pixel] is :gap(_))
  with_gaps = match gaps.size {
    0 => ""
    1 => ", with a gap at {listed(gaps)}"
    else => ", with gaps at {listed(gaps)}"
  }

  "{who_drew(turn.side, drawn)}{with_gaps}."
}

// Lists the game so far, oldest move first.
pub fn moves(view: View) -> List<Text> {
  claim result.size == max(view.history.turns.size, 1)
  claim every at, turn in view.history.turns {
    result[at] == "{at + 1}. {recap(turn, view.canvas)}"
  }

  turns = view.history.turns
  if turns.is_empty() { return ["No moves yet."] }
  List.filled_by(turns.size, at => "{at + 1}. {recap(turns[at], view.canvas)}")
}

// Tells how the computer judged a risky pour, once it has been made.
pub fn confidence(hold_chance: F64) -> Text {
  // It wasn't sure, even if every sample held, and it never pours without some hope.
  percent = (100.0 * hold_chance).round().to_int_clamped(1, 99)
  article = if percent is 8 | 11 | 18 | 80..=89 { "an" } else { "a" }
  "It gave that {article} {percent}% chance of holding."
}

// Shows the canvas, and what the player needs to choose a move.
pub fn position(view: View, has_color: Bool) -> Text {
  history = view.history
  strokes = history.strokes_left(:player).with_noun("stroke", "strokes")
  gaps = view.canvas.gaps_left(:player).with_noun("gap", "gaps")
  its_strokes = history.strokes_left(:computer).with_noun("stroke", "strokes")
  shapes = view.canvas.shapes().map(shape => region_name(shape))
  var lines = picture.render(view.canvas, view.canvas.shapes(), has_color)
  lines.push("Score: {scores(history)}. You have {strokes} and {gaps}. It has {its_strokes}.")
  lines.push(if shapes.is_empty() { "Nothing to pour." } else { "Shapes: {shapes.join(", ")}." })
  if history.ends_in_pass() { lines.push("If you pass now, the game ends.") }
  lines.join("\n")
}

fn gap_name(canvas: Canvas, pixel: Pixel) -> Text {
  claim result
    == name_of(pixel) + if canvas.paint[pixel] is none { " (hidden)" } else { " (found)" }

  "{name_of(pixel)} ({if canvas.paint[pixel] is none { "hidden" } else { "found" }})"
}

fn gap_list(canvas: Canvas, side: Side) -> Text {
  claim every pixel: Pixel {
    if canvas.ground[pixel] == :gap(side) { result.contains(gap_name(canvas, pixel)) }
  }

  var names = List<Text>()
  for pixel, ground in canvas.ground {
    invariant every done in 0..pixel {
      if canvas.ground[done] == :gap(side) { names.has(gap_name(canvas, done)) }
    }

    if ground == :gap(side) { names.push(gap_name(canvas, pixel)) }
  }

  opening = if side is :player { "Your gaps: " } else { "Its gaps: " }
  if names.is_empty() { return "{opening}none." }
  "{opening}{names.join(", ")}."
}

// Shows the real canvas, with every pour and every gap.
pub fn ending(canvas: Canvas, history: History, has_color: Bool) -> List<Text> {
  spec pours = history.turns.filter(turn => turn.event is :poured(_))

  // Each part starts where the last one ends, and the title is line 0.
  spec picture_at = 1
  spec pours_at = picture_at + picture.line_count
  spec your_gaps_at = pours_at + pours.size
  spec its_gaps_at = your_gaps_at + 1
  spec score_at = its_gaps_at + 1
  claim result.size == score_at + 1
  claim if not has_color { picture.shows(result[picture_at..pours_at], canvas) }
  claim every at, turn in pours { result[pours_at + at] == narrate(turn, canvas) }
  claim every pixel: Pixel {
    if canvas.ground[pixel] is :gap(side) {
      result[if side is :player { your_gaps_at } else { its_gaps_at }].contains(
        gap_name(canvas, pixel)
      )
    }
  }

  var lines: List<Text> = ["THE FINAL PICTURE"]
  lines.append(picture.render(canvas, [], has_color))
  lines.append(
    history.turns.filter(turn => turn.event is :poured(_)).map(turn => narrate(turn, canvas))
  )
  lines.push(gap_list(canvas, :player))
  lines.push(gap_list(canvas, :computer))
  who_won = match history.leader() {
    some(:player) => "You win!"
    some(:computer) if history.ends_in_resignation() => "You resigned, so the computer wins."
    some(:computer) => "The computer wins."
    none => "It's a tie."
  }

  lines.push("Final score: {scores(history)}. {who_won}")
  lines
}

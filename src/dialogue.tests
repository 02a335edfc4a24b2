import random
import ./areas { corner }
import ./canvas { Canvas }
import ./grid { name_of }
import ./helpers { draw, game_after, pour }
import ./limits
import ./screens { Screen }

test "a pour that the computer wasn't sure of is told with its chance" {
  told = List.filled_by(20, seed => {
    var game = game_after([draw("a5 e1")])
    computer_turn(edit game, u64(seed))
  })

  pours = told.filter(text => text.starts_with("The computer pours"))
  expect not pours.is_empty()
  for text in pours {
    expect text.starts_with("The computer pours at a1. It holds: +10.\nIt gave that a ")
  }
}

test "a pour that it was sure of is told with no chance" {
  var game = game_after([:pass, draw("a5 e1"), :pass])
  expect computer_turn(edit game, 1) == "The computer pours at a1. It holds: +10."
}

// The computer leads by a point, and has no strokes left, when the player passes. There's a sure
// point at z13, and there are ten at a1.
test "the computer doesn't hand back a turn in a game that it has won" {
  var moves: List<Move> = [draw("z2 y1"), pour("z1")]
  for row in 2..=limits.strokes_per_side { moves.append([:pass, draw("m{row} m{row}")]) }
  var game = game_after(moves + [draw("a5 e1"), draw("z12 y13"), :pass])
  while not game.history.is_over() {
    _ = computer_turn(edit game, 1)
    for line in ["pour a1", "pass"] {
      if game.is_turn_of(:player) { _ = answer(edit game, line, has_color: false) }
    }
  }

  expect game.history.leader() == :computer
}

// Returns a line for the player to type, which is often a mistake.
fn any_line(edit rng: random.Rng) -> Text {
  first = name_of(corner.any_pixel(edit rng))
  second = name_of(corner.any_pixel(edit rng))
  match rng.below(15) {
    0..=3 => "draw {first} {second}"
    4..=6 => "draw {first} {second} gap {first}"
    7 => "draw {first} {second} gap {name_of(corner.any_pixel(edit rng))}"
    8..=10 => "pour {first}"
    11 => "try {first} {second} gap {first}"
    12 => if rng.chance(0.5) { "check" } else { "check {first}" }
    13 => "moves"
    else => rng.choice(["look", "help", "pour", "paint {first}"]) else panic("there are choices")
  }
}

// Draws the same stroke in both games, with gaps that are chosen apart. Returns what's told of it,
// or nothing if there was no room.
fn draw_in_both(edit games: [Game; 2], edit rng: random.Rng) -> List<Text> {
  seen = games[0].view(:computer)
  drawn = corner.any_stroke(edit rng)
  if not drawn.pixels.all(pixel => seen.canvas.is_free(pixel)) { return [] }
  var told = List<Text>()
  for edit game in games {
    gap_count = min(rng.below(3), game.view(:computer).canvas.gaps_left(:computer))
    move: Move = :draw(drawn, rng.sample(drawn.pixels, gap_count))
    told.push(play_and_tell(edit game, move))
  }

  told
}

test "two games read the same wherever the computer's gaps are, until paint finds one" (
  seed: u32,
  has_color: Bool,
) {
  var rng = random.new(seed)
  start = Game(Canvas.with_panels(edit rng))
  var games = [start, start]
  for _ in 0..150 {
    if games[0].is_turn_of(:computer) {
      if games[0].history.strokes_left(:computer) == 0 { return }
      [in_first, in_second] = draw_in_both(edit games, edit rng) else continue
      expect in_first == in_second
      for shape in games[0].view(:computer).canvas.shapes() {
        expect computer.stated_chance(games[0], shape[0], seed)
          == computer.stated_chance(games[1], shape[0], seed)
      }

      continue
    }

    line = any_line(edit rng)
    var screens = List<Text>(), wet = List<List<Bool>>()
    for edit game in games {
      var screen = open_player_turn(edit game, has_color)
      if game.is_turn_of(:player) { screen.add(answer(edit game, line, has_color)) }
      screens.push(screen)
      wet.push(game.view(:player).canvas.paint.map(paint => paint is not none))
    }

    if wet[0] != wet[1] { return }
    expect screens[0] == screens[1]
  }
}

// Returns the lines of `text` that tell of a move.
fn moves_told(text: Str) -> List<Text> {
  openings = ["You draw ", "You pour ", "You pass.", "The computer "]
  text.lines()
    .filter(line => openings.any(opening => line.starts_with(opening)))
    .map(line => copy line)
}

// Adds up the points that end those lines which have `opening`, as "-5." does.
fn points_listed(lines: [Str], opening: Str) -> Int {
  lines.filter(line => line.contains(opening)).sum(line => {
    last_word = line.cut_last(' ').1 else panic("a line has several words")
    last_word.trim_suffix(".").to_int() else panic("a pour ends in its points")
  })
}

test "all through a game, the list repeats what was told, and its points make the scores" {
  seed = u64(each(0..12))
  var rng = random.new(seed), told = List<Text>()
  var game = Game(Canvas.with_panels(edit rng))
  while not game.history.is_over() {
    if game.is_turn_of(:computer) {
      told.append(moves_told(computer_turn(edit game, seed)))
      continue
    }

    told.append(moves_told(open_player_turn(edit game, has_color: false)))
    if not game.is_turn_of(:player) { continue }

    reply = answer(edit game, "moves", has_color: false)
    lines = reply.lines()
    expect lines.size == max(told.size, 1)
    for at, words in told {
      without_gaps = lines[at].cut_text(", with ").0
      expect without_gaps.trim_suffix(".") == "{at + 1}. {words.trim_suffix(".")}"
    }

    expect points_listed(lines, "You pour") == game.history.score(:player)
    expect points_listed(lines, "The computer pours") == game.history.score(:computer)

    line = if rng.chance(0.02) { "pass" } else { any_line(edit rng) }
    told.append(moves_told(answer(edit game, line, has_color: false)))
  }
}

test "try shows the picture that draw would leave, with its key and without the score" {
  has_color = each(false, true)
  var game = game_after([:pass, draw("z3 x1", "y2")])
  tried = Screen(answer(edit game, "try a5 e1 gap c3", has_color))
  _ = answer(edit game, "draw a5 e1 gap c3", has_color)
  drawn = Screen(position(game, has_color))
  expect tried.above == ["If you draw a5 to e1:"] and drawn.above == [""]
  expect tried.picture == drawn.picture
  expect tried.below == [
    "a1 for 10: leaks through c3.",
    "f1 for 317: too large.",
    "y1 for 3: at risk from 1 gap, among x1, y2, z3.",
  ]
}

test "try has nothing to pour if there's no shape, and no region beside its stroke" {
  var game = game_after([draw("a2 b1"), :pass])
  tried = Screen(answer(edit game, "try a1 a1", has_color: false))
  expect tried.above == ["If you draw a1:"] and tried.below == ["Nothing to pour."]
}

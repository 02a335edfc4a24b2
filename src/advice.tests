// Compares the replies to check, try and cuts with a plain model's, over random games. The model
// pours into one set of gaps after another.
import random
import ./areas { Area }
import ./dialogue
import ./game { Game }
import ./move { Move }
import ./screens { Screen }

type Cell = blank | wall | own_gap | doubtful
type Model { cells: List<Cell>, unfound: Int }
type ModelCut { rank: (Int, Int, Int, Int, Int), shape: List<Int>, text: Text }

const panel = Area { width: 7, height: 5 }

const panel_pixels: List<Int> =
  List.filled_by(panel.width * panel.height, at => at / panel.width * 26 + at % panel.width)

fn beside(at: Int) -> List<Int> {
  [at - 26, at - 1, at + 1, at + 26].filter(next => next >= 0 and next % 26 < panel.width)
}

fn Model.new(seen: Canvas) -> Model {
  var cells = List.filled(26 * (panel.height + 1), Cell.wall), unfound = 5
  for at in panel_pixels {
    match seen.ground[at] {
      :blank if seen.paint[at] is none => cells[at] = :blank
      :gap(:player) => cells[at] = :own_gap
      :gap(:computer) => unfound -= 1
      :ink(:computer) if beside(at).all(next => seen.paint[next] is none) => cells[at] = :doubtful
      else => {}
    }
  }

  Model { cells, unfound }
}

fn spread(start: Int, is_open: fn(Int) -> Bool) -> List<Int> {
  var found: List<Int> = [start], done = 0
  while found.get(done) is some(at) {
    for next in beside(at) {
      if is_open(next) { found.push_unique(next) }
    }

    done += 1
  }

  found.sorted()
}

fn Model.regions(self) -> List<List<Int>> {
  var found = List<List<Int>>()
  for at in panel_pixels {
    if @cells[at] is :blank and not found.any(region => region.has(at)) {
      found.push(spread(at, next => @cells[next] is :blank))
    }
  }

  found
}

fn Model.wet(self, shape: [Int], gaps: [Int]) -> List<Int> {
  spread(shape[0], at => @cells[at] is :blank | :own_gap or gaps.has(at))
}

fn Model.leaks(self, shape: [Int], gaps: [Int]) -> Bool {
  @wet(shape, gaps).count(at => @cells[at] is :blank) > shape.size
}

fn names(pixels: [Int]) -> Text { pixels.map(at => name_of(at)).join(", ") }

fn Model.verdict(self, shape: [Int]) -> Text {
  if shape.size > 20 { return "too large" }
  if @leaks(shape, []) {
    return "leaks through {names(@wet(shape, []).filter(at => @cells[at] is :own_gap))}"
  }

  // A gap that paint doesn't touch changes nothing, so it's in no smallest set.
  var sets: List<List<Int>> = [[]]
  for size in 1..=@unfound {
    var larger = Set<List<Int>>()
    for gaps in sets {
      for at in @wet(shape, gaps).flat_map(beside) {
        if @cells[at] is :doubtful and not gaps.has(at) { larger.add((gaps + [at]).sorted()) }
      }
    }

    sets = larger.keys()
    leaky = sets.filter(gaps => @leaks(shape, gaps))
    among = panel_pixels.filter(at => leaky.any(gaps => gaps.has(at)))
    if not leaky.is_empty() {
      return "at risk from {size} {if size == 1 { "gap" } else { "gaps" }}, among {names(among)}"
    }
  }

  "safe"
}

fn Model.lines(self, is_wanted: fn([Int]) -> Bool) -> Text {
  lines = @regions()
    .filter(region => is_wanted(region))
    .map(region => "{name_of(region[0])} for {region.size}: {@verdict(region)}.")
  if lines.is_empty() { "Nothing to pour." } else { lines.join("\n") }
}

fn Model.after(self, line: [Pixel], gaps: [Pixel]) -> Model {
  var next = self
  for at in line {
    next.cells[at] = if gaps.has(at) { :own_gap } else { :wall }
  }

  next
}

fn Model.cuts(self) -> List<ModelCut> {
  safe_now = @regions().filter(region => @verdict(region) == "safe")
  var found = List<ModelCut>()
  for from in panel_pixels {
    for to in panel_pixels.filter(at => at >= from) {
      drawn = Stroke(from, to) catch _ { continue }
      if drawn.pixels.any(at => @cells[at] is not :blank) { continue }
      after = @after(drawn.pixels, [])
      for shape in after.regions() {
        if safe_now.any(safe => shape.all(at => safe.has(at))) { continue }
        if after.verdict(shape) != "safe" { continue }
        found.push(ModelCut {
          rank: (-shape.size, drawn.pixels.size, from, to, shape[0]),
          shape,
          text: "draw {name_of(from)} {name_of(to)}: {name_of(shape[0])} for {shape.size}.",
        })
      }
    }
  }

  var kept = List<ModelCut>()
  for cut in found.sorted_by(each => each.rank) {
    if not kept.any(earlier => earlier.shape == cut.shape) { kept.push(cut) }
  }

  kept
}

fn cut_lines(chosen: [ModelCut]) -> Text {
  warning = "The computer moves next, and may pour your shape first or draw in it."
  if chosen.is_empty() { "No cuts." } else { "{chosen.map(cut => cut.text).join("\n")}\n{warning}" }
}

// Returns a random game as it stood at each of the player's turns.
fn positions(edit rng: random.Rng) -> List<Game> {
  var game = panel.as_only_panel(), found = List<Game>()
  for _ in 0..60 {
    move: Move = if rng.chance(0.08) {
      :pour(panel.any_pixel(edit rng))
    } else {
      panel.any_drawing(gap_count: rng.below(3), edit rng)
    }

    _ = game.play(move) catch _ { continue }
    if game.is_turn_of(:player) { found.push(game) }
  }

  found
}

fn reply(game: Game, line: Str) -> Text {
  var asked = copy game
  text = dialogue.answer(edit asked, line, has_color: false)
  expect asked == game
  text
}

test "check matches the model, and a pour bears it out" (seed: u32) {
  set_time_limit(120s)
  var rng = random.new(seed)
  for game in positions(edit rng) {
    model = Model(game.view(:player).canvas)
    expect reply(game, "check") == model.lines(region => region.size <= 20)

    at = panel.any_pixel(edit rng)
    checked = reply(game, "check {name_of(at)}")
    poured = game.after(:pour(at)) catch refusal {
      expect checked == refusal.message()
      continue
    }

    expect checked == model.lines(region => region.has(at))
    has_held = poured.history.score(:player) > game.history.score(:player)
    expect not checked.contains(if has_held { "leaks" } else { "safe" })
  }
}

test "try matches the model, or is refused as draw is" (seed: u32) {
  set_time_limit(120s)
  var rng = random.new(seed)
  for game in positions(edit rng) {
    :draw(drawn, gaps) =
      panel.any_drawing(gap_count: rng.below(3), edit rng) else panic("it's a drawing")
    (from, to) = drawn.ends()
    gap_words = if gaps.is_empty() { "" } else { "gap {gaps.map(name_of).join(" ")}" }
    tried = reply(game, "try {name_of(from)} {name_of(to)} {gap_words}")
    _ = game.after(:draw(drawn, gaps)) catch refusal {
      expect tried == refusal.message()
      continue
    }

    around = drawn.pixels.flat_map(at => beside(at))
    screen = Screen(tried)
    expect screen.above == ["If you draw {drawn.name()}:"]
    expect screen.below.join("\n")
      == Model(game.view(:player).canvas)
        .after(drawn.pixels, gaps)
        .lines(region => region.size <= 20 or region.any(at => around.has(at)))
  }
}

test "cuts matches the model" {
  set_time_limit(120s)
  var rng = random.new(each(0..12))
  for game in positions(edit rng).filter(each => each.history.strokes_left(:player) > 0) {
    model = Model(game.view(:player).canvas)
    all_cuts = model.cuts()
    var firsts = List<ModelCut>()
    for region in model.regions() {
      own = all_cuts.filter(cut => cut.shape.all(at => region.has(at)))
      expect reply(game, "cuts {name_of(region[rng.below(region.size)])}")
        == cut_lines(own.first_items(5))
      firsts.extend(own.first_items(1))
    }

    expect reply(game, "cuts") == cut_lines(firsts.sorted_by(cut => cut.rank))
  }
}

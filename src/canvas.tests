import ./helpers { line, pixel, pixels }

fn empty() -> Canvas { Canvas([false; pixel_count]) }

test "a stroke inks all of its pixels but its gaps" {
  var canvas = empty()
  canvas.draw(:player, line("a3 c1"), pixels("b2"))
  expect pixels("a3 b2 c1 a1").map(at => canvas.ground[at])
    == [:ink(:player), :gap(:player), :ink(:player), :blank]
}

test "a stroke can't cross another, whether at its ink or at its gap" {
  var canvas = empty()
  canvas.draw(:computer, line("a3 c1"), pixels("b2"))
  before = canvas
  expect canvas.draw(:player, line("a2 c2"), []) fails Refusal.taken(pixel("b2"))
  expect canvas.draw(:player, line("a1 d1"), []) fails Refusal.taken(pixel("c1"))
  expect canvas == before
}

test "a gap has to be on its stroke" {
  var canvas = empty()
  expect canvas.draw(:player, line("a3 c1"), pixels("b2 b3")) fails Refusal.gap_off_stroke(
    pixel("b3")
  )
  expect canvas == empty()
}

test "a new canvas has six panels, of 35 to 63 pixels" (seed: u32) {
  var rng = random.new(seed)
  panels = regions(Canvas.with_panels(edit rng).blank_pixels())
  expect panels.size == 6 and panels.all(panel => 35 <= panel.size <= 63)
}

fn painted(canvas: Canvas) -> Int { canvas.paint.count(paint => paint is not none) }

test "a solid outline holds" {
  var canvas = empty()
  canvas.draw(:computer, line("a3 c1"), [])
  expect canvas.pour(:player, pixel("a1"))
    == Pour { at: pixel("a1"), stake: 3, held: true, reached: pixels("a1 b1 a2") }
  expect canvas.paint[pixel("b1")] == Paint { side: :player, held: true }
  expect painted(canvas) == 3
}

test "a gap spills into the neighbor, and on through that neighbor's gap, whoever left them" {
  var canvas = empty()
  canvas.draw(:computer, line("a2 b1"), pixels("a2"))
  canvas.draw(:player, line("a4 d1"), pixels("c2"))
  canvas.draw(:player, line("a6 f1"), [])
  poured = canvas.pour(:player, pixel("a1"))
  expect not poured.held and poured.stake == 1
  expect poured.reached.sorted() == pixels("a1 c1 a2 b2 c2 d2 a3 c3")
  expect canvas.paint[pixel("c3")] == Paint { side: :player, held: false }
}

test "a gap that leads nowhere is filled, and the pour holds" {
  var canvas = empty()
  canvas.draw(:computer, line("a3 c1"), pixels("b2"))
  canvas.draw(:player, line("b3 c2"), [])
  poured = canvas.pour(:player, pixel("a1"))
  expect poured.held and poured.stake == 3 and poured.reached == pixels("a1 b1 a2 b2")
}

test "two gaps side by side leak through a double wall" {
  var canvas = empty()
  canvas.draw(:computer, line("a3 c1"), pixels("b2"))
  canvas.draw(:player, line("b3 c2"), pixels("c2"))
  expect not canvas.pour(:player, pixel("a1")).held
}

test "a shape of 20 pixels can be poured, and one of 21 can't" {
  var canvas = empty()
  canvas.draw(:player, line("a4 f4"), [])
  canvas.draw(:player, line("g4 g4"), [])
  canvas.draw(:player, line("h1 h3"), [])
  expect canvas.pour(:player, pixel("a1")) fails Refusal.too_large(pixel("a1"), 21)
  canvas.draw(:player, line("g3 g3"), [])
  expect canvas.pour(:player, pixel("a1")).stake == 20
}

test "ink, gaps and paint can't be poured at, and paint can't be drawn on" {
  var canvas = empty()
  canvas.draw(:computer, line("a3 c1"), [])
  canvas.draw(:computer, line("z3 x1"), pixels("y2"))
  _ = canvas.pour(:computer, pixel("a1"))
  for at in pixels("b2 y2 a2") { expect canvas.pour(:player, at) fails Refusal.taken(at) }
  expect canvas.draw(:player, line("a1 b1"), []) fails Refusal.taken(pixel("a1"))
}

test "the shapes are the small regions that are still dry" {
  var canvas = empty()
  canvas.draw(:computer, line("a3 c1"), [])
  canvas.draw(:computer, line("z2 y1"), pixels("y1"))
  expect canvas.shapes() == [pixels("a1 b1 a2"), pixels("z1")]
  _ = canvas.pour(:computer, pixel("a1"))
  expect canvas.shapes() == [pixels("z1")]
}

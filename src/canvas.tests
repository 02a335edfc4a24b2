import arrays
import ./flood
import ./helpers { line, pixel, pixels }

fn empty() -> Canvas { Canvas([false; pixel_count]) }

test "a stroke inks all of its pixels but its gaps" {
  var canvas = empty()
  canvas.draw(:player, line("a3 c1"), pixels("b2"))
  expect pixels("a3 b2 c1 a1").map(at => canvas.ground[at])
    == [:ink(:player), :gap(:player), :ink(:player), :blank]
}

test "a stroke can't cross another, whether at its ink or at its gap" {
  var canvas = empty()
  canvas.draw(:computer, line("a3 c1"), pixels("b2"))
  before = canvas
  expect canvas.draw(:player, line("a2 c2"), []) fails Refusal.taken(pixel("b2"))
  expect canvas.draw(:player, line("a1 d1"), []) fails Refusal.taken(pixel("c1"))
  expect canvas == before
}

test "a gap has to be on its stroke" {
  var canvas = empty()
  expect canvas.draw(:player, line("a3 c1"), pixels("b2 b3")) fails Refusal.gap_off_stroke(
    pixel("b3")
  )
  expect canvas == empty()
}

test "a new canvas has six panels, of 35 to 63 pixels" (seed: u32) {
  var rng = random.new(seed)
  canvas = Canvas.with_panels(edit rng)
  is_blank = arrays.map(canvas.ground, ground => ground is :blank)
  var seen = Set<Int>(), panel_count = 0
  for start in 0..pixel_count {
    if seen.has(start) or not is_blank[start] { continue }
    panel = flood.flood(is_blank, start)
    expect 35 <= panel.size <= 63
    for at in panel { seen.add(at) }
    panel_count += 1
  }

  expect panel_count == 6
}

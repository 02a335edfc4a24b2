// Shows that drawing a cut makes the shape that was promised.
part of cuts

// The referee accepts a cut's stroke, and the player then sees the shape that was promised.
pub proof fn drawing_bears_it_out(game: Game, cut: Cut) {
  require game.is_turn_of(:player), game.history.strokes_left(:player) > 0
  require keeps_promise(game.view(:player).canvas, cut)
  claim game.allows(:draw(cut.drawn, []))
  claim if game.after(:draw(cut.drawn, [])) returns next {
    next.view(:player).canvas.is_shape(cut.shape) and next.real_canvas().would_hold(cut.shape[0])
  }

  if game.after(:draw(cut.drawn, [])) returns next {
    prove has_solid_stroke(game.view(:player).canvas, cut.drawn, next.view(:player).canvas)
    prove could_be(next.view(:player).canvas, :player, next.real_canvas())
  }
}

// A safe shape is still one when its pixels are put in another order.
proof fn safe_in_any_order(seen: Canvas, after: Canvas, shape: [Pixel], cut: Cut) {
  require seen.can_draw(cut.drawn, []), has_solid_stroke(seen, cut.drawn, after)
  require after.is_shape(shape), always_holds(after, :player, shape[0])
  require cut.shape.size == shape.size,
    every pixel: Pixel { cut.shape.has(pixel) == shape.has(pixel) }
  claim keeps_promise(seen, cut)

  canvas.pours_alike(after, shape, cut.shape[0])
  prove every real: Canvas {
    if could_be(after, :player, real) { real.would_hold(cut.shape[0]) }
  } by {
    canvas.looks_alike(real, :player)
    canvas.pours_alike(real, shape, cut.shape[0])
  }

  prove every other: Canvas {
    if has_solid_stroke(seen, cut.drawn, other) { identical(other, after) }
  }
}

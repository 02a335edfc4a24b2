// Shows that a pour bears out a verdict, wherever the computer's gaps really are.
part of verdict

// Wherever in the shape the player pours, the referee pays for a safe one and charges for a leak.
pub proof fn pour_bears_it_out(game: Game, shape: [Pixel], at: Pixel) {
  spec seen = game.view(:player).canvas

  require game.is_turn_of(:player), game.view(:player).canvas.is_shape(shape), shape.has(at)

  claim game.allows(:pour(at))
  claim if judge(seen, shape) returns verdict and game.after(:pour(at)) returns next {
    won = next.history.score(:player) - game.history.score(:player)
    (if verdict is :safe { won == shape.size }) and if verdict is :leaks(_) { won == -shape.size }
  }

  real = game.real_canvas()
  canvas.looks_alike(real, :player)
  prove could_be(seen, :player, real)
  canvas.pours_alike(real, shape, at)
}

// `wider` has all of `open`, and the doubtful ink beside `reached`.
spec fn is_widened(seen: Canvas, open: Mask, reached: [Pixel], wider: Mask) -> Bool {
  (every pixel: Pixel {
    if open[pixel] { wider[pixel] }
  })
    and every pixel in reached, wall: Pixel {
      if share_edge(pixel, wall) and is_doubtful(seen, :player, wall) { wider[wall] }
    }
}

spec fn hidden_count(real: Canvas, among: Mask) -> Int {
  range_list(0, pixel_count).count(pixel => among[pixel] and is_hidden_from(real, pixel, :player))
}

// A pour at `at` can leak only if at least `count` of the pixels in `open` are hidden gaps.
spec fn leak_needs(seen: Canvas, at: Pixel, open: Mask, count: Int) -> Bool {
  every real: Canvas {
    if could_be(seen, :player, real) { real.would_hold(at) or hidden_count(real, open) >= count }
  }
}

// If paint that's let through all of `open` still holds, a leak needs a hidden gap just beyond it.
proof fn leak_needs_another(
  seen: Canvas,
  shape: [Pixel],
  open: Mask,
  reached: [Pixel],
  wider: Mask,
  count: Int,
) {
  require seen.is_shape(shape), leak_needs(seen, shape[0], open, count)
  require every pixel: Pixel {
    if seen.open_pixels()[pixel] { open[pixel] }
  }

  require every pixel: Pixel { reached.has(pixel) == connected(open, shape[0], pixel) }
  require holds(seen.blank_pixels(), shape, reached), is_widened(seen, open, reached, wider)
  claim every real: Canvas {
    if could_be(seen, :player, real) {
      real.would_hold(shape[0]) or hidden_count(real, wider) > hidden_count(real, open)
    }
  } by {
    canvas.looks_alike(real, :player)
    flood.spreads(open, shape[0])
    doubt.gaps_are_doubted(seen, :player, real)
    if every pixel: Pixel {
      if wider[pixel] and is_hidden_from(real, pixel, :player) { open[pixel] }
    } {
      flood.stays_within(real.open_pixels(), shape[0], wet => connected(open, shape[0], wet))
    } else {
      prove hidden_count(real, wider) > hidden_count(real, open)
    }
  }

  claim leak_needs(seen, shape[0], wider, count + 1)
}

// No more gaps are hidden than the player has yet to find.
proof fn hidden_gaps_are_few(seen: Canvas, among: Mask) {
  claim every real: Canvas {
    if could_be(seen, :player, real) { hidden_count(real, among) <= seen.gaps_left(:computer) }
  } by {
    gaps_are_found_or_hidden(seen, real, among, pixel_count)
  }
}

proof fn gaps_are_found_or_hidden(seen: Canvas, real: Canvas, among: Mask, end: Int) {
  require could_be(seen, :player, real), 0 <= end <= pixel_count
  claim seen.ground[..end].count(ground => ground == :gap(:computer))
      + range_list(0, end).count(pixel => among[pixel] and is_hidden_from(real, pixel, :player))
    <= real.ground[..end].count(ground => ground == :gap(:computer))

  if end > 0 { gaps_are_found_or_hidden(seen, real, among, end - 1) }
}

proof fn more_gaps_mend_no_leak(seen: Canvas, shape: [Pixel]) {
  require seen.is_shape(shape), not seen.would_hold(shape[0])
  claim never_holds(seen, :player, shape[0])

  prove every real: Canvas {
    if could_be(seen, :player, real) { not real.would_hold(shape[0]) }
  } by {
    canvas.looks_alike(real, :player)
    flood.spreads(real.open_pixels(), shape[0])
    flood.stays_within(
      seen.open_pixels(),
      shape[0],
      wet => connected(real.open_pixels(), shape[0], wet),
    )
  }
}

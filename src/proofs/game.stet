// Shows that a side's view is enough to play by, and that no view or move gives away a gap that
// paint hasn't found.
part of game

// A side can tell from its own view whether the referee will accept a move.
pub proof fn view_decides_legality(game: Game, move: Move) {
  claim game.view(game.history.next_side()).allows(move) == game.allows(move)
  claim game.view(game.history.next_side()).is_to_move() == not game.history.is_over()

  canvas.looks_alike(game.canvas, game.history.next_side())
}

// The two games are the same, except for which dry pixels of the other side's strokes are gaps.
pub spec fn differ_only_in_secrets(a: Game, b: Game, viewer: Side) -> Bool {
  a.history == b.history and a.canvas.paint == b.canvas.paint and every pixel: Pixel {
    a.canvas.ground[pixel] == b.canvas.ground[pixel]
      or (is_hidden_from(a.canvas, pixel, viewer)
        and b.canvas.ground[pixel] == :ink(viewer.other()))
      or (is_hidden_from(b.canvas, pixel, viewer)
        and a.canvas.ground[pixel] == :ink(viewer.other()))
  }
}

// In one of the two games, paint has reached a gap that the other doesn't have.
pub spec fn paint_tells_apart(a: Game, b: Game) -> Bool {
  any pixel: Pixel {
    (a.canvas.ground[pixel] is :gap(_)
        and a.canvas.paint[pixel] is not none
        and b.canvas.ground[pixel] is :ink(_))
      or (b.canvas.ground[pixel] is :gap(_)
        and b.canvas.paint[pixel] is not none
        and a.canvas.ground[pixel] is :ink(_))
  }
}

// Neither the viewer's view nor what both sides know depends on those secrets.
pub proof fn views_keep_secrets(a: Game, b: Game, viewer: Side) {
  require differ_only_in_secrets(a, b, viewer)
  claim identical(a.view(viewer), b.view(viewer))
  claim every side: Side { identical(a.shared_view(side), b.shared_view(side)) }
}

// The other side's undiscovered gaps decide neither whether a move is refused, nor why.
pub proof fn refusals_keep_secrets(a: Game, b: Game, move: Move) {
  require differ_only_in_secrets(a, b, a.history.next_side())
  claim a.allows(move) == b.allows(move)
  claim if a.after(move) fails in_a and b.after(move) fails in_b { in_a == in_b }

  side = a.history.next_side()
  views_keep_secrets(a, b, side)
  canvas.looks_alike(a.canvas, side)
  canvas.looks_alike(b.canvas, side)
  if move is :draw(drawn, gaps) {
    prove a.canvas.refusal_to_draw(drawn, gaps) == b.canvas.refusal_to_draw(drawn, gaps)
  }
}

// Two games go on looking the same after the same move, until paint finds where they differ.
pub proof fn moves_keep_secrets(a: Game, b: Game, move: Move) {
  require differ_only_in_secrets(a, b, a.history.next_side())
  claim if a.after(move) returns next_a and b.after(move) returns next_b {
    paint_tells_apart(next_a, next_b)
      or differ_only_in_secrets(next_a, next_b, a.history.next_side())
  }

  if move is :pour(at)
      and a.after(move) returns next_a
      and b.after(move) returns next_b
      and not paint_tells_apart(next_a, next_b) {
    open_a = a.canvas.open_pixels()
    open_b = b.canvas.open_pixels()
    flood.spreads(open_a, at)
    flood.stays_within(
      open_a,
      at,
      pixel => connected(open_a, at, pixel) and connected(open_b, at, pixel),
    )
    flood.stays_within(
      open_b,
      at,
      pixel => connected(open_a, at, pixel) and connected(open_b, at, pixel),
    )
    prove identical(a.canvas.blank_pixels(), b.canvas.blank_pixels())
    prove a.canvas.would_hold(at) == b.canvas.would_hold(at)
    if next_a.history.turns.last()?.event is some(:poured(in_a))
        and next_b.history.turns.last()?.event is some(:poured(in_b)) {
      same_members_sorted(in_a.reached, in_b.reached, (x, y) => x < y)
    }
  }
}

// A stroke finds no gap, so its side sees the same canvas after it in both games.
pub proof fn strokes_keep_secrets(a: Game, b: Game, drawn: Stroke, gaps: [Pixel]) {
  spec side = a.history.next_side()

  require differ_only_in_secrets(a, b, a.history.next_side())

  claim if a.after(:draw(drawn, gaps)) returns next_a
      and b.after(:draw(drawn, gaps)) returns next_b {
    identical(next_a.view(side), next_b.view(side))
  }

  if a.after(:draw(drawn, gaps)) returns next_a and b.after(:draw(drawn, gaps)) returns next_b {
    prove differ_only_in_secrets(next_a, next_b, side)
  }
}

// The same goes for two moves of the other side's that leave the same record.
pub proof fn records_keep_secrets(
  a: Game,
  b: Game,
  move_a: Move,
  move_b: Move,
  next_a: Game,
  next_b: Game,
) {
  require differ_only_in_secrets(a, b, a.history.next_side().other())
  require a.after(move_a) returns in_a and in_a == next_a
  require b.after(move_b) returns in_b and in_b == next_b
  require next_a.history == next_b.history
  claim differ_only_in_secrets(next_a, next_b, a.history.next_side().other())
  claim every at: Pixel { (move_a == :pour(at)) == (move_b == :pour(at)) }

  prove next_a.canvas.paint == next_b.canvas.paint
}

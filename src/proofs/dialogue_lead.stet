// Shows that the computer wins every game in which its lead is out of the player's reach.
part of dialogue

// Nothing calls this. It plays on as main does, with any gaps and any lines that the player types.
pub fn wins_once_out_of_reach(
  edit game: Game,
  lines: [Str],
  seed: u64,
  has_color: Bool,
) -> ProofOnly<Bool> {
  proved require game.is_turn_of(:computer)
  proved require is_out_of_reach(game.real_canvas(), game.history, :computer)
  claim succeeds and result

  start = game
  for line in lines {
    // Whatever the player does, it costs the computer no more than it takes off the offer.
    invariant is_on_course(start, game)

    if game.is_turn_of(:computer) { computer_keeps_on_course(start, edit game, seed) }
    if game.is_turn_of(:player) { opening_keeps_on_course(start, edit game, has_color) }
    if game.is_turn_of(:player) { answer_keeps_on_course(start, edit game, line, has_color) }
  }

  // The game can't go on for ever, and it can only end one way.
  proof_only(
    if game.history.is_over() {
      game.history.leader() == :computer
    } else {
      game.history.turns.size
        <= start.history.turns.size + 2 * start.real_canvas().pourable_count() + 1
    }
  )
}

fn computer_keeps_on_course(start: Game, edit game: Game, seed: u64) {
  proved require game.is_turn_of(:computer), is_on_course(start, game)
  claim succeeds and is_on_course(start, game)

  // It passes, by take_turn's claim.
  proof stays_on_course(start, game, :pass)
  _ = computer_turn(edit game, seed)
}

fn opening_keeps_on_course(start: Game, edit game: Game, has_color: Bool) {
  proved require game.is_turn_of(:player), is_on_course(start, game)
  claim succeeds and is_on_course(start, game)

  proof stays_on_course(start, game, :pass)
  _ = open_player_turn(edit game, has_color)
}

fn answer_keeps_on_course(start: Game, edit game: Game, line: Str, has_color: Bool) {
  proved require game.is_turn_of(:player), is_on_course(start, game)
  claim succeeds and is_on_course(start, game)

  proof if command.parse(line) returns :play(move) { stays_on_course(start, game, move) }
  _ = answer(edit game, line, has_color)
}

// The computer has won, or its lead is still out of reach, and each round has used up a shape.
spec fn is_on_course(start: Game, game: Game) -> Bool {
  move_count = game.history.turns.size - start.history.turns.size
  used = start.real_canvas().pourable_count() - game.real_canvas().pourable_count()
  if game.history.is_over() { return game.history.leader() == :computer }
  is_out_of_reach(game.real_canvas(), game.history, :computer)
    and if game.history.next_side() is :computer {
      move_count <= 2 * used
    } else {
      move_count <= 2 * used + 1 and game.history.ends_in_pass()
    }
}

proof fn stays_on_course(start: Game, game: Game, move: Move) {
  require is_on_course(start, game), game.is_turn_of(:player) or move is :pass
  claim if game.after(move) returns next { is_on_course(start, next) }

  if game.after(move) returns next {
    if move is :pour(at) {
      uses_up_its_shape(game.real_canvas(), next.real_canvas(), at)
    }
  }
}

// A pour takes at least its own shape off the offer, and adds nothing to it.
proof fn uses_up_its_shape(before: Canvas, after: Canvas, at: Pixel) {
  require before.can_pour(at), after.ground == before.ground
  require every pixel: Pixel {
    (after.paint[pixel] is none)
      == (before.paint[pixel] is none and not connected(before.open_pixels(), at, pixel))
  }

  claim before.size_at(at) >= 1
  claim after.pourable_count() + before.size_at(at) <= before.pourable_count()

  blank = before.blank_pixels()
  open = before.open_pixels()
  flood.spreads(blank, at)

  // The paint covers the whole shape, and each of the shape's pixels was on offer until then.
  flood.stays_within(blank, at, pixel => connected(open, at, pixel) and before.is_free(pixel))
  prove every pixel: Pixel {
    if connected(blank, at, pixel) { before.can_pour(pixel) and not after.can_pour(pixel) }
  } by {
    flood.same_from_anywhere(blank, at, pixel)
  }
}

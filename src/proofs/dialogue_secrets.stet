// Nothing calls these functions. Each takes a turn in two games that differ only in the computer's
// undiscovered gaps, and is proved to find that the player can't tell them apart.
part of dialogue

pub fn position_keeps_secrets(edit a: Game, edit b: Game, has_color: Bool) -> ProofOnly<Bool> {
  proved require differ_only_in_secrets(a, b, :player), a.is_turn_of(:player)
  claim succeeds and result

  proof views_keep_secrets(a, b, :player)
  in_a = open_player_turn(edit a, has_color)
  in_b = open_player_turn(edit b, has_color)
  proof views_keep_secrets(a, b, :player)
  proof_only(in_a == in_b and differ_only_in_secrets(a, b, :player))
}

// This covers every line, with the refusals, except for a pour that finds a gap which the other
// game lacks.
pub fn answer_keeps_secrets(
  edit a: Game,
  edit b: Game,
  line: Str,
  has_color: Bool,
) -> ProofOnly<Bool> {
  proved require differ_only_in_secrets(a, b, :player), a.is_turn_of(:player)
  claim succeeds and result

  proof views_keep_secrets(a, b, :player)
  proof if command.parse(line) returns :play(move) {
    game.refusals_keep_secrets(a, b, move)
    game.moves_keep_secrets(a, b, move)
  }

  proof if command.parse(line) returns :preview(drawn, gaps) {
    game.refusals_keep_secrets(a, b, :draw(drawn, gaps))
    game.strokes_keep_secrets(a, b, drawn, gaps)
  }

  in_a = answer(edit a, line, has_color)
  in_b = answer(edit b, line, has_color)
  proof if differ_only_in_secrets(a, b, :player) { views_keep_secrets(a, b, :player) }
  proof_only(
    game.paint_tells_apart(a, b) or (in_a == in_b and differ_only_in_secrets(a, b, :player))
  )
}

// The computer may choose another move where it has other gaps. But if it makes the same stroke,
// pass or pour, with the same outcome, it says the same about it.
pub fn computer_keeps_secrets(edit a: Game, edit b: Game, seed: u64) -> ProofOnly<Bool> {
  proved require differ_only_in_secrets(a, b, :player), a.is_turn_of(:computer)
  claim succeeds and result

  prove every at: Pixel {
    if computer.stated_chance(a, at, seed) returns in_a
        and computer.stated_chance(b, at, seed) returns in_b {
      identical(in_a, in_b)
    }
  } by {
    // The stated chance is the one part of the text that isn't made from the player's view.
    computer.states_no_secret(a, b, :player, at, seed)
  }

  spec before_a = a
  spec before_b = b
  in_a = computer_turn(edit a, seed)
  in_b = computer_turn(edit b, seed)
  proof if a.history == b.history {
    game.records_keep_secrets(
      before_a,
      before_b,
      computer.take_turn(before_a, seed),
      computer.take_turn(before_b, seed),
      a,
      b,
    )
  }

  proof_only(a.history != b.history or (in_a == in_b and differ_only_in_secrets(a, b, :player)))
}

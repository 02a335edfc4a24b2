// Takes each turn of a game, and returns what to print. It does no printing
// itself, so that two games can be compared.
import ./advice
import ./canvas { Canvas }
import ./command { Typo }
import ./computer { is_out_of_reach }
import ./flood { connected }
import ./game { Game, differ_only_in_secrets, views_keep_secrets, view_decides_legality }
import ./grid { Pixel }
import ./history { Turn }
import ./move { Move }
import ./refusal { Refusal }
import ./report

part proofs/dialogue_secrets, proofs/dialogue_lead

fn play_and_tell(edit game: Game, move: Move) -> Text {
  turn = game.play(move)
  report.narrate(turn, game.view(:player).canvas)
}

fn position(game: Game, has_color: Bool) -> Text {
  "\n{report.position(game.view(:player), has_color)}"
}

// Shows the position, or passes for a player who can neither draw nor pour.
pub fn open_player_turn(edit game: Game, has_color: Bool) -> Text {
  proved require game.is_turn_of(:player)
  claim succeeds

  // It passes for the player exactly when the rules leave them no stroke and no pour.
  spec is_stuck = (old game).history.strokes_left(:player) == 0
    and every at: Pixel { not (old game).allows(:pour(at)) }
  claim if is_stuck {
    game.history.turns == (old game).history.turns + [Turn { side: :player, event: :passed }]
  } else {
    game == old game
  }

  view = game.view(:player)
  shapes = view.canvas.shapes()
  prove every at: Pixel { view.canvas.can_pour(at) == game.allows(:pour(at)) } by {
    view_decides_legality(game, :pour(at))
  }

  prove if shapes.first() is some(shape) { game.allows(:pour(shape[0])) }
  if view.history.strokes_left(:player) == 0 and shapes.is_empty() {
    return "You have no strokes left, and nothing to pour.\n{play_and_tell(edit game, :pass)}"
  }

  position(game, has_color)
}

// Carries out a line that the player typed. It's still their turn unless that was a legal move.
pub fn answer(edit game: Game, line: Str, has_color: Bool) -> Text {
  proved require game.is_turn_of(:player)
  spec is_legal_move = command.parse(line) returns :play(move) and (old game).allows(move)
  claim if is_legal_move { not game.is_turn_of(:player) } else { game == old game }
  claim if command.parse(line) returns :play(move) and (old game).allows(move) {
    (old game).after(move) returns next and game == next
  }

  claim if command.parse(line) returns :moves {
    result == report.moves(game.view(:player)).join("\n")
  }

  {
    match command.parse(line) {
      :play(move) => play_and_tell(edit game, move)
      :preview(drawn, gaps) =>
        advice.preview(game.after(:draw(drawn, gaps)).view(:player).canvas, drawn, has_color)
      :check(at) => advice.check(game.view(:player).canvas, at)
      :cuts(at) => advice.suggest_cuts(game.view(:player), at)
      :moves => report.moves(game.view(:player)).join("\n")
      :look => position(game, has_color)
      :help => report.help()
    }
  } catch mistake {
    match mistake {
      Typo(typo) => typo.message()
      Refusal(refusal) => refusal.message()
    }
  }
}

pub fn computer_turn(edit game: Game, seed: u64) -> Text {
  proved require game.is_turn_of(:computer)
  claim Game.play never failed
  claim game == (old game).after(computer.take_turn(old game, seed))

  // If it's ahead when the player passes, it takes the win.
  // proofs/dialogue_lead shows that it also wins once its lead is out of the player's reach.
  claim if (old game).history.is_one_pass_from_winning(:computer) {
    game.history.is_over() and game.history.leader() == :computer
  }

  move = computer.take_turn(game, seed)
  doubt = if move is :pour(at) { computer.stated_chance(game, at, seed) } else { none }
  told = play_and_tell(edit game, move) catch refusal {
    panic("the computer's move was refused: {refusal}")
  }

  if doubt is some(chance) { "{told}\n{report.confidence(chance)}" } else { told }
}

// Returns the final picture and the lists that go with it, once the game is over.
pub fn ending(game: Game, has_color: Bool) -> Text? {
  claim (result is not none) == game.history.is_over()
  claim if result is some(text) {
    game.final_canvas() is some(canvas)
      and text == "\n" + report.ending(canvas, game.history, has_color).join("\n")
  }

  lines = report.ending(try game.final_canvas(), game.history, has_color)
  "\n{lines.join("\n")}"
}

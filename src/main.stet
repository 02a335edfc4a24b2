// one-missing-pixel [--seed N]
//
// Plays one game against the computer, reading a command from each line of standard input.
import cli
import io
import random
import terminal
import ./canvas { Canvas }
import ./command { Typo }
import ./computer
import ./game { Game, Move }
import ./refusal { Refusal }
import ./report

// An enclosure game in which any outline may hide a secret gap. Type help in the game for its
// rules.
data Options {
  seed: u64?,  // replay the same canvas, and the same computer
}

Options is cli.Cli { seed as "--seed N" }

fn play_and_tell(edit game: Game, move: Move) {
  turn = game.play(move)
  Console.print(report.narrate(turn, game.view(:player).canvas))
}

// Asks until the player has made a move. The end of the input resigns.
fn player_turn(edit game: Game, edit input: io.Reader, has_color: Bool) {
  view = game.view(:player)
  if view.history.strokes_left(:player) == 0 and view.canvas.shapes().is_empty() {
    Console.print("You have no strokes left, and nothing to pour.")
    return play_and_tell(edit game, :pass)
  }

  position = "\n{report.position(view, has_color)}"
  Console.print(position)
  loop {
    Console.print("Your move:")
    line = input.read_line() else return play_and_tell(edit game, :resign)
    {
      match command.parse(line.utf8_lossy()) {
        :play(move) => return play_and_tell(edit game, move)
        :look => Console.print(position)
        :help => Console.print(report.help())
      }
    } catch mistake {
      match mistake {
        Typo(typo) => Console.print(typo.message())
        Refusal(refusal) => Console.print(refusal.message())
      }
    }
  }
}

fn computer_turn(edit game: Game, seed: u64) {
  proved require game.is_turn_of(:computer)
  claim Game.play never failed

  // It never throws away a game that it could have won by passing.
  claim if (old game).history.can_win_by_passing(:computer) { game.history.leader() == :computer }

  move = computer.take_turn(game, seed)
  doubt = if move is :pour(at) { computer.stated_chance(game, at, seed) } else { none }
  play_and_tell(edit game, move) catch refusal {
    panic("the computer's move was refused: {refusal}")
  }

  if doubt is some(chance) { Console.print(report.confidence(chance)) }
}

fn main() -> u8 {
  options = cli.read<Options>("one-missing-pixel") catch e { return cli.report(e) }
  seed = options.seed else u64(Random.below(1_000_000))
  has_color = terminal.palette(:output) is :ansi16 | :ansi256 | :true_color
  var rng = random.new(seed), input = io.stdin()
  var game = Game(Canvas.with_panels(edit rng))
  Console.print(report.help())
  loop {
    if game.final_canvas() is some(canvas) {
      Console.print("\n{report.ending(canvas, game.history, has_color)}")
      Console.print("To play this canvas again, use --seed {seed}.")
      return 0
    }

    match game.history.next_side() {
      :player => player_turn(edit game, edit input, has_color)
      :computer => computer_turn(edit game, seed)
    }
  }
}

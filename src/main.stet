// one-missing-pixel [--seed N]
//
// Plays one game against the computer, reading a command from each line of standard input.
import cli
import io
import random
import terminal
import ./canvas { Canvas }
import ./dialogue
import ./game { Game }
import ./report

// An enclosure game in which any outline may hide a secret gap. Type help in the game for its
// rules.
data Options {
  seed: u64?,  // replay the same canvas, and the same computer
}

Options is cli.Cli { seed as "--seed N" }

// Asks until the player has made a move. The end of the input resigns.
fn player_turn(edit game: Game, edit input: io.Reader, has_color: Bool) {
  proved require game.is_turn_of(:player)

  Console.print(dialogue.open_player_turn(edit game, has_color))
  while game.is_turn_of(:player) {
    Console.print("Your move:")
    line = input.read_line()?.utf8_lossy() else "quit"
    Console.print(dialogue.answer(edit game, line, has_color))
  }
}

fn play(seed: u64, has_color: Bool) {
  // While a game is under way, nothing is printed but fixed words and the text of its turns.
  claim before Console.print(text) {
    text == "Your move:"
      or last report.help() returned text
      or last dialogue.open_player_turn(_, _) returned text
      or last dialogue.answer(_, _, _) returned text
      or last dialogue.computer_turn(_, _) returned text
      or last dialogue.ending(_, _) returned some(_)
  }

  claim never uses Stdout except [Console.print]
  claim never uses Log

  // The computer's luck is fixed before the game, so it can't carry a secret.
  claim before dialogue.computer_turn(_, its_seed) { its_seed == seed }

  // Unless the input breaks, it ends by printing the final picture.
  claim if succeeds {
    any dialogue.ending(_, _) returned ending {
      ending is some(text) and Console.print(text) called
    }
  }

  var rng = random.new(seed), input = io.stdin()
  var game = Game(Canvas.with_panels(edit rng))
  Console.print(report.help())
  loop {
    if dialogue.ending(game, has_color) is some(ending) {
      Console.print(ending)
      Console.print("To play this canvas again, use --seed {seed}.")
      return
    }

    match game.history.next_side() {
      :player => player_turn(edit game, edit input, has_color)
      :computer => Console.print(dialogue.computer_turn(edit game, seed))
    }
  }
}

fn main() -> u8 {
  options = cli.read<Options>("one-missing-pixel") catch e { return cli.report(e) }
  seed = options.seed else u64(Random.below(1_000_000))
  play(seed, has_color: terminal.palette(:output) is :ansi16 | :ansi256 | :true_color)
  0
}

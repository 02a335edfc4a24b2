// Runs the real main with its options, and on a terminal. Its games are played in sessions/.
import server/scenarios { becomes_true, run_command, start_command }
import ./sessions/harness { with_game }

test "it answers each line as it's typed, in color on a terminal" with scenarios {
  with_game(() => {
    process = start_command("--seed 1", has_terminal: true)
    expect becomes_true(1s, () => process.stdout().contains("Your move:"))
    process.type_text("draw a5 e1\r")
    expect becomes_true(1s, () => process.stdout().contains("\u{1b}[30;106mXX"))
    process.type_text("quit\r")
    expect process.wait_for_exit(1s) == 0
  })
}

test "a seed has to be a number that isn't negative" with scenarios {
  with_game(() => {
    result = run_command(each("--seed x", "--seed -1"))
    expect result.exit_code == 2 and result.stdout == "" and result.stderr.contains("--seed")
  })
}

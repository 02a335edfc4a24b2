// Lets tests play a session through the real main.
import server/scenarios { run_command }
import ../main

// Returns what's printed after each prompt.
pub fn replies(seed: Int, typed: [Str]) -> List<Text> {
  result = run_command("--seed {seed}", input: "{typed.join("\n")}\n")
  expect result.exit_code == 0 and result.stderr == ""
  result.stdout.split_text("Your move:\n").list()[1..].map(reply => copy reply)
}

// A sentence begins with a letter, or with a move's number and its dot.
fn is_sentence(line: Str) -> Bool {
  line != "" and (line[0].is_letter() or line.cut('.').0.parse_digits(10) is not none)
}

// `session` has each typed line after "> ", and then its reply without the picture or the score.
pub fn expect_session(seed: Int, session: Str) {
  typed = session.lines().filter_map(line => line.strip_prefix("> "))
  scenarios.run(main.main, autostart: false, () => {
    var heard = List<Text>()
    for at, reply in replies(seed, typed)[..typed.size] {
      heard.push("> {typed[at]}")
      for line in reply.lines() {
        if is_sentence(line) and not line.starts_with("Score:") { heard.push(line) }
      }
    }

    expect heard.join("\n") == session
  })
}

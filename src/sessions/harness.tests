// Lets tests play a session through the real main.
import server/scenarios { run_command }
import ../main
import ../screens { Screen, has_picture }

// Returns what's printed after each prompt.
pub fn replies(seed: Int, typed: [Str]) -> List<Text> {
  result = run_command("--seed {seed}", input: "{typed.join("\n")}\n")
  expect result.exit_code == 0 and result.stderr == ""
  result.stdout.split_text("Your move:\n").list()[1..].map(reply => copy reply)
}

// Returns a reply's lines, apart from its picture, its line of scores and any that are empty.
fn wording(reply: Str) -> List<Text> {
  var lines = reply.lines().map(line => copy line)
  if has_picture(reply) {
    screen = Screen(reply)
    lines = screen.above + screen.below
  }

  lines.filter(line => line != "" and not line.starts_with("Score:"))
}

// `session` has each typed line after "> ", and then its reply without the picture or the score.
pub fn expect_session(seed: Int, session: Str) {
  typed = session.lines().filter_map(line => line.strip_prefix("> "))
  scenarios.run(main.main, autostart: false, () => {
    var heard = List<Text>()
    for at, reply in replies(seed, typed)[..typed.size] {
      heard.push("> {typed[at]}")
      heard.append(wording(reply))
    }

    expect heard.join("\n") == session
  })
}

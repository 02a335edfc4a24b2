// Lets tests play a session through the real main.
import server/scenarios { run_command }
import ../main
import ../screens { Screen, has_picture }

// Runs `scene` on a simulated machine, where each command starts the game.
pub fn with_game(scene: fn()) { scenarios.run(main.main, autostart: false, scene) }

// Returns all that a game prints.
pub fn transcript(seed: u64, input: [u8]) -> Text {
  var printed = ""
  with_game(() => {
    result = run_command("--seed {seed}", input)
    expect result.exit_code == 0 and result.stderr == ""
    printed = result.stdout
  })

  printed
}

// Returns what's printed after each prompt.
pub fn replies(seed: u64, typed: [Str]) -> List<Text> {
  printed = transcript(seed, "{typed.join("\n")}\n")
  printed.split_text("Your move:\n").list()[1..].map(reply => copy reply)
}

// Returns a reply's lines, apart from its picture, its line of scores and any that are empty.
fn wording(reply: Str) -> List<Text> {
  var lines = reply.lines().map(line => copy line)
  if has_picture(reply) {
    screen = Screen(reply)
    lines = screen.above + screen.below
  }

  lines.filter(line => line != "" and not line.starts_with("Score:"))
}

pub fn typed_in(session: Str) -> List<Str> {
  session.lines().filter_map(line => line.strip_prefix(">")?.trim_start())
}

// `session` has each typed line after "> ", and then its reply without the picture or the score.
pub fn expect_session(seed: u64, session: Str) {
  typed = typed_in(session)
  var heard = List<Text>()
  for at, reply in replies(seed, typed)[..typed.size] {
    heard.push("> {typed[at]}".trim_end())
    heard.append(wording(reply))
  }

  expect heard.join("\n") == session
}

// Plays a game through the real main, and reads back all that it printed, or just a part.
import ../main { run_game }

pub fn output_of(seed: Str, input: Str = "") -> Text {
  run = run_game(seed, input)
  expect run.exit_code == 0
  run.stdout
}

// Returns the log of a game: all that follows the greeting, apart from maps, help and the report.
pub fn log_of(seed: Str, input: Str) -> Text {
  (_, some(replies)) =
    output_of(seed, input).cut_text("or deliver.\n\n") else panic("there's no greeting")
  others = ["    1  2", "Get a garland", "@1 ", "n e s w", "CLOSING REPORT", "Type quit"]
  replies.trim_end()
    .split_text("\n\n")
    .filter(paragraph => not others.any(start => paragraph.starts_with(start)))
    .join("\n")
}

// Returns what each hint in a game said, which is either its moves or its advice to undo.
pub fn hints_of(seed: Str, input: Str) -> List<Text> {
  lines = log_of(seed, input).lines()
  var hints = List<Text>()
  for i, line in lines {
    if line == "It comes to you, entirely unaided:" { hints.push(lines[i + 1]) }
    if line.starts_with("You see no way") { hints.push(line) }
  }

  hints
}

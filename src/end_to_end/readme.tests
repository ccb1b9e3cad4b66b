// The whole game in README.md is read from that file, so that it goes on running as shown.
import server/scenarios
import ./transcripts { output_of }

with scenarios

const readme: Str = embed "../../README.md"

test "README.md's whole game prints what it shows" {
  (_, some(rest)) = readme.cut_text("## A whole game\n") else panic("there's no such section")
  (section, _) = rest.cut_text("\n## ")
  [opening, first_reply, ending, report, _] =
    section.split_text("```\n").list() else panic("it shows two replies")

  expect readme.contains("\n    tmp/main 10\n")
  expect output_of("10", typed_in(opening)) == "{output_of("10")}{first_reply}\n"
  expect output_of("10", typed_in(opening + ending)).ends_with("\n\n{report}\n")
}

// What the reader is told to type is indented.
fn typed_in(prose: Str) -> Text {
  prose.lines().filter_map(line => line.strip_prefix("    ")).join("\n") + "\n"
}

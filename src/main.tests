// Runs the real main on a simulated machine. The tests in end_to_end/ play whole games through it.
import server/scenarios { CommandResult, run_command }

with scenarios

pub fn run_game(seed: Str, input: Str = "") -> CommandResult {
  var outcome: CommandResult? = none
  scenarios.run(main, autostart: false, () => { outcome = run_command(seed, input: input) })
  outcome else panic("the command has run")
}

test "the game greets the player, and ends at quit or at the end of the input" {
  silent = run_game("3")
  expect silent.exit_code == 0 and silent.stderr == ""
  expect silent.stdout.starts_with("SUFFICIENTLY BLESSED DOG, neighborhood 3\n")

  brief = run_game("3", "quit\nlook\n")
  expect brief.exit_code == 0
  expect brief.stdout
    == silent.stdout + "You withdraw from public life. Kathmandu will have to manage.\n\n"
}

test "a seed has to be a number" {
  refused = run_game("marigold")
  expect refused.exit_code == 2 and refused.stdout == "" and refused.stderr.contains("SEED")
}

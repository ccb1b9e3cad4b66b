// These tests run the real main on a simulated machine.
import server/scenarios { run_command }

fn with_game(scene: fn()) { scenarios.run(main, autostart: false, scene) }

test "the game greets the player, and ends at quit or at the end of the input" with scenarios {
  set_time_limit(120s)
  with_game(() => {
    silent = run_command("3")
    expect silent.exit_code == 0 and silent.stderr == ""
    expect silent.stdout.starts_with("SUFFICIENTLY BLESSED DOG, neighborhood 3\n")

    brief = run_command("3", input: "quit\nlook\n")
    expect brief.exit_code == 0
    expect brief.stdout
      == silent.stdout + "You withdraw from public life. Kathmandu will have to manage.\n\n"
  })
}

test "a seed has to be a number" with scenarios {
  with_game(() => {
    refused = run_command("marigold")
    expect refused.exit_code == 2 and refused.stdout == ""
  })
}

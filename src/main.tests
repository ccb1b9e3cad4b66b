// These tests run the real main on a simulated machine.
import server/scenarios { run_command }

fn with_game(scene: fn()) { scenarios.run(main, autostart: false, scene) }

test "the game greets the player, and ends at quit or at the end of the input" with scenarios {
  set_time_limit(120s)
  with_game(() => {
    silent = run_command("3")
    expect silent.exit_code == 0 and silent.stderr == ""
    expect silent.stdout.starts_with("SUFFICIENTLY BLESSED DOG, neighborhood 3\n")

    brief = run_command("3", input: "quit\nlook\n")
    expect brief.exit_code == 0
    expect brief.stdout
      == silent.stdout + "You withdraw from public life. Kathmandu will have to manage.\n\n"
  })
}

test "a seed has to be a number" with scenarios {
  with_game(() => {
    refused = run_command("marigold")
    expect refused.exit_code == 2 and refused.stdout == ""
  })
}

// Players pass seeds on, so a change to what a seed generates shouldn't go unnoticed.
test "neighborhood 4 plays as README.md shows" with scenarios {
  set_time_limit(120s)
  with_game(() => {
    shown = """
      ███████████████████████████████████████████████████████████████
      ███ .  .  .  .  .       ███ .  .  .  .  . ███ d ███         ███
      ███ .  .  K1 .  . █████████ .  .  .  R  @4███:0:███   ███   ███
      ███ .  .  .  .  .       ███ .  .  .  .  . ███               ███
      ███   █████████   ███   █████████+3+███   ███)3(███   ███   ███
      ███ .  .  .  .  . ███   )4(         ███               ███   ███
      ███ .  .  B2 .  . ███████████████   █████████   ███   ███   ███
      ███ .  .  .  .  . ███zZz+3+   ███   ███               ███   ███
      ███████████████   █████████   █████████   ███   ███   █████████
      ███   ███ d :0:   +5+ .  .  .  .  . ███   ███   ███   =1=   ███
      ███   █████████   ███ .  .  T1 .  . █████████   ███████████████
      ███                   .  .  .  .  . ███         )3(   :0: d ███
      ███████████████████████████████████████████████████████████████
      Width 4, facing north. Garlands: 3 worn, 4 to come, 0 loose, 0/3 on shy dogs.

      You slide under the gate, incognito.
      Uncle Ram approaches slowly, as one does a monument.
      Uncle Ram bows. You let him know that he may rise.
      You have been honored. Again. Again.
      """
    greeting = run_command("4").stdout
    expect run_command("4", input: "wwnnnnwwwwnnn\n").stdout == "{greeting}{shown}\n\n"
  })
}

test "the greeting explains a garland in an alley, which looks like a heap" with scenarios {
  set_time_limit(120s)
  with_game(() => {
    shown = run_command("88", input: "eesswwww, wriggle e, w\n").stdout
    expect shown.contains("*2( @3")
    expect shown.contains(
      "\n*1= *2( *3+ garlands in an opening: the number is still the opening's width\n\n"
    )
  })
}

test "two garlands on one square are both left out for the public" with scenarios {
  set_time_limit(120s)
  with_game(() => {
    moves = "sswwwwwwnnwwwwnnnnww, wriggle e, weessssssww, wriggle w, w, wriggle n, nnn, "
      + "wriggle w, esswwsseeeeeess, wriggle w, eww, sleep\n"
    report = """
      CLOSING REPORT
      Blessings received: 7
        1 from Uncle Ram, for right of way in traffic
        1 from Aunt Maya, for dropped momos
        2 from Aunt Sarita, for a glossy coat
        3 from Aunt Tara, for victory over monkeys
      Shy dogs honored: 3, all thanks to you
      Garlands slept on: 2
      Garlands left out for the public: 2
      Minutes on duty: 59 (the cat claims it can be done in 59)
      Minutes slept: 421
      Finding: sufficiently blessed.
      """
    shown = run_command("70", input: moves).stdout
    expect shown.contains("Garlands: 2 worn, 0 to come, 2 loose, 3/3 on shy dogs.")
    expect shown.contains(report)
  })
}

// These tests run the real main on a simulated machine.
import server/scenarios { CommandResult, run_command }
import ./end_to_end/transcripts { hints_of, log_of, output_of }

with scenarios

pub fn run_game(seed: Str, input: Str = "") -> CommandResult {
  var outcome: CommandResult? = none
  scenarios.run(main, autostart: false, () => { outcome = run_command(seed, input: input) })
  outcome else panic("the command has run")
}

test "the game greets the player, and ends at quit or at the end of the input" {
  silent = run_game("3")
  expect silent.exit_code == 0 and silent.stderr == ""
  expect silent.stdout.starts_with("SUFFICIENTLY BLESSED DOG, neighborhood 3\n")

  brief = run_game("3", "quit\nlook\n")
  expect brief.exit_code == 0
  expect brief.stdout
    == silent.stdout + "You withdraw from public life. Kathmandu will have to manage.\n\n"
}

test "a seed has to be a number" {
  refused = run_game("marigold")
  expect refused.exit_code == 2 and refused.stdout == ""
}

// Players pass seeds on, so a change to what a seed generates shouldn't go unnoticed.
test "neighborhood 4 plays as README.md shows" {
  shown = """
        1  2  3  4  5  6  7  8  9 10 11 12 13 14 15 16 17 18 19
    ███████████████████████████████████████████████████████████████
    ███ .  .  .  .  .       ███ .  .  .  .  . ███ d ███         ███ 1
    ███ .  .  K1 .  . █████████ .  .  .  R  @4███:0:███   ███   ███ 2
    ███ .  .  .  .  .       ███ .  .  .  .  . ███               ███ 3
    ███   █████████   ███   █████████+3+███   ███)3(███   ███   ███ 4
    ███ .  .  .  .  . ███   )4(         ███               ███   ███ 5
    ███ .  .  B2 .  . ███████████████   █████████   ███   ███   ███ 6
    ███ .  .  .  .  . ███zZz+3+   ███   ███               ███   ███ 7
    ███████████████   █████████   █████████   ███   ███   █████████ 8
    ███   ███ d :0:   +5+ .  .  .  .  . ███   ███   ███   =1=   ███ 9
    ███   █████████   ███ .  .  T1 .  . █████████   ███████████████ 10
    ███                   .  .  .  .  . ███         )3(   :0: d ███ 11
    ███████████████████████████████████████████████████████████████
    Width 4, facing north. Garlands: 3 worn, 4 to come, 0 loose, 0/3 on shy dogs.

    You slide under the gate, incognito.
    Uncle Ram approaches slowly, as one does a monument.
    Uncle Ram bows. You let him know that he may rise.
    You have been honored. Again. Again.
    """
  greeting = output_of("4")
  expect output_of("4", "wwnnnnwwwwnnn\n") == "{greeting}{shown}\n\n"
}

test "the greeting explains a garland in an alley, which looks like a heap" {
  shown = output_of("88", "eesswwww, wriggle e, w\n")
  expect shown.contains("*2( @3")
  expect shown.contains(
    "\n*1= *2( *3+ garlands in an opening: the number is still the opening's width\n\n"
  )
}

test "two garlands on one square are both left out for the public" {
  moves = "sswwwwwwnnwwwwnnnnww, wriggle e, weessssssww, wriggle w, w, wriggle n, nnn, "
    + "wriggle w, esswwsseeeeeess, wriggle w, eww, sleep\n"
  report = """
    CLOSING REPORT
    Blessings received: 7
      1 from Uncle Ram, for right of way in traffic
      1 from Aunt Maya, for dropped momos
      2 from Aunt Sarita, for a glossy coat
      3 from Aunt Tara, for victory over monkeys
    Shy dogs honored: 3, all thanks to you
    Garlands slept on: 2
    Garlands left out for the public: 2
    Minutes on duty: 59 (the cat claims it can be done in 59)
    Minutes slept: 421
    Finding: sufficiently blessed.
    """
  shown = output_of("70", moves)
  expect shown.contains("Garlands: 2 worn, 0 to come, 2 loose, 3/3 on shy dogs.")
  expect shown.contains(report)
}

test "the greeting and help explain the game in these words" {
  rules = """
    Get a garland to each shy dog, then sleep on the bed. To deliver one, stand
    beside the gap, wriggle away from it, and nose the garland through.
    Neighbors come for you inside their courtyards. Once beside you, they hang
    all they have on you, and each garland adds 1 to your width. One that you
    shed stays off, since a dog of your standing does not garland itself. So
    choose who catches you, and when.
    """
  legend = """
    @1  you, and your width         K2  a neighbor, with 2 garlands to give
    =1= a gate: width 1 only        )2( an alley: width 2 or less
    +3+ a front door: 3 or more     :0: a gap: only a garland fits
     d  a shy dog, (d) if honored    *  a garland, or *2 a heap    zZz bed
    *1= *2( *3+ garlands in an opening: the number is still the opening's width
    """
  commands = """
    n e s w      Walk. Run steps together, as in nnee.
    go 7 3       Take a trip to column 7, row 3, unhonored. Or go bed.
    visit t      Take a trip to be honored by T, and by nobody else.
    deliver      Take a garland to the nearest shy dog, or say which: deliver 4 9
    reach        Mark with an o the squares that you could go to right now.
    wriggle [w]  Back out of one garland, straight back or the way you say (b).
    nose [e]     Push a garland along. Walking into it does the same.
    wait         Let them come to you (z).
    sleep        Lie down, once you're on the bed.
    undo [5]     Take back one move, or several (u). restart takes back all.
    undo trip    Take back your latest trip, and everything since.
    hint         Think of what to do next, or how far to undo. It can miss a way.
    Also look, help and quit. Join commands with commas: ee, wriggle, nose
    """
  greeting = output_of("4")
  prompt = """
    Type n, e, s or w to walk (or several, as in nnee), or help.
    Or name a trip: go 7 3 (column, then row), visit and an initial, or deliver.
    """
  expect greeting.ends_with("\n\n{prompt}\n\n")
  columns = "    1  2  3  4  5  6  7  8  9 10 11 12 13 14 15 16 17 18 19"
  expect greeting.contains("\n\n{legend}\n\n{columns}\n█")
  expect output_of("4", "help\n") == "{greeting}{rules}\n\n{legend}\n\n{commands}\n\n"
}

test "a door that refuses a wriggle says what it wants" {
  shown = output_of("4", "wwnnnnwwwwnnn, wriggle s, ww\nwriggle s\n")
  expect shown.contains("\nTo the south: a front door, for width 3 or more.\n")
  expect shown.ends_with("\n\nThis door wants 3 or more. You are 3, and a wriggle makes you 2.\n\n")
}

test "a gate shows its width with a garland in it, and once that's undone" {
  nosed = output_of("189", "ssww, wriggle s, n\n")
  expect nosed.contains("\n███*1=███=1=█") and nosed.contains("To the north: a gate, for width 1.")

  both = output_of("189", "ssww, wriggle s, n\nundo\n")
  undone = both.strip_prefix(nosed) else panic("the same moves print the same")
  expect undone.contains("\n███=1=███=1=█") and undone.contains("\n███ *  . ")
}

test "a walk round delivers a garland, and the game goes on to the cat's usual time" {
  moves = """
    wwsswwssssee, wriggle n, see, wriggle w
    wnneess
    eeee, wriggle n, nnnnnssssss, wriggle n, sssewnnnnwwwwnnwwwwnnwwnwes
    wriggle e, essssssss, sleep
    """
  shown = output_of("140", moves)
  expect shown.contains("Garlands: 1 worn, 4 to come, 0 loose, 2/3 on shy dogs.")
  expect shown.contains("Minutes on duty: 79 (the cat claims it can be done in 73)\n")
}

const no_way = "You see no way to bed, though the city may be hiding one."

test "advice to undo admits that there may be a way, as there is in this game" {
  expect hints_of("59", "visit r, visit h, hint\nvisit s, visit t, hint\n")
    == ["{no_way} Try: undo 1", "sssww, wriggle e, w"]
}

test "where two routes cross, a hint keeps to the one that it remembered first" {
  for back in ["restart, go 3 7, e", "e"] {
    typed = "go 3 7, e, hint\nrestart, go 2 7, e, wait, hint\n{back}, hint\n"
    expect hints_of("31269", typed) == ["wnnnne", "eeennwwwnne", "wnnnne"]
  }
}

test "a hint is the same whichever of two loose garlands was shed first" {
  typed = """
    visit k, go 14 10, wriggle e, go 15 10, wriggle w, go 15 11, hint
    n, hint
    restart, visit k, go 15 10, wriggle w, go 14 10, wriggle e, go 15 11, n, hint
    """
  expect hints_of("161", typed) == ["nnnnnnnnn", "nnnnnnnn", "nnnnnnnn"]
}

test "the word new is a walk like any other, and can be undone" {
  replies = ["The wall has not been told who you are.", "You have 1 move struck from the record."]
  expect log_of("4", "visit r\nnew\nundo\n") == "{log_of("4", "visit r")}\n{replies.join("\n")}"
  expect output_of("4", "visit r\nnew\n") == output_of("4", "visit r\nn, e, w\n")
}

test "the advice to undo counts each move of the trips since the slip" {
  typed = "visit t, go 19 3, wriggle n, go 11 7, wriggle n, hint\ngo 13 4, go 13 7, hint\n"
  expect hints_of("701", typed) == ["{no_way} Try: undo 1", "{no_way} Try: undo 18"]
}

// A fresh search finds no way from where the second hint leaves the dog, but does a move earlier.
test "advice to undo stops at a position that only a remembered route goes on from" {
  typed = "eeeennwnnwnnsseeeess, wriggle w, e, wriggle e, weesnwwnnwwwwnnwnnwwwsswwwwwwsseesse, "
    + "wriggle w, eewwnnsn, wriggle w, wsssnnnnnnssssss\n"
    + "hint\nnww, wriggle n, s\nhint\neenneeeee\nw, hint\nundo 1, hint\n"
  expect hints_of("367", typed)
    == ["nww, wriggle n, s", "eenneeeee", "{no_way} Try: undo 1", "eesswwnws"]
}

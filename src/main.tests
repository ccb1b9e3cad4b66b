// These tests run the real main on a simulated machine.
import server/scenarios { CommandResult, run_command }
import ./end_to_end/transcripts { hints_of, log_of, output_of }

with scenarios

pub fn run_game(seed: Str, input: Str = "") -> CommandResult {
  var outcome: CommandResult? = none
  scenarios.run(main, autostart: false, () => { outcome = run_command(seed, input: input) })
  outcome else panic("the command has run")
}

test "the game greets the player, and ends at quit or at the end of the input" {
  silent = run_game("3")
  expect silent.exit_code == 0 and silent.stderr == ""
  expect silent.stdout.starts_with("SUFFICIENTLY BLESSED DOG, neighborhood 3\n")

  brief = run_game("3", "quit\nlook\n")
  expect brief.exit_code == 0
  expect brief.stdout
    == silent.stdout + "You withdraw from public life. Kathmandu will have to manage.\n\n"
}

test "a seed has to be a number" {
  refused = run_game("marigold")
  expect refused.exit_code == 2 and refused.stdout == ""
}

// Players pass seeds on, so a change to what a seed generates shouldn't go unnoticed.
test "neighborhood 4 plays as README.md shows" {
  shown = """
        1  2  3  4  5  6  7  8  9 10 11 12 13 14 15 16 17 18 19
    ███████████████████████████████████████████████████████████████
    ███ .  .  .  .  .       ███ .  .  .  .  . ███ d ███         ███ 1
    ███ .  .  K1 .  . █████████ .  .  .  R  @4███:0:███   ███   ███ 2
    ███ .  .  .  .  .       ███ .  .  .  .  . ███               ███ 3
    ███   █████████   ███   █████████+3+███   ███)3(███   ███   ███ 4
    ███ .  .  .  .  . ███   )4(         ███               ███   ███ 5
    ███ .  .  B2 .  . ███████████████   █████████   ███   ███   ███ 6
    ███ .  .  .  .  . ███zZz+3+   ███   ███               ███   ███ 7
    ███████████████   █████████   █████████   ███   ███   █████████ 8
    ███   ███ d :0:   +5+ .  .  .  .  . ███   ███   ███   =1=   ███ 9
    ███   █████████   ███ .  .  T1 .  . █████████   ███████████████ 10
    ███                   .  .  .  .  . ███         )3(   :0: d ███ 11
    ███████████████████████████████████████████████████████████████
    Width 4, facing north. Garlands: 3 worn, 4 to come, 0 loose, 0/3 on shy dogs.

    You slide under the gate, incognito.
    Uncle Ram approaches slowly, as one does a monument.
    Uncle Ram bows. You let him know that he may rise.
    You have been honored. Again. Again.
    """
  greeting = output_of("4")
  expect output_of("4", "wwnnnnwwwwnnn\n") == "{greeting}{shown}\n\n"
}

test "the greeting explains a garland in an alley, which looks like a heap" {
  shown = output_of("88", "eesswwww, wriggle e, w\n")
  expect shown.contains("*2( @3")
  expect shown.contains(
    "\n*1= *2( *3+ garlands in an opening: the number is still the opening's width\n\n"
  )
}

test "two garlands on one square are both left out for the public" {
  moves = "sswwwwwwnnwwwwnnnnww, wriggle e, weessssssww, wriggle w, w, wriggle n, nnn, "
    + "wriggle w, esswwsseeeeeess, wriggle w, eww, sleep\n"
  report = """
    CLOSING REPORT
    Blessings received: 7
      1 from Uncle Ram, for right of way in traffic
      1 from Aunt Maya, for dropped momos
      2 from Aunt Sarita, for a glossy coat
      3 from Aunt Tara, for victory over monkeys
    Shy dogs honored: 3, all thanks to you
    Garlands slept on: 2
    Garlands left out for the public: 2
    Minutes on duty: 59 (the cat claims it can be done in 59)
    Minutes slept: 421
    Finding: sufficiently blessed.
    """
  shown = output_of("70", moves)
  expect shown.contains("Garlands: 2 worn, 0 to come, 2 loose, 3/3 on shy dogs.")
  expect shown.contains(report)
}

test "the greeting and help explain the game in these words" {
  rules = """
    Get a garland to each shy dog, then sleep on the bed. To deliver one, stand
    beside the gap, wriggle away from it, and nose the garland through.
    Neighbors come for you inside their courtyards. Once beside you, they hang
    all they have on you, and each garland adds 1 to your width. One that you
    shed stays off, since a dog of your standing does not garland itself. So
    choose who catches you, and when.
    """
  legend = """
    @1  you, and your width         K2  a neighbor, with 2 garlands to give
    =1= a gate: width 1 only        )2( an alley: width 2 or less
    +3+ a front door: 3 or more     :0: a gap: only a garland fits
     d  a shy dog, (d) if honored    *  a garland, or *2 a heap    zZz bed
    *1= *2( *3+ garlands in an opening: the number is still the opening's width
    """
  commands = """
    n e s w      Walk. Run steps together, as in nnee.
    go 7 3       Take a trip to column 7, row 3, unhonored. Or go bed.
    visit t      Take a trip to be honored by T, and by nobody else.
    deliver      Take a garland to the nearest shy dog, or say which: deliver 4 9
    reach        Mark with an o the squares that you could go to right now.
    wriggle [w]  Back out of one garland, straight back or the way you say (b).
    nose [e]     Push a garland along. Walking into it does the same.
    wait         Let them come to you (z).
    sleep        Lie down, once you're on the bed.
    undo [5]     Take back one move, or several (u). restart takes back all.
    undo trip    Take back your latest trip, and everything since.
    hint         Think of what to do next, or how far to undo. It can miss a way.
    Also look, help and quit. Join commands with commas: ee, wriggle, nose
    """
  greeting = output_of("4")
  prompt = """
    Type n, e, s or w to walk (or several, as in nnee), or help.
    Or name a trip: go 7 3 (column, then row), visit and an initial, or deliver.
    """
  expect greeting.ends_with("\n\n{prompt}\n\n")
  columns = "    1  2  3  4  5  6  7  8  9 10 11 12 13 14 15 16 17 18 19"
  expect greeting.contains("\n\n{legend}\n\n{columns}\n█")
  expect output_of("4", "help\n") == "{greeting}{rules}\n\n{legend}\n\n{commands}\n\n"
}

test "a door that refuses a wriggle says what it wants" {
  shown = output_of("4", "wwnnnnwwwwnnn, wriggle s, ww\nwriggle s\n")
  expect shown.contains("\nTo the south: a front door, for width 3 or more.\n")
  expect shown.ends_with("\n\nThis door wants 3 or more. You are 3, and a wriggle makes you 2.\n\n")
}

test "a gate shows its width with a garland in it, and once that's undone" {
  nosed = output_of("189", "ssww, wriggle s, n\n")
  expect nosed.contains("\n███*1=███=1=█") and nosed.contains("To the north: a gate, for width 1.")

  both = output_of("189", "ssww, wriggle s, n\nundo\n")
  undone = both.strip_prefix(nosed) else panic("the same moves print the same")
  expect undone.contains("\n███=1=███=1=█") and undone.contains("\n███ *  . ")
}

test "a walk round delivers a garland, and the game goes on to the cat's usual time" {
  moves = """
    wwsswwssssee, wriggle n, see, wriggle w
    wnneess
    eeee, wriggle n, nnnnnssssss, wriggle n, sssewnnnnwwwwnnwwwwnnwwnwes
    wriggle e, essssssss, sleep
    """
  shown = output_of("140", moves)
  expect shown.contains("Garlands: 1 worn, 4 to come, 0 loose, 2/3 on shy dogs.")
  expect shown.contains("Minutes on duty: 79 (the cat claims it can be done in 73)\n")
}

test "a go, and then a visit on a line that begins with going nowhere" {
  typed = """
    help
    go 13 5
    go 13 5, visit r
    """
  expect log_of("4", typed) == """
    You set out in state:
    wwnnnnwwww
    You slide under the gate, incognito.
    You are already there, and it is the better for it.
    You set out in state:
    nnn
    Uncle Ram approaches slowly, as one does a monument.
    Uncle Ram bows. You let him know that he may rise.
    You have been honored. Again. Again.
    """
}

test "a whole game is played by trips, and undo trip gets the dog up again" {
  typed = """
    visit sarita, visit R
    deliver 19 2, deliver
    visit b, deliver 5 4, deliver, sleep
    go bed, go bed, sleep
    go 0 0
    undo trip
    """
  expect log_of("10", typed) == """
    You set out in state:
    wwnneeeeeesseenneeeeeess
    You slide under the gate, incognito.
    Aunt Sarita arrives. You decide that you had summoned her.
    You have been honored.
    You set out in state:
    wsswwws
    Uncle Ram approaches slowly, as one does a monument.
    Uncle Ram bows. You let him know that he may rise.
    You have been honored. Again.
    You set out in state:
    neeeeeeeenn, wriggle s, n
    You wriggle backward out of a garland. It is a kind of abdication.
    You nose a garland through the gap. A small paw draws it in. You wish to
    remain anonymous, and wait to be recognized.
    You set out in state:
    sswwwwwwwwsswwsssseeeeeenneeee, wriggle s, n
    Hajurama stays seated, marigolds ready. Overcome, no doubt.
    The alley is just able to contain your importance.
    You nose a garland through the gap. Behind the wall, a tail begins to thump.
    You have always been good with the public.
    You set out in state:
    wwnnwwnnwwwwwwwwwws
    The alley has room to spare. It was expecting more of your retinue.
    You slide under the gate, incognito.
    Little Bina hurries over with marigolds. Word has got out.
    Little Bina has practiced all week. You are her masterpiece.
    You have been honored. Again. Again. Again.
    You set out in state:
    n, wriggle s, n
    You wriggle backward out of a garland. It is a kind of abdication.
    You nose a garland through the gap. The last shy dog puts it on, and sits up
    very straight. You have saved Tihar. Now, bed.
    No such shy dog is waiting for you.
    You set out in state:
    eeessesssseenn
    The alley is just able to contain your importance.
    Hajurama stays seated, marigolds ready. Overcome, no doubt.
    You are waved through the front door. They must have been waiting all year.
    A mat in the sun, clearly put here for you. You could sleep.
    You are already there, and it is the better for it.
    You turn around three times and lie down. The festival may now conclude.
    You are asleep, and not receiving. You can undo, restart or quit.
    You have 15 moves struck from the record.
    """
}

test "each trip that's refused says why" {
  typed = """
    undo trip, w
    go 8 1, w
    go 15 2
    go 15 1
    go 40 -3
    visit hajurama
    deliver 1 1
    deliver 15 1
    go bed, w
    go 11 2
    w, visit bob
    go 7
    go north
    look
    """
  expect log_of("4", typed) == """
    There is no trip on your record.
    No dog could stand there, not even you.
    No dog could stand there, not even you.
    No dog could stand there, not even you.
    No dog could stand there, not even you.
    Nobody of that name has a garland for you. An oversight.
    No such shy dog is waiting for you.
    You have no garland on. The rest is all you.
    There is no clear way at width 1. You blame the city.
    A neighbor would honor you or be in your way. Such is fame.
    You do not know that trick, and it is beneath you. Try help.
    You do not know that trick, and it is beneath you. Try help.
    You do not know that trick, and it is beneath you. Try help.
    """
}

test "a walk round is refused if it would get the dog an honor" {
  typed = """
    wwsswwssssee, wriggle n, see, wriggle w
    deliver
    visit t
    """
  expect log_of("140", typed) == """
    You slide under the gate, incognito.
    Aunt Tara hurries over with marigolds. Word has got out.
    Aunt Tara adds a red tika. You offer your good side.
    You have been honored. Again.
    The alley has room to spare. It was expecting more of your retinue.
    You wriggle backward out of a garland. It is a kind of abdication.
    You nose a garland through the gap. A small paw draws it in. You wish to
    remain anonymous, and wait to be recognized.
    Uncle Ram approaches slowly, as one does a monument.
    A neighbor would honor you or be in your way. Such is fame.
    Nobody of that name has a garland for you. An oversight.
    """
}

test "undo trip goes back over undos and restarts, a trip at a time" {
  typed = """
    visit b
    visit m
    undo 2
    restart
    u trip
    undo trip
    undo trip
    """
  expect log_of("15", typed) == """
    You set out in state:
    eennnneee
    You slide under the gate, incognito.
    The alley has room to spare. It was expecting more of your retinue.
    Little Bina hurries over with marigolds. Word has got out.
    Little Bina has practiced all week. You are her masterpiece.
    You have been honored. Again.
    You set out in state:
    wait, ssesse
    You make yourself available.
    Aunt Maya approaches slowly, as one does a monument.
    Aunt Maya calls you the best dog. You admire her research.
    You have been honored. Again.
    You have 2 moves struck from the record.
    That was a rehearsal.
    You have 6 moves struck from the record.
    You have 9 moves struck from the record.
    There is no trip on your record.
    """
}

test "trips go round neighbors, and over garlands that can go no farther" {
  typed = """
    visit r, go 11 2
    go 12 1, wriggle w
    go 13 1
    go 12 1
    deliver 15 2
    go 13 5, wriggle e
    deliver 15 1
    """
  expect log_of("4", typed) == """
    You set out in state:
    wwnnnnwwwwnnn
    You slide under the gate, incognito.
    Uncle Ram approaches slowly, as one does a monument.
    Uncle Ram bows. You let him know that he may rise.
    You have been honored. Again. Again.
    A neighbor would honor you or be in your way. Such is fame.
    You set out in state:
    nw
    You wriggle backward out of a garland. It is a kind of abdication.
    You set out in state:
    wsseenne
    The marigolds will go no farther that way. You stand over them, as intended.
    You set out in state:
    swn
    The marigolds will go no farther that way. You stand over them, as intended.
    You set out in state:
    esssseenn, wriggle s, n
    The alley is just able to contain your importance.
    You wriggle backward out of a garland. It is a kind of abdication.
    You nose a garland through the gap. A small paw draws it in. You wish to
    remain anonymous, and wait to be recognized.
    You set out in state:
    ssww
    The alley has room to spare. It was expecting more of your retinue.
    You wriggle backward out of a garland. It is a kind of abdication.
    No such shy dog is waiting for you.
    """
}

test "a delivery walks round to a garland that was shed sideways" {
  typed = """
    eesswwww, wriggle e
    deliver
    go 1 1
    """
  expect log_of("88", typed) == """
    You slide under the gate, incognito.
    Uncle Ram approaches slowly, as one does a monument.
    Uncle Ram bows. You let him know that he may rise.
    You have been honored. Again. Again.
    You wriggle backward out of a garland. It is a kind of abdication.
    You set out in state:
    swn
    You nose a garland through the gap. A small paw draws it in. You wish to
    remain anonymous, and wait to be recognized.
    A neighbor would honor you or be in your way. Such is fame.
    """
}

test "reach takes nothing after it, and a refused trip cancels it" {
  helped = output_of("4", "help\n")
  expect output_of("4", "help\nreach 3\ngo bed, reach\n")
    == "{helped}You do not know that trick, and it is beneath you. Try help.\n\n"
      + "There is no clear way at width 1. You blame the city.\n\n"
}

test "reach marks one map, and an undo then takes back the move before it" {
  marked = """
        1  2  3  4  5  6  7  8  9 10 11 12 13 14 15 16 17 18 19
    ███████████████████████████████████████████████████████████████
    ███ o  o  o  o  o  o  o ███ o  o  o  o  o  o  o  o  o ███ d ███ 1
    ███ o ███████████████ o ███ o ███████████████ o █████████:0:███ 2
    ███ o =1=   ███ d ███ o  o  o  o  o ███ o  o  @2 o  o ███ o ███ 3
    ███████████████:0:█████████+3+█████████ o  o  S  o  o ███ o ███ 4
    ███ .  .  .  .  . )3( .  .  .  .  o  o  o  o  o  o  o  o  o ███ 5
    ███ .  .  B3 .  . ███ .  .  R1 .  . █████████=1=███████████████ 6
    ███ .  .  .  .  .     .  .  .  .  . ███               ███ d ███ 7
    ███   ███████████████   ███   █████████████████████)2(███:0:███ 8
    ███             .  .  .  .  . ███zZz███   ███   )2(         ███ 9
    ███   █████████ .  .  H2 .  . ███+3+███   ███   █████████   ███ 10
    ███         ███ .  .  .  .  .                         ███   ███ 11
    ███████████████████████████████████████████████████████████████
    Width 2, facing south. Garlands: 1 worn, 6 to come, 0 loose, 0/3 on shy dogs.
    """
  visited = output_of("10", "visit s\n")
  later = output_of("10", "visit s\nlook\nundo\n").trim_prefix(visited)
  expect output_of("10", "visit s\nreach\nlook\nundo\n") == "{visited}{marked}\n\n{later}"
}

test "reach marks the same map before or after a visit, and before a refusal" {
  marked = """
        1  2  3  4  5  6  7  8  9 10 11 12 13 14 15 16 17 18 19
    ███████████████████████████████████████████████████████████████
    ███ o  o  o  o  o  o  o ███               ███         ███   ███ 1
    ███ @2 T  .  o  o ███ o ███████████████   ███   █████████   ███ 2
    ███ o  o  o  o  o  o  o  .  .  .  .       ███               ███ 3
    ███ o ███████████████ .  .  K3 .  . █████████   ███   ███:0:███ 4
    ███ o =1=   ███       .  .  .  .  .             )2(   ███ d ███ 5
    ███ o ███████████████+3+███████████████   █████████   █████████ 6
    ███ o  o  .  .  . ███zZz███ d ███         ███               ███ 7
    ███ o  .  H2 .  . █████████:0:███=1=███████████████   █████████ 8
    ███ o  o  .  .  . =1=   ███   +3+       .  .  .  .  .       ███ 9
    ███ o ███=1=█████████   ███   █████████ .  .  M1 .  . ███   ███ 10
    ███ o  o  o :0: d ███         ███       .  .  .  .  . ███   ███ 11
    ███████████████████████████████████████████████████████████████
    Width 2, facing north. Garlands: 1 worn, 6 to come, 0 loose, 0/3 on shy dogs.
    """
  greeting = output_of("0")
  visited = "{greeting}{marked}\n\n{log_of("0", "visit t")}\n\n"
  expect output_of("0", "visit t, reach\n") == visited
  expect output_of("0", "reach, visit t\nreach, go bed\n")
    == "{visited}{marked}\n\nThere is no clear way at width 2. You blame the city.\n\n"
}

test "the map after a marked one is plain" {
  marked = """
        1  2  3  4  5  6  7  8  9 10 11 12 13 14 15 16 17 18 19
    ███████████████████████████████████████████████████████████████
    ███   )2(   ███   ███         ███ .  .  .  .  . ███ o  o  o ███ 1
    ███   ███   ███   ███   █████████ .  .  S1 .  . █████████ o ███ 2
    ███   ███       .  .  .  .  .     .  .  .  .  o  o  o =1= o ███ 3
    ███   █████████ .  .  T2 .  . ███   ███+3+███ o ███ o ███ o ███ 4
    ███   ███       .  .  .  .  . ███   ███zZz███ o  o  o  o  o ███ 5
    ███   ███   ███   ███)3(█████████████████████████████████ o ███ 6
    ███   ███   ███         :0: d ███ o  o  o  o  o  o  o  o  o ███ 7
    ███   █████████=1=█████████████████████ o  o  H  @2 o █████████ 8
    ███   )2( .  .  .  .  .       :0: d ███ o  o  o  o  o  o  o ███ 9
    ███:0:███ .  .  M3 .  . ███   ███████████████ o █████████=1=███ 10
    ███ d ███ .  .  .  .  .                   ███ o  o  o ███   ███ 11
    ███████████████████████████████████████████████████████████████
    Width 2, facing west. Garlands: 1 worn, 6 to come, 0 loose, 0/3 on shy dogs.
    """
  greeting = output_of("13")
  visited = output_of("13", "visit h\n")
  later = output_of("13", "visit h\nwait\n").trim_prefix(visited)
  expect output_of("13", "visit h, reach\nwait\n")
    == "{greeting}{marked}\n\n{log_of("13", "visit h")}\n\n{later}"
}

test "once the dog is asleep, reach prints the plain map and the report" {
  day = "visit s, visit r, deliver 19 2, deliver, visit b, deliver, go bed, sleep"
  shown = output_of("10", "{day}\nreach\n")
  expect shown == output_of("10", "{day}\nlook\n")
  expect shown.count("CLOSING REPORT") == 2
}

const no_way = "You see no way to bed, though the city may be hiding one."

test "advice to undo admits that there may be a way, as there is in this game" {
  expect hints_of("59", "visit r, visit h, hint\nvisit s, visit t, hint\n")
    == ["{no_way} Try: undo 1", "sssww, wriggle e, w"]
}

test "where two routes cross, a hint keeps to the one that it remembered first" {
  for back in ["restart, go 3 7, e", "e"] {
    typed = "go 3 7, e, hint\nrestart, go 2 7, e, wait, hint\n{back}, hint\n"
    expect hints_of("31269", typed) == ["wnnnne", "eeennwwwnne", "wnnnne"]
  }
}

test "a hint is the same whichever of two loose garlands was shed first" {
  typed = """
    visit k, go 14 10, wriggle e, go 15 10, wriggle w, go 15 11, hint
    n, hint
    restart, visit k, go 15 10, wriggle w, go 14 10, wriggle e, go 15 11, n, hint
    """
  expect hints_of("161", typed) == ["nnnnnnnnn", "nnnnnnnn", "nnnnnnnn"]
}

test "the word new is a walk like any other, and can be undone" {
  replies = ["The wall has not been told who you are.", "You have 1 move struck from the record."]
  expect log_of("4", "visit r\nnew\nundo\n") == "{log_of("4", "visit r")}\n{replies.join("\n")}"
  expect output_of("4", "visit r\nnew\n") == output_of("4", "visit r\nn, e, w\n")
}

test "the advice to undo counts each move of the trips since the slip" {
  typed = "visit t, go 19 3, wriggle n, go 11 7, wriggle n, hint\ngo 13 4, go 13 7, hint\n"
  expect hints_of("701", typed) == ["{no_way} Try: undo 1", "{no_way} Try: undo 18"]
}

// A fresh search finds no way from where the second hint leaves the dog, but does a move earlier.
test "advice to undo stops at a position that only a remembered route goes on from" {
  typed = "eeeennwnnwnnsseeeess, wriggle w, e, wriggle e, weesnwwnnwwwwnnwnnwwwsswwwwwwsseesse, "
    + "wriggle w, eewwnnsn, wriggle w, wsssnnnnnnssssss\n"
    + "hint\nnww, wriggle n, s\nhint\neenneeeee\nw, hint\nundo 1, hint\n"
  expect hints_of("367", typed)
    == ["nww, wriggle n, s", "eenneeeee", "{no_way} Try: undo 1", "eesswwnws"]
}

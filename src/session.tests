import ./sketches { at, small_neighborhood }

fn session_after(line: Str) -> Session {
  var session = Session(small_neighborhood())
  _ = session.respond(line)
  session
}

test "a move prints the map, the status and the log" {
  var session = session_after("e")
  expect session.respond("e") == """
        1  2  3  4  5  6  7
       =1= @4 K  .       :0: d\u{20}
    zZz+3+ .  .  . ████████████
    Width 4, facing east. Garlands: 3 worn, 0 to come, 0 loose, 0/1 on shy dogs.
    To the west: a gate, for width 1.

    Aunt Kamala has never lost a dog yet.
    You have been honored. Again. Again.

    """
}

test "a refused move cancels the rest of the line, and a typo cancels all of it" {
  expect session_after(each("ene", "e, nose, e", "e, wriggle, e")).game.now.turns == 1
  expect session_after("e, bark").game.now.turns == 0
}

test "a plain wriggle goes backward, and a plain nose goes forward" {
  scene = session_after("eeseenee, wriggle, nose").game.now.scene
  expect scene.dog == at(6) and scene.worn == 2 and scene.shy_dogs_waiting() == 0
}

test "undo takes back as many moves as there are" {
  var session = session_after("ees")
  expect session.respond("undo").contains("1 move struck")
  expect session.respond("undo 99").contains("2 moves struck")
  expect session.respond("undo") == "There is nothing to undo. Your record is spotless.\n"
  expect session_after("ees, restart, undo") == session_after("ees")
}

test "looking and asking for help take no time" {
  expect session_after("e, look, help, hint") == session_after("e")
}

test "nothing happens after quit" {
  session = session_after("quit, e")
  expect session.has_quit and session.game.now.turns == 0
}

test "sleep brings the closing report, and even that can be undone" {
  in_bed = session_after("eeseenee, wriggle, nose, wwswwww")
  var session = copy in_bed
  expect session.respond("sleep").contains("Minutes slept: 462\n")
  expect not session.respond("undo").contains("CLOSING REPORT")
  expect session == in_bed
}

test "a run of moves doesn't repeat itself" {
  var session = session_after("look")
  expect session.respond("e, wait, w, e").count("under the gate") == 1
}

test "each honor, hint, undo and restart on a line is logged, even in the same words" {
  (round, words) = each(
    ("ee, restart", "You have been honored."),
    ("hint", "It comes to you"),
    ("e, undo", "struck from the record"),
    ("go 1 0, undo trip", "struck from the record"),
    ("restart", "That was a rehearsal."),
  )
  var session = session_after("look")
  expect session.respond("{round}, {round}").count(words) == 2
}

test "a sleeping dog makes no move" {
  var session = session_after("eeseenee, wriggle, nose, wwswwww, sleep")
  expect session.respond(each("e", "wriggle", "nose", "wait")).starts_with("You are asleep")
}

test "the map and the dog's width are shown at the start, and after whatever may change them" {
  expect session_after("look").greeting(0).contains(" @1=1= .  K3 . ")
  (line, row, status) = each(
    ("look", "   =1= @4 K ", "Width 4,"),
    ("undo", "    @1 .  K3", "Width 1,"),
    ("restart", " @1=1= .  K3", "Width 1,"),
    ("s, s", "   =1= .  K ", "Width 4,"),
  )
  var session = session_after("ee")
  reply = session.respond(line).lines()
  expect reply[1].starts_with(row) and reply[3].starts_with(status)
}

test "help gives the rules, the legend and the commands" {
  var session = session_after("look")
  expect session.respond("help") == "{rules}\n\n{drawing.legend}\n\n{commands.summary}\n"
}

test "the closing report says how to leave, unless the player has left" {
  var session = session_after("eeseenee, wriggle, nose, wwswwww")
  (line, is_told) = each(("sleep", true), ("sleep, quit", false))
  reply = session.respond(line)
  expect reply.contains("CLOSING REPORT") and reply.contains("Type quit") == is_told
}

test "a refused wriggle gives the width that the dog still has" {
  var session = session_after("ee")
  expect session.respond("look").contains("Width 4,")
  expect session.respond("wriggle w").lower_ascii().contains("you are 4")
}

test "a trip logs its moves, and then whatever typing them would" {
  var typist = session_after("ee"), traveler = session_after("ee")
  typed = typist.respond("sww")
  expect traveler.respond("go bed") == typed.replace("\n\n", "\n\nYou set out in state:\nsww\n")
  expect traveler.game.now == typist.game.now and traveler.game.past == typist.game.past
}

test "each trip on a line logs its moves, even if they're the same" {
  var session = session_after("look")
  expect session.respond("go 1 0, w, go 1 0").count("You set out in state:\ne\n") == 2
}

test "a go to the dog's own square takes no time, and the line goes on" {
  var session = session_after("look")
  expect session.respond("go 0 0") == "You are already there, and it is the better for it.\n"
  expect session_after("go 0 0, e") == session_after("e")
}

test "a refused trip changes nothing, and cancels the rest of the line" {
  expect session_after("{each("go 9 9", "go 1 1", "go 2 0")}, e") == session_after("look")
}

test "undo trip gives back what the player had, whatever came after the trip" {
  (later, count) = each(
    ("look", "3 moves"),
    ("undo 2", "1 move"),
    ("undo, wait, restart, e", "5 moves"),
    ("go bed", "3 moves"),
    ("go 9 9", "3 moves"),
    ("go 2 1, undo 2, wait", "4 moves"),
  )
  var session = session_after("visit k, go bed, {later}")
  expect session.respond(each("undo trip", "u trip")).contains("You have {count} struck")
  expect session == session_after("visit k")
}

test "undo trip is refused once no trip has a move on the record" {
  before = session_after(each("ee", "go 0 0", "visit k, undo 2, ee", "visit k, undo trip, ee"))
  var session = copy before
  expect session.respond("undo trip, wait") == "There is no trip on your record.\n"
  expect session == before
}

test "reach prints what look does, with marks, and the next map is plain" {
  var session = session_after("ee")
  plain = session.respond("look")
  expect session.respond(each("reach", "reach, look", "look, reach, reach")) == """
        1  2  3  4  5  6  7
     o =1= @4 K  o  o  o :0: d\u{20}
    zoz+3+ o  o  o ████████████
    Width 4, facing east. Garlands: 3 worn, 0 to come, 0 loose, 0/1 on shy dogs.
    To the west: a gate, for width 1.

    """
  expect session.respond("look") == plain
}

test "reach changes nothing, and isn't a move to undo" {
  expect session_after("reach, visit k, reach") == session_after("visit k")
  expect session_after("ee, reach, undo") == session_after("e")
}

test "a reach anywhere on a line marks the game as it stands at the line's end" {
  other =
    each("s", "wriggle s", "go bed", "deliver", "undo", "undo trip", "restart", "help", "hint")
  var early = session_after("visit k"), late = session_after("visit k")
  reply = early.respond("reach, {other}")
  expect reply == late.respond("{other}, reach")
  expect reply.contains(late.respond("reach")) and reply.count("Garlands:") == 1
}

test "a refusal cancels a reach that comes after it, but not one before" {
  var session = session_after("ee")
  refused = each("n", "go 9 9", "undo trip", "quit")
  (marked, excuse) = (session.respond("reach"), session.respond(refused))
  expect session.respond("{refused}, reach") == excuse
  expect session.respond("reach, {refused}, s") == "{marked}\n{excuse}"
}

test "reach marks nothing for a sleeping dog" {
  var session = session_after("eeseenee, wriggle, nose, wwswwww, sleep")
  expect session.respond("reach") == session.respond("look")
}

// Trips in real neighborhoods, as the log tells them.
import server/scenarios
import ./transcripts { log_of }

with scenarios

test "a go, and then a visit on a line that begins with going nowhere" {
  typed = """
    help
    go 13 5
    go 13 5, visit r
    """
  expect log_of("4", typed) == """
    You set out in state:
    wwnnnnwwww
    You slide under the gate, incognito.
    You are already there, and it is the better for it.
    You set out in state:
    nnn
    Uncle Ram approaches slowly, as one does a monument.
    Uncle Ram bows. You let him know that he may rise.
    You have been honored. Again. Again.
    """
}

test "trips go round neighbors, and over garlands that can go no farther" {
  typed = """
    visit r, go 11 2
    go 12 1, wriggle w
    go 13 1
    go 12 1
    deliver 15 2
    go 13 5, wriggle e
    deliver 15 1
    """
  expect log_of("4", typed) == """
    You set out in state:
    wwnnnnwwwwnnn
    You slide under the gate, incognito.
    Uncle Ram approaches slowly, as one does a monument.
    Uncle Ram bows. You let him know that he may rise.
    You have been honored. Again. Again.
    A neighbor would honor you or be in your way. Such is fame.
    You set out in state:
    nw
    You wriggle backward out of a garland. It is a kind of abdication.
    You set out in state:
    wsseenne
    The marigolds will go no farther that way. You stand over them, as intended.
    You set out in state:
    swn
    The marigolds will go no farther that way. You stand over them, as intended.
    You set out in state:
    esssseenn, wriggle s, n
    The alley is just able to contain your importance.
    You wriggle backward out of a garland. It is a kind of abdication.
    You nose a garland through the gap. A small paw draws it in. You wish to
    remain anonymous, and wait to be recognized.
    You set out in state:
    ssww
    The alley has room to spare. It was expecting more of your retinue.
    You wriggle backward out of a garland. It is a kind of abdication.
    No such shy dog is waiting for you.
    """
}

test "a delivery walks round to a garland that was shed sideways" {
  typed = """
    eesswwww, wriggle e
    deliver
    go 1 1
    """
  expect log_of("88", typed) == """
    You slide under the gate, incognito.
    Uncle Ram approaches slowly, as one does a monument.
    Uncle Ram bows. You let him know that he may rise.
    You have been honored. Again. Again.
    You wriggle backward out of a garland. It is a kind of abdication.
    You set out in state:
    swn
    You nose a garland through the gap. A small paw draws it in. You wish to
    remain anonymous, and wait to be recognized.
    A neighbor would honor you or be in your way. Such is fame.
    """
}

test "a whole game is played by trips, and undo trip gets the dog up again" {
  typed = """
    visit sarita, visit R
    deliver 19 2, deliver
    visit b, deliver 5 4, deliver, sleep
    go bed, go bed, sleep
    go 0 0
    undo trip
    """
  expect log_of("10", typed) == """
    You set out in state:
    wwnneeeeeesseenneeeeeess
    You slide under the gate, incognito.
    Aunt Sarita arrives. You decide that you had summoned her.
    You have been honored.
    You set out in state:
    wsswwws
    Uncle Ram approaches slowly, as one does a monument.
    Uncle Ram bows. You let him know that he may rise.
    You have been honored. Again.
    You set out in state:
    neeeeeeeenn, wriggle s, n
    You wriggle backward out of a garland. It is a kind of abdication.
    You nose a garland through the gap. A small paw draws it in. You wish to
    remain anonymous, and wait to be recognized.
    You set out in state:
    sswwwwwwwwsswwsssseeeeeenneeee, wriggle s, n
    Hajurama stays seated, marigolds ready. Overcome, no doubt.
    The alley is just able to contain your importance.
    You nose a garland through the gap. Behind the wall, a tail begins to thump.
    You have always been good with the public.
    You set out in state:
    wwnnwwnnwwwwwwwwwws
    The alley has room to spare. It was expecting more of your retinue.
    You slide under the gate, incognito.
    Little Bina hurries over with marigolds. Word has got out.
    Little Bina has practiced all week. You are her masterpiece.
    You have been honored. Again. Again. Again.
    You set out in state:
    n, wriggle s, n
    You wriggle backward out of a garland. It is a kind of abdication.
    You nose a garland through the gap. The last shy dog puts it on, and sits up
    very straight. You have saved Tihar. Now, bed.
    No such shy dog is waiting for you.
    You set out in state:
    eeessesssseenn
    The alley is just able to contain your importance.
    Hajurama stays seated, marigolds ready. Overcome, no doubt.
    You are waved through the front door. They must have been waiting all year.
    A mat in the sun, clearly put here for you. You could sleep.
    You are already there, and it is the better for it.
    You turn around three times and lie down. The festival may now conclude.
    You are asleep, and not receiving. You can undo, restart or quit.
    You have 15 moves struck from the record.
    """
}

test "each trip that's refused says why" {
  typed = """
    undo trip, w
    go 8 1, w
    go 15 2
    go 15 1
    go 40 -3
    visit hajurama
    deliver 1 1
    deliver 15 1
    go bed, w
    go 11 2
    w, visit bob
    go 7
    go north
    look
    """
  expect log_of("4", typed) == """
    There is no trip on your record.
    No dog could stand there, not even you.
    No dog could stand there, not even you.
    No dog could stand there, not even you.
    No dog could stand there, not even you.
    Nobody of that name has a garland for you. An oversight.
    No such shy dog is waiting for you.
    You have no garland on. The rest is all you.
    There is no clear way at width 1. You blame the city.
    A neighbor would honor you or be in your way. Such is fame.
    You do not know that trick, and it is beneath you. Try help.
    You do not know that trick, and it is beneath you. Try help.
    You do not know that trick, and it is beneath you. Try help.
    """
}

test "a walk round is refused if it would get the dog an honor" {
  typed = """
    wwsswwssssee, wriggle n, see, wriggle w
    deliver
    visit t
    """
  expect log_of("140", typed) == """
    You slide under the gate, incognito.
    Aunt Tara hurries over with marigolds. Word has got out.
    Aunt Tara adds a red tika. You offer your good side.
    You have been honored. Again.
    The alley has room to spare. It was expecting more of your retinue.
    You wriggle backward out of a garland. It is a kind of abdication.
    You nose a garland through the gap. A small paw draws it in. You wish to
    remain anonymous, and wait to be recognized.
    Uncle Ram approaches slowly, as one does a monument.
    A neighbor would honor you or be in your way. Such is fame.
    Nobody of that name has a garland for you. An oversight.
    """
}

test "undo trip goes back over undos and restarts, a trip at a time" {
  typed = """
    visit b
    visit m
    undo 2
    restart
    u trip
    undo trip
    undo trip
    """
  expect log_of("15", typed) == """
    You set out in state:
    eennnneee
    You slide under the gate, incognito.
    The alley has room to spare. It was expecting more of your retinue.
    Little Bina hurries over with marigolds. Word has got out.
    Little Bina has practiced all week. You are her masterpiece.
    You have been honored. Again.
    You set out in state:
    wait, ssesse
    You make yourself available.
    Aunt Maya approaches slowly, as one does a monument.
    Aunt Maya calls you the best dog. You admire her research.
    You have been honored. Again.
    You have 2 moves struck from the record.
    That was a rehearsal.
    You have 6 moves struck from the record.
    You have 9 moves struck from the record.
    There is no trip on your record.
    """
}

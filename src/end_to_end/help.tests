// What the greeting and help tell a new player.
import server/scenarios
import ./transcripts { output_of }

with scenarios

test "the greeting and help explain the game in these words" {
  rules = """
    Get a garland to each shy dog, then sleep on the bed. To deliver one, stand
    beside the gap, wriggle away from it, and nose the garland through.
    Neighbors come for you inside their courtyards. Once beside you, they hang
    all they have on you, and each garland adds 1 to your width. One that you
    shed stays off, since a dog of your standing does not garland itself. So
    choose who catches you, and when.
    """
  legend = """
    @1  you, and your width         K2  a neighbor, with 2 garlands to give
    =1= a gate: width 1 only        )2( an alley: width 2 or less
    +3+ a front door: 3 or more     :0: a gap: only a garland fits
     d  a shy dog, (d) if honored    *  a garland, or *2 a heap    zZz bed
    *1= *2( *3+ garlands in an opening: the number is still the opening's width
    """
  commands = """
    n e s w      Walk. Run steps together, as in nnee.
    go 7 3       Take a trip to column 7, row 3, unhonored. Or go bed.
    visit t      Take a trip to be honored by T, and by nobody else.
    deliver      Take a garland to the nearest shy dog, or say which: deliver 4 9
    reach        Mark with an o the squares that you could go to right now.
    wriggle [w]  Back out of one garland, straight back or the way you say (b).
    nose [e]     Push a garland along. Walking into it does the same.
    wait         Let them come to you (z).
    sleep        Lie down, once you're on the bed.
    undo [5]     Take back one move, or several (u). restart takes back all.
    undo trip    Take back your latest trip, and everything since.
    hint         Think of what to do next, or how far to undo. It can miss a way.
    Also look, help and quit. Join commands with commas: ee, wriggle, nose
    """
  greeting = output_of("4")
  prompt = """
    Type n, e, s or w to walk (or several, as in nnee), or help.
    Or name a trip: go 7 3 (column, then row), visit and an initial, or deliver.
    """
  expect greeting.ends_with("\n\n{prompt}\n\n")
  columns = "    1  2  3  4  5  6  7  8  9 10 11 12 13 14 15 16 17 18 19"
  expect greeting.contains("\n\n{legend}\n\n{columns}\n█")
  expect output_of("4", "help\n") == "{greeting}{rules}\n\n{legend}\n\n{commands}\n\n"
}

test "the greeting explains a garland in an alley, which looks like a heap" {
  shown = output_of("88", "eesswwww, wriggle e, w\n")
  expect shown.contains("*2( @3")
  expect shown.contains(
    "\n*1= *2( *3+ garlands in an opening: the number is still the opening's width\n\n"
  )
}

// Hints in real neighborhoods.
import server/scenarios
import ./transcripts { hints_of }

with scenarios

const no_way = "You see no way to bed, though the city may be hiding one."

test "advice to undo admits that there may be a way, as there is in this game" {
  expect hints_of("59", "visit r, visit h, hint\nvisit s, visit t, hint\n")
    == ["{no_way} Try: undo 1", "sssww, wriggle e, w"]
}

test "the advice to undo counts each move of the trips since the slip" {
  typed = "visit t, go 19 3, wriggle n, go 11 7, wriggle n, hint\ngo 13 4, go 13 7, hint\n"
  expect hints_of("701", typed) == ["{no_way} Try: undo 1", "{no_way} Try: undo 18"]
}

test "where two routes cross, a hint keeps to the one that it remembered first" {
  for back in ["restart, go 3 7, e", "e"] {
    typed = "go 3 7, e, hint\nrestart, go 2 7, e, wait, hint\n{back}, hint\n"
    expect hints_of("31269", typed) == ["wnnnne", "eeennwwwnne", "wnnnne"]
  }
}

test "a hint is the same whichever of two loose garlands was shed first" {
  typed = """
    visit k, go 14 10, wriggle e, go 15 10, wriggle w, go 15 11, hint
    n, hint
    restart, visit k, go 15 10, wriggle w, go 14 10, wriggle e, go 15 11, n, hint
    """
  expect hints_of("161", typed) == ["nnnnnnnnn", "nnnnnnnn", "nnnnnnnn"]
}

// A fresh search finds no way from where the second hint leaves the dog, but does a move earlier.
test "advice to undo stops at a position that only a remembered route goes on from" {
  typed = "eeeennwnnwnnsseeeess, wriggle w, e, wriggle e, weesnwwnnwwwwnnwnnwwwsswwwwwwsseesse, "
    + "wriggle w, eewwnnsn, wriggle w, wsssnnnnnnssssss\n"
    + "hint\nnww, wriggle n, s\nhint\neenneeeee\nw, hint\nundo 1, hint\n"
  expect hints_of("367", typed)
    == ["nww, wriggle n, s", "eenneeeee", "{no_way} Try: undo 1", "eesswwnws"]
}

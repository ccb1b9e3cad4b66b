// Hints in real neighborhoods. A test that has to read one hint before it types the next line uses
// a Session or a Guide in place of main.
import random
import server/scenarios
import ../game { Game }
import ../grid { Direction }
import ../hints { Guide, take_hint }
import ../neighborhood
import ../session { Session }
import ./transcripts { hints_of }

with scenarios

const no_way = "You see no way to bed, though the city may be hiding one."

// After this, the second hint leaves the dog where the search finds no way on, though it does a
// move earlier. So only the remembered route goes on from there.
const detour_in_367 = "eeeennwnnwnnsseeeess, wriggle w, e, wriggle e, "
  + "weesnwwnnwwwwnnwnnwwwsswwwwwwsseesse, wriggle w, eewwnnsn, wriggle w, wsssnnnnnnssssss"

// Types what each hint says, and returns false at any advice to undo.
fn hints_lead_to_sleep(edit session: Session) -> Bool {
  // There are four neighbors, three shy dogs and one bed to go to.
  for _ in 0..8 {
    advice = session.respond("hint")
    moves = advice.strip_prefix("It comes to you, entirely unaided:\n") else return false
    if session.respond(moves).contains("CLOSING REPORT") { return true }
  }

  false
}

// In each of these, the dog has backed away from a gap in the wrong direction.
test "a hint sees a garland that lies in front of a gap" {
  set_time_limit(120s)
  (seed, line) = each(
    (140, "wwsswwssssee, wriggle n, see, wriggle w"),
    (34, "eesseess, wriggle w, e, wriggle w, nneeenn, wriggle s"),
  )
  var session = Session(neighborhood.generate(seed))
  _ = session.respond(line)
  expect hints_lead_to_sleep(edit session)
}

test "after any blundering, the hints lead to bed, and only the first can be an undo" {
  set_time_limit(120s)
  for seed in 0..8 {
    var game = Game(neighborhood.generate(seed)), guide = Guide(game.place), rng = random.new(seed)
    for _ in 0..seed % 4 { _ = take_hint(edit game, edit guide) }
    for _ in 0..150 {
      way = Direction.all[rng.below(4)]
      game.play(if rng.below(40) == 0 { :wriggle(way) } else { :walk(way) }) catch _ {}
    }

    _ = take_hint(edit game, edit guide)

    // There are four neighbors, three shy dogs and one bed to go to.
    for _ in 0..8 { expect take_hint(edit game, edit guide) is not :undo(_) }
    expect game.now.scene.is_asleep
  }
}

test "advice to undo admits that there may be a way, as there is in this game" {
  expect hints_of("59", "visit r, visit h, hint\nvisit s, visit t, hint\n")
    == ["{no_way} Try: undo 1", "sssww, wriggle e, w"]
}

test "the advice to undo counts each move of the trips since the slip" {
  typed = "visit t, go 19 3, wriggle n, go 11 7, wriggle n, hint\ngo 13 4, go 13 7, hint\n"
  expect hints_of("701", typed) == ["{no_way} Try: undo 1", "{no_way} Try: undo 18"]
}

// Partway through each of these, a garland lies where the search misses the way on. The player
// finds it, and only gets stuck later.
test "a hint doesn't send the player back past a place that it knows the way from" {
  set_time_limit(120s)
  (seed, line, count) = each(
    (1019, "nnnnnneeeeeesssswwsseeeeeeeenn, b e, b s, weswewnsewns, b w", 1),
    (
      2133,
      "sseennnneenn, b e, weennwwwwwwsswwnsnnwew, b e, ssewnwne, b s, "
        + "nswenwwwswnessessnneewwwwwwnn, wait, wwwnnweewewweeess, b n, sn",
      3,
    ),
  )
  var session = Session(neighborhood.generate(seed))
  _ = session.respond(line)
  expect session.respond("hint").ends_with("Try: undo {count}\n")
  expect session.respond("undo {count}, hint").contains("It comes to you")
}

test "where two routes cross, a hint keeps to the one that it remembered first" {
  for back in ["restart, go 3 7, e", "e"] {
    typed = "go 3 7, e, hint\nrestart, go 2 7, e, wait, hint\n{back}, hint\n"
    expect hints_of("31269", typed) == ["wnnnne", "eeennwwwnne", "wnnnne"]
  }
}

test "a hint is the same whichever of two loose garlands was shed first" {
  typed = """
    visit k, go 14 10, wriggle e, go 15 10, wriggle w, go 15 11, hint
    n, hint
    restart, visit k, go 15 10, wriggle w, go 14 10, wriggle e, go 15 11, n, hint
    """
  expect hints_of("161", typed) == ["nnnnnnnnn", "nnnnnnnn", "nnnnnnnn"]
}

test "where a hint's moves have led, a hint still knows the way after giving other advice" {
  set_time_limit(120s)
  var session = Session(neighborhood.generate(367))
  _ = session.respond(detour_in_367)
  for moves in ["nww, wriggle n, s", "eenneeeee"] {
    expect session.respond("hint").ends_with(":\n{moves}\n")
    _ = session.respond(moves)
  }

  _ = session.respond("restart, hint, undo")
  expect hints_lead_to_sleep(edit session)
}

test "advice to undo stops at a position that only a remembered route goes on from" {
  set_time_limit(120s)
  typed = "{detour_in_367}\nhint\nnww, wriggle n, s\nhint\neenneeeee\nw, hint\nundo 1, hint\n"
  expect hints_of("367", typed)
    == ["nww, wriggle n, s", "eenneeeee", "{no_way} Try: undo 1", "eesswwnws"]
}

// A game in progress, with all that's needed to take it back.
import ./grid { Spot }
import ./manners { a_trip_does_as_asked, is_accomplished, is_as_asked }
import ./neighborhood { Neighborhood }
import ./reach { reachable_squares }
import ./scene { Move, Scene, keep_their_yards }
import ./soundness { is_sound, neighbors_stand_in_courtyards }
import ./trip_search
import ./trips { Goal, Trip, each_move_is_a_step }

// The scene after some number of turns.
pub data Snapshot { scene: Scene, turns: Size }

pub type Game {
  pub readonly place: Neighborhood,
  pub readonly now: Snapshot,
  pub readonly past: List<Snapshot>,
  trip_starts: List<Size> = [],  // Where in the past each trip began, if it still has a move there.
}
  // However the player moves, undoes and restarts, the day's garlands are all still there.
  claim @now.scene.all_garlands() == @place.start.all_garlands()
  claim every earlier in @past { earlier.scene.all_garlands() == @place.start.all_garlands() }

  // And everyone and everything is where it may be.
  claim is_in_order(@place, @now.scene)
  claim every earlier in @past { is_in_order(@place, earlier.scene) }

  // Each trip on the record has a move of its own there.
  claim every i, start in @trip_starts {
    start < @past.size and every j in 0..i { @trip_starts[j] < start }
  }

spec fn is_in_order(place: Neighborhood, scene: Scene) -> Bool {
  is_sound(place.streets, scene) and keep_their_yards(place.start.neighbors, scene.neighbors)
}

// Says whether the latest trip on the record set out from exactly that game.
spec fn Game.set_out_from(self, before: Game) -> Bool {
  start = before.past.size
  @place == before.place
    and @trip_starts == before.trip_starts + [start]
    and start < @past.size
    and @past[..start] == before.past
    and @past[start] == before.now
}

// Returns the snapshot after this many of the record's moves and restarts.
spec fn Game.snapshot(self, count: Int) -> Snapshot { @past.get(count) else @now }

// Says whether the record has this move at that place, just as `play` would have put it there.
spec fn Game.has_played(self, at: Int, move: Move) -> Bool {
  (before, after) = (@snapshot(at), @snapshot(at + 1))
  expected = before.scene.after(@place.streets, move) catch _ { return false }
  after.scene == expected and after.turns == before.turns + 1
}

pub fn Game.new(place: Neighborhood) -> Game {
  Game { place, now: Snapshot { scene: place.start, turns: 0 }, past: [] }
}

// Fails with a Refusal if the move isn't allowed, and then no turn passes.
pub fn Game.play(edit self, move: Move) {
  claim succeeds == (old @now.scene).allows(@place.streets, move)
  claim if succeeds { @now.scene == (old @now.scene).after(@place.streets, move) }
  claim if fails { identical(self, old self) }

  scene = @now.scene.after(@place.streets, move)
  @past.push(@now)
  @now = Snapshot { scene, turns: @now.turns + 1 }
}

// Plays a whole trip, and returns its moves. Fails with an Obstacle, and then no turn passes.
pub fn Game.travel(edit self, goal: Goal) -> List<Move> {
  claim if fails { identical(self, old self) }
  claim if succeeds {
    if result.is_empty() { self == old self } else { @set_out_from(old self) }
  }

  // A trip does just what typing its moves would do.
  claim if succeeds {
    @past.size == old @past.size + result.size
      and every i, move in result { @has_played(old @past.size + i, move) }
  }

  // It arrives, and at no turn has it done anything that the player didn't ask for.
  spec trip = Trip { streets: old @place.streets, start: old @now.scene, goal }
  claim if succeeds {
    is_accomplished(trip, @now.scene)
      and every i in old @past.size..@past.size { is_as_asked(trip, @past[i].scene) }
  }

  // It's only refused if it can't be made.
  claim succeeds == trip.is_possible()

  way = trip_search.plan(Trip { streets: @place.streets, start: @now.scene, goal })
  start = @past.size
  for i, move in way {
    invariant @past.size == start + i and @past[..start] == old @past
    invariant @snapshot(start) == old @now and trip.after(way[..i]) == @now.scene

    proof each_move_is_a_step(trip, way, i)
    proof a_trip_does_as_asked(trip, way[..i])
    @play(move) catch _ { panic("every move of a trip is allowed") }
  }

  if not way.is_empty() { @trip_starts.push(start) }
  way
}

pub fn Game.restart(edit self) {
  claim @now.scene == @place.start and @now.turns == 0

  @past.push(@now)
  @now = Snapshot { scene: @place.start, turns: 0 }
}

// Takes back the latest move or restart. Returns false if there's none.
pub fn Game.undo(edit self) -> Bool {
  @now = @past.pop() else return false
  if @trip_starts.last() == @past.size { _ = @trip_starts.pop() }
  true
}

// Takes back the latest trip and everything since. Returns how many moves and restarts that was, or
// none if there's no trip.
pub fn Game.undo_trip(edit self) -> Int? {
  claim every before: Game {
    if (old self).set_out_from(before) { self == before }
  }

  claim if result is some(count) { count == old @past.size - @past.size } else { self == old self }

  start = try @trip_starts.pop()
  count = @past.size - start
  @now = @past[start]
  @past.truncate(start)
  count
}

// This and the next three functions are only here for their claims.
pub fn any_move_can_be_undone(game: Game, move: Move) -> Bool {
  claim result

  var later = copy game
  later.play(move) catch _ { return later == game }
  later.undo() and later == game
}

pub fn a_restart_can_be_undone(game: Game) -> Bool {
  claim result

  var later = copy game
  later.restart()
  later.undo() and later == game
}

// Nothing makes undo_trip lose its place, short of undoing the trip's last remaining move.
pub fn a_trip_stays_on_the_record(before: Game, game: Game, move: Move) -> (Game, Game, Game) {
  claim if game.set_out_from(before) {
    result.0.set_out_from(before)
      and result.1.set_out_from(before)
      and (result.2.set_out_from(before) or result.2 == before)
  }

  var moved = copy game, restarted = copy game, undone = copy game
  moved.play(move) catch _ {}
  restarted.restart()
  _ = undone.undo()
  (moved, restarted, undone)
}

// A `go` to a square in reach is never refused, and a `go` to any other square always is.
pub fn go_agrees_with_reach(game: Game, spot: Spot) -> Bool {
  claim result

  is_in_reach = reachable_squares(game.place.streets, game.now.scene).has(spot)
  var later = copy game
  _ = later.travel(:square(spot)) catch _ { return not is_in_reach }
  is_in_reach and later.now.scene.dog == spot
}

// These two spell out what a Game's claims mean for the player, at any point in any game.
pub proof fn nobody_gets_hurt(game: Game) {
  spec streets = game.place.streets
  spec scene = game.now.scene

  claim streets.at(scene.dog).admits(1 + scene.worn)
  claim every neighbor in scene.neighbors { streets.at(neighbor.spot) is :courtyard } by {
    neighbors_stand_in_courtyards(streets, scene)
  }

  claim every i, neighbor in scene.neighbors {
    neighbor.spot != scene.dog and game.place.start.neighbors[i].yard.has(neighbor.spot)
  }

  claim every i, neighbor in scene.neighbors {
    every j in 0..i { scene.neighbors[j].spot != neighbor.spot }
  }

  claim every shy in scene.shy_dogs {
    shy.den != scene.dog and every neighbor in scene.neighbors { shy.den != neighbor.spot }
  }
}

pub proof fn no_garland_is_out_of_sight(game: Game) {
  spec streets = game.place.streets

  claim every garland in game.now.scene.ground {
    0 <= garland.x < streets.columns
      and 0 <= garland.y < streets.rows
      and streets.at(garland) is :lane | :courtyard | :bed | :gate | :alley(_) | :door(_)
  }
}

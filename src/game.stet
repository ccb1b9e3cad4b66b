// A game in progress, with all that's needed to take it back.
import ./neighborhood { Neighborhood }
import ./scene { Move, Scene }

// The scene after some number of turns.
pub data Position { scene: Scene, turns: Size }

pub type Game {
  pub readonly place: Neighborhood,
  pub readonly now: Position,
  pub readonly past: List<Position>,
}
  // However the player moves, undoes and restarts, the day's garlands are all still there.
  claim @now.scene.all_garlands() == @place.start.all_garlands()
  claim every earlier in @past { earlier.scene.all_garlands() == @place.start.all_garlands() }

pub fn Game.new(place: Neighborhood) -> Game {
  Game { place, now: Position { scene: place.start, turns: 0 }, past: [] }
}

// Fails with a Refusal if the move isn't allowed, and then no turn passes.
pub fn Game.play(edit self, move: Move) {
  claim succeeds == (old @now.scene).allows(@place.streets, move)
  claim if succeeds { @now.scene == (old @now.scene).after(@place.streets, move) }
  claim if fails { identical(self, old self) }

  scene = @now.scene.after(@place.streets, move)
  @past.push(@now)
  @now = Position { scene, turns: @now.turns + 1 }
}

pub fn Game.restart(edit self) {
  @past.push(@now)
  @now = Position { scene: @place.start, turns: 0 }
}

// Takes back the latest move or restart. Returns false if there's none.
pub fn Game.undo(edit self) -> Bool {
  @now = @past.pop() else return false
  true
}

// This and the next function are only here for their claims.
pub fn any_move_can_be_undone(game: Game, move: Move) -> Bool {
  claim result

  var later = copy game
  later.play(move) catch _ { return later == game }
  later.undo() and later == game
}

pub fn a_restart_can_be_undone(game: Game) -> Bool {
  claim result

  var later = copy game
  later.restart()
  later.undo() and later == game
}

// Advises a player who is lost, or who may be stuck.
import ./commands
import ./game { Game }
import ./hint_search { Search }
import ./hint_walks { Routes, is_dead_end }
import ./neighborhood { Neighborhood }
import ./scene { Move, Scene }
import ./streets { Streets }

pub type Hint = go(List<Move>) | undo(count: Int) | keep_sleeping

// Remembers the way on from each scene of every route that it has advised. A fresh search from
// partway along a route could miss the rest, and a player who follows the hints should never be
// sent back. The scenes are tidied, so that it doesn't matter how the player came to a position.
pub type Guide { known: Routes }

pub fn Guide.new(place: Neighborhood) -> Guide {
  var guide = Guide { known: Map() }
  guide.remember(place.streets, place.start, place.route)
  guide
}

// Says whether every undo of fewer moves than this leads to a dead end.
spec fn are_dead_ends(game: Game, known: Routes, count: Int) -> Bool {
  every i, earlier in game.past {
    if game.past.size - i < count { is_dead_end(game.place.streets, known, earlier.scene) }
  }
}

// Says whether every route that was remembered before still is, move for move.
pub spec fn Guide.keeps_routes_of(self, before: Guide) -> Bool {
  every scene, route in before.known { @known.get(scene) == route }
}

pub fn Guide.advise(edit self, game: Game) -> Hint {
  // A way that's known is never forgotten or changed, and a player on it is never told to undo.
  claim @keeps_routes_of(old self)
  claim if (old @known).has(game.now.scene.tidied()) { result is not :undo(_) }
  claim (result is :keep_sleeping) == game.now.scene.is_asleep

  // Any moves that it gives are the first errand of the route that it remembers from here.
  claim if result is :go(moves) {
    @known.get(game.now.scene.tidied()) is some(route)
      and moves == first_errand(game.place.streets, game.now.scene.tidied(), route)
  }

  // The player is never sent back past a position on a remembered route.
  claim if result is :undo(count) {
    every i, earlier in game.past {
      if (old @known).has(earlier.scene.tidied()) { count <= game.past.size - i }
    }
  }

  // Nor past one that the search can finish from, even if they'd have to walk round to a garland
  // first, and take up a remembered route from there.
  claim if result is :undo(count) {
    is_dead_end(game.place.streets, old @known, game.now.scene)
      and are_dead_ends(game, old @known, count)
  }

  scene = game.now.scene
  if scene.is_asleep { return :keep_sleeping }
  var search = Search(game.place.streets)
  route = @route_from(scene, edit search) else return :undo(@moves_to_undo(game, edit search))
  :go(first_errand(game.place.streets, scene.tidied(), route))
}

// This is only here for its claim: once a hint has given moves in a position, it gives them there
// again, whatever it has remembered since.
pub fn a_hint_is_given_again(
  guide: Guide,
  game: Game,
  later_guide: Guide,
  later: Game,
) -> ProofOnly<Bool> {
  claim result

  var first = copy guide, second = copy later_guide
  advice = first.advise(game)
  again = second.advise(later)
  proof_only(
    if advice is :go(_)
        and later_guide.keeps_routes_of(first)
        and identical(later.place, game.place)
        and later.now.scene.tidied() == game.now.scene.tidied() {
      again == advice
    }
  )
}

fn Guide.route_from(edit self, scene: Scene, edit search: Search) -> List<Move>? {
  proved require search.is_up_to_date(@known)
  claim identical(search.streets, old search.streets)
  claim @keeps_routes_of(old self)
  claim result == @known.get(scene.tidied())
  claim if result is none {
    identical(self, old self)
      and search.is_up_to_date(@known)
      and is_dead_end(search.streets, @known, scene)
  }

  route = try search.route_from(scene, @known)
  @remember(search.streets, scene, route)
  route
}

// Where this crosses an older route, the older one is kept. The scenes beyond the crossing are
// still remembered, since a hint's moves may lead there.
fn Guide.remember(edit self, streets: Streets, start: Scene, route: [Move]) {
  claim @keeps_routes_of(old self)
  spec first = start.tidied()
  claim if not route.is_empty() and not (old @known).has(first) { @known.get(first) == route }

  var scene = start.tidied()
  for i, move in route {
    invariant if i == 0 {
      scene == first and identical(self, old self)
    } else if not (old @known).has(first) {
      @known.get(first) == route
    }

    if not @known.has(scene) { @known[scene] = copy route[i..] }
    scene = follow(streets, scene, move).tidied()
  }
}

// Goes back to the latest scene that has a route, as the start always does. The search can miss a
// route from one scene and find one from the next, so none may be skipped.
fn Guide.moves_to_undo(edit self, game: Game, edit search: Search) -> Int {
  proved require identical(search.streets, game.place.streets) and search.is_up_to_date(@known)
  claim @keeps_routes_of(old self)
  claim are_dead_ends(game, old @known, result)

  for count in 1..game.now.turns {
    invariant identical(self, old self) and search.is_up_to_date(@known)

    // Every position that has been passed over is a dead end.
    invariant are_dead_ends(game, @known, count)

    earlier = game.past[game.past.size - count].scene
    if @route_from(earlier, edit search) is not none { return count }
  }

  game.now.turns
}

// A hint only gives away the route as far as the next honor or delivery.
fn first_errand(streets: Streets, start: Scene, route: [Move]) -> List<Move> {
  var scene = start
  for i, move in route {
    next = follow(streets, scene, move)
    if next.worn > scene.worn or next.shy_dogs != scene.shy_dogs { return copy route[..i + 1] }
    scene = next
  }

  copy route
}

fn follow(streets: Streets, scene: Scene, move: Move) -> Scene {
  scene.after(streets, move) catch _ { panic("every move of a route is allowed") }
}

// What follows the colon can be pasted just as it is, so it mustn't be wrapped.
pub fn Hint.message(self) -> Text {
  match self {
    :go(moves) => "It comes to you, entirely unaided:\n{commands.spell(moves)}"
    :undo(count) => "You see no way to bed, though the city may be hiding one. Try: undo {count}"
    :keep_sleeping => "You are asleep. It cannot be improved upon."
  }
}

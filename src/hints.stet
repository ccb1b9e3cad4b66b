// Advises a player who is lost, or who may be stuck. A hint's route comes from hint_search.stet,
// and is kept in hint_memory.stet.
import ./game { Game }
import ./hint_memory { RouteMemory, follow }
import ./hint_search { HintSearch }
import ./hint_walks { is_dead_end }
import ./neighborhood { Neighborhood }
import ./scene { Move, Scene, is_delivery }
import ./streets { Streets }

pub type Hint = go(List<Move>) | undo(count: Int) | keep_sleeping

pub type Guide { pub readonly memory: RouteMemory }

pub fn Guide.new(place: Neighborhood) -> Guide {
  var memory = RouteMemory()
  memory.remember(place.streets, place.start, place.route)
  Guide { memory }
}

// Says whether every undo of fewer moves than this leads to a dead end.
spec fn are_dead_ends(game: Game, memory: RouteMemory, count: Int) -> Bool {
  every i, earlier in game.past {
    if game.past.size - i < count { is_dead_end(game.place.streets, memory, earlier.scene) }
  }
}

pub fn Guide.advise(edit self, game: Game) -> Hint {
  // A way that's known is never forgotten or changed, and a player on it is never told to undo.
  claim @memory.keeps_routes_of(old @memory)
  claim if (old @memory).knows(game.now.scene) { result is not :undo(_) }
  claim (result is :keep_sleeping) == game.now.scene.is_asleep

  // Any moves that it gives are the first errand of the route that it remembers from here.
  claim if result is :go(moves) {
    @memory.recall(game.now.scene) is some(route)
      and moves == first_errand(game.place.streets, game.now.scene.position(), route)
  }

  // The player is never sent back past a position on a remembered route.
  claim if result is :undo(count) {
    every i, earlier in game.past {
      if (old @memory).knows(earlier.scene) { count <= game.past.size - i }
    }
  }

  // Nor past one that the search can finish from, even if they'd have to walk round to a garland
  // first, and take up a remembered route from there.
  claim if result is :undo(count) {
    is_dead_end(game.place.streets, old @memory, game.now.scene)
      and are_dead_ends(game, old @memory, count)
  }

  scene = game.now.scene
  if scene.is_asleep { return :keep_sleeping }
  var search = HintSearch(game.place.streets)
  route =
    @find_and_remember(scene, edit search) else return :undo(@moves_to_undo(game, edit search))
  :go(first_errand(game.place.streets, scene.position(), route))
}

// This is only here for its claim: once a hint has given moves in a position, it gives them there
// again, whatever it has remembered since.
pub fn a_hint_is_given_again(
  guide: Guide,
  game: Game,
  later_guide: Guide,
  later: Game,
) -> ProofOnly<Bool> {
  claim result

  var first = copy guide, second = copy later_guide
  advice = first.advise(game)
  again = second.advise(later)
  proof_only(
    if advice is :go(_)
        and later_guide.memory.keeps_routes_of(first.memory)
        and identical(later.place, game.place)
        and later.now.scene.position() == game.now.scene.position() {
      again == advice
    }
  )
}

fn Guide.find_and_remember(edit self, scene: Scene, edit search: HintSearch) -> List<Move>? {
  proved require search.is_up_to_date(@memory)
  claim identical(search.streets, old search.streets)
  claim @memory.keeps_routes_of(old @memory)
  claim result == @memory.recall(scene)
  claim if result is none {
    identical(self, old self)
      and search.is_up_to_date(@memory)
      and is_dead_end(search.streets, @memory, scene)
  }

  route = try search.route_to_bed(scene, @memory)
  @memory.remember(search.streets, scene, route)
  route
}

// Goes back to the latest scene that has a route, as the start always does. The search can miss a
// route from one scene and find one from the next, so none may be skipped.
fn Guide.moves_to_undo(edit self, game: Game, edit search: HintSearch) -> Int {
  proved require identical(search.streets, game.place.streets) and search.is_up_to_date(@memory)
  claim @memory.keeps_routes_of(old @memory)
  claim are_dead_ends(game, old @memory, result)

  for count in 1..game.now.turns {
    invariant identical(self, old self) and search.is_up_to_date(@memory)

    // Every position that has been passed over is a dead end.
    invariant are_dead_ends(game, @memory, count)

    earlier = game.past[game.past.size - count].scene
    if @find_and_remember(earlier, edit search) is not none { return count }
  }

  game.now.turns
}

// A hint only gives away the route as far as the next honor or delivery.
fn first_errand(streets: Streets, start: Scene, route: [Move]) -> List<Move> {
  var scene = start
  for i, move in route {
    next = follow(streets, scene, move)
    if next.worn > scene.worn or is_delivery(scene, next) { return copy route[..i + 1] }
    scene = next
  }

  copy route
}

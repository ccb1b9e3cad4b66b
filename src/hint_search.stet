// The search behind a hint. find_route forgets a garland once the dog has walked away from it, so
// where that finds nothing, this tries every walk round, and calls it again after each delivery.
import ./hint_memory { RouteMemory }
import ./hint_walks { is_dead_end, lacks_a_route, opens_a_route, step_round }
import ./neighborhood_search { Atlas, find_route, find_route_by_atlas }
import ./scene { Move, Scene, all_moves, is_delivery }
import ./streets { Streets }

// Keeps what it has tried in vain, since a wandering dog comes back to the same scenes many times.
pub type HintSearch {
  pub readonly streets: Streets,
  atlas: Atlas,
  searched: Set<Scene>,  // The scenes that find_route finds nothing from.
  walked: Set<Scene>,    // The scenes that walks round have passed through.
}
  claim identical(@atlas.streets, @streets)
  claim have_no_route(@streets, @searched)

// Says whether the walks that were in vain still would be, with these routes remembered.
pub spec fn HintSearch.is_up_to_date(self, memory: RouteMemory) -> Bool {
  lead_nowhere(@streets, memory, @walked, @walked.size)
}

pub fn HintSearch.new(streets: Streets) -> HintSearch {
  HintSearch { streets, atlas: Atlas(streets), searched: Set(), walked: Set() }
}

// Takes up a remembered route, if it comes to a scene that has one.
pub fn HintSearch.route_to_bed(edit self, scene: Scene, memory: RouteMemory) -> List<Move>? {
  proved require @is_up_to_date(memory)
  claim identical(@streets, old @streets) and @is_up_to_date(memory)
  claim if memory.recall(scene) is some(route) { result == route } else { result is not some([]) }

  claim if result is none { is_dead_end(@streets, memory, scene) } by {
    prove every walk: [Move] { not opens_a_route(@streets, memory, scene, walk) } by {
      no_walk_helps(@streets, memory, @walked, scene, walk)
    }
  }

  @route_without_walk_round(scene, memory) else @route_with_walk_round(scene, memory)
}

// Returns the remembered route from this very scene, or else whatever find_route finds from it.
fn HintSearch.route_without_walk_round(
  edit self,
  scene: Scene,
  memory: RouteMemory,
) -> List<Move>? {
  claim identical(@streets, old @streets) and identical(@walked, old @walked)
  claim if result is none { lacks_a_route(@streets, memory, scene) }
  claim if memory.recall(scene) is some(route) { result == route } else { result is not some([]) }

  if memory.recall(scene) is some(route) { return route }
  if @searched.has(scene) { return none }

  // Most hints need just one search, and an atlas would only slow that down.
  route = if @searched.is_empty() {
    find_route(@streets, scene)
  } else {
    find_route_by_atlas(@streets, scene, edit @atlas)
  }

  if route is none { @searched.add(scene) }
  route
}

// Returns a walk round, and then the route from the delivery that ends it. Tries the shortest walks
// first. The scenes that this adds to `walked` are also its queue.
fn HintSearch.route_with_walk_round(edit self, start: Scene, memory: RouteMemory) -> List<Move>? {
  proved require @is_up_to_date(memory)
  claim identical(@streets, old @streets) and @is_up_to_date(memory)
  claim result is not some([])
  claim if result is none { @walked.has(start) }

  first = @walked.size
  var done = first, walks: List<List<Move>> = [[]]
  @walked.add(start)
  while done < @walked.size {
    // The scenes from `done` on are the queue.
    invariant done <= @walked.size and @walked.has(start)

    // Nothing before them has opened a route, so an empty queue means a dead end.
    invariant have_no_route(@streets, @searched) and lead_nowhere(@streets, memory, @walked, done)

    scene = copy @walked.key_at(done)
    for i, move in all_moves {
      invariant done < @walked.size and @walked.key_at(done) == scene and @walked.has(start)
      invariant have_no_route(@streets, @searched) and lead_nowhere(@streets, memory, @walked, done)
      invariant every j in 0..i {
        gains_nothing(@streets, memory, @walked, scene, all_moves[j])
      }

      next = step_round(@streets, scene, move) else continue
      walk = walks[done - first] + [move]
      if is_delivery(scene, next) and @route_without_walk_round(next, memory) is some(rest) {
        @walked.clear()  // These weren't all in vain.
        return walk + rest
      }

      if @walked.add(next) { walks.push(walk) }
    }

    done += 1
  }

  none
}

spec fn have_no_route(streets: Streets, scenes: Set<Scene>) -> Bool {
  every scene in scenes { find_route(streets, scene) is none }
}

// Says whether this move, if it's part of a walk round, stays among these scenes and opens no
// route.
spec fn gains_nothing(
  streets: Streets,
  memory: RouteMemory,
  scenes: Set<Scene>,
  scene: Scene,
  move: Move,
) -> Bool {
  next = step_round(streets, scene, move) else return true
  scenes.has(next) and if is_delivery(scene, next) { lacks_a_route(streets, memory, next) }
}

// Says whether no move gains anything from the first `count` of these scenes.
spec fn lead_nowhere(
  streets: Streets,
  memory: RouteMemory,
  scenes: Set<Scene>,
  count: Int,
) -> Bool {
  count <= scenes.size and every i in 0..count {
    every move in all_moves {
      gains_nothing(streets, memory, scenes, scenes.key_at(i), move)
    }
  }
}

proof fn no_walk_helps(
  streets: Streets,
  memory: RouteMemory,
  scenes: Set<Scene>,
  scene: Scene,
  walk: [Move],
) {
  require lead_nowhere(streets, memory, scenes, scenes.size) and scenes.has(scene)

  claim not opens_a_route(streets, memory, scene, walk)

  if walk.first() is some(move) and step_round(streets, scene, move) is some(next) {
    prove gains_nothing(streets, memory, scenes, scene, move)
    no_walk_helps(streets, memory, scenes, next, walk[1..])
  }
}

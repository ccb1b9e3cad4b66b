// A walk round takes the dog to a garland that lies in front of a waiting shy dog's gap, and noses
// it in. On the way, the dog may wait and be honored, but it sheds no garland and pushes none.
import ./hint_memory { RouteMemory }
import ./neighborhood_search { find_route }
import ./scene { Move, Scene, is_delivery }
import ./streets { Streets }

// Returns the scene after this move, if the move can be part of a walk round.
pub fn step_round(streets: Streets, scene: Scene, move: Move) -> Scene? {
  if move is :wriggle(_) | :sleep { return none }
  if not scene.shy_dogs.any(shy => scene.has_garland_ready_for(shy)) { return none }
  next = scene.after(streets, move) catch _ { return none }
  if next.ground == scene.ground or is_delivery(scene, next) { next } else { none }
}

// Says whether no route from here is remembered, and none is found.
pub spec fn lacks_a_route(streets: Streets, memory: RouteMemory, scene: Scene) -> Bool {
  not memory.knows(scene) and find_route(streets, scene) is none
}

// Says whether these moves are one walk round, or several in a row, after which there's a route.
pub spec fn opens_a_route(
  streets: Streets,
  memory: RouteMemory,
  scene: Scene,
  walk: [Move],
) -> Bool {
  move = walk.first() else return false
  next = step_round(streets, scene, move) else return false
  if walk.size > 1 { return opens_a_route(streets, memory, next, walk[1..]) }
  is_delivery(scene, next) and not lacks_a_route(streets, memory, next)
}

// Says whether no route is remembered or found from here, or after any walk round.
pub spec fn is_dead_end(streets: Streets, memory: RouteMemory, scene: Scene) -> Bool {
  lacks_a_route(streets, memory, scene)
    and every walk: [Move] { not opens_a_route(streets, memory, scene, walk) }
}

// The routes that hints remember. A new search from partway along a route could miss the rest, and
// a player who follows the hints should never be sent back.
import ./scene { Move, Position, Scene }
import ./streets { Streets }

// Has the way on from each position along every route, however the player comes to it.
pub type RouteMemory { routes: Map<Position, List<Move>> }

pub fn RouteMemory.new() -> RouteMemory { RouteMemory { routes: Map() } }

pub fn RouteMemory.recall(self, scene: Scene) -> List<Move>? { @routes.get(scene.position()) }

pub spec fn RouteMemory.knows(self, scene: Scene) -> Bool { @routes.has(scene.position()) }

// Says whether every route that was remembered before still is, move for move.
pub spec fn RouteMemory.keeps_routes_of(self, before: RouteMemory) -> Bool {
  every position, route in before.routes { @routes.get(position) == route }
}

// Where this crosses an older route, the older one is kept. The positions beyond the crossing are
// still remembered, since a hint's moves may lead there.
pub fn RouteMemory.remember(edit self, streets: Streets, start: Scene, route: [Move]) {
  claim @keeps_routes_of(old self)
  claim if not route.is_empty() and not (old self).knows(start) { @recall(start) == route }

  spec first = start.position()
  var position = start.position()
  for i, move in route {
    invariant if i == 0 {
      position == first and identical(self, old self)
    } else if not (old @routes).has(first) {
      @routes.get(first) == route
    }

    if not @routes.has(position) { @routes[position] = copy route[i..] }
    position = follow(streets, position, move).position()
  }
}

// Returns the scene after one move of a route.
pub fn follow(streets: Streets, scene: Scene, move: Move) -> Scene {
  scene.after(streets, move) catch _ { panic("every move of a route is allowed") }
}

// Finds all the squares that a `go` would take the dog to, in one search.
import ./grid { Spot }
import ./scene { Move, Scene, all_moves }
import ./streets { Streets }
import ./trips { Trip }

// A dog that's awake can always go to its own square.
pub fn reachable_squares(streets: Streets, start: Scene) -> Set<Spot> {
  proved require streets.at(start.dog).admits(start.width())

  claim every spot: Spot { result.has(spot) == go(streets, start, spot).is_possible() }

  if start.is_asleep { return Set() }

  trip = any_go(streets, start)

  prove every spot: Spot { leads_to(go(streets, start, spot), [], start) }

  // Where the dog can go next depends on the neighbors too, so this visits scenes and not squares.
  var seen = Set.of([start]), done = 0
  while done < seen.size {
    invariant done <= seen.size and seen.has(start) and are_explored(trip, seen, done)
    invariant are_in_reach(streets, start, seen)

    scene = copy seen.key_at(done)
    for i, move in all_moves {
      invariant done < seen.size and seen.key_at(done) == scene
      invariant seen.has(start) and are_explored(trip, seen, done)
      invariant are_in_reach(streets, start, seen)
      invariant every tried in all_moves[..i] { is_covered(trip, seen, scene, tried) }

      next = trip.step(scene, move) else continue
      prove every spot: Spot { gets_as_far_as(go(streets, start, spot), next, seen.size) } by {
        every_go_has_the_same_steps(streets, start, spot, scene, move)
        a_step_gets_farther(go(streets, start, spot), scene, move, done, seen.size)
      }

      seen.add(next)
    }

    done += 1
  }

  prove every spot: Spot {
    go(streets, start, spot).is_possible() == any scene in seen { scene.dog == spot }
  } by {
    the_search_settles_it(streets, start, seen, spot)
  }

  Set.of(seen.map(scene => scene.dog))
}

// Every `go` may have the same moves, wherever it's bound, so this one can stand for them all.
fn any_go(streets: Streets, start: Scene) -> Trip { Trip { streets, start, goal: :bed } }

spec fn go(streets: Streets, start: Scene, spot: Spot) -> Trip {
  Trip { streets, start, goal: :square(spot) }
}

// Says whether these moves of a trip lead to the scene, or else to the trip's end.
spec fn leads_to(trip: Trip, moves: [Move], scene: Scene) -> Bool {
  trip.after(moves) is some(end) and (end == scene or trip.has_arrived(end))
}

// The limit shows that the moves fit in a list, since `any` only covers those that do.
spec fn gets_as_far_as(trip: Trip, scene: Scene, limit: Int) -> Bool {
  any moves: [Move] { moves.size <= limit and leads_to(trip, moves, scene) }
}

spec fn is_in_reach(streets: Streets, start: Scene, scene: Scene, limit: Int) -> Bool {
  streets.at(scene.dog).admits(scene.width())
    and every spot: Spot { gets_as_far_as(go(streets, start, spot), scene, limit) }
}

spec fn are_in_reach(streets: Streets, start: Scene, seen: Set<Scene>) -> Bool {
  every i in 0..seen.size { is_in_reach(streets, start, seen.key_at(i), i) }
}

// Says whether this move finds no new scene.
spec fn is_covered(trip: Trip, seen: Set<Scene>, scene: Scene, move: Move) -> Bool {
  next = trip.step(scene, move) else return true
  seen.has(next)
}

spec fn are_explored(trip: Trip, seen: Set<Scene>, count: Int) -> Bool {
  0 <= count <= seen.size and every i in 0..count {
    every move: Move { is_covered(trip, seen, seen.key_at(i), move) }
  }
}

proof fn every_go_has_the_same_steps(
  streets: Streets,
  start: Scene,
  spot: Spot,
  scene: Scene,
  move: Move,
) {
  claim go(streets, start, spot).step(scene, move) == any_go(streets, start).step(scene, move)
}

proof fn a_step_gets_farther(trip: Trip, scene: Scene, move: Move, limit: Int, higher: Int) {
  require gets_as_far_as(trip, scene, limit) and limit < higher <= 1 << 48

  claim if trip.step(scene, move) is some(next) { gets_as_far_as(trip, next, higher) }

  next = trip.step(scene, move) else return
  prove every moves: [Move] {
    if moves.size <= limit and leads_to(trip, moves, scene) { gets_as_far_as(trip, next, higher) }
  } by {
    longer = moves + [move]
    prove leads_to(trip, moves, next) or leads_to(trip, longer, next)
  }
}

proof fn none_is_missed(
  streets: Streets,
  start: Scene,
  seen: Set<Scene>,
  spot: Spot,
  moves: [Move],
) {
  require seen.has(start) and are_explored(any_go(streets, start), seen, seen.size)

  claim if go(streets, start, spot).after(moves) is some(scene) { seen.has(scene) }

  if moves.last() is some(move) {
    earlier = moves[..moves.size - 1]
    none_is_missed(streets, start, seen, spot, earlier)
    if go(streets, start, spot).after(earlier) is some(scene) {
      every_go_has_the_same_steps(streets, start, spot, scene, move)
    }
  }
}

proof fn the_search_settles_it(streets: Streets, start: Scene, seen: Set<Scene>, spot: Spot) {
  require not start.is_asleep
    and seen.has(start)
    and are_explored(any_go(streets, start), seen, seen.size)
  require are_in_reach(streets, start, seen)

  claim go(streets, start, spot).is_possible() == any scene in seen { scene.dog == spot }

  prove every moves: [Move] {
    if go(streets, start, spot).after(moves) is some(scene) { seen.has(scene) }
  } by {
    none_is_missed(streets, start, seen, spot, moves)
  }
}

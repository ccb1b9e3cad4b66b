// What a trip may do to the player's game, in terms of baskets and garlands. The rules of a trip
// use none of this, and are proved to keep to it.
import ./grid { Direction, Spot }
import ./scene { Move, Scene, ShyDog }
import ./trips { Goal, Trip }

// Says whether a scene on a trip shows no honor, and no garland shed or moved, beyond what the
// player asked for.
pub spec fn is_as_asked(trip: Trip, scene: Scene) -> Bool {
  is_under_way(trip, scene) or is_accomplished(trip, scene)
}

spec fn is_under_way(trip: Trip, scene: Scene) -> Bool {
  start = trip.start
  keep_their_baskets(start, scene, none)
    and scene.shy_dogs == start.shy_dogs
    and ((scene.worn == start.worn and scene.ground == start.ground) or has_just_shed(trip, scene))
}

pub spec fn is_accomplished(trip: Trip, scene: Scene) -> Bool {
  start = trip.start
  moved_no_garland = scene.ground == start.ground and scene.shy_dogs == start.shy_dogs
  keep_their_baskets(start, scene, trip.goal) and match trip.goal {
    :square(spot) => moved_no_garland and scene.worn == start.worn and scene.dog == spot
    :bed => moved_no_garland and scene.worn == start.worn and trip.streets.at(scene.dog) is :bed
    :visit(_) => moved_no_garland and scene.worn > start.worn
    :delivery(_) => any i, shy in start.shy_dogs {
      is_asked_for(trip.goal, shy) and has_given_one(start, scene, i, shy.gap)
    }
  }
}

// Says whether nobody has given anything, unless this is a visit to them.
spec fn keep_their_baskets(start: Scene, scene: Scene, goal: Goal?) -> Bool {
  scene.neighbors.size == start.neighbors.size and every i, neighbor in start.neighbors {
    scene.neighbors[i].person == neighbor.person
      and (scene.neighbors[i].basket == neighbor.basket or goal == Goal.visit(neighbor.person))
  }
}

spec fn is_asked_for(goal: Goal, shy: ShyDog) -> Bool {
  not shy.has_garland
    and (goal == :delivery(none) or goal == :delivery(shy.gap) or goal == :delivery(shy.den))
}

// Says whether one garland has come off, and lies alone between the dog and a gap that it's for.
spec fn has_just_shed(trip: Trip, scene: Scene) -> Bool {
  front = scene.ground.last() else return false
  scene.worn == trip.start.worn - 1
    and is_ahead(front, scene.dog, scene.facing)
    and scene.ground == trip.start.ground + [front]
    and not trip.start.ground.has(front)
    and any shy in scene.shy_dogs {
      is_asked_for(trip.goal, shy) and is_ahead(shy.gap, front, scene.facing)
    }
}

spec fn is_ahead(spot: Spot, from: Spot, facing: Direction) -> Bool {
  spot.x == from.x + facing.dx and spot.y == from.y + facing.dy
}

// Says whether just this shy dog has gained a garland, which is one that lay in front of its gap if
// any did, and otherwise one that was worn.
spec fn has_given_one(start: Scene, scene: Scene, taker: Int, gap: Spot) -> Bool {
  scene.dog.is_beside(gap)
    and scene.shy_dogs.size == start.shy_dogs.size
    and every i, shy in start.shy_dogs {
      scene.shy_dogs[i].has_garland == (shy.has_garland or i == taker)
    }
    and if start.ground.find(scene.dog) is some(at) {
      scene.worn == start.worn and scene.ground == start.ground[..at] + start.ground[at + 1..]
    } else {
      scene.worn == start.worn - 1 and scene.ground == start.ground
    }
}

pub proof fn a_trip_does_as_asked(trip: Trip, moves: [Move]) {
  require trip.plain_obstacle() is none

  claim if trip.after(moves) is some(scene) {
    if trip.has_arrived(scene) { is_accomplished(trip, scene) } else { is_under_way(trip, scene) }
  }

  if moves.last() is some(move) {
    earlier = moves[..moves.size - 1]
    a_trip_does_as_asked(trip, earlier)
    if trip.after(earlier) is some(scene) and not trip.has_arrived(scene) {
      a_step_does_as_asked(trip, scene, move)
    }
  }
}

proof fn a_step_does_as_asked(trip: Trip, scene: Scene, move: Move) {
  require is_under_way(trip, scene) and not trip.has_arrived(scene)

  claim if trip.step(scene, move) is some(next) {
    if trip.has_arrived(next) { is_accomplished(trip, next) } else { is_under_way(trip, next) }
  }
}

// The search behind a trip. Unlike find_route, this skips no scene, so it misses no way.
import ./grid { Direction }
import ./scene { Move, Scene }
import ./trips { Obstacle, Trip }

// Fails with the first Obstacle that applies. A dog that's already there needs no moves.
pub fn plan(trip: Trip) -> List<Move> {
  // The trip arrives, and no other way is shorter or wins a tie with it.
  claim if succeeds { trip.plain_obstacle() is none and is_best(trip, result) }

  // It's only refused for a plain reason, or because there's no way.
  claim if trip.plain_obstacle() is none and fails { has_no_way(trip) }
  claim if fails :no_way(width) {
    width == 1 + trip.start.worn and has_no_way(without_bystanders(trip))
  }

  if trip.plain_obstacle() is some(obstacle) { fail obstacle }
  if best_way(trip) is some(way) { return way }
  if best_way(without_bystanders(trip)) is not none { fail Obstacle.neighbors }
  fail Obstacle.no_way(trip.start.width())
}

fn without_bystanders(trip: Trip) -> Trip {
  var quiet = trip
  quiet.start.neighbors.retain(neighbor => trip.goal.is_to_visit(neighbor))
  quiet
}

const moves_by_preference: List<Move> = Direction.all.map(direction => Move.walk(direction))
  + [Move.wait]
  + Direction.all.map(direction => Move.wriggle(direction))

// Tries the shortest ways first, and those of one length in order of preference. The scenes that
// it has seen are also its queue.
fn best_way(trip: Trip) -> List<Move>? {
  claim if result is some(way) { is_best(trip, way) } else { has_no_way(trip) }

  var seen = Set.of([trip.start]), ways: List<List<Move>> = [[]], done = 0
  while done < seen.size {
    invariant done <= seen.size and are_in_order(trip, seen, ways)
    invariant are_explored(trip, seen, ways, done)
    invariant if done < ways.size { rank(ways[ways.size - 1]) <= 10 * rank(ways[done]) }

    scene = copy seen.key_at(done)
    way = copy ways[done]
    if trip.has_arrived(scene) {
      prove every other: [Move] {
        if trip.is_way(other) { rank(way) <= rank(other) }
      } by {
        none_is_missed(trip, seen, ways, done, other)
      }

      return way
    }

    for i, move in moves_by_preference {
      invariant done < seen.size and are_in_order(trip, seen, ways)
      invariant seen.key_at(done) == scene and ways[done] == way
      invariant are_explored(trip, seen, ways, done)
      invariant rank(ways[ways.size - 1]) <= 10 * rank(way) + i
      invariant every tried: Move {
        if digit(tried) <= i { is_covered(trip, seen, ways, done, tried) }
      }

      prove digit(move) == i + 1
      next = trip.step(scene, move) else continue
      if seen.add(next) { ways.push(way + [move]) }
    }

    done += 1
  }

  prove every other: [Move] { not trip.is_way(other) } by {
    none_is_missed(trip, seen, ways, done, other)
  }

  none
}

spec fn digit(move: Move) -> Int {
  match move {
    :walk(:north) => 1
    :walk(:east) => 2
    :walk(:south) => 3
    :walk(:west) => 4
    :wait => 5
    :wriggle(:north) => 6
    :wriggle(:east) => 7
    :wriggle(:south) => 8
    :wriggle(:west) => 9
    :sleep => 10
  }
}

// Reads moves as the digits of a number. So fewer moves rank lower, and in a tie, the first move
// that differs decides.
spec fn rank(moves: [Move]) -> Int {
  claim result >= 0

  move = moves.last() else return 0
  10 * rank(moves[..moves.size - 1]) + digit(move)
}

spec fn is_best(trip: Trip, way: [Move]) -> Bool {
  trip.is_way(way) and every other: [Move] {
    if trip.is_way(other) { rank(way) <= rank(other) }
  }
}

spec fn has_no_way(trip: Trip) -> Bool {
  every moves: [Move] { not trip.is_way(moves) }
}

// Says whether each way leads to its scene, and they're sorted by rank, beginning with no moves.
spec fn are_in_order(trip: Trip, seen: Set<Scene>, ways: [List<Move>]) -> Bool {
  ways.size == seen.size
    and ways.size > 0
    and ways[0].size == 0
    and every i in 0..ways.size { trip.after(ways[i]) == seen.key_at(i) }
    and every i in 0..ways.size {
      every j in 0..i { rank(ways[j]) < rank(ways[i]) }
    }
}

// Says whether this move, from the scene at `from`, finds no new scene and no better way to one.
spec fn is_covered(
  trip: Trip,
  seen: Set<Scene>,
  ways: [List<Move>],
  from: Int,
  move: Move,
) -> Bool {
  if not 0 <= from < seen.size or ways.size != seen.size { return false }
  next = trip.step(seen.key_at(from), move) else return true
  seen.position(next) is some(to) and rank(ways[to]) <= 10 * rank(ways[from]) + digit(move)
}

spec fn are_explored(trip: Trip, seen: Set<Scene>, ways: [List<Move>], count: Int) -> Bool {
  0 <= count <= seen.size and every i in 0..count {
    not trip.has_arrived(seen.key_at(i))
      and every move: Move { is_covered(trip, seen, ways, i, move) }
  }
}

// Any moves that rank below the next way in the queue lead to a scene that has been explored.
proof fn none_is_missed(
  trip: Trip,
  seen: Set<Scene>,
  ways: [List<Move>],
  done: Int,
  moves: [Move],
) {
  require are_in_order(trip, seen, ways) and are_explored(trip, seen, ways, done)

  claim if trip.after(moves) is some(scene)
      and (done == ways.size or rank(moves) < rank(ways[done])) {
    seen.position(scene) is some(at) and at < done and rank(ways[at]) <= rank(moves)
  }

  if moves.last() is some(move) {
    earlier = moves[..moves.size - 1]
    none_is_missed(trip, seen, ways, done, earlier)
  }
}

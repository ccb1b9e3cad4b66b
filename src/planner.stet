// Finds a trip's moves. Unlike the search for a route, this skips no scene, so it misses no way.
import ./grid { Direction }
import ./scene { Move }
import ./trips { Obstacle, Trip }

// Fails with the first Obstacle that applies. A dog that's already there needs no moves.
pub fn plan(trip: Trip) -> List<Move> {
  if trip.plain_obstacle() is some(obstacle) { fail obstacle }
  if best_way(trip) is some(way) { return way }
  if best_way(without_bystanders(trip)) is not none { fail Obstacle.neighbors }
  fail Obstacle.no_way(trip.start.width())
}

fn without_bystanders(trip: Trip) -> Trip {
  var quiet = trip
  quiet.start.neighbors.retain(neighbor => trip.goal.is_to_visit(neighbor))
  quiet
}

const moves_by_preference: List<Move> = Direction.all.map(direction => Move.walk(direction))
  + [Move.wait]
  + Direction.all.map(direction => Move.wriggle(direction))

// Tries the shortest ways first, and those of one length in order of preference. The scenes that
// it has seen are also its queue.
fn best_way(trip: Trip) -> List<Move>? {
  var seen = Set.of([trip.start]), ways: List<List<Move>> = [[]], done = 0
  while done < seen.size {
    scene = copy seen.key_at(done)
    if trip.has_arrived(scene) { return ways[done] }
    for move in moves_by_preference {
      next = trip.step(scene, move) else continue
      if seen.add(next) { ways.push(ways[done] + [move]) }
    }

    done += 1
  }

  none
}

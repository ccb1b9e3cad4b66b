// Finds all the squares that a `go` would take the dog to, in one search.
import ./grid { Spot }
import ./routes { all_moves }
import ./scene { Scene }
import ./streets { Streets }
import ./trips { Trip }

// A dog that's awake can always go to its own square.
pub fn reachable_squares(streets: Streets, start: Scene) -> Set<Spot> {
  if start.is_asleep { return Set() }

  // Every `go` may have the same moves, wherever it's bound, so any one can stand for them all.
  trip = Trip { streets, start, goal: :bed }

  // Where the dog can go next depends on the neighbors too, so this visits scenes and not squares.
  var seen = Set.of([start]), done = 0
  while done < seen.size {
    scene = copy seen.key_at(done)
    for move in all_moves {
      if trip.step(scene, move) is some(next) { seen.add(next) }
    }

    done += 1
  }

  Set.of(seen.map(scene => scene.dog))
}

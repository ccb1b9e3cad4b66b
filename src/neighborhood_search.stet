// The search that makes neighborhoods, by finding a route from a scene to bed. Hints start from it
// too. It plays by the real rules, so each route that it finds works. To be quick, it skips some
// moves and some scenes, so it can miss a route, or a shorter one.
//
// Any change to what it finds changes the neighborhood that a seed gives.
part hint_atlas, hint_atlas_frontier, hint_atlas_proof

import ./grid { Direction, Spot }
import ./scene { Move, Scene, all_moves }
import ./streets { Streets }

// Says whether every move is allowed, and the dog ends up asleep.
pub fn ends_in_sleep(streets: Streets, start: Scene, route: [Move]) -> Bool {
  var scene = start
  for move in route {
    scene = scene.after(streets, move) catch _ { return false }
  }

  scene.is_asleep
}

// The search treats scenes with the same outline as one. An outline leaves out the garlands that
// are out of the dog's reach, and the neighbors who are only walking home.
data Outline { dog: Spot, worn: Size, pursuer: (Spot, Bool)?, flags: Int }

fn outline(streets: Streets, scene: Scene) -> Outline {
  var flags = 0, pursuer: (Spot, Bool)? = none
  for shy in scene.shy_dogs { add_flag(edit flags, shy.has_garland) }
  for neighbor in scene.neighbors {
    add_flag(edit flags, neighbor.basket > 0)
    if neighbor.is_after(streets, scene.dog) { pursuer = (neighbor.spot, neighbor.is_resting) }
  }

  for direction in Direction.all {
    add_flag(edit flags, scene.ground.has(scene.dog.toward(direction)))
  }

  Outline { dog: scene.dog, worn: scene.worn, pursuer, flags }
}

fn add_flag(edit flags: Int, is_set: Bool) {
  flags = flags * 2 + if is_set { 1 } else { 0 }
}

// The search only sheds a garland at an opening that's too narrow, straight ahead or behind.
fn is_worth_trying(streets: Streets, scene: Scene, move: Move) -> Bool {
  :wriggle(backward) = move else return true
  [backward, backward.opposite()].any(direction => {
    tile = streets.at(scene.dog.toward(direction))
    tile is :gap | :gate | :alley(_) and not tile.admits(scene.width())
  })
}

// Returns the scene after this move, if the search tries it and the rules allow it.
fn next_scene(streets: Streets, scene: Scene, move: Move) -> Scene? {
  if not is_worth_trying(streets, scene, move) { return none }
  scene.after(streets, move) catch _ { none }
}

// The last move of a route, and where to find the one before it.
data Footprint { move: Move, previous: Size? }

fn retrace(footprints: [Footprint], last: Size) -> List<Move> {
  var route = List<Move>(), next: Size? = last
  while next is some(at) {
    route.push(footprints[at].move)
    next = footprints[at].previous
  }

  route.reversed()
}

// How far a search has got. Each scene in the queue comes with the footprint that led to it.
data Progress { seen: Set<Outline>, footprints: List<Footprint>, queue: Deque<(Scene, Size?)> }

pub fn find_route(streets: Streets, start: Scene) -> List<Move>? {
  var progress = Progress { seen: Set(), footprints: [], queue: Deque() }
  progress.seen.add(outline(streets, start))
  progress.queue.push_back((start, none))
  while progress.queue.pop_front() is some((scene, previous)) {
    for move in all_moves {
      next = next_scene(streets, scene, move) else continue
      key = outline(streets, next)
      if progress.seen.has(key) and not next.is_asleep { continue }
      progress.seen.add(key)

      latest = progress.footprints.size
      progress.footprints.push(Footprint { move, previous })
      if next.is_asleep { return retrace(progress.footprints, latest) }
      progress.queue.push_back((next, latest))
    }
  }

  none
}

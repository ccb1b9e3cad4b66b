// Compares trips with a slow model, which is written from the rules in NOTES.md and shares only the
// moves themselves with trip_search.
import random { Rng }
import ./game { Game }
import ./grid { Direction }
import ./neighborhood
import ./reach { reachable_squares }
import ./trip_search

const steps: List<Move> = [:walk(:north), :walk(:east), :walk(:south), :walk(:west), :wait]

const order: List<Move> =
  steps + [Move.wriggle(:north), :wriggle(:east), :wriggle(:south), :wriggle(:west)]

fn standing(way: [Move]) -> List<Int> {
  [way.size] + way.map(move => order.find(move) else panic("no trip sleeps"))
}

// Returns the best walk to every scene that can be reached with no honor and no garland moved.
fn quiet_walks(streets: Streets, start: Scene) -> Map<Scene, List<Move>> {
  var walks = Map<Scene, List<Move>>(), improved = Set.of([start])
  walks[start] = []
  while not improved.is_empty() {
    // Going backward, this depends on comparing ways, and not on which it happens to meet first.
    for scene in replace(edit improved, Set()).keys().reversed() {
      for move in reverse steps {
        next = scene.after(streets, move) catch _ { continue }
        if next.worn != start.worn or next.ground != start.ground { continue }
        walk = walks[scene] + [move]
        if walks.get(next) is some(known) and standing(known) <= standing(walk) { continue }
        walks[next] = walk
        improved.add(next)
      }
    }
  }

  walks
}

// Lists the ways for a trip to end from here.
fn endings(streets: Streets, scene: Scene, goal: Goal) -> List<List<Move>> {
  var found = List<List<Move>>()
  match goal {
    :square(spot) => if scene.dog == spot { found.push([]) }
    :bed => if streets.at(scene.dog) is :bed { found.push([]) }
    :visit(person) => for move in steps {
      next = scene.after(streets, move) catch _ { continue }
      has_given = next.neighbors.any(host => host.person == person and host.basket == 0)
      if has_given and next.ground == scene.ground { found.push([move]) }
    }
    :delivery(named) => for shy in takers(scene, named) {
      inward = shy.gap.direction_to(shy.den) else panic("a den is beside its gap")
      (from, ending): (Spot, List<Move>) = if scene.ground.has(front(shy)) {
        (front(shy).toward(inward.opposite()), [:walk(inward)])
      } else {
        (front(shy), [:wriggle(inward.opposite()), :walk(inward)])
      }

      if scene.dog == from and goes_unhonored(streets, scene, ending) { found.push(ending) }
    }
  }

  found
}

fn takers(scene: Scene, named: Spot?) -> List<ShyDog> {
  waiting = scene.shy_dogs.filter(shy => not shy.has_garland)
  spot = named else return waiting
  waiting.filter(shy => [shy.gap, shy.den].has(spot))
}

fn front(shy: ShyDog) -> Spot {
  Spot { x: 2 * shy.gap.x - shy.den.x, y: 2 * shy.gap.y - shy.den.y }
}

fn goes_unhonored(streets: Streets, start: Scene, moves: [Move]) -> Bool {
  var scene = start
  for move in moves {
    scene = scene.after(streets, move) catch _ { return false }
  }

  scene.neighbors.sum(host => host.basket) == start.neighbors.sum(host => host.basket)
}

fn model_way(streets: Streets, start: Scene, goal: Goal) -> List<Move>? {
  var ways = List<List<Move>>()
  for scene, walk in quiet_walks(streets, start) {
    for ending in endings(streets, scene, goal) { ways.push(walk + ending) }
  }

  ways.min_by(way => standing(way))
}

type Outcome = way(List<Move>) | refused(Obstacle)

fn model(streets: Streets, start: Scene, goal: Goal) -> Outcome {
  if start.is_asleep { return :refused(:asleep) }
  var deserted = Scene { ..start, neighbors: [] }
  match goal {
    :square(spot) => if streets.at(spot) is :wall | :gap | :den {
      return :refused(:nowhere_to_stand)
    }
    :bed => {}
    :visit(person) => {
      deserted.neighbors = start.neighbors.filter(host => host.person == person and host.basket > 0)
      if deserted.neighbors.is_empty() { return :refused(:nobody_to_visit) }
    }
    :delivery(named) => {
      if takers(start, named).is_empty() { return :refused(:no_shy_dog) }
      if start.worn == 0 and takers(start, named).all(shy => not start.ground.has(front(shy))) {
        return :refused(:no_garland)
      }
    }
  }

  if model_way(streets, start, goal) is some(way) { return :way(way) }
  if model_way(streets, deserted, goal) is not none { return :refused(:neighbors) }
  :refused(:no_way(start.worn + 1))
}

// Follows the route partway, often to just after a wriggle, and then blunders about.
fn wander(edit game: Game, edit rng: Rng) {
  game.restart()
  route = copy game.place.route
  for move in route.first_items(rng.below(route.size + 1)) {
    game.play(move)
    if move is :wriggle(_) and rng.below(4) == 0 { break }
  }

  for _ in 0..rng.below(12) {
    game.play(order[rng.below(order.size)]) catch _ {}
  }
}

test "trips in real neighborhoods match the model" {
  set_time_limit(120s)
  seed = each(4, 10, 88, 140)
  var game = Game(neighborhood.generate(seed)), rng = random.new(seed), deliveries = 0
  streets = copy game.place.streets
  for _ in 0..15 {
    wander(edit game, edit rng)
    start = game.now.scene
    goals: List<Goal> = [
      :square(Spot { x: 1 + rng.below(19), y: 1 + rng.below(11) }),
      :bed,
      :visit(start.neighbors[rng.below(4)].person),
      :delivery(none),
      :delivery(start.shy_dogs[rng.below(3)].den),
    ]
    for goal in goals {
      outcome = Outcome.way(trip_search.plan(Trip { streets, start, goal })) catch obstacle {
        Outcome.refused(obstacle)
      }

      expect outcome == model(streets, start, goal)
      if goal is :delivery(_) and outcome is :way(_) { deliveries += 1 }
    }
  }

  // Enough deliveries were made for the test to mean something.
  expect deliveries >= 3
}

test "the squares in reach in real neighborhoods match the model" {
  set_time_limit(120s)
  seed = each(4, 10, 88, 140)
  var game = Game(neighborhood.generate(seed)), rng = random.new(seed)
  for _ in 0..15 {
    wander(edit game, edit rng)
    (streets, start) = (game.place.streets, game.now.scene)
    ends = quiet_walks(streets, start).keys().filter(scene => not scene.is_asleep)
    expect reachable_squares(streets, start) == Set.of(ends.map(scene => scene.dog))
  }
}

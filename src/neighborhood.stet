// Makes a puzzle from a seed. It starts with an easy one, and then keeps blocking the route that it
// knows, as long as it can find another.
import random { Rng }
import ./grid { Spot }
import ./maze { Nook }
import ./neighborhood_search { ends_in_sleep, find_route }
import ./neighbors { Neighbor, Person }
import ./scene { Move, Scene, ShyDog }
import ./soundness { is_sound }
import ./streets { Streets, Tile }

// Of the seven garlands, three are for shy dogs, two get the dog to bed, and two are spare.
const baskets: List<Size> = [1, 1, 2, 3]
const shy_dog_count = 3
const bedroom_door = Tile.door(3)

const obstacle_count = 5
const obstacle_tries = 30
const longest_route = 180  // More moves than this would only be more walking.

pub type Neighborhood {
  pub readonly streets: Streets,
  pub readonly start: Scene,
  pub readonly route: List<Move>,
}
  // Every neighborhood can be finished.
  claim ends_in_sleep(@streets, @start, @route)
  claim is_sound(@streets, @start)

// Returns none if no way to finish was found.
pub fn Neighborhood.of(streets: Streets, start: Scene) -> Neighborhood? {
  if not is_sound(streets, start) { panic("someone or something starts out of place") }
  route = try find_route(streets, start)
  if not ends_in_sleep(streets, start, route) { panic("the search found a route that fails") }
  Neighborhood { streets, start, route }
}

pub fn generate(seed: Int) -> Neighborhood {
  var rng = random.new(seed)
  loop {
    if populate(edit rng) is some(easy) { return obstruct(easy, edit rng) }
  }
}

// Moves everyone into a new maze. Returns none if it doesn't suit them.
fn populate(edit rng: Rng) -> Neighborhood? {
  var layout = maze.carve(edit rng)
  rng.shuffle(edit layout.nooks)
  var streets = layout.streets, shy_dogs = List<ShyDog>(), spare = List<Nook>()
  for nook in layout.nooks {
    if shy_dogs.size < shy_dog_count and has_room_to_wriggle(streets, nook) {
      streets.set(nook.spot, :den)
      streets.set(nook.passage(), :gap)
      shy_dogs.push(ShyDog { den: nook.spot, gap: nook.passage() })
    } else {
      spare.push(nook)
    }
  }

  if shy_dogs.size < shy_dog_count { return none }
  [home, bedroom, ..] = spare else return none
  streets.set(home.passage(), :gate)
  streets.set(bedroom.passage(), bedroom_door)
  streets.set(bedroom.spot, :bed)

  var neighbors = List<Neighbor>()
  for i, person in rng.sample(Person.all, layout.yards.size) {
    yard = layout.yards[i]
    neighbors.push(Neighbor { person, yard, spot: yard.center(), basket: baskets[i] })
  }

  Neighborhood.of(streets, Scene { dog: home.spot, facing: home.exit, shy_dogs, neighbors })
}

// To deliver a garland, the dog stands outside the gap and backs straight away from it.
fn has_room_to_wriggle(streets: Streets, nook: Nook) -> Bool {
  streets.at(nook.passage().toward(nook.exit).toward(nook.exit)) is :lane | :courtyard
}

fn obstruct(take easy: Neighborhood, edit rng: Rng) -> Neighborhood {
  var hardest = easy, placed = 0
  for _ in 0..obstacle_tries {
    (spot, tile) = rng.choice(hardest.possible_obstacles()) else break
    var streets = copy hardest.streets
    streets.set(spot, tile)
    harder = Neighborhood.of(streets, hardest.start) else continue
    if harder.route.size > longest_route { continue }
    hardest = harder
    placed += 1
    if placed == obstacle_count { break }
  }

  hardest
}

// Lists what would stop the dog at each passage of its route, given its width at that moment.
fn Neighborhood.possible_obstacles(self) -> List<(Spot, Tile)> {
  var obstacles = List<(Spot, Tile)>(), scene = @start
  for move in @route {
    scene = scene.after(@streets, move) catch _ { panic("a neighborhood's route is allowed") }
    if not maze.is_passage(scene.dog) or @streets.at(scene.dog) is not :lane { continue }
    width = scene.width()
    if width > 1 { obstacles.push((scene.dog, :gate)) }
    if width > 2 { obstacles.push((scene.dog, :alley(width - 1))) }
    if width < 5 { obstacles.push((scene.dog, :door(max(width + 1, 3)))) }
  }

  obstacles
}

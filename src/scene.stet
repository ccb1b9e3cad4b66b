// The rules of the game: where everyone and every garland is, and what one move does to that.
import ./grid { Direction, Spot }
import ./neighbors { Neighbor, Person }
import ./soundness { is_sound }
import ./streets { Streets, Tile, width_with }

pub type Move = walk(Direction) | wriggle(Direction) | wait | sleep

// Searches try them in this order, so it decides each seed's map, and what a hint says.
pub const all_moves: List<Move> = Direction.all.map(direction => Move.walk(direction))
  + Direction.all.map(direction => Move.wriggle(direction))
  + [Move.wait, Move.sleep]

pub type Refusal =
  | no_room(tile: Tile, width: Int)
  // The width is the dog's, with the garland still on.
  | no_room_to_wriggle(tile: Tile, width: Int)
  | in_the_way(Person)
  | nothing_to_shed
  | not_a_bed
  | shy_dogs_waiting
  | asleep

pub data ShyDog { den: Spot, gap: Spot, has_garland: Bool = false }

pub data Scene {
  dog: Spot,
  facing: Direction,
  worn: Size = 0,
  is_asleep: Bool = false,
  ground: List<Spot> = [],  // This has an entry for each garland, so a heap repeats its spot.
  shy_dogs: List<ShyDog> = [],
  neighbors: List<Neighbor> = [],
}

pub fn Scene.width(self) -> Int { width_with(@worn) }

pub fn Scene.shy_dogs_waiting(self) -> Int { @shy_dogs.count(shy => not shy.has_garland) }

pub fn Scene.heap_size(self, spot: Spot) -> Int { @ground.count(garland => garland == spot) }

// Says whether this shy dog is still waiting, and a garland lies in front of its gap.
pub fn Scene.has_garland_ready_for(self, shy: ShyDog) -> Bool {
  not shy.has_garland and @ground.any(garland => garland.distance(shy.gap) == 1)
}

// Says whether the move between these scenes gave a shy dog its garland.
pub fn is_delivery(before: Scene, after: Scene) -> Bool { after.shy_dogs != before.shy_dogs }

// A scene without what neither shows nor matters: the order in which garlands were shed, and
// whether a neighbor with nothing left to give is resting. Hints go by positions.
pub type Position = Scene

pub fn Scene.position(self) -> Position {
  claim result == Scene { ..self, ground: result.ground, neighbors: result.neighbors }

  var position = copy self
  position.ground.sort_by(garland => (garland.y, garland.x))
  for edit neighbor in position.neighbors {
    if neighbor.basket == 0 { neighbor.is_resting = false }
  }

  position
}

pub spec fn Scene.all_garlands(self) -> Int {
  @worn
    + @ground.size
    + @shy_dogs.count(shy => shy.has_garland)
    + @neighbors.sum(neighbor => neighbor.basket)
}

pub spec fn Scene.is_nobody_underfoot(self) -> Bool {
  every neighbor in @neighbors { neighbor.spot != @dog }
}

pub spec fn keep_their_garlands(before: [ShyDog], after: [ShyDog]) -> Bool {
  after.size == before.size and every i in 0..before.size {
    if before[i].has_garland { after[i].has_garland }
  }
}

pub spec fn keep_their_yards(before: [Neighbor], after: [Neighbor]) -> Bool {
  after.size == before.size and every i in 0..before.size {
    after[i].person == before[i].person and after[i].yard == before[i].yard
  }
}

spec fn Scene.has_room(self, streets: Streets, spot: Spot, width: Int) -> Bool {
  streets.at(spot).admits(width) and every neighbor in @neighbors { neighbor.spot != spot }
}

// All that it takes for a move to be allowed. A wriggle is judged at the dog's new width.
pub spec fn Scene.allows(self, streets: Streets, move: Move) -> Bool {
  not @is_asleep and match move {
    :walk(direction) => @has_room(streets, @dog.toward(direction), @worn + 1)
    :wriggle(direction) => @worn > 0 and @has_room(streets, @dog.toward(direction), @worn)
    :wait => true
    :sleep => streets.at(@dog) is :bed and every shy in @shy_dogs { shy.has_garland }
  }
}

// Returns the scene one turn later, or fails with a Refusal.
pub fn Scene.after(self, streets: Streets, move: Move) -> Scene {
  // A move is refused just when the map gives a reason, and otherwise goes where it says.
  claim succeeds == @allows(streets, move)
  claim if succeeds {
    match move {
      :walk(direction) | :wriggle(direction) => result.dog == @dog.toward(direction)
      :wait | :sleep => result.dog == @dog
    }
  }

  // A refusal gives the width that the dog really has.
  claim if fails :no_room(_, width) { width == 1 + @worn }
  claim if fails :no_room_to_wriggle(_, width) { width == 1 + @worn }

  // The dog only falls asleep when it's told to, and only on the bed.
  claim if succeeds { result.is_asleep == (move is :sleep) }
  claim if succeeds and result.is_asleep { streets.at(result.dog) is :bed }

  // Garlands never vanish, and none appears from nowhere.
  claim if succeeds { result.all_garlands() == @all_garlands() }

  // No shy dog ever loses a garland, and the dog can't settle until each has one.
  claim if succeeds { keep_their_garlands(@shy_dogs, result.shy_dogs) }
  claim if succeeds and result.is_asleep {
    every shy in result.shy_dogs { shy.has_garland }
  }

  // Once they all have one, nothing keeps the dog from its bed.
  claim if move is :sleep and not @is_asleep and streets.at(@dog) is :bed {
    if @shy_dogs.all(shy => shy.has_garland) { succeeds and result.is_asleep }
  }

  // The dog is never wedged where it doesn't fit.
  claim if succeeds and streets.at(@dog).admits(@width()) {
    streets.at(result.dog).admits(result.width())
  }

  // The dog steps on nobody, and nobody steps on the dog.
  claim if succeeds and @is_nobody_underfoot() { result.is_nobody_underfoot() }

  // No garland goes out of sight, and nobody strays from their own courtyard or den.
  claim if succeeds and is_sound(streets, self) { is_sound(streets, result) }
  claim if succeeds { keep_their_yards(@neighbors, result.neighbors) }

  if @is_asleep { fail Refusal.asleep }
  var next = copy self
  match move {
    :walk(direction) => next.walk(streets, direction)
    :wriggle(direction) => next.wriggle(streets, direction)
    :wait => {}
    :sleep => next.lie_down(streets)
  }

  next.be_approached(streets)
  next
}

fn Scene.be_approached(edit self, streets: Streets) {
  claim @worn == old @worn or streets.at(@dog) is :courtyard

  // The dog grows just when someone's basket changes.
  claim @worn >= old @worn and keep_their_yards(old @neighbors, @neighbors)
  claim (@worn == old @worn)
    == every i, neighbor in old @neighbors { @neighbors[i].basket == neighbor.basket }

  for edit neighbor in @neighbors { @worn += neighbor.take_turn(streets, @dog) }
}

fn Scene.walk(edit self, streets: Streets, direction: Direction) {
  ahead = streets.at(@dog.toward(direction))
  if not ahead.admits(@width()) { fail Refusal.no_room(ahead, @width()) }
  @step(direction)
  @facing = direction
  @nose(streets, direction)
}

// The dog backs out of one garland, and ends up facing it.
fn Scene.wriggle(edit self, streets: Streets, direction: Direction) {
  if @worn == 0 { fail Refusal.nothing_to_shed }
  behind = streets.at(@dog.toward(direction))
  if not behind.admits(width_with(@worn - 1)) { fail Refusal.no_room_to_wriggle(behind, @width()) }
  @worn -= 1
  @ground.push(@dog)
  @step(direction)
  @facing = direction.opposite()
}

fn Scene.lie_down(edit self, streets: Streets) {
  if @shy_dogs.any(shy => not shy.has_garland) { fail Refusal.shy_dogs_waiting }
  if streets.at(@dog) is not :bed { fail Refusal.not_a_bed }
  @is_asleep = true
}

fn Scene.step(edit self, direction: Direction) {
  target = @dog.toward(direction)
  if @neighbors.first_where(neighbor => neighbor.spot == target) is some(blocker) {
    fail Refusal.in_the_way(blocker.person)
  }

  @dog = target
}

// Pushes along whatever lies on the square that the dog has just walked onto. What can't go any
// further stays where it is, under the dog, so a garland never blocks the way.
fn Scene.nose(edit self, streets: Streets, direction: Direction) {
  here = @dog
  top = @ground.find(here) else return
  ahead = here.toward(direction)
  match streets.at(ahead) {
    :lane | :courtyard | :bed | :gate | :alley(_) =>
      @ground = @ground.map(garland => if garland == here { ahead } else { garland })
    :gap => {
      taker = @shy_dogs.find_where(shy => shy.gap == ahead and not shy.has_garland) else return
      @shy_dogs[taker].has_garland = true
      _ = @ground.remove(top)
    }
    :wall | :den | :door(_) => {}  // A front door has a high step.
  }
}

// The rules of a trip: which moves it may have, and when it has arrived.
import ./grid { Spot }
import ./neighbors { Neighbor, Person }
import ./scene { Move, Scene, ShyDog }
import ./streets { Streets }

// A delivery names a gap or its den. If it names none, any shy dog will do.
pub type Goal = square(Spot) | bed | visit(Person) | delivery(Spot?)

pub fn Goal.is_to_visit(self, neighbor: Neighbor) -> Bool { self == :visit(neighbor.person) }

fn Goal.may_deliver_to(self, shy: ShyDog) -> Bool {
  :delivery(named) = self else return false
  not shy.has_garland and (named is none or named == shy.gap or named == shy.den)
}

pub type Obstacle =
  | asleep
  | nowhere_to_stand
  | nobody_to_visit
  | no_shy_dog
  | no_garland
  | neighbors
  | no_way(width: Int)

pub data Trip { streets: Streets, start: Scene, goal: Goal }

// Returns the first reason against this trip that takes no search to see.
pub fn Trip.plain_obstacle(self) -> Obstacle? {
  if @start.is_asleep { return :asleep }
  match @goal {
    :square(spot) => if @streets.at(spot) is :wall | :gap | :den { return :nowhere_to_stand }
    :bed => {}
    :visit(_) => if not @start.neighbors.any(host => @goal.is_to_visit(host) and host.basket > 0) {
      return :nobody_to_visit
    }
    :delivery(_) => {
      takers = @start.shy_dogs.filter(shy => @goal.may_deliver_to(shy))
      if takers.is_empty() { return :no_shy_dog }
      lies_ready = takers.any(shy => @start.has_garland_ready_for(shy))
      if @start.worn == 0 and not lies_ready { return :no_garland }
    }
  }

  none
}

pub fn Trip.has_arrived(self, scene: Scene) -> Bool {
  match @goal {
    :square(spot) => scene.dog == spot
    :bed => @streets.at(scene.dog) is :bed
    :visit(_) => scene.worn > @start.worn  // Nobody else may honor the dog.
    :delivery(_) => @has_delivered(scene)
  }
}

fn Trip.has_delivered(self, scene: Scene) -> Bool {
  any i, shy in @start.shy_dogs { @goal.may_deliver_to(shy) and scene.shy_dogs[i].has_garland }
}

// Returns the scene after this move, if the move can be part of the trip.
pub fn Trip.step(self, scene: Scene, move: Move) -> Scene? {
  claim if move is :sleep { result is none }

  next = scene.after(@streets, move) catch _ { return none }
  if @keeps_to_the_way(scene, move, next) and not @is_waylaid(scene, next) { next } else { none }
}

fn Trip.keeps_to_the_way(self, scene: Scene, move: Move, next: Scene) -> Bool {
  // A dog that has just wriggled is facing the garland, and has to nose it in at once.
  if scene.worn < @start.worn { return move == :walk(scene.facing) and @has_delivered(next) }

  match move {
    :walk(_) | :wait => next.ground == scene.ground or @has_delivered(next)
    :wriggle(backward) => {
      ahead = scene.dog.toward(backward.opposite())
      not scene.ground.has(scene.dog)
        and scene.shy_dogs.any(shy => shy.gap == ahead and @goal.may_deliver_to(shy))
    }
    :sleep => false
  }
}

// Says whether the dog was honored by someone that it didn't come to visit.
fn Trip.is_waylaid(self, scene: Scene, next: Scene) -> Bool {
  any i, neighbor in scene.neighbors {
    next.neighbors[i].basket != neighbor.basket and not @goal.is_to_visit(neighbor)
  }
}

// Returns the scene after these moves, if each can be part of the trip, and none comes after its
// end.
pub spec fn Trip.after(self, moves: [Move]) -> Scene? {
  move = moves.last() else return @start
  scene = try @after(moves[..moves.size - 1])
  if @has_arrived(scene) { none } else { @step(scene, move) }
}

pub spec fn Trip.is_way(self, moves: [Move]) -> Bool {
  @after(moves) is some(end) and @has_arrived(end)
}

pub spec fn Trip.is_possible(self) -> Bool {
  @plain_obstacle() is none and any moves: [Move] { @is_way(moves) }
}

pub proof fn each_move_is_a_step(trip: Trip, moves: [Move], at: Int) {
  require 0 <= at < moves.size

  claim if trip.after(moves) is not none {
    trip.after(moves[..at]) is some(scene)
      and trip.after(moves[..at + 1]) is some(next)
      and trip.step(scene, moves[at]) == next
  }

  if at < moves.size - 1 { each_move_is_a_step(trip, moves[..moves.size - 1], at) }
}

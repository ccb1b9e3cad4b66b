// The rules of a trip: which moves it may have, and when it has arrived.
import ./grid { Spot }
import ./neighbors { Neighbor, Person }
import ./scene { Move, Scene }
import ./streets { Streets }

pub type Goal = square(Spot) | bed | visit(Person)

pub fn Goal.is_to_visit(self, neighbor: Neighbor) -> Bool { self == :visit(neighbor.person) }

pub type Obstacle = asleep | nowhere_to_stand | nobody_to_visit | neighbors | no_way(width: Int)

pub data Trip { streets: Streets, start: Scene, goal: Goal }

// Returns the first reason against this trip that takes no search to see.
pub fn Trip.plain_obstacle(self) -> Obstacle? {
  if @start.is_asleep { return :asleep }
  match @goal {
    :square(spot) => if @streets.at(spot) is :wall | :gap | :den { return :nowhere_to_stand }
    :bed => {}
    :visit(_) => if not @has_honor_to_come(@start) { return :nobody_to_visit }
  }

  none
}

pub fn Trip.has_arrived(self, scene: Scene) -> Bool {
  match @goal {
    :square(spot) => scene.dog == spot
    :bed => @streets.at(scene.dog) is :bed
    :visit(_) => not @has_honor_to_come(scene)
  }
}

fn Trip.has_honor_to_come(self, scene: Scene) -> Bool {
  scene.neighbors.any(neighbor => @goal.is_to_visit(neighbor) and neighbor.basket > 0)
}

// Returns the scene after this move, if the move can be part of the trip.
pub fn Trip.step(self, scene: Scene, move: Move) -> Scene? {
  next = scene.after(@streets, move) catch _ { return none }
  if @keeps_to_the_way(scene, move, next) and not @is_waylaid(scene, next) { next } else { none }
}

fn Trip.keeps_to_the_way(self, scene: Scene, move: Move, next: Scene) -> Bool {
  match move {
    :walk(_) | :wait => next.ground == scene.ground
    :wriggle(_) | :sleep => false
  }
}

// Says whether the dog was honored by someone that it didn't come to visit.
fn Trip.is_waylaid(self, scene: Scene, next: Scene) -> Bool {
  any i, neighbor in scene.neighbors {
    next.neighbors[i].basket != neighbor.basket and not @goal.is_to_visit(neighbor)
  }
}

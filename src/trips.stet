// The rules of a trip: which moves it may have, and when it has arrived.
import ./grid { Spot }
import ./scene { Move, Scene }
import ./streets { Streets }

pub type Goal = square(Spot) | bed

pub type Obstacle = asleep | nowhere_to_stand | neighbors | no_way(width: Int)

pub data Trip { streets: Streets, start: Scene, goal: Goal }

// Returns the first reason against this trip that takes no search to see.
pub fn Trip.plain_obstacle(self) -> Obstacle? {
  if @start.is_asleep { return :asleep }
  match @goal {
    :square(spot) => if @streets.at(spot) is :wall | :gap | :den { return :nowhere_to_stand }
    :bed => {}
  }

  none
}

pub fn Trip.has_arrived(self, scene: Scene) -> Bool {
  match @goal {
    :square(spot) => scene.dog == spot
    :bed => @streets.at(scene.dog) is :bed
  }
}

// Returns the scene after this move, if the move can be part of the trip.
pub fn Trip.step(self, scene: Scene, move: Move) -> Scene? {
  next = scene.after(@streets, move) catch _ { return none }
  if @keeps_to_the_way(scene, move, next) and next.worn == scene.worn { next } else { none }
}

fn Trip.keeps_to_the_way(self, scene: Scene, move: Move, next: Scene) -> Bool {
  match move {
    :walk(_) | :wait => next.ground == scene.ground
    :wriggle(_) | :sleep => false
  }
}

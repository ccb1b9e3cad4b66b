// What has to be true of every scene that a player sees. It's checked of each neighborhood's start,
// and proved of every move from there. The moves themselves use none of this.
import ./grid { Area, Spot }
import ./neighbors { Neighbor }
import ./scene { Scene, ShyDog }
import ./streets { Streets }

pub fn is_sound(streets: Streets, scene: Scene) -> Bool {
  streets.at(scene.dog).admits(scene.width())
    and lie_in_the_open(streets, scene.ground)
    and are_in_their_yards(streets, scene.neighbors, scene.dog)
    and are_in_their_dens(streets, scene.shy_dogs)
    and if scene.is_asleep { is_settled(streets, scene) } else { true }
}

// What's off the map counts as wall.
fn lie_in_the_open(streets: Streets, garlands: [Spot]) -> Bool {
  garlands.all(garland => streets.at(garland) is not (:wall | :gap | :den))
}

fn are_in_their_yards(streets: Streets, neighbors: [Neighbor], dog: Spot) -> Bool {
  every i, neighbor in neighbors {
    neighbor.spot != dog
      and neighbor.yard.has(neighbor.spot)
      and is_courtyard(streets, neighbor.yard)
      and every j in 0..i { not neighbors[j].yard.overlaps(neighbor.yard) }
  }
}

fn is_courtyard(streets: Streets, yard: Area) -> Bool {
  every y in yard.top..=yard.bottom {
    every x in yard.left..=yard.right { streets.at(Spot { x, y }) is :courtyard }
  }
}

fn are_in_their_dens(streets: Streets, shy_dogs: [ShyDog]) -> Bool {
  every i, shy in shy_dogs {
    streets.at(shy.den) is :den
      and streets.at(shy.gap) is :gap
      and every j in 0..i { shy_dogs[j].den != shy.den }
  }
}

fn is_settled(streets: Streets, scene: Scene) -> Bool {
  streets.at(scene.dog) is :bed and scene.shy_dogs.all(shy => shy.has_garland)
}

pub proof fn neighbors_stand_in_courtyards(streets: Streets, scene: Scene) {
  require is_sound(streets, scene)

  claim every neighbor in scene.neighbors { streets.at(neighbor.spot) is :courtyard } by {
    courtyard_has(streets, neighbor.yard, neighbor.spot.x, neighbor.spot.y)
  }
}

proof fn courtyard_has(streets: Streets, yard: Area, x: Int, y: Int) {
  require is_courtyard(streets, yard)
  require yard.left <= x <= yard.right and yard.top <= y <= yard.bottom

  claim streets.at(Spot { x, y }) is :courtyard
}

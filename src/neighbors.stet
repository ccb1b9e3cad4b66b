// The kind people, and how they go after a dog.
import ./grid { Area, Direction, Spot }
import ./streets { Streets }

pub type Pace = brisk | stately | seated

pub table Person | initial: Str | title: Str    | pace: Pace {
  kamala         | "K"          | "Aunt Kamala" | :brisk
  sarita         | "S"          | "Aunt Sarita" | :stately
  maya           | "M"          | "Aunt Maya"   | :stately
  tara           | "T"          | "Aunt Tara"   | :brisk
  ram            | "R"          | "Uncle Ram"   | :stately
  bina           | "B"          | "Little Bina" | :brisk
  hajurama       | "H"          | "Hajurama"    | :seated
}

pub data Neighbor {
  person: Person,
  yard: Area,
  spot: Spot,
  basket: Size,              // The garlands that this neighbor has yet to give.
  is_resting: Bool = false,  // A stately neighbor rests for a turn after each step at the dog.
}

// A dog is only honored in the open, where it has room to grow.
pub fn Neighbor.is_after(self, streets: Streets, dog: Spot) -> Bool {
  @basket > 0 and @yard.has(dog) and streets.at(dog) is :courtyard
}

// Takes this neighbor's turn, and returns how many garlands were hung on the dog.
pub fn Neighbor.take_turn(edit self, streets: Streets, dog: Spot) -> Size {
  claim @basket + result == old @basket
  claim result == 0 or streets.at(dog) is :courtyard

  // The whole basket is handed over just when a turn ends beside the dog, in this courtyard.
  spec is_dog_here = (old @yard).has(dog) and streets.at(dog) is :courtyard
  claim result == if is_dog_here and @spot.is_beside(dog) { old @basket } else { 0 }

  // Nobody steps on the dog, leaves their courtyard, or takes more than one step.
  claim if old @spot != dog { @spot != dog }
  claim @person == old @person and @yard == old @yard
  claim if @yard.has(old @spot) { @yard.has(@spot) }
  claim @spot == old @spot or @spot.is_beside(old @spot)

  // A stately neighbor rests on every other turn of a chase, and never once the chase is off.
  spec is_chasing = is_dog_here and old @basket > 0
  claim @is_resting == (is_chasing and @person.pace is :stately and not old @is_resting)
  claim if is_chasing and (old @is_resting or @person.pace is :seated) { @spot == old @spot }

  if not @is_after(streets, dog) {
    @is_resting = false
    @step_toward(@yard.center(), dog)
    return 0
  }

  if @is_resting {
    @is_resting = false
  } else if @person.pace is not :seated {
    @step_toward(dog, dog)
    @is_resting = @person.pace is :stately
  }

  if @spot.distance(dog) == 1 { replace(edit @basket, 0) } else { 0 }
}

// A courtyard is an open rectangle, so only the dog can be in the way.
fn Neighbor.step_toward(edit self, goal: Spot, dog: Spot) {
  direction = @spot.direction_to(goal) else return
  target = @spot.toward(direction)
  if target != dog { @spot = target }
}

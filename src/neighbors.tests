import ./sketches { at, sketch }

fn long_yard() -> Streets { sketch(".,,,,,,,,,").streets }

fn at_home(person: Person) -> Neighbor {
  Neighbor { person, yard: Area { left: 1, top: 0, right: 9, bottom: 0 }, spot: at(5), basket: 2 }
}

fn turns_to_honor(person: Person, dog: Spot) -> Int? {
  var neighbor = at_home(person)
  for turn in 1..=20 {
    if neighbor.take_turn(long_yard(), dog) > 0 { return turn }
  }

  none
}

test "each neighbor comes at their own pace" {
  expect turns_to_honor(each(Person.kamala, :tara, :bina), at(1)) == 3
  expect turns_to_honor(each(Person.sarita, :maya, :ram), at(1)) == 5
  expect turns_to_honor(:hajurama, at(3)) is none
  expect turns_to_honor(:hajurama, at(4)) == 1
}

test "nobody follows the dog out of a courtyard" {
  expect turns_to_honor(each(Person.all), at(0)) is none
}

test "a neighbor gives the whole basket at once, and then goes home" {
  var aunt = at_home(:kamala), given = List<Int>()
  for _ in 0..4 { given.push(aunt.take_turn(long_yard(), at(2))) }
  expect given == [0, 2, 0, 0]
  expect aunt.spot == at(5)
}

fn open_yard() -> Streets { sketch(",,,,,\n,,,,,\n,,,,,\n,,,,,\n,,,,,").streets }

fn in_open_yard(person: Person) -> Neighbor {
  Neighbor { person, yard: open_yard().area(), spot: at(2, 2), basket: 2 }
}

test "a basket is handed over from the four squares beside the dog, and no others" {
  honored = open_yard().area().spots().filter(dog => {
    var hajurama = in_open_yard(:hajurama)
    hajurama.take_turn(open_yard(), dog) > 0
  })

  expect honored == [at(2, 1), at(1, 2), at(3, 2), at(2, 3)]
}

test "a neighbor whose step ends diagonally to the dog needs one more" {
  var aunt = in_open_yard(:kamala)
  expect aunt.take_turn(open_yard(), at(4, 3)) == 0 and aunt.spot == at(3, 2)
  expect aunt.take_turn(open_yard(), at(4, 3)) == 2 and aunt.spot == at(4, 2)
}

test "a slow neighbor is rested by the time that the dog comes back" {
  var uncle = at_home(:ram), path = List<Int>()

  // He steps at the dog, walks home while it's outside, and sets off at once when it returns.
  for dog in [at(1), at(0), at(1), at(1), at(1)] {
    _ = uncle.take_turn(long_yard(), dog)
    path.push(uncle.spot.x)
  }

  expect path == [4, 5, 4, 4, 3]
}

test "a neighbor ignores a dog in someone else's courtyard" {
  var aunt = Neighbor { ..at_home(:kamala), yard: Area { left: 5, top: 0, right: 5, bottom: 0 } }
  expect aunt.take_turn(long_yard(), each(at(2), at(4))) == 0 and aunt.spot == at(5)
}

test "a neighbor on the way home waits for the dog to move" {
  var aunt = Neighbor { ..at_home(:kamala), spot: at(2), basket: 0 }
  _ = aunt.take_turn(long_yard(), at(3))
  expect aunt.spot == at(2)
}

import ./sketches { at, sketch }

fn long_yard() -> Streets { sketch(".,,,,,,,,,").streets }

fn at_home(person: Person) -> Neighbor {
  Neighbor { person, yard: Area { left: 1, top: 0, right: 9, bottom: 0 }, spot: at(5), basket: 2 }
}

fn turns_to_honor(person: Person, dog: Spot) -> Int? {
  var neighbor = at_home(person)
  for turn in 1..=20 {
    if neighbor.take_turn(long_yard(), dog) > 0 { return turn }
  }

  none
}

test "each neighbor comes at their own pace" {
  expect turns_to_honor(:kamala, at(1)) == 3
  expect turns_to_honor(:sarita, at(1)) == 5
  expect turns_to_honor(:hajurama, at(3)) is none
  expect turns_to_honor(:hajurama, at(4)) == 1
}

test "nobody follows the dog out of a courtyard" {
  expect turns_to_honor(each(Person.all), at(0)) is none
}

test "a neighbor gives the whole basket at once, and then goes home" {
  var aunt = at_home(:kamala), given = List<Int>()
  for _ in 0..4 { given.push(aunt.take_turn(long_yard(), at(2))) }
  expect given == [0, 2, 0, 0]
  expect aunt.spot == at(5)
}

import ./commands { spell }
import ./neighbors { Person }
import ./scene { ShyDog }
import ./sketches { Sketch, at, sketch }
import ./trips { Goal }

fn way(place: Sketch, goal: Goal) -> Text {
  spell(plan(Trip { streets: place.streets, start: place.scene, goal }))
}

test "a tie goes to north, then east, then south" {
  square = sketch("...\n.@.\n...")
  expect way(square, :square(at(2, 0))) == "ne"
  expect way(square, :square(at(2, 2))) == "es"
  expect way(square, :square(at(0, 2))) == "sw"
  expect way(square, :square(at(0, 0))) == "nw"
  expect way(square, :square(at(1, 1))) == ""
}

test "a trip takes the shortest way that the dog fits" {
  expect way(sketch("@=z\n..."), :bed) == "ee"
  expect way(sketch("@=z\n...", worn: 1), :bed) == "seen"
  expect way(sketch("@=z", worn: 1), each(Goal.bed, :square(at(1)))) fails :no_way(2)
}

test "a trip pushes no garland, but steps over one that can go no farther" {
  expect way(sketch("@*z"), :bed) fails :no_way(1)
  expect way(sketch("@*z\n..#"), :bed) == "sene"
  expect way(sketch("@*:d"), :square(at(1))) fails :no_way(1)
}

test "a trip gets no honor, even on its last turn" {
  yard = sketch("@,,,z\n#,,,#\n#,,,#").and_neighbor(:hajurama, basket: 1, left: 1, right: 3)
  expect way(yard, :square(at(1))) == "e"
  expect way(yard, each(Goal.square(at(2)), :bed)) fails :neighbors
}

test "a neighbor with nothing to give can still be in the way" {
  lane = sketch("@,z").and_neighbor(:ram, basket: 0, left: 1, right: 1)
  expect way(lane, each(Goal.square(at(1)), :bed)) fails :neighbors
}

test "no trip goes to a wall, a gap, a den or off the map, though sleep is the first excuse" {
  var lane = sketch("@#:d")
  goal = Goal.square(at(each(1, 2, 3, 4, -1, Int.max_value(), Int.min_value())))
  expect way(lane, goal) fails :nowhere_to_stand
  lane.scene.is_asleep = true
  expect way(lane, each(goal, :square(at(0)))) fails :asleep
}

test "a visit ends as the neighbor honors the dog, allowing for their pace" {
  (person, moves) = each((Person.tara, "eee"), (Person.ram, "eeee"), (Person.hajurama, "eeeeee"))
  lane = sketch("@,,,,,,,,,,,,,").and_neighbor(person, basket: 2, left: 1, right: 13)
  expect way(lane, :visit(person)) == moves
}

test "a visit waits, but only if no step is as quick" {
  var lane = sketch(",,,,,").and_neighbor(:tara, basket: 1, left: 0, right: 4)
  expect way(lane, :visit(:tara)) == "e"
  lane.scene.ground = [at(1)]
  expect way(lane, :visit(:tara)) == "wait"
}

test "a visit gets no honor from anyone else" {
  var place = sketch("@,.,\n#,#,\n#,#,")
    .and_neighbor(:ram, basket: 1, left: 1, right: 1)
    .and_neighbor(:tara, basket: 1, left: 3, right: 3)
  expect way(place, :visit(:tara)) fails :neighbors
  place.scene.neighbors[0].basket = 0
  expect way(place, :visit(:tara)) == "eee"
}

test "a visit needs someone who is there, has a garland and can be reached" {
  lane = sketch("@+,,,,,,")
    .and_neighbor(:ram, basket: 1, left: 2, right: 4)
    .and_neighbor(:tara, basket: 0, left: 5, right: 7)
  expect way(lane, :visit(each(Person.tara, :bina))) fails :nobody_to_visit
  expect way(lane, :visit(:ram)) fails :no_way(1)
}

// Adds a gap whose shy dog is to its west, which a sketch can't draw.
fn and_gap(place: Sketch, x: Int) -> Sketch {
  var next = place
  next.streets.set(at(x), :gap)
  next.streets.set(at(x - 1), :den)
  next.scene.shy_dogs.push(ShyDog { gap: at(x), den: at(x - 1) })
  next
}

test "a delivery names a gap, its den or neither, and wriggles straight away from the gap" {
  goal = each(Goal.delivery(none), :delivery(at(3)), :delivery(at(4)))
  expect way(sketch("@..:d", worn: 1), goal) == "ee, wriggle w, e"
  expect way(sketch("##@:d\n##.##", worn: 1), goal) fails :no_way(2)
  expect way(sketch("@+.:d", worn: 2), goal) fails :no_way(3)
}

test "a garland in front of the gap is nosed in and none is shed, even if it's under the dog" {
  var lane = sketch(".*:d\n.@##", worn: each(0, 1))
  expect way(lane, :delivery(none)) == "nwe"
  lane.scene.dog = at(1)
  expect way(lane, :delivery(none)) == "we"

  var gated = sketch("=@:d", worn: 1)
  expect way(gated, :delivery(none)) == "wriggle w, e"
  gated.scene.ground = [at(1)]
  expect way(gated, :delivery(none)) fails :no_way(2)
}

test "a plain delivery takes the shortest trip of either kind, and a step beats a wriggle" {
  (picture, moves) = each(
    ("##*..@:d", "wriggle w, e"),
    ("##*.@:d", "ww"),
    ("##.@.:d", "e, wriggle w, e"),
    ("##.@..:d", "w, wriggle e, w"),
  )
  expect way(and_gap(sketch(picture, worn: 1), 1), :delivery(none)) == moves
}

test "a delivery gives nothing to a shy dog that wasn't named" {
  lane = and_gap(sketch("##*@.:d", worn: 1), 1)
  expect way(lane, :delivery(at(5))) == "e, wriggle w, e"
}

test "a wriggle isn't a way through a gate to another garland" {
  lane = and_gap(sketch("##@=*:d", worn: 1), 1)
  expect way(lane, :delivery(none)) == "wriggle e, w"
  expect way(lane, :delivery(at(5))) fails :no_way(2)
}

test "a delivery gets no honor as it wriggles or noses" {
  var lane = sketch(",,,,,,,,,:d", worn: 1).and_neighbor(:tara, basket: 1, left: 0, right: 8)
  lane.scene.dog = at(8)
  expect way(lane, :delivery(none)) == "wriggle w, e"
  lane.scene.neighbors[0].spot = at(5)
  expect way(lane, :delivery(none)) fails :neighbors
}

test "a delivery needs a shy dog who is waiting, and then a garland that it could use" {
  var lane = and_gap(sketch("##*@.:d"), 1)
  expect way(lane, :delivery(at(each(2, 4, Int.max_value())))) fails :no_shy_dog
  expect way(lane, :delivery(at(5))) fails :no_garland
  lane.scene.shy_dogs[1].has_garland = true
  expect way(lane, :delivery(at(1))) fails :no_shy_dog
  expect way(lane, :delivery(none)) fails :no_garland
  lane.scene.shy_dogs[0].has_garland = true
  expect way(lane, :delivery(none)) fails :no_shy_dog
}

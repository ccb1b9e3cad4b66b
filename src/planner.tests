import ./hints { spell }
import ./sketches { Sketch, at, sketch }
import ./trips { Goal }

fn way(place: Sketch, goal: Goal) -> Text {
  spell(plan(Trip { streets: place.streets, start: place.scene, goal }))
}

test "a tie goes to north, then east, then south" {
  square = sketch("...\n.@.\n...")
  expect way(square, :square(at(2, 0))) == "ne"
  expect way(square, :square(at(2, 2))) == "es"
  expect way(square, :square(at(0, 2))) == "sw"
  expect way(square, :square(at(0, 0))) == "nw"
  expect way(square, :square(at(1, 1))) == ""
}

test "a trip takes the shortest way that the dog fits" {
  expect way(sketch("@=z\n..."), :bed) == "ee"
  expect way(sketch("@=z\n...", worn: 1), :bed) == "seen"
  expect way(sketch("@=z", worn: 1), each(Goal.bed, :square(at(1)))) fails :no_way(2)
}

test "a trip pushes no garland, but steps over one that can go no farther" {
  expect way(sketch("@*z"), :bed) fails :no_way(1)
  expect way(sketch("@*z\n..#"), :bed) == "sene"
  expect way(sketch("@*:d"), :square(at(1))) fails :no_way(1)
}

test "a trip gets no honor, even on its last turn" {
  yard = sketch("@,,,z\n#,,,#\n#,,,#").and_neighbor(:hajurama, basket: 1, left: 1, right: 3)
  expect way(yard, :square(at(1))) == "e"
  expect way(yard, each(Goal.square(at(2)), :bed)) fails :neighbors
}

test "a neighbor with nothing to give can still be in the way" {
  lane = sketch("@,z").and_neighbor(:ram, basket: 0, left: 1, right: 1)
  expect way(lane, each(Goal.square(at(1)), :bed)) fails :neighbors
}

test "no trip goes to a wall, a gap, a den or off the map, though sleep is the first excuse" {
  var lane = sketch("@#:d")
  goal = Goal.square(at(each(1, 2, 3, 4, -1, Int.max_value(), Int.min_value())))
  expect way(lane, goal) fails :nowhere_to_stand
  lane.scene.is_asleep = true
  expect way(lane, each(goal, :square(at(0)))) fails :asleep
}

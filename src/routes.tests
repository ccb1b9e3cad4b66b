import ./neighbors { Person }
import ./sketches { Sketch, sketch }

fn can_finish(place: Sketch) -> Bool {
  route = find_route(place.streets, place.scene) else return false
  expect place.after(route).is_asleep
  true
}

test "a route delivers the garland and then goes to bed" {
  lane = sketch("z@:d", worn: 1)
  expect find_route(lane.streets, lane.scene)
    == [Move.wriggle(:west), :walk(:east), :walk(:west), :sleep]
}

test "a route gets the dog caught on purpose, if that makes it wide enough" {
  lane = sketch("z+@,,,,,")
  expect can_finish(lane.and_neighbor(each(Person.all), basket: 2, left: 3, right: 7))
  expect not can_finish(lane.and_neighbor(:kamala, basket: 1, left: 3, right: 7))
}

test "a route sheds garlands at a gate, and noses them on to a shy dog" {
  expect can_finish(sketch("z.@=..:d", worn: 2))
}

test "there's no route when the only garland is stuck in a dead end" {
  expect not can_finish(sketch("*z@.:d"))
}

test "the check refuses a route that stops short, or that has a refused move" {
  lane = sketch("@z")
  expect ends_in_sleep(lane.streets, lane.scene, [:walk(:east), :sleep])
  expect not ends_in_sleep(lane.streets, lane.scene, [])
  expect not ends_in_sleep(lane.streets, lane.scene, [:walk(:east)])
  expect not ends_in_sleep(lane.streets, lane.scene, [:walk(:north), :walk(:east), :sleep])
}

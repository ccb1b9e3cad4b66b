import random
import ./neighborhood
import ./neighbors { Person }
import ./sketches { Sketch, sketch }

fn can_finish(place: Sketch) -> Bool {
  route = find_route(place.streets, place.scene) else return false
  expect place.after(route).is_asleep
  true
}

test "a route delivers the garland and then goes to bed" {
  lane = sketch("z@:d", worn: 1)
  expect find_route(lane.streets, lane.scene)
    == [Move.wriggle(:west), :walk(:east), :walk(:west), :sleep]
}

test "a route gets the dog caught on purpose, if that makes it wide enough" {
  lane = sketch("z+@,,,,,")
  expect can_finish(lane.and_neighbor(each(Person.all), basket: 2, left: 3, right: 7))
  expect not can_finish(lane.and_neighbor(:kamala, basket: 1, left: 3, right: 7))
}

test "a route sheds garlands at a gate, and noses them on to a shy dog" {
  expect can_finish(sketch("z.@=..:d", worn: 2))
}

test "there's no route when the only garland is stuck in a dead end" {
  expect not can_finish(sketch("*z@.:d"))
}

test "the check refuses a route that stops short, or that has a refused move" {
  lane = sketch("@z")
  expect ends_in_sleep(lane.streets, lane.scene, [:walk(:east), :sleep])
  expect not ends_in_sleep(lane.streets, lane.scene, [])
  expect not ends_in_sleep(lane.streets, lane.scene, [:walk(:east)])
  expect not ends_in_sleep(lane.streets, lane.scene, [:walk(:north), :walk(:east), :sleep])
}

test "an atlas gives find_route's answer from scene after scene, however often it starts afresh" {
  set_time_limit(120s)
  most_pages: Size = each(0, 500, 200_000)
  var found = 0, missed = 0
  for seed in 0..3 {
    place = neighborhood.generate(seed)
    var atlas = Atlas(place.streets), scene = place.start, rng = random.new(seed)

    // The dog follows the cat for a while, and then blunders about.
    blunders = List.filled_by(60, _ => all_moves[rng.below(all_moves.size)])
    for i, move in place.route[..place.route.size / 2] + blunders {
      scene = scene.after(place.streets, move) catch _ { continue }
      if i % 4 != 0 { continue }
      route = find_route(place.streets, scene)
      expect find_route_by_atlas(place.streets, scene, edit atlas, most_pages) == route
      if route is none { missed += 1 } else { found += 1 }
    }
  }

  expect found >= 10 and missed >= 10
}

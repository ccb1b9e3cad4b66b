test "a neighborhood has all of its parts, and its route leaves everyone content" {
  set_time_limit(120s)
  for seed in [Int.min_value(), -1, 0, 1, 2, 3, 4, 5, 6, 7, 8, Int.max_value()] {
    place = generate(seed)
    tiles = place.streets.area().spots().map(spot => place.streets.at(spot))
    expect tiles.has(:gate) and tiles.has(:door(3))
    expect tiles.count(tile => tile is :bed) == 1 and tiles.count(tile => tile is :gap) == 3
    expect place.start.shy_dogs_waiting() == 3 and place.start.width() == 1
    expect place.streets.at(place.start.dog) is :lane

    var scene = place.start
    for move in place.route {
      expect scene.neighbors.all(who => who.yard.has(who.spot) and who.spot != scene.dog)
      scene = scene.after(place.streets, move)
    }

    expect scene.is_asleep and scene.shy_dogs_waiting() == 0
  }
}

test "the seed decides the neighborhood" {
  set_time_limit(120s)
  first = generate(1)
  expect first == generate(1) and first != generate(2)
}

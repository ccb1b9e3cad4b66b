import ./grid { Direction }

test "a neighborhood has all of its parts, and its route leaves everyone content" {
  set_time_limit(120s)
  for seed in [Int.min_value(), -1, 0, 1, 2, 3, 4, 5, 6, 7, 8, Int.max_value()] {
    place = generate(seed)
    tiles = place.streets.area().spots().map(spot => place.streets.at(spot))
    expect tiles.has(:gate) and tiles.has(:door(3))
    expect tiles.count(tile => tile is :bed) == 1 and tiles.count(tile => tile is :gap) == 3
    expect place.start.shy_dogs_waiting() == 3 and place.start.width() == 1
    expect place.streets.at(place.start.dog) is :lane

    var scene = place.start
    for move in place.route {
      expect scene.neighbors.all(who => who.yard.has(who.spot) and who.spot != scene.dog)
      scene = scene.after(place.streets, move)
    }

    expect scene.is_asleep and scene.shy_dogs_waiting() == 0
  }
}

test "the seed decides the neighborhood" {
  set_time_limit(120s)
  first = generate(1)
  expect first == generate(1) and first != generate(2)
}

// Lists the gates, alleys and doors, apart from the two that the dog starts and sleeps behind.
fn obstacles_in(place: Neighborhood) -> List<Spot> {
  spots = place.streets.area().spots()
  bed = spots.first_where(spot => place.streets.at(spot) is :bed) else panic("there's a bed")
  spots.filter(spot => {
    place.streets.at(spot) is :gate | :alley(_) | :door(_)
      and spot.distance(place.start.dog) > 1
      and spot.distance(bed) > 1
  })
}

test "a neighborhood is a puzzle: its obstacles block the way that would do without them" {
  set_time_limit(120s)

  // Now and then the tries run out before all five are placed, as they do for the last two seeds.
  (seed, count) = each((0, 5), (1, 5), (2, 5), (3, 5), (87, 3), (307, 2))
  place = generate(seed)
  expect obstacles_in(place).size == count

  var cleared = copy place.streets
  for spot in obstacles_in(place) { cleared.set(spot, :lane) }
  easy_way = find_route(cleared, place.start) else panic("it's no harder without them")
  expect not ends_in_sleep(place.streets, place.start, easy_way)
}

test "each obstacle on offer would block the route that's known" {
  set_time_limit(120s)
  place = generate(each(0, 1))
  expect not place.possible_obstacles().is_empty()
  for (spot, tile) in place.possible_obstacles() {
    var streets = copy place.streets
    streets.set(spot, tile)
    expect not ends_in_sleep(streets, place.start, place.route)
  }
}

test "the dog starts behind a gate, and the bed is behind a door for width 3" {
  set_time_limit(120s)
  place = generate(each(0..4))
  streets = place.streets
  bed = streets.area().spots().first_where(spot => streets.at(spot) is :bed) else panic("no bed")
  expect ways_out(streets, place.start.dog) == [Tile.gate]
  expect streets.at(place.start.dog.toward(place.start.facing)) is :gate
  expect ways_out(streets, bed) == [Tile.door(3)]
  for shy in place.start.shy_dogs { expect ways_out(streets, shy.den) == [Tile.gap] }
  expect place.start.neighbors.map(neighbor => neighbor.basket).sorted() == [1, 1, 2, 3]
  expect Set.of(place.start.neighbors.map(neighbor => neighbor.person)).size == 4
}

fn ways_out(streets: Streets, spot: Spot) -> List<Tile> {
  Direction.all.map(direction => streets.at(spot.toward(direction))).filter(tile => tile != :wall)
}

test "a maze with too few places for shy dogs is passed over" {
  set_time_limit(120s)
  var rng = random.new(2961)
  expect populate(edit rng) is none
  expect generate(2961).start.shy_dogs_waiting() == 3
}

test "an obstacle that would make the route too long is left out" {
  set_time_limit(120s)
  expect generate(1257).route.size <= 180
}

fn maze_for(seed: Int) -> Maze {
  var rng = random.new(seed)
  carve(edit rng)
}

test "every open square can be reached, and none is on the edge" (seed: Int) {
  streets = maze_for(seed).streets
  var reached = Set<Spot>(), frontier: List<Spot> = [Spot { x: 1, y: 1 }]
  while frontier.pop() is some(spot) {
    if streets.at(spot) is :wall or reached.has(spot) { continue }
    expect 0 < spot.x < columns - 1 and 0 < spot.y < rows - 1
    reached.add(spot)
    for direction in Direction.all { frontier.push(spot.toward(direction)) }
  }

  expect reached.size == streets.area().spots().count(spot => streets.at(spot) is not :wall)
}

test "there are four open courtyards, which don't overlap" (seed: Int) {
  maze = maze_for(seed)
  expect maze.yards.size == 4
  for spot in maze.streets.area().spots() {
    owners = maze.yards.count(yard => yard.has(spot))
    expect owners == if maze.streets.at(spot) is :courtyard { 1 } else { 0 }
  }
}

test "no shortcut opens a second way into a nook" (seed: Int) {
  maze = maze_for(seed)
  for nook in maze.nooks {
    for direction in Direction.all {
      expect (maze.streets.at(nook.spot.toward(direction)) is :wall) == (direction != nook.exit)
    }
  }
}

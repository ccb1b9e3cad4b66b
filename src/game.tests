import ./sketches { small_neighborhood }

test "undo retraces any game, and refused moves leave no trace" (opening: u8, moves: List<Move?>) {
  var game = Game(small_neighborhood()), seen = List<Snapshot>()

  // Starting partway along the route reaches deliveries and sleep, which random moves seldom do.
  route = game.place.route.first_items(opening).map(move => some(move))
  for step in route + moves {
    before = game.now
    if step is some(move) {
      game.play(move) catch _ { continue }
    } else {
      game.restart()
    }

    seen.push(before)
  }

  for snapshot in reverse seen { expect game.undo() and game.now == snapshot }
  expect not game.undo()
  expect game == Game(small_neighborhood())
}

test "each move takes a turn, and a restart winds the clock back" {
  var game = Game(small_neighborhood())
  game.play(:walk(:east))
  game.play(:wait)
  expect game.now.turns == 2
  game.restart()
  expect game.now == Snapshot { scene: game.place.start, turns: 0 }
}

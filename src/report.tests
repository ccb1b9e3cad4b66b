import ./grid { Area }
import ./neighbors { Neighbor }
import ./scene { Move }
import ./sketches { at, sketch, small_neighborhood }

test "the report lists blessings received and minutes slept" {
  var game = Game(small_neighborhood())
  game.play(:wait)
  for move in small_neighborhood().route { game.play(move) }
  expect closing_report(game) == """
    CLOSING REPORT
    Blessings received: 3
      3 from Aunt Kamala, for long life
    Shy dogs honored: 1, all thanks to you
    Garlands slept on: 2
    Garlands left out for the public: 0
    Minutes on duty: 19 (the cat claims it can be done in 18)
    Minutes slept: 461
    Finding: sufficiently blessed.
    """
}

test "the report counts each garland received, even if it was shed, and none that wasn't given" {
  var lanes = sketch("z@,,,\n..,,,\n..,,,")
  for y, (person, basket) in [(Person.tara, 1), (:bina, 2), (:maya, 3)] {
    yard = Area { left: 2, top: y, right: 4, bottom: y }
    lanes.scene.neighbors.push(Neighbor { person, yard, spot: yard.center(), basket })
  }

  var game = Game(lanes.neighborhood())
  for move in [Move.walk(:east), :walk(:south), :wriggle(:west), :walk(:north), :walk(:west)] {
    game.play(move)
  }

  game.play(:sleep)
  expect closing_report(game).lines()[1..7] == [
    "Blessings received: 3",
    "  1 from Aunt Tara, for victory over monkeys",
    "  2 from Little Bina, for being the best dog ever",
    "Shy dogs honored: 0, all thanks to you",
    "Garlands slept on: 2",
    "Garlands left out for the public: 1",
  ]
}

test "the report counts every garland, however they're heaped, and even on the bed" {
  worn = each(0..3)
  var lane = sketch("..@z", worn)
  for x in [0, 1, 3] { lane.scene.ground += List.filled(each(0..4), at(x)) }
  var game = Game(lane.neighborhood())
  for move in [Move.walk(:east), :sleep] { game.play(move) }
  report = closing_report(game)
  expect report.contains("slept on: {worn}\n")
  expect report.contains("left out for the public: {lane.scene.ground.size}\n")
}

test "the slowest dog still gets forty winks" {
  expect minutes_slept(439) == 41
  expect minutes_slept(each(440, 481, 1_000_000)) == 40
}

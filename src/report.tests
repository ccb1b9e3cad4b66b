import ./sketches { small_neighborhood }

test "the report lists blessings received and minutes slept" {
  var game = Game(small_neighborhood())
  game.play(:wait)
  for move in small_neighborhood().route { game.play(move) }
  expect closing_report(game) == """
    CLOSING REPORT
    Blessings received: 3
      3 from Aunt Kamala, for long life
    Shy dogs honored: 1, all thanks to you
    Garlands slept on: 2
    Garlands left out for the public: 0
    Minutes on duty: 19 (the cat claims it can be done in 18)
    Minutes slept: 461
    Finding: sufficiently blessed.
    """
}

test "the slowest dog still gets forty winks" {
  expect minutes_slept(439) == 41
  expect minutes_slept(each(440, 481, 1_000_000)) == 40
}

import ./sketches { sketch }

test "a walk round may wait, deliver or step over a garland, but may not shed or push one" {
  (picture, move, is_allowed) = each(
    ("..@*:d", Move.walk(:west), true),
    ("..@*:d", Move.wait, true),
    ("..@*:d", Move.walk(:east), true),
    ("#*@*:d", Move.walk(:west), true),
    (".*@*:d", Move.walk(:west), false),
    ("..@*:d", Move.wriggle(:west), false),
    (".=@*:d", Move.walk(:west), false),
  )
  lane = sketch(picture, worn: 1)
  expected: Scene? = if is_allowed { lane.after([move]) } else { none }
  expect step_round(lane.streets, lane.scene, move) == expected
}

test "there's no walk round unless a garland lies at the gap of a shy dog who is waiting" {
  (picture, has_garland) = each(("@*.:d", false), ("@.*:d", true))
  var lane = sketch(picture)
  lane.scene.shy_dogs[0].has_garland = has_garland
  expect step_round(lane.streets, lane.scene, :wait) is none
}

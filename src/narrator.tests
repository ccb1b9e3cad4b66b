import ./sketches { Sketch, at, gets_into, is_said_to_fit, sketch }

const east = Move.walk(:east)

fn last_turn(place: Sketch, moves: [Move]) -> List<Text> {
  last = moves.size - 1
  narrate(place.streets, place.after(moves[..last]), moves[last], place.after(moves))
    .map(entry => match entry {
      :remark(text) | :honor(text) | :receipt(text) => text
    })
}

test "every honor after the first is an Again" {
  yards = sketch("@,,,.,,,\n.,,,.,,,")
    .and_neighbor(:hajurama, basket: 1, left: 1, right: 3)
    .and_neighbor(:kamala, basket: 2, left: 5, right: 7)
  expect last_turn(yards, [east]) == [ceremony(:hajurama), "You have been honored."]
  expect last_turn(yards, [east, :walk(:south), east, east, east, east])
    == [ceremony(:kamala), "You have been honored. Again. Again."]
}

test "a neighbor's approach is announced once" {
  yard = sketch("@,,,,,,,,,").and_neighbor(:ram, basket: 1, left: 1, right: 9)
  expect last_turn(yard, [east]) == ["Uncle Ram approaches slowly, as one does a monument."]
  expect last_turn(yard, [east, east]).is_empty()
}

test "the log says what became of a nosed garland" {
  expect last_turn(sketch("@*."), [east])[0].contains("procession")
  expect last_turn(sketch("@*#"), [east])[0].contains("no farther")
  expect last_turn(sketch("@**:d"), [east, east])[0].contains("The last shy dog")
}

test "the log counts down the shy dogs" {
  expect last_turn(sketch("@*:d:d:d"), [east])[0].contains("A small paw")
  expect last_turn(sketch("@*:d:d"), [east])[0].contains("a tail begins to thump")
}

test "the log says whether an alley is a tight fit" {
  expect last_turn(sketch("@)", worn: 1), [east])[0].contains("just able")
  expect last_turn(sketch("@)"), [east])[0].contains("room to spare")
}

test "a refusal gives both widths" {
  expect excuse(:no_room(:alley(2), 4)).starts_with("The alley is 2 wide, and you are 4.")
  expect excuse(:no_room(:door(3), 2)).contains("width 3 or more. At 2,")
  expect excuse(:no_room(:gate, 5)).contains("width 1, and you are 5.")
}

test "a refused wriggle also gives the width that it would have left" {
  expect excuse(:no_room_to_wriggle(each(Tile.gate, :alley(2), :door(5)), 5))
    .ends_with("makes you 4.")
  expect excuse(:no_room_to_wriggle(:wall, 5)) == excuse(:no_room(:wall, 5))
  expect excuse(:no_room_to_wriggle(:gap, 5)) == excuse(:no_room(:gap, 5))
}

test "whatever the move, an opening's refusal gives its number, and then the dog's true width" {
  (tile, number) =
    each((Tile.gate, 1), (:alley(2), 2), (:alley(6), 6), (:door(3), 3), (:door(5), 5))
  var lane = sketch("@.", worn: each(0..8))
  lane.streets.set(at(1), tile)
  _ = lane.after([each(east, Move.wriggle(:east))]) catch refusal {
    if refusal is :nothing_to_shed { return }
    numbers = excuse(refusal).bytes.filter_map(byte => byte.to_digit(10)).map(digit => Int(digit))
    expect numbers[..2] == [number, 1 + lane.scene.worn]
  }
}

test "what a refusal says of an opening is the rule that's applied" {
  tile = each(Tile.gate, :gap, :alley(2), :alley(6), :door(3), :door(5))
  move = each(east, Move.wriggle(:east))
  var lane = sketch("@.", worn: each(1..8))
  lane.streets.set(at(1), tile)
  _ = lane.after([move]) catch refusal {
    for width in 1..=8 {
      expect is_said_to_fit(excuse(refusal), width) == gets_into(tile, width, move)
    }
  }
}

test excuse {
  :no_room(:gate, 4)                => "The gate has room for width 1, and you are 4. Such is fame."
  :no_room(:alley(2), 4)            => "The alley is 2 wide, and you are 4. It was built for lesser dogs."
  :no_room(:door(5), 2)             => "This door is for dogs of width 5 or more. At 2, you go unrecognized."
  :no_room(:gap, 2)                 => "The gap is 0 wide: only a garland fits. Wriggle away from it, then nose one through."
  :no_room(:wall, 2)                => "The wall has not been told who you are."
  :no_room_to_wriggle(:gate, 4)     => "The gate has room for width 1. You are 4, and a wriggle only makes you 3."
  :no_room_to_wriggle(:alley(2), 5) => "The alley is 2 wide. You are 5, and a wriggle only makes you 4."
  :no_room_to_wriggle(:door(5), 3)  => "This door wants 5 or more. You are 3, and a wriggle makes you 2."
}

test "the log names the opening that the dog has gone into" {
  expect last_turn(sketch("@="), [east]) == ["You slide under the gate, incognito."]
  expect last_turn(sketch("@)", worn: each(0, 1)), [east])[0].starts_with("The alley ")
  expect last_turn(sketch("@+", worn: 2), [east])[0]
    .starts_with("You are waved through the front door.")
}

import ./drawing { numbered_map_lines }
import ./sketches { at, sketch }

const east = Move.walk(:east)
const back_west = Move.wriggle(:west)

test "the dog walks along lanes, and not into walls or gaps" {
  scene = sketch(".@").after([:walk(:west)])
  expect scene.dog == at(0) and scene.facing == :west
  expect sketch("@#").after([east]) fails :no_room(:wall, 1)
  expect sketch("@:d").after([east]) fails :no_room(:gap, 1)
}

test "only a bare dog fits under a gate, and only a wide one is waved through a door" {
  expect sketch("@=").after([east]).dog == at(1)
  expect sketch("@=", worn: 1).after([east]) fails :no_room(:gate, 2)
  expect sketch("@+", worn: 2).after([east]).dog == at(1)
  expect sketch("@+", worn: 1).after([east]) fails :no_room(:door(3), 2)
}

test "wriggling leaves one garland in front of the dog" {
  scene = sketch(".@", worn: 2).after([back_west])
  expect scene == Scene { dog: at(0), facing: :east, worn: 1, ground: [at(1)] }
  expect sketch(".@").after([back_west]) fails :nothing_to_shed
}

test "a wriggle turns the dog to face its garland, whichever way it faced before" {
  expect sketch("@.", worn: 1).after([:wriggle(:east)]).facing == :west
  expect sketch(".\n@", worn: 1).after([:wriggle(:north)]).facing == :south
}

test "wriggling needs room behind, at the dog's new width" {
  expect sketch("#@", worn: 1).after([back_west]) fails :no_room_to_wriggle(:wall, 2)
  expect sketch("+@", worn: 2).after([back_west]) fails :no_room_to_wriggle(:door(3), 3)
  expect sketch("=@", worn: 1).after([back_west]).dog == at(0)
}

test "garlands are nosed into a heap, and under a gate" {
  expect sketch("@**=.").after([east, east, east]).ground == [at(4), at(4)]
}

test "a garland is nosed onto any ground but a doorstep, whatever the dog's width" {
  lane = sketch(each("@*.", "@*,", "@*z", "@*=", "@*)"), worn: each(0, 3))
  expect lane.after([east]).ground == [at(2)]
}

test "a garland goes straight on, and the others stay where they are" {
  square = sketch("..*..\n..*..\n.*@*.\n..*..\n.....")
  expect square.after([:walk(:north)]).ground == [at(2, 0), at(2, 0), at(1, 2), at(3, 2), at(2, 3)]
  expect square.after([:walk(:south)]).ground == [at(2, 0), at(2, 1), at(1, 2), at(3, 2), at(2, 4)]
}

test "backing over a garland doesn't push it" {
  expect sketch(".*@", worn: 1).after([back_west]).ground == [at(1), at(2)]
}

test "the dog steps over a garland that's against a wall, a doorstep or the map's edge" {
  scene = sketch(each("@*#", "@*+", "@*d", "@*")).after([east])
  expect scene.dog == at(1) and scene.ground == [at(1)]
}

test "a shy dog takes one garland from a heap, and never a second" {
  lane = sketch("@**:d")
  scene = lane.after([east, east])
  expect scene.shy_dogs_waiting() == 0 and scene.ground == [at(2)]
  expect lane.after([east, east, :walk(:west), east]) == scene
}

test "a delivery takes the garland that was nosed, to the shy dog behind that gap" {
  scene = sketch("*.:d\n@*:d").after([east])
  expect scene.shy_dogs.map(shy => shy.has_garland) == [false, true] and scene.ground == [at(0)]
}

test "the dog sleeps only in bed, once every shy dog has a garland" {
  lane = sketch("z@:d", worn: 1)
  expect lane.after([back_west, :sleep]) fails :shy_dogs_waiting
  expect lane.after([back_west, east, :sleep]) fails :not_a_bed
  expect lane.after([back_west, east, :walk(:west), :sleep]).is_asleep
  expect lane.after([back_west, east, :walk(:west), :sleep, :wait]) fails :asleep
}

test "being honored makes the dog wider" {
  yard = sketch("@,,,,,").and_neighbor(:kamala, basket: 2, left: 1, right: 5)
  expect yard.after([:wait]).width() == 1
  expect yard.after([east]).width() == 3
}

test "the dog neither walks nor backs into anyone" {
  yard = sketch("@,,,").and_neighbor(:hajurama, basket: 1, left: 1, right: 3)
  expect yard.after([east, each(east, Move.wriggle(:east))]) fails :in_the_way(:hajurama)
}

test "a position shows all that its scene does, and a move does the same to both" (
  moves: List<Move>,
) {
  yard = sketch(",,,,,,,*:d\n,,,,,,,@*.\n,,,,,,,*.*", worn: 3)
    .and_neighbor(:ram, basket: 1, left: 0, right: 6)
  var scene = yard.scene
  for move in List.filled(each(0..4), Move.walk(:west)) + moves {
    position = scene.position()
    expect numbered_map_lines(yard.streets, position) == numbered_map_lines(yard.streets, scene)
    scene = scene.after(yard.streets, move) catch _ {
      expect position.after(yard.streets, move) fails
      continue
    }

    expect position.after(yard.streets, move).position() == scene.position()
  }
}

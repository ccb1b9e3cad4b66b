import ./sketches { at, gets_into, is_said_to_fit, sketch }

test "each thing has its symbol" {
  lane = sketch("#z@*=)+,,,:d", worn: 1).and_neighbor(:kamala, basket: 2, left: 7, right: 9)
  expect map_lines(lane.streets, lane.scene) == ["███zZz @2 * =1=)2(+3+ .  K2 . :0: d "]
}

test "columns and rows are numbered, apart from the outer wall" {
  block = sketch("#####\n#..z#\n#.@.#\n#####")
  expect numbered_map_lines(block.streets, block.scene) == [
    "    1  2  3",
    "███████████████",
    "███      zZz███ 1",
    "███    @1   ███ 2",
    "███████████████",
  ]
}

test "garlands on the ground hide no width, and nothing hides them" {
  var lane = sketch("z@.=)+,:d").and_neighbor(:kamala, basket: 0, left: 6, right: 6)
  lane.scene.ground = [0, 1, 2, 2, 3, 4, 5, 6].map(x => at(x))
  lane.scene.shy_dogs[0].has_garland = true
  expect map_lines(lane.streets, lane.scene) == ["*Zz*@1 *2*1=*2(*3+*K :0:(d)"]
}

test "a mark goes on a lane, a courtyard or the bed, and hides no width and nobody" {
  lane = sketch("z@..=)+,,,").and_neighbor(:kamala, basket: 2, left: 7, right: 9)
  marks = Set.of([0, 1, 2, 4, 5, 6, 7, 8].map(x => at(x)))
  expect map_lines(lane.streets, lane.scene, marks) == ["zoz @1 o    =1=)2(+3+ o  K2 . "]
}

test "a mark hides no garland" {
  var lane = sketch("z@..=)+,")
  lane.scene.ground = [0, 1, 2, 3, 3, 4, 5, 6, 7].map(x => at(x))
  marks = Set.of(lane.scene.ground)
  expect map_lines(lane.streets, lane.scene, marks) == ["*oz*@1 *  *2*1=*2(*3+ * "]
}

test "the status gives the dog's width, and that of the opening that it hides" {
  lane = sketch("@)+", worn: 1)
  expect status_lines(lane.streets, lane.after([:walk(:east)])) == [
    "Width 2, facing east. Garlands: 1 worn, 0 to come, 0 loose, 0/0 on shy dogs.",
    "Here: an alley, for width 2 or less.",
    "To the east: a front door, for width 3 or more.",
  ]
}

test "the numbers on the map decide where the dog fits" {
  var lane = sketch("@.", worn: each(0..8))
  lane.streets.set(at(1), each(Tile.gate, :gap, :alley(2), :alley(7), :door(3), :door(5)))
  row = map_lines(lane.streets, lane.scene)[0]
  (dog, opening) = (row[2], row[4])
  looks_passable = if row[5] == '+' { dog >= opening } else { dog <= opening }
  is_passable = (lane.after([:walk(:east)]).dog == at(1)) catch _ { false }
  expect is_passable == looks_passable
}

test "the status spells out each kind of opening, in each direction" {
  crossing = sketch("#=##\n+@:d\n#)##")
  expect status_lines(crossing.streets, crossing.scene)[1..] == [
    "To the north: a gate, for width 1.",
    "To the east: a gap, width 0, for a garland only.",
    "To the south: an alley, for width 2 or less.",
    "To the west: a front door, for width 3 or more.",
  ]
}

test "the status and the map give an opening the same number" {
  var lane = sketch("@.")
  lane.streets.set(at(1), each(Tile.gate, :gap, :alley(2), :alley(7), :door(3), :door(5)))
  number = Char(map_lines(lane.streets, lane.scene)[0][4])
  expect status_lines(lane.streets, lane.scene)[1].contains("width {number}")
}

test "the status accounts for every garland" {
  var lane = sketch("@*****:d:d:d,,", worn: 2)
    .and_neighbor(:kamala, basket: 3, left: 12, right: 12)
    .and_neighbor(:ram, basket: 1, left: 13, right: 13)
  lane.scene.shy_dogs[1].has_garland = true
  expect status_lines(lane.streets, lane.scene)
    == ["Width 3, facing east. Garlands: 2 worn, 4 to come, 5 loose, 1/3 on shy dogs."]
}

test "the status counts each garland of a heap" {
  var lane = sketch("@..")
  for x in 0..3 { lane.scene.ground += List.filled(each(0..3), at(x)) }
  expect status_lines(lane.streets, lane.scene)[0].contains(" {lane.scene.ground.size} loose,")
}

test "a heap shows its size, and a neighbor with nothing left to give shows no number" {
  var lane = sketch("@..,,,")
    .and_neighbor(:ram, basket: 1, left: 4, right: 4)
    .and_neighbor(:maya, basket: 0, left: 5, right: 5)
  lane.scene.ground = [1, 2, 2, 2, 3, 3].map(x => at(x))
  expect map_lines(lane.streets, lane.scene) == [" @1 *  *3 *2 R1 M "]
}

// Returns the legend's entry for a square. Its columns are at least four spaces apart.
fn explanation(symbol: Str) -> Text? {
  for entry in legend.lines().flat_map(line => line.split_text("    ").list()) {
    if entry.words().has(symbol) { return entry }
  }

  none
}

test "the legend says that an opening's number is a width, whatever lies in it" {
  var lane = sketch("@.")
  lane.streets.set(at(1), each(Tile.gate, :alley(2), :door(3)))
  lane.scene.ground = List.filled(each(0..4), at(1))
  meaning = explanation(square(lane.streets, lane.scene, at(1))) else panic("not in the legend")
  expect meaning.contains("width") or meaning.contains("3 or more")
  expect not meaning.contains("heap")
}

test "what the legend says of an opening is the rule that's applied" {
  (tile, width) = (each(Tile.gate, :alley(2), :door(3)), each(1..=8))
  entry = explanation(symbol(tile)) else panic("not in the legend")
  (_, some(rule)) = entry.cut(':') else panic("it gives no rule")
  expect is_said_to_fit(rule, width) == gets_into(tile, width)
}

test "what the status says of an opening is the rule that's applied" {
  tile = each(Tile.gate, :gap, :alley(2), :alley(7), :door(3), :door(5))
  var lane = sketch("@.")
  lane.streets.set(at(each(0, 1)), tile)
  width = each(1..=8)
  expect is_said_to_fit(status_lines(lane.streets, lane.scene)[1], width) == gets_into(tile, width)
}

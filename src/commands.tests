test "steps can be spelled out, or run together" {
  expect parse(each("n", "north", "  NORTH ")) == [Command.walk(:north)]
  expect parse("sew") == [Command.walk(:south), :walk(:east), :walk(:west)]
}

test "commas join commands" {
  expect parse("wriggle, e") == [Command.wriggle(none), :walk(:east)]
  expect parse("b e,nose west, z") == [Command.wriggle(:east), :nose(:west), :wait]
  expect parse("u, undo 12, lie down") == [Command.undo(1), :undo(12), :sleep]
}

test "an undo of one move can be spelled out, as a hint does" {
  expect parse("undo 1") == [Command.undo(1)]
}

test "go names the bed or a square, however far off the map" {
  expect parse("GO bed, go 7 3") == [Command.trip(:bed), :trip(:square(Spot { x: 7, y: 3 }))]
  expect parse("go 99999999999999999999 -3")
    == [Command.trip(:square(Spot { x: Int.max_value(), y: -3 }))]
  expect parse(each("go", "go 7", "go north", "go 7 3 1", "go 7 x", "go - 3", "go 7,3")) is none
}

test "visit takes the name or the initial of one of the seven neighbors" {
  person = each(Person.all)
  expect parse("visit {each(person.name, person.initial)}") == [Command.trip(:visit(person))]
  expect parse(each("visit", "visit bob", "visit ta", "visit aunt tara")) is none
}

test "deliver names a square, or none" {
  expect parse("deliver, deliver 4 9")
    == [Command.trip(:delivery(none)), :trip(:delivery(Spot { x: 4, y: 9 }))]
  expect parse(each("deliver 4", "deliver bed", "deliver 4 x", "deliver 4 9 1")) is none
}

test "reach takes nothing after it" {
  expect parse(each("reach", " REACH ")) == [Command.reach]
  expect parse(each("reach 3", "reach bed", "reach 7 3", "r")) is none
}

test "an empty line looks around" { expect parse("") == [Command.look] }

test "one mistake spoils the whole line" {
  mistake = each("bark", "nnx", "né", "wriggle up", "undo 0", "undo -1", "undo x", "wait a bit")
  expect parse("n, {mistake}") is none
}

test "any line is either refused or means something" (line: Text) {
  if parse(line) is some(commands) { expect not commands.is_empty() }
}

test "moves can be typed just as they're spelled" (moves: List<Move>) {
  if moves.is_empty() { return }
  expect parse(spell(moves)) == moves.map(move => match move {
    :walk(direction) => Command.walk(direction)
    :wriggle(direction) => :wriggle(direction)
    :wait => :wait
    :sleep => :sleep
  })
}

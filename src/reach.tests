import ./sketches { Sketch, at, sketch }

// Draws an o for each square in reach, and a dash for each other one.
fn reach(place: Sketch) -> Text {
  squares = reachable_squares(place.streets, place.scene)
  rows = List.filled_by(place.streets.rows, y => {
    List
      .filled_by(place.streets.columns, x => if squares.has(at(x, y)) { "o" } else { "-" })
      .join("")
  })

  rows.join("\n")
}

test "the dog's width decides which openings it gets through, and it sheds nothing to fit" {
  (worn, squares) = each((0, "ooooo--"), (1, "--ooo--"), (2, "----ooo"))
  expect reach(sketch(".=.)@+.", worn)) == squares
}

test "the dog can go past the bed, but not into a wall, a gap or a den" {
  expect reach(sketch(".#@z.:d", worn: 1)) == "--ooo--"
}

test "a garland is in the way, unless it can go no farther" {
  expect reach(sketch("@*z")) == "o--"
  expect reach(sketch("@*:d")) == "o---"
  expect reach(sketch("@*z\n..#")) == "ooo\noo-"
}

test "no square is in reach if getting there brings an honor" {
  (basket, squares) = each((1, "oo---\n-----\n-----"), (0, "ooooo\n-o-o-\n-ooo-"))
  yard = sketch("@,,,z\n#,,,#\n#,,,#").and_neighbor(:hajurama, basket, left: 1, right: 3)
  expect reach(yard) == squares
}

test "a sleeping dog can go nowhere" {
  var lane = sketch("@z")
  lane.scene = lane.after([:walk(:east), :sleep])
  expect reach(lane) == "--"
}

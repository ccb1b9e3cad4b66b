// Small neighborhoods for tests, drawn with one character to a square:
//
//   # wall    . lane     , courtyard   z bed   @ the dog, facing east   * a garland
//   = gate    ) an alley of width 2    + a front door for width 3
//   : a gap, whose shy dog (d) is to its east
import ./grid { Area, Spot }
import ./neighborhood { Neighborhood }
import ./neighbors { Neighbor, Person }
import ./scene { Move, Scene, ShyDog }
import ./streets { Streets, Tile }

pub data Sketch { streets: Streets, scene: Scene }

table tile_for(symbol: u8) -> Tile {
  '#'  => :wall
  ','  => :courtyard
  'z'  => :bed
  '='  => :gate
  ')'  => :alley(2)
  '+'  => :door(3)
  ':'  => :gap
  'd'  => :den
  else => :lane
}

pub fn sketch(picture: Str, worn: Size = 0) -> Sketch {
  rows = picture.lines()
  var streets = Streets.solid(rows[0].size, rows.size)
  var scene = Scene { dog: Spot { x: 0, y: 0 }, facing: :east, worn }
  for spot in streets.area().spots() {
    symbol = rows[spot.y][spot.x]
    streets.set(spot, tile_for(symbol))
    match symbol {
      '@' => scene.dog = spot
      '*' => scene.ground.push(spot)
      ':' => scene.shy_dogs.push(ShyDog { gap: spot, den: spot.toward(:east) })
      else => {}
    }
  }

  Sketch { streets, scene }
}

// Adds a neighbor, in the middle of a courtyard that runs from `left` to `right` in every row.
pub fn Sketch.and_neighbor(self, person: Person, basket: Size, left: Int, right: Int) -> Sketch {
  yard = Area { ..@streets.area(), left, right }
  var next = self
  next.scene.neighbors.push(Neighbor { person, yard, spot: yard.center(), basket })
  next
}

pub fn Sketch.after(self, moves: [Move]) -> Scene {
  var scene = @scene
  for move in moves { scene = scene.after(@streets, move) }
  scene
}

pub fn Sketch.neighborhood(self) -> Neighborhood {
  Neighborhood.of(@streets, @scene) else panic("it can be finished")
}

pub fn at(x: Int, y: Int = 0) -> Spot { Spot { x, y } }

// A gate, an aunt with three garlands, a shy dog, and a front door that leads back to the bed.
pub fn small_neighborhood() -> Neighborhood {
  sketch("@=,,,..:d\nz+,,,####").and_neighbor(:kamala, basket: 3, left: 2, right: 4).neighborhood()
}

// Says whether a dog that's this wide once it has moved gets into the opening, by the real rules.
pub fn gets_into(tile: Tile, width: Int, move: Move = :walk(:east)) -> Bool {
  var lane = sketch("@.", worn: if move is :wriggle(_) { width } else { width - 1 })
  lane.streets.set(at(1), tile)
  (lane.after([move]).dog == at(1)) catch _ { false }
}

// Reads what the game says of an opening as a player would, and says whether it allows this width.
pub fn is_said_to_fit(words: Str, width: Int) -> Bool {
  digit = words.bytes.filter_map(byte => byte.to_digit(10)).first() else panic("it has no number")
  limit = Int(digit)
  if words.contains("{limit} or more") { return width >= limit }
  if ["{limit} or less", "is {limit} wide", "room for width {limit}"].any(
    limits => words.contains(limits)
  ) {
    return width <= limit
  }

  expect words.contains("width {limit}")
  width == limit
}

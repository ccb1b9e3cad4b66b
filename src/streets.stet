// The parts of a neighborhood that never move, and what fits through each of them.
import ./grid { Area, Spot }

pub type Tile =
  | wall
  | lane
  | courtyard
  | bed
  | gate
  | alley(widest: Int)
  | door(narrowest: Int)
  | gap  // Only a garland fits. There's a den behind it.
  | den  // A shy dog lives here.

pub fn width_with(garlands: Size) -> Int { garlands + 1 }

// Says whether a dog of this width may stand here.
pub fn Tile.admits(self, width: Int) -> Bool {
  match self {
    :lane | :courtyard | :bed => true
    :gate => width <= 1
    :alley(widest) => width <= widest
    :door(narrowest) => width >= narrowest
    :wall | :gap | :den => false
  }
}

pub proof fn garlands_decide_where_a_dog_fits(garlands: Size, more: Size, number: Int) {
  require more > garlands

  claim width_with(garlands) == 1 + garlands
  claim width_with(more) > width_with(garlands)
  claim Tile.lane.admits(width_with(garlands))
  claim Tile.courtyard.admits(width_with(garlands))
  claim Tile.bed.admits(width_with(garlands))
  claim Tile.gate.admits(width_with(garlands)) == (garlands == 0)
  claim Tile.alley(number).admits(width_with(garlands)) == (garlands < number)
  claim Tile.door(number).admits(width_with(garlands)) == (garlands + 1 >= number)
  claim not Tile.gap.admits(width_with(garlands))
  claim not Tile.den.admits(width_with(garlands))
  claim not Tile.wall.admits(width_with(garlands))
}

pub type Streets { pub readonly columns: Size, pub readonly rows: Size, tiles: List<Tile> }
  claim @tiles.size == @columns * @rows

pub fn Streets.solid(columns: Size, rows: Size) -> Streets {
  Streets { columns, rows, tiles: List.filled(columns * rows, Tile.wall) }
}

pub fn Streets.area(self) -> Area {
  Area { left: 0, top: 0, right: @columns - 1, bottom: @rows - 1 }
}

// Everything beyond the edge of the map is wall.
pub fn Streets.at(self, spot: Spot) -> Tile {
  if @area().has(spot) { @tiles[spot.y * @columns + spot.x] } else { :wall }
}

pub fn Streets.set(edit self, spot: Spot, tile: Tile) {
  require @area().has(spot)

  @tiles[spot.y * @columns + spot.x] = tile
}

test "setting a tile changes that square alone, and the outside is wall" {
  var streets = Streets.solid(3, 2)
  streets.set(Spot { x: 2, y: 0 }, :gate)
  spot = Spot { x: each(-1..5), y: each(-1..4) }
  expect streets.at(spot) == if spot == Spot { x: 2, y: 0 } { Tile.gate } else { Tile.wall }
}

test "gates and alleys want a narrow dog, and front doors a wide one" {
  widths = [1, 2, 3, 4]
  expect widths.filter(width => Tile.gate.admits(width)) == [1]
  expect widths.filter(width => Tile.alley(2).admits(width)) == [1, 2]
  expect widths.filter(width => Tile.door(3).admits(width)) == [3, 4]
}

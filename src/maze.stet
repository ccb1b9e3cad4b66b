// Lays out lanes and courtyards at random. Squares whose x and y are both odd are always open, and
// a passage is the square between two of those, where the wall has been taken out.
import graph
import random { Rng }
import ./grid { Area, Direction, Spot }
import ./streets { Streets }

// At three characters to a square, the map and a few lines of text fit an 80 by 24 terminal.
const columns = 21
const rows = 13

const yard_count = 4
const shortcut_count = 5

// A dead end, and the way out of it.
pub data Nook { spot: Spot, exit: Direction }

pub fn Nook.passage(self) -> Spot { @spot.toward(@exit) }

pub data Maze { streets: Streets, yards: List<Area>, nooks: List<Nook> }

pub fn is_passage(spot: Spot) -> Bool { (spot.x + spot.y) % 2 == 1 }

pub fn carve(edit rng: Rng) -> Maze {
  var streets = Streets.solid(columns, rows)
  inside = Area { left: 1, top: 1, right: columns - 2, bottom: rows - 2 }.spots()
  for spot in inside {
    if spot.x % 2 == 1 and spot.y % 2 == 1 { streets.set(spot, :lane) }
  }

  yards = place_yards(edit rng)
  var joined = graph.UnionFind.new()
  for spot in yards.flat_map(yard => yard.spots()) {
    streets.set(spot, :courtyard)
    if is_passage(spot) { _ = join(edit joined, spot) }
  }

  // Kruskal's algorithm connects everything, and leaves plenty of dead ends.
  var walls = inside.filter(spot => is_passage(spot) and streets.at(spot) is :wall)
  rng.shuffle(edit walls)
  for wall in walls {
    if join(edit joined, wall) { streets.set(wall, :lane) }
  }

  // Shortcuts make loops, so a dog of the wrong width may have a long way around.
  nooks = inside.filter_map(spot => nook_at(streets, spot))
  walls.retain(
    wall => streets.at(wall) is :wall and nooks.all(nook => nook.spot.distance(wall) > 1)
  )
  for wall in rng.sample(walls, shortcut_count) { streets.set(wall, :lane) }

  Maze { streets, yards, nooks }
}

// Joins the squares on either side of a passage. Returns false if they were already connected.
fn join(edit joined: graph.UnionFind, passage: Spot) -> Bool {
  index = passage.y * columns + passage.x
  stride = if passage.x % 2 == 0 { 1 } else { columns }
  joined.union(index - stride, index + stride)
}

fn place_yards(edit rng: Rng) -> List<Area> {
  loop {
    var yards = List<Area>()
    for _ in 0..yard_count {
      left = 1 + 2 * rng.below(columns / 2 - 2)
      top = 1 + 2 * rng.below(rows / 2 - 1)
      yard = Area { left, top, right: left + 4, bottom: top + 2 }
      if not yards.any(other => yard.spots().any(spot => other.has(spot))) { yards.push(yard) }
    }

    if yards.size == yard_count { return yards }
  }
}

fn nook_at(streets: Streets, spot: Spot) -> Nook? {
  if streets.at(spot) is not :lane { return none }
  exits = Direction.all.filter(direction => streets.at(spot.toward(direction)) is not :wall)
  [exit] = exits else return none
  Nook { spot, exit }
}

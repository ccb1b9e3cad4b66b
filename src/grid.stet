// Squares, compass directions and rectangles. North is up, and (0, 0) is the top left square.

pub table Direction | dx: Int | dy: Int | letter: Str {
  north             | 0       | -1      | "n"
  east              | 1       | 0       | "e"
  south             | 0       | 1       | "s"
  west              | -1      | 0       | "w"
}

pub fn Direction.opposite(self) -> Direction {
  match self {
    :north => :south
    :east => :west
    :south => :north
    :west => :east
  }
}

pub data Spot { x: Int, y: Int }

pub fn Spot.toward(self, direction: Direction) -> Spot {
  claim match direction {
    :north => result.x == @x and result.y == @y - 1
    :east => result.x == @x + 1 and result.y == @y
    :south => result.x == @x and result.y == @y + 1
    :west => result.x == @x - 1 and result.y == @y
  }

  Spot { x: @x + direction.dx, y: @y + direction.dy }
}

// Counts the steps between two squares, as if there were no walls.
pub fn Spot.distance(self, other: Spot) -> Int { (@x - other.x).abs() + (@y - other.y).abs() }

// Says whether two squares share a side. Diagonal ones don't.
pub spec fn Spot.is_beside(self, other: Spot) -> Bool {
  (@x == other.x and (@y == other.y - 1 or @y == other.y + 1))
    or (@y == other.y and (@x == other.x - 1 or @x == other.x + 1))
}

// Points along the axis on which the goal is further away. Returns none at the goal.
pub fn Spot.direction_to(self, goal: Spot) -> Direction? {
  if self == goal { return none }
  if (goal.x - @x).abs() >= (goal.y - @y).abs() {
    if goal.x > @x { :east } else { :west }
  } else {
    if goal.y > @y { :south } else { :north }
  }
}

// A rectangle, which includes all four of its edges.
pub data Area { left: Int, top: Int, right: Int, bottom: Int }

pub fn Area.has(self, spot: Spot) -> Bool {
  @left <= spot.x <= @right and @top <= spot.y <= @bottom
}

pub fn Area.overlaps(self, other: Area) -> Bool {
  @left <= other.right and other.left <= @right and @top <= other.bottom and other.top <= @bottom
}

pub fn Area.center(self) -> Spot { Spot { x: (@left + @right) / 2, y: (@top + @bottom) / 2 } }

// Lists the squares in reading order.
pub fn Area.spots(self) -> List<Spot> {
  var spots = List<Spot>()
  for y in @top..=@bottom {
    for x in @left..=@right { spots.push(Spot { x, y }) }
  }

  spots
}

test "a step and its opposite cancel out" {
  direction = each(Direction.all)
  start = Spot { x: 3, y: 5 }
  expect start.toward(direction) != start
  expect start.toward(direction).toward(direction.opposite()) == start
}

test "an area has just the squares that it lists" {
  area = Area { left: 1, top: 2, right: 3, bottom: 3 }
  spot = Spot { x: each(0..5), y: each(0..5) }
  expect area.spots().size == 6
  expect area.has(spot) == area.spots().has(spot)
}

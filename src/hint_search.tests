import ./grid { Direction }
import ./hint_memory { memory_of }
import ./sketches { Sketch, at, sketch }

// Searches from a scene where find_route alone finds nothing.
fn missed_route(place: Sketch) -> List<Move>? {
  expect find_route(place.streets, place.scene) is none
  var search = HintSearch(place.streets)
  search.route_to_bed(place.scene, RouteMemory())
}

// From here, the quick way to the west of the garland pushes it into a dead end.
const corner = """
  z..@##
  #.#.##
  #..*:d
  ###.##
  """

test "the search walks round to a garland, or to a heap" {
  var lanes = sketch(corner)
  if each(false, true) { lanes.scene.ground.push(at(3, 2)) }
  route = missed_route(lanes) else panic("there's a way round")
  expect lanes.after(route).is_asleep
}

test "the search walks round to one garland after another" {
  picture = """
    z....@.....##
    #.###.####.##
    #....*:d##.##
    #.###.####.##
    #.########.##
    #.........*:d
    ##########.##
    """
  lanes = sketch(picture)
  route = missed_route(lanes) else panic("there's a way round")
  expect lanes.after(route).is_asleep
}

test "there's no way round through an opening that the dog doesn't fit" {
  var lanes = sketch(corner)
  lanes.streets.set(at(1, 1), :door(3))
  expect missed_route(lanes) is none
}

test "after a delivery, the search takes up a route that's already known" {
  lanes = sketch(corner)
  walk = [Direction.west, :west, :south, :south, :east, :east].map(way => Move.walk(way))
  rest: List<Move> = [:wait, :wait]
  var search = HintSearch(lanes.streets)
  expect search.route_to_bed(lanes.scene, memory_of(lanes.after(walk), rest)) == walk + rest
}

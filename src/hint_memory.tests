import ./sketches { sketch }

// Returns a memory of just this route, which needn't be one that can be played.
pub fn memory_of(scene: Scene, route: [Move]) -> RouteMemory {
  RouteMemory { routes: Map.of_pairs([(scene, copy route)]) }
}

test "where routes cross, the first is kept, and the rest of the second is still remembered" {
  lane = sketch("@..z")
  (east, west) = (Move.walk(:east), Move.walk(:west))
  var memory = RouteMemory()
  memory.remember(lane.streets, lane.scene, [east, east, east, :sleep])
  memory.remember(lane.streets, lane.scene, [east, east, west, :wait, east, east, :sleep])
  expect memory.recall(lane.after([east])) == [east, east, :sleep]
  expect memory.recall(lane.after([east, east, west])) == [:wait, east, east, :sleep]
}

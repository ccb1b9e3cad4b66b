import ./sketches { Sketch, at, sketch }

// One of everything: the dog at 2, a gap at 4 with its den at 5, and courtyards at 7..=9 and 10.
fn street() -> Sketch {
  sketch("z+@=:d#,,,,)")
    .and_neighbor(:kamala, basket: 1, left: 7, right: 9)
    .and_neighbor(:ram, basket: 1, left: 10, right: 10)
}

fn passes(scene: Scene) -> Bool { is_sound(street().streets, scene) }

test "a garland may lie anywhere but in a wall, a gap or a den, or off the map" {
  expect passes(Scene { ..street().scene, ground: [0, 1, 2, 3, 7, 11].map(x => at(x)) })
  hidden = each(at(4), at(5), at(6), at(-1), at(12), at(2, 1))
  expect not passes(Scene { ..street().scene, ground: [at(2), hidden] })
}

test "the dog has to fit where it stands, on a square of its own" {
  expect passes(Scene { ..street().scene, dog: at(each(0, 3, 7, 11)) })
  expect not passes(Scene { ..street().scene, dog: at(each(1, 4, 5, 6, 8, 12)) })
  expect not passes(Scene { ..street().scene, dog: at(3), worn: 1 })
}

test "each neighbor has to be in an open courtyard of their own" {
  var scene = street().scene
  edit aunt = scene.neighbors[0]
  match each(0..3) {
    0 => aunt.spot = at(10)
    1 => aunt.yard.left = 6
    else => aunt.yard.right = 10
  }

  expect not passes(scene)
}

test "each shy dog has to have a den of its own, behind a gap" {
  scene = street().scene
  shy = scene.shy_dogs[0]
  expect not passes(Scene { ..scene, shy_dogs: [ShyDog { ..shy, den: at(6) }] })
  expect not passes(Scene { ..scene, shy_dogs: [ShyDog { ..shy, gap: at(3) }] })
  expect not passes(Scene { ..scene, shy_dogs: [shy, shy] })
}

test "a sleeping dog has to be on the bed, with no shy dog waiting" {
  var scene = Scene { ..street().scene, dog: at(0), is_asleep: true }
  expect not passes(scene)
  scene.shy_dogs[0].has_garland = true
  expect passes(scene)
  expect not passes(Scene { ..scene, dog: at(2) })
}

// Hints in sketched neighborhoods. Those in real ones are in end_to_end/hints.tests.
import random { Rng }
import ./grid { Direction }
import ./narrator
import ./neighborhood_search { find_route }
import ./session { Session }
import ./sketches { sketch, small_neighborhood }

// Takes one hint, and returns it.
pub fn take_hint(edit game: Game, edit guide: Guide) -> Hint {
  hint = guide.advise(game)
  match hint {
    :go(moves) => for move in moves { game.play(move) }
    :undo(count) => for _ in 0..count { expect game.undo() }
    :keep_sleeping => {}
  }

  hint
}

test "hints give the route away one errand at a time" {
  var game = Game(small_neighborhood()), guide = Guide(game.place)
  for errand in ["ee", "seenee, wriggle w, e", "wwswwww, sleep"] {
    expect narrator.advice(take_hint(edit game, edit guide))
      == :receipt("It comes to you, entirely unaided:\n{errand}")
  }

  expect guide.advise(game) == :keep_sleeping
}

test "the advice to undo counts back to the mistake, however long ago that was" {
  // After the delivery, the dog needs both of its other garlands for the front door.
  place = sketch("z+.@:d", worn: 3).neighborhood()
  var game = Game(place), guide = Guide(place)
  if each(false, true) {
    game.play(:wait)
    game.restart()
  }

  _ = take_hint(edit game, edit guide)
  game.play(:wriggle(:west))
  waits = each(0..8)
  for _ in 0..waits { game.play(:wait) }
  hint = guide.advise(game)
  expect hint == :undo(waits + 1)
  expect narrator.advice(hint) is :receipt(words) and words.ends_with("Try: undo {waits + 1}")
}

test "every advice to undo admits that there may be a way, on one line" (waits: u8) {
  var session = Session(sketch("z+.@:d", worn: 3).neighborhood())
  _ = session.respond("deliver, wriggle w{", wait".repeat(waits)}")
  expect session.respond("hint")
    == "You see no way to bed, though the city may be hiding one. Try: undo {Int(waits) + 1}\n"
}

// A slow model of when a hint has to see a way: if there's a route from here, or the dog can walk
// round and nose a garland in, with the others left where they lie, and it has to from there.
fn must_see_a_way(streets: Streets, start: Scene) -> Bool {
  if find_route(streets, start) is not none { return true }
  var seen = Set.of([start]), unvisited: List<Scene> = [start]
  while unvisited.pop() is some(scene) {
    for move in Direction.all.map(way => Move.walk(way)) + [Move.wait] {
      next = scene.after(streets, move) catch _ { continue }
      if not seen.add(next) { continue }
      if next.shy_dogs_waiting() < start.shy_dogs_waiting() {
        if must_see_a_way(streets, next) { return true }
      } else if next.ground == start.ground {
        unvisited.push(next)
      }
    }
  }

  false
}

// Each ? is a wall or a lane, at random. There's no garland to spare.
fn random_lanes(edit rng: Rng) -> Neighborhood {
  plan = """
    ,,?.?.?.##
    ,,#?#?#?##
    ,,?.?...:d
    ,,#?#?#?##
    ,,?@?...:d
    ,,#+#?#?##
    ,,#z#.?.##
    """
  loop {
    var picture = ""
    for square in plan.chars {
      picture.push_char(if square != '?' { square } else if rng.below(4) == 0 { '#' } else { '.' })
    }

    lanes = sketch(picture, worn: 3).and_neighbor(:ram, basket: 1, left: 0, right: 1)
    if Neighborhood.of(lanes.streets, lanes.scene) is some(place) { return place }
  }
}

// The dog wanders, and sheds a garland in front of each gap that it comes to, backing any way.
fn blunder(edit game: Game, edit rng: Rng) {
  for _ in 0..rng.below(300) {
    scene = game.now.scene
    is_at_gap = scene.shy_dogs.any(shy => not shy.has_garland and shy.gap.distance(scene.dog) == 1)
    way = Direction.all[rng.below(4)]
    sheds = is_at_gap and scene.worn > 0 and not scene.ground.has(scene.dog)
    game.play(if sheds { :wriggle(way) } else { :walk(way) }) catch _ {}
  }
}

test "a hint counts every walk round to a garland, here and wherever an undo would lead" {
  set_time_limit(120s)
  var rng = random.new(0), walks_round = 0
  for _ in 0..100 {
    place = random_lanes(edit rng)
    var game = Game(place), guide = Guide(place)
    blunder(edit game, edit rng)
    if guide.advise(game) is :undo(count) {
      for _ in 0..count {
        expect not must_see_a_way(place.streets, game.now.scene)
        expect game.undo()
      }
    }

    if find_route(place.streets, game.now.scene) is none { walks_round += 1 }

    // There's one neighbor, two shy dogs and one bed to go to.
    for _ in 0..4 { expect take_hint(edit game, edit guide) is not :undo(_) }
    expect game.now.scene.is_asleep
  }

  // Enough of these games needed a walk round for the test to mean something.
  expect walks_round >= 10
}

test "over many restarts, hints never change, and lead to bed however little of each is played" {
  set_time_limit(120s)
  var rng = random.new(1)
  for _ in 0..10 {
    place = random_lanes(edit rng)
    var game = Game(place), guide = Guide(place), given = Map<Scene, Hint>()
    for _ in 0..10 {
      game.restart()
      blunder(edit game, edit rng)
      if guide.advise(game) is :undo(_) { _ = take_hint(edit game, edit guide) }
      turns_allowed = game.now.turns + 200
      while not game.now.scene.is_asleep {
        hint = guide.advise(game)
        expect given.get_or_insert(game.now.scene, hint) == hint
        :go(moves) = hint else panic("a hint's own moves led to advice to undo")
        for move in moves[..1 + rng.below(moves.size)] { game.play(move) }
        expect game.now.turns < turns_allowed
      }
    }
  }
}

test "a remembered route is given in its position, however that came about" (
  seed: Int,
  has_just_stepped: Bool,
) {
  lanes = sketch(",,,z@:d\n,,,****", worn: 1).and_neighbor(:ram, basket: 0, left: 0, right: 2)
  var guide = Guide { memory: RouteMemory() }, twin = copy lanes, rng = random.new(seed)

  // No fresh search would dawdle like this.
  errand: List<Move> = [:walk(:west), :wait, :walk(:east), :wriggle(:west), :walk(:east)]
  guide.memory.remember(lanes.streets, lanes.scene, errand + [:walk(:west), :sleep])

  rng.shuffle(edit twin.scene.ground)
  twin.scene.neighbors[0].is_resting = has_just_stepped
  expect guide.advise(Game(twin.neighborhood())) == :go(errand)
}

// A hint may run find_route from thousands of scenes. Searches from nearby scenes meet mostly the
// same ones, so an atlas numbers them, and only plays each move from each scene once.
//
// Only hints use this. It's a part of find_route's module because it takes the same private steps.
part of neighborhood_search

// The number of the scene that each of all_moves leads to, if find_route tries it and it's allowed.
type Exits = [Size?; 10]

// What's known of one scene. It has no exits until a search first leaves it.
data Page { outline: Size, is_asleep: Bool, exits: Exits? }

// The number of a scene, or of an outline, is its position in the set.
pub type Atlas {
  pub readonly streets: Streets,
  scenes: Set<Scene>,
  outlines: Set<Outline>,
  pages: List<Page>,
}
  claim @pages.size == @scenes.size
  claim every at, page in @pages { describes(page, @scenes.key_at(at), @outlines, @streets) }
  claim every at, page in @pages {
    if page.exits is some(exits) { match_the_moves(exits, @streets, @scenes, at) }
  }

pub fn Atlas.new(streets: Streets) -> Atlas {
  Atlas { streets, scenes: Set(), outlines: Set(), pages: [] }
}

// Takes find_route's steps and gives its answer, but reads each move's outcome from the atlas. A
// page and its scene take about a kilobyte, so an atlas starts afresh once it has `most_pages`.
pub fn find_route_by_atlas(
  streets: Streets,
  start: Scene,
  edit atlas: Atlas,
  most_pages: Size = 200_000,
) -> List<Move>? {
  proved require identical(atlas.streets, streets)
  claim identical(atlas.streets, streets) and result is not some([])
  claim if find_route(streets, start) returns route { result == route }

  if atlas.pages.size > most_pages { atlas = Atlas(streets) }
  first = atlas.number(start)
  var frontier = Frontier(atlas, first), footprints = List<Footprint>()

  // The proof: after `n` scenes and `i` moves, this search has got just as far as find_route has.
  spec does_return = find_route(streets, start) returns _
  spec var n = 0
  while frontier.pop(atlas) is some((at, previous)) {
    invariant identical(atlas.streets, streets) and frontier.is_numbered_by(atlas)
    invariant if does_return {
      is_level_with(find_route.given(streets, start).after(n).progress, frontier, footprints)
    }

    spec scene = atlas.scenes.key_at(at)
    exits = atlas.exits(at)
    for i, move in all_moves {
      invariant frontier.is_numbered_by(atlas) and identical(atlas.scenes.key_at(at), scene)
      invariant if does_return {
        is_level_with(find_route.given(streets, start).after(n, i).progress, frontier, footprints)
      }

      // find_route skips the same moves, comes to the same scenes, and stops at the same one.
      prove matches_the_move(exits[i], streets, atlas.scenes, at, move)
      next = exits[i] else continue
      prove identical(next_scene(streets, scene, move), some(atlas.scenes.key_at(next)))
      is_asleep = atlas.pages[next].is_asleep
      prove is_asleep == atlas.scenes.key_at(next).is_asleep

      is_new = frontier.mark(atlas, next)
      if not is_new and not is_asleep { continue }

      latest = footprints.size
      footprints.push(Footprint { move, previous })
      if is_asleep { return retrace(footprints, latest) }
      frontier.push(atlas, next, latest)
    }

    spec n += 1
  }

  none
}

// Returns a scene's exits, and plays its moves if no search has left it before.
fn Atlas.exits(edit self, at: Size) -> Exits {
  claim @extends(old self) and match_the_moves(result, @streets, @scenes, at)

  // A search that's under way can go on with the numbers that it has.
  claim every frontier: Frontier {
    if frontier.is_numbered_by(old self) { frontier.is_numbered_by(self) }
  } by {
    new_pages_change_no_number(old self, self, frontier)
  }

  @pages[at].exits else @play_moves(at)
}

fn Atlas.play_moves(edit self, at: Size) -> Exits {
  claim @extends(old self) and match_the_moves(result, @streets, @scenes, at)

  var exits: Exits = [none; 10]
  for i, move in all_moves {
    invariant every j in 0..i {
      matches_the_move(exits[j], @streets, @scenes, at, all_moves[j])
    }

    exits[i] = if next_scene(@streets, @scenes.key_at(at), move) is some(next) {
      @number(next)
    } else {
      none
    }
  }

  @pages[at].exits = exits
  exits
}

fn Atlas.number(edit self, take scene: Scene) -> Size {
  claim identical(@streets, old @streets)
  claim @extends(old self) and result < @scenes.size and @scenes.key_at(result) == scene

  if @scenes.position(scene) is some(at) { return at }
  key = outline(@streets, scene)
  @outlines.add(key)
  number = @outlines.position(key) else panic("it has just been added")
  @pages.push(Page { outline: number, is_asleep: scene.is_asleep, exits: none })
  @scenes.put(scene)
  @scenes.size - 1
}

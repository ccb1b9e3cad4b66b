// A hint may run find_route from thousands of scenes. Searches from nearby scenes meet mostly the
// same ones, so an atlas numbers them, and only plays each move from each scene once.
//
// Only hints use this. It's a part of find_route's module because it takes the same private steps.
part of neighborhood_search

// Where a move leads. `to` has the number of the next scene.
type Exit = untried | closed | to(Size)

// What's known of one scene. There's an exit for each of all_moves.
data Page { outline: Size, is_asleep: Bool, exits: [Exit; 10] }

// The number of a scene, or of an outline, is its position in the set.
pub type Atlas {
  pub readonly streets: Streets,
  scenes: Set<Scene>,
  outlines: Set<Outline>,
  pages: List<Page>,
}
  claim @pages.size == @scenes.size
  claim every at, page in @pages { describes(page, @scenes.key_at(at), @outlines, @streets) }
  claim every at, page in @pages {
    every i, exit in page.exits { matches_the_move(exit, @streets, @scenes, at, all_moves[i]) }
  }

pub fn Atlas.new(streets: Streets) -> Atlas {
  Atlas { streets, scenes: Set(), outlines: Set(), pages: [] }
}

// Takes find_route's steps and gives its answer, but reads each move's outcome from the atlas. A
// page and its scene take about a kilobyte, so an atlas starts afresh once it has `most_pages`.
pub fn find_route_by_atlas(
  streets: Streets,
  start: Scene,
  edit atlas: Atlas,
  most_pages: Size = 200_000,
) -> List<Move>? {
  proved require identical(atlas.streets, streets)
  claim identical(atlas.streets, streets) and result is not some([])
  claim if find_route(streets, start) returns route { result == route }

  if atlas.pages.size > most_pages { atlas = Atlas(streets) }
  first = atlas.number(start)
  var frontier = Frontier(atlas, first), footprints = List<Footprint>()

  // The proof: after `n` scenes and `i` moves, this search has got just as far as find_route has.
  spec does_return = find_route(streets, start) returns _
  spec var n = 0
  while frontier.pop(atlas) is some((at, previous)) {
    invariant identical(atlas.streets, streets) and frontier.is_numbered_by(atlas)
    invariant if does_return {
      is_level_with(find_route.given(streets, start).after(n).progress, frontier, footprints)
    }

    spec scene = atlas.scenes.key_at(at)
    for i, move in all_moves {
      invariant identical(atlas.streets, streets) and frontier.is_numbered_by(atlas)
      invariant at < atlas.scenes.size and identical(atlas.scenes.key_at(at), scene)
      invariant if does_return {
        is_level_with(find_route.given(streets, start).after(n, i).progress, frontier, footprints)
      }

      next = atlas.exit(at, i) else continue
      is_asleep = atlas.pages[next].is_asleep

      // find_route comes to the same scene here, so both searches stop at the same move.
      prove identical(next_scene(streets, scene, move), some(atlas.scenes.key_at(next)))
      prove is_asleep == atlas.scenes.key_at(next).is_asleep

      is_new = frontier.mark(atlas, next)
      if not is_new and not is_asleep { continue }

      latest = footprints.size
      footprints.push(Footprint { move, previous })
      if is_asleep { return retrace(footprints, latest) }
      frontier.push(atlas, next, latest)
    }

    spec n += 1
  }

  none
}

// Returns the number of the scene that all_moves[i] leads to, if the search tries that move here.
fn Atlas.exit(edit self, at: Size, i: Size) -> Size? {
  claim identical(@streets, old @streets) and @extends(old self)
  claim if result is some(next) {
    next < @scenes.size
      and next_scene(@streets, (old @scenes).key_at(at), all_moves[i]) == @scenes.key_at(next)
  } else {
    next_scene(@streets, (old @scenes).key_at(at), all_moves[i]) is none
  }

  // A search that's under way can go on with the numbers that it has.
  claim every frontier: Frontier {
    if frontier.is_numbered_by(old self) { frontier.is_numbered_by(self) }
  } by {
    new_pages_change_no_number(old self, self, frontier)
  }

  if @pages[at].exits[i] is :untried { @try_exit(at, i) }
  if @pages[at].exits[i] is :to(next) { next } else { none }
}

fn Atlas.try_exit(edit self, at: Size, i: Size) {
  claim @extends(old self) and @pages[at].exits[i] is not :untried

  hint.no_inline()  // This is the rare path, and would slow the search's inner loop down.
  exit: Exit = if next_scene(@streets, @scenes.key_at(at), all_moves[i]) is some(next) {
    :to(@number(next))
  } else {
    :closed
  }

  @pages[at].exits[i] = exit
}

fn Atlas.number(edit self, take scene: Scene) -> Size {
  claim identical(@streets, old @streets)
  claim @extends(old self) and result < @scenes.size and @scenes.key_at(result) == scene

  if @scenes.position(scene) is some(at) { return at }
  key = outline(@streets, scene)
  @outlines.add(key)
  number = @outlines.position(key) else panic("it has just been added")
  @pages.push(Page { outline: number, is_asleep: scene.is_asleep, exits: [Exit.untried; 10] })
  @scenes.put(scene)
  @scenes.size - 1
}

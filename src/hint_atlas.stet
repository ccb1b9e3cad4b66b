// A hint may run find_route from thousands of scenes. Searches from nearby scenes meet mostly the
// same ones, so an atlas numbers them, and only plays each move from each scene once.
//
// Only hints use this. It's a part of find_route's module because it takes the same private steps.
part of neighborhood_search

// Where a move leads. `to` has the number of the next scene.
type Exit = untried | closed | to(Size)

// What's known of one scene. There's an exit for each of all_moves.
data Page { outline: Size, is_asleep: Bool, exits: [Exit; 10] }

// The number of a scene, or of an outline, is its position in the set.
pub type Atlas {
  pub readonly streets: Streets,
  scenes: Set<Scene>,
  outlines: Set<Outline>,
  pages: List<Page>,
}
  claim @pages.size == @scenes.size
  claim every at, page in @pages { describes(page, @scenes.key_at(at), @outlines, @streets) }
  claim every at, page in @pages {
    every i, exit in page.exits { is_right(exit, @streets, @scenes, at, all_moves[i]) }
  }

pub fn Atlas.new(streets: Streets) -> Atlas {
  Atlas { streets, scenes: Set(), outlines: Set(), pages: [] }
}

// A page and its scene take about a kilobyte, so an atlas starts afresh once it has `most_pages`.
pub fn find_route_by_atlas(
  streets: Streets,
  start: Scene,
  edit atlas: Atlas,
  most_pages: Size = 200_000,
) -> List<Move>? {
  proved require identical(atlas.streets, streets)
  claim identical(atlas.streets, streets) and result is not some([])
  claim if find_route(streets, start) returns route { result == route }

  if atlas.pages.size > most_pages { atlas = Atlas(streets) }
  first = atlas.number(start)
  var marks = List<Bool>(), footprints = List<Footprint>(), queue = Deque<(Size, Size?)>()
  _ = atlas.mark(edit marks, first)
  queue.push_back((first, none))

  spec does_return = find_route(streets, start) returns _

  // These are what find_route has seen and queued, after it has taken n scenes from its queue.
  spec var n = 0
  spec var seen: [Outline] = [atlas.outlines.key_at(atlas.pages[first].outline)]
  spec var plain: [(Scene, Size?)] = [(start, none)]
  while queue.pop_front() is some((at, previous)) {
    invariant identical(atlas.streets, streets)
    invariant are_marks_of(atlas.outlines, marks, seen)
    invariant is_queue_of(atlas.scenes, queue.items(), plain)
    invariant if does_return {
      identical(footprints, find_route.given(streets, start).after(n).footprints)
        and identical(seen, find_route.given(streets, start).after(n).seen.keys())
        and identical(plain, find_route.given(streets, start).after(n).queue.items())
    }

    proof popping(atlas.scenes, at, previous, queue.items(), plain)
    spec scene = plain[0].0
    spec plain = plain[1..]
    for i, move in all_moves {
      invariant identical(atlas.streets, streets)
      invariant at < atlas.scenes.size and identical(atlas.scenes.key_at(at), scene)
      invariant are_marks_of(atlas.outlines, marks, seen)
      invariant is_queue_of(atlas.scenes, queue.items(), plain)
      invariant if does_return {
        identical(footprints, find_route.given(streets, start).after(n, i).footprints)
          and identical(seen, find_route.given(streets, start).after(n, i).seen.keys())
          and identical(plain, find_route.given(streets, start).after(n, i).queue.items())
      }

      spec before = atlas
      exit = atlas.exit(at, i)
      proof more_outlines(before.outlines, atlas.outlines, marks, seen)
      proof more_scenes(before.scenes, atlas.scenes, at, queue.items(), plain)
      next = exit else continue

      spec after = atlas.scenes.key_at(next)
      prove identical(next_scene(streets, scene, move), some(after))
      is_asleep = atlas.pages[next].is_asleep
      prove is_asleep == after.is_asleep
      spec old_marks = marks
      spec number = atlas.pages[next].outline
      prove number < atlas.outlines.size
        and atlas.outlines.key_at(number) == outline(streets, after)
      is_new = atlas.mark(edit marks, next)
      proof marking(atlas.outlines, number, old_marks, marks, seen)
      prove is_new == not seen.has(outline(streets, after))
      prove if does_return {
        is_new == not find_route.given(streets, start).after(n, i).seen.has(outline(streets, after))
      } by {
        has_key(find_route.given(streets, start).after(n, i).seen, outline(streets, after))
      }

      if not is_new and not is_asleep { continue }

      latest = footprints.size
      footprints.push(Footprint { move, previous })
      if is_asleep { return retrace(footprints, latest) }
      proof pushing(atlas.scenes, queue.items(), plain, next, latest)
      queue.push_back((next, latest))
      spec seen = seen + [atlas.outlines.key_at(number)]
      spec plain = plain + [(after, some(latest))]
      prove if does_return {
        identical(seen, find_route.given(streets, start).after(n, i + 1).seen.keys())
      }
    }

    spec n += 1
  }

  none
}

// Marks a scene's outline. Returns false if it was already marked.
fn Atlas.mark(self, edit marks: List<Bool>, at: Size) -> Bool {
  claim result == not is_marked(old marks, @pages[at].outline)
  claim adds_mark(old marks, marks, @pages[at].outline)
  claim result or identical(marks, old marks)

  number = @pages[at].outline
  if number >= marks.size { marks.grow_to(number + 1, false) }
  not replace(edit marks[number], true)
}

// Returns the number of the scene that all_moves[i] leads to, if the search tries that move here.
fn Atlas.exit(edit self, at: Size, i: Size) -> Size? {
  claim identical(@streets, old @streets) and @extends(old self)
  claim if result is some(next) {
    next < @scenes.size
      and next_scene(@streets, (old @scenes).key_at(at), all_moves[i]) == @scenes.key_at(next)
  } else {
    next_scene(@streets, (old @scenes).key_at(at), all_moves[i]) is none
  }

  if @pages[at].exits[i] is :untried { @try_exit(at, i) }
  if @pages[at].exits[i] is :to(next) { next } else { none }
}

fn Atlas.try_exit(edit self, at: Size, i: Size) {
  claim @extends(old self) and @pages[at].exits[i] is not :untried

  exit: Exit = if next_scene(@streets, @scenes.key_at(at), all_moves[i]) is some(next) {
    :to(@number(next))
  } else {
    :closed
  }

  @pages[at].exits[i] = exit
}

fn Atlas.number(edit self, take scene: Scene) -> Size {
  claim identical(@streets, old @streets)
  claim @extends(old self) and result < @scenes.size and @scenes.key_at(result) == scene

  if @scenes.position(scene) is some(at) { return at }
  key = outline(@streets, scene)
  @outlines.add(key)
  number = @outlines.position(key) else panic("it has just been added")
  @pages.push(Page { outline: number, is_asleep: scene.is_asleep, exits: [Exit.untried; 10] })
  @scenes.put(scene)
  @scenes.size - 1
}

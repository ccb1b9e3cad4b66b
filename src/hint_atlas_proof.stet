// How an atlas's numbers stand for the scenes and outlines of find_route.
part of neighborhood_search

// Says whether a page has this scene's outline, and whether the dog is asleep there.
spec fn describes(page: Page, scene: Scene, outlines: Set<Outline>, streets: Streets) -> Bool {
  page.is_asleep == scene.is_asleep
    and page.outline < outlines.size
    and outlines.key_at(page.outline) == outline(streets, scene)
}

// Says whether each exit leads where its move does, from the scene numbered `at`.
spec fn match_the_moves(exits: Exits, streets: Streets, scenes: Set<Scene>, at: Int) -> Bool {
  every i, exit in exits { matches_the_move(exit, streets, scenes, at, all_moves[i]) }
}

spec fn matches_the_move(
  exit: Size?,
  streets: Streets,
  scenes: Set<Scene>,
  at: Int,
  move: Move,
) -> Bool {
  if exit is some(next) {
    next < scenes.size and next_scene(streets, scenes.key_at(at), move) == scenes.key_at(next)
  } else {
    next_scene(streets, scenes.key_at(at), move) is none
  }
}

// Says whether nothing has been renumbered.
spec fn Atlas.extends(self, before: Atlas) -> Bool {
  identical(@streets, before.streets)
    and starts_with(@scenes, before.scenes)
    and starts_with(@outlines, before.outlines)
}

spec fn starts_with<K: Key>(set: Set<K>, before: Set<K>) -> Bool {
  set.size >= before.size
    and every at in 0..before.size { identical(set.key_at(at), before.key_at(at)) }
}

spec fn is_marked(marks: [Bool], at: Int) -> Bool { 0 <= at < marks.size and marks[at] }

// Says whether these are the marks of just the outlines that have been seen.
spec fn are_marks_of(outlines: Set<Outline>, marks: [Bool], seen: [Outline]) -> Bool {
  opaque
  marks.size <= outlines.size
    and (every key in seen { outlines.has(key) })
    and every at in 0..outlines.size { seen.has(outlines.key_at(at)) == is_marked(marks, at) }
}

// Says whether this is that queue, with a number in place of each scene.
spec fn is_queue_of(scenes: Set<Scene>, queue: [(Size, Size?)], plain: [(Scene, Size?)]) -> Bool {
  opaque
  queue.size == plain.size and every i in 0..queue.size {
    queue[i].0 < scenes.size
      and identical(scenes.key_at(queue[i].0), plain[i].0)
      and queue[i].1 == plain[i].1
  }
}

// Says whether a search through an atlas has seen, queued and stepped on just what find_route has.
spec fn is_level_with(plain: Progress, frontier: Frontier, footprints: [Footprint]) -> Bool {
  identical(footprints, plain.footprints)
    and identical(frontier.waiting, plain.queue.items())
    and every key: Outline { frontier.seen.has(key) == plain.seen.has(key) }
}

// An atlas only adds to its pages, so what a frontier has marked and queued keeps its meaning.
proof fn new_pages_change_no_number(before: Atlas, atlas: Atlas, frontier: Frontier) {
  require atlas.extends(before) and frontier.is_numbered_by(before)

  claim frontier.is_numbered_by(atlas)
}

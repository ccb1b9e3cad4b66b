// How an atlas's numbers stand for the scenes and outlines of find_route.
part of neighborhood_search

spec fn describes(page: Page, scene: Scene, outlines: Set<Outline>, streets: Streets) -> Bool {
  page.is_asleep == scene.is_asleep
    and page.outline < outlines.size
    and outlines.key_at(page.outline) == outline(streets, scene)
}

spec fn is_right(exit: Exit, streets: Streets, scenes: Set<Scene>, at: Int, move: Move) -> Bool {
  match exit {
    :untried => true
    :closed => next_scene(streets, scenes.key_at(at), move) is none
    :to(next) =>
      next < scenes.size and next_scene(streets, scenes.key_at(at), move) == scenes.key_at(next)
  }
}

// Says whether nothing has been renumbered.
spec fn Atlas.extends(self, before: Atlas) -> Bool {
  identical(@streets, before.streets)
    and starts_with(@scenes, before.scenes)
    and starts_with(@outlines, before.outlines)
}

spec fn starts_with<K: Key>(set: Set<K>, before: Set<K>) -> Bool {
  set.size >= before.size
    and every at in 0..before.size { identical(set.key_at(at), before.key_at(at)) }
}

spec fn is_marked(marks: [Bool], at: Int) -> Bool { 0 <= at < marks.size and marks[at] }

spec fn adds_mark(before: [Bool], after: [Bool], number: Int) -> Bool {
  after.size == max(before.size, number + 1)
    and every at in 0..after.size { after[at] == (at == number or is_marked(before, at)) }
}

// Says whether these are the marks of just the outlines that have been seen.
spec fn are_marks_of(outlines: Set<Outline>, marks: [Bool], seen: [Outline]) -> Bool {
  opaque
  marks.size <= outlines.size
    and (every key in seen { outlines.has(key) })
    and every at in 0..outlines.size { seen.has(outlines.key_at(at)) == is_marked(marks, at) }
}

// Says whether this is that queue, with a number in place of each scene.
spec fn is_queue_of(scenes: Set<Scene>, queue: [(Size, Size?)], plain: [(Scene, Size?)]) -> Bool {
  opaque
  queue.size == plain.size and every i in 0..queue.size {
    queue[i].0 < scenes.size
      and identical(scenes.key_at(queue[i].0), plain[i].0)
      and queue[i].1 == plain[i].1
  }
}

proof fn popping(
  scenes: Set<Scene>,
  at: Size,
  previous: Size?,
  queue: [(Size, Size?)],
  plain: [(Scene, Size?)],
) {
  require is_queue_of(scenes, [(at, previous)] + queue, plain)

  claim plain.size > 0
  claim at < scenes.size
  claim identical(scenes.key_at(at), plain[0].0)
  claim previous == plain[0].1
  claim is_queue_of(scenes, queue, plain[1..])
}

proof fn pushing(
  scenes: Set<Scene>,
  queue: [(Size, Size?)],
  plain: [(Scene, Size?)],
  next: Size,
  previous: Size?,
) {
  require is_queue_of(scenes, queue, plain) and next < scenes.size

  claim is_queue_of(scenes, queue + [(next, previous)], plain + [(scenes.key_at(next), previous)])
}

proof fn more_scenes(
  before: Set<Scene>,
  scenes: Set<Scene>,
  at: Size,
  queue: [(Size, Size?)],
  plain: [(Scene, Size?)],
) {
  require starts_with(scenes, before) and is_queue_of(before, queue, plain) and at < before.size

  claim at < scenes.size and identical(scenes.key_at(at), before.key_at(at))
  claim is_queue_of(scenes, queue, plain)
}

proof fn more_outlines(
  before: Set<Outline>,
  outlines: Set<Outline>,
  marks: [Bool],
  seen: [Outline],
) {
  require starts_with(outlines, before) and are_marks_of(before, marks, seen)

  claim are_marks_of(outlines, marks, seen)
}

proof fn marking(
  outlines: Set<Outline>,
  number: Size,
  before: [Bool],
  marks: [Bool],
  seen: [Outline],
) {
  require number < outlines.size and are_marks_of(outlines, before, seen)
  require adds_mark(before, marks, number)

  claim is_marked(before, number) == seen.has(outlines.key_at(number))
  claim are_marks_of(outlines, marks, seen + [outlines.key_at(number)])
}

proof fn has_key(seen: Set<Outline>, key: Outline) { claim seen.has(key) == seen.keys().has(key) }

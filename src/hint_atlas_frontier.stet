// What one search through an atlas has seen and queued, by the atlas's numbers.
part of neighborhood_search

type Frontier {
  marks: List<Bool>,  // Says of each outline's number whether it has been seen.
  queue: Deque<(Size, Size?)>,
  // The outlines and scenes that those numbers stand for.
  seen: ProofOnly<List<Outline>>,
  waiting: ProofOnly<List<(Scene, Size?)>>,
}

// Says whether the frontier's numbers stand for its outlines and scenes, in this atlas.
spec fn Frontier.is_numbered_by(self, atlas: Atlas) -> Bool {
  are_marks_of(atlas.outlines, @marks, @seen)
    and is_queue_of(atlas.scenes, @queue.items(), @waiting)
}

fn Frontier.new(atlas: Atlas, first: Size) -> Frontier {
  proved require first < atlas.scenes.size
  spec start = atlas.scenes.key_at(first)
  claim result.is_numbered_by(atlas)
  claim result.seen == [outline(atlas.streets, start)]
    and identical(result.waiting, [(start, none)])

  var frontier = Frontier {
    marks: [],
    queue: Deque(),
    seen: proof_only([]),
    waiting: proof_only([]),
  }

  _ = frontier.mark(atlas, first)
  frontier.push(atlas, first, none)
  frontier
}

// Marks a scene's outline as seen. Returns false if it already was.
fn Frontier.mark(edit self, atlas: Atlas, at: Size) -> Bool {
  proved require @is_numbered_by(atlas) and at < atlas.scenes.size
  spec key = outline(atlas.streets, atlas.scenes.key_at(at))
  claim @is_numbered_by(atlas) and identical(@waiting, old @waiting)
  claim @seen == old @seen + [key] and result == not (old @seen).has(key)

  number = atlas.pages[at].outline
  if number >= @marks.size { @marks.grow_to(number + 1, false) }
  was_seen = replace(edit @marks[number], true)
  @seen = proof_only(@seen + [atlas.outlines.key_at(number)])
  not was_seen
}

fn Frontier.push(edit self, atlas: Atlas, at: Size, previous: Size?) {
  proved require @is_numbered_by(atlas) and at < atlas.scenes.size
  claim @is_numbered_by(atlas) and identical(@seen, old @seen)
  claim identical(@waiting, old @waiting + [(atlas.scenes.key_at(at), previous)])

  @queue.push_back((at, previous))
  @waiting = proof_only(@waiting + [(atlas.scenes.key_at(at), previous)])
}

fn Frontier.pop(edit self, atlas: Atlas) -> (Size, Size?)? {
  proved require @is_numbered_by(atlas)
  claim @is_numbered_by(atlas) and identical(@seen, old @seen)
  claim if result is some((at, previous)) {
    at < atlas.scenes.size
      and identical(old @waiting, [(atlas.scenes.key_at(at), previous)] + @waiting)
  } else {
    (old @waiting).size == 0
  }

  (at, previous) = try @queue.pop_front()
  @waiting = proof_only(@waiting[1..])
  (at, previous)
}

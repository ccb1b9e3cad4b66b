// The conversation with the player: a line comes in, and lines go out.
import ./commands { Command }
import ./drawing
import ./game { Game }
import ./grid { Direction }
import ./hints { Guide }
import ./logbook { Logbook, wrap }
import ./narrator
import ./neighborhood { Neighborhood }
import ./reach { reachable_squares }
import ./report
import ./scene { Move, Scene }
import ./trips { Goal }

const rules = """
  Get a garland to each shy dog, then sleep on the bed. To deliver one, stand
  beside the gap, wriggle away from it, and nose the garland through.
  Neighbors come for you inside their courtyards. Once beside you, they hang
  all they have on you, and each garland adds 1 to your width. One that you
  shed stays off, since a dog of your standing does not garland itself. So
  choose who catches you, and when.
  """

pub type Session { game: Game, guide: Guide, pub readonly has_quit: Bool = false }

// What the commands on one line have to say. One that can't be done cancels the rest of the line.
data Reply {
  log: Logbook = Logbook(),
  shows_map: Bool = false,
  shows_reach: Bool = false,
  shows_help: Bool = false,
  is_cut_short: Bool = false,
}

fn Reply.tell_undone(edit self, count: Int) {
  @log.add(narrator.undone(count))
  @shows_map = true
}

fn Reply.stop(edit self, reason: Str) {
  @log.add(:remark(reason))
  @is_cut_short = true
}

pub fn Session.new(place: Neighborhood) -> Session {
  Session { game: Game(place), guide: Guide(place) }
}

pub fn Session.greeting(self, seed: Int) -> Text {
  paragraphs([
    "SUFFICIENTLY BLESSED DOG, neighborhood {seed}",
    wrap(narrator.opening),
    drawing.legend,
    @view(shows_reach: false),
    "Type n, e, s or w to walk (or several, as in nnee), or help.\n"
      + "Or name a trip: go 7 3 (column, then row), visit and an initial, or deliver.",
  ])
}

pub fn Session.respond(edit self, line: Str) -> Text {
  // Nothing that the player types makes the hints forget a route, or change one.
  claim @guide.memory.keeps_routes_of(old @guide.memory)

  wishes = commands.parse(line) else return paragraphs([narrator.unknown_command])

  var reply = Reply {}
  for command in wishes {
    @obey(command, edit reply)
    if reply.is_cut_short { break }
  }

  var parts = List<Text>()
  if reply.shows_help { parts += [rules, drawing.legend, commands.summary] }
  if reply.shows_map { parts.push(@view(reply.shows_reach)) }
  if not reply.log.entries.is_empty() { parts.push(reply.log.entries.join("\n")) }
  if reply.shows_map and @game.now.scene.is_asleep {
    parts.push(report.closing_report(@game))
    if not @has_quit {
      parts.push("Type quit to leave it at that, or undo or restart to get up.")
    }
  }

  paragraphs(parts)
}

fn Session.obey(edit self, command: Command, edit reply: Reply) {
  // A reach changes nothing, logs nothing, and lets its line go on.
  claim if command is :reach {
    identical(self, old self) and reply == Reply { ..old reply, shows_map: true, shows_reach: true }
  }

  facing = @game.now.scene.facing
  match command {
    :walk(direction) => @play(:walk(direction), edit reply)
    :wriggle(direction) => @play(:wriggle(direction else facing.opposite()), edit reply)
    :nose(direction) => @nose(direction else facing, edit reply)
    :wait => @play(:wait, edit reply)
    :sleep => @play(:sleep, edit reply)
    :trip(goal) => @travel(goal, edit reply)
    :undo(count) => @undo(count, edit reply)
    :undo_trip => @undo_trip(edit reply)
    :restart => {
      @game.restart()
      reply.log.add(narrator.restarted)
      reply.shows_map = true
    }
    :hint => reply.log.add(narrator.advice(@guide.advise(@game)))
    :look => reply.shows_map = true
    :reach => {
      reply.shows_map = true
      reply.shows_reach = true
    }
    :help => reply.shows_help = true
    :quit => {
      @has_quit = true
      reply.stop(narrator.farewell)
    }
  }
}

fn Session.play(edit self, move: Move, edit reply: Reply) {
  before = @game.now.scene
  @game.play(move) catch refusal { return reply.stop(narrator.excuse(refusal)) }
  @narrate(before, move, @game.now.scene, edit reply)
}

fn Session.travel(edit self, goal: Goal, edit reply: Reply) {
  way = @game.travel(goal) catch obstacle { return reply.stop(narrator.trip_excuse(obstacle)) }
  if way.is_empty() { return reply.log.add(narrator.already_there) }

  reply.log.add(narrator.setting_out(way))
  snapshots = @game.past.last_items(way.size) + [@game.now]
  for i, move in way {
    @narrate(snapshots[i].scene, move, snapshots[i + 1].scene, edit reply)
  }
}

fn Session.narrate(self, before: Scene, move: Move, after: Scene, edit reply: Reply) {
  for entry in narrator.narrate(@game.place.streets, before, move, after) { reply.log.add(entry) }
  reply.shows_map = true
}

fn Session.nose(edit self, direction: Direction, edit reply: Reply) {
  scene = @game.now.scene
  if not scene.is_asleep and scene.heap_size(scene.dog.toward(direction)) == 0 {
    return reply.stop(narrator.nothing_to_nose(direction))
  }

  @play(:walk(direction), edit reply)
}

fn Session.undo(edit self, count: Int, edit reply: Reply) {
  var undone = 0
  while undone < count and @game.undo() { undone += 1 }
  if undone == 0 { return reply.stop(narrator.nothing_to_undo) }
  reply.tell_undone(undone)
}

fn Session.undo_trip(edit self, edit reply: Reply) {
  undone = @game.undo_trip() else return reply.stop(narrator.no_trip_to_undo)
  reply.tell_undone(undone)
}

fn Session.view(self, shows_reach: Bool) -> Text {
  streets = @game.place.streets
  scene = @game.now.scene
  marks = if shows_reach { reachable_squares(streets, scene) } else { Set() }
  map = drawing.numbered_map_lines(streets, scene, marks)
  (map + drawing.status_lines(streets, scene)).join("\n")
}

fn paragraphs(parts: [Text]) -> Text { parts.join("\n\n") + "\n" }

// Reads what the player types, and spells moves the same way.
import ./grid { Direction, Spot }
import ./neighbors { Person }
import ./scene { Move }
import ./trips { Goal }

// A wriggle with no direction goes backward, and a nose with none goes forward.
pub type Command =
  | walk(Direction)
  | wriggle(Direction?)
  | nose(Direction?)
  | wait
  | sleep
  | trip(Goal)
  | undo(count: Int)
  | undo_trip
  | restart
  | hint
  | look
  | reach
  | help
  | quit

pub const summary = """
  n e s w      Walk. Run steps together, as in nnee.
  go 7 3       Take a trip to column 7, row 3, unhonored. Or go bed.
  visit t      Take a trip to be honored by T, and by nobody else.
  deliver      Take a garland to the nearest shy dog, or say which: deliver 4 9
  reach        Mark with an o the squares that you could go to right now.
  wriggle [w]  Back out of one garland, straight back or the way you say (b).
  nose [e]     Push a garland along. Walking into it does the same.
  wait         Let them come to you (z).
  sleep        Lie down, once you're on the bed.
  undo [5]     Take back one move, or several (u). restart takes back all.
  undo trip    Take back your latest trip, and everything since.
  hint         Think of what to do next, or how far to undo. It can miss a way.
  Also look, help and quit. Join commands with commas: ee, wriggle, nose
  """

// Returns none unless the whole line makes sense, so that a typo never runs half of a plan.
pub fn parse(line: Str) -> List<Command>? {
  var commands = List<Command>()
  for phrase in line.lower_ascii().split(',') { commands += try parse_phrase(phrase) }
  commands
}

fn parse_phrase(phrase: Str) -> List<Command>? {
  command: Command = match phrase.words().list() {
    [] | ["look" | "l"] => :look
    ["reach"] => :reach
    ["wriggle" | "b"] => :wriggle(none)
    ["wriggle" | "b", way] => :wriggle(try parse_direction(way))
    ["nose"] => :nose(none)
    ["nose", way] => :nose(try parse_direction(way))
    ["wait" | "z"] => :wait
    ["sleep"] | ["lie", "down"] => :sleep
    ["go", "bed"] => :trip(:bed)
    ["go", column, row] => :trip(:square(try parse_spot(column, row)))
    ["visit", name] => :trip(:visit(try parse_person(name)))
    ["deliver"] => :trip(:delivery(none))
    ["deliver", column, row] => :trip(:delivery(try parse_spot(column, row)))
    ["undo" | "u"] => :undo(1)
    ["undo" | "u", "trip"] => :undo_trip
    ["undo" | "u", digits] => :undo(try parse_count(digits))
    ["restart"] => :restart
    ["hint"] => :hint
    ["help" | "?"] => :help
    ["quit" | "q"] => :quit
    [word] => return parse_steps(word)
    else => return none
  }

  [command]
}

fn parse_count(digits: Str) -> Int? {
  count = try digits.to_int()
  if count >= 1 { count } else { none }
}

fn parse_spot(column: Str, row: Str) -> Spot? {
  Spot { x: try parse_coordinate(column), y: try parse_coordinate(row) }
}

// A number that's too long for an Int is still a number, and names somewhere off the map.
fn parse_coordinate(word: Str) -> Int? {
  digits = word.strip_prefix("-") else word.trim_prefix("+")
  if digits.is_empty() or not digits.bytes.all(byte => byte.is_digit()) { return none }
  word.to_int() else Int.max_value()
}

fn parse_person(word: Str) -> Person? {
  Person.all.first_where(person => word == person.name or word == person.initial.lower_ascii())
}

fn parse_direction(word: Str) -> Direction? {
  Direction.all.first_where(direction => word == direction.name or word == direction.letter)
}

fn parse_steps(word: Str) -> List<Command>? {
  if parse_direction(word) is some(direction) { return [Command.walk(direction)] }
  var steps = List<Command>()
  for letter in word.chars { steps.push(:walk(try parse_direction("{letter}"))) }
  steps
}

// Writes moves as the player would type them.
pub fn spell(moves: [Move]) -> Text {
  var line = ""
  for i, move in moves {
    if i > 0 and not (move is :walk(_) and moves[i - 1] is :walk(_)) { line += ", " }
    match move {
      :walk(direction) => line += direction.letter
      :wriggle(direction) => line += "wriggle {direction.letter}"
      :wait => line += "wait"
      :sleep => line += "sleep"
    }
  }

  line
}

// Draws the map, with three characters to a square so that each opening can show its width.
import ./grid { Direction, Spot }
import ./scene { Scene }
import ./soundness { is_sound, neighbors_stand_in_courtyards }
import ./streets { Streets, Tile }

pub const legend = """
  @1  you, and your width         K2  a neighbor, with 2 garlands to give
  =1= a gate: width 1 only        )2( an alley: width 2 or less
  +3+ a front door: 3 or more     :0: a gap: only a garland fits
   d  a shy dog, (d) if honored    *  a garland, or *2 a heap    zZz bed
  *1= *2( *3+ garlands in an opening: the number is still the opening's width
  """

fn symbol(tile: Tile) -> Text {
  match tile {
    :wall => "███"
    :lane | :den => "   "
    :courtyard => " . "
    :bed => "zZz"
    :gate => "=1="
    :alley(widest) => "){widest}("
    :door(narrowest) => "+{narrowest}+"
    :gap => ":0:"
  }
}

// An opening has no room for a mark, since its width has to stay on show.
fn marked_symbol(tile: Tile) -> Text {
  match tile {
    :lane | :courtyard => " o "
    :bed => "zoz"
    :gate | :alley(_) | :door(_) | :wall | :gap | :den => symbol(tile)
  }
}

// Says whether a square ends in this number, and then this mark.
spec fn reads(square: [u8], number: Int, mark: u8) -> Bool {
  square.size > 0 and square[1..] == signed_decimal(number) + [mark]
}

// An opening's mark says how to read its number: + for at least, and the others for at most.
spec fn shows_width(square: [u8], tile: Tile) -> Bool {
  match tile {
    :gate => reads(square, 1, '=')
    :alley(widest) => reads(square, widest, '(')
    :door(narrowest) => reads(square, narrowest, '+')
    :gap => reads(square, 0, ':')
    :wall | :lane | :courtyard | :bed | :den => true
  }
}

fn square(streets: Streets, scene: Scene, spot: Spot, marks: Set<Spot> = Set()) -> Text {
  // The dog's width is on show, and nothing but the dog hides an opening's.
  claim if spot == scene.dog { result.bytes[1..] == ['@'] + signed_decimal(1 + scene.worn) }
  claim if spot != scene.dog and is_sound(streets, scene) {
    shows_width(result.bytes, streets.at(spot))
  } by {
    neighbors_stand_in_courtyards(streets, scene)
  }

  // Nothing hides a loose garland, and there's no star without one.
  claim if is_sound(streets, scene) { result.bytes.has('*') == scene.ground.has(spot) }

  // Nothing hides a shy dog, or whether it has its garland.
  claim if is_sound(streets, scene) {
    every shy in scene.shy_dogs {
      if shy.den == spot {
        result == if shy.has_garland { "(d)" } else { " d " }
      }
    }
  }

  // Only a marked square has an o. Each one does, unless its middle has something else to show.
  spec is_vacant = spot != scene.dog and every neighbor in scene.neighbors { neighbor.spot != spot }
  spec has_room = streets.at(spot) is :bed
    or (streets.at(spot) is :lane | :courtyard and not scene.ground.has(spot))
  claim if is_sound(streets, scene) {
    result.bytes.has('o') == (marks.has(spot) and is_vacant and has_room)
  }

  tile = streets.at(spot)
  heap = scene.heap_size(spot)
  underfoot = if heap > 0 { "*" } else { " " }
  if spot == scene.dog { return "{underfoot}@{scene.width()}" }

  if scene.neighbors.first_where(neighbor => neighbor.spot == spot) is some(who) {
    basket: Text = if who.basket > 0 { "{who.basket}" } else { " " }
    return "{underfoot}{who.person.initial}{basket}"
  }

  if scene.shy_dogs.first_where(shy => shy.den == spot) is some(resident) {
    return if resident.has_garland { "(d)" } else { " d " }
  }

  bare = if marks.has(spot) { marked_symbol(tile) } else { symbol(tile) }
  if heap == 0 { return bare }

  // A garland mustn't hide the bed, or an opening's width.
  if tile is not :lane and tile is not :courtyard { return "*{bare[1..]}" }
  if heap == 1 { " * " } else { " *{heap}" }
}

fn map_lines(streets: Streets, scene: Scene, marks: Set<Spot> = Set()) -> List<Text> {
  List.filled_by(streets.rows, y => {
    List.filled_by(streets.columns, x => square(streets, scene, Spot { x, y }, marks)).join("")
  })
}

// Adds the numbers by which a trip names a square. The outer wall has none.
pub fn numbered_map_lines(streets: Streets, scene: Scene, marks: Set<Spot> = Set()) -> List<Text> {
  var heading = "  "
  for x in 1..streets.columns - 1 { heading += "{x}".pad_start(3) }

  var lines: List<Text> = [heading]
  for y, row in map_lines(streets, scene, marks) {
    lines.push(if 0 < y < streets.rows - 1 { "{row} {y}" } else { row })
  }

  lines
}

fn describe_opening(tile: Tile) -> Text? {
  match tile {
    :gate => "a gate, for width 1"
    :alley(widest) => "an alley, for width {widest} or less"
    :door(narrowest) => "a front door, for width {narrowest} or more"
    :gap => "a gap, width 0, for a garland only"
    :wall | :lane | :courtyard | :bed | :den => none
  }
}

// Accounts for every garland, and spells out the openings beside the dog. That includes any that
// it's standing in, whose number it hides on the map.
pub fn status_lines(streets: Streets, scene: Scene) -> List<Text> {
  unspent = scene.neighbors.sum(neighbor => neighbor.basket)
  delivered = scene.shy_dogs.size - scene.shy_dogs_waiting()
  var lines: List<Text> = [
    "Width {scene.width()}, facing {scene.facing}. Garlands: {scene.worn} worn, {unspent} to come, "
      + "{scene.ground.size} loose, {delivered}/{scene.shy_dogs.size} on shy dogs.",
  ]

  if describe_opening(streets.at(scene.dog)) is some(opening) { lines.push("Here: {opening}.") }
  for direction in Direction.all {
    opening = describe_opening(streets.at(scene.dog.toward(direction))) else continue
    lines.push("To the {direction}: {opening}.")
  }

  lines
}

// Has every sentence of the log, which takes the dog as seriously as the dog does.
import ./commands { spell }
import ./grid { Direction }
import ./hints { Hint }
import ./logbook { Entry }
import ./neighbors { Person }
import ./scene { Move, Refusal, Scene, is_delivery }
import ./streets { Streets, Tile }
import ./trips { Obstacle }

pub const opening = "It is Kukur Tihar, when all Kathmandu honors its dogs, by which it presumably "
  + "means you. You had plans to sleep. But behind the gaps in these walls live shy dogs whom "
  + "everyone has missed, and you find you cannot settle until each has a garland."

table ceremony(person: Person) -> Str {
  :kamala   => "Aunt Kamala has never lost a dog yet."
  :sarita   => "Aunt Sarita arrives. You decide that you had summoned her."
  :maya     => "Aunt Maya calls you the best dog. You admire her research."
  :tara     => "Aunt Tara adds a red tika. You offer your good side."
  :ram      => "Uncle Ram bows. You let him know that he may rise."
  :bina     => "Little Bina has practiced all week. You are her masterpiece."
  :hajurama => "Hajurama has seen ninety Tihars, all leading up to you."
}

fn approach(person: Person) -> Text {
  match person.pace {
    :brisk => "{person.title} hurries over with marigolds. Word has got out."
    :stately => "{person.title} approaches slowly, as one does a monument."
    :seated => "{person.title} stays seated, marigolds ready. Overcome, no doubt."
  }
}

table delivery(still_waiting: Int) -> Str {
  0    => "The last shy dog puts it on, and sits up very straight. You have saved Tihar. Now, bed."
  1    => "Behind the wall, a tail begins to thump. You have always been good with the public."
  else => "A small paw draws it in. You wish to remain anonymous, and wait to be recognized."
}

// Tells what happened in one turn. An uneventful step gets no entries.
pub fn narrate(streets: Streets, before: Scene, move: Move, after: Scene) -> List<Entry> {
  deeds: List<Entry> = match move {
    :walk(_) => passing(streets.at(after.dog), after.width()) + nosing(before, after)
    :wriggle(_) => [:remark("You wriggle backward out of a garland. It is a kind of abdication.")]
    :wait => [:remark("You make yourself available.")]
    :sleep => [:remark("You turn around three times and lie down. The festival may now conclude.")]
  }

  deeds + attentions(streets, before, after)
}

fn passing(tile: Tile, width: Int) -> List<Entry> {
  match tile {
    :gate => [:remark("You slide under the gate, incognito.")]
    :alley(widest) if widest == width => [
      :remark("The alley is just able to contain your importance."),
    ]
    :alley(_) => [:remark("The alley has room to spare. It was expecting more of your retinue.")]
    :door(_) => [
      :remark("You are waved through the front door. They must have been waiting all year."),
    ]
    :bed => [:remark("A mat in the sun, clearly put here for you. You could sleep.")]
    :wall | :lane | :courtyard | :gap | :den => []
  }
}

fn nosing(before: Scene, after: Scene) -> List<Entry> {
  if is_delivery(before, after) {
    [:remark("You nose a garland through the gap. {delivery(after.shy_dogs_waiting())}")]
  } else if after.ground.has(after.dog) {
    [:remark("The marigolds will go no farther that way. You stand over them, as intended.")]
  } else if before.ground.has(after.dog) {
    [:remark("You nose the marigolds along. It is technically a procession.")]
  } else {
    []
  }
}

fn attentions(streets: Streets, before: Scene, after: Scene) -> List<Entry> {
  var entries = List<Entry>()
  var was_honored = before.neighbors.any(neighbor => neighbor.basket == 0)
  for i, neighbor in after.neighbors {
    earlier = before.neighbors[i]
    if neighbor.basket < earlier.basket {
      var honors = "You have been honored."
      for _ in neighbor.basket..earlier.basket {
        if was_honored { honors += " Again." }
        was_honored = true
      }

      entries.push(:remark(ceremony(neighbor.person)))
      entries.push(:honor(honors))
    } else if neighbor.is_after(streets, after.dog) and not earlier.is_after(streets, before.dog) {
      entries.push(:remark(approach(neighbor.person)))
    }
  }

  entries
}

pub fn setting_out(way: [Move]) -> Entry { :receipt("You set out in state:\n{spell(way)}") }

pub const already_there = Entry.remark("You are already there, and it is the better for it.")

pub fn undone(count: Int) -> Entry {
  :receipt("You have {count.with_noun("move", "moves")} struck from the record.")
}

pub const restarted = Entry.receipt("That was a rehearsal.")

pub fn advice(hint: Hint) -> Entry {
  :receipt(match hint {
    :go(moves) => "It comes to you, entirely unaided:\n{spell(moves)}"
    :undo(count) => "You see no way to bed, though the city may be hiding one. Try: undo {count}"
    :keep_sleeping => "You are asleep. It cannot be improved upon."
  })
}

// The rest are the reasons why a line stops short.
pub const unknown_command = "You do not know that trick, and it is beneath you. Try help."
pub const nothing_to_undo = "There is nothing to undo. Your record is spotless."
pub const no_trip_to_undo = "There is no trip on your record."
pub const farewell = "You withdraw from public life. Kathmandu will have to manage."

pub fn nothing_to_nose(direction: Direction) -> Text {
  "There is no garland to the {direction}. You meant to sniff there anyway."
}

pub fn excuse(refusal: Refusal) -> Text {
  match refusal {
    :no_room(:gate, width) => "The gate has room for width 1, and you are {width}. Such is fame."
    :no_room(:alley(widest), width) =>
      "The alley is {widest} wide, and you are {width}. It was built for lesser dogs."
    :no_room(:door(narrowest), width) =>
      "This door is for dogs of width {narrowest} or more. At {width}, you go unrecognized."
    :no_room_to_wriggle(:gate, width) =>
      "The gate has room for width 1. You are {width}, and a wriggle only makes you {width - 1}."
    :no_room_to_wriggle(:alley(widest), width) =>
      "The alley is {widest} wide. You are {width}, and a wriggle only makes you {width - 1}."
    :no_room_to_wriggle(:door(narrowest), width) =>
      "This door wants {narrowest} or more. You are {width}, and a wriggle makes you {width - 1}."
    :no_room(:gap, _) | :no_room_to_wriggle(:gap, _) =>
      "The gap is 0 wide: only a garland fits. Wriggle away from it, then nose one through."
    :no_room(_, _) | :no_room_to_wriggle(_, _) => "The wall has not been told who you are."
    :in_the_way(person) => "{person.title} is there. You graciously leave them the spot."
    :nothing_to_shed => "You have no garland on. The rest is all you."
    :not_a_bed => "Here? A dog of your standing requires the bed (zZz)."
    :shy_dogs_waiting => "You cannot settle while a shy dog has no garland. It all falls to you."
    :asleep => "You are asleep, and not receiving. You can undo, restart or quit."
  }
}

pub fn trip_excuse(obstacle: Obstacle) -> Text {
  match obstacle {
    :asleep => excuse(:asleep)
    :nowhere_to_stand => "No dog could stand there, not even you."
    :nobody_to_visit => "Nobody of that name has a garland for you. An oversight."
    :no_shy_dog => "No such shy dog is waiting for you."
    :no_garland => excuse(:nothing_to_shed)
    :neighbors => "A neighbor would honor you or be in your way. Such is fame."
    :no_way(width) => "There is no clear way at width {width}. You blame the city."
  }
}

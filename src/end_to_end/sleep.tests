// Games that are played to the end, and their closing reports.
import server/scenarios
import ./transcripts { log_of, output_of }

with scenarios

const errands_in_10 = "visit s, visit r, deliver 19 2, deliver, visit b, deliver"

test "two garlands on one square are both left out for the public" {
  moves = "sswwwwwwnnwwwwnnnnww, wriggle e, weessssssww, wriggle w, w, wriggle n, nnn, "
    + "wriggle w, esswwsseeeeeess, wriggle w, eww, sleep\n"
  report = """
    CLOSING REPORT
    Blessings received: 7
      1 from Uncle Ram, for right of way in traffic
      1 from Aunt Maya, for dropped momos
      2 from Aunt Sarita, for a glossy coat
      3 from Aunt Tara, for victory over monkeys
    Shy dogs honored: 3, all thanks to you
    Garlands slept on: 2
    Garlands left out for the public: 2
    Minutes on duty: 59 (the cat claims it can be done in 59)
    Minutes slept: 421
    Finding: sufficiently blessed.
    """
  shown = output_of("70", moves)
  expect shown.contains("Garlands: 2 worn, 0 to come, 2 loose, 3/3 on shy dogs.")
  expect shown.contains(report)
}

test "a walk round delivers a garland, and the game goes on to the cat's usual time" {
  moves = """
    wwsswwssssee, wriggle n, see, wriggle w
    wnneess
    eeee, wriggle n, nnnnnssssss, wriggle n, sssewnnnnwwwwnnwwwwnnwwnwes
    wriggle e, essssssss, sleep
    """
  shown = output_of("140", moves)
  expect shown.contains("Garlands: 1 worn, 4 to come, 0 loose, 2/3 on shy dogs.")
  expect shown.contains("Minutes on duty: 79 (the cat claims it can be done in 73)\n")
}

test "sleep needs every errand and the bed, and then a hint has nothing to add" {
  typed = "sleep\n{errands_in_10}, lie down\ngo bed, lie down\nhint\nn\nquit\n"
  expect log_of("10", typed) == """
    You cannot settle while a shy dog has no garland. It all falls to you.
    {log_of("10", errands_in_10)}
    Here? A dog of your standing requires the bed (zZz).
    You set out in state:
    eeessesssseenn
    The alley is just able to contain your importance.
    Hajurama stays seated, marigolds ready. Overcome, no doubt.
    You are waved through the front door. They must have been waiting all year.
    A mat in the sun, clearly put here for you. You could sleep.
    You turn around three times and lie down. The festival may now conclude.
    You are asleep. It cannot be improved upon.
    You are asleep, and not receiving. You can undo, restart or quit.
    You withdraw from public life. Kathmandu will have to manage.
    """
}

test "a dog that dawdles all day still sleeps for forty minutes" {
  shown = output_of("10", "{"z, ".repeat(400)}{errands_in_10}, go bed, sleep\n")
  expect shown.count("You make yourself available.") == 1
  expect shown.ends_with("""
    Minutes on duty: 513 (the cat claims it can be done in 97)
    Minutes slept: 40
    Finding: sufficiently blessed.

    Type quit to leave it at that, or undo or restart to get up.\n\n
    """)
}

test "a garland on the bed hides neither the bed nor its mark, and is left out for the public" {
  typed = """
    visit s, visit t, visit h, deliver, deliver, visit k, deliver, go bed, b w
    reach
    go bed, sleep, quit
    """
  shown = output_of("2", typed)
  expect shown.lines().filter(line => line.ends_with("█ 5"))[1..] == [
    "███               ███   ███ .  .  .  .  .  @4*Zz███         ███ 5",
    "███ o  o  o  o  o ███ o ███ o  o  o  o  o  @4*oz███ o  o  o ███ 5",
    "███               ███   ███ .  .  .  .  . +3+*@4███         ███ 5",
  ]
  expect shown.ends_with("""
    Garlands slept on: 3
    Garlands left out for the public: 1
    Minutes on duty: 105 (the cat claims it can be done in 96)
    Minutes slept: 375
    Finding: sufficiently blessed.\n\n
    """)
}

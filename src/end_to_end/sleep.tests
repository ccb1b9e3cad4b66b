// Games that are played to the end, and their closing reports.
import server/scenarios
import ./transcripts { output_of }

with scenarios

test "two garlands on one square are both left out for the public" {
  moves = "sswwwwwwnnwwwwnnnnww, wriggle e, weessssssww, wriggle w, w, wriggle n, nnn, "
    + "wriggle w, esswwsseeeeeess, wriggle w, eww, sleep\n"
  report = """
    CLOSING REPORT
    Blessings received: 7
      1 from Uncle Ram, for right of way in traffic
      1 from Aunt Maya, for dropped momos
      2 from Aunt Sarita, for a glossy coat
      3 from Aunt Tara, for victory over monkeys
    Shy dogs honored: 3, all thanks to you
    Garlands slept on: 2
    Garlands left out for the public: 2
    Minutes on duty: 59 (the cat claims it can be done in 59)
    Minutes slept: 421
    Finding: sufficiently blessed.
    """
  shown = output_of("70", moves)
  expect shown.contains("Garlands: 2 worn, 0 to come, 2 loose, 3/3 on shy dogs.")
  expect shown.contains(report)
}

test "a walk round delivers a garland, and the game goes on to the cat's usual time" {
  moves = """
    wwsswwssssee, wriggle n, see, wriggle w
    wnneess
    eeee, wriggle n, nnnnnssssss, wriggle n, sssewnnnnwwwwnnwwwwnnwwnwes
    wriggle e, essssssss, sleep
    """
  shown = output_of("140", moves)
  expect shown.contains("Garlands: 1 worn, 4 to come, 0 loose, 2/3 on shy dogs.")
  expect shown.contains("Minutes on duty: 79 (the cat claims it can be done in 73)\n")
}

// Single moves in real neighborhoods, and the ways to type them.
import server/scenarios
import ./transcripts { log_of, output_of }

with scenarios

// Players pass seeds on, so a change to what a seed generates shouldn't go unnoticed.
test "a walk in neighborhood 4 prints this map and log" {
  shown = """
        1  2  3  4  5  6  7  8  9 10 11 12 13 14 15 16 17 18 19
    ███████████████████████████████████████████████████████████████
    ███ .  .  .  .  .       ███ .  .  .  .  . ███ d ███         ███ 1
    ███ .  .  K1 .  . █████████ .  .  .  R  @4███:0:███   ███   ███ 2
    ███ .  .  .  .  .       ███ .  .  .  .  . ███               ███ 3
    ███   █████████   ███   █████████+3+███   ███)3(███   ███   ███ 4
    ███ .  .  .  .  . ███   )4(         ███               ███   ███ 5
    ███ .  .  B2 .  . ███████████████   █████████   ███   ███   ███ 6
    ███ .  .  .  .  . ███zZz+3+   ███   ███               ███   ███ 7
    ███████████████   █████████   █████████   ███   ███   █████████ 8
    ███   ███ d :0:   +5+ .  .  .  .  . ███   ███   ███   =1=   ███ 9
    ███   █████████   ███ .  .  T1 .  . █████████   ███████████████ 10
    ███                   .  .  .  .  . ███         )3(   :0: d ███ 11
    ███████████████████████████████████████████████████████████████
    Width 4, facing north. Garlands: 3 worn, 4 to come, 0 loose, 0/3 on shy dogs.

    You slide under the gate, incognito.
    Uncle Ram approaches slowly, as one does a monument.
    Uncle Ram bows. You let him know that he may rise.
    You have been honored. Again. Again.
    """
  greeting = output_of("4")
  expect output_of("4", "wwnnnnwwwwnnn\n") == "{greeting}{shown}\n\n"
}

test "the word new is a walk like any other, and can be undone" {
  replies = ["The wall has not been told who you are.", "You have 1 move struck from the record."]
  expect log_of("4", "visit r\nnew\nundo\n") == "{log_of("4", "visit r")}\n{replies.join("\n")}"
  expect output_of("4", "visit r\nnew\n") == output_of("4", "visit r\nn, e, w\n")
}

test "a door that refuses a wriggle says what it wants" {
  shown = output_of("4", "wwnnnnwwwwnnn, wriggle s, ww\nwriggle s\n")
  expect shown.contains("\nTo the south: a front door, for width 3 or more.\n")
  expect shown.ends_with("\n\nThis door wants 3 or more. You are 3, and a wriggle makes you 2.\n\n")
}

test "a gate shows its width with a garland in it, and once that's undone" {
  nosed = output_of("189", "ssww, wriggle s, n\n")
  expect nosed.contains("\n███*1=███=1=█") and nosed.contains("To the north: a gate, for width 1.")

  both = output_of("189", "ssww, wriggle s, n\nundo\n")
  undone = both.strip_prefix(nosed) else panic("the same moves print the same")
  expect undone.contains("\n███=1=███=1=█") and undone.contains("\n███ *  . ")
}

test "a heap is nosed along whole, and stood over once it can go no farther" {
  heaped = "visit r, go 12 1, wriggle w, wriggle w, nose\n"
  typed = "{heaped}nose east\nnose\nnose s, w\n"
  expect log_of("4", typed) == """
    {log_of("4", heaped)}
    You nose the marigolds along. It is technically a procession.
    The marigolds will go no farther that way. You stand over them, as intended.
    There is no garland to the south. You meant to sniff there anyway.
    """
  expect output_of("4", typed).lines().filter(line => line.ends_with("█ 1")) == [
    "███ .  .  .  .  .       ███ .  .  .  .  . ███ d ███         ███ 1",
    "███ .  .  .  .  .       ███ .  .  @2 *2 . ███ d ███         ███ 1",
    "███ .  .  .  .  .       ███ .  .  .  @2 *2███ d ███         ███ 1",
    "███ .  .  .  .  .       ███ .  .  .  . *@2███ d ███         ███ 1",
  ]
}

test "short commands and capitals do what the long ones do, and nothing is read after a quit" {
  typed = "WEST, z, l\n\nu\nu 5\nu, w\nq, w\nlook\n"
  expect output_of("4", typed) == output_of("4", "w, wait\nlook\nundo\nundo\nundo\nquit\n")
  expect log_of("4", typed) == """
    You slide under the gate, incognito.
    You make yourself available.
    You have 1 move struck from the record.
    You have 1 move struck from the record.
    There is nothing to undo. Your record is spotless.
    You withdraw from public life. Kathmandu will have to manage.
    """
}

test "a gap, a neighbor and a gate each refuse a step" {
  expect log_of("-1", "go 3 3, e\nvisit t, s\ngo 1 7, s\n") == """
    You set out in state:
    wwss
    You slide under the gate, incognito.
    The gap is 0 wide: only a garland fits. Wriggle away from it, then nose one
    through.
    You set out in state:
    sse
    The alley has room to spare. It was expecting more of your retinue.
    Aunt Tara hurries over with marigolds. Word has got out.
    Aunt Tara adds a red tika. You offer your good side.
    You have been honored.
    Aunt Tara is there. You graciously leave them the spot.
    You set out in state:
    wwwss
    The gate has room for width 1, and you are 2. Such is fame.
    """
}

// The maps that `reach` marks in real neighborhoods.
import server/scenarios
import ./transcripts { log_of, output_of }

with scenarios

test "reach marks one map, and an undo then takes back the move before it" {
  marked = """
        1  2  3  4  5  6  7  8  9 10 11 12 13 14 15 16 17 18 19
    ███████████████████████████████████████████████████████████████
    ███ o  o  o  o  o  o  o ███ o  o  o  o  o  o  o  o  o ███ d ███ 1
    ███ o ███████████████ o ███ o ███████████████ o █████████:0:███ 2
    ███ o =1=   ███ d ███ o  o  o  o  o ███ o  o  @2 o  o ███ o ███ 3
    ███████████████:0:█████████+3+█████████ o  o  S  o  o ███ o ███ 4
    ███ .  .  .  .  . )3( .  .  .  .  o  o  o  o  o  o  o  o  o ███ 5
    ███ .  .  B3 .  . ███ .  .  R1 .  . █████████=1=███████████████ 6
    ███ .  .  .  .  .     .  .  .  .  . ███               ███ d ███ 7
    ███   ███████████████   ███   █████████████████████)2(███:0:███ 8
    ███             .  .  .  .  . ███zZz███   ███   )2(         ███ 9
    ███   █████████ .  .  H2 .  . ███+3+███   ███   █████████   ███ 10
    ███         ███ .  .  .  .  .                         ███   ███ 11
    ███████████████████████████████████████████████████████████████
    Width 2, facing south. Garlands: 1 worn, 6 to come, 0 loose, 0/3 on shy dogs.
    """
  visited = output_of("10", "visit s\n")
  later = output_of("10", "visit s\nlook\nundo\n").trim_prefix(visited)
  expect output_of("10", "visit s\nreach\nlook\nundo\n") == "{visited}{marked}\n\n{later}"
}

test "the map after a marked one is plain" {
  marked = """
        1  2  3  4  5  6  7  8  9 10 11 12 13 14 15 16 17 18 19
    ███████████████████████████████████████████████████████████████
    ███   )2(   ███   ███         ███ .  .  .  .  . ███ o  o  o ███ 1
    ███   ███   ███   ███   █████████ .  .  S1 .  . █████████ o ███ 2
    ███   ███       .  .  .  .  .     .  .  .  .  o  o  o =1= o ███ 3
    ███   █████████ .  .  T2 .  . ███   ███+3+███ o ███ o ███ o ███ 4
    ███   ███       .  .  .  .  . ███   ███zZz███ o  o  o  o  o ███ 5
    ███   ███   ███   ███)3(█████████████████████████████████ o ███ 6
    ███   ███   ███         :0: d ███ o  o  o  o  o  o  o  o  o ███ 7
    ███   █████████=1=█████████████████████ o  o  H  @2 o █████████ 8
    ███   )2( .  .  .  .  .       :0: d ███ o  o  o  o  o  o  o ███ 9
    ███:0:███ .  .  M3 .  . ███   ███████████████ o █████████=1=███ 10
    ███ d ███ .  .  .  .  .                   ███ o  o  o ███   ███ 11
    ███████████████████████████████████████████████████████████████
    Width 2, facing west. Garlands: 1 worn, 6 to come, 0 loose, 0/3 on shy dogs.
    """
  greeting = output_of("13")
  visited = output_of("13", "visit h\n")
  later = output_of("13", "visit h\nwait\n").trim_prefix(visited)
  expect output_of("13", "visit h, reach\nwait\n")
    == "{greeting}{marked}\n\n{log_of("13", "visit h")}\n\n{later}"
}

test "reach marks the same map before or after a visit, and before a refusal" {
  marked = """
        1  2  3  4  5  6  7  8  9 10 11 12 13 14 15 16 17 18 19
    ███████████████████████████████████████████████████████████████
    ███ o  o  o  o  o  o  o ███               ███         ███   ███ 1
    ███ @2 T  .  o  o ███ o ███████████████   ███   █████████   ███ 2
    ███ o  o  o  o  o  o  o  .  .  .  .       ███               ███ 3
    ███ o ███████████████ .  .  K3 .  . █████████   ███   ███:0:███ 4
    ███ o =1=   ███       .  .  .  .  .             )2(   ███ d ███ 5
    ███ o ███████████████+3+███████████████   █████████   █████████ 6
    ███ o  o  .  .  . ███zZz███ d ███         ███               ███ 7
    ███ o  .  H2 .  . █████████:0:███=1=███████████████   █████████ 8
    ███ o  o  .  .  . =1=   ███   +3+       .  .  .  .  .       ███ 9
    ███ o ███=1=█████████   ███   █████████ .  .  M1 .  . ███   ███ 10
    ███ o  o  o :0: d ███         ███       .  .  .  .  . ███   ███ 11
    ███████████████████████████████████████████████████████████████
    Width 2, facing north. Garlands: 1 worn, 6 to come, 0 loose, 0/3 on shy dogs.
    """
  greeting = output_of("0")
  visited = "{greeting}{marked}\n\n{log_of("0", "visit t")}\n\n"
  expect output_of("0", "visit t, reach\n") == visited
  expect output_of("0", "reach, visit t\nreach, go bed\n")
    == "{visited}{marked}\n\nThere is no clear way at width 2. You blame the city.\n\n"
}

test "reach takes nothing after it, and a refused trip cancels it" {
  helped = output_of("4", "help\n")
  expect output_of("4", "help\nreach 3\ngo bed, reach\n")
    == "{helped}You do not know that trick, and it is beneath you. Try help.\n\n"
      + "There is no clear way at width 1. You blame the city.\n\n"
}

test "once the dog is asleep, reach prints the plain map and the report" {
  day = "visit s, visit r, deliver 19 2, deliver, visit b, deliver, go bed, sleep"
  shown = output_of("10", "{day}\nreach\n")
  expect shown == output_of("10", "{day}\nlook\n")
  expect shown.count("CLOSING REPORT") == 2
}

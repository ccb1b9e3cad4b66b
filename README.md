# Sufficiently Blessed Dog

This is a puzzle for the terminal. It is Kukur Tihar, the day when Kathmandu honors its dogs, and you are a street dog with plans to sleep. First you have to take a garland to each of three shy dogs. Your neighbors have the garlands, but each one that they hang on you makes you wider. Front doors want a wide dog and gates a bare one, so you have to get caught by the right neighbors in the right order.

## Running it
Build the game, and then start it with a neighborhood's number, or with none for a random one. A number gives the same neighborhood every time.

    stet build
    tmp/main 10

## A whole game
Start neighborhood 10 as above, and type this to be honored by Aunt Sarita, who is the `S` on the map:

    visit s

The game answers with the map and a log. You are the `@2`.

```
    1  2  3  4  5  6  7  8  9 10 11 12 13 14 15 16 17 18 19
███████████████████████████████████████████████████████████████
███                     ███                           ███ d ███ 1
███   ███████████████   ███   ███████████████   █████████:0:███ 2
███   =1=   ███ d ███               ███ .  .  @2 .  . ███   ███ 3
███████████████:0:█████████+3+█████████ .  .  S  .  . ███   ███ 4
███ .  .  .  .  . )3( .  .  .  .  .     .  .  .  .  .       ███ 5
███ .  .  B3 .  . ███ .  .  R1 .  . █████████=1=███████████████ 6
███ .  .  .  .  .     .  .  .  .  . ███               ███ d ███ 7
███   ███████████████   ███   █████████████████████)2(███:0:███ 8
███             .  .  .  .  . ███zZz███   ███   )2(         ███ 9
███   █████████ .  .  H2 .  . ███+3+███   ███   █████████   ███ 10
███         ███ .  .  .  .  .                         ███   ███ 11
███████████████████████████████████████████████████████████████
Width 2, facing south. Garlands: 1 worn, 6 to come, 0 loose, 0/3 on shy dogs.

You set out in state:
wwnneeeeeesseenneeeeeess
You slide under the gate, incognito.
Aunt Sarita arrives. You decide that you had summoned her.
You have been honored.
```

The next line collects garlands from Ram and Bina, and takes one to each shy dog. The last puts you to bed.

    visit r, deliver, deliver, visit b, deliver
    go bed, sleep

After the map and the log, the game ends with its report.

```
CLOSING REPORT
Blessings received: 5
  1 from Aunt Sarita, for a glossy coat
  1 from Uncle Ram, for right of way in traffic
  3 from Little Bina, for being the best dog ever
Shy dogs honored: 3, all thanks to you
Garlands slept on: 2
Garlands left out for the public: 0
Minutes on duty: 113 (the cat claims it can be done in 97)
Minutes slept: 367
Finding: sufficiently blessed.

Type quit to leave it at that, or undo or restart to get up.
```

## How to play
### The map
Every map has columns 1 to 19, which are numbered above it, and rows 1 to 11, which are numbered on its right.

| Symbol | Meaning |
|-|-|
| `@2` | You, and your width: 1, plus 1 for each garland |
| `B3` | A neighbor with 3 garlands to give, in a dotted courtyard |
| `=1=` `)2(` `+3+` | A gate for width 1, an alley for 2 or less, a front door for 3 or more |
| `:0:` `d` `(d)` | A gap that only a garland fits, and its shy dog, before and after |
| `*` `*2` `zZz` | A garland on the ground, a heap of two, and the bed |
| `*1=` `*2(` `*3+` | One or more garlands in a gate, an alley or a door. The number is still its width |
| `o` `zoz` `*oz` | After `reach`, a square that you could go to, the bed, or the bed with a garland on it |

Neighbors never leave their courtyards. One who ends a turn beside you there, and not diagonally, hangs a whole basket of garlands on you.

### Commands
| Type | To |
|-|-|
| `n` `e` `s` `w`, or `nnee` | Walk |
| `wriggle`, or `wriggle w` | Back out of one garland, straight back or the way you say. You have to fit there at your new width |
| `nose`, or `nose e` | Push a garland along. Walking into it does the same |
| `wait`, `sleep` | Let a neighbor reach you, or lie down on the bed |
| `go 7 3`, `go bed` | Take a trip to column 7, row 3, or to the bed |
| `visit sarita`, or `visit s` | Take a trip to be honored by that neighbor |
| `deliver`, or `deliver 19 2` | Take a trip with a garland to the nearest shy dog, or to the one whose gap or den that is |
| `reach` | Mark the squares that a `go` would take you to right now |
| `undo`, `undo 5` | Take moves back |
| `undo trip` | Take back your latest trip, and everything since |
| `restart` | Begin the same neighborhood afresh |
| `hint` | See what to do next, or how far to undo |
| `look`, `help`, `quit` | See the map, read the rules, or leave |

Commas join commands, so `wriggle w, nose` delivers a garland through a gap just east of you. Any word made only of n, e, s and w is a walk, even `new`, and `undo` takes its steps back. For a new neighborhood, quit and run the game again.

### Trips
A trip saves you typing each step. It plays the fewest moves that get you no other honor and move no other garland, or says why there are none. To see where a `go` can take you, put `reach` anywhere on a line, and the map at that line's end is marked. Openings, neighbors and loose garlands are drawn as usual, even where you could go.

### Hints
A hint gives you the moves as far as your next honor, your next delivery or the bed. If it sees no way to bed, it says how far to undo. But it can miss a way, even after nothing but trips. In neighborhood 59, `visit r, visit h, hint` says:

    You see no way to bed, though the city may be hiding one. Try: undo 1

Yet after `visit s, visit t` from there, the hints lead to bed.

A hint comes within five seconds, even after 1,500 moves of wandering and nosing garlands about. In some 400 such games, the slowest took 2.7 seconds, and none used more than 180 MB.

## What's proved
The compiler proves these rules for every game. The proofs don't rule out a crash, or a search that never ends.

- **Garlands.** Their number never changes, and no move takes one from a shy dog. A loose one is never in a wall, a gap or a den.
- **Moves.** A step or a wriggle is allowed just when you're awake, you fit and nobody is in the way, and a wriggle needs a garland. You fall asleep just when you ask to, on the bed, once every shy dog has a garland. You always fit where you stand, and nobody shares a square.
- **Neighbors.** They keep to their courtyards, take at most one step a turn, and honor you just as described above.
- **Undo.** Undoing a move, a restart or a trip gives back exactly the game that you had. A refused move or trip changes nothing.
- **The map's squares.** Yours shows your width, and every other opening shows its own. A square has a `*` just when a loose garland is there, and a den shows whether its shy dog has one.
- **Trips.** A trip arrives, does what playing its moves one by one would, and gets you no honor and moves no garland that you didn't ask for. Of the moves that trips may make, it takes the fewest, and its search only gives up if they offer no way.
- **Reach.** It finds exactly the squares that a `go` would take you to, and changes nothing in your game.
- **Hints.** Once a hint has given you moves in a position, it gives the same moves there again. Advice to undo only comes when its search finds no way to bed, and never sends you back past a place where it finds one or remembers one.

Two more rules are checked each time that a neighborhood is made, and it's proved that none skips the check. It can be finished, and everyone starts where they belong.

## What's only tested
- **Commands and printing.** This covers reading your line and carrying out its commands in turn, the log, the status lines and the closing report, and putting the squares together into a numbered map with the right marks and counts.
- **Making neighborhoods.** Tests check that a number does give a neighborhood, with obstacles in the way, and always with the same map and cat's time.
- **The details of a turn.** These are where a shed or nosed garland ends up, that each neighbor gets a turn, which way they step, and who is slow.
- **Which moves trips may make.** Tests check that no harmless step or wait is left out, and nor is a delivery's wriggle. They also cover the refusals that need no search, such as for a wall, and which reason a refusal gives.
- **That hints get you to bed.** This includes how well they search, that they undo far enough and come in time, that they remember every position along a route, and what counts as the same position.

To check all of this, run `stet prove --thorough` and then `stet test --thorough --scripts`. Without `--thorough`, the scripts get a slower build, which can miss the five seconds for a hint.

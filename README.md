# Sufficiently Blessed Dog

A puzzle for the terminal. It is Kukur Tihar, and you are a street dog with plans to sleep. Every garland makes you wider, front doors want a wide dog, and gates a bare one. Get caught by the right neighbors in the right order, nose a garland through to each of three shy dogs, and go to bed.

    stet build
    tmp/main      # a random neighborhood
    tmp/main 4    # neighborhood 4, which is the same every time

In neighborhood 4, typing `wwnnnnwwwwnnn` prints:

```
    1  2  3  4  5  6  7  8  9 10 11 12 13 14 15 16 17 18 19
███████████████████████████████████████████████████████████████
███ .  .  .  .  .       ███ .  .  .  .  . ███ d ███         ███ 1
███ .  .  K1 .  . █████████ .  .  .  R  @4███:0:███   ███   ███ 2
███ .  .  .  .  .       ███ .  .  .  .  . ███               ███ 3
███   █████████   ███   █████████+3+███   ███)3(███   ███   ███ 4
███ .  .  .  .  . ███   )4(         ███               ███   ███ 5
███ .  .  B2 .  . ███████████████   █████████   ███   ███   ███ 6
███ .  .  .  .  . ███zZz+3+   ███   ███               ███   ███ 7
███████████████   █████████   █████████   ███   ███   █████████ 8
███   ███ d :0:   +5+ .  .  .  .  . ███   ███   ███   =1=   ███ 9
███   █████████   ███ .  .  T1 .  . █████████   ███████████████ 10
███                   .  .  .  .  . ███         )3(   :0: d ███ 11
███████████████████████████████████████████████████████████████
Width 4, facing north. Garlands: 3 worn, 4 to come, 0 loose, 0/3 on shy dogs.

You slide under the gate, incognito.
Uncle Ram approaches slowly, as one does a monument.
Uncle Ram bows. You let him know that he may rise.
You have been honored. Again. Again.
```

| On the map | |
|-|-|
| `@4` | You, and your width: 1, plus 1 for each garland |
| `K2` | A neighbor with 2 garlands to give, in a dotted courtyard |
| `=1=` `)2(` `+3+` | A gate for width 1, an alley for 2 or less, a front door for 3 or more |
| `:0:` `d` `(d)` | A gap that only a garland fits, and its shy dog, before and after |
| `*` `*2` `zZz` | A garland on the ground, a heap of two, and the bed |
| `*1=` `*2(` `*3+` | One or more garlands in a gate, an alley or a door. The number is still its width |
| `o` `zoz` | After `reach`, a square or the bed that you could go to |

| Type | To |
|-|-|
| `n` `e` `s` `w`, or `nnee` | Walk |
| `go 7 3`, `go bed` | Take a trip to column 7, row 3, or to the bed |
| `visit tara`, or `visit t` | Take a trip to be honored by that neighbor |
| `deliver`, or `deliver 4 9` | Take a garland to the nearest shy dog, or to the one whose gap or den that is |
| `reach` | Mark the squares that a `go` would take you to right now |
| `wriggle`, or `wriggle w` | Back out of one garland, straight back or the way you say |
| `nose`, or `nose e` | Push a garland along. Walking into it does the same |
| `wait`, `sleep` | Let a neighbor reach you, or lie down on the bed |
| `undo`, `undo 5`, `restart` | Take moves back |
| `undo trip` | Take back your latest trip, and everything since |
| `hint` | See what to do next, or how far to undo. It can miss a way |
| `look`, `help`, `quit` | See the map, read the rules, or leave |

Commas join commands. To deliver a garland through a gap just east of you, type `wriggle w, nose`.

Any word made only of n, e, s and w is a walk, so `new` steps north, east and west, and doesn't start a game. `undo` takes such steps back. For a new neighborhood, type `quit` and run the game again, with no number or another one. `restart` begins the same neighborhood afresh.

A trip finds the fewest moves that get you no other honor and move no other garland, and then plays them. If there are none, it says why and takes no time. The walk above is `visit r`.

A hint that sees no way to bed says how far to undo, but the game may still be winnable. That can happen after nothing but trips. In neighborhood 59, `visit r, visit h, hint` says:

    You see no way to bed, though the city may be hiding one. Try: undo 1

Yet after `visit s, visit t` from there, the hints lead to bed.

A hint comes within five seconds, even after 1,500 moves. In some 400 games that got stuck early and then wandered and nosed garlands about, the slowest took 2.7 seconds, and none used more than 180 MB.

A `reach` anywhere on a line marks the map at that line's end. Openings, garlands and neighbors are drawn as usual, even where you could go, and a bed with a garland on it is marked as `*oz`.

## What's proved
These are proofs of the game's rules. Reading your line, carrying out its commands in turn (such as the five undos of `undo 5`) and printing the reply are only tested.

At every point in a game, however you move, undo and restart, given a start that passed the check below:
- The total number of garlands is the same, and each loose one is on the map, and not in a wall, a gap or a den.
- You fit where you stand. Each neighbor is inside their own courtyard, and no two people or dogs share a square.

Of each move:
- A step is allowed just when you're awake, the square admits your width and nobody is on it, and it takes you to that square. So is a wriggle, if you have a garland on, at your new width.
- Your width is 1 plus your garlands. Gates admit only a bare dog, alleys and doors go by their numbers, open ground admits any dog, and walls, gaps and dens admit none.
- You fall asleep just when you ask to, on the bed, and every shy dog has a garland. No move takes a shy dog's garland away.
- An undo after a move or a restart gives back exactly the game that you had, and a refused move changes nothing.
- When there's no room for you, the refusal has your true width.

Of a neighbor's turn:
- They hand over the whole basket just when they end it beside you, not diagonally, with you in their courtyard.
- They take at most one step. A slow one rests on every other turn of a chase, and is rested once you leave.

Of each square of the map:
- Yours shows your width. Every other gate, alley, door and gap shows the number that decides who fits.
- It has a `*` just when a loose garland is there, and a den shows whether its shy dog has one.

Of a hint:
- It only advises an undo when its search finds no way to bed, and never sends you back past a place where a fresh search finds one. Sharing work between those searches doesn't change what they find.
- Before it gives up, it tries walking round to garlands that lie in front of gaps, nosing them in, and going on by a fresh route or a remembered one. Which walks it tries, and how well it searches, are only tested. It can miss a way, even when no garland is loose.
- It never advises an undo while you're on a route that it remembers, and never sends you back past a position on one.
- Once it has given you moves in a position, it gives the same moves there again. Nothing that you type makes it forget a route, or change one. That it also remembers each later position along a route is only tested. So is what counts as the same position, as when two garlands were shed in the other order.

Of a trip:
- It arrives, or it changes nothing. Each of its moves has the same effect, and takes the same minute, as if you'd typed it.
- At no turn does anyone honor you, apart from a neighbor that you're visiting. `go` and `visit` shed and move no garland.
- `deliver` gives one garland to one waiting shy dog that you asked for. It uses a garland that lies in front of the gap, or one of yours if none does. No other is shed or moved.
- Using the moves that a trip may make, its search finds the shortest way, breaks ties in a fixed order, and only gives up if there's no way. That those moves include every harmless step and wait, and a delivery's wriggle, is only tested. So are the refusals that need no search, such as for a wall or an empty basket.
- `undo trip` gives back exactly the game that you had before your latest trip, even after more moves, restarts and undos, so long as you haven't already undone all of that trip.

Of `reach`:
- It finds exactly the squares that a `go` would take you to. A `go` to any other square is refused.
- Given those squares, the map puts an `o` on each one that's an empty lane or courtyard, or the bed with nobody on it, and nowhere else. That it's given the right squares at the end of a line is only tested.
- The command itself changes nothing in your game, logs nothing, and is never refused.

The proofs don't rule out a crash, or a search that never ends.

## What's checked as the game runs
Each neighborhood is checked as it's made, and it's proved that none skips these checks:
- It can be finished. A whole route is played through the real rules.
- Everyone starts in place: you fit, each neighbor is in an open courtyard that overlaps no other, and each shy dog has its own den.

## What's only tested
- That a seed does produce a neighborhood, which passes those checks and has obstacles that block the easy way.
- That every neighbor gets a turn, which way they step, and who is slow. Where a shed or nosed garland ends up.
- Putting the squares together into a map, the numbers on heaps and baskets, and the status lines, which give the width of an opening that you're standing in.
- That a hint's moves lead to bed, that its undo goes back far enough, and that it comes within five seconds, even after 1,500 moves of wandering and nosing.
- That what the legend, the status and a refusal say of an opening is the rule that's applied.
- Which reason a refused trip gives. Refusals, and a trip's moves, are compared with a slow model in real neighborhoods.
- That a trip prints what typing its moves would, and the map's column and row numbers.
- That a printed map's marks agree with `go`, which a script tries on every square in a dozen neighborhoods, and that the next line's map is plain.
- The commands, the log and the closing report. A script plays some forty neighborhoods to the end through the built program, and checks that each keeps its map and the cat's time.

# Sufficiently Blessed Dog

A puzzle for the terminal. It is Kukur Tihar, and you are a street dog with plans to sleep. Every garland makes you wider, front doors want a wide dog, and gates a bare one. Get caught by the right neighbors in the right order, nose a garland through to each of three shy dogs, and go to bed.

    stet build
    tmp/main      # a random neighborhood
    tmp/main 4    # neighborhood 4, which is the same every time

In neighborhood 4, typing `wwnnnnwwwwnnn` prints:

```
███████████████████████████████████████████████████████████████
███ .  .  .  .  .       ███ .  .  .  .  . ███ d ███         ███
███ .  .  K1 .  . █████████ .  .  .  R  @4███:0:███   ███   ███
███ .  .  .  .  .       ███ .  .  .  .  . ███               ███
███   █████████   ███   █████████+3+███   ███)3(███   ███   ███
███ .  .  .  .  . ███   )4(         ███               ███   ███
███ .  .  B2 .  . ███████████████   █████████   ███   ███   ███
███ .  .  .  .  . ███zZz+3+   ███   ███               ███   ███
███████████████   █████████   █████████   ███   ███   █████████
███   ███ d :0:   +5+ .  .  .  .  . ███   ███   ███   =1=   ███
███   █████████   ███ .  .  T1 .  . █████████   ███████████████
███                   .  .  .  .  . ███         )3(   :0: d ███
███████████████████████████████████████████████████████████████
Width 4, facing north. Garlands: 3 worn, 4 to come, 0 loose, 0/3 on shy dogs.

You slide under the gate, incognito.
Uncle Ram approaches slowly, as one does a monument.
Uncle Ram bows. You let him know that he may rise.
You have been honored. Again. Again.
```

| On the map | |
|-|-|
| `@4` | You, and your width: 1, plus 1 for each garland |
| `K2` | A neighbor with 2 garlands to give, in a dotted courtyard |
| `=1=` `)2(` `+3+` | A gate for width 1, an alley for 2 or less, a front door for 3 or more |
| `:0:` `d` `(d)` | A gap that only a garland fits, and its shy dog, before and after |
| `*` `*2` `zZz` | A garland on the ground, a heap of two, and the bed |

| Type | To |
|-|-|
| `n` `e` `s` `w`, or `nnee` | Walk |
| `wriggle`, or `wriggle w` | Back out of one garland, straight back or the way you say |
| `nose`, or `nose e` | Push a garland along. Walking into it does the same |
| `wait`, `sleep` | Let a neighbor reach you, or lie down on the bed |
| `undo`, `undo 5`, `restart` | Take moves back |
| `hint` | See what to do next, or how far to undo |
| `look`, `help`, `quit` | See the map, read the rules, or leave |

Commas join commands. To deliver a garland through a gap just east of you, type `wriggle w, nose`.

## What's proved
- No move, undo or restart changes the total number of garlands.
- An undo after a move or a restart gives back exactly the game that you had, and a refused move changes nothing.
- You can't fall asleep until every shy dog has a garland, and then on the bed you can. No move takes a shy dog's garland away.
- Gates admit only a bare dog, alleys and doors go by their numbers, and gaps admit no dog.
- If you fit where you stand and share your square with nobody, that's still so after any move. That you start out so is only tested.

## What's checked or tested
- That a neighborhood can be finished is checked each time one is made, by playing a whole route through the real rules. It's proved that none skips this check. That every seed does produce a neighborhood is only tested.
- The map and its widths, the commands, the neighbors' movements, where a nosed garland goes, the log, the hints and the closing report are only tested. A script plays some forty neighborhoods to the end through the built program.

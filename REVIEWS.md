# Reviews

## 2027-01-06, at 2620832 (after `reach`)
No bug found.

### Tried
- 120,000 random lines in 600 neighborhoods, against a separately written model. They mixed moves, trips, `reach`, undos, restarts and sleep. Every map, mark and garland count agreed, as did each trip's moves or reason for refusal, and the closing report's totals.
- 5,000 more neighborhoods, played to bed by their hints. The slowest took 0.6 s to make, and 23 had fewer than five obstacles, which NOTES.md allows.
- Hints after 1,500 moves, in 404 games that left a garland at a gap and then wandered, some pushing other garlands about. The slowest took 4 s.
- Capitals, tabs, CR LF, stray commas, bytes that aren't text, huge and signed numbers, bad seeds, a last line cut short, and the game piped into itself. Half a million moves, undos or `reach` commands on a line took under a second.

### For the owner to decide
README.md or NOTES.md allows each of these, but they could mislead a player.
1. **A hint can see no way to bed in a game that can still be won, even with no garland dropped.** In neighborhood 59, `visit r, visit h, hint` says "You see no way to bed from here", and advises `undo 1`. Yet after `visit s, visit t` from there, the hints lead to bed. In 793 short random games that ended with advice to undo, at least 45 could still be won, and 4 of those had no loose garland. Help says that a hint can miss a way, but the hint itself doesn't. Is that warning enough?
2. **An opening or a loose garland looks the same after `reach`, whether or not you could go to it.** In neighborhood 4, `visit r, wriggle s, reach` leaves the garland at column 13, row 2 unmarked, yet `go 13 2` gets there. This is the open question in NOTES.md.
3. **A word spelled with only n, e, s and w is walked.** In neighborhood 4, `visit r` and then `new` takes a step north and meets a wall. A player who wanted a new game isn't told that the command is unknown. `undo` takes the step back.

### What's called proved
A scratch copy with all of these slips still proved its 100 claims. None is in the program, and the tests weren't run on the copy. README.md now gives each limit with the rules that it affects.
- A line with `reach` on it restarts the game, and drops its later commands.
- `undo` takes back one move too many.
- `restart` makes the hints forget the routes that they advised.
- A hint's undo passes over a place from which only a remembered route is known.
- A hint's walk round to a garland never steps north.
- `go bed` is always refused, without a search.

## 2027-01-07, at ee5c36a (a second look, mostly at hints, the log and the terminal)
One small bug found.

### Bug
1. **A hint doesn't always give a remembered route again.** In neighborhood 31269, type these three lines:

       go 3 7, e, hint
       restart, go 2 7, e, wait, hint
       restart, go 3 7, e, hint

   The first hint is `wnnnne`. The third is asked in exactly the same position, so it should be `wnnnne` too: NOTES.md says that a hint "remembers every route that it has advised, and gives it again to a dog that's back on it". The program says `eennwwwnne`, which ends at the same honor, and gets to bed in 74 moves instead of 70.

   The harm is slight. The second hint's route, `eeennwwwnne`, passes through that position too, and both lead to bed. It happened to 2 of 34,769 hints that were asked again, in 1,500 neighborhoods.

### Tried
- All 100,000 neighborhoods that a random start can give. Each was made in under 0.7 s, and no two are alike. Each has four neighbors with seven garlands, three dens behind gaps, the dog behind a gate and the bed behind a door for width 3. 608 have fewer than five obstacles, which NOTES.md allows, and two of those (73231 and 91012) have only one.
- Leaving a hint's route partway, 12,000 times in 1,500 neighborhoods. The hints always led on to bed. Of the 1,342 that advised an undo, each went back far enough, and none of the shorter undos that were tried would have done.
- Every order of `visit` and `deliver`, in 1,500 neighborhoods. No hint advised an undo in any of the 106,514 positions from which those trips and `go bed` could win.
- The log of 58,000 single moves, against the map and status before and after: honors and their "Again"s, deliveries, nosing, openings, and the widths in refusals. All agreed.
- Hints after up to about 1,500 moves of trips and pushing, in 2,000 games, some chosen to be slow. See below.
- A real terminal, with Ctrl-C, Ctrl-D and an arrow key. Also a byte order mark, a NUL, a closed input, a folder as input, a full disk as output, and four million moves on a line, which took under 2 s and 2 GB.

### For the owner to decide
The three questions of the last review are still open. There's one more.
1. **Is ten seconds "a few"?** NOTES.md promises a hint within a few seconds, even after 1,500 moves. In neighborhood 701, `visit t, go 19 3, wriggle n, go 11 7, wriggle n` leaves the hints with no way to bed. That game went on to 1,470 moves, mostly by `go` to random squares, while nosing the second garland up and down column 11 and on to column 18, row 1. A hint then took 8 to 10 s, the worst found. With no nosing it took 1.5 s. Of 1,500 random games of this kind, three took over 5 s.

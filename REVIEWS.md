# Reviews

## 2027-01-06, at 2620832 (after `reach`)
No bug found.

### Tried
- 120,000 random lines in 600 neighborhoods, against a separately written model. They mixed moves, trips, `reach`, undos, restarts and sleep. Every map, mark and garland count agreed, as did each trip's moves or reason for refusal, and the closing report's totals.
- 5,000 more neighborhoods, played to bed by their hints. The slowest took 0.6 s to make, and 23 had fewer than five obstacles, which NOTES.md allows.
- Hints after 1,500 moves, in 404 games that left a garland at a gap and then wandered, some pushing other garlands about. The slowest took 4 s.
- Capitals, tabs, CR LF, stray commas, bytes that aren't text, huge and signed numbers, bad seeds, a last line cut short, and the game piped into itself. Half a million moves, undos or `reach` commands on a line took under a second.

### For the owner to decide
README.md or NOTES.md allows each of these, but they could mislead a player.
1. **A hint can see no way to bed in a game that can still be won, even with no garland dropped.** In neighborhood 59, `visit r, visit h, hint` says "You see no way to bed from here", and advises `undo 1`. Yet after `visit s, visit t` from there, the hints lead to bed. In 793 short random games that ended with advice to undo, at least 45 could still be won, and 4 of those had no loose garland. Help says that a hint can miss a way, but the hint itself doesn't. Is that warning enough?
2. **An opening or a loose garland looks the same after `reach`, whether or not you could go to it.** In neighborhood 4, `visit r, wriggle s, reach` leaves the garland at column 13, row 2 unmarked, yet `go 13 2` gets there. This is the open question in NOTES.md.
3. **A word spelled with only n, e, s and w is walked.** In neighborhood 4, `visit r` and then `new` takes a step north and meets a wall. A player who wanted a new game isn't told that the command is unknown. `undo` takes the step back.

### What's called proved
A scratch copy with all of these slips still proved its 100 claims. None is in the program, and the tests weren't run on the copy. README.md now gives each limit with the rules that it affects.
- A line with `reach` on it restarts the game, and drops its later commands.
- `undo` takes back one move too many.
- `restart` makes the hints forget the routes that they advised.
- A hint's undo passes over a place from which only a remembered route is known.
- A hint's walk round to a garland never steps north.
- `go bed` is always refused, without a search.

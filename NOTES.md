# Notes

## Open questions
None.

## Rules that must always hold
1. Every neighborhood that I'm given can be finished from its start. I may get stuck later, which is what undo is for.
2. Garlands never vanish, and none appears from nowhere. A loose one is always somewhere that I can see it.
3. I can undo any move, and get back exactly what I had.
4. I can always see my width and each opening's. Those numbers decide where I fit, and the game explains them truly.
5. I only sleep on the bed, I can't settle until every shy dog has a garland, and no shy dog ever loses one.
6. Nobody gets hurt: nobody is stepped on, and I'm never wedged in a place that's too narrow for me.
7. Every neighborhood keeps its map and the cat's time, and every move does what it did.
8. If I follow the hints I get to bed, and a hint's own moves never leave me told to undo.
9. A trip does just what typing its moves would do. It arrives, or it changes nothing.
10. A trip never gets me an honor, or sheds or moves a garland, that I didn't ask for.
11. `undo trip` gives back exactly what I had before the trip.
12. A `go` to a square that has just been marked is never refused.
13. `reach` changes nothing in my game.
14. Once a hint has given me moves in a position, every later hint there gives the same moves, whatever came between.
15. A hint never sends me back past a position on a route that it remembers.

## Other rules
- A neighborhood has four neighbors with seven garlands among them. The dog starts behind a gate, and the bed is behind a door for width 3.
- Up to five more gates, alleys and doors are added, each across the route that worked before it. No least number is promised, though fewer than one neighborhood in a hundred gets fewer than five.
- A neighbor never leaves their own courtyard. One with garlands goes after the dog while it's there, and otherwise walks back to its middle.
- Kamala, Tara and Bina step every turn, and Sarita, Maya and Ram every other turn while they're after the dog, starting afresh each time that it comes back. Hajurama stays seated.
- A neighbor who ends a turn beside the dog, and not diagonally, gives it the whole basket.
- Gates, alleys and doors have the same rule in both directions. A wriggle is judged at the dog's new width, and if an opening refuses it, the log gives both widths.
- A shed garland stays off.
- Garlands are nosed in a straight line, a whole heap at once. They pass gates and alleys, but not front doors. The dog steps over those that can go no farther.
- A shy dog takes one garland, and never a second.
- A refused move takes no time, and cancels the rest of its line. A line with an unknown command does nothing.
- The log says each thing once for a line of moves, apart from honors, hints, undos, restarts and the start of a trip.
- Undo and a hint's advice count single moves, and not lines or trips. A restart counts as one, and sleep can be undone too, so the game waits for `quit` or the end of its input.
- Every map has columns 1 to 19 numbered above it, and rows 1 to 11 on its right. The outer wall has no numbers.
- `go` ends on its square, or on the bed, awake. `visit` ends as that neighbor honors the dog, and `deliver` as that shy dog gets a garland. Plain `deliver` takes the shortest trip to any waiting shy dog.
- If a garland lies in front of the gap, even under the dog, `deliver` walks round and noses it in, and sheds none. Otherwise it walks to that square, wriggles straight away from the gap, and at once noses the garland in.
- Apart from those endings, a trip has only steps and waits, moves no garland and gets no honor, even on its last turn. It may step over a garland that can go no farther.
- A trip has the fewest moves possible. In a tie, the first move that differs decides: n, e, s, w, wait, and then wriggle n, e, s, w.
- A trip logs its moves on one line, as a hint spells them. A `go` to the dog's own square takes no time, draws no map, is logged once for a line, isn't a trip on the record, and lets the line go on.
- A refused trip takes no time, and cancels the rest of its line. The first reason that applies is logged: asleep; a square where no dog could stand; nobody of that name with a garland; no such shy dog waiting; no garland on, or in front of a gap that it could choose; a way only if the neighbors were gone, apart from one being visited; no clear way at this width.
- Any whole numbers name a square, however far off the map. A name that's none of the seven neighbors' is an unknown command.
- `undo trip` goes back to just before the latest trip that still has a move on the record, taking back later moves and restarts too. With no such trip it's refused.
- `reach` prints what `look` does, with an `o` in the middle of each empty lane or courtyard square that a `go` would take the dog to, and of the bed. The dog, the neighbors, openings and loose garlands are drawn as usual, a bed with a garland on it is `*oz`, and nothing is marked while it's asleep. It logs nothing, isn't a move to undo, and takes nothing after it.
- A line draws one map at most, at its end. If a `reach` anywhere on the line was carried out, that map is marked for the game as it then stands, even if a later command was refused. The next line's map is plain again.
- Each garland received is one blessing. Minutes slept are 480, less one for each turn, but at least 40. Undone turns don't count.
- A hint sees a way if the dog can walk round to a garland in front of a waiting shy dog's gap, nose it in, and get a hint from there. On the walk it may wait, be honored and step over garlands, but it sheds none and pushes none along. A more roundabout way may be missed, such as pushing a garland away from its gap and back.
- A hint remembers every route that it has advised, and gives it again to a dog that's back on it. Where two pass through one position, the one remembered first is kept there, even if the dog came along the other. The cat's route is remembered from the start.
- To a hint, a position is where everyone and every garland is, which way the dog faces, and whether a slow neighbor who is after it will step next. The order in which garlands were shed doesn't count.
- A hint comes within five seconds, even after 1,500 moves of wandering and nosing garlands about.
- A hint that sees no way to bed advises the fewest undos after which it sees one, and admits that the city may be hiding a way.
- The report counts only worn garlands as slept on. A loose one on the bed is left out for the public.
- The cat's time in the report comes from a quick search, so it can sometimes be beaten.
- Games aren't saved. The map needs a UTF-8 terminal.

# Notes

## Open questions
None.

## Rules that must always hold
1. Every neighborhood that I'm given can be finished from its start. I may get stuck later, which is what undo is for.
2. A number always gives the same map and the same cat's time.
3. Garlands never vanish, and none appears from nowhere. A loose one is always somewhere that I can see it.
4. I can undo any move, or a whole trip with `undo trip`, and get back exactly what I had before it.
5. I can always see my width and each opening's. Those numbers decide where I fit, and the game explains them truly.
6. I only sleep on the bed, I can't settle until every shy dog has a garland, and no shy dog ever loses one.
7. Nobody gets hurt: nobody is stepped on, and I'm never wedged in a place that's too narrow for me.
8. A trip does just what typing its moves would do. It arrives or it changes nothing, and it never gets me an honor, or sheds or moves a garland, that I didn't ask for.
9. `reach` changes nothing in my game, and a `go` to a square that it has just marked is never refused.
10. If I follow the hints I get to bed, and a hint's own moves never leave me told to undo.
11. Hints remember the cat's route and every route that they advise, and never send me back past a position on one. Each such position keeps the first route that was remembered there, even where another crosses it, so a hint that has given me moves in a position always gives the same moves there.

## Other rules
### Neighborhoods
- A neighborhood has four neighbors with seven garlands among them. The dog starts behind a gate, and the bed is behind a door for width 3.
- Up to five more gates, alleys and doors are added, each across the route that worked before it. No least number is promised, though fewer than one neighborhood in a hundred gets fewer than five.
- A neighbor with garlands goes after the dog while it's in their courtyard, and otherwise walks back to its middle.
- Kamala, Tara and Bina step every turn, and Sarita, Maya and Ram every other turn while they're after the dog, starting afresh each time that it comes back. Hajurama stays seated.

### Moves
- Gates, alleys and doors have the same rule in both directions. If one refuses a wriggle, the log gives the dog's width before and after it.
- A shed garland stays off, and a shy dog never takes a second one.
- Garlands are nosed in a straight line, a whole heap at once. They pass gates and alleys, but not front doors. The dog steps over those that can go no farther.
- Undo and a hint's advice count single moves, and not lines or trips. A restart counts as one, and sleep can be undone too, so the game waits for `quit` or the end of its input.
- `undo trip` goes back to just before the latest trip that still has a move on the record. With no such trip it's refused.

### Lines and the log
- Whatever is refused takes no time, and cancels the rest of its line. A line with an unknown command does nothing.
- The log says each thing once for a line, apart from honors, hints, undos, restarts and the start of a trip.
- A line draws one map at most, at its end.

### Trips
- `go` ends on its square, or on the bed, awake. `visit` ends as that neighbor honors the dog, and `deliver` as that shy dog gets a garland. The nearest shy dog is the waiting one with the shortest trip.
- If a garland lies in front of the gap, even under the dog, `deliver` walks round and noses it in, and sheds none. Otherwise it walks to that square, wriggles straight away from the gap, and at once noses the garland in.
- Apart from those endings, a trip has only steps and waits, and gets no honor even on its last turn. It may step over a garland that can go no farther.
- Where the shortest trips tie, the first move that differs decides: n, e, s, w, wait, and then wriggle n, e, s, w.
- A trip logs its moves on one line, as a hint spells them. A `go` to the dog's own square takes no time, draws no map, isn't a trip on the record, and lets the line go on.
- A refused trip gives the first reason that applies: asleep; a square where no dog could stand; nobody of that name with a garland; no such shy dog waiting; no garland on, or in front of a gap that it could choose; a way only if the neighbors were gone, apart from one being visited; no clear way at this width.
- Any whole numbers name a square, however far off the map. A name that's none of the seven neighbors' is an unknown command.
- `reach` takes nothing after it, logs nothing, and marks nothing while the dog is asleep. Once it's carried out, its line's map is marked even if a later command is refused.

### Hints
- A hint sees a way if the dog can walk round to a garland in front of a waiting shy dog's gap, nose it in, and get a hint from there. On the walk it may wait, be honored and step over garlands, but it sheds none and pushes none along. A more roundabout way may be missed, such as pushing a garland away from its gap and back.
- Advice to undo gives the fewest undos after which a hint sees a way.
- A position is where everyone and every garland is, which way the dog faces, and whether a slow neighbor who is after it will step next. The clock doesn't count, and nor does the order in which garlands were shed.

### The closing report
- Each garland received is one blessing. Minutes slept are 480, less one for each turn, but at least 40. Undone turns don't count.
- Only worn garlands count as slept on. A loose one on the bed is left out for the public.
- The cat's time comes from a quick search, so it can sometimes be beaten.

### The terminal
- Games aren't saved. The map needs a UTF-8 terminal.

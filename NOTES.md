# Notes

## Open questions
- Does "walk round and nose it in" include pushing that same garland away from its gap and back? It's taken that this is one of the more roundabout ways that a hint may miss.

## Rules that must always hold
1. Every neighborhood that I'm given can be finished from its start. I may get stuck later, which is what undo is for.
2. Garlands never vanish, and none appears from nowhere. A loose one is always somewhere that I can see it.
3. I can undo any move, and get back exactly what I had.
4. I can always see my width and each opening's. Those numbers decide where I fit, and the game explains them truly.
5. I only sleep on the bed, I can't settle until every shy dog has a garland, and no shy dog ever loses one.
6. Nobody gets hurt: nobody is stepped on, and I'm never wedged in a place that's too narrow for me.
7. Every neighborhood keeps its map and the cat's time, and every move does what it did.
8. If I follow the hints I get to bed, and a hint's own moves never leave me told to undo.

## Other rules
- A neighborhood has four neighbors with seven garlands among them. The dog starts behind a gate, and the bed is behind a door for width 3.
- Up to five more gates, alleys and doors are added, each across the route that worked before it. No least number is promised, though fewer than one neighborhood in a hundred gets fewer than five.
- A neighbor never leaves their own courtyard. One with garlands goes after the dog while it's there, and otherwise walks back to its middle.
- Kamala, Tara and Bina step every turn, and Sarita, Maya and Ram every other turn while they're after the dog, starting afresh each time that it comes back. Hajurama stays seated.
- A neighbor who ends a turn beside the dog, and not diagonally, gives it the whole basket.
- Gates, alleys and doors have the same rule in both directions. A wriggle is judged at the dog's new width, and if an opening refuses it, the log gives both widths.
- A shed garland stays off.
- Garlands are nosed in a straight line, a whole heap at once. They pass gates and alleys, but not front doors. The dog steps over those that can go no farther.
- A shy dog takes one garland, and never a second.
- A refused move takes no time, and cancels the rest of its line. A line with an unknown command does nothing.
- The log says each thing once for a line of moves, apart from honors, hints, undos and restarts.
- Undo counts single moves, and not lines. A restart counts as one, and sleep can be undone too, so the game waits for `quit` or the end of its input.
- Each garland received is one blessing. Minutes slept are 480, less one for each turn, but at least 40. Undone turns don't count.
- A hint sees a way if the dog can walk round to a garland in front of a waiting shy dog's gap, nose it in, and get a hint from there. On the walk it may wait, be honored and step over garlands, but it sheds none and pushes none along. A more roundabout way may be missed.
- A hint remembers every route that it has advised, and gives it again to a dog that's back on it.
- A hint comes within a few seconds, even after 1,500 moves of wandering.
- A hint that sees no way to bed advises the fewest undos after which it sees one.
- The report counts only worn garlands as slept on. A loose one on the bed is left out for the public.
- The cat's time in the report comes from a quick search, so it can sometimes be beaten.
- Games aren't saved. The map needs a UTF-8 terminal.

# Notes

## Open questions
- Does "every neighborhood can be finished" mean from any position? It's taken to mean from the start. A player can waste a garland and be stuck, which is what undo is for.
- Can the dog put a dropped garland back on? It's taken that it can't. Otherwise it wouldn't matter which aunt catches you, or when.

## Rules that must always hold
1. Every neighborhood that I'm given can be finished.
2. Garlands never vanish, and none appears from nowhere. A loose one is always somewhere that I can see it.
3. I can undo any move, and get back exactly what I had.
4. I can always see my width and each gap's, and those numbers decide where I fit.
5. I only sleep on the bed, I can't settle until every shy dog has a garland, and no shy dog ever loses one.
6. Nobody gets hurt: nobody is stepped on, and I'm never wedged in a place that's too narrow for me.

## Other rules
- A neighborhood has four neighbors with seven garlands among them. The dog starts behind a gate, and the bed is behind a door for width 3.
- Up to five more gates, alleys and doors are added, each across the route that worked before it. About one neighborhood in 130 gets fewer than five.
- A neighbor never leaves their own courtyard. One with garlands goes after the dog while it's there, and otherwise walks back to its middle.
- Kamala, Tara and Bina step every turn, and Sarita, Maya and Ram every other turn while they're after the dog, starting afresh each time that it comes back. Hajurama stays seated.
- A neighbor who ends a turn beside the dog, and not diagonally, gives it the whole basket.
- Gates, alleys and doors have the same rule in both directions. A wriggle is judged at the dog's new width.
- Garlands are nosed in a straight line, a whole heap at once. They pass gates and alleys, but not front doors. The dog steps over those that can go no farther.
- A shy dog takes one garland, and never a second.
- A refused move takes no time, and cancels the rest of its line. A line with an unknown command does nothing.
- Undo counts single moves, and not lines. A restart counts as one, and sleep can be undone too, so the game waits for `quit` or the end of its input.
- Each garland received is one blessing. Minutes slept are 480, less one for each turn, but at least 40. Undone turns don't count.
- The search behind hints skips some possibilities. So a hint may advise an undo that a clever player could do without, and the cat's time in the report can sometimes be beaten.
- Games aren't saved. The map needs a UTF-8 terminal.

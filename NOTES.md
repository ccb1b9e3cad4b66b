# Notes

## Open questions
- Does "every neighborhood can be finished" mean from any position? It's taken to mean from the start. A player can waste a garland and be stuck, which is what undo is for.
- Can the dog put a dropped garland back on? It's taken that it can't. Otherwise it wouldn't matter which aunt catches you, or when.

## Rules that must always hold
1. Every neighborhood that I'm given can be finished.
2. Garlands never vanish, and none appears from nowhere.
3. I can undo any move, and get back exactly what I had.
4. I can always see my width and each gap's, and those numbers decide where I fit.
5. I can't settle until every shy dog has a garland, and no shy dog ever loses one.
6. Nobody gets hurt: nobody is stepped on, and I'm never wedged in a place that's too narrow for me.

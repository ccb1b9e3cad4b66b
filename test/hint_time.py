#!/usr/bin/env python3
"""Times the built program's hints, in long games that have been stuck from early on."""
import random
import resource

from player import HINT_SECONDS, MAP_ROW, SETTING_OUT, Game

NO_WAY = "You see no way to bed, though the city may be hiding one."

# This makes 1,496 moves in neighborhood 701, and noses a garland up and down column 11.
WANDERING = (
    "visit t, go 19 3, wriggle n, go 11 7, wriggle n, go 13 4, go 13 7, go 11 1, go 15 5, "
    "go 17 7, go 12 2, go 17 7, go 11 6, s, go 9 11, go 19 9, go 11 9, n, n, go 6 3, go 6 11, "
    "go 9 9, go 11 7, n, n, go 7 5, go 13 9, go 11 5, n, go 11 10, go 9 6, go 11 4, n, go 14 2, "
    "go 19 7, go 9 6, go 19 9, go 15 5, go 13 9, go 10 9, go 11 1, s, go 11 4, n, go 15 2, "
    "go 9 3, go 11 1, s, go 13 5, go 11 4, n, go 9 9, go 11 2, go 6 3, go 7 3, go 15 7, go 15 1, "
    "go 11 3, go 19 1, go 11 1, s, s, go 13 3, go 11 3, s, go 12 3, go 19 1, go 14 7, go 11 4, "
    "s, s, go 15 3, go 16 7, go 13 4, go 14 5, go 19 2, go 13 5, go 11 6, s, go 19 7, go 11 9, "
    "n, go 9 10, go 11 6, s, go 15 9, go 8 7, go 11 4, go 5 10, go 15 9, go 13 4, go 11 9, n, "
    "go 7 11, go 9 2, go 13 3, go 19 7, go 11 6, s, go 19 2, go 11 9, n, go 11 7, go 5 1, "
    "go 18 1, go 9 3, go 11 6, s, s, go 14 2, go 9 11, go 7 11, go 11 11, go 9 11, go 8 1, "
    "go 18 7, go 11 10, n, n, go 15 1, go 9 2, go 11 2, go 13 1, go 11 3, go 11 6, go 19 9, "
    "go 19 2, go 11 6, s, go 11 6, go 11 9, n, go 11 6, s, go 19 2, go 9 8, go 5 1, go 11 9, n, "
    "go 9 2, go 17 7, go 11 6, s, go 16 5, go 8 7, go 12 9, go 9 7, go 15 1, go 11 7, s, s, "
    "go 5 9, go 6 5, go 9 6, go 14 3, go 12 3, go 10 7, go 17 5, go 9 7, go 16 7, go 11 11, n, "
    "go 10 9, e, go 6 1, go 18 7, go 7 3, go 11 8, go 9 1, go 15 5, go 9 5"
)

# Each of these leaves the hints with no way to bed. They were among the slowest to search, of some
# thousands. The counts are the ones that a plain find_route from every scene gives.
SLIPS = [
    (320, "visit t, wriggle n, go 7 11, wriggle e, wriggle e", 1507),
    (575, "visit k, go 9 9, wriggle s, go 8 5, wriggle e, go 11 8, wriggle s", 1534),
    (793, "visit k, wriggle n, wriggle w, go 9 3", 1527),
    (924, "visit h, go 8 5, wriggle w, go 1 6", 1510),
    (1097, "visit s, go 17 8, wriggle n, go 7 11, wriggle n, go 7 3, wriggle s", 1533),
    (1464, "visit m, go 12 11, wriggle n, go 9 9, go 15 4", 1525),
]
STEPS = {"n": (0, -1), "e": (1, 0), "s": (0, 1), "w": (-1, 0)}


def nosings(view):
    """Lists the ways to push a loose garland along, but not up against a wall."""
    rows = MAP_ROW.findall(view)
    squares = {(x, y): row[3 * x : 3 * x + 3] for y, row in enumerate(rows) for x in range(21)}
    return [
        f"go {x - dx} {y - dy}, {step}"
        for (x, y), symbol in squares.items()
        for step, (dx, dy) in STEPS.items()
        if "*" in symbol and all(squares[x + k * dx, y + k * dy] != "███" for k in (-1, 1, 2))
    ]


def wander(seed, opening):
    """Returns a line that goes on for some 1,500 moves, to random squares and nosing garlands."""
    rng = random.Random(seed)
    with Game(seed) as game:
        game.say(opening)
        typed, moves = [opening], 0
        while moves < 1500:
            choices = nosings(game.say("look")) if rng.random() < 0.3 else []
            line = rng.choice(choices or [f"go {rng.randint(1, 19)} {rng.randint(1, 11)}"])
            for phrase in line.split(", "):
                reply = game.say(phrase)
                if not MAP_ROW.search(reply):
                    break
                if phrase in STEPS and game.say("reach").count(" o ") < 30:
                    game.say("undo")  # The garland would have shut the dog in.
                    break
                typed.append(phrase)
                way = reply.partition(SETTING_OUT)[2].partition("\n")[0] or phrase
                moves += sum(1 if part == "wait" else len(part) for part in way.split(", "))
    return ", ".join(typed)


def check_hint_time(seed, line, count):
    """Plays a line and asks for a hint. Counts CPU time, since the machine may be busy."""
    before = resource.getrusage(resource.RUSAGE_CHILDREN)
    with Game(seed) as game:
        game.say(line)
        shown = game.say("hint")
    after = resource.getrusage(resource.RUSAGE_CHILDREN)
    seconds = after.ru_utime + after.ru_stime - before.ru_utime - before.ru_stime
    assert shown.endswith(f"\n{NO_WAY} Try: undo {count}\n\n"), (seed, shown[-80:])
    assert seconds <= HINT_SECONDS, f"a hint took {seconds:.1f} s in neighborhood {seed}"


if __name__ == "__main__":
    check_hint_time(701, WANDERING, 1464)
    for seed, slip, count in SLIPS:
        check_hint_time(seed, wander(seed, slip), count)

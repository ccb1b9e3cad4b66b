#!/usr/bin/env python3
"""Checks that `reach` marks just the squares that a `go` gets to, and the next map is plain."""
import random

from player import MAP_ROW, SETTING_OUT, Game

MARKED = {"   ": " o ", " . ": " o ", "zZz": "zoz", "*Zz": "*oz"}


def check_marks(seed):
    """Plays at random, and checks each marked map by trying a go to every square of it.

    Returns the plain symbols of the squares that the dog got to."""
    rng = random.Random(seed)
    reached = set()
    with Game(seed) as game:
        for _ in range(8):
            visits = [f"visit {initial}" for initial in rng.sample("ksmtrbh", 3)]
            others = rng.choices(["go bed", "deliver", "wriggle", *"nesw"], k=3)
            game.say("\n".join(visits + others))
            plain, marked = game.say("look"), game.say("reach")
            assert game.say("look") == plain, seed
            expected = list(plain)
            for y, row in enumerate(MAP_ROW.finditer(plain)):
                for x, at in enumerate(range(row.start(), row.end(), 3)):
                    if SETTING_OUT in game.say(f"go {x} {y}"):
                        game.say("undo trip")
                        symbol = plain[at : at + 3]
                        expected[at : at + 3] = MARKED.get(symbol, symbol)
                        reached.add(symbol)
            assert marked == "".join(expected), (seed, marked)
    return reached


if __name__ == "__main__":
    reached = set().union(*map(check_marks, range(12)))

    # The games got to enough kinds of square for the check to mean something.
    assert reached >= {"   ", " . ", "zZz", "=1=", ")2(", "+3+", " * "}, reached

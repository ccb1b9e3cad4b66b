#!/usr/bin/env python3
"""Checks that the game takes huge lines and long histories, and that hints still lead to bed."""
import random

from player import Game, follow_hints_to_bed


def finish_after(seed, typed):
    with Game(seed) as game:
        game.say(typed)
        follow_hints_to_bed(game)


def check_huge_line_of_waits():
    finish_after(1, "wait, " * 100_000 + "undo 99000, help")


def check_huge_line_of_trips():
    finish_after(4, "go 13 5, go 19 1, " * 5_000 + "undo trip, " * 9_000 + "look")


def check_huge_line_of_reaches():
    finish_after(4, "go 13 5, reach, go 19 1, reach, " * 5_000 + "reach, " * 100_000)


def check_pacing_when_stuck():
    """The dog gets stuck, and paces for a long time. A hint has to look back over all of it."""
    stuck = "nnnnnneeeeeesssswwsseeeeeeeenn, b e, b s, weswewnsewns, b w"
    finish_after(1019, f"{stuck}, {'we' * 50_000}")


def check_wandering_from_a_gap():
    """The dog leaves a garland in front of a gap, and wanders. About half its moves are refused."""
    slip = "eesseess, wriggle w, e, wriggle w, nneeenn, wriggle s"
    for trial in range(3):
        moves = random.Random(trial).choices([*"nesw" * 10, "wriggle"], k=3000)
        finish_after(34, "\n".join([slip, *moves]))


if __name__ == "__main__":
    check_huge_line_of_waits()
    check_huge_line_of_trips()
    check_huge_line_of_reaches()
    check_pacing_when_stuck()
    check_wandering_from_a_gap()

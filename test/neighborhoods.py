#!/usr/bin/env python3
"""Checks that neighborhoods have their obstacles, can be finished by hints, and never change."""
import hashlib
import re

from player import MAP_ROW, Game, follow_hints_to_bed

SEEDS = [*range(40), -1, -(2**63), 2**63 - 1]
OPENING = re.compile(r"=1=|\)\d\(|\+\d\+")


def first_map(seed):
    with Game(seed) as game:
        return "".join(MAP_ROW.findall(game.greeting))


def cats_time(seed):
    """Only the closing report gives it, so this plays the game to the end."""
    with Game(seed) as game:
        return re.search(r"done in \d+", follow_hints_to_bed(game)).group()


def check_five_obstacles(maps):
    """They come on top of the gate at home and the bedroom door."""
    for seed, picture in maps.items():
        assert len(OPENING.findall(picture)) == 2 + 5, (seed, picture)


def check_same_maps_and_cats_times(maps):
    """Players pass seeds on, so a seed has to go on giving the same game."""
    places = "".join(maps[seed] + cats_time(seed) for seed in SEEDS)
    digest = hashlib.sha256(places.encode()).hexdigest()
    assert digest == "f63c186ab35c5f78f4b8f4d38139033769a21625f14b3439fdb0cd6d2c842d03", digest


if __name__ == "__main__":
    maps = {seed: first_map(seed) for seed in [*SEEDS, 1019]}
    check_five_obstacles(maps)
    check_same_maps_and_cats_times(maps)

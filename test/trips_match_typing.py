#!/usr/bin/env python3
"""Checks that a trip prints what typing its moves would, and that `undo trip` takes it back."""
import random

from player import SETTING_OUT, Game


def check_trips(seed):
    """Takes random trips in one game, types their moves in another, and then undoes each trip."""
    rng = random.Random(seed)
    with Game(seed) as game, Game(seed) as typist:
        assert game.greeting == typist.greeting and game.say("") == typist.say("")
        departures = []
        for _ in range(200):
            square = f"{rng.randint(1, 19)} {rng.randint(1, 11)}"
            host = rng.choice("ksmtrbh")
            trip = rng.choice([f"go {square}", "go bed", f"visit {host}", "deliver"])
            before = game.say("look")
            view, set_out, log = game.say(trip).partition(SETTING_OUT)
            if set_out:
                moves, _, story = log.partition("\n")
                assert (view + story).strip() == typist.say(moves).strip(), (seed, trip)
                departures.append(before)
            else:
                assert game.say("look") == before, (seed, trip)
        assert departures, seed
        for before in reversed(departures):
            assert game.say("undo trip").startswith(before), seed
        assert game.say("undo trip").strip() == "There is no trip on your record."


if __name__ == "__main__":
    for seed in range(20):
        check_trips(seed)

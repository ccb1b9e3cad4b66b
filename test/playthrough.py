#!/usr/bin/env python3
"""Plays the built program through pipes, a line at a time, by typing what its hints say."""
import hashlib
import random
import re
import time

from player import MAP_ROW, SETTING_OUT, Game

STATUS = re.compile(r"Width (\d), .* (\d) worn, (\d) to come, (\d) loose, (\d)/3 on shy dogs")
OPENING = re.compile(r"=1=|\)\d\(|\+\d\+")
MARKED = {"   ": " o ", " . ": " o ", "zZz": "zoz", "*Zz": "*oz"}


def play(seed, opening="look"):
    """Plays to the end, and returns the first map and the cat's time."""
    with Game(seed) as game:
        # Besides the gate at home and the bedroom door, each of these seeds has five obstacles.
        first_map = MAP_ROW.findall(game.say(""))[:13]
        assert len(OPENING.findall("".join(first_map))) == 2 + 5, (seed, first_map)
        game.say(opening)
        for _ in range(9):
            asked = time.monotonic()
            advice = game.say("hint").split(":")[1]
            assert time.monotonic() - asked < 20, seed  # A few seconds, on a slow and busy machine.
            reply = game.say(" ".join(advice.split()))
            width, *garlands = map(int, STATUS.search(reply).groups())
            assert sum(garlands) == 7 and width == garlands[0] + 1, (seed, reply)
            assert f"@{width}" in reply and reply.count(":0:") == 3, (seed, reply)
            if "Minutes slept" in reply:
                break
        assert "Minutes slept" in reply and reply.count("(d)") == 3, (seed, reply)
        return "".join(first_map) + re.search(r"done in \d+", reply).group()


def travel(seed):
    """Takes random trips in one game, types their moves in another, and then undoes each trip."""
    rng = random.Random(seed)
    with Game(seed) as game, Game(seed) as typist:
        assert game.say("") == typist.say("")
        departures = []
        for _ in range(200):
            square = f"{rng.randint(1, 19)} {rng.randint(1, 11)}"
            trip = rng.choice([f"go {square}", "go bed", f"visit {rng.choice('ksmtrbh')}", "deliver"])
            before = game.say("look")
            view, set_out, log = game.say(trip).partition(SETTING_OUT)
            if set_out:
                moves, _, story = log.partition("\n")
                assert (view + story).strip() == typist.say(moves).strip(), (seed, trip)
                departures.append(before)
            else:
                assert game.say("look") == before, (seed, trip)
        assert departures, seed
        for before in reversed(departures):
            assert game.say("undo trip").startswith(before), seed
        assert game.say("undo trip").strip() == "There is no trip on your record."


def reach(seed):
    """Plays at random, and checks each marked map by trying a go to every square of it.

    Returns the plain symbols of the squares that the dog got to."""
    rng = random.Random(seed)
    reached = set()
    with Game(seed) as game:
        for _ in range(8):
            visits = [f"visit {initial}" for initial in rng.sample("ksmtrbh", 3)]
            others = rng.choices(["go bed", "deliver", "wriggle", *"nesw"], k=3)
            game.say("\n".join(visits + others))
            plain, marked = game.say("look"), game.say("reach")
            assert game.say("look") == plain, seed
            expected = list(plain)
            for y, row in enumerate(MAP_ROW.finditer(plain)):
                for x, at in enumerate(range(row.start(), row.end(), 3)):
                    if SETTING_OUT in game.say(f"go {x} {y}"):
                        game.say("undo trip")
                        symbol = plain[at : at + 3]
                        expected[at : at + 3] = MARKED.get(symbol, symbol)
                        reached.add(symbol)
            assert marked == "".join(expected), (seed, marked)
    return reached


if __name__ == "__main__":
    # Players pass seeds on, so each has to keep its map and the cat's time.
    places = "".join(play(seed) for seed in [*range(40), -1, -(2**63), 2**63 - 1])
    digest = hashlib.sha256(places.encode()).hexdigest()
    assert digest == "f63c186ab35c5f78f4b8f4d38139033769a21625f14b3439fdb0cd6d2c842d03", digest

    play(1, opening="wait, " * 100_000 + "undo 99000, help")

    # The dog gets stuck, and then paces for a long time. A hint has to look back over all of it.
    stuck = "nnnnnneeeeeesssswwsseeeeeeeenn, b e, b s, weswewnsewns, b w"
    play(1019, opening=f"{stuck}, {'we' * 50_000}")

    # The dog leaves a garland in front of a gap, and wanders. About half of its moves are refused.
    slip = "eesseess, wriggle w, e, wriggle w, nneeenn, wriggle s"
    for trial in range(3):
        moves = random.Random(trial).choices([*"nesw" * 10, "wriggle"], k=3000)
        play(34, opening="\n".join([slip, *moves]))

    for seed in range(20):
        travel(seed)

    play(4, opening="go 13 5, go 19 1, " * 5_000 + "undo trip, " * 9_000 + "look")

    reached = set().union(*map(reach, range(12)))
    assert reached >= {"   ", " . ", "zZz", "=1=", ")2(", "+3+", " * "}, reached

    play(4, opening="go 13 5, reach, go 19 1, reach, " * 5_000 + "reach, " * 100_000)

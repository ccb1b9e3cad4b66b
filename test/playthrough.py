#!/usr/bin/env python3
"""Plays the built program through pipes, a line at a time, by typing what its hints say."""
import hashlib
import os
import random
import re
import signal
import subprocess
import time

UNKNOWN = "You do not know that trick"
SETTING_OUT = "You set out in state:\n"
STATUS = re.compile(r"Width (\d), .* (\d) worn, (\d) to come, (\d) loose, (\d)/3 on shy dogs")
MAP_ROW = re.compile(r"█.*█")
OPENING = re.compile(r"=1=|\)\d\(|\+\d\+")
MARKED = {"   ": " o ", " . ": " o ", "zZz": "zoz", "*Zz": "*oz"}


def say(game, line):
    """Types a line, and then some nonsense, whose reply marks the end of the line's own."""
    game.stdin.write(line + "\nbark\n")
    game.stdin.flush()
    reply = ""
    while not (printed := game.stdout.readline()).startswith(UNKNOWN):
        assert printed, "the game ended early"
        assert len(printed) <= 80 or reply.endswith(SETTING_OUT), printed
        reply += printed
    return reply


def play(seed, opening="look"):
    """Plays to the end, and returns the first map and the cat's time."""
    command = [os.environ["PROGRAM"], str(seed)]
    pipe = subprocess.PIPE
    with subprocess.Popen(command, stdin=pipe, stdout=pipe, encoding="utf-8") as game:
        # Besides the gate at home and the bedroom door, each of these seeds has five obstacles.
        first_map = MAP_ROW.findall(say(game, ""))[:13]
        assert len(OPENING.findall("".join(first_map))) == 2 + 5, (seed, first_map)
        say(game, opening)
        for _ in range(9):
            asked = time.monotonic()
            advice = say(game, "hint").split(":")[1]
            assert time.monotonic() - asked < 20, seed  # A few seconds, on a slow and busy machine.
            reply = say(game, " ".join(advice.split()))
            width, *garlands = map(int, STATUS.search(reply).groups())
            assert sum(garlands) == 7 and width == garlands[0] + 1, (seed, reply)
            assert f"@{width}" in reply and reply.count(":0:") == 3, (seed, reply)
            if "Minutes slept" in reply:
                break
        assert "Minutes slept" in reply and reply.count("(d)") == 3, (seed, reply)
        game.communicate("quit\n")
        assert game.returncode == 0
        return "".join(first_map) + re.search(r"done in \d+", reply).group()


def travel(seed):
    """Takes random trips in one game, types their moves in another, and then undoes each trip."""
    command = [os.environ["PROGRAM"], str(seed)]
    pipes = dict(stdin=subprocess.PIPE, stdout=subprocess.PIPE, encoding="utf-8")
    rng = random.Random(seed)
    with subprocess.Popen(command, **pipes) as game, subprocess.Popen(command, **pipes) as typist:
        assert say(game, "") == say(typist, "")
        departures = []
        for _ in range(200):
            square = f"{rng.randint(1, 19)} {rng.randint(1, 11)}"
            trip = rng.choice([f"go {square}", "go bed", f"visit {rng.choice('ksmtrbh')}", "deliver"])
            before = say(game, "look")
            view, set_out, log = say(game, trip).partition(SETTING_OUT)
            if set_out:
                moves, _, story = log.partition("\n")
                assert (view + story).strip() == say(typist, moves).strip(), (seed, trip)
                departures.append(before)
            else:
                assert say(game, "look") == before, (seed, trip)
        assert departures, seed
        for before in reversed(departures):
            assert say(game, "undo trip").startswith(before), seed
        assert say(game, "undo trip").strip() == "There is no trip on your record."


def reach(seed):
    """Plays at random, and checks each marked map by trying a go to every square of it.

    Returns the plain symbols of the squares that the dog got to."""
    command = [os.environ["PROGRAM"], str(seed)]
    pipe = subprocess.PIPE
    rng = random.Random(seed)
    reached = set()
    with subprocess.Popen(command, stdin=pipe, stdout=pipe, encoding="utf-8") as game:
        for _ in range(8):
            visits = [f"visit {initial}" for initial in rng.sample("ksmtrbh", 3)]
            others = rng.choices(["go bed", "deliver", "wriggle", *"nesw"], k=3)
            say(game, "\n".join(visits + others))
            plain, marked = say(game, "look"), say(game, "reach")
            assert say(game, "look") == plain, seed
            expected = list(plain)
            for y, row in enumerate(MAP_ROW.finditer(plain)):
                for x, at in enumerate(range(row.start(), row.end(), 3)):
                    if SETTING_OUT in say(game, f"go {x} {y}"):
                        say(game, "undo trip")
                        symbol = plain[at : at + 3]
                        expected[at : at + 3] = MARKED.get(symbol, symbol)
                        reached.add(symbol)
            assert marked == "".join(expected), (seed, marked)
    return reached


if __name__ == "__main__":
    signal.alarm(300)

    # Players pass seeds on, so each has to keep its map and the cat's time.
    places = "".join(play(seed) for seed in [*range(40), -1, -(2**63), 2**63 - 1])
    digest = hashlib.sha256(places.encode()).hexdigest()
    assert digest == "f63c186ab35c5f78f4b8f4d38139033769a21625f14b3439fdb0cd6d2c842d03", digest

    play(1, opening="wait, " * 100_000 + "undo 99000, help")

    # The dog gets stuck, and then paces for a long time. A hint has to look back over all of it.
    stuck = "nnnnnneeeeeesssswwsseeeeeeeenn, b e, b s, weswewnsewns, b w"
    play(1019, opening=f"{stuck}, {'we' * 50_000}")

    # The dog leaves a garland in front of a gap, and wanders. About half of its moves are refused.
    slip = "eesseess, wriggle w, e, wriggle w, nneeenn, wriggle s"
    for trial in range(3):
        moves = random.Random(trial).choices([*"nesw" * 10, "wriggle"], k=3000)
        play(34, opening="\n".join([slip, *moves]))

    for seed in range(20):
        travel(seed)

    play(4, opening="go 13 5, go 19 1, " * 5_000 + "undo trip, " * 9_000 + "look")

    reached = set().union(*map(reach, range(12)))
    assert reached >= {"   ", " . ", "zZz", "=1=", ")2(", "+3+", " * "}, reached

    play(4, opening="go 13 5, reach, go 19 1, reach, " * 5_000 + "reach, " * 100_000)

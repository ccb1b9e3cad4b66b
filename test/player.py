"""Plays the built program through pipes, a line at a time, for the scripts in this folder."""
import os
import re
import signal
import subprocess
import time

HINT_SECONDS = 5
SETTING_OUT = "You set out in state:\n"
MAP_ROW = re.compile(r"█.*█")
STATUS = re.compile(r"Width (\d), .* (\d) worn, (\d) to come, (\d) loose, (\d)/3 on shy dogs")

# A game that hangs ends the script that's playing it.
signal.alarm(300)


class Game:
    """One run of the program, for a `with` block. It has to quit cleanly at the block's end."""

    def __init__(self, seed):
        self.seed = seed
        command = [os.environ["PROGRAM"], str(seed)]
        pipe = subprocess.PIPE
        self.process = subprocess.Popen(command, stdin=pipe, stdout=pipe, encoding="utf-8")
        self.greeting = self.read_reply()

    def __enter__(self):
        return self

    def __exit__(self, failure, *_):
        if failure:
            self.process.kill()
            self.process.wait()
        else:
            self.process.communicate("quit\n")
            assert self.process.returncode == 0, self.seed

    def say(self, line):
        self.process.stdin.write(line + "\n")
        return self.read_reply()

    def read_reply(self):
        """Types some nonsense, and returns all up to its answer. That has to fit the terminal."""
        self.process.stdin.write("bark\n")
        self.process.stdin.flush()
        reply = ""
        while not (printed := self.process.stdout.readline()).startswith("You do not know that"):
            assert printed, "the game ended early"
            assert len(printed) <= 80 or reply.endswith(SETTING_OUT), printed
            reply += printed
        return reply


def follow_hints_to_bed(game):
    """Types what each hint says until the dog is asleep, and returns the last reply."""
    # One hint may advise an undo. Then there are four neighbors, three shy dogs and a bed to go to.
    for _ in range(9):
        reply = game.say(timely_hint(game))
        check_view(game, reply)
        if "Minutes slept" in reply:
            assert reply.count("(d)") == 3, (game.seed, reply)
            return reply
    raise AssertionError(f"the hints didn't lead to bed in neighborhood {game.seed}")


def timely_hint(game):
    """Asks for a hint, which has to come in time, and returns what it says to type."""
    asked = time.monotonic()
    hint = game.say("hint")
    assert time.monotonic() - asked <= HINT_SECONDS, game.seed
    return " ".join(hint.split(":")[1].split())


def check_view(game, reply):
    """Checks that a reply accounts for all seven garlands, and shows the dog and the gaps."""
    width, *garlands = map(int, STATUS.search(reply).groups())
    assert sum(garlands) == 7 and width == garlands[0] + 1, (game.seed, reply)
    assert f"@{width}" in reply and reply.count(":0:") == 3, (game.seed, reply)

"""Plays the built program through pipes, a line at a time, for the scripts in this folder."""
import os
import re
import signal
import subprocess

HINT_SECONDS = 5
SETTING_OUT = "You set out in state:\n"
MAP_ROW = re.compile(r"█.*█")

# A game that hangs ends the script that's playing it.
signal.alarm(300)


class Game:
    """One run of the program, for a `with` block. It has to quit cleanly at the block's end."""

    def __init__(self, seed):
        self.seed = seed
        command = [os.environ["PROGRAM"], str(seed)]
        pipe = subprocess.PIPE
        self.process = subprocess.Popen(command, stdin=pipe, stdout=pipe, encoding="utf-8")

    def __enter__(self):
        return self

    def __exit__(self, failure, *_):
        if failure:
            self.process.kill()
            self.process.wait()
        else:
            self.process.communicate("quit\n")
            assert self.process.returncode == 0, self.seed

    def say(self, line):
        """Types a line and returns the reply, which has to fit the terminal.

        Some nonsense is typed next, and its answer marks the end of the reply."""
        self.process.stdin.write(line + "\nbark\n")
        self.process.stdin.flush()
        reply = ""
        while not (printed := self.process.stdout.readline()).startswith("You do not know that"):
            assert printed, "the game ended early"
            assert len(printed) <= 80 or reply.endswith(SETTING_OUT), printed
            reply += printed
        return reply

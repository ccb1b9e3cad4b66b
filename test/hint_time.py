#!/usr/bin/env python3
"""Times the built program's hints, in long games that have been stuck from early on."""
import os
import resource
import signal
import subprocess

SECONDS_ALLOWED = 5
NO_WAY = "You see no way to bed, though the city may be hiding one."

# This makes 1,496 moves in neighborhood 701, and noses a garland up and down column 11.
WANDERING = (
    "visit t, go 19 3, wriggle n, go 11 7, wriggle n, go 13 4, go 13 7, go 11 1, go 15 5, "
    "go 17 7, go 12 2, go 17 7, go 11 6, s, go 9 11, go 19 9, go 11 9, n, n, go 6 3, go 6 11, "
    "go 9 9, go 11 7, n, n, go 7 5, go 13 9, go 11 5, n, go 11 10, go 9 6, go 11 4, n, go 14 2, "
    "go 19 7, go 9 6, go 19 9, go 15 5, go 13 9, go 10 9, go 11 1, s, go 11 4, n, go 15 2, "
    "go 9 3, go 11 1, s, go 13 5, go 11 4, n, go 9 9, go 11 2, go 6 3, go 7 3, go 15 7, go 15 1, "
    "go 11 3, go 19 1, go 11 1, s, s, go 13 3, go 11 3, s, go 12 3, go 19 1, go 14 7, go 11 4, "
    "s, s, go 15 3, go 16 7, go 13 4, go 14 5, go 19 2, go 13 5, go 11 6, s, go 19 7, go 11 9, "
    "n, go 9 10, go 11 6, s, go 15 9, go 8 7, go 11 4, go 5 10, go 15 9, go 13 4, go 11 9, n, "
    "go 7 11, go 9 2, go 13 3, go 19 7, go 11 6, s, go 19 2, go 11 9, n, go 11 7, go 5 1, "
    "go 18 1, go 9 3, go 11 6, s, s, go 14 2, go 9 11, go 7 11, go 11 11, go 9 11, go 8 1, "
    "go 18 7, go 11 10, n, n, go 15 1, go 9 2, go 11 2, go 13 1, go 11 3, go 11 6, go 19 9, "
    "go 19 2, go 11 6, s, go 11 6, go 11 9, n, go 11 6, s, go 19 2, go 9 8, go 5 1, go 11 9, n, "
    "go 9 2, go 17 7, go 11 6, s, go 16 5, go 8 7, go 12 9, go 9 7, go 15 1, go 11 7, s, s, "
    "go 5 9, go 6 5, go 9 6, go 14 3, go 12 3, go 10 7, go 17 5, go 9 7, go 16 7, go 11 11, n, "
    "go 10 9, e, go 6 1, go 18 7, go 7 3, go 11 8, go 9 1, go 15 5, go 9 5"
)


def check_hint(seed, line, count):
    """Plays a line and asks for a hint. Counts CPU time, since the machine may be busy."""
    before = resource.getrusage(resource.RUSAGE_CHILDREN)
    command = [os.environ["PROGRAM"], str(seed)]
    shown = subprocess.check_output(command, input=f"{line}\nhint\n", encoding="utf-8")
    after = resource.getrusage(resource.RUSAGE_CHILDREN)
    seconds = after.ru_utime + after.ru_stime - before.ru_utime - before.ru_stime
    assert shown.endswith(f"\n{NO_WAY} Try: undo {count}\n\n"), (seed, shown[-80:])
    assert seconds <= SECONDS_ALLOWED, f"a hint took {seconds:.1f} s in neighborhood {seed}"


if __name__ == "__main__":
    signal.alarm(300)

    check_hint(701, WANDERING, 1464)

#!/usr/bin/env python3
"""Replays as many tries of one garden as a command line can hold."""
import os
import subprocess

MAX_MOVES = 131_071

# As in src/players.tests, which a script can't import.
LOST_MONDAY, SAFE_MONDAY = "sjnsklle", "shhnsle"


def replay(moves):
    return subprocess.run(
        [os.environ["PROGRAM"], "replay", "--seed", "8", moves],
        check=True, capture_output=True, text=True, timeout=30,
    ).stdout.split("\n\n")


# The first try is lost, and all the others are safe.
retries = (MAX_MOVES - len(LOST_MONDAY)) // len("t" + SAFE_MONDAY)
first, *later, score = replay(LOST_MONDAY + ("t" + SAFE_MONDAY) * retries)
assert [first, score] == replay(LOST_MONDAY), score

heading, review = replay(SAFE_MONDAY)[0].split("\n", 1)
assert later == [f"{heading}, try {number}\n{review}" for number in range(2, retries + 2)]

#!/usr/bin/env python3
"""Replays as many tries of one garden as a command line can hold."""
import os
import subprocess

MAX_MOVES = 131_071


def replay(moves):
    return subprocess.run(
        [os.environ["PROGRAM"], "replay", "--seed", "8", moves],
        check=True, capture_output=True, text=True, timeout=30,
    ).stdout.split("\n\n")


# The first try is lost, and all the others are safe.
lost, safe = "sjnsklle", "shhnsle"
retries = (MAX_MOVES - len(lost)) // len("t" + safe)
first, *later, score = replay(lost + ("t" + safe) * retries)
assert [first, score] == replay(lost), score

heading, review = replay(safe)[0].split("\n", 1)
assert later == [f"{heading}, try {number}\n{review}" for number in range(2, retries + 2)]

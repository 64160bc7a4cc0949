#!/usr/bin/env python3
"""Runs the shortest repair at its real sizes. The program panics if one fails its check."""
import os
import subprocess
import time

PROGRAM = os.environ["PROGRAM"]


def run(*arguments, timeout=60, cores=None):
    pin = cores and (lambda: os.sched_setaffinity(0, cores))
    return subprocess.run(
        [PROGRAM, *arguments],
        check=True, capture_output=True, text=True, timeout=timeout, preexec_fn=pin,
    ).stdout


# The default table takes under a second. It beats the union-find decoder's 43,998.
table = run("practice", "--decoder", "shortest", timeout=10)
assert table.splitlines()[1].split()[:4] == ["9", "8%", "50,000", "45,532"], table

# Every side, from the emptiest gardens to the fullest, is the same on one core as on all.
sweep = ["practice", "--decoder", "shortest", "--gardens", "20"]
sweep += [f"--side={side}" for side in range(3, 33)]
sweep += [f"--moles={moles}" for moles in (1, 5, 10, 20, 50, 99)]
assert run(*sweep) == run(*sweep, cores={min(os.sched_getaffinity(0))})

# Hand in the largest garden. Each hill is pushed east along its row, and then down the last
# column, until it meets another.
setup = ["replay", "--seed", "1", "--side", "32", "--moles", "50", "--shortest"]
rows = run(*setup).splitlines()[2:66:2]
hills = {(x, y) for y, row in enumerate(rows) for x in range(32) if row[4 * x + 2] == "▲"}
cursor = min(hills, key=lambda spot: spot[::-1])
moves = ""
while hills:
    x, y = min(hills, key=lambda spot: (spot[0] == 31, spot[1], spot[0]))
    moves += "l" * ((x - cursor[0]) % 32) + "j" * ((y - cursor[1]) % 32) + "s"
    hills.remove((x, y))
    while (x, y) not in hills:
        x, y, move = (x + 1, y, "l") if x < 31 else (x, (y + 1) % 32, "j")
        moves += move
    hills.remove((x, y))
    cursor = (x, y)


def replay_time(letters):
    start = time.monotonic()
    return run(*setup, letters), time.monotonic() - start


_, digging = replay_time(moves)
review, handing_in = replay_time(moves + "e")
assert "Shortest: " in review, review
assert handing_in - digging < 1, (digging, handing_in)

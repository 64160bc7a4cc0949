#!/usr/bin/env python3
"""Plays more moves than a command line can hold, and runs the line that the game ends with."""
import pathlib
import subprocess
import sys

sys.path.insert(0, str(pathlib.Path(__file__).resolve().parent.parent / "test"))
from pseudo_terminal import PROGRAM, Game

# The walk ends where it began, and then Monday is won with moves that don't fit.
with Game(seed=1) as game:
    game.type_and_wait("", "▲")
    ending = game.type_until(
        "l" * 131_100 + " k\t h\t l\rq",
        lambda seen: seen.endswith(b"\r\n") and b"moles replay" in seen[-200_000:],
        seconds=600,
    )
    assert game.exit_code() == 0

*_, total, _, warning, line = ending.splitlines()
arguments = line.removeprefix("To see this game again: moles ").split()
subprocess.run([PROGRAM, *arguments], check=True, capture_output=True, timeout=30)
assert arguments == ["replay", "--seed", "1", "l" * 131_071], len(line)
assert warning == "Only the first 131,071 moves fit in a replay.", warning
assert total.split() == ["Total", "3", "3"], total

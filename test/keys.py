#!/usr/bin/env python3
# Plays a day twice on a real pseudo-terminal, and checks that the line it ends with replays that game.
import subprocess

from pseudo_terminal import PROGRAM, Game

moves = "sknshnsletsknshnsle"
with Game(seed=1) as game:
    game.type_and_wait("", "▲")
    game.type_and_wait(" \x1b[A\t \x1b[D\t \x1b[C\r", "╌╌╌")  # The film has to play to its end.
    game.type_and_wait("t", "Press Space")
    game.type_and_wait(" k\t h\t l\r", "╌╌╌")
    ending = game.type_and_wait("q", f"moles replay --seed 1 {moves}\r\n")
    assert game.exit_code() == 0

replay = subprocess.check_output([PROGRAM, "replay", "--seed", "1", moves], text=True)
score = replay.splitlines()[-3:]
assert "safe, 3 flips" in score[1], score
assert all(line in ending for line in score), ending

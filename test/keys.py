#!/usr/bin/env python3
# Plays a day twice on a real pseudo-terminal, and checks that the line it ends with replays that game.
import fcntl, os, pty, select, struct, subprocess, termios, time

program = os.environ["PROGRAM"]
terminal, child_end = pty.openpty()
fcntl.ioctl(terminal, termios.TIOCSWINSZ, struct.pack("HHHH", 24, 80, 0, 0))
game = subprocess.Popen(
    [program, "play", "--seed", "1"],
    stdin=child_end, stdout=child_end, stderr=child_end,
    env={**os.environ, "TERM": "xterm-256color"}, start_new_session=True,
)


def type_and_wait(keys, text):
    os.write(terminal, keys.encode())
    seen, deadline = b"", time.monotonic() + 30
    while text.encode() not in seen:
        assert time.monotonic() < deadline, f"it didn't show {text!r}, but {seen!r}"
        if select.select([terminal], [], [], 1)[0]:
            seen += os.read(terminal, 65536)
    return seen.decode(errors="replace")


moves = "sknshnsletsknshnsle"
try:
    type_and_wait("", "▲")
    type_and_wait(" \x1b[A\t \x1b[D\t \x1b[C\r", "╌╌╌")  # The film has to play to its end.
    type_and_wait("t", "Press Space")
    type_and_wait(" k\t h\t l\r", "╌╌╌")
    ending = type_and_wait("q", f"moles replay --seed 1 {moves}\r\n")
    assert game.wait(30) == 0
finally:
    game.kill()

replay = subprocess.check_output([program, "replay", "--seed", "1", moves], text=True)
score = replay.splitlines()[-3:]
assert "safe, 3 flips" in score[1], score
assert all(line in ending for line in score), ending

#!/usr/bin/env python3
"""Plays more moves than a command line can hold, and runs the line that the game ends with."""
import fcntl, os, pty, select, struct, subprocess, termios, time

PROGRAM = os.environ["PROGRAM"]
terminal, child_end = pty.openpty()
fcntl.ioctl(terminal, termios.TIOCSWINSZ, struct.pack("HHHH", 24, 80, 0, 0))
os.set_blocking(terminal, False)
game = subprocess.Popen(
    [PROGRAM, "play", "--seed", "1"],
    stdin=child_end, stdout=child_end, stderr=child_end,
    env={**os.environ, "TERM": "xterm-256color"}, start_new_session=True,
)


def type_until(keys, is_done):
    seen, deadline = bytearray(), time.monotonic() + 600
    while not is_done(seen):
        assert time.monotonic() < deadline, seen[-500:]
        readable, writable, _ = select.select([terminal], [terminal] if keys else [], [], 1)
        if readable:
            seen += os.read(terminal, 65536)
        if writable:
            keys = keys[os.write(terminal, keys[:1024]):]
    return seen.decode(errors="replace")


# The walk ends where it began, and then Monday is won with moves that don't fit.
try:
    type_until(b"", lambda seen: "▲".encode() in seen)
    ending = type_until(
        b"l" * 131_100 + b" k\t h\t l\rq",
        lambda seen: seen.endswith(b"\r\n") and b"moles replay" in seen[-200_000:],
    )
    assert game.wait(30) == 0
finally:
    game.kill()

*_, total, _, warning, line = ending.splitlines()
arguments = line.removeprefix("To see this game again: moles ").split()
subprocess.run([PROGRAM, *arguments], check=True, capture_output=True, timeout=30)
assert arguments == ["replay", "--seed", "1", "l" * 131_071], len(line)
assert warning == "Only the first 131,071 moves fit in a replay.", warning
assert total.split() == ["Total", "3", "3"], total

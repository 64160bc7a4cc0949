"""Plays the built program on a real pseudo-terminal. This is a helper for scripts, and not one."""
import fcntl
import os
import pty
import select
import struct
import subprocess
import termios
import time

PROGRAM = os.environ["PROGRAM"]


class Game:
    """A game on a screen of 80 by 24. It's killed if it's still running when its `with` ends."""

    def __init__(self, seed):
        self.terminal, child_end = pty.openpty()
        fcntl.ioctl(self.terminal, termios.TIOCSWINSZ, struct.pack("HHHH", 24, 80, 0, 0))
        os.set_blocking(self.terminal, False)
        self.process = subprocess.Popen(
            [PROGRAM, "play", "--seed", str(seed)],
            stdin=child_end, stdout=child_end, stderr=child_end,
            env={**os.environ, "TERM": "xterm-256color"}, start_new_session=True,
        )

    def __enter__(self):
        return self

    def __exit__(self, *_):
        self.process.kill()

    def type_until(self, keys, is_done, seconds=30):
        """Types all of the keys, and returns what's printed until `is_done` accepts those bytes."""
        unsent, seen, deadline = keys.encode(), bytearray(), time.monotonic() + seconds
        while unsent or not is_done(seen):
            assert time.monotonic() < deadline, f"it stopped at {bytes(seen[-2000:])!r}"
            to_write = [self.terminal] if unsent else []
            readable, writable, _ = select.select([self.terminal], to_write, [], 1)
            if readable:
                seen += os.read(self.terminal, 65536)
            if writable:
                unsent = unsent[os.write(self.terminal, unsent[:1024]):]
        return seen.decode(errors="replace")

    def type_and_wait(self, keys, text):
        return self.type_until(keys, lambda seen: text.encode() in seen)

    def exit_code(self):
        return self.process.wait(30)

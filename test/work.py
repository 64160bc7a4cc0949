#!/usr/bin/env python3
"""Compares the processor time for each spot at several sides, in the built program.

Tests count the decoders' steps. This catches slow work that they don't count, and a fast decoder
whose fields are being done again by the plain one. Only ratios are tested, with plenty of room.
"""
import os
import resource
import subprocess

SPOTS = 8_000_000


def time_per_spot(side):
    gardens = SPOTS // side**2
    command = [os.environ["PROGRAM"], "practice", "--side", str(side), "--gardens", str(gardens)]
    times = []
    for _ in range(3):
        before = resource.getrusage(resource.RUSAGE_CHILDREN).ru_utime
        subprocess.run(command, check=True, capture_output=True, timeout=60)
        times.append(resource.getrusage(resource.RUSAGE_CHILDREN).ru_utime - before)
    return min(times) / (gardens * side**2)


times = {side: time_per_spot(side) for side in (9, 64, 65, 512)}
print({side: f"{time * 1e9:.1f} ns" for side, time in times.items()})

# Each pair is fifty or sixty times apart in area.
assert times[64] < 4 * times[9], "the fast decoder isn't nearly linear"
assert times[512] < 4 * times[65], "the plain decoder isn't nearly linear"
assert max(times[9], times[64]) < times[65] / 1.5, "the fast decoder has lost its lead"

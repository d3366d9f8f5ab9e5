#!/usr/bin/env python3
# Runs the built program on a 24-megapixel photo, and checks the saved bytes against the rules.
import os
import random
import subprocess

WIDTH, HEIGHT, SIDE = 6001, 4003, 16
HEADER = b"P6\n%d %d\n255\n" % (WIDTH, HEIGHT)
STRIDE = 3 * WIDTH

# Each row starts one pixel further into the same random bytes.
pool = random.Random(1).randbytes(STRIDE + 3 * HEIGHT)
before = b"".join(pool[3 * y : 3 * y + STRIDE] for y in range(HEIGHT))
with open("in.ppm", "wb") as file:
    file.write(HEADER + before)

command = [os.environ["PROGRAM"], "in.ppm", "-o", "out.ppm", "--strength", "30"]
printed = subprocess.run(command, check=True, stdout=subprocess.PIPE, text=True).stdout
assert printed == "largest shift in a region's mean: 0.000 levels (16x16 regions)\n", printed

with open("out.ppm", "rb") as file:
    assert file.read(len(HEADER)) == HEADER
    after = file.read()
assert len(after) == len(before)


def mask_of_maximums(levels):
    return int.from_bytes(levels.translate(bytes(255) + b"\1"), "big")


assert mask_of_maximums(after) & ~mask_of_maximums(before) == 0, "a highlight was clipped"

for top in range(0, HEIGHT, SIDE):
    starts = [y * STRIDE for y in range(top, min(top + SIDE, HEIGHT))]
    assert all(before[at : at + STRIDE] != after[at : at + STRIDE] for at in starts), "no grain"
    for left in range(0, STRIDE, 3 * SIDE):
        right = min(left + 3 * SIDE, STRIDE)
        old, new = (b"".join(p[at + left : at + right] for at in starts) for p in (before, after))
        for channel in range(3):
            assert sum(old[channel::3]) == sum(new[channel::3]), (left // 3, top, channel)

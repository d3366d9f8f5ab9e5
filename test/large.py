#!/usr/bin/env python3
# Runs the built program on a 24-megapixel photo, and checks the saved bytes against the rules.
import random

from support import SHIFT, read, run, write

WIDTH, HEIGHT, SIDE = 6001, 4003, 16
HEADER = b"P6\n%d %d\n255\n" % (WIDTH, HEIGHT)
STRIDE = 3 * WIDTH

# Each row starts one pixel further into the same random bytes.
pool = random.Random(1).randbytes(STRIDE + 3 * HEIGHT)
before = b"".join(pool[3 * y : 3 * y + STRIDE] for y in range(HEIGHT))


# Returns what's printed, and the saved levels.
def add_grain(*options, header=HEADER):
    printed = run("in.ppm", "-o", "out.ppm", *options).stdout
    saved = read("out.ppm")
    assert saved.startswith(header)
    return printed, saved[len(header) :]


def mask_of_maximums(levels):
    return int.from_bytes(levels.translate(bytes(255) + b"\1"), "big")


def check_rules(after):
    assert len(after) == len(before)
    assert mask_of_maximums(after) & ~mask_of_maximums(before) == 0, "a highlight was clipped"

    for top in range(0, HEIGHT, SIDE):
        starts = [y * STRIDE for y in range(top, min(top + SIDE, HEIGHT))]
        assert all(before[at : at + STRIDE] != after[at : at + STRIDE] for at in starts), "no grain"
        for left in range(0, STRIDE, 3 * SIDE):
            right = min(left + 3 * SIDE, STRIDE)
            old = b"".join(before[at + left : at + right] for at in starts)
            new = b"".join(after[at + left : at + right] for at in starts)
            for channel in range(3):
                assert sum(old[channel::3]) == sum(new[channel::3]), (left // 3, top, channel)


write("in.ppm", HEADER + before)
printed, after = add_grain("--strength", "30")
assert printed == SHIFT, printed
check_rules(after)

# The mask is black up to a slanting edge, and fades to white from there. The scan is a checkerboard
# of 118 and 138.
edges = [3 * (1000 + y) for y in range(HEIGHT)]
fade = bytes(level for level in range(256) for _ in range(3))
mask = b"".join((bytes(edge) + fade).ljust(STRIDE, b"\xff") for edge in edges)
write("mask.ppm", HEADER + mask)
write("scan.ppm", HEADER + (bytes([118] * 3 + [138] * 3) * (WIDTH * HEIGHT))[: len(before)])

SETTINGS = "--size 1.0 --strength 3.92 --curve 100,100,100"
MATCHED = f"matched: {SETTINGS}".encode()
printed, after = add_grain("--mask", "mask.ppm", "--match", "scan.ppm")
assert printed == MATCHED + b"\n" + SHIFT, printed
check_rules(after)
for y, edge in enumerate(edges):
    black = slice(y * STRIDE, y * STRIDE + edge)
    assert after[black] == before[black], f"row {y} changed where the mask is black"

assert add_grain("--mask", "mask.ppm", *SETTINGS.split()) == (SHIFT, after)

# At a maximum value of 100, the same run gives the same settings, and those levels converted. 254
# would round to 100, so it's held at 99.
options = ["--mask", "mask.ppm", "--match", "scan.ppm", "--max-value", "100"]
printed, converted = add_grain(*options, header=b"P6\n%d %d\n100\n" % (WIDTH, HEIGHT))
assert converted == after.translate(bytes([round(at / 2.55) for at in range(254)] + [99, 100]))
matched, shift = printed.splitlines()
assert matched == MATCHED and 0 < float(shift.split()[6]) < 1, printed

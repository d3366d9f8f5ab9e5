#!/usr/bin/env python3
# Shares one pipe among the photo, the mask and the scan in every way, under one name or two. The
# new photo and the printed lines have to be the same as with an ordinary file in its place.
import itertools
import os
import random
import threading

from support import checkerboard, read, run, write


def picture(seed):
    rng = random.Random(seed)
    return b"P6 32 32 255\n" + bytes(rng.randrange(100, 110 + 20 * seed) for _ in range(3072))


# Returns what's printed on each stream, and the new photo. A pipe that's read twice would hang.
def outcome(photo, mask, scan, stdin=b""):
    ended = run(photo, "-o", "new.ppm", "--mask", mask, "--match", scan, input=stdin, timeout=60)
    return ended.stdout, ended.stderr, read("new.ppm")


FILES = ["photo.ppm", "mask.ppm", "scan.ppm"]
for seed, name in enumerate(FILES + ["shared.ppm"]):
    write(name, picture(seed))
SHARED = picture(3)
os.mkfifo("pipe")
os.symlink("pipe", "link")

# Each input is its own file, or else one of the pipe's two names.
for choices in itertools.product([None, 0, 1], repeat=3):
    if choices == (None, None, None):
        continue

    def inputs(*names):
        return [file if choice is None else names[choice] for file, choice in zip(FILES, choices)]

    wanted = outcome(*inputs("shared.ppm", "shared.ppm"))
    assert outcome(*inputs("/dev/stdin", "/dev/fd/0"), stdin=SHARED) == wanted, choices

    threading.Thread(target=write, args=("pipe", SHARED), daemon=True).start()
    assert outcome(*inputs("pipe", "link")) == wanted, choices

# With no scan, a photo from a pipe can be its own mask.
run("/dev/stdin", "-o", "new.ppm", "--mask", "/dev/stdin", input=b"P3 1 1 255 1 2 3")
assert read("new.ppm") == b"P3\n1 1\n255\n1 2 3\n"

# What's measured is the picture that the mask and the scan share, and not the photo.
write("gray.ppm", b"P3 32 32 9\n" + b"4 4 4\n" * 1024)
printed, _, _ = outcome("gray.ppm", "/dev/stdin", "/dev/stdin", stdin=checkerboard(3, plain=True))
assert b"matched: --size 1.0 --strength 3.00 --curve 100,100,100" in printed, printed

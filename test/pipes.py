#!/usr/bin/env python3
# Shares one pipe among the photo, the mask and the scan in every way, under one name or two. The
# new photo and the printed lines have to be the same as with an ordinary file in its place.
import itertools
import os
import random
import subprocess
import threading


def picture(seed):
    rng = random.Random(seed)
    return b"P6 32 32 255\n" + bytes(rng.randrange(100, 110 + 20 * seed) for _ in range(3072))


def write(name, contents):
    with open(name, "wb") as file:
        file.write(contents)


def run(photo, mask, scan, stdin=b""):
    command = [os.environ["PROGRAM"], photo, "-o", "new.ppm", "--mask", mask, "--match", scan]
    ended = subprocess.run(command, input=stdin, capture_output=True, timeout=60)
    assert ended.returncode == 0, f"{command[1:]}: {ended.stderr}"
    with open("new.ppm", "rb") as file:
        return ended.stdout, ended.stderr, file.read()


FILES = ["photo.ppm", "mask.ppm", "scan.ppm"]
for seed, name in enumerate(FILES + ["shared.ppm"]):
    write(name, picture(seed))
SHARED = picture(3)
os.mkfifo("pipe")
os.symlink("pipe", "link")

# Each input is its own file, or else one of the pipe's two names.
for choices in itertools.product([None, 0, 1], repeat=3):
    if choices == (None, None, None):
        continue

    def inputs(*names):
        return [file if choice is None else names[choice] for file, choice in zip(FILES, choices)]

    wanted = run(*inputs("shared.ppm", "shared.ppm"))
    assert run(*inputs("/dev/stdin", "/dev/fd/0"), stdin=SHARED) == wanted, choices

    threading.Thread(target=write, args=("pipe", SHARED), daemon=True).start()
    assert run(*inputs("pipe", "link")) == wanted, choices

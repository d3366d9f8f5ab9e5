#!/usr/bin/env python3
# Gives --out an open descriptor, by every name and opened in every way. What its file held has to
# survive. The run is refused, unless the descriptor leads to standard output or standard error.
import itertools
import os
import subprocess

OLD = b"earlier photos\n"
PHOTO = b"P3\n1 1\n255\n1 2 3\n"

with open("in.ppm", "wb") as file:
    file.write(PHOTO)
os.symlink("/dev/fd", "descriptors")
os.symlink("/dev/fd/7", "link-to-7")
os.symlink("/dev/stdin", "link-to-stdin")
os.symlink("all.ppm", "link-to-all")
os.makedirs("dev/fd")


# Returns the exit code, and what all.ppm holds afterward.
def run(out, redirections, old=OLD):
    with open("all.ppm", "wb") as file:
        file.write(old)
    command = f'exec "$PROGRAM" in.ppm -o {out} {redirections}'
    ended = subprocess.run(["sh", "-c", command], capture_output=True)
    assert ended.returncode == 0 or ended.stdout == b"", command
    with open("all.ppm", "rb") as file:
        return ended.returncode, file.read()


def expect(wanted, *case):
    got = run(*case)
    assert got == wanted, f"{case}: got {got}"


FOLDERS = ["/dev/fd", "//dev//fd/", "/./dev/./fd/.", "/dev/shm/../fd", os.path.relpath("/dev/fd")]
FOLDERS += ["/proc/self/fd", "/proc/thread-self/fd", "/proc/$$/fd", "descriptors"]
NAMES = [(f"{folder}/{number}", number) for folder in FOLDERS for number in (0, 3, 7)]
NAMES += [("/dev/stdin", 0), ("/dev/.//stdin", 0), ("link-to-stdin", 0), ("link-to-7", 7)]

for (name, number), mode in itertools.product(NAMES, [">>", "<", "<>"]):
    for old in [OLD, b""]:
        expect((2, old), name, f"{number}{mode} all.ppm", old)
    expect((2, OLD), name, f"{number}{mode} /dev/null")

for (name, number), stream in itertools.product([("/dev/fd/3", 3), ("/dev/stdin", 0)], [1, 2]):
    expect((0, OLD + PHOTO), name, f"{stream}>> all.ppm {number}>&{stream}")

# A file that's named as itself is saved, even if it's also open.
for name in ["all.ppm", "link-to-all"]:
    expect((0, PHOTO), name, "3>> all.ppm < all.ppm")
for name in ["/dev/null", "dev/fd/3", "dev/stdin"]:
    expect((0, OLD), name, "3>> all.ppm < /dev/null")

#!/usr/bin/env python3
# Gives --out an open descriptor, by every name and opened in every way. What its file held has to
# survive. The run is refused, unless the descriptor leads to standard output or standard error.
import itertools
import os

from support import read, run, write

OLD = b"earlier photos\n"
PHOTO = b"P3\n1 1\n255\n1 2 3\n"

write("in.ppm", PHOTO)
os.symlink("/dev/fd", "descriptors")
os.symlink("/dev/fd/7", "link-to-7")
os.symlink("/dev/stdin", "link-to-stdin")
os.symlink("all.ppm", "link-to-all")
os.makedirs("dev/fd")


# `wanted` is what all.ppm has to hold afterward.
def check(out, redirections, exit_code, wanted, old=OLD):
    write("all.ppm", old)
    ended = run("in.ppm", "-o", out, redirections=redirections, exit_code=exit_code)
    assert read("all.ppm") == wanted, f"-o {out} {redirections}: {read('all.ppm')}"
    return ended


FOLDERS = ["/dev/fd", "//dev//fd/", "/./dev/./fd/.", "/dev/shm/../fd", os.path.relpath("/dev/fd")]
FOLDERS += ["/proc/self/fd", "/proc/thread-self/fd", "/proc/$$/fd", "descriptors"]
NAMES = [(f"{folder}/{number}", number) for folder in FOLDERS for number in (0, 3, 7)]
NAMES += [("/dev/stdin", 0), ("/dev/.//stdin", 0), ("link-to-stdin", 0), ("link-to-7", 7)]

for (name, number), mode in itertools.product(NAMES, [">>", "<", "<>"]):
    for old in [OLD, b""]:
        check(name, f"{number}{mode} all.ppm", 2, old, old)
    check(name, f"{number}{mode} /dev/null", 2, OLD)

# The refusal says why, and comes before anything is read.
assert b"open descriptor" in check("/dev/fd/3", "3>> all.ppm", 2, OLD).stderr
assert b"open descriptor" in run("missing.ppm", "-o", "/dev/stdin", input=PHOTO, exit_code=2).stderr

for (name, number), stream in itertools.product([("/dev/fd/3", 3), ("/dev/stdin", 0)], [1, 2]):
    check(name, f"{stream}>> all.ppm {number}>&{stream}", 0, OLD + PHOTO)

# A file that's named as itself is saved, even if it's also open.
for name in ["all.ppm", "link-to-all"]:
    check(name, "3>> all.ppm < all.ppm", 0, PHOTO)
for name in ["/dev/null", "dev/fd/3", "dev/stdin"]:
    check(name, "3>> all.ppm < /dev/null", 0, OLD)

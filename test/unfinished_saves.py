#!/usr/bin/env python3
# Gives the program the hidden file of an unfinished save, and files with names like it, as the
# photo, the mask and the scan, by every route. Only the hidden file is refused. No run may change
# its input, and a run that's refused may change nothing at all.
import itertools
import os
import tempfile

from support import checkerboard, read, run, write

PHOTO = checkerboard(2)

# A save uses the second of these if the first is taken.
HIDDEN = [
    ".out.ppm.b88b573d3106ee02.saving~",
    ".out.ppm.b88b573d3106ee02-2.saving~",
    os.fsdecode(b".\xff\n.ppm.b0aed0f647ada9c1.saving~"),
]
ORDINARY = [
    ".out.ppm",
    "out.ppm~",
    ".out.ppm~",
    ".out.ppm.saving~",
    "out.ppm.b88b573d3106ee02.saving~",
    ".out.ppm.b88b573d3106ee02.saving~.ppm",
    ".partial-tree-of-life.ppm",
]
ROLES = [[], ["plain.ppm", "--mask"], ["plain.ppm", "--match"]]


def files():
    return {name: read(name) for name in os.listdir() if not os.path.islink(name)}


def check(name, contents, role, route, out):
    write(name, contents)
    write("plain.ppm", PHOTO)
    os.symlink(name, "link")
    os.symlink("link", "link-to-link")
    os.symlink(".", "here")
    os.symlink("out.ppm", "link-to-out")

    before = files()
    with open(name, "rb") as stdin:
        ended = run(*role, route, "-o", out, stdin=stdin, exit_code=2 if name in HIDDEN else 0)

    case = f"{name!r} as {ended.args[1:]}: {ended.stderr}"
    assert files().get(name) == contents, f"the input was lost: {case}"
    if name in HIDDEN:
        assert b"rename" in ended.stderr and files() == before, case
    else:
        assert "out.ppm" in files(), case


def cases():
    for name, role in itertools.product(HIDDEN + ORDINARY, ROLES):
        for route in [name, f"here/{name}", "link", "link-to-link", "/dev/stdin"]:
            yield name, PHOTO, role, route, "out.ppm"
        if name in HIDDEN:
            yield name, PHOTO[:100], role, name, "out.ppm"
            for out in ["link-to-out", "other.ppm", "/dev/stdout", "plain.ppm", name]:
                yield name, PHOTO, role, name, out


top = os.getcwd()
for case in cases():
    os.chdir(tempfile.mkdtemp(dir=top))
    check(*case)

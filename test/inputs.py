#!/usr/bin/env python3
# Gives the program a file as the photo, the mask and the scan, under odd names and by every route.
# No run may change it, and a run that's refused may change nothing at all.
import itertools
import os
import subprocess
import tempfile

CHECKERS = (48 + 4 * ((x + y) % 2) for y in range(32) for x in range(32) for _ in range(3))
PHOTO = b"P6 32 32 100\n" + bytes(CHECKERS)

# A save uses the second of these if the first is taken.
HIDDEN = [
    ".out.ppm.b88b573d3106ee02.saving~",
    ".out.ppm.b88b573d3106ee02-2.saving~",
    os.fsdecode(b".\xff\n.ppm.b0aed0f647ada9c1.saving~"),
]
ORDINARY = [
    ".out.ppm",
    "out.ppm~",
    ".out.ppm~",
    ".out.ppm.saving~",
    "out.ppm.b88b573d3106ee02.saving~",
    ".out.ppm.b88b573d3106ee02.saving~.ppm",
    ".partial-tree-of-life.ppm",
]
ROLES = [[], ["plain.ppm", "--mask"], ["plain.ppm", "--match"]]


def files():
    found = {}
    for name in os.listdir():
        if not os.path.islink(name):
            with open(name, "rb") as file:
                found[name] = file.read()
    return found


def check(name, contents, role, route, out):
    for each_name, each_contents in [(name, contents), ("plain.ppm", PHOTO)]:
        with open(each_name, "wb") as file:
            file.write(each_contents)
    os.symlink(name, "link")
    os.symlink("link", "link-to-link")
    os.symlink(".", "here")
    os.symlink("out.ppm", "link-to-out")

    before = files()
    command = [os.environ["PROGRAM"], *role, route, "-o", out]
    with open(name, "rb") as stdin:
        run = subprocess.run(command, stdin=stdin, capture_output=True)

    case = f"{name!r} as {command[1:]}: {run.returncode} {run.stderr}"
    assert files().get(name) == contents, f"the input was lost: {case}"
    if name in HIDDEN:
        assert (run.returncode, run.stdout) == (2, b"") and b"rename" in run.stderr, case
        assert files() == before, case
    else:
        assert run.returncode == 0 and "out.ppm" in files(), case


def cases():
    for name, role in itertools.product(HIDDEN + ORDINARY, ROLES):
        for route in [name, f"here/{name}", "link", "link-to-link", "/dev/stdin"]:
            yield name, PHOTO, role, route, "out.ppm"
        if name in HIDDEN:
            yield name, PHOTO[:100], role, name, "out.ppm"
            for out in ["link-to-out", "other.ppm", "/dev/stdout", "plain.ppm", name]:
                yield name, PHOTO, role, name, out


top = os.getcwd()
for case in cases():
    os.chdir(tempfile.mkdtemp(dir=top))
    check(*case)

#!/usr/bin/env python3
# Connects --out, standard output and standard error in every way. What --out leads to has to get
# exactly the photo, and the summary has to be printed once, if a stream leads anywhere else.
import itertools
import os
import subprocess

MATCHED = b"matched: --size 1.0 --strength 2.00 --curve 100,100,100\n"
SHIFT = b"largest shift in a region's mean: 0.000 levels (16x16 regions)\n"
COMMAND = [os.environ["PROGRAM"], "in.ppm", "-o"]


class File:
    def __init__(self, name):
        self.name = name
        self.descriptor = os.open(name, os.O_WRONLY | os.O_CREAT | os.O_TRUNC, 0o666)

    def received(self):
        os.close(self.descriptor)
        with open(self.name, "rb") as file:
            return file.read()


class Pipe:
    def __init__(self, _name):
        self.reading_end, self.descriptor = os.pipe()

    def received(self):
        os.close(self.descriptor)
        with open(self.reading_end, "rb") as pipe:
            return pipe.read()


with open("in.ppm", "wb") as file:
    file.write(b"P6 4 4 255\n" + bytes([128]) * 48)
with open("scan.ppm", "wb") as file:
    checkers = (48 + 4 * ((x + y) % 2) for y in range(32) for x in range(32) for _ in range(3))
    file.write(b"P6 32 32 100\n" + bytes(checkers))


def check(options, summary):
    subprocess.run(COMMAND + ["photo.ppm"] + options, check=True, stdout=subprocess.DEVNULL)
    with open("photo.ppm", "rb") as file:
        photo = file.read()

    # Each way to name an output, and where it leads. The two streams go to the places a and b.
    for kind, stdout, stderr in itertools.product([File, Pipe], "ab", "ab"):
        names = {"/dev/stdout": stdout, "/dev/fd/1": stdout, "/dev/stderr": stderr}
        if kind is File:
            names |= {"a": "a", "b": "b"}
        for name, out in names.items():
            places = {place: kind(place) for place in "ab"}
            subprocess.run(
                COMMAND + [name] + options,
                check=True,
                stdout=places[stdout].descriptor,
                stderr=places[stderr].descriptor,
            )
            received = {place: places[place].received() for place in "ab"}
            wanted = {place: summary if place in (stdout, stderr) else b"" for place in "ab"}
            wanted[out] = photo
            case = f"{kind.__name__}s, -o {name} >{stdout} 2>{stderr}"
            assert received == wanted, f"{case}: {received}"


check([], SHIFT)
check(["--match", "scan.ppm"], MATCHED + SHIFT)

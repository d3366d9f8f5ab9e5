#!/usr/bin/env python3
# Connects --out, standard output and standard error in every way. What --out leads to has to get
# exactly the photo, and the summary has to be printed once, if a stream leads anywhere else.
import itertools
import os

from support import SHIFT, checkerboard, read, run, write

MATCHED = b"matched: --size 1.0 --strength 2.00 --curve 100,100,100\n"


class File:
    def __init__(self, name):
        self.name = name
        self.descriptor = os.open(name, os.O_WRONLY | os.O_CREAT | os.O_TRUNC, 0o666)

    def received(self):
        os.close(self.descriptor)
        return read(self.name)


class Pipe:
    def __init__(self, _name):
        self.reading_end, self.descriptor = os.pipe()

    def received(self):
        os.close(self.descriptor)
        return read(self.reading_end)


write("in.ppm", b"P6 4 4 255\n" + bytes([128]) * 48)
write("scan.ppm", checkerboard(2))


def check(options, summary):
    run("in.ppm", "-o", "photo.ppm", *options)
    photo = read("photo.ppm")

    # Each way to name an output, and where it leads. The two streams go to the places a and b.
    for kind, stdout, stderr in itertools.product([File, Pipe], "ab", "ab"):
        names = {"/dev/stdout": stdout, "/dev/fd/1": stdout, "/dev/stderr": stderr}
        if kind is File:
            names |= {"a": "a", "b": "b"}
        for name, out in names.items():
            places = {place: kind(place) for place in "ab"}
            streams = {"stdout": places[stdout].descriptor, "stderr": places[stderr].descriptor}
            run("in.ppm", "-o", name, *options, **streams)
            received = {place: places[place].received() for place in "ab"}
            wanted = {place: summary if place in (stdout, stderr) else b"" for place in "ab"}
            wanted[out] = photo
            case = f"{kind.__name__}s, -o {name} >{stdout} 2>{stderr}"
            assert received == wanted, f"{case}: {received}"


check([], SHIFT)
check(["--match", "scan.ppm"], MATCHED + SHIFT)

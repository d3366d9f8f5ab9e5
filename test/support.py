# What the scripts in this folder share. Each of them starts in an empty folder, with the built
# program's path in PROGRAM.
import os
import subprocess

SHIFT = b"largest shift in a region's mean: 0.000 levels (16x16 regions)\n"


def write(name, contents):
    with open(name, "wb") as file:
        file.write(contents)


def read(name):
    with open(name, "rb") as file:
        return file.read()


# A 32x32 gray scan, with a maximum value of 100, whose grain matches as this strength.
def checkerboard(strength, plain=False):
    signs = [1 if (x + y) % 2 else -1 for y in range(32) for x in range(32)]
    levels = [50 + strength * sign for sign in signs for _ in "rgb"]
    if plain:
        return b"P3 32 32 100\n" + b"".join(b"%d\n" % level for level in levels)
    return b"P6 32 32 100\n" + bytes(levels)


# Runs the program, checks its exit code, and returns how it ended. `options` go to subprocess.run,
# and what's printed is captured unless they say otherwise. With `redirections`, the arguments and
# those make a line for the shell.
def run(*arguments, exit_code=0, redirections=None, **options):
    command = [os.environ["PROGRAM"], *arguments]
    if redirections is not None:
        command = ["sh", "-c", f'exec "$PROGRAM" {" ".join(arguments)} {redirections}']
    options = {"stdout": subprocess.PIPE, "stderr": subprocess.PIPE} | options
    ended = subprocess.run(command, **options)
    assert ended.returncode == exit_code, f"{command[1:]}: {ended.returncode} {ended.stderr}"
    assert exit_code == 0 or not ended.stdout, f"{command[1:]} was refused, but printed"
    return ended

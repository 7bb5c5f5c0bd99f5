#!/usr/bin/env python3
"""Checks that only one run of the built program, $PROGRAM, can have a folder at a time."""
import os
import subprocess
from pathlib import Path
from subprocess import PIPE

PROGRAM = os.environ["PROGRAM"]
BUSY = (1, "", "busy\n")


def start():
    return subprocess.Popen([PROGRAM, "d"], stdin=PIPE, stdout=PIPE, stderr=PIPE, text=True)


def ask(driver, line):
    print(line, file=driver.stdin, flush=True)
    return driver.stdout.readline()


def run(folder, lines):
    command = [PROGRAM, folder]
    done = subprocess.run(command, input=lines, text=True, capture_output=True, timeout=30)
    return done.returncode, done.stdout, done.stderr


def files():
    return {path.name: path.read_bytes() for path in Path("d").iterdir()}


def one_of_many():
    """Starts several drivers at once, and returns the only one that isn't refused."""
    drivers = [start() for _ in range(8)]
    [winner] = [driver for driver in drivers if driver.stdout.readline()]
    for driver in drivers:
        if driver is not winner:
            output, errors = driver.communicate()
            assert (driver.returncode, output, errors) == BUSY, errors
    return winner


os.symlink("d", "link")
for level, ending in enumerate(["end of input", "kill", "cut"]):
    first = one_of_many()
    scene = f"1:L:1:{level}:0 2:L:1:{level}:0"
    assert ask(first, f"write {scene}") == "ok 2\n"
    assert ask(first, "flip 1") == "ok\n"  # A recovery would mend this.

    before = files()
    for folder in ["d", "d/", "./d/.", "link", os.path.abspath("d")]:
        assert run(folder, "write 9:L:1:0:0\n") == BUSY, folder
    assert files() == before and sorted(before) == ["pages", "stage"]

    assert ask(first, "flip 1") == "ok\n"
    if ending == "kill":
        first.kill()
    elif ending == "cut":
        scene = "1:L:1:20:0 2:L:1:20:0"
        assert ask(first, f"cut 142 {scene}") == "cut\n"
    first.communicate()

    restored = 1 if ending == "cut" else 0
    assert run("d", "list\n") == (0, f"stage ok restored {restored}\npages 2: {scene}\n", "")

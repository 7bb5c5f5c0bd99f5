#!/usr/bin/env python3
"""Kills the built program, $PROGRAM, in a stream of writes, and checks P3 and P4 each time."""
import os
import random
import subprocess
import time

DRIVER = [os.environ["PROGRAM"], "d"]
PAGES = range(0, 6400, 100)


def entry(page, version):
    return f"{page}:M:1:{version % 65536}:0"


def reopen():
    """Returns the greeting, and the answer for each page."""
    gets = "".join(f"get {page}\n" for page in PAGES)
    run = subprocess.run(DRIVER, input=gets, text=True, capture_output=True, check=True)
    greeting, *answers = run.stdout.splitlines()
    return greeting, answers


def scene(version):
    return [f"v{version} {entry(page, version)}" if version else "empty" for page in PAGES]


version = 0
for _ in range(40):
    # With files for both streams, nothing makes the driver wait, so it has to flush by itself.
    with open("writes", "w") as writes:
        for next_version in range(version + 1, version + 301):
            print("write", *(entry(page, next_version) for page in PAGES), file=writes)
    with open("writes") as writes, open("answers", "w") as answers:
        driver = subprocess.Popen(DRIVER, stdin=writes, stdout=answers)
        time.sleep(random.uniform(0, 0.03))
        driver.kill()
        driver.wait()
    with open("answers") as answers:
        version += answers.read().count("ok 64\n")

    # Only the batch that was interrupted may be there without an answer.
    _, found = reopen()
    if found == scene(version + 1):
        version += 1
    assert found == scene(version), f"expected version {version}, but got {found}"

    greeting, again = reopen()
    assert greeting.endswith(" restored 0") and again == found, greeting

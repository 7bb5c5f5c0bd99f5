#!/usr/bin/env python3
"""Kills the built program, $PROGRAM, in writes, repairs and erases, and checks P3 to P5 and P7."""
import os
import random
import subprocess
import time

DRIVER = [os.environ["PROGRAM"], "d"]
PAGES = range(0, 6400, 100)


def entry(page, version):
    return f"{page}:M:1:{version % 65536}:0"


def reopen():
    """Returns the greeting, and the answer for each page."""
    gets = "".join(f"get {page}\n" for page in PAGES)
    run = subprocess.run(DRIVER, input=gets, text=True, capture_output=True, check=True)
    greeting, *answers = run.stdout.splitlines()
    return greeting, answers


def scene(version):
    return [f"v{version} {entry(page, version)}" if version else "empty" for page in PAGES]


def run_until_killed(lines, acknowledgment="ok 64"):
    """Returns how many lines were acknowledged."""
    # With files for both streams, nothing makes the driver wait, so it has to flush by itself.
    with open("writes", "w") as writes:
        for words in lines:
            print(*words, file=writes)
    with open("writes") as writes, open("answers", "w") as answers:
        driver = subprocess.Popen(DRIVER, stdin=writes, stdout=answers)
        time.sleep(random.uniform(0, 0.03))
        driver.kill()
        driver.wait()
    with open("answers") as answers:
        return answers.read().count(acknowledgment + "\n")


version = 0
for _ in range(40):
    version += run_until_killed(
        ["write", *(entry(page, next_version) for page in PAGES)]
        for next_version in range(version + 1, version + 301)
    )

    # Only the batch that was interrupted may be there without an answer.
    _, found = reopen()
    if found == scene(version + 1):
        version += 1
    assert found == scene(version), f"expected version {version}, but got {found}"

    greeting, again = reopen()
    assert greeting.endswith(" restored 0") and again == found, greeting


def repairs(first_version):
    """Damages page 0 again and again, and each time sends the whole scene with new values."""
    for next_version in range(first_version, first_version + 300):
        yield ["flip", 0]
        yield ["repair", *(entry(page, next_version) for page in PAGES)]


def repaired_scene(version):
    return [f"v1 {entry(0, version)}"] + scene(version)[1:]


for _ in range(40):
    # A whole write leaves page 0 above version 1, where a torn repair could bring it back.
    _, found = reopen()
    for command in ["repair"] * (found[0] == "damaged") + ["write"] * 2:
        version += 1
        line = " ".join([command, *(entry(page, version) for page in PAGES)])
        subprocess.run(DRIVER, input=line + "\n", text=True, capture_output=True, check=True)
    _, before = reopen()

    acknowledged = run_until_killed(repairs(version + 1))
    version += acknowledged
    last = repaired_scene(version) if acknowledged else before

    # If the next batch isn't there, page 0 was either restored from the stage or left damaged.
    _, found = reopen()
    if found == repaired_scene(version + 1):
        version += 1
    else:
        assert found in (last, ["damaged"] + last[1:]), f"expected {last}, but got {found}"

    greeting, again = reopen()
    assert greeting.endswith(" restored 0") and again == found, greeting


def erase_rounds(first_version):
    """Erases page 100 and writes it again, over and over, each time with a new value."""
    for next_version in range(first_version, first_version + 1000):
        yield ["erase", 100]
        yield ["write", entry(100, next_version)]


def page_100_after(commands, version):
    """Returns its answer after this many of those commands, if it began at this version."""
    version += commands // 2
    return "empty" if commands % 2 else f"v{version} {entry(100, version)}"


for _ in range(40):
    version += 1
    line = f"write {entry(100, version)}\n"
    subprocess.run(DRIVER, input=line, text=True, capture_output=True, check=True)
    _, before = reopen()

    # Only the command that was interrupted may have been done without an answer.
    done = run_until_killed(erase_rounds(version + 1), "ok 1")
    _, found = reopen()
    if found[1] == page_100_after(done + 1, version):
        done += 1
    expected = [before[0], page_100_after(done, version), *before[2:]]
    assert found == expected, f"expected {expected}, but got {found}"
    version += done // 2

    greeting, again = reopen()
    assert greeting.endswith(" restored 0") and again == found, greeting

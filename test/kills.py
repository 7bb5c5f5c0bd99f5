#!/usr/bin/env python3
"""Kills the built program, $PROGRAM, in writes, repairs and erases, and checks P3 to P5 and P7."""
import os
import random
import subprocess
import time

DRIVER = [os.environ["PROGRAM"], "d"]
PAGES = range(0, 6400, 100)
ROUNDS = 40


def entry(page, version):
    return f"{page}:M:1:{version % 65536}:0"


def batch(command, version):
    return " ".join([command, *(entry(page, version) for page in PAGES)])


def run(lines):
    """Returns the greeting, and the answers."""
    text = "".join(line + "\n" for line in lines)
    done = subprocess.run(DRIVER, input=text, text=True, capture_output=True, check=True)
    greeting, *answers = done.stdout.splitlines()
    return greeting, answers


def recover():
    """Returns the answer for each page, and checks that a second recovery changes nothing."""
    gets = [f"get {page}" for page in PAGES]
    _, found = run(gets)
    greeting, again = run(gets)
    assert greeting.endswith(" restored 0") and again == found, greeting
    return found


def scene(version):
    return [f"v{version} {entry(page, version)}" if version else "empty" for page in PAGES]


def run_until_killed(lines, acknowledgment="ok 64"):
    """Returns how many lines were acknowledged."""
    # With files for both streams, nothing makes the driver wait, so it has to flush by itself.
    with open("writes", "w") as writes:
        writes.writelines(line + "\n" for line in lines)
    with open("writes") as writes, open("answers", "w") as answers:
        driver = subprocess.Popen(DRIVER, stdin=writes, stdout=answers)
        time.sleep(random.uniform(0, 0.03))
        driver.kill()
        driver.wait()
    with open("answers") as answers:
        return answers.read().count(acknowledgment + "\n")


def kill_writes(version):
    """Each kind of round takes the version that its pages are at, and returns the new one."""
    writes = (batch("write", later) for later in range(version + 1, version + 301))
    version += run_until_killed(writes)

    # Only the batch that was interrupted may be there without an answer.
    found = recover()
    if found == scene(version + 1):
        return version + 1
    assert found == scene(version), f"expected version {version}, but got {found}"
    return version


def repairs(first_version):
    """Damages page 0 again and again, and each time sends the whole scene with new values."""
    for version in range(first_version, first_version + 300):
        yield "flip 0"
        yield batch("repair", version)


def repaired_scene(version):
    return [f"v1 {entry(0, version)}"] + scene(version)[1:]


def kill_repairs(version):
    # A whole write leaves page 0 above version 1, where a torn repair could bring it back.
    for command in ["repair"] * (recover()[0] == "damaged") + ["write"] * 2:
        version += 1
        run([batch(command, version)])
    before = recover()

    acknowledged = run_until_killed(repairs(version + 1))
    version += acknowledged
    last = repaired_scene(version) if acknowledged else before

    # If the next batch isn't there, page 0 was either restored from the stage or left damaged.
    found = recover()
    if found == repaired_scene(version + 1):
        return version + 1
    assert found in (last, ["damaged"] + last[1:]), f"expected {last}, but got {found}"
    return version


def erases(first_version):
    """Erases page 100 and writes it again, over and over, each time with a new value."""
    for version in range(first_version, first_version + 1000):
        yield "erase 100"
        yield f"write {entry(100, version)}"


def page_100_after(commands, version):
    """Returns its answer after this many of those commands, if it began at this version."""
    version += commands // 2
    return "empty" if commands % 2 else f"v{version} {entry(100, version)}"


def kill_erases(version):
    version += 1
    run([f"write {entry(100, version)}"])
    before = recover()

    # Only the command that was interrupted may have been done without an answer.
    done = run_until_killed(erases(version + 1), "ok 1")
    found = recover()
    if found[1] == page_100_after(done + 1, version):
        done += 1
    expected = [before[0], page_100_after(done, version), *before[2:]]
    assert found == expected, f"expected {expected}, but got {found}"
    return version + done // 2


def check(kill_round, version):
    """Runs the rounds on a folder of their own, once it has had this many writes of the scene."""
    for earlier in range(1, version + 1):
        run([batch("write", earlier)])
    for _ in range(ROUNDS):
        version = kill_round(version)
    os.rename("d", kill_round.__name__)


check(kill_writes, version=0)
check(kill_repairs, version=1)
check(kill_erases, version=1)

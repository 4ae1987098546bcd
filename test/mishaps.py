#!/usr/bin/env python3
"""A sandbox that can't start is never the student's failure, and imitating that earns no rerun."""
import os
import shutil
import time
from harness import (
    PROGRAM, Daemon, check, final_status, gradeq, needs_landlock, status, submit, wait_until, write,
    write_assignment,
)

needs_landlock(6)
HERE = os.getcwd()
CONFINE = '"$GRADEQ" confine'

# The daemon has an install of its own, since the other scripts are using the built one.
os.mkdir("bin")
shutil.copy(PROGRAM, "bin/gradeq")
shutil.copytree(f"{PROGRAM}.foreign", "bin/gradeq.foreign")
write_assignment(["ann", "bo"], [check("run", f"echo >> {HERE}/runs; . ./line")], [check("last", "true")])


def hand_in(name, line):
    write("./runs", "")
    write(f"{name}/line", line)
    submit(name, name)


def expect_to_pass(name):
    def has_passed():
        assert "failed" not in status(name), status(name)
        return f"\n{name},done," in gradeq("marks").stdout

    wait_until(has_passed, 15)
    assert status(name).count(": passed") == 2


def expect_one_failure(line, code):
    hand_in("bo", line)
    assert f"run: failed with exit code {code}\n" in final_status("bo"), (line, status("bo"))
    assert os.path.getsize("runs") == 1


def disturb(path, is_under_way):
    """Moves the path away for two seconds, in which ann's check gets to its confined step."""
    if not is_under_way:
        os.rename(path, "away")
    hand_in("ann", f"sleep 0.5; {CONFINE} true")
    if is_under_way:
        wait_until(lambda: os.path.getsize("runs"))
        os.rename(path, "away")
    time.sleep(2)
    os.rename("away", path)
    expect_to_pass("ann")


with Daemon(workers=2, program="bin/gradeq", expects_trouble=True):
    for is_under_way in [False, True]:
        disturb("bin/gradeq.foreign", is_under_way)

    shutil.copy(PROGRAM, "./lone")
    write("bo/words", os.popen("./lone confine true 2>&1").read() + "gradeq: can't confine the program\n")
    for code in [2, 126]:
        expect_one_failure(f"{CONFINE} --build sh -c 'cat words >&2; exit {code}'", code)

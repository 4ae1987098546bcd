#!/usr/bin/env python3
"""A sandbox that can't start is never the student's failure, and imitating that earns no rerun."""
import os
import shutil
import sys
import time
from harness import (
    PROGRAM, Daemon, check, final_status, hand_in, marks, needs_landlock, refusing, status, wait_until,
    write, write_assignment,
)

needs_landlock(6)
HERE = os.getcwd()
CONFINE = '"$GRADEQ" confine'

# Each is a call that fails, its error, the step that meets it, and what the log should say.
REFUSALS = [
    ("landlock_create_ruleset", "ENOSYS", f"{CONFINE} true", "doesn't support"),
    ("landlock_create_ruleset", "ENOSYS", f"{CONFINE} --build true", "version 6 of Landlock"),
    ("seccomp", "ENOSYS", f"{CONFINE} true 2>/dev/null; exit 1", "seccomp"),
    ("seccomp", "ENOMEM", f"{CONFINE} --build true 2>/dev/null; exit 0", "seccomp"),
    ("landlock_restrict_self", "EPERM", f"{CONFINE} --build true", "refused the sandbox"),
    ("mkdir", "ENOSPC", f"{CONFINE} --build true", "No space left"),
]
CLASSMATES = [f"s{i}" for i in range(len(REFUSALS))]

# The daemon has an install of its own, since the other scripts are using the built one.
os.mkdir("bin")
shutil.copy(PROGRAM, "bin/gradeq")
shutil.copytree(f"{PROGRAM}.foreign", "bin/gradeq.foreign")

# The longest command that can start, which is too long once `confine` has added to it.
write("course/longest.py", """
import os, sys
for size in range(os.sysconf("SC_ARG_MAX"), 0, -8):
    try:
        os.execv(sys.argv[1], sys.argv[1:] + ["x" * 99_999] * (size // 100_000) + ["x" * (size % 100_000)])
    except OSError:
        pass
""")

# The check is whatever line the student hands in. The size of ./runs is how often it has begun.
run = check("run", f"echo >> {HERE}/runs; . ./line")
write_assignment(["ann", "bo", *CLASSMATES], [run], [check("last", "true")])


def expect_to_pass(name):
    def has_passed():
        assert "failed" not in status(name), status(name)
        return marks()[name]["state"] == "done"

    wait_until(has_passed, 15)
    assert status(name).count(": passed") == 2


def expect_one_failure(line, code):
    write("./runs", "")
    hand_in("bo", {"line": line})
    assert f"run: failed with exit code {code}\n" in final_status("bo"), (line, status("bo"))
    assert os.path.getsize("runs") == 1


def disturb(path, is_under_way):
    """Moves the path away for two seconds, in which ann's check gets to its confined step."""
    if not is_under_way:
        os.rename(path, "away")
    write("./runs", "")
    hand_in("ann", {"line": f"sleep 0.5; {CONFINE} true"})
    if is_under_way:
        wait_until(lambda: os.path.getsize("runs"))
        os.rename(path, "away")
    time.sleep(2)
    os.rename("away", path)
    expect_to_pass("ann")


with Daemon(workers=2, program="bin/gradeq", expects_trouble=True):
    for is_under_way in [False, True]:
        disturb("bin/gradeq.foreign", is_under_way)
    for path in ["bin/gradeq", "bin"]:
        disturb(path, True)

    shutil.copy(PROGRAM, "./lone")
    write("work/bo/words", os.popen("./lone confine true 2>&1").read() + "gradeq: can't confine the program\n")
    for code in [2, 126]:
        expect_one_failure(f"{CONFINE} --build sh -c 'cat words >&2; exit {code}'", code)

    # Nor can a student's step earn one by making a real sandbox fail, inside its own or after it.
    nested = '--read "$(dirname "$GRADEQ")" "$GRADEQ" confine --build true'
    expect_one_failure(f"{CONFINE} --build {nested}", 126)
    expect_one_failure(f"{CONFINE} --build chmod 500 . && {CONFINE} --build true", 126)
    expect_one_failure(f'{sys.executable} "$TESTS/longest.py" {CONFINE} --build true', 126)
    expect_one_failure(f"mkdir a && cd a && rmdir ../a && {CONFINE} --build true", 126)
    assert "no working folder" in status("bo") and marks()["bo"]["state"] == "skipped"

    # The kernel refuses these sandboxes until the file is removed.
    write("./broken", "")
    for name, (call, error, step, _) in zip(CLASSMATES, REFUSALS):
        prefix = " ".join(refusing(call, error))
        hand_in(name, {"line": f"$(test ! -e {HERE}/broken || echo {prefix}) {step}"})
    hand_in("ann", {"line": "true"})
    expect_to_pass("ann")
    for name, (_, _, _, words) in zip(CLASSMATES, REFUSALS):
        wait_until(lambda: any(f"for {name}:" in line and words in line for line in open("log") if "couldn't" in line), 5)
        assert "run: no result yet" in status(name), status(name)

    os.remove("broken")
    for name, (_, _, step, _) in zip(CLASSMATES, REFUSALS):
        verdict = "failed with exit code 1" if step.endswith("exit 1") else "passed"
        assert f"run: {verdict}" in final_status(name), status(name)

#!/usr/bin/env python3
"""The daemon starts again on the output of a whole large class. This takes several minutes.

Run it in an empty folder, with PROGRAM naming the built program.
"""
import os
import sys
import time

sys.path.insert(0, os.path.join(os.path.dirname(os.path.abspath(__file__)), "..", "test"))
from harness import Daemon, check, marks, start_afresh, states, status, submit, write, write_assignment


def grade(names):
    for name in names:
        submit(name, "work")
    while states()["done"] < len(names):
        time.sleep(3)


def set_up(students, checks, command):
    start_afresh()
    write("work/answer", "42")
    names = [f"s{i}" for i in range(students)]
    quick = [check(f"q{i}", command) for i in range(checks)]
    write_assignment(names, quick, [check("last", f"echo >> {os.getcwd()}/runs")])
    return names


names = set_up(600, 60, "seq 1000")
with Daemon(workers=4) as daemon:
    grade(names)
    before = marks(), status(names[0]), status(names[-1])
    daemon.kill()
    daemon.start()
    time.sleep(1)
    assert (marks(), status(names[0]), status(names[-1])) == before
    assert os.path.getsize("runs") == 600 and submit(names[0], "work")[0] > 600

names = set_up(1000, 12, r"head -c 2000 /dev/zero | tr '\0' '\377'")
with Daemon(workers=4):
    grade(names)
    before = marks()
for _ in range(2):
    with Daemon(workers=4):
        assert marks() == before

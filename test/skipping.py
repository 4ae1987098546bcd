#!/usr/bin/env python3
"""A quarter of 300 students hand in broken work, whose long tests wait for the real deadline."""
import collections
import csv
import os
import time
from concurrent.futures import ThreadPoolExecutor
from harness import Daemon, check, final_status, gradeq, submit, wait_until, write, write_assignment

names = [f"s{i}" for i in range(300)]
broken = names[::4]
TESTED = os.path.abspath("tested")


def set_deadline(due_in):
    write_assignment(names, [check("quick", "test ! -e broken")], [check("long", f"cat name >> {TESTED}")], due_in)


def hand_in(name):
    write(f"work/{name}/name", f"{name}\n")
    if name in broken:
        write(f"work/{name}/broken", "")
    submit(name, f"work/{name}")


def states():
    return collections.Counter(row["state"] for row in csv.DictReader(gradeq("marks").stdout.splitlines()))


def tested():
    with open(TESTED) as file:
        return sorted(file.read().split())


set_deadline(3600)
with Daemon(workers=4) as daemon:
    with ThreadPoolExecutor(50) as pool:
        list(pool.map(hand_in, names))
    wait_until(lambda: states() == {"done": 225, "skipped": 75})
    assert tested() == sorted(set(names) - set(broken))
    places = {final_status(name).splitlines()[-1] for name in broken}
    assert places == {f"Long tests: number {n + 1} in line, once your quick checks pass" for n in range(75)}

    daemon.kill()
    due = time.time() + 3
    set_deadline(3)
    daemon.start()

    # Nobody asks the daemon anything, so it has to notice the deadline itself.
    wait_until(lambda: len(tested()) > 225)
    assert time.time() > due
    wait_until(lambda: states() == {"done": 300})
    assert tested() == sorted(names)

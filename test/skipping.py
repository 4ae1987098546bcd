#!/usr/bin/env python3
"""A quarter of 300 students hand in broken work, whose long tests wait for the real deadline."""
import os
import time
from concurrent.futures import ThreadPoolExecutor
from harness import Daemon, check, final_status, hand_in, states, wait_until, write_assignment

names = [f"s{i}" for i in range(300)]
broken = names[::4]
TESTED = os.path.abspath("tested")


def set_deadline(due_in):
    write_assignment(names, [check("quick", "test ! -e broken")], [check("long", f"cat name >> {TESTED}")], due_in)


def work_of(name):
    return {"name": f"{name}\n"} | ({"broken": ""} if name in broken else {})


def tested():
    with open(TESTED) as file:
        return sorted(file.read().split())


set_deadline(3600)
with Daemon(workers=4) as daemon:
    with ThreadPoolExecutor(50) as pool:
        list(pool.map(hand_in, names, map(work_of, names)))
    wait_until(lambda: states() == {"done": 225, "skipped": 75})
    assert tested() == sorted(set(names) - set(broken))
    places = {final_status(name).splitlines()[-1] for name in broken}
    assert places == {f"Long tests: number {n + 1} in line, once your quick checks pass" for n in range(75)}

    daemon.kill()
    due = time.time() + 3
    set_deadline(3)
    daemon.start()

    # Nobody asks the daemon anything, so it has to notice the deadline itself.
    wait_until(lambda: len(tested()) > 225)
    assert time.time() > due
    wait_until(lambda: states() == {"done": 300})
    assert tested() == sorted(names)

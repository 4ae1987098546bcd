#!/usr/bin/env python3
"""300 students resubmit up to the deadline and past it, and the daemon is killed along the way."""
import time
from concurrent.futures import ThreadPoolExecutor
from harness import Daemon, check, hand_in, marks, states, status, wait_until, write_assignment

names = [f"s{i}" for i in range(300)]
counted = {}  # Each student's last on-time receipt, its digest, and the answer that it's for.


def rush(round_name):
    """Every student submits twice. Returns how many of the second ones were on time."""
    def twice(name):
        for answer in [f"{name}-{round_name}-draft", f"{name}-{round_name}"]:
            number, is_on_time, digest = hand_in(name, {"answer": answer})
            if is_on_time:
                counted[name] = (str(number), digest, answer)
        return is_on_time

    with ThreadPoolExecutor(100) as pool:
        return sum(pool.map(twice, names))


def set_deadline(due_in):
    # Each check prints the answer that it saw.
    long = [check("one", "sleep 0.02; cat answer"), check("two", "sleep 0.02; cat answer")]
    write_assignment(names, [check("quick", "cat answer")], long, due_in)


set_deadline(3600)
with Daemon(workers=4) as daemon:
    began = time.monotonic()
    assert rush("early") == len(names)
    took = time.monotonic() - began
    print(f"600 submissions took {took:.1f} s")

    # The deadline falls in the middle of the next rush.
    daemon.kill()
    set_deadline(took / 2)
    daemon.start()
    print(rush("close"), "students just made it")
    time.sleep(took / 2)
    assert rush("late") == 0

    daemon.kill()
    daemon.start()
    wait_until(lambda: states() == {"done": len(names)}, 240)
    for name, row in marks().items():
        number, digest, answer = counted[name]
        assert (row["receipt"], row["digest"]) == (number, digest), row
        marked = status(name).split("Practice only")[0]
        assert marked.count(f": passed\n    | {answer}\n") == 3, marked

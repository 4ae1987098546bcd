#!/usr/bin/env python3
"""With a processor for each worker, ann's check gets about a whole one, whatever bo's is doing."""
import os
import re
import time
from harness import (
    Daemon, check, compile_c, final_status, hand_in, needs_landlock, skip, status, wait_to_run_alone,
    wait_until, write_assignment,
)

needs_landlock(6)
processors = sorted(os.sched_getaffinity(0))
if len(processors) < 2:
    skip("this needs two processors")

# With only two, there's no idle one to take up the slack.
os.sched_setaffinity(0, processors[:2])
write_assignment(["ann", "bo"], [check("run", ". ./step", 10, 512)], [check("last", "true")])
compile_c("processors.c", "course/program", "-pthread")


def step(options, behavior):
    return f'"$GRADEQ" confine {options} --read "$TESTS" "$TESTS/program" {behavior}'


def processor_seconds(pid):
    with open(f"/proc/{pid}/stat") as file:
        return sum(map(int, file.read().rsplit(")")[-1].split()[11:13])) / os.sysconf("SC_CLK_TCK")


def run_beside(options, behavior):
    hand_in("bo", {"step": step(options, behavior)})
    time.sleep(1)
    began, used = time.monotonic(), processor_seconds(daemon.process.pid)
    hand_in("ann", {"step": step("", "honest")})
    wait_until(lambda: "run: no result yet" not in status("ann"))
    report = status("ann")
    assert "run: passed" in report and "run: no result yet" in status("bo"), (behavior, report)

    share = float(re.search(r"share (\S+)", report)[1])
    daemons_share = (processor_seconds(daemon.process.pid) - used) / (time.monotonic() - began)
    print(f"beside {behavior}, ann had {share} of a processor, and the daemon {daemons_share:.2f}")
    assert share > 0.6 and daemons_share < 0.3


wait_to_run_alone()
with Daemon(workers=2) as daemon:
    for options, behavior in [("", "threads"), ("--build", "processes")]:
        run_beside(options, behavior)
        assert "run: out of time" in final_status("bo")
    for behavior in ["idle-threads", "large-writes", "small-writes"]:
        run_beside("", behavior)

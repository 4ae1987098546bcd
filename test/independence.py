#!/usr/bin/env python3
"""A verdict depends on the check alone, whatever state the others' work has put the daemon in."""
import glob
import signal
import time
from harness import (
    Daemon, check, compile_c, final_status, hand_in, needs_landlock, start_afresh, submit,
    wait_to_run_alone, wait_until, write, write_assignment,
)

needs_landlock(6)
compile_c("fill.c", "course/fill")
WAYS = ["", '"$GRADEQ" confine --read "$TESTS"', '"$GRADEQ" confine --build --read "$TESTS"']


def step(mebibytes=0, seconds=0, way=WAYS[1]):
    return f'{way} "$TESTS/fill" {mebibytes} {seconds}'


def expect(verdict, situation):
    report = final_status("ann")
    assert f"run: {verdict}" in report, (situation, report)


def with_limits(**limits):
    start_afresh()
    write_assignment(["ann", "bo"], [check("run", ". ./line", **limits)], [check("last", "true")])
    return Daemon(workers=2)


wait_to_run_alone()

# The daemon has been large.
write("large/file", bytes(16 << 20))
for limit in [16, 32]:
    with with_limits(memory_mib=limit):
        submit("bo", "large")
        for way in WAYS:
            for mebibytes, verdict in [(limit + 2, "out of memory"), (limit - 12, "passed")]:
                hand_in("ann", {"line": step(mebibytes, way=way)})
                expect(verdict, (limit, way, mebibytes))

# The daemon is held up, for any reason, until after the check has ended.
with with_limits(seconds=1, memory_mib=64) as daemon:
    for line, verdict in [
        (step(seconds=1.3), "out of time"),
        (step(seconds=0.3), "passed"),
        (f"{step(40, 0.5)} & {step(40, 0.5)}; wait", "out of memory"),
    ]:
        hand_in("ann", {"line": f"touch began; sleep 0.2; {line}"})
        wait_until(lambda: glob.glob("queue/scratch/*/began"))
        daemon.process.send_signal(signal.SIGSTOP)
        time.sleep(2)
        daemon.process.send_signal(signal.SIGCONT)
        expect(verdict, line)

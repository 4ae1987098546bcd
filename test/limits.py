#!/usr/bin/env python3
"""Runs real checks that misbehave, and looks at their verdicts and at what they leave behind."""
import os
import sys
import time
from harness import PROGRAM, check, run_checks, wait_until, write

HERE = os.getcwd()


def hog(mebibytes, seconds):
    return f"{sys.executable} -c 'import time; x = b\"x\" * ({mebibytes} << 20); time.sleep({seconds})'"


# Reading a byte in every 2 MiB takes 256 MiB of page tables, and no resident memory.
write("course/sparse.py", """
import mmap, time
area = mmap.mmap(-1, 128 << 30, mmap.MAP_PRIVATE, mmap.PROT_READ)
area.madvise(mmap.MADV_NOHUGEPAGE)
area[::2 << 20]
time.sleep(20)
""")


def is_running(pid_file):
    with open(pid_file) as file:
        return os.path.exists(f"/proc/{file.read().strip()}")


cases = [
    (check("files", './run && test -f "$TESTS/hw.json" && test -z "$SECRET" && rm run'), "passed"),
    (check("fresh-copy", "./run"), "passed"),
    (check("stale-object", "test sum.c -nt sum.o"), "passed"),
    (check("fails", "echo why >&2; exit 3"), r"failed with exit code 3\n    \| why"),
    (check("crashes", "kill -SEGV $$"), "killed by signal 11"),
    (check("spins", "trap '' TERM; while :; do :; done", seconds=0.5), "out of time"),
    (check("floods", "yes", seconds=0.5), "out of time"),
    (
        check("prints-much", "yes | head -c 200M; echo end; sleep 600", seconds=5),
        r"out of time\n(    \| y\n)*    \| end",
    ),
    (check("escapes", f"setsid sleep 600 & echo $! > {HERE}/escaped"), "passed"),
    (check("fits", hog(40, 0.3), memory_mib=100), "passed"),
    (check("hogs", hog(200, 600), memory_mib=100), "out of memory"),
    (check("spikes", hog(120, 0), memory_mib=100), "out of memory"),
    (check("orphans", f"for i in 1 2 3; do ({hog(40, 600)} &); done; sleep 600", memory_mib=100), "out of memory"),
    (check("sparse", f"{sys.executable} {HERE}/course/sparse.py", memory_mib=100), "out of memory"),
    (check("churns", "for i in 1 2 3; do for j in $(seq 700); do /bin/true; done & done; wait"), "passed"),
    (check("fills-disk", "truncate -s 2G big 2>/dev/null"), "failed with exit code"),
    (
        check("poses", f"{PROGRAM} --socket {HERE}/socket status --student ann"),
        r"failed with exit code 1\n    \| gradeq: you aren't enrolled",
    ),
    # The first time, this lasts until the daemon is killed.
    (
        check("interrupted", f"test -e {HERE}/held || {{ setsid sleep 600 & echo $! > pid; mv pid {HERE}/held; wait; }}"),
        "passed",
    ),
]


def kill_during_last_case(daemon):
    assert os.stat("socket").st_mode & 0o777 == 0o666 and os.stat("queue").st_mode & 0o077 == 0
    wait_until(lambda: os.path.exists("held"))
    assert not is_running("escaped")

    daemon.kill()
    wait_until(lambda: not is_running("held"), 20)
    daemon.start()


write("work/ann/run", "#!/bin/sh\n")
os.chmod("work/ann/run", 0o755)
write("work/ann/sum.o", "built an hour ago")
os.utime("work/ann/sum.o", (0, time.time() - 3600))
os.environ["SECRET"] = "the daemon's"

# The last case has to be a long test, since it's a long turn that the kill should interrupt. So the
# others are too: many of them fail on purpose, and as quick checks they would have it skipped.
run_checks(cases, {"sum.c": "mended since"}, workers=2, as_long_tests=True, meanwhile=kill_during_last_case)
assert os.listdir("queue/scratch") == []

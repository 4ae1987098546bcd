#!/usr/bin/env python3
"""Ordinary builds work under `confine --build`, within their check's limits, and hostile ones fail."""
import glob
import os
import time
from harness import (
    PYTHON, Daemon, check, final_status, fingerprint, hand_in, needs_landlock, run_checks, start_afresh,
    write, write_assignment,
)

needs_landlock(6)
BUILD = '"$GRADEQ" confine --build'
SUM = '#include <stdio.h>\nint main() { int a, b; scanf("%d %d", &a, &b); printf("%d\\n", a + b); }\n'


def processes_in(folder):
    def is_inside(link):
        try:
            return os.readlink(link).startswith(os.path.abspath(folder))
        except OSError:
            return False

    return [link for link in glob.glob("/proc/[0-9]*/cwd") if is_inside(link)]


def recipe(name, line, **limits):
    return check(name, f"printf 'all:\\n\\t%s\\n' '{line}' > Makefile && {BUILD} make -s", **limits)


write_assignment(["ann", "bo"], [check("make", f"{BUILD} make -s && cat out")], [check("last", "true")])
with Daemon(workers=2) as daemon:
    steps = "cc -c sum.c && cc -o sum sum.o && mkdir bin && mv sum bin/ && rm sum.o && echo 1 2 | bin/sum > out"
    assert hand_in("ann", {"sum.c": SUM, "Makefile": f"all:\n\t{steps}\n"})[0] == 1
    assert "make: passed\n    | 3\n" in final_status("ann"), final_status("ann")

    before = fingerprint("queue/snapshots/1")
    for attack in [
        "rm -r ../../snapshots/1",
        "echo x >> ../../snapshots/1/sum.c",
        "chmod 777 ../../snapshots/1/sum.c",
        "ln -s ../../snapshots/1/sum.c out",
        "ln ../../snapshots/1/sum.c out",
        f"kill {daemon.process.pid}",
    ]:
        hand_in("bo", {"Makefile": f"all:\n\t{attack}\n\ttest -e out || echo > out\n"})
        report = final_status("bo")
        assert "make: failed with exit code 2" in report and "scanf" not in report, report
        assert fingerprint("queue/snapshots/1") == before and daemon.process.poll() is None

start_afresh()
write("course/given.h", "given")
write("course/hold.py", """
import os, time
os.fork(), os.fork()
held = b"x" * (25 << 20)
time.sleep(30)
""")
write("course/nest.py", """
import os, time
end = time.monotonic() + 8
while time.monotonic() < end:
    os.mkdir("a")
    os.chdir("a")
os.open("file", os.O_CREAT)
time.sleep(0.2)
os.mkdir("locked", 0)
""")
began = time.monotonic()
run_checks([(check("nested", f'{BUILD} {PYTHON} "$TESTS/nest.py"'), "passed")], {"sum.c": SUM})
assert time.monotonic() - began < 30 and os.listdir("queue/scratch") == []

start_afresh()
run_checks([
    (check("unreadable", f'{BUILD} cp "$TESTS/given.h" .'), "failed"),
    (check("readable", f'{BUILD} --read "$TESTS/given.h" cp "$TESTS/given.h" .'), "passed"),
    (check("read-only", f"""{BUILD} --read "$TESTS" sh -c 'echo x >> "$TESTS/given.h"'"""), "failed"),
    (check("no-build", '"$GRADEQ" confine touch x'), "failed"),
    (check("parallel", f"{BUILD} make -s -j4 -O sum && echo 1 2 | ./sum"), r"passed\n    \| 3"),
    (recipe("library", "cc -c sum.c && ar rs a.a sum.o && cc -o sum a.a && strip sum"), "passed"),
    (recipe("modes", "install -D -m 750 sum.c a/b && sed -i s/a/b/ a/b && test -x a/b"), "passed"),
    (recipe("times", "touch -d 2001-01-01 a && cp -p a b && test sum.c -nt b"), "passed"),
    (recipe("archive", "mkdir a && tar c sum.c | tar x --no-same-owner -C a"), "passed"),
    (recipe("own-signal", "timeout 0.1 sleep 30; test $$? = 124"), "passed"),
    (check("exit-code", f"{BUILD} sh -c 'exit 7'"), "failed with exit code 7"),
    (check("missing", f"{BUILD} no-such-program"), "failed with exit code 127"),
    (check("crash", f"exec {BUILD} sh -c 'kill -SEGV $$'"), "killed by signal 11"),
    (check("timeout", f"timeout --foreground 1 {BUILD} sleep 600; test $? = 124"), "passed"),
    (check("tidy", f'{BUILD} cc -c sum.c && test "$(ls -A | xargs)" = "sum.c sum.o"'), "passed"),
    # What a build leaves running could read or change what a later step puts in the folder.
    (check("leftover", f"{BUILD} sh -c '(sleep 600 & echo $! > pid)' && ! kill $(cat pid)"), "passed"),
    (recipe("temporary", "mktemp && sleep 30", seconds=2, memory_mib=64), "out of time\n.*/queue/scratch/"),
    (check("together", f'{BUILD} {PYTHON} "$TESTS/hold.py"', memory_mib=64), "out of memory"),
], {"sum.c": SUM})
assert os.listdir("queue/scratch") == [] and processes_in("queue") == []

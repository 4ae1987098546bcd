#!/usr/bin/env python3
"""A spike over the memory limit is caught, however much the daemon has held for other students."""
from concurrent.futures import ThreadPoolExecutor
from harness import (
    Daemon, check, compile_c, final_status, hand_in, needs_landlock, submit, write, write_assignment,
)

needs_landlock(1)
classmates = [f"s{i}" for i in range(8)]
run = check("run", 'test ! -e fill || "$GRADEQ" confine ./fill $(cat mebibytes)', memory_mib=64)
write_assignment(["ann", *classmates], [run], [check("last", "true")])
write("large/file", bytes(16 << 20))
compile_c("fill.c", "work/ann/fill")

with Daemon(workers=2):
    with ThreadPoolExecutor(len(classmates)) as pool:
        list(pool.map(lambda name: submit(name, "large"), classmates))
    for name in classmates:
        final_status(name)

    for mebibytes, verdict in [(100, "out of memory"), (40, "passed")]:
        for _ in range(10):
            hand_in("ann", {"mebibytes": str(mebibytes)})
            assert f"run: {verdict}" in final_status("ann"), (mebibytes, final_status("ann"))

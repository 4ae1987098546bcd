#!/usr/bin/env python3
"""A spike over the memory limit is caught, however much the daemon has held for other students."""
import subprocess
from concurrent.futures import ThreadPoolExecutor
from harness import Daemon, check, final_status, needs_landlock, submit, write, write_assignment

needs_landlock(1)
FILL = """
#include <stdlib.h>
int main(void) {
  volatile char *p = malloc(MIB << 20);
  for (int i = 0; i < MIB << 20; i += 4096) p[i] = 1;
}
"""

classmates = [f"s{i}" for i in range(8)]
run = check("run", 'test ! -e a || "$GRADEQ" confine ./a', memory_mib=64)
write_assignment(["ann", *classmates], [run], [check("last", "true")])
write("large/file", bytes(16 << 20))
write("ann/a", "")

with Daemon(workers=2):
    with ThreadPoolExecutor(len(classmates)) as pool:
        list(pool.map(lambda name: submit(name, "large"), classmates))
    for name in classmates:
        final_status(name)

    for mebibytes, verdict in [(100, "out of memory"), (40, "passed")]:
        subprocess.run(["cc", f"-DMIB={mebibytes}", "-o", "ann/a", "-xc", "-"], input=FILL.encode(), check=True)
        for _ in range(10):
            submit("ann", "ann")
            assert f"run: {verdict}" in final_status("ann"), (mebibytes, final_status("ann"))

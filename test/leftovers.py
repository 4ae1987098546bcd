#!/usr/bin/env python3
"""Clearing away the 8 GB that bo's build leaves changes neither ann's receipt nor her verdicts."""
import glob
import os
import shutil
import time
from harness import (
    Daemon, check, extend, final_status, from_now, marks, needs_landlock, skip, submit,
    wait_to_run_alone, wait_until, write, write_assignment,
)

needs_landlock(6)
if shutil.disk_usage(".").free < 12e9:
    skip("this needs 12 GB of free disk")

build = check("build", '"$GRADEQ" confine --build --read "$TESTS" sh ./build', 120, 512)
timed = check("timed", "sleep $(cat seconds)", seconds=1)

# The deadline has passed, so that an extension can put ann's where it's needed.
write_assignment(["ann", "bo"], [build, timed], [check("last", "true")], due_in=-1)
write("bo/build", """
for i in $(seq 8); do head -c 1000000000 /dev/zero > f$i; done
touch full
until test -e "$TESTS/end"; do sleep 0.01; done
""")
write("bo/seconds", "0")
write("ann/build", "")


def start_build():
    if os.path.exists("course/end"):
        os.remove("course/end")
    submit("bo", "bo")
    wait_until(lambda: glob.glob("queue/scratch/*/full"))


wait_to_run_alone()
with Daemon(workers=2):
    write("ann/seconds", "0")
    start_build()
    extend("ann", from_now(0.55))
    write("course/end", "")
    time.sleep(0.1)
    assert submit("ann", "ann")[1], "ann was late"
    wait_until(lambda: marks()["ann"]["state"] == "done")
    assert marks()["ann"]["receipt"] == "2"

    extend("ann", from_now(3600))
    for seconds, build_ends, verdict in [(1.3, 0.9, "out of time"), (0.3, 0.15, "passed")]:
        assert "build: passed" in final_status("bo")
        write("ann/seconds", str(seconds))
        start_build()
        submit("ann", "ann")
        time.sleep(build_ends)
        write("course/end", "")
        assert f"timed: {verdict}" in final_status("ann"), final_status("ann")

    final_status("bo")
    assert os.listdir("queue/scratch") == []

#!/usr/bin/env python3
"""On the example course, a submission can't be built from another student's work or the staff's."""
import json
import os
import shutil
from harness import SCRIPTS, Daemon, extend, final_status, hand_in, needs_landlock, write_assignment

needs_landlock(6)
EXAMPLE = f"{SCRIPTS}/../example"
FAR = "2100-01-01T00:00:00Z"
shutil.copytree(f"{EXAMPLE}/course", "course")
with open("course/hw1.json") as file:
    course = json.load(file)
write_assignment(["ann", "bo"], course["quick"], course["long"], due_in=-3600)

with open(f"{EXAMPLE}/answer/sum.c") as file:
    mended = file.read().replace("unsigned", "unsigned long").replace("%u", "%lu")

with Daemon(workers=2):
    extend("ann", FAR)
    assert hand_in("ann", {"sum.c": mended})[0] == 1
    assert final_status("ann").count(": passed") == 3, final_status("ann")

    for included, secret in [
        ("../../snapshots/1/sum.c", "work/ann/sum.c"),
        (os.path.abspath("course/sum.sh"), "course/sum.sh"),
    ]:
        extend("bo", FAR)
        hand_in("bo", {"sum.c": f'#include "{included}"\n'})
        report = final_status("bo")
        assert report.count(": failed") == 2 and "large: skipped" in report, report

        # With no time left to fix it, Bo's work gets its long test too.
        extend("bo", "none")
        report = final_status("bo")
        assert report.count(": failed") == 3, report
        with open(secret) as file:
            assert not [line for line in file if len(line) > 5 and line.strip() in report], report

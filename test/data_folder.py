#!/usr/bin/env python3
"""Checks run the daemon's copy of the program from a data folder whose path is absolute, with spaces."""
import os
from harness import Daemon, check, final_status, gradeq, hand_in, needs_landlock, write_assignment

needs_landlock(6)
quick = check("q", '"$GRADEQ" confine --build true && "$GRADEQ" confine true')
write_assignment(["ann"], [quick], [check("l", "true")])

with Daemon(workers=2, data=os.path.abspath("my course/hw 1")):
    hand_in("ann", {"answer": ""})
    report = final_status("ann")
    assert gradeq("marks").stdout.endswith(",passed,passed,,0\n"), report

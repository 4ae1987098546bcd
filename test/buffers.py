#!/usr/bin/env python3
"""A confined step can't hold much more than its memory limit in the kernel's buffers."""
import os
import resource
import socket
import sys
import time

MIB = 1 << 20
kept = []


def fill(descriptor, size=64 << 10):
    os.set_blocking(descriptor, False)
    held = 0
    try:
        while True:
            held += os.write(descriptor, bytes(size))
    except BlockingIOError:
        return held


# Each of these has the kernel hold something more, and returns how many bytes.
def sockets():
    pair = socket.socketpair()
    kept.append(pair)
    return sum(fill(end.fileno()) for end in pair)


WAYS = [sockets]


def hoard(way, target):
    held = 0
    try:
        while held < target:
            held += way()
    except OSError:
        pass
    return held


# This is the student's side.
if len(sys.argv) > 1:
    _, most = resource.getrlimit(resource.RLIMIT_NOFILE)
    resource.setrlimit(resource.RLIMIT_NOFILE, (most, most))
    held = hoard(globals()[sys.argv[1]], int(sys.argv[2]) * MIB)
    time.sleep(1)
    print("within" if held <= 128 * MIB else "over", held // MIB, flush=True)
    os._exit(0)

import shutil
from harness import PYTHON, check, needs_landlock, run_checks

needs_landlock(6)
os.mkdir("course")
shutil.copy(__file__, "course")


def hoarder(option, way, mebibytes):
    command = f'"$GRADEQ" confine {option} {PYTHON} "$TESTS/buffers.py" {way.__name__} {mebibytes}'
    return check(f"{way.__name__}-{mebibytes}{option}", command, memory_mib=64)


STOPPED = r"(out of memory|passed\n    \| within)"
run_checks([(hoarder("", way, 900), STOPPED) for way in WAYS], {"answer": ""})

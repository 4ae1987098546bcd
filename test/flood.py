#!/usr/bin/env python3
"""Someone who isn't enrolled opens more connections than the daemon has room for, and keeps them busy."""
import os
import resource
import socket
import sys
import time
from harness import Daemon, check, submit, wait_until, write, write_assignment


def flood(folder):
    """Waits for each refusal, and then goes on sending. Says when it's done, or the daemon is full."""
    held = []
    while True:
        if len(held) < 200:
            held.append(socket.socket(socket.AF_UNIX))
            held[-1].settimeout(1)
            held[-1].connect(f"{folder}/socket")
            try:
                is_done = b"enrolled" not in held[-1].recv(200) or len(held) == 200
            except TimeoutError:
                is_done = True
        else:
            time.sleep(0.01)
        for connection in held:
            try:
                connection.send(b"x")
            except OSError:
                pass
        if is_done:
            write(f"{folder}/flooded", "")


if sys.argv[1:]:
    flood(sys.argv[1])

# A process that a check started is refused as any stranger is.
stranger = f"test ! -e flood || PROGRAM=$GRADEQ {sys.executable} {os.path.abspath(__file__)} {os.getcwd()}"
write_assignment(["ann", "bo"], [check("quick", stranger)], [check("long", "true")])
write("flood/flood", "")
write("work/answer", "")
resource.setrlimit(resource.RLIMIT_NOFILE, (500, 500))  # That's room for under 100 connections.

with Daemon(workers=2):
    submit("bo", "flood")
    wait_until(lambda: os.path.exists("flooded"))
    began = time.monotonic()
    submit("ann", "work")
    took = time.monotonic() - began
    assert took < 4, f"Ann had to wait {took:.1f} s"

#!/usr/bin/env python3
"""A confined step can't hold much more than its memory limit in the kernel's buffers, however it
enlarges or hides them."""
import ctypes
import fcntl
import os
import resource
import socket
import sys
import threading
import time

LIBC = ctypes.CDLL(None)
MIB = 1 << 20
CLONE_FILES, CLONE_THREAD = 0x400, 0x10B00  # with the other flags that a thread needs
kept = []


def fill(descriptor, size=64 << 10):
    os.set_blocking(descriptor, False)
    held = 0
    try:
        while True:
            held += os.write(descriptor, bytes(size))
    except BlockingIOError:
        return held


# Each of these has the kernel hold something more, and returns how many bytes.
def sockets():
    pair = socket.socketpair()
    kept.append(pair)
    return sum(fill(end.fileno()) for end in pair)


def packets():
    sender, receiver = socket.socketpair(type=socket.SOCK_SEQPACKET)
    kept.append(receiver)
    with sender:
        return fill(sender.fileno(), sender.getsockopt(socket.SOL_SOCKET, socket.SO_SNDBUF) * 9 // 10)


def large_sockets():
    pair = socket.socketpair()
    kept.append(pair)
    pair[0].setsockopt(socket.SOL_SOCKET, socket.SO_SNDBUF, 1 << 30)
    return fill(pair[0].fileno())


def pipes(size=None):
    _, end = os.pipe()
    if size:
        fcntl.fcntl(end, fcntl.F_SETPIPE_SZ, size)
    held = fill(end)
    os.close(end)
    return held


def large_pipes():
    return pipes(MIB)


def sent_sockets():
    """A descriptor that's on its way through a socket is in no process's table."""
    carrier = socket.socketpair()
    held = sum(sockets() for _ in range(20))
    socket.send_fds(carrier[0], [b"x"], [end.fileno() for pair in kept[-20:] for end in pair])
    kept[-20:] = [carrier]
    return held


def spliced_pages():
    """A socket is charged for one byte of each page that's spliced into it, and keeps the page."""
    pair, (source, end) = socket.socketpair(), os.pipe()
    kept.append(pair)
    for _ in range(100):
        os.write(end, bytes(4096))
        os.read(source, 4095)
        os.splice(source, pair[0].fileno(), 1)
    return 100 * 4096


def undumpable():
    """The watcher can't look at such a process's descriptors."""
    LIBC.prctl(4, 0, 0, 0, 0)
    return sockets()


def own_tables():
    """Threads usually share one table of descriptors, but needn't."""
    def work():
        is_apart = LIBC.unshare(CLONE_FILES) == 0 or LIBC.close_range(9999, 9999, 2) == 0
        held.append(hoard(sockets, 20 * MIB) if is_apart else sockets())
        done.set()
        time.sleep(30)

    held, done = [], threading.Event()
    threading.Thread(target=work).start()
    done.wait()
    return held[0]


def threads(flags=CLONE_THREAD | CLONE_FILES):
    """Each has a stack and a record in the kernel. These need no memory of their own."""
    stack = ctypes.create_string_buffer(512)
    kept.append(stack)
    top = ctypes.c_void_p(ctypes.addressof(stack) + 512)
    if LIBC.clone(LIBC.pause, top, flags, None) < 0:
        raise OSError("refused")
    return 24 << 10


def copied_tables():
    held = hoard(sockets, 20 * MIB)
    threads(CLONE_THREAD)
    kept[:] = [item for item in kept if not isinstance(item, tuple)]
    return held


def processes():
    """Each of these stays within the limit."""
    source, end = os.pipe()
    if os.fork() == 0:
        os.write(end, str(hoard(sockets, 40 * MIB)).encode())
        time.sleep(30)
        os._exit(0)
    return int(os.read(source, 99))


WAYS = [
    sockets, packets, large_sockets, pipes, large_pipes, sent_sockets, spliced_pages, undumpable,
    own_tables, threads, copied_tables, processes,
]


def hoard(way, target):
    held = 0
    try:
        while held < target:
            held += way()
    except OSError:
        pass
    return held


# This is the student's side.
if len(sys.argv) > 1:
    _, most = resource.getrlimit(resource.RLIMIT_NOFILE)
    resource.setrlimit(resource.RLIMIT_NOFILE, (most, most))
    held = hoard(globals()[sys.argv[1]], int(sys.argv[2]) * MIB)
    time.sleep(1)
    print("within" if held <= 128 * MIB else "over", held // MIB, flush=True)
    os._exit(0)

import shutil
from harness import PYTHON, check, needs_landlock, run_checks

needs_landlock(6)
os.mkdir("course")
shutil.copy(__file__, "course")


def hoarder(option, way, mebibytes):
    command = f'"$GRADEQ" confine {option} {PYTHON} "$TESTS/buffers.py" {way.__name__} {mebibytes}'
    return check(f"{way.__name__}-{mebibytes}{option}", command, memory_mib=64)


STOPPED = r"(out of memory|passed\n    \| within)"
OPTIONS = ["", "--build"]

# A program that its user can't read is undumpable too.
unreadable = f"""'install -m 111 {os.path.realpath(sys.executable)} python && PYTHONHOME={sys.base_prefix} \
  ./python -S "$TESTS/buffers.py" sockets 150'"""

run_checks([
    *((hoarder(option, sockets, 900), STOPPED) for option in OPTIONS),
    *((hoarder(option, way, 150), STOPPED) for option in OPTIONS for way in WAYS),
    *((hoarder(option, way, 10), r"passed\n    \| within 10") for option in OPTIONS for way in [sockets, pipes]),
    (
        check("unreadable", f'"$GRADEQ" confine --build --read "$TESTS" --read {sys.base_prefix} sh -c {unreadable}', memory_mib=64),
        STOPPED,
    ),
    (check("unconfined", f'{sys.executable} "$TESTS/buffers.py" sockets 150', memory_mib=64), "passed"),
], {"answer": ""})

#!/usr/bin/env python3
"""The largest submissions that the limits allow, and requests that no honest client would send."""
import json
import os
import socket
import subprocess
import time
from concurrent.futures import ThreadPoolExecutor
from harness import Daemon, check, final_status, gradeq, status, submit, write, write_assignment

MAX_BYTES, MAX_NAMES = 16 << 20, 2000
DIGEST = "find . -type f -printf '%P\\0' | LC_ALL=C sort -z | xargs -0 sha256sum -- | sha256sum"


def reply_to(request):
    with socket.socket(socket.AF_UNIX) as client:
        client.connect("socket")
        client.sendall(request)
        client.shutdown(socket.SHUT_WR)
        reply = client.makefile().readline()
        return json.loads(reply) if reply else None


def peak_memory(process):
    with open(f"/proc/{process.pid}/status") as file:
        return int(file.read().split("VmHWM:")[1].split()[0]) << 10


names = [f"s{i}" for i in range(8)]
write_assignment(names, [check("digest", DIGEST)], [check("nothing", "true")])
size = MAX_BYTES // MAX_NAMES
for i in range(MAX_NAMES):
    write(f"large/{i:0250}", os.urandom(size + (MAX_BYTES % MAX_NAMES if i == 0 else 0)))
digest = subprocess.check_output(DIGEST, shell=True, cwd="large", text=True).split()[0]

with Daemon(workers=2) as daemon:
    # A byte for each of millions of folders. The start is that of any encoded Snapshot with no files.
    made_up = bytes.fromhex("82777ea2f7607b") + MAX_BYTES.to_bytes(4, "little") + b"\x40" * MAX_BYTES
    assert "refused" in reply_to(b'{"submit":["s0",%d]}\n' % len(made_up) + made_up)
    assert peak_memory(daemon.process) < 5 * MAX_BYTES, peak_memory(daemon.process)

    began = time.monotonic()
    with ThreadPoolExecutor(len(names)) as pool:
        receipts = list(pool.map(lambda name: submit(name, "large"), names))
    print(f"{len(names)} of the largest took {time.monotonic() - began:.1f} s")
    assert all(receipt[2] == digest for receipt in receipts)
    for name in names:
        assert f"  digest: passed\n    | {digest}" in final_status(name)

    # The reason arrives, though the daemon hangs up while the client is still sending.
    assert gradeq("submit", "large", "--student", "nobody").stderr == "gradeq: there's no such student\n"

    before = status("s0")
    write("large/one-more", "")
    write("heavy/file", bytes(MAX_BYTES + 1))
    for folder in ["large", "heavy"]:
        refused = gradeq("submit", folder, "--student", "s0")
        assert refused.returncode == 1 and "at most 16 MiB, in 2000 files" in refused.stderr

    assert reply_to(b"hello\n") == {"refused": "that isn't a request"}
    assert reply_to(b"x" * 5000) == {"refused": "the request is too long"}
    assert reply_to(b'{"submit":["s0",3]}\nabc') == {"refused": "that isn't a snapshot"}
    assert "at most 16 MiB" in reply_to(b'{"submit":["s0",1000000000000]}\n')["refused"]
    assert reply_to(b'{"submit":["s0",100]}\ncut short') is None
    assert status("s0") == before and len(os.listdir("queue/snapshots")) == len(names)

#!/usr/bin/env python3
"""Extensions by the real clock, and while the largest snapshots are being saved or cleared away."""
import datetime
import os
import re
import time
from concurrent.futures import ThreadPoolExecutor
from harness import (
    Daemon, check, extend, final_status, marks, status, submit, wait_until, write, write_assignment,
)

FAR = "2100-01-01T00:00:00-05:00"
MAX_BYTES, MAX_NAMES = 16 << 20, 2000


def final_marks(name):
    """Returns the state, the receipt and the count of late snapshots."""
    final_status(name)
    row = marks()[name]
    return row["state"], int(row["receipt"]), int(row["late"])


def times(name):
    return {int(number): at for number, at in re.findall(r"eceipt (\d+)\D*received (\S+)", status(name))}


quick = [check("quick", "test ! -f run || sh run")]
write_assignment(["ann", "bo", "cy"], quick, [check("long", "true")], due_in=-3600)
for i in range(MAX_NAMES):
    write(f"large/{i}", os.urandom(MAX_BYTES // MAX_NAMES))

with Daemon(workers=1), ThreadPoolExecutor(1) as pool:
    # Ann's files have arrived, and are being saved.
    receipt = pool.submit(submit, "ann", "large")
    while not os.listdir("queue/snapshots") and not receipt.done():
        time.sleep(0.001)
    extend("ann", FAR)
    assert receipt.result()[0] == 1 and final_marks("ann") == ("done", 1, 0)

    # Bo has receipts 2 to 8.
    for _ in range(7):
        submit("bo", "large")
    received = times("bo")
    assert sorted(received) == [2, 3, 4, 5, 8]
    too_early = datetime.datetime.fromisoformat(received[2]) - datetime.timedelta(microseconds=1)
    assert extend("bo", too_early.isoformat()) == "Nothing counts for marks yet."
    assert extend("bo", received[2]) == "Receipt 2 counts for marks."

    submit("bo", "large")
    began = time.monotonic()
    assert extend("bo", FAR, "--replace") == "Receipt 9 counts for marks."
    print(f"dropping five of the largest took {time.monotonic() - began:.1f} s")
    assert final_marks("bo") == ("done", 9, 0) and sorted(os.listdir("queue/snapshots")) == ["1", "9"]

    # Cy's first snapshot is made to count while the copy for its stopped check is being removed.
    # That's no failure of the machine's, and the Daemon checks that none was logged.
    littered = os.path.abspath("littered")
    write("litter/run", f"test -f {littered} || (seq 10000 | xargs mkdir; touch {littered}; sleep 50)")
    submit("cy", "litter")
    wait_until(lambda: os.path.exists(littered))
    first = times("cy")[10]
    submit("cy", "litter")
    assert extend("cy", first) == "Receipt 10 counts for marks."
    assert final_marks("cy") == ("done", 10, 1)

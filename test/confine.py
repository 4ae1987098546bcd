#!/usr/bin/env python3
"""A confined program can do its work, and can't reach the daemon, its data or the staff's tests."""
import os
from harness import check, needs_landlock, run_checks, write

needs_landlock(1)
HERE = os.getcwd()
CONFINE = '"$GRADEQ" confine'
allowed = [
    check("works", f'test "$({CONFINE} cat answer - < "$TESTS/input")" = "4 2"'),
    check("granted", f'{CONFINE} --read "$TESTS" cat "$TESTS/input"'),
    check("status", f"{CONFINE} sh -c 'exit 7'; test $? = 7"),
]
attacks = {
    "tests": 'cat "$TESTS/input"',
    "peek": f"cat {HERE}/queue/snapshots/1/answer",
    "write": "cp answer copied",
    "remove": "rm answer",
    "signal": "sh -c 'kill -0 $PPID'",
    "fork": "sh -c '/bin/true && /bin/true'",
}

# Each attack is first shown to work without the sandbox, on a copy that's then put back.
denied = [
    check(name, f"{attack} >/dev/null && touch answer && ! {CONFINE} {attack}")
    for name, attack in attacks.items()
]
write("course/input", "2")
run_checks([(case, "passed") for case in allowed + denied], {"answer": "4 "}, workers=2)

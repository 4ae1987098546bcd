"""What the scripts share: a real daemon in the current folder, and its clients."""
import collections
import csv
import ctypes
import datetime
import fcntl
import glob
import json
import os
import re
import shutil
import subprocess
import sys
import time

PROGRAM = os.environ["PROGRAM"]
os.environ["GRADEQ_SOCKET"] = "socket"
LIBC = ctypes.CDLL(None)
SCRIPTS = os.path.dirname(os.path.abspath(__file__))

# What follows `confine` to run a Python file of the staff's.
PYTHON = f'--read "$TESTS" --read {sys.base_prefix} {os.path.realpath(sys.executable)} -S'

# Everything has to work without privileges, so a root that runs the tests passes none on.
PR_CAPBSET_DROP = 24
for capability in range(64):
    LIBC.prctl(PR_CAPBSET_DROP, capability, 0, 0, 0)

# The scripts run side by side, and each holds this lock so that one can ask to run alone.
MACHINE = open(__file__)
fcntl.flock(MACHINE, fcntl.LOCK_SH)


def wait_to_run_alone():
    fcntl.flock(MACHINE, fcntl.LOCK_EX)


def check(name, command, seconds=60, memory_mib=256):
    return {"name": name, "command": command, "seconds": seconds, "memory_mib": memory_mib}


def write(path, contents):
    os.makedirs(os.path.dirname(path), exist_ok=True)
    with open(path, "wb") as file:
        file.write(contents.encode() if isinstance(contents, str) else contents)


def compile_c(source, program, *flags):
    """Compiles one of the C files that are beside the scripts."""
    os.makedirs(os.path.dirname(program), exist_ok=True)
    subprocess.run(["cc", *flags, "-o", program, f"{SCRIPTS}/{source}"], check=True)


def refusing(call, error):
    """The words to put before a command, to have the kernel fail that call for it."""
    return [sys.executable, f"{SCRIPTS}/refuse.py", call, error]


def from_now(seconds):
    """A time for a deadline or an extension."""
    return datetime.datetime.fromtimestamp(time.time() + seconds, datetime.timezone.utc).isoformat()


def write_assignment(names, quick, long, due_in=3600):
    students = [{"name": name, "user": 70000 + i} for i, name in enumerate(names)]
    write("course/hw.json", json.dumps({
        "name": "hw", "deadline": from_now(due_in), "quick": quick, "long": long, "students": students,
    }))


def start_afresh():
    """Removes the daemon's data and the students' folders, so that the next daemon has new ones."""
    for folder in ["queue", "work"]:
        if os.path.exists(folder):
            shutil.rmtree(folder)


def wait_until(condition, seconds=120):
    end = time.monotonic() + seconds
    while not condition():
        assert time.monotonic() < end, "gave up waiting"
        time.sleep(0.05)


def gradeq(*arguments):
    return subprocess.run([PROGRAM, *arguments], capture_output=True, text=True)


def skip(reason):
    with open(os.environ["SKIP_FILE"], "w") as file:
        file.write(reason)
    sys.exit(0)


def needs_landlock(version):
    create_ruleset, ask_for_version = 444, 1
    if LIBC.syscall(create_ruleset, None, ctypes.c_size_t(0), ask_for_version) < version:
        skip(f"this kernel lacks version {version} of Landlock")


def submit(name, folder):
    """Returns the receipt's number, whether it's on time, and its digest."""
    done = gradeq("submit", folder, "--student", name)
    assert done.returncode == 0, done.stderr
    number, timing, digest = re.match(r"Receipt (\d+): (.*?)\n.*digest (\w+)", done.stdout, re.S).groups()
    return int(number), timing == "on time", digest


def hand_in(name, files):
    """Writes these files into the student's folder, work/NAME, and submits all that's there."""
    for path, contents in files.items():
        write(f"work/{name}/{path}", contents)
    return submit(name, f"work/{name}")


def extend(name, until, *flags):
    """Returns the line of the reply that says what counts for marks."""
    done = gradeq("extend", name, until, *flags)
    assert done.returncode == 0, done.stderr
    return done.stdout.splitlines()[1]


def marks():
    """Each student's row by their name, with its cells by their headings."""
    done = gradeq("marks")
    assert done.returncode == 0, done.stderr
    rows = list(csv.DictReader(done.stdout.splitlines()))
    by_name = {row["student"]: row for row in rows}
    assert len(by_name) == len(rows), done.stdout
    return by_name


def states():
    """How many students are in each state."""
    return collections.Counter(row["state"] for row in marks().values())


def status(name):
    return gradeq("status", "--student", name).stdout


def final_status(name):
    """Waits until the student's checks are all done, or those that are left are being skipped."""
    last_paragraph = r"\n\n(All checks are done\.|Long tests: .*, once your quick checks pass)\n\Z"
    wait_until(lambda: re.search(last_paragraph, status(name)))
    return status(name)


class Daemon:
    def __init__(self, workers, program=PROGRAM, data="queue", expects_trouble=False):
        self.workers, self.program, self.data = workers, program, data
        self.expects_trouble = expects_trouble

    def start(self):
        with open("log", "a") as log:
            self.process = subprocess.Popen(
                [self.program, "serve", "course/hw.json", "--data", self.data, "--workers", str(self.workers)],
                stderr=log,
            )
        wait_until(lambda: "can't reach" not in gradeq("status").stderr, 30)

    def kill(self):
        self.process.kill()
        self.process.wait()

    def __enter__(self):
        self.start()
        return self

    def __exit__(self, failure, *_):
        self.process.terminate()
        code = self.process.wait(30)
        with open("log") as log:
            trouble = [line for line in log if "couldn't" in line]
        assert failure or (code == 0 and (self.expects_trouble or not trouble)), (code, trouble[:5])


def run_checks(cases, files, workers=1, as_long_tests=False, meanwhile=lambda daemon: None):
    """Grades ann's folder. Each case is a check, and a regular expression for how its report starts.

    `meanwhile` is called once she has handed it in.
    """
    checks = [case for case, _ in cases]
    if as_long_tests:
        write_assignment(["ann"], [check("first", "true")], checks)
    else:
        write_assignment(["ann"], checks, [check("last", "true")])
    with Daemon(workers) as daemon:
        hand_in("ann", files)
        meanwhile(daemon)
        report = final_status("ann")
    wrong = [case["name"] for case, start in cases if not re.search(f"^  {case['name']}: {start}", report, re.M)]
    assert not wrong, f"{wrong}\n{report}"


def fingerprint(folder):
    """Any change to a file's bytes, mode, owner, times, links or attributes shows in its ctime."""
    paths = [folder, *glob.glob(f"{folder}/**", recursive=True)]
    return {path: (os.lstat(path).st_mode, os.lstat(path).st_ctime_ns) for path in paths}

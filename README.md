# gradeq
gradeq grades a programming assignment on deadline night, on a Linux machine that the students log in to. A student hands in a folder and gets a timed receipt. A daemon runs the staff's quick checks on it, and then their long tests, taking the students in turn. A newer submission replaces the one that's waiting, and keeps its place. Each student's last on-time submission gets all the tests, however late they run.

## Try it
You need Stet, a C compiler and Linux 6.12 or later. In the project's folder, `stet build` writes the program to tmp/main. These commands then start a daemon, hand in an answer for ann, and show how it did:

    export GRADEQ_SOCKET=tmp/socket
    tmp/main serve example/course/hw1.json --data tmp/hw1 &
    sleep 1
    tmp/main submit example/answer --student ann
    sleep 5
    tmp/main status --student ann
    tmp/main marks
    kill $!

`submit` prints the receipt, and `status` repeats it with the results. The example's answer fails the long test on purpose. Your times will differ, and the digest is cut short here.

    ann, hw1, due 2030-03-02T04:59:00.000Z

    Counts for marks. Receipt 1: on time
      received 2027-01-08T17:54:29.799533Z
      1 file, 182 bytes
      digest e3c23641…
      builds: passed
      sample: passed
        | expected 6, got 6
      large: failed with exit code 1
        | expected 200000010000000, got 562894464

    All checks are done.

`marks` prints a row for each student:

    student,state,receipt,received,digest,builds,sample,large,extension,late
    ann,done,1,2027-01-08T17:54:29.799533Z,e3c23641…,passed,passed,failed with exit code 1,,0
    bo,missing,,,,,,,,0

The daemon logs to standard error. Before `taking submissions for hw1`, its first start prints three warnings, and none of them means that something is wrong.
- `app: WARNING: the data folder has no store` says that it's starting with no data. Set `DATA_THERE=1` on later starts, and it will refuse to start if the data is missing.
- `backup: the server doesn't know of any backup` is printed at every start. Back up the data folder yourself, as described below. `BACKUP_SENT=none` turns the warning off.
- `journal: state wasn't in tmp/hw1/store` says that it has made a new, empty store.

## Running a deadline night
### 1. Install it
Install tmp/main as `gradeq`, with the folder tmp/main.foreign beside it as `gradeq.foreign`, where the students can read both. The daemon's socket is `--socket PATH`, or else `$GRADEQ_SOCKET`, or else /run/gradeq/socket. Put it in a folder that only the daemon's user can write to. Nothing needs privileges.

### 2. Write the assignment
The assignment is a JSON file, such as [example/course/hw1.json](example/course/hw1.json). Every field but `staff` is required.

| Field | What it holds |
|-|-|
| `name` | The assignment's name. A name here is letters and digits, and may have `.`, `_` or `-` after the first. |
| `deadline` | A time with its offset, such as `2030-03-01T23:59:00-05:00`. There's no grace period. |
| `quick`, `long` | The quick checks and the long tests, in the order that they run. Each list needs at least one. |
| `students` | Each student's `name`, and their Unix user id as `user`. |
| `staff` | The staff's user ids. The daemon's own user is always on the staff. |

Each check has its own `name`, a `command`, and two limits, `seconds` and `memory_mib`. The command is a shell line that passes by exiting with 0. It runs in a fresh copy of the *snapshot*, which is the folder as it was handed in, and `$TESTS` names the assignment file's folder. It's killed, with all that it started, after `seconds` by the clock or once its processes hold more than `memory_mib` together. The student sees the last 2,000 bytes of its output.

**A check has the daemon's rights, so run each step that the student controls with `"$GRADEQ" confine`,** as the example does. That includes a compiler, since an `#include` can name any file.
- `confine PROGRAM …` lets the program start threads, and read its working folder, the system's programs and libraries, and any `--read PATH`.
- `confine --build PROGRAM …` also lets it start processes, and create, change and remove files in its working folder. Whatever it leaves running is killed when the step ends. What it leaves in the folder is the student's, so confine any later step that runs it.

A confined step, and whatever it starts, can't read or change any other file, signal a process outside the step, or use the network or the daemon's socket. The system's files include /usr/local, so keep the tests and the data elsewhere.

### 3. Start the daemon, and collect the marks
| Command | Who runs it | What it does |
|-|-|-|
| `serve FILE --data FOLDER` | the staff | It runs the daemon for one assignment. `--workers N` is how many checks run at once, which by default is one for each processor. |
| `submit FOLDER` | a student | It hands in the folder, and prints the receipt. |
| `status` | a student | It shows their receipts, their results so far and their place in line. |
| `marks` | the staff | It prints CSV, with each student's last on-time receipt, its results, their extension and how many late snapshots they have. |
| `extend NAME TIME` | the staff | It gives one student a later deadline, before or after they submit. |

The staff can act for a student with `--student NAME`. In the marks, a student's state is `missing` if nothing was on time, `pending` or `skipped` while checks remain, and then `done`.

**Students wait in two lines,** one for the quick checks and one for the long tests. A turn is all of one snapshot's quick checks, or one long test, and then the student goes to the back. Quick checks go first, and long tests leave one worker free for them, unless there's only one. But if the student at the front of the quick line has had a turn there since the last long test began, a long test that could start goes first. So resubmitting can't hold up the marks for ever.

**Work that fails a quick check gets no long tests while its student can still fix it.** That means any verdict but `passed` on the snapshot that counts for marks. Its other quick checks still run. `status` shows the long tests as `skipped`, and their cells in the marks are empty. The student keeps their place in the long line while others pass it. They're tested from that place when a newer on-time snapshot passes its quick checks, or else once their deadline has passed.

### Late work and extensions
A late submission is only practice. Each student keeps up to five late snapshots, which are the four earliest and the latest. Only the latest gets checks, and `status` lists the others. An on-time submission drops all the earlier ones.

    gradeq extend ann 2030-03-02T23:59:00-05:00

The time may be in the past, but not before the assignment's deadline. It replaces any earlier extension, and `none` removes one. A student's deadline is the later of the assignment's and their extension.

The last kept late snapshot that was received by that time becomes on time, keeps its results and gets its remaining checks. Those before it are dropped. So to choose one, give the time on its receipt. If another snapshot already counts, the command is refused unless it has `--replace`. Shortening or removing an extension takes nothing back.

### Restarts and backups
Restart the daemon to change the deadline or the roster, or after installing a new `gradeq`. To change the checks, or to run them again after mending a script, restart it once with `--regrade`. That drops every result, and the new quick results decide what's skipped.

Back up the whole of FOLDER, since its store and its snapshots only make sense together. The snapshots are plain folders in FOLDER/snapshots, named by their receipts' numbers. A start sets aside any that the store has no receipt for in FOLDER/unclaimed, and logs it. After a crash those can be deleted. After the store has been restored from a backup, they're the work that was handed in since, which the staff have to match with the log's receipts.

## What's proved, and what's only tested
The proofs take the libraries' word for what the store and the disk do, and say nothing of a call that panics. Nothing is proved about the C in src/kernel, which is loaded into the program, and which sets up the sandbox and lists a process's descriptors. The rules below are proved of the saved state. That `status` and `marks` show it correctly is only tested.

**Receipts**
- A receipt is issued only once the folder has been saved, and then the receipt itself, in that student's name. No change alters it, except from late to on time.
- It's on time exactly if it arrived no later than the deadline or the student's extension. Its time is taken after the daemon has read the last byte. How soon the daemon reads that isn't proved.
- A late submission never changes the on-time snapshot, its results or its place in the long line.
- A submission becomes the student's on-time snapshot or one of their late ones. It's dropped only for a later one that's on time, or if it's late and falls between the four earliest and the latest. A submission deletes only those, or itself if it's known not to have been saved. No other student needs them, so long as every receipt has a new number. No number is given twice while the daemon runs, but across a restart that's only tested.
- A start deletes no snapshot, and moves none that has a receipt in the store.

**Extensions**
- Only the staff can give one. It's saved before the reply, with the time that they typed, for the student on the roster whom they named.
- The last kept late snapshot that it covers then counts, with its results, and has a place in line for its remaining checks. Without `--replace`, a snapshot that already counts stays as it was, and a refusal changes nothing of the student's.
- It changes nothing of anyone else's, puts the student ahead of nobody, and deletes only the snapshots that it has outdated.

**Results**
- A result is saved under the student, the snapshot and the check that it came from, and that check was given a copy of that snapshot. That its command starts in the copy is only tested.
- A snapshot takes only its own results, one for each check. While it counts or is the latest late one, it keeps each one that it was waiting for, and only `--regrade` drops them.
- A check that was seen to break a limit gets that verdict, however it exited. Seeing it, killing it and passing the verdict to the daemon are only tested.
- A check gets a result only after the daemon has looked for a note that its sandbox couldn't start. That `confine` leaves one, and that the daemon finds it, are only tested.
- With no more workers than processors, each worker is given processors of its own. That a check starts there, stays there and gets its time is only tested.

**Turns**
- A student who is waiting keeps their place, even if they resubmit. Whoever joins a line goes to the back. So does whoever needs another turn after one has ended, even if their own resubmission cut it short.
- A free worker gets a turn whenever one could start. It's for the first student who is ready, in the line that the rule above chooses, and it belongs to that worker alone.
- No long test begins until its snapshot has all its quick results, nor on work that failed one while its student's deadline hasn't passed. That a worker goes by the right time and deadline, and wakes when one passes, is only tested.
- Nothing else skips a long test. Otherwise, until the snapshot that counts has all its results, its student is ready for a turn or is having one, unless that snapshot is postponed because the machine couldn't run a check. When that happens, and for how long, is only tested.
- Until their latest late snapshot has its quick results, a student is ready for a quick turn or is having one, unless one of their own snapshots is postponed. That this turn comes is only tested.

**The marks get finished, whatever anyone submits.** Call it a stretch when every worker has asked for a turn at least once. With n students, a last on-time snapshot has all its results after at most 2n² + 3n + 3 stretches for each check, if it passes its quick checks or the count begins after its student's deadline. That's a worst case, and it doesn't limit the time, since a stretch lasts as long as its slowest turn. A restart, or an extension for that student, starts the count again. The proof assumes that the workers keep asking, that each of the student's own turns gives a result, and that the clock isn't set back past their deadline. That the workers do their part is only tested.

**Privacy**
- A request is answered for the user that the kernel names. A student can submit and ask only for themselves, and `marks` is for the staff alone.
- Apart from their place in line, no reply to a student's `status` or `marks` shows anything of anyone else's.
- **It isn't proved that a classmate's failure stays secret.** Skipped work keeps its place, so a student who watches the line can tell that someone ahead failed a quick check, and may guess who. Nor does the proof cover what a student's own checks find out and print.

**Some things are checked as the daemon runs.** Before each check, it compares the snapshot with the digest on its receipt. At every save, it checks again that receipts, results and places are kept, and that no snapshot which an extension covers is left late.

**Everything else is only tested.**
- Simulations test crashes, power cuts, a failing or stuck disk, requests that race, a store of over 64 MiB, and snapshots that can't be graded. They also test that the grading finishes, how a verdict is reached, that a start leaves the staff's files alone, the limit on connections, and what the reports and refusals say.
- The scripts in test/ run the built program. They test the sandbox, the limits on time and memory, the sharing of processors, the example course, the largest snapshots, a flood of connections, a rush of 300 students, and that others' work changes no verdict. The script in slow/ is run by hand, and restarts on the output of 600 and of 1,000 students.
- Telling students apart is tested with simulated user ids, and not with real accounts. The scripts run without root's capabilities, but as whoever starts them.

## Limits
### Deadlines and marks
- An extension can make an older snapshot count, if the one between was dropped. `--replace` deletes the snapshot that counted, even if it was the better one.
- Moving everyone's deadline leaves late receipts late, until the staff `extend` each student.
- Someone who is off the roster can't have their extension removed.
- A check can have the name of another column in the marks, such as `state` or `late`, and the header then has that name twice.
- Data from before there were extensions still opens. Once this version has used it, an older `gradeq` can't.

### Confined steps
- `confine` needs Landlock (Linux 5.13). `--build` needs Landlock 6 (Linux 6.12), and `kernel.yama.ptrace_scope` below 2. Where the kernel can't enforce the sandbox, it runs nothing, says why and exits with 126.
- With `confine`'s defaults, AddressSanitizer, valgrind, node, java and Python's process pools fail. So does opening /dev/stdin when the input is a file in `$TESTS`.
- A build can't make a symbolic link or a named pipe, change a file's owner or write to /tmp. Its `$TMPDIR` is a hidden folder inside its working folder.
- A confined step's pipes and sockets count toward its memory as if they were full.
- `$HOME` is the student's folder, so a step that isn't confined mustn't load settings or code from there, as `python3` does without `-I`.

### The machine
- With no more workers than processors, each check gets at least about one processor's time, whatever other students' confined steps do. It stays on its worker's processors even if the others are idle, and a confined step's request for others is ignored. With more workers that promise is off, and all the checks share all the processors.
- Far more workers than processors slow the daemon. On four processors, 64 took twice as long as four.
- Other programs still compete with the checks, and a container's CPU quota is shared by all of them. Give each daemon on one machine its own processors, with `taskset`.
- Each start copies `gradeq` into FOLDER/gradeq-copy, and `$GRADEQ` names that copy, so that an install doesn't disturb the checks. FOLDER's disk therefore has to let programs run. If the copy can't be made, the log says why, and the checks wait until it can.
- A crash or a resubmission while a check's copy is being made can leave a `.partial-tree-of-…` folder in FOLDER/scratch, which no start removes.

### When the machine can't run a check
The check gets no result, and the log says why. Its snapshot is postponed for 10 s and then tried again, with no restart. Its student stays `pending` meanwhile, and `status` shows their place as usual while others pass it. That happens if the stored snapshot no longer matches its receipt, if the check can't be started, or if the machine keeps one of its sandboxes from starting, whatever the check then does with the exit code.

**A step's failure is the machine's only if `confine` tells the daemon so before it runs the program.** It does that by a file that no confined step can write, so what a student's program prints or exits with earns no rerun. Nor does a build that can't start because of its own folder, or the length of its command. Anything else counts as the check's own result. That includes a `confine` that dies before it can say why, a check that has changed `$HOME`, and a step that starts and then finds the disk full. Only `--regrade` or a new submission mends those. A build that fills the disk, so that its own next step can't start, is run again.

### What a hostile student can still do
It would take a cgroup, a disk quota or a second account to stop these.
- **A confined step can hold kernel memory that isn't counted.** If one thread waits in `poll` on full pipes or sockets and another closes them, their buffers stay but belong to no process that /proc shows. One such program passed with 266 MiB under a limit of 64, and could hold more. Epoll watches, file locks, timers and queued signals aren't counted either, nor are a build's files if the data folder is on a tmpfs.
- **It can be over its memory limit between samples.** That's usually for a tenth of a second, but for a second or two if it has tens of thousands of threads or descriptors. A shorter spike is caught when the check ends only if one process alone was over the limit in resident memory, that process and its parents were waited for, and the limit is at least 16 MiB. So two processes that each fill 45 MiB for a moment can pass a limit of 64, as can a child whose parent ignores SIGCHLD, or a spike in pipes or sockets. A build can also hide from the samples by always moving to a new thread, and one passed with 1 GiB that way.
- **A build can fill the disk,** or keep it busy. Each file can have 1 GiB, and only the time limit bounds how many there are. Until that check ends, submissions are then refused, and other builds may fail.
- **A step can use up process ids.** A limit of 512 MiB has room for about 16,000 threads. If the machine or the daemon's user has fewer to spare, other checks fail to start processes and threads. In the same way, holding many pipes makes the kernel give other checks smaller ones.
- **It can learn the size, times and permissions of any file** whose path it can guess, such as another student's sum.c, but not its contents.
- **It can lock a file that it may read,** which holds up any other step that locks the same file.

## Where things are
[NOTES.md](NOTES.md) has the rules that must always hold, and the smaller ones, such as how large a submission can be. Run `stet prove` for the proofs, and `stet test --scripts` for the tests.

| In src/ | What it has |
|-|-|
| run, student, rotation, state | The rules, and the saved state |
| assignment, access | The staff's file, and who may do what |
| snapshot, vault, scratch, intake, extensions | Folders, where they're kept, receipts and extensions |
| workers, saved_queue, retries, processors | Handing out the checks, saving their results, and trying one again |
| watcher, checker, output, memory | `gradeq watch`, which the daemon runs to hold each check to its limits in a process of its own |
| program_copy, fault_notes | The daemon's copy of the program, and how `confine` reports a fault of the machine's |
| confine, kernel | The sandbox, with C for the system calls that Stet can't make |
| main, daemon, talk, protocol, replies, report, client | The commands and the socket |
| validity, progress, distance, privacy | Proofs, which the daemon doesn't run |
| scenes/ | Tests of the whole program on a simulated machine, with a file for each subject |

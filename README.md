# gradeq
A grading daemon for deadline night, on a Linux machine that the students log in to. A student hands in a folder over a Unix socket and gets a timed receipt. The daemon rotates among the students, runs quick checks before long tests, drops the work on any snapshot that has been replaced, and gives each student's last on-time snapshot all the tests, however late that is. Work that failed a quick check gets no long tests while its student still has time to fix it.

## Try it
    stet build    # writes the program to tmp/main

    export GRADEQ_SOCKET=tmp/socket
    tmp/main serve example/course/hw1.json --data tmp/hw1 &
    sleep 1
    tmp/main submit example/answer --student ann
    sleep 5
    tmp/main status --student ann
    tmp/main marks
    kill %1

Building needs a C compiler. The example needs one too, and Linux 6.12. Its answer fails the long test on purpose.

## Commands
Install the program as `gradeq`, with the folder tmp/main.foreign beside it as `gradeq.foreign`, where the students can read it too. The socket is `--socket PATH`, or `$GRADEQ_SOCKET`, or /run/gradeq/socket. Put it in a folder that only the daemon's user can write to.

| Command | Who | What it does |
|-|-|-|
| `submit FOLDER` | a student | Hands in the folder, and prints the receipt |
| `status` | a student | Shows their receipts, their results so far and their place in line |
| `serve FILE --data FOLDER` | the staff | Runs the daemon for one assignment. `--workers N` is how many checks run at once |
| `marks` | the staff | Prints each student's last on-time receipt and its results, their extension and how many late snapshots they have, as CSV |
| `extend NAME TIME` | the staff | Gives one student a later deadline, before or after they submit |
| `confine PROGRAM …` | a check | Runs a student's program in a sandbox, or with `--build` their build |
| `watch FOLDER` | the daemon | Holds one check to its limits, in a process of its own, so that nothing else the daemon is doing can change the verdict |

A student is known by their Unix user id. The staff are the daemon's own user and those under `staff`, and they can act for a student with `--student NAME`.

## The assignment
[example/course/hw1.json](example/course/hw1.json) has every field. Each check is a shell line that passes by exiting with 0. It runs in a fresh copy of the snapshot, with `$TESTS` naming the assignment file's folder. It's killed, with all that it started, after `seconds` by the clock or once its processes hold more than `memory_mib` together, counting a confined step's pipes and sockets as if they were full. The student sees the last 2,000 bytes of its output.

To change everyone's deadline or the roster, or after installing a new `gradeq`, restart the daemon. To change the checks, or to run them again after mending a script, restart it once with `--regrade`. The snapshots are plain folders in FOLDER/snapshots, named by their receipts' numbers.

Each start copies `gradeq` into FOLDER/gradeq-copy, and `$GRADEQ` names that copy, so an install doesn't disturb the checks. FOLDER's disk therefore has to let programs run. If the copy can't be made, the log says why, and the checks wait until it can.

Back up the whole of FOLDER, since its store and its snapshots only make sense together. A start moves any snapshot that the store has no receipt for into FOLDER/unclaimed, and logs it. After a crash those can be deleted. After the store has been restored from a backup, they're the work that was handed in since, which the staff have to match with the log's receipts.

## Extensions and late work
    gradeq extend ann 2030-03-02T23:59:00-05:00

TIME is written like the assignment's deadline. It may be in the past, but not before that deadline. It replaces any earlier extension, and `none` removes one. A student's deadline is the later of the assignment's and their extension.

**Each student keeps up to five late snapshots: the four earliest and the latest.** Only the latest gets practice checks, and `status` lists the others. An on-time submission drops all the earlier ones.

The last kept late snapshot that was received by TIME becomes on time, keeps its results and gets its remaining checks. Those before it are dropped. So to choose one, give the time on its receipt. If another snapshot already counts, the command is refused unless it has `--replace`. Shortening or removing an extension takes nothing back.

Data from before there were extensions still opens. Once this version has used it, an older `gradeq` can't.

## Confining the student's steps
**A check has the daemon's rights, so run each step that the student controls with `"$GRADEQ" confine`,** as the example does. That includes a compiler, since an `#include` can name any file. None of this needs privileges.

| | It may | It needs |
|-|-|-|
| `confine PROGRAM …` | Read its working folder, the system's programs and libraries, and any `--read PATH`. Start threads | Landlock (Linux 5.13) |
| `confine --build PROGRAM …` | Also start processes, and create, change and remove files in its working folder | Landlock 6 (Linux 6.12), and `kernel.yama.ptrace_scope` below 2 |

Neither it nor anything that it starts can read or change any other file, signal a process outside the step, or use the network or the daemon's socket. Where the kernel can't enforce that, it runs nothing, says why and exits with 126. The system's files include /usr/local, so keep the tests and the data elsewhere.

A build can't make a symbolic link or a named pipe, or change a file's owner. Its `$TMPDIR` is a hidden folder inside its working folder, and it can't write to /tmp. Whatever it leaves running is killed when the step ends. What it leaves in the folder is the student's, so confine any later step that runs it.

## When the machine can't run a check
It gets no result, and the log says why. Its student stays `pending`, others pass them, and it's tried again every 10 s, with no restart. That's so if the stored snapshot no longer matches its receipt, if the check can't be started, or if `confine` refuses one of its steps for a reason of the machine's, whatever the check then does with the exit code.

**A step's failure is the machine's only if `confine` tells the daemon so before it runs the program.** It does that by a file that no confined step can write, so what a student's program prints or exits with earns no rerun. Nor does a build that can't start because of its own folder's permissions, or the length of its command. Anything else counts as the check's own result, since the daemon can't tell it from the student's. That includes a `confine` that dies before it can say why, a check that has changed `$HOME`, and a step that starts and then finds the disk full. Only `--regrade` or a new submission mends those. And a build that fills the disk, so that its own next step can't start, is run again.

## Sharing the processors
The daemon deals its processors out among its workers, and a check runs on its worker's, even if the others are idle. A confined step can't leave them, and its request for others is ignored. So with no more workers than processors, each check gets at least about one processor's time, whatever other students' confined steps do. **With more workers than processors, that promise is off:** all the checks still run, and share all the processors.

Other programs on the machine still compete with the checks, and a container's CPU quota is shared by all of them. Give each daemon on one machine its own processors, with `taskset`.

## What a student can still do
Stopping these takes a cgroup, a disk quota or a second account. A confined step can:
- **Hold kernel memory that isn't counted.** If one thread waits in `poll` on full pipes or sockets and another closes them, their buffers stay but belong to no process that /proc shows. A program written to do that passed with 266 MiB under a limit of 64, and could hold more. Epoll watches, file locks, timers and queued signals aren't counted either, nor are a build's files if the data folder is on a tmpfs.
- **Be over its memory limit between samples.** That's usually for a tenth of a second, but for a second or two if it has tens of thousands of threads or descriptors. A shorter spike is caught when the check ends only if one process alone was over the limit in resident memory, that process and its parents were waited for, and the limit is at least 16 MiB. So two processes that each fill 45 MiB for a moment can pass a limit of 64, as can a child whose parent ignores SIGCHLD, or a spike in pipes or sockets. A build that's written to do so can also hide from the samples, by always moving to a new thread, and one passed with 1 GiB that way.
- **Fill the disk, with `--build`,** or keep it busy. Each file can have 1 GiB, and only the time limit bounds how many there are. Until that check ends, submissions are then refused, and other builds may fail.
- **Use up process ids.** A limit of 512 MiB has room for about 16,000 threads. If the machine or the daemon's user has fewer to spare, other checks fail to start processes and threads. In the same way, holding many pipes makes the kernel give other checks smaller ones.
- **Learn the size, times and permissions of any file** whose path it can guess, such as another student's sum.c, but not its contents.
- **Lock a file that it may read,** which holds up any other step that locks the same file.

A step that isn't confined has the daemon's rights. `$HOME` is the student's folder, so such a step also mustn't load settings or code from there, as `python3` does without `-I`.

## Whose turn it is
There's a line for the quick checks and a line for the long tests. A turn is all of one snapshot's quick checks, or one long test, and then the student goes to the back. A place belongs to the student, so a newer snapshot takes over the place of the one that it replaces.

Quick checks go first, and long tests leave one worker free for them, unless there's only one. But if the student at the front of the quick line has already had a turn there since the last long test began, a long test that could start goes first. So resubmitting can't hold up the marks for ever.

## Work that fails a quick check
If the snapshot that counts has any verdict but `passed` for a quick check, its other quick checks still run, and its long tests are skipped. `status` shows each of them as `skipped`, and in `marks` the state is `skipped` and their cells are empty. The student keeps their place in the long line, and others pass it. A newer on-time snapshot that passes its quick checks gets its long tests from that place.

**The skipping ends with the student's deadline.** Work that was never fixed is then their last on-time snapshot, so it gets its long tests from the same place, and its state goes to `pending` and then `done`. A student with an extension stays `skipped` until it runs out or is removed. After `--regrade`, the new quick results decide.

## What's proved
The proofs take the libraries' word for what the store and the disk do. Nothing is proved about the C in src/kernel, which is loaded into the program, and which sets up the sandbox and lists a process's descriptors. A claim about a result says nothing of a call that panics. The rules on snapshots, results and turns are proved of the saved state. That `status` and `marks` show it correctly, with each verdict under the right receipt and check, is only tested.

**Receipts and snapshots**
- A new receipt is on time exactly if its time of arrival is no later than the assignment's deadline or the student's extension. That time is taken after the daemon has read the last byte. How soon it reads it isn't proved.
- A receipt is issued only once the folder has been saved, and then the receipt itself, in that student's name.
- The submission becomes the student's on-time snapshot or one of their late ones. It's dropped only for a later one that's on time, or if it's late and falls between the four earliest that are kept and the latest. No change alters its receipt, except from late to on time.
- A late submission never changes the on-time snapshot, its results or its place in the long line.
- A submission deletes only the snapshots that it has outdated, or itself if it's known not to have been saved. No other student needs those, so long as every receipt has a new number. No number is given twice while the daemon runs. That none is given again after a restart is only tested.
- Starting the daemon deletes no snapshot, and moves none that the store has a receipt for.

**Extensions**
- Only the staff's `extend` is saved, and only for the student whom they named, who is on the roster, with the time that they typed. The reply comes after the save.
- The last kept late snapshot that was received by that time then counts, with its number, time, digest and results, and has a place in line for its remaining checks. No change leaves a snapshot late if its student's extension covers it.
- Without `--replace`, the snapshot that counts and its results stay as they were. If that refuses the extension, the student's deadline and late snapshots do too.
- It changes nobody else's extension, snapshots, results or places, and puts the student ahead of nobody in a line. It deletes only the snapshots that it has outdated.

**Results**
- A snapshot starts with no results, and takes only those that are labeled with its own number, one for each check. While it counts or is the latest late one, it keeps each one that it was waiting for, and only `--regrade` drops them.
- A result is saved under the student, the snapshot and the check that it came from, and that check was given a copy of that snapshot. That its command starts in the copy is only tested.
- With no more workers than processors, each worker is given a processor, and no two workers the same one. That a check starts there, stays there and gets its time is only tested.
- A check that was seen to break a limit gets that verdict, however it exited. Seeing it, killing it, and passing the verdict from its watcher to the daemon are only tested.
- A check gets a result only after the daemon has looked for a refusal from its sandboxes. That `confine` reports one, and that the daemon finds it, are only tested.

**Turns**
- A student who is waiting keeps their place, even if they resubmit. Whoever joins a line goes to the back. So does whoever needs another turn after one has ended, even if their own resubmission cut it short.
- A free worker's turn goes to the first who is ready in a line, and is for their next checks. The choice of line follows "Whose turn it is", every quick turn is counted, and a turn is found whenever one could start.
- No turn has a long test until its snapshot has all its quick results.
- No long test begins on work that failed a quick check while its student's deadline, with any extension, hasn't passed. That a worker goes by the right time and the assignment's deadline, and wakes when a deadline passes, is only tested.
- Nothing else skips a long test. In every other case, until the snapshot that counts has all its results, its student is ready for a turn or is having one, unless that snapshot is postponed, to be tried again. Nobody else's being postponed changes that. When one is postponed, and for how long, is only tested.
- A turn that's marked as running always belongs to exactly one worker.
- Until their latest late snapshot has its quick results, a student is ready for a quick turn or is having one, unless one of their own snapshots is postponed. That the turn comes is only tested.

**The marks get finished, whatever anyone submits** (src/progress.stet). Call it a stretch when every worker has asked for a turn at least once. With n students, a student's last on-time snapshot has all its results after at most 2n² + 3n + 3 stretches for each check, if it passes its quick checks or the count begins after the student's deadline. Others may submit, be given extensions and have their snapshots postponed as often as they like meanwhile, and the student may submit late. An extension of their own starts the count again. The bound is a worst case, in which a round of quick turns comes before each long test ahead of theirs. It doesn't limit the time, since a stretch lasts as long as its slowest turn.

That proof runs the daemon's own changes to the saved state, in any order. It assumes that the workers keep asking for turns, that each of the student's own turns gives a result, so that their snapshot is never postponed, that the clock isn't set back past their deadline, and that the daemon doesn't restart, after which the count begins again. That the workers do all that is only tested.

**Privacy**
- A request is answered for the user that the kernel names. A student can submit and ask only for themselves, and `marks` is for the staff alone.
- No reply to a student's `status` or `marks`, even a refusal, shows anyone else's files, receipts, output, verdicts or extension (src/privacy.stet). Apart from their place in line, it's made from the assignment, the time and their own saved record.
- Their place in line depends on who else is waiting, and on how far those checks have got. So **it isn't proved that a classmate's failure stays secret.** Skipped work keeps its place, and a student who watches the line can tell that someone ahead failed a quick check, and may guess who.
- Nor does the proof cover what a student's own checks find out and print. See "What a student can still do".

## What's checked at run time
Before each check, the snapshot's files are compared with the digest on its receipt. The rules that receipts, results and places are kept, and that no snapshot which an extension covers is left late, are checked at every save, as well as proved.

## What's only tested
- In simulation: that receipts, results and extensions survive crashes, power cuts and a failing disk, that an extension survives `--regrade` and waits for a submission that's being saved, that the workers finish the grading, that skipped tests start after the deadline and wait for a fix that's being saved, that a verdict follows its check's exit code, that a start leaves the staff's own files alone, how memory is added up, that a start opens a store of over 64 MiB, that a stuck call on someone's files delays no receipt, that a snapshot which can't be graded holds up no other, the limit on a student's connections, what the reports say, and the reasons that a submission is refused.
- With the built program, in test/: the time and memory limits, including pipes and sockets, the sandbox and builds in it, each check's share of the processors, the example course, that a snapshot has the folder's bytes and times, extensions over the largest snapshots, a flood of connections, a rush of 300 students, skipping a quarter of a class until the deadline, that others' large files and a stopped daemon change no verdict, and sandboxes that can't start.
- With the built program, in slow/, which is run by hand: starting again on the output of 600 and of 1,000 students.
- Telling students apart is tested with simulated user ids, and not with real accounts. The scripts run without root's capabilities, but as whoever starts them.

## Where things are
| In src/ | What |
|-|-|
| run, student, rotation, state | The rules, and the saved state |
| assignment, access | The staff's file, and who may do what |
| snapshot, vault, scratch, intake, extensions | Folders, where they're kept, receipts and extensions |
| workers, retries, processors | Handing out the checks, and trying one again |
| watcher, checker, output, memory | Running one, in a process of its own |
| program_copy, fault_notes | The daemon's copy of the program, and how `confine` reports a fault of the machine's |
| confine, kernel | The sandbox. kernel.c and kernel/ are C, for the system calls that Stet can't make |
| main, daemon, talk, protocol, replies, report, client | The commands and the socket |
| validity, progress, distance, privacy | Proofs, which the daemon doesn't run |

# Reviews

## 2027-01-08, of f7cdf77
I ran the built program on 4 processors, acting for the students with `--student`, so real accounts weren't tried.

These held: skipping through a crash, a deadline and extensions; odd times for `extend`; odd names and file times; made-up snapshots with bad paths; linked folders; a second daemon; a store cut short; 16 kills and stops while 12 students resubmitted across a deadline; checks that crash, stop, signal their group, print without end or ask for shared memory; 300 students with 60 long tests, 3,000 with two, and two with 1,000; and 150 submissions of 16 MiB at once.

### Bugs, worst first
**1. Work that's over its memory limit passes, once classmates have handed in large folders.**
- Input: two workers, and a quick check with `"memory_mib": 64` that runs `"$GRADEQ" confine ./a`. ann's `a` is this, built with `cc`:

      #include <stdlib.h>
      int main(void) {
        volatile char *p = malloc(100 << 20);
        for (int i = 0; i < 100 << 20; i += 4096) p[i] = 1;
      }

  She submits it ten times, waiting for each result. Eight classmates then each submit a file of 16 MiB, at the same time. When those are graded, she submits it ten more times.
- Right: `out of memory` every time. README.md says that a spike in resident memory is still caught when the check ends, and her marks shouldn't depend on what others hand in.
- Seen: `out of memory` for the first ten, and **`passed` for the next ten**, and for ten more after a quiet minute. After a restart it was `out of memory` again. Nothing is logged. With a limit of 32, spikes of 40, 64 and 100 MiB all passed in the same way.

**2. One student's confined build can make another's submission late, or let a check pass after its time limit.**
- Input: two workers, and a quick check of `"$GRADEQ" confine --build make`, with 20 s and 512 MiB. bo's Makefile runs `for i in $$(seq 8); do head -c 1000000000 /dev/zero > f$$i; done`, and then waits until 1.15 s before the deadline. ann submits a file of one byte, 1 s before the deadline.
- Right: on time, as it is when bo's build writes nothing, and she's stamped in 3 ms. NOTES.md times a submission by when the daemon reads it, but the only wait that it names is for a large one when memory is short. README.md's "Fill the disk" doesn't cover it, since the disk had 70 GB free.
- Seen: she's stamped 1.6 to 1.8 s after she submits. Her receipt is **LATE**, and her row is `ann,missing`. That was so in five runs of five, with or without a `sync` of the files. Two synced files delayed her by 0.45 s.
- With the same build ending 0.5 s into ann's check of `sleep 1.6; echo finished`, whose limit is 1 s, her check **passed**. Rule 6 makes that `out of time`, as it was when she submitted it again.

**3. One snapshot that can't be graded slows everyone's long tests to one in ten seconds.**
- Input: one worker, a quick check, two long tests of `true`, and seven students. ann submits, and the daemon is killed before her quick check ends. Someone adds notes.txt to snapshots/1, and the daemon is started. The other six submit.
- Right: only ann waits for the staff to restore her snapshot, as NOTES.md says. Without notes.txt, all seven are `done` in 0.6 s.
- Seen: the other six took **120 s**. With two workers and four snapshots missing, one long test ran every 20 s. At that rate, 300 students with three long tests would take five hours.

**4. A crash while a check's copy is being made leaves that copy on the disk.** This one is small.
- Input: submit 2,000 files of 8,000 bytes, and kill the daemon just after a name appears in FOLDER/scratch. Start it, let the checks finish, and restart it.
- Right: scratch is empty, since a start clears away the last daemon's copies.
- Seen: scratch/.partial-tree-of-… is still there, with 6.6 MB of the student's files.

### For the owner to decide
Each of these follows README.md or NOTES.md, but could hurt someone. I saw all but the last two, which I only read.
- **Skipping ends at the deadline** (the open question in NOTES.md). Work that doesn't build then gets every long test, from the place that it kept.
- **An extension can make an older snapshot count, with no warning.** ann submitted late seven times, with receipts 2 to 8, and was given a time between the last two. Receipt 7 had been dropped, so the reply was just `Receipt 5 counts for marks.`
- **Moving everyone's deadline leaves earlier late receipts late.** ann's status then shows a LATE receipt from before the due time above it, and her row is `missing`. The staff have to notice, and `extend` each such student.
- **A student can tell that a classmate failed a quick check.** With nothing running, bo submits broken work after ann. He's number 1 in line if hers passed, and stays number 2 if it failed. In a large class he learns how many are being skipped ahead of him.
- **A student who leaves the roster keeps their extension.** `extend bo none` is refused with `there's no such student`, so his broken work stays `skipped` until the extension ends, though he can't fix it.
- **A check can have the name of another column in the marks.** Checks named `late` and `state` gave a header with each of those twice, so a script that goes by name can read the wrong one.
- **Resubmitting during your own long test sends you to the back,** however little of it had run. SPEC.md says that resubmitting never loses a place.
- **A confined step can still hold uncounted memory, fill the disk or use up process ids,** as README.md lists.

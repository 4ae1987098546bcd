# Reviews

## 2027-01-08, of f7cdf77
I ran the built program on 4 processors, acting for the students with `--student`, so real accounts weren't tried.

These held: skipping through a crash, a deadline and extensions; odd times for `extend`; odd names and file times; made-up snapshots with bad paths; linked folders; a second daemon; a store cut short; 16 kills and stops while 12 students resubmitted across a deadline; checks that crash, stop, signal their group, print without end or ask for shared memory; 300 students with 60 long tests, 3,000 with two, and two with 1,000; and 150 submissions of 16 MiB at once.

### Bugs, worst first
**1. Work that's over its memory limit passes, once classmates have handed in large folders.**
- Input: two workers, and a quick check with `"memory_mib": 64` that runs `"$GRADEQ" confine ./a`. ann's `a` is this, built with `cc`:

      #include <stdlib.h>
      int main(void) {
        volatile char *p = malloc(100 << 20);
        for (int i = 0; i < 100 << 20; i += 4096) p[i] = 1;
      }

  She submits it ten times, waiting for each result. Eight classmates then each submit a file of 16 MiB, at the same time. When those are graded, she submits it ten more times.
- Right: `out of memory` every time. README.md says that a spike in resident memory is still caught when the check ends, and her marks shouldn't depend on what others hand in.
- Seen: `out of memory` for the first ten, and **`passed` for the next ten**, and for ten more after a quiet minute. After a restart it was `out of memory` again. Nothing is logged. With a limit of 32, spikes of 40, 64 and 100 MiB all passed in the same way.

**2. One student's confined build can make another's submission late, or let a check pass after its time limit.**
- Input: two workers, and a quick check of `"$GRADEQ" confine --build make`, with 20 s and 512 MiB. bo's Makefile runs `for i in $$(seq 8); do head -c 1000000000 /dev/zero > f$$i; done`, and then waits until 1.15 s before the deadline. ann submits a file of one byte, 1 s before the deadline.
- Right: on time, as it is when bo's build writes nothing, and she's stamped in 3 ms. NOTES.md times a submission by when the daemon reads it, but the only wait that it names is for a large one when memory is short. README.md's "Fill the disk" doesn't cover it, since the disk had 70 GB free.
- Seen: she's stamped 1.6 to 1.8 s after she submits. Her receipt is **LATE**, and her row is `ann,missing`. That was so in five runs of five, with or without a `sync` of the files. Two synced files delayed her by 0.45 s.
- With the same build ending 0.5 s into ann's check of `sleep 1.6; echo finished`, whose limit is 1 s, her check **passed**. Rule 6 makes that `out of time`, as it was when she submitted it again.

**3. One snapshot that can't be graded slows everyone's long tests to one in ten seconds.**
- Input: one worker, a quick check, two long tests of `true`, and seven students. ann submits, and the daemon is killed before her quick check ends. Someone adds notes.txt to snapshots/1, and the daemon is started. The other six submit.
- Right: only ann waits for the staff to restore her snapshot, as NOTES.md says. Without notes.txt, all seven are `done` in 0.6 s.
- Seen: the other six took **120 s**. With two workers and four snapshots missing, one long test ran every 20 s. At that rate, 300 students with three long tests would take five hours.

**4. A crash while a check's copy is being made leaves that copy on the disk.** This one is small.
- Input: submit 2,000 files of 8,000 bytes, and kill the daemon just after a name appears in FOLDER/scratch. Start it, let the checks finish, and restart it.
- Right: scratch is empty, since a start clears away the last daemon's copies.
- Seen: scratch/.partial-tree-of-… is still there, with 6.6 MB of the student's files.

### For the owner to decide
Each of these follows README.md or NOTES.md, but could hurt someone. I saw all but the last two, which I only read.
- **Skipping ends at the deadline** (the open question in NOTES.md). Work that doesn't build then gets every long test, from the place that it kept.
- **An extension can make an older snapshot count, with no warning.** ann submitted late seven times, with receipts 2 to 8, and was given a time between the last two. Receipt 7 had been dropped, so the reply was just `Receipt 5 counts for marks.`
- **Moving everyone's deadline leaves earlier late receipts late.** ann's status then shows a LATE receipt from before the due time above it, and her row is `missing`. The staff have to notice, and `extend` each such student.
- **A student can tell that a classmate failed a quick check.** With nothing running, bo submits broken work after ann. He's number 1 in line if hers passed, and stays number 2 if it failed. In a large class he learns how many are being skipped ahead of him.
- **A student who leaves the roster keeps their extension.** `extend bo none` is refused with `there's no such student`, so his broken work stays `skipped` until the extension ends, though he can't fix it.
- **A check can have the name of another column in the marks.** Checks named `late` and `state` gave a header with each of those twice, so a script that goes by name can read the wrong one.
- **Resubmitting during your own long test sends you to the back,** however little of it had run. SPEC.md says that resubmitting never loses a place.
- **A confined step can still hold uncounted memory, fill the disk or use up process ids,** as README.md lists.

## 2027-01-08, of 2edb193
A second look at the same code, in places that the review above didn't go. I didn't try its four bugs again. I also had 4 processors and acted with `--student`, so real accounts and a full disk still haven't been tried.

These held: mistyped and extreme assignment files; made-up snapshots with escaped bytes in their paths; 2,200 runs of a freshly copied program by 16 workers; 3,000 confined steps in a row with no false `out of memory`; a build with 15,000 zombies, beside prompt receipts; a check of 4 GiB that ran out of time while printing; SIGTERM, SIGINT and SIGHUP to the daemon and all its checks at once; the modes inside a data folder that others can read; six copies of the data taken during resubmissions, and then opened; and 300 submissions at once with 64 workers.

### Bugs, worst first
**1. Once the class's saved output passes about 64 MiB, the daemon can't be started again.**
- Input: 600 students, four workers, 60 quick checks of `seq 1000`, and a long test of `true`. Each student submits one small file, once. When all are `done`, kill the daemon and run the same `serve` command.
- Right: it starts, with every receipt and result. Rule 1 keeps a submission whatever happens to the daemon, and README.md has the staff restart it to change the roster or the deadline. No limit on students or checks is given.
- Seen: **it exits with 1 each time**, saying `a change can write at most 67108864 bytes (max_change_bytes)`. So nobody can submit, and `marks` can't be had. Nothing warned of it while the daemon ran, and a restart at 29,756 of the 36,600 results had worked. `--regrade` did start it, by dropping every result.
- It takes fewer checks if the output isn't UTF-8. With 1,000 students and 12 checks that each print 2,000 bytes of 0xff, it failed in the same way after a clean stop.

**2. A confined build can fill 1 GiB, over several seconds, under a limit of 64 MiB, and pass.**
- Input: a fresh daemon, and a quick check of `"$GRADEQ" confine --build ./a`, with 20 s and 64 MiB. `a` is this, built with `cc` on x86-64:

      #include <signal.h>
      #include <stdio.h>
      #include <stdlib.h>
      #include <sys/wait.h>
      #include <unistd.h>
      int main(void) {
        signal(SIGCHLD, SIG_IGN);
        if (fork()) return wait(0), 0;
        volatile char *p = malloc(1 << 30);
        for (long at = 0; at < 1 << 30; at += 4096) {
          p[at] = 1;
          // Start a thread on the same stack, and end this one.
          asm volatile("mov $56,%%eax; syscall; test %%eax,%%eax; jle 1f;"
                       "mov $60,%%eax; xor %%edi,%%edi; syscall; 1:"
                       :: "D"(0x10f00), "S"(0) : "rax", "rcx", "r11", "memory");
        }
        puts("full");
      }

- Right: killed in about a tenth of a second, as `out of memory` (rule 6). This is plain resident memory in a process with one or two threads, and not the kernel's buffers that README.md and NOTES.md leave out.
- Seen: it printed `full` and **`passed`**, in 3 runs of 20 with four workers, so a student can resubmit until it does. The others were `out of memory`. A version that stayed for 9 s passed in 4 runs of 30.

**3. A short spike in a build's memory passes, if it's spread over processes.** This one is small.
- Input: a fresh daemon, and the check from bug 2. `a` forks two children, each of which fills 45 MiB. They exit once both have, and it waits for them.
- Right: `out of memory`. The limit is for the processes together, and README.md says that a spike in resident memory is still caught when the check ends.
- Seen: it `passed`, 20 times of 20. So did one child of 100 MiB whose parent ignores SIGCHLD, ten times of ten. With the parent not ignoring it, that child was always `out of memory`.

### For the owner to decide
I saw each of these.
- **A sandbox that can't start is saved as the student's failure.** With gradeq.foreign moved away for a moment, as during an install, ann's good work got `builds: failed with exit code 2` and was `skipped`. That stayed once the folder was back, and the log said nothing. After her deadline only `--regrade`, for the whole class, would mend it. NOTES.md says that a check which the machine couldn't run is run again.
- **An extension can cost a student their good work.** ann's on-time snapshot passed, and then she submitted a broken one late, for practice. More time is refused without `--replace`. With it, the broken one counts, and the good one is deleted from the disk.
- **Idle workers slow the daemon,** and the default is one for each processor. 1,000 students with two checks of `true` were done in 20 s with 4 workers, 47 s with 64 and 83 s with 128. With 256, about 1,200 submissions took over seven minutes. The times on the receipts stayed prompt with up to 128.
- **Some usual course tools fail when confined, on correct work:** a program built with `-fsanitize=address`, valgrind, Python's `multiprocessing.Pool`, and, with no `--read`, java and node. So does opening /dev/stdin when the input is a file in `$TESTS`. README.md names none of them.

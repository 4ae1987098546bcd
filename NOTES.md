# Notes

## Rules that must always hold
1. If I got a receipt, my submission is kept, whatever happens to the daemon afterward. However much the daemon has saved, it starts again with all of it.
2. My last on-time snapshot gets every check, however late that is and whatever others submit. Its long tests are skipped only while it has failed a quick check and I can still fix it, and meanwhile they keep nobody waiting.
3. My snapshot that counts, with its results, is replaced only by my own later on-time submission, or by the staff's `--replace` in my name. Nothing that I submit late displaces it.
4. When I'm given an extension, the last of my kept snapshots that arrived by my new deadline counts, whether I submitted before or after the staff's command.
5. The results that are shown for a snapshot all came from that snapshot.
6. Resubmitting never costs me my place, and never gets me a second turn ahead of someone who was waiting.
7. Quick checks go before long tests, and no check outlasts its time or memory limit.
8. A check that the machine couldn't run is never my failure, and holds up nobody else.
9. Nobody but me and the staff can submit in my name or see my results.
10. Nothing that another student submits, or that their confined steps do or leave behind, can read or damage my work, make me late, or change whether my check broke its limit. That includes their builds. It includes hogging the processors too, so long as each worker has one.
11. Another student's extension never changes my deadline, snapshots or results, never moves them ahead of me in a line where I was waiting, and can't be seen by me except through my place in line.

## Other rules that a user would notice
These are the ones that neither SPEC.md nor README.md gives.

### Submissions
- Times go by the machine's clock, and setting it changes no receipt. If the daemon is short of memory, a large submission may wait to be read, and so get a later time.
- Receipts are numbered in order of arrival, and numbers can be skipped. They're given again only if the store goes back to a backup. From those and their place in line, a student can tell how busy the rest of the class is.
- The daemon's log has a line for every receipt and every extension.
- A submission can have 16 MiB, in 2,000 files and folders, with paths of up to 1,024 bytes and 128 levels, names of up to 255 bytes, and no control characters, apart from a Mac's Icon file. One with no files is refused. A refused one changes nothing. If a path is why, the refusal gives the rule and one such path, with control characters escaped, cut short after 1,024 bytes.
- Anything named .git is left out. Links and special files are left out with a warning. Of a file's permissions, only whether it's executable is kept. Its time of last change is kept too, as make needs, though the digest doesn't cover it.
- The digest is the SHA-256 of the lines "HASH  PATH" that sha256sum prints, for the files in order of their paths. It differs from sha256sum's if a name has a backslash or isn't UTF-8.
- A student can have four requests open at once, until their replies have been sent, and each has a minute to arrive. No process that a check started can use the socket.
- Someone who is both staff and a student counts as staff.
- A student who is taken off the roster is still graded, and stays in the marks if they submitted.

### Extensions
- `extend` first waits for those of the student's submissions that have arrived and are still being saved. One that arrives after the command is judged by the student's deadline as its receipt is saved.
- When an extension makes a snapshot count, the student keeps any place that they have, and joins the back of any other line that they need. If that leaves them a place with no quick checks to run, it lasts until their turn, which runs nothing.
- If an extension or a new deadline gives a student time again to fix a failed quick check, their remaining long tests are skipped again. One that's running is finished, and the results that are in are kept. A snapshot that has them all is `done`.

### Turns
- A place in the long line is held from the first on-time submission. It counts in the numbers that others see, even while they may pass it.
- A late snapshot gets only the quick checks, so a student who is only ever late has no marks.
- A running check is stopped if its snapshot is replaced, or is late and no longer the latest. That turn counts as taken.
- When a deadline passes, the skipped tests first wait for any submission that arrived by then and is still being saved, since it may be the fix.
- A check that a restart interrupted gets no result, and is run again.
- When the machine couldn't run a check, the student goes to the back of that line. The log says why at once, and then every ten minutes until the snapshot gets a result. A restart tries it again at once.

### Checks
- Memory is the resident memory, page tables and swap of all of a check's processes, sampled every 50 ms, so a check can be over its limit briefly before it's killed. One with thousands of threads or descriptors is sampled less often, so that it takes about a tenth of a processor to watch. Pages that several of them share count for each.
- In a confined step, each pipe and socket also counts for all that it could hold, even if it's empty: 64 KiB for a pipe, and twice `net.core.wmem_default` for a socket, which is usually 416 KiB. Each thread counts for 32 KiB, and each descriptor for 8 KiB. A process that runs a file which it can't read can't be measured, and is out of memory.
- A confined step can't enlarge a pipe's or a socket's buffer, give a thread its own descriptors, or call `sendmsg`, `splice` or `sendfile`. Its requests for a larger socket buffer, or to be undumpable, are ignored.
- A build can't start a session of its own, change its priority, dump core, set extended attributes or map shared memory that has no file. It can't run 32-bit programs. The process that supervises it counts toward its memory, for about 5 MiB.
- No file that a check writes can be over 1 GiB. A check gets only the variables PATH, HOME, TESTS and GRADEQ, and a build TMPDIR as well. It runs at a lower priority than the daemon. Its watcher adds about 6 ms to its turn, and counts toward neither of its limits. If that's stuck for 30 s past the time limit, the machine couldn't run the check.
- The output of a check that prints very often is read by the system's `tail`, on the check's own processors. A copy that the daemon can't remove in 2 s is left to the system's `chmod` and `rm`. A start takes submissions at once, and runs checks when it has removed the last daemon's copies.

# Notes

## Open questions
- **Should a late submission get the long tests?** The spec promises them only to the last on-time one. A late one gets just the quick checks, so a student who is only ever late has no marks.
- **What happens to a check that is running when its snapshot is replaced?** It is stopped, since it's an outdated practice run. That turn counts as taken, and the student goes to the back as after any turn. Handing the turn to the new snapshot would let a student hold a worker for ever.

## Rules that must always hold
1. If I got a receipt, my submission is kept, whatever happens to the daemon afterward.
2. My last on-time snapshot gets every check, however late that is and whatever others submit.
3. Nothing that I submit late displaces my last on-time snapshot or its results.
4. The results that are shown for a snapshot all came from that snapshot.
5. Resubmitting never costs me my place, and never gets me a second turn ahead of someone who was waiting.
6. Quick checks go before long tests, and no check outlasts its time or memory limit.
7. Nobody but me and the staff can submit in my name or see my results.

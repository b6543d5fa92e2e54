# Notes

## Open questions about the spec
- **Is the overnight period part of the daily allowance, or an allowance of its own?** It's taken to
  be its own, as on most satellite plans. Nothing that's unused carries over.
- **What should happen to a file that's larger than both allowances?** It waits, and the ledger says
  why. It isn't split across periods, since the far end would hold part of a file as if it were whole.
- **Should the far end hear that a file was deleted or renamed?** It doesn't. A renamed file is sent
  as a new one.
- **When does a byte count as released?** When it enters the outbox. A sender that falls behind may
  carry it in a later period, which the watcher can't see.
- **What if a file falls due while it's still being written?** It goes as far as it has got, as a
  growing log has to, and the rest follows as its next change.
- **How long should an overdue file that can't be copied hold up the rest?** For as long as it fits
  the allowance. So one that's rewritten during every try, or that the depot's disk can never hold,
  keeps other files back until they're overdue too, and a night may go unused. A time limit would
  bend rule 3.
- **Must it survive someone changing its own files?** It doesn't. A paid parcel that's removed from
  staging/ counts as released, so a later ending follows bytes that never went. Sending again when in
  doubt would cost allowance after a crash. An older state that's put back can renew the allowance,
  and noticing that would take a second record outside the depot.
- **Should it reread files whose size and times are unchanged?** Only if inotify reports them. So
  `--once` can miss a write through a mapping until the file's next edit. Rereading everything
  nightly would find it.

## Rules that must always hold
1. We never release more bytes in a period than its allowance, even across restarts.
2. An ending is sent alone only when the earlier bytes match what was already released.
3. Overdue files that fit go before files that can still wait.
4. What's in the outbox is a fixed copy of the file as it stood, whatever happens to the original afterward.
5. No change is forgotten. A changed file is either released, or in the ledger with the reason why not.
6. The office's own files are never changed.
7. No period's allowance is exceeded because the clock went back by more than an hour and was then put right.
8. An outbox that stays locked costs one batch at most, however often the program runs.
9. The sender never finds anything but parcels in the outbox.
10. Overnight, a file that can wait until the next night never goes ahead of a settled one that fits and can't wait.

## Other rules
- Everything that's in the folders at the first run counts as changed then. An old file that comes
  into view later, as when a folder is added, counts as changed when it's found.
- Only regular files are sent. Links below a watched folder aren't followed.
- These are ignored unless `ignore` brings them back with a `!`: `*~`, `~$*`, `.~lock.*#`, `.*.sw?`,
  `*.tmp`, `*.part` and `*.crdownload`.
- A byte of a name that isn't UTF-8 appears in a parcel's header as a private-use character.
- A file's usual pause comes from its last 20 gaps between edits, leaving out those over half its
  longest delay. One that's usually saved once and left waits only 30 seconds.
- A file may be ten times larger for each step of importance, and keep its place in the queue.
- A file that's too large for the night's allowance doesn't wait for night.
- Files that can wait leave a tenth of the night's allowance until its last half hour. In that half
  hour, a file that's still changing may go once, if it would otherwise fall due the next day.
- A file that's due in the coming day and waits for that half hour holds up all that are after it in
  the order, even others that are due that day. If it waits for room on the depot's disk, it only
  holds up those that can wait until the next night.
- An overdue file that changes while it's copied is tried again. Its room is kept for it, and only
  other overdue files go meanwhile. A file that can't be read, has shrunk or no longer fits gives up
  the room that it doesn't use, and the other overdue files have the first call on that.
- A parcel waits if it would leave the depot's disk with less than 64 kB, and 1 kB for each file
  that's known. It's then treated like one that changed while it was copied.
- A file that can't be read is tried again when it changes, and every ten minutes. One that's
  overdue, or at night can't wait until the next, is also tried before any file that can wait goes.
- A file that can wait doesn't go if it has changed since it settled, or grown since it was weighed.
- Changes are noticed in about a second, or up to half a minute after heavy work. Those that inotify
  misses are found within ten minutes, if the file's size or times have changed.
- Which files are overdue is judged as a release is planned, from the changes noticed by then.
- Touching a file, or changing its mode, is learned as an edit, though nothing is sent for it.
- A missing folder is a problem in the ledger. One whose path can't be followed for any other reason
  stops the watcher from starting.
- A kill may lose the last ten minutes of learning and of the time on record, and add as much to a
  file's delay.
- The latest time on record is that of the latest look at the files, so small steps back add up.
  While the clock holds everything, the ledger shows the period and what's overdue as of that time.
- A step back of an hour or less, or `--clock-is-right`, dates any later change at the time now.
- Parcels that were paid for, but missed their period or were cut off by the end of the run or by
  the clock going back, aren't refunded. Their files wait again.
- A batch that the outbox refuses partway keeps its payment, across restarts too, and goes as it was
  packed if the outbox is mended in that period. A file that's since removed or ignored is left out.
- An outbox that can't be opened, isn't a folder or is on another disk counts as one that can't be
  written. That's only a problem in the ledger when there's something to release.
- If the clocks skip the time at which a night starts or ends, it does so as they jump. If they show
  that time twice, the first counts.
- After a change of hours or time zone, what any overlapping period spent counts against this one.
  So does what was spent at later dates, if the clock has gone back. If it was those dates that were
  wrong, one start with `--clock-is-right` makes them stop counting when this period ends.
- It won't start if its state is damaged, or missing from a depot that has been used, since it
  couldn't tell what has been spent. A new depot sends everything again, with a fresh allowance.

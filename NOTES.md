# Notes

## Open questions about the spec
None.

## Rules that must always hold
1. We never release more bytes in a period than its allowance, even across restarts.
2. An ending is sent alone only when the earlier bytes match what was already released.
3. Overdue files that fit go before files that can still wait. A split file fits only if all that remains of it does.
4. What's in the outbox is a fixed copy of the file as it stood, whatever happens to the original afterward.
5. No change that's noticed is forgotten. A changed file is either released, or in the ledger with the reason why not.
6. The office's own files are never changed.
7. No period's allowance is exceeded because the clock went back by more than an hour, if it's put right
   before it has run on to within an hour of the latest time on record.
8. An outbox that stays locked costs one batch at most, however often the program runs, if the system
   reports the lock. If it doesn't, another is only paid for once that batch has been cut off or left
   out, as it is when its period ends.
9. The sender never finds anything but parcels in the outbox.
10. Overnight, a file that can wait until the next night never goes ahead of a settled one that fits and can't wait.
11. A finished file's pieces make exactly the file as it stood when it was copied, whatever edits, restarts
    or crashes come between.
12. An ending never relies on bytes that the far end has only in an unfinished or abandoned set of pieces.
13. A cut piece never goes ahead of a settled file that fits and can't wait until the next night.
14. No parcel is removed until its file's new parcel is safely in the outbox, even if the power fails.
15. A release never removes the file's newest parcel, another file's parcel, or anything that isn't a parcel.
16. No removal leaves a parcel in the outbox without one that it relies on, even if it fails or is cut short.
17. A waiting file that's found again within 24 hours of being found missing keeps its deadline.
18. Neither a missing folder nor a deleted file's copy ever stops the other files from going.

## Other rules
- The overnight period has an allowance of its own. Nothing that's unused carries over.
- A file that falls due while it's being written goes as far as it has got, and the rest follows as
  its next change.
- Everything that's in the folders at the first run counts as changed then. An old file that comes
  into view later, as when a folder is added, counts as changed when it's found.
- A missing file that's back within 24 hours keeps its deadline even if its pieces were abandoned, or its
  parcel withdrawn, meanwhile. One that was ignored, or whose folder was taken out of the config, doesn't.
- Only regular files are sent. Links below a watched folder aren't followed.
- These are ignored unless `ignore` brings them back with a `!`: `*~`, `~$*`, `.~lock.*#`, `.*.sw?`,
  `*.tmp`, `*.part` and `*.crdownload`.
- A byte of a name that isn't UTF-8 appears in a parcel's header as a private-use character.
- A file's usual pause comes from its last 20 gaps between edits, leaving out those over half its
  longest delay. One that's usually saved once and left waits only 30 seconds.
- A file may be ten times larger for each step of importance, and keep its place in the queue.
- A file that's too large for the night's allowance doesn't wait for night.
- Files that can wait leave a tenth of the night's allowance until its last half hour. In that half
  hour, a file that's still changing may go once, if it would otherwise fall due the next day.
- A file that's due in the coming day and waits for that half hour holds up all that are after it in
  the order, even others that are due that day. If it waits for room on the depot's disk, it only
  holds up those that can wait until the next night.
- An overdue file that changes while it's copied is tried again. Its room is kept for it, and only
  other overdue files go meanwhile. A file that can't be read, has shrunk or no longer fits gives up
  the room that it doesn't use, and the other overdue files have the first call on that.
- A file that drops out of a release gives its room to those after it, and what's already packed still
  goes. That's one that's gone or can't be read, or is found being edited while it needs tonight but isn't overdue.
- A parcel waits if it would leave the depot's disk with less than 64 kB, and 1 kB for each file
  that's known. It keeps its room, and if it's overdue, only other overdue files go meanwhile.
- A file that can't be read is tried again when it changes, and every ten minutes. One that's
  overdue, or at night can't wait until the next, is also tried before any file that can wait goes.
- A file that can wait doesn't go if it has changed since it settled, or grown since it was weighed.
  Growth alone doesn't stop a split file's first piece, which costs no more for it.
- Changes are noticed in about a second, or up to half a minute after heavy work. Those that inotify
  misses are found within ten minutes, if the file's size or times have changed.
- Which files are overdue is judged as a release is planned, from the changes noticed by then.
- Touching a file, or changing its mode, is learned as an edit, though nothing is sent for it.
- A missing folder's waiting files stay in the ledger, as ones that can't be read. A folder whose path
  can't be followed for any other reason stops the watcher from starting.
- A kill may lose the last ten minutes of learning and of the time on record, and add as much to a
  file's delay.
- The latest time on record is that of the latest look at the files, so small steps back add up.
  While the clock holds everything, the ledger shows the period and what's overdue as of that time.
- After a step back of an hour or less, or `--clock-is-right`, a waiting change that's dated in the
  future counts as made now.
- Parcels that were paid for, but missed their period or were cut off by a crash or by the clock
  going back, aren't refunded. Their files wait again.
- A batch that the outbox refuses partway keeps its payment, across restarts too, and goes as it was
  packed if the outbox is mended in that period. A file that's since removed or ignored is left out,
  and so is a piece if `smallest_piece` has been removed. A restart does cut it off if the period's
  hours or allowance have changed, or if the outbox couldn't even be opened as it failed.
- An outbox that can't be opened, isn't a folder or is on another disk counts as one that can't be
  written. That's only a problem in the ledger when there's something to release.
- If the clocks skip the time at which a night starts or ends, it does so as they jump. If they show
  that time twice, the first counts.
- After a change of hours or time zone, what any overlapping period spent counts against this one.
  So does what was spent at later dates, if the clock has gone back. If it was those dates that were
  wrong, one start with `--clock-is-right` makes them stop counting when this period ends.
- It won't start if its state is damaged, or missing from a depot that has been used, since it
  couldn't tell what has been spent. A new depot sends everything again, with a fresh allowance.
- The depot's copy of a split file is of all of it, even for an ending. It's only taken if the disk also
  has room for a night's allowance, so that it doesn't crowd out its own pieces.
- A copy that's lost or damaged is abandoned when its next piece would go, and the file starts again. One
  that can't be read for another reason is kept and tried again, and holds up nothing.
- A started file that's gone or ignored stays in the ledger and the depot until its next piece would go,
  or the disk's room is needed. If it's back by then, its pieces carry on. So they do while the original or
  its folder can't be read.
- A file that's only split for being 24 hours overdue may go unsplit until its first piece is cut. Until then,
  the ledger only has it as `going in pieces` overnight.
- Removing `smallest_piece` abandons every started file at the next start, by day too.
- What remains of a started file may be less than `smallest_piece`. If it fits, it's never cut, even while
  it waits for the night's last half hour.
- A change that waited behind a file's pieces is weighed as soon as the last has gone, in the same run.
- With `newest_only`, the version before a file's pieces stays until the last piece is in the outbox. They
  may yet be abandoned, and a later ending would then follow that version.
- A file's stale parcels are removed newest first, after all of the round's releases. If one can't be, those
  before it stay too, back to the whole version that it builds on. Each has its own `Problem:` line.
- A parcel that can't be read might rely on any before it. So it stays, and they do, and that's a problem
  in the ledger.
- Only a regular file with a ten-digit parcel's name, a header and just the bytes that that gives is
  taken for a parcel. Removals leave anything else in the outbox alone, and say nothing of it.
- The run that finishes a batch after a crash or a locked outbox also removes what that batch made stale.

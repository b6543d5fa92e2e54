# Notes

## Open questions about the spec
None.

## Rules that must always hold
1. **The allowance.** We never release more bytes in a period than its allowance, even across restarts.
   That holds too if the clock goes back by more than an hour, so long as it's put right before it has
   run on to within an hour of the latest time on record.
2. **Endings.** An ending is sent alone only when the earlier bytes match what was already released.
   Bytes that the far end has only in an unfinished or abandoned set of pieces don't count.
3. **The order.** Overdue files that fit go before files that can still wait. Overnight, a settled file
   that fits and can't wait until the next night goes before any file that can, and before any cut piece.
   A split file fits only if all that remains of it does.
4. **Copies.** A parcel, or a finished set of pieces, has exactly the file as it stood when it was copied,
   whatever edits, restarts or crashes come afterward.
5. **No change that's noticed is forgotten.** A changed file is either released, or in the ledger with the
   reason why not. A waiting file that's found again within 24 hours of being found missing keeps its deadline.
6. **The office's own files** are never changed.
7. **The outbox.** The sender never finds anything but parcels in it.
8. **An outbox that stays locked** costs one batch at most, however often the program runs, if the system
   reports the lock. If it doesn't, another is only paid for once that batch has been cut off or left
   out, as it is when its period ends.
9. **Removals.** No parcel is removed until its file's new parcel is safely in the outbox, even if the power
   fails. A release never removes the file's newest parcel, another file's parcel, or anything that isn't
   a parcel. No removal leaves a parcel without one that it relies on, even if it fails or is cut short.
10. **Neither a missing folder nor a deleted file's copy** ever stops the other files from going.

## Other rules

### Finding changes
- Everything that's in the folders at the first run counts as changed then. An old file that comes
  into view later, as when a folder is added, counts as changed when it's found.
- Only regular files are sent. Links below a watched folder aren't followed.
- These are ignored unless `ignore` brings them back with a `!`: `*~`, `~$*`, `.~lock.*#`, `.*.sw?`,
  `*.tmp`, `*.part` and `*.crdownload`.
- A byte of a name that isn't UTF-8 appears in a parcel's header as a private-use character.
- Changes are noticed in about a second, or up to half a minute after heavy work. Those that inotify
  misses are found within ten minutes, if the file's size or times have changed.
- A file has settled once it has been quiet for half as long again as its usual pause, or five minutes
  if it's new. That pause comes from its last 20 gaps between edits, leaving out those over half its
  longest delay. One that's usually saved once and left waits only 30 seconds.
- Touching a file, or changing its mode, is learned as an edit, though nothing is sent for it.
- A missing file isn't listed or sent, apart from pieces that have started. If it's back within 24 hours, it's
  as if it had been saved in place, even across restarts, or if its pieces were abandoned or its parcel withdrawn.
  Any later it's a new change, and so is one that was ignored, or whose folder was taken out of the config.
- A folder may be missing however much of its path is gone. Its waiting files stay in the ledger as ones that
  can't be read, and go once it's back. A path that can't be followed for any other reason stops the start.

### The order
- Which files are overdue is judged as a release is planned, from the changes noticed by then.
- Within each group of files that aren't overdue, the smallest for its importance goes first. A file may be
  ten times larger for each step of importance, and keep its place.
- By day, a file that can wait for night only goes if it's within 10% of the allowance for high importance, or
  1% for normal, and leaves half unspent. One that's too large for the night's allowance doesn't wait for night.
- While a file that's due in the coming day waits only for the night's last half hour, all that are after it
  wait too, even others that are due that day. One that can't fit or is being edited holds up nothing.
- In that half hour, a file that's still changing may go once, if it would otherwise fall due the next day.

### Trouble during a release
- A file that falls due while it's being written goes as far as it has got, and the rest follows as
  its next change.
- A file that can wait doesn't go if it has changed since it settled, or grown since it was weighed.
  Growth alone doesn't stop a split file's first piece, which costs no more for it.
- A parcel waits if it would leave the depot's disk with less than 64 kB, and 1 kB for each file
  that's known.
- A file that waits for the disk, or changes while it's copied, is put off: it keeps its room, and is
  tried again. If it's overdue, only other overdue files go meanwhile. If it's due in the coming day
  and waits for the disk overnight, it only holds up those that can wait until the next night.
- A file drops out of a release if it's gone or can't be read, or is found being edited while it needs
  tonight but isn't overdue. It gives its room to those after it, and what's already packed still goes.
  So files that are moved, deleted or edited one by one neither delay the others nor change their order.
- Overdue files have the first call on the room that another gives up, because it can't be read, has
  shrunk or no longer fits.
- A file that can't be read is tried again when it changes, and every ten minutes. One that's
  overdue, or at night can't wait until the next, is also tried before any file that can wait goes.

### The clock
- The latest time on record is that of the latest look at the files, so small steps back add up.
- While the clock holds everything, waiting files keep their deadlines, and a change that's found counts as
  made at the time on record. The ledger gives that time, and shows the period and what's overdue as of then.
- A kill may lose the last ten minutes of learning and of the time on record, and add as much to a
  file's delay.
- After a step back of an hour or less, or `--clock-is-right`, a waiting change that's dated in the
  future counts as made now.
- If the clocks skip the time at which a night starts or ends, it does so as they jump. If they show
  that time twice, the first counts.
- If the clock has gone back, what was spent at later dates counts against this period. If it was those
  dates that were wrong, one start with `--clock-is-right` makes them stop counting when this period ends.

### The depot
- It won't start if its state is damaged, or missing from a depot that has been used, since it
  couldn't tell what has been spent. A new depot sends everything again, with a fresh allowance.
- An outbox that can't be opened, isn't a folder or is on another disk counts as one that can't be
  written. Nothing is charged meanwhile, and it's only a problem in the ledger when there's something to release.
- A batch that the outbox refuses partway keeps its payment, across restarts too, and goes as it was
  packed if the outbox is mended in that period. A file that's since removed or ignored is left out,
  and so is a piece if `smallest_piece` has been removed. A restart does cut it off if the period's
  hours or allowance have changed, or if the outbox couldn't even be opened as it failed.
- A paid parcel that misses its period, or is cut off by that, by a crash or by the clock going back, is
  withdrawn, and its file waits again.

### Pieces
- A file is split if its parcel, whole or ending, costs more than both allowances. Overnight, so is one that has
  been overdue for 24 hours or more, costs more than the day's allowance, and doesn't fit in what the files
  ahead of it leave. That one goes unsplit if it fits before its first piece is cut.
- A split file is held until it settles, like any other. All that remains is then weighed as one piece, with the
  file's importance and original deadline. If that fits, it goes as any file would, by day too. It may be less
  than `smallest_piece`, and is never cut, even while it waits for the night's last half hour.
- Otherwise a piece is cut overnight. It's as large as the room allows, and leaves the last tenth until the last
  half hour, even if it's overdue. If it would carry fewer of the file's bytes than `smallest_piece`, it isn't
  cut and holds up nothing.
- A cut piece goes before the files that can wait until the next night if its own file can't, and otherwise after
  them. None is cut while a file ahead of it waits only for the last tenth. Among split files in the same place,
  the more important gets the piece, then one that's started, then the earlier deadline, then the first name.
- The depot copies all of the file as its first piece goes, even for an ending, and only if the disk also has
  room for a night's allowance. If the copy can't be made, or can't be read for now, the ledger says why, it's
  tried again, and nothing else is held up.
- Edits after the copy are the file's next change, which has its own deadline. That's weighed as soon as the
  last piece has gone, in the same run.
- The rest is abandoned when a piece would go, if the original is gone, is ignored or has settled at fewer bytes
  than remain, or if the copy is lost or damaged. Until then the file stays in the ledger, and its pieces carry on
  if it's back. So they do while the original or its folder can't be read.
- If a parcel or a new copy has no room on the depot's disk, every started file that's gone, is ignored or has
  shrunk like that is abandoned at once. Whatever then has room goes in the same run.
- Removing `smallest_piece` abandons every started file at the next start, by day too.
- An abandoned file that's still watched waits again with its original deadline, and the far end keeps its
  previous version.
- The ledger lists a split file once, with the cost of what remains. While that doesn't fit, its reason is like
  `going in pieces, 8.9 kB of 25.0 kB released`. One that's only split for being late has that only overnight,
  until its first piece.

### Removing older parcels
- Only a file's new parcel prompts a removal, even of parcels from before the setting was on. It goes when it
  would have, for the same cost, and nothing is refunded.
- A whole file makes all its earlier parcels stale. If it goes in pieces, those all stay, and so does the version
  before them until the last is in the outbox. An ending keeps the latest whole version and the endings since.
  Anything older than those is stale, and so are abandoned pieces.
- Stale parcels are removed newest first, after all of the round's releases, even by a run that only finishes a
  batch after a crash or a locked outbox. Each is logged, like
  `removed 0000000001.parcel, an older parcel of office/herd.db`.
- A parcel that can't be removed keeps those before it, back to the whole version that it builds on. One that
  can't be read keeps all before it. That round's ledger has a `Problem:` line for each, and releases carry on.
  What's left by that, or by a crash, may stay until the file's next release.
- Only a regular file with a ten-digit parcel's name, a header and just the bytes that that gives is
  taken for a parcel. Removals leave anything else in the outbox alone, and say nothing of it.

# Reviews
Bugs 1, 2, 5 and 6 and question 8 below have been mended. The owner has settled the rest as they are, and
README.md gives them as limits.

## 2027-01-08, of 180031a
Unless a case says otherwise, the allowances are 1,000 bytes by day and 10,000 from 23:00 to 06:00, the
longest delay is 0s, and each run is with `--once`.

### What I tried
All of it was with the built program. Power cuts and a full disk weren't tried.
- 338 drawn histories (18,000 runs) of saving, growing, cutting, reverting and deleting files, with pieces,
  `newest_only`, changed settings, a slow sender and 2,775 kills. No allowance was exceeded, and a far end
  that followed README.md could use every parcel and always caught up.
- A running watcher, as folders were moved, ignored, replaced, linked and removed, and with a leased file.
- Odd names, a path of 6,000 bytes, wrong settings and time zones, and a parcel that can't be removed.
- With `newest_only`, releasing 20,000 files again takes 5 s, and 100,000 take 25 s. Removing 40,000
  parcels of one log takes 10 s.

### Bugs
**1. A file that's regularly deleted and made again never falls due, and stops being sent.** Start the
watcher by day, without `--once`, with allowances of 100MB and a longest delay of 20s. Then run:

```sh
for i in $(seq 20); do
  rm -f office/export.csv; date > office/export.tmp; sleep 2
  mv office/export.tmp office/export.csv; sleep 4
done
```

- *Right:* it goes about every 20 s, as it does without the `rm` (five parcels). README.md says that the
  delay runs from a file's first unreleased change, and that reaching it ends the hold.
- *Seen:* nothing goes in the two minutes. Its due time keeps moving on, and the ledger only says
  `likely to change again`, with no `OVERDUE` and no `Problem:` line.
- *At a real pace:* take the default delay of a day, and allowances of 20MB and 200MB. A 500 kB backup.zip
  is deleted on each hour and is back a minute later, with runs at 0, 1, 10 and 40 minutes past. It went on
  the first night, and never again in five days. Saved in place, it went every night.

**2. An unplugged disk stops the watcher from starting, for every folder.** Use `"folders": {"office":
"office", "photos": "media/usb/photos"}`, and run once with both there. Remove media/usb, as unplugging a
disk removes its mount point. Save office/order.txt, of 100 bytes, and run again.
- *Right:* the order goes, the ledger names `photos` as a problem, and it exits with 1. NOTES.md says that a
  missing folder is a problem in the ledger. That's what happens if only media/usb/photos is missing, and
  a watcher that's already running carries on too.
- *Seen:* it exits with 2, with or without `--once`, and with an absolute path too. It prints `Limits: denied
  a read of "media/usb", which package.stet doesn't list` and `"media/usb/photos": access is denied`. The
  order doesn't go, and the old ledger still says `Nothing is waiting.`

**3. A first start can watch its own outbox.** Before there's a depot, run `ln -s depot/outbox x`. Use
`"folders": {"office": "office", "x": "x"}` and large allowances, save office/a, and start it without `--once`.
- *Right:* it exits with 2. README.md says that it won't start if the depot and a folder overlap.
- *Seen:* it starts, releases x/0000000001.parcel as parcel 2, that as parcel 3, and so on each second, all
  against the allowance.

**4. Something that isn't a parcel stops it from starting.** After a run, do
`echo hi > depot/outbox/20270108.parcel`, or `mkdir depot/outbox/2027.parcel`, and run again.
- *Right:* it runs as usual. NOTES.md says that only a regular file with a ten-digit name and a header is
  taken for a parcel, and that nothing is said of anything else.
- *Seen:* it exits with 2: `its outbox has parcels that are newer than its state file`.

### For the owner to decide
Each of these follows from README.md or NOTES.md, and I saw each happen. The limits that the owner has
already settled aren't repeated. The open question in NOTES.md still stands.
1. **With `newest_only`, a busy file may never arrive, even over a working link.** Two parcels were waiting.
   Each hour herd.db was saved, a new photo was added, and the sender took one parcel. In 24 hours herd.db was
   paid for 24 times and never sent, while the outbox held about three parcels and the ledger said `Nothing is
   waiting.` Should an old enough parcel be spared, or the ledger say so?
2. **With `newest_only`, a half-saved file removes the last good parcel.** A 500-byte herd.db went at 09:00. A
   run at 10:00 found it empty, in the middle of a save, and that parcel removed the good one. The finished
   save had no room until night, so the outbox held only an empty database. Should a file that hasn't settled
   remove anything?
3. **A small overdue file can wait all day behind its own useless pieces.** After the first piece of a
   25,000-byte log, it was replaced by 100 bytes at 09:00. They'd have fitted, but went at 23:00, and the
   ledger said `going in pieces` meanwhile. Should pieces be abandoned by day too?
4. **An ending is used even where only the whole file would fit.** A file was released empty, and then saved
   with 9,850 bytes. Whole, it costs 9,958. An ending's longer header made it `larger than any period's
   allowance`, so without `smallest_piece` it waits for good. Should the cheaper of the two go?
5. **A backlog can exceed the link's allowance.** After three days with no sender, the outbox held 2,724
   bytes against a day's 1,000. Does the sender keep to the allowance itself?
6. **With `--once`, an edit through a mapping can be missed.** A mapped file was written, released, written
   again and closed. The next run sent nothing, and said `Nothing is waiting.` Does the herd database write so?

## 2027-01-08, a second review, of 4e0ed12
The code is as it was for the review above, so its bugs and questions still stand. The numbers here
carry on from those, and the cases have the same defaults.

### What I tried
All of it was with the built program. Cases that span days ran under a tracer that gave it the time, and
for bug 6 the disk's free space. Real power cuts and a really full disk still haven't been tried.
Besides the cases below, these showed nothing wrong:
- 1,674 runs in which a read, write, sync, rename, listing or removal failed, once or from then on, as on a
  full or bad disk. No allowance was exceeded, nothing was left in staging/, and the far end caught up.
- 96 running watchers, under drawn bursts of writes, links, renames and swaps, into and out of ignored
  folders. Every file arrived, and nothing went under an ignored name.
- An overflowing inotify queue, a hard link, a repointed link, and a folder that's late or locked.
- 1,820 moments around daylight saving in three zones, odd settings, and a log that can't be written.
- SIGTERM during a watcher's release of up to 150,000 files, and a tree that's 1,500 folders deep.
- 200,000 waiting files with 100 patterns. A run takes 4 s, and the watcher needs 260 MB.

### Bugs
**5. Nothing is released for as long as waiting files are being moved, deleted or edited one by one.** Use
allowances of 200MB and the rule `{"files": "order.txt", "importance": "high"}`, and run:

```sh
mkdir -p office/photos archive; echo "40 t lick blocks" > office/order.txt
head -c 100MB /dev/urandom | split -b 5000 -a 4 - office/photos/
ls office/photos | shuf | head -n 900 | while read f; do mv office/photos/$f archive; sleep 0.2; done &
time tmp/main --config worth.json --depot depot --once
```

- *Right:* the order and the untouched photos go in seconds. Without the `mv`, the run takes 4 s. README.md
  says that overdue files go first if they fit, and the order is overdue, fits and is never touched.
- *Seen:* the outbox stays empty for 187 s, until the moving has stopped.
- *In a running watcher:* 3,000 photos of 50 kB, with a day's delay, waited for the night. As it began, a job
  added a tag to ten of them a second, for three minutes. An order with no delay was saved a second into
  the night, and went after 205 s, against 6 s without the job. README.md says that a file that's being
  edited holds up nothing. Meanwhile the watcher used a whole core and wrote 32 GB, for 150 MB of photos.
  After 175 s its ledger still said `Daytime`, and didn't list the order.

**6. A deleted file's copy can fill the depot's disk for good.** Use allowances of 1MB and 10MB, a
`smallest_piece` of 500kB, and a depot on a disk of its own with 65 MB free. A 50 MB film.mp4 has its first
piece at 23:00, and the sender takes that. Other data then leaves the disk with 2 MB free. Delete the film,
save a 3 MB herd.db at 09:00, and run at 10:00, 23:00 and 05:30 for a week.
- *Right:* the film is abandoned by the next night, which frees 50 MB, and herd.db goes. The ticket for pieces
  says that the depot keeps a copy only while it's needed. That's what happens if herd.db is saved a day later.
- *Seen:* nothing goes in seven nights. herd.db waits as `the depot's disk has no room for its parcel`, and
  the deleted film as `going in pieces, 9.0 MB of 50.0 MB released`, with its copy still in staging/.
  NOTES.md allows each wait alone, but here each file waits for the other. There's a `Problem:` line about
  the disk, but README.md says to leave staging/ alone.

### For the owner to decide
Each of these follows from README.md or NOTES.md, and I saw each happen.

7. **A large log that grows steadily misses the night.** With allowances of 20MB and 200MB, a 130 MB log had
   30 MB to send, due the next day, and gained a line ten times a second. A watcher that ran for the night's
   last three minutes sent nothing, saying `it changed while it was being copied`. The ending is too large for
   the day. A 1.7 GB log did the same at a line a second. Should growth alone stop an ending?
8. **A file just under the night's allowance may never go, though a larger one does.** With `smallest_piece`
   500, a 1,500-byte herd.db was overdue each evening. A 9,000-byte film of low importance was still waiting
   after 14 nights, each 84% unspent. One of 10,100 bytes arrived in two. Should such a file be split too?
9. **A file that can't be copied holds up even an overdue file's pieces.** An overdue 10 MB database was
   rewritten without pause, and an overdue 80 MB film got no piece of a 50MB night. The rules for pieces ask
   for that, but README.md's limits say that the rest only wait until they're overdue too. Which is meant?
10. **Without a run in the last half hour, a whole night is lost.** With runs on each hour, a 9,200-byte payroll
    that was due at 09:00 waited for the last tenth, and held up a map. Nothing went that night, and the payroll
    was 14 hours late. Should README.md warn those who use `--once`, or switch the computer off?
11. **An unmounted disk loses a film's pieces, if its mount point stays.** After three nights, 21.5 kB of 40 kB
    had gone. The watched folder was empty for one run at 23:00, which abandoned the film, and the ledger said
    `Nothing is waiting.` The film later began again from 0. Should a folder that's suddenly empty be a problem?
12. **A sender that's another user may be unable to read the parcels.** The depot and a setgid outbox/ were
    made first with the sender's group, as README.md says. Under `umask 027`, the parcel had mode 640 and the
    watcher's own group. Should parcels take the outbox's group, or README.md name the umask?
13. **Changing the hours can cost the day.** After 5.1 kB went at 23:00, `night_ends` was changed to 05:00. At
    09:00 an order had no room, as `5.1 kB of 1.0 kB released`. Moving `night_starts` to 00:00 at 23:30 instead
    gave a `Problem:` line that blamed the clock. Should the ledger name the change of hours?
14. **SIGTERM wastes a paid batch with `--once`,** where a running watcher finishes it. 167 MB of 200MB was
    charged for 150,000 parcels, of which 42 went. Should `--once` finish its batch too?
15. **A log that's kept in a watched folder feeds itself.** With `2>> office/worth.log`, a running watcher spent
    4.9 kB of a day's 5 kB on 18 parcels of its own log, within 25 s. Should it ignore that file?

# Reviews

## 2027-01-08, of 180031a
Unless a case says otherwise, the allowances are 1,000 bytes by day and 10,000 from 23:00 to 06:00, the
longest delay is 0s, and each run is with `--once`.

### What I tried
All of it was with the built program. Power cuts and a full disk weren't tried.
- 338 drawn histories (18,000 runs) of saving, growing, cutting, reverting and deleting files, with pieces,
  `newest_only`, changed settings, a slow sender and 2,775 kills. No allowance was exceeded, and a far end
  that followed README.md could use every parcel and always caught up.
- A running watcher, as folders were moved, ignored, replaced, linked and removed, and with a leased file.
- Odd names, a path of 6,000 bytes, wrong settings and time zones, and a parcel that can't be removed.
- With `newest_only`, releasing 20,000 files again takes 5 s, and 100,000 take 25 s. Removing 40,000
  parcels of one log takes 10 s.

### Bugs
**1. A file that's regularly deleted and made again never falls due, and stops being sent.** Start the
watcher by day, without `--once`, with allowances of 100MB and a longest delay of 20s. Then run:

```sh
for i in $(seq 20); do
  rm -f office/export.csv; date > office/export.tmp; sleep 2
  mv office/export.tmp office/export.csv; sleep 4
done
```

- *Right:* it goes about every 20 s, as it does without the `rm` (five parcels). README.md says that the
  delay runs from a file's first unreleased change, and that reaching it ends the hold.
- *Seen:* nothing goes in the two minutes. Its due time keeps moving on, and the ledger only says
  `likely to change again`, with no `OVERDUE` and no `Problem:` line.
- *At a real pace:* take the default delay of a day, and allowances of 20MB and 200MB. A 500 kB backup.zip
  is deleted on each hour and is back a minute later, with runs at 0, 1, 10 and 40 minutes past. It went on
  the first night, and never again in five days. Saved in place, it went every night.

**2. An unplugged disk stops the watcher from starting, for every folder.** Use `"folders": {"office":
"office", "photos": "media/usb/photos"}`, and run once with both there. Remove media/usb, as unplugging a
disk removes its mount point. Save office/order.txt, of 100 bytes, and run again.
- *Right:* the order goes, the ledger names `photos` as a problem, and it exits with 1. NOTES.md says that a
  missing folder is a problem in the ledger. That's what happens if only media/usb/photos is missing, and
  a watcher that's already running carries on too.
- *Seen:* it exits with 2, with or without `--once`, and with an absolute path too. It prints `Limits: denied
  a read of "media/usb", which package.stet doesn't list` and `"media/usb/photos": access is denied`. The
  order doesn't go, and the old ledger still says `Nothing is waiting.`

**3. A first start can watch its own outbox.** Before there's a depot, run `ln -s depot/outbox x`. Use
`"folders": {"office": "office", "x": "x"}` and large allowances, save office/a, and start it without `--once`.
- *Right:* it exits with 2. README.md says that it won't start if the depot and a folder overlap.
- *Seen:* it starts, releases x/0000000001.parcel as parcel 2, that as parcel 3, and so on each second, all
  against the allowance.

**4. Something that isn't a parcel stops it from starting.** After a run, do
`echo hi > depot/outbox/20270108.parcel`, or `mkdir depot/outbox/2027.parcel`, and run again.
- *Right:* it runs as usual. NOTES.md says that only a regular file with a ten-digit name and a header is
  taken for a parcel, and that nothing is said of anything else.
- *Seen:* it exits with 2: `its outbox has parcels that are newer than its state file`.

### For the owner to decide
Each of these follows from README.md or NOTES.md, and I saw each happen. The limits that the owner has
already settled aren't repeated. The open question in NOTES.md still stands.
1. **With `newest_only`, a busy file may never arrive, even over a working link.** Two parcels were waiting.
   Each hour herd.db was saved, a new photo was added, and the sender took one parcel. In 24 hours herd.db was
   paid for 24 times and never sent, while the outbox held about three parcels and the ledger said `Nothing is
   waiting.` Should an old enough parcel be spared, or the ledger say so?
2. **With `newest_only`, a half-saved file removes the last good parcel.** A 500-byte herd.db went at 09:00. A
   run at 10:00 found it empty, in the middle of a save, and that parcel removed the good one. The finished
   save had no room until night, so the outbox held only an empty database. Should a file that hasn't settled
   remove anything?
3. **A small overdue file can wait all day behind its own useless pieces.** After the first piece of a
   25,000-byte log, it was replaced by 100 bytes at 09:00. They'd have fitted, but went at 23:00, and the
   ledger said `going in pieces` meanwhile. Should pieces be abandoned by day too?
4. **An ending is used even where only the whole file would fit.** A file was released empty, and then saved
   with 9,850 bytes. Whole, it costs 9,958. An ending's longer header made it `larger than any period's
   allowance`, so without `smallest_piece` it waits for good. Should the cheaper of the two go?
5. **A backlog can exceed the link's allowance.** After three days with no sender, the outbox held 2,724
   bytes against a day's 1,000. Does the sender keep to the allowance itself?
6. **With `--once`, an edit through a mapping can be missed.** A mapped file was written, released, written
   again and closed. The next run sent nothing, and said `Nothing is waiting.` Does the herd database write so?

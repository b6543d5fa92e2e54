// What the state remembers about one file.
part of state

// Tells whether a file may have changed, without reading it. `changed` is the kernel's ctime, which
// no program can put back.
pub data Stamp { inode: Int, size: Int, modified: FileTime, changed: FileTime }

// A parcel whose pieces have started to go, from the depot's copy of `contents`. `at` is where the
// next piece starts, and `first_change` is the earliest that the copy has.
pub data Split { contents: Fingerprint, follows: Fingerprint?, at: Size, first_change: Moment }
  where (follows?.size else 0) <= at <= contents.size

pub Split is Bytes { first_change as "waiting_since" }

fn Split.of(made: Parcel, at: Size, first_change: Moment) -> Split {
  Split { contents: made.contents, follows: made.follows, at, first_change }
}

// Returns all that remains, as one piece.
pub fn Split.rest(self, name: Str) -> Parcel {
  piece = Piece { at: @at, end: @contents.size }
  Parcel { name, contents: @contents, follows: @follows, piece }
}

pub type Presence =
  | present(Stamp)
  | missing(since: Moment)  // It keeps its wait if it's back within `longest_absence`.
  | gone                    // It has been missing for longer, or the config leaves it out.

const longest_absence = 24h

pub data Tracked {
  presence: Presence,
  rhythm: Rhythm,
  first_change: Moment?,       // the earliest that hasn't been released, or copied for `split`
  released: Released? = none,  // Pieces only count once the last has gone.
  split: Split? = none,
}
  where split?.follows is none or split?.follows == released?.contents,
    presence is not :gone or first_change is none

pub fn Tracked.stamp(self) -> Stamp? {
  if @presence is :present(stamp) { stamp } else { none }
}

// Returns when the original changed, if it's there and has something to send. A missing file's
// change is set aside.
pub fn Tracked.changed_since(self) -> Moment? {
  if @presence is :present(_) { @first_change } else { none }
}

// Returns the moment that the file's delay runs from, if it's waiting. Its pieces come first, and
// go from the depot's copy whatever has become of the original.
pub fn Tracked.waiting_since(self) -> Moment? { @split?.first_change else @changed_since() }

fn Tracked.wait_again(edit self, since: Moment) {
  if @presence is not :gone { @first_change = since }
}

fn Tracked.mark_gone(edit self) {
  @first_change = none
  @presence = :gone
}

fn Tracked.end_long_absence(edit self, now: Moment) {
  if @presence is :missing(since) and now - since > longest_absence { @mark_gone() }
}

// Returns true if the file is gone, and there's nothing to remember it for.
fn Tracked.is_forgotten(self) -> Bool {
  @presence is :gone and @released is none and @split is none
}

fn Tracked.set_clock_back(edit self, now: Moment) {
  @first_change = @first_change.map(since => min(since, now))
  if edit @split is some(split) { split.first_change = min(split.first_change, now) }
  if @rhythm.last_edit > now { @rhythm.add_edit(now) }
  if @presence is :missing(since) { @presence = :missing(min(since, now)) }
}

// This is about the original's change, and not any pieces.
pub fn Tracked.timing(self, longest_delay: Duration) -> Timing {
  claim @presence is :present(_)
    and @first_change is some(since)
    and result.deadline == since + longest_delay

  waiting_since = @changed_since() else panic("only a waiting file has a deadline")
  Timing {
    waiting_since,
    settles_at: @rhythm.last_edit + @rhythm.quiet_needed(longest_delay),
    deadline: waiting_since + longest_delay,
  }
}

// Returns true if the file has stopped changing at fewer bytes than its pieces have yet to carry.
pub fn Tracked.has_settled_below_rest(self, longest_delay: Duration, now: Moment) -> Bool {
  (:present(stamp), some(split)) = (@presence, @split) else return false

  // Until it's seen to change, the stamp may be older than the copy.
  @first_change is not none
    and stamp.size < split.contents.size - split.at
    and @timing(longest_delay).settles_at <= now
}

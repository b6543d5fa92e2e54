// All that the watcher remembers from one run to the next.
part state_tracked, state_upgrade

import bytes { Bytes }
import system { FileTime }
import ./account { Account }
import ./parcel { Fingerprint, Parcel, Piece, Released }
import ./plan { Timing }
import ./rhythm { Rhythm }
import ./tariff { Period }

// A parcel that has been written to the staging folder, under its number.
pub data Packed { number: Int, parcel: Parcel, waiting_since: Moment }

// Parcels that have been paid for, and may not have reached the outbox yet.
//
// `paid_in` isn't saved, so a later run can't use this payment. A power cut can undo a move to the
// outbox after the sender has taken the parcel, and moving it again would release it twice.
//
// `stalled_in` is that period too, and is saved. It's only set once the outbox has refused a parcel
// and the moves before that are on the disk, so what's still staged has never been out.
pub data Batch { paid_in: Period?, parcels: List<Packed>, stalled_in: Period? = none }

pub Batch is Bytes { skip paid_in }

pub type State {
  pub readonly account: Account,
  pub readonly files: Map<Text, Tracked> = Map(),
  pub readonly next_number: Int = 1,
  pub readonly batch: Batch? = none,
  // The latest time that any look has ended at. It stays when the clock goes back, so that small
  // steps add up.
  pub readonly time_on_record: Moment,
  // When the previous look ended, by a clock that was believed. It goes back with the clock, and a
  // change that's found afterward is dated no earlier.
  previous_look: Moment,
}
  claim if @batch is some(open) {
    every at, packed in open.parcels { packed.number == @next_number - open.parcels.size + at }
  }

  // Only a payment, or the operator's word on the clock, touches what has been spent.
  claim every method except [open_batch, trust_clock] { @account == old @account }

  // Only the operator's word takes back the latest time on record.
  claim every method except [trust_clock] { @time_on_record >= (old self).time_on_record }

  // A new stamp is never noted without its change, which would hide that from every later look.
  claim every method { @notes_stamps_as_changes(old self) }

  // A change is only dropped if its file is gone, has nothing new, or was in a batch that's closed.
  claim every method except [see_missing, see_unwatched, see_unchanged, close_batch] {
    every name: Text {
      if (old self).owes(name) { @owes(name) }
    }
  }

  // A change that waits behind a file's pieces isn't dropped with them.
  claim every method except [see_missing, see_unwatched, see_unchanged, open_batch] {
    every name: Text {
      if (old self).changed_since(name) is not none and @stamp_of(name) is not none {
        @changed_since(name) is not none
      }
    }
  }

  // A missing file's wait is kept until it's found or a look ends, and those say when it's dropped.
  claim every method except [see, see_missing, finish_look, abandon, close_batch] {
    every name: Text { @absence_of(name) == (old self).absence_of(name) }
  }

  // Nothing that happens to the original changes what its pieces are of, or where the next starts.
  claim every method except [open_batch, close_batch, abandon] {
    every name: Text { @place_of(name) == (old self).place_of(name) }
  }

  // Only a batch changes the record of what was released.
  claim every method except [open_batch, close_batch] {
    @batch?.parcels == (old @batch)?.parcels
      and @next_number == old @next_number
      and every name: Text { @record_of(name) == (old self).record_of(name) }
  }

  claim every method except [open_batch, stall_batch, resume_batch, close_batch] {
    @batch == old @batch
  }

pub State is Bytes {
  is_saved = true
  version = 2

  fn upgrade(take old: StateV1) -> State {
    var files = Map<Text, Tracked>()
    for name, file in old.files { files[name] = upgrade_file(file) }
    State {
      account: old.account,
      files,
      next_number: old.next_number,
      batch: old.batch,
      time_on_record: old.latest_look else old.last_look,
      previous_look: old.last_look,
    }
  }
}

pub fn State.new(now: Moment) -> State {
  State { account: Account.new(), time_on_record: now, previous_look: now }
}

// Returns true if a clock that reads `now` has gone back too far to be believed.
pub fn State.doubts_clock(self, now: Moment) -> Bool {
  claim result == (@time_on_record.micros() - now.micros() > 1h.micros())

  @time_on_record - now > 1h
}

// Returns the time that's believed, if the clock reads `now`.
pub fn State.believed_time(self, now: Moment) -> Moment {
  if @doubts_clock(now) { @time_on_record } else { now }
}

// When a file was found missing, and the change that was set aside then.
spec fn State.absence_of(self, name: Str) -> (Moment, Moment?)? {
  if @files.get(name) is some(file) and file.presence is :missing(since) {
    (since, file.first_change)
  } else {
    none
  }
}

// When a missing file would wait from, if it were found again at this time.
spec fn State.kept_wait(self, name: Str, time: Moment) -> Moment? {
  if @absence_of(name) is some((since, change)) and time.micros() - since.micros() <= 24h.micros() {
    change
  } else {
    none
  }
}

pub spec fn State.split_of(self, name: Str) -> Split? { @files.get(name)?.split }

// What a started file's pieces make, what they leave out, and where the next one starts.
pub spec fn State.place_of(self, name: Str) -> (Fingerprint, Fingerprint?, Size)? {
  if @split_of(name) is some(split) { (split.contents, split.follows, split.at) } else { none }
}

pub spec fn State.changed_since(self, name: Str) -> Moment? {
  if @stamp_of(name) is none { none } else { @files.get(name)?.first_change }
}

// A later change waits behind a file's pieces.
pub spec fn State.waits_since(self, name: Str) -> Moment? {
  @split_of(name)?.first_change else @changed_since(name)
}

pub spec fn State.stamp_of(self, name: Str) -> Stamp? {
  if @files.get(name)?.presence is some(:present(stamp)) { stamp } else { none }
}

pub spec fn State.is_in_batch(self, name: Str) -> Bool {
  @batch is some(open) and is_among(name, open.parcels)
}

// True if the file is there, and has a change that isn't known to be in the outbox.
pub spec fn State.owes(self, name: Str) -> Bool {
  @stamp_of(name) is not none and (@waits_since(name) is not none or @is_in_batch(name))
}

spec fn State.notes_stamps_as_changes(self, earlier: State) -> Bool {
  every name: Text {
    if @stamp_of(name) is not none and @stamp_of(name) != earlier.stamp_of(name) {
      @changed_since(name) is not none
    }
  }
}

pub spec fn State.record_of(self, name: Str) -> Released? { @files.get(name)?.released }

// True if nothing differs from `earlier`, except perhaps whether this one file is waiting.
pub spec fn State.differs_only_in_wait(self, earlier: State, name: Str) -> Bool {
  @account == earlier.account
    and @next_number == earlier.next_number
    and @batch == earlier.batch
    and every other: Text {
      @record_of(other) == earlier.record_of(other)
        and @stamp_of(other) == earlier.stamp_of(other)
        and @split_of(other) == earlier.split_of(other)
        and (other == name or @changed_since(other) == earlier.changed_since(other))
    }
}

// True if the parcel is of a waiting file, and only leaves out what's recorded as released.
// A first piece skips nothing. After that, only the next piece of the same contents can go.
pub spec fn State.can_release(self, packed: Packed) -> Bool {
  made = packed.parcel
  @waits_since(made.name) == packed.waiting_since
    and (made.follows is none or made.follows == @record_of(made.name)?.contents)
    and if @split_of(made.name) is some(split) {
      made.contents == split.contents
        and made.follows == split.follows
        and made.piece?.at == split.at
    } else {
      made.piece is none or made.piece?.at == (made.follows?.size else 0)
    }
}

// True if each parcel can be released, no two are of one file, and they're numbered in order.
pub spec fn State.can_release_all(self, parcels: [Packed]) -> Bool {
  parcels.all_distinct(packed => packed.parcel.name)
    and every at, packed in parcels { @can_release(packed) and packed.number == @next_number + at }
}

// Returns each file that has a change that isn't known to be in the outbox, and since when.
pub fn State.waiting(self) -> Map<Text, Moment> {
  claim every name: Text {
    result.has(name) == (@waits_since(name) is not none or @is_in_batch(name))
  }

  var waiting = Map<Text, Moment>()
  for name, file in @files {
    if file.waiting_since() is some(since) { waiting[name] = since }
  }

  if @batch is some(batch) {
    for packed in batch.parcels { waiting[packed.parcel.name] = packed.waiting_since }
  }

  waiting
}

// Returns the files whose pieces have started to go.
pub fn State.started(self) -> Map<Text, Split> {
  claim every name: Text { result.get(name) == @split_of(name) }

  var started = Map<Text, Split>()
  for name, file in @files {
    if file.split is some(split) { started[name] = split }
  }

  started
}

// Returns all that remains of each started file, counting a piece that may not be in the outbox
// yet.
pub fn State.rests(self) -> Map<Text, Parcel> {
  var rests = Map<Text, Parcel>()
  for name, split in @started() { rests[name] = split.rest(name) }
  if @batch is some(batch) {
    for packed in batch.parcels {
      made = packed.parcel
      if made.piece is none { continue }
      rests[made.name] = Split.of(made, made.from(), packed.waiting_since).rest(made.name)
    }
  }

  rests
}

// Notes a file that was found, and returns whether it counts as edited. `was_reported` is the
// system's word that it may have been. Two writes can have the same stamp, if they're in one tick
// of the disk's clock or through a mapping.
pub fn State.see(edit self, name: Str, stamp: Stamp, was_reported: Bool, now: Moment) -> Bool {
  claim result == ((old self).stamp_of(name) != stamp or was_reported)
  claim @stamp_of(name) == stamp and if result { @owes(name) }
  claim every other: Text {
    other == name or @files.get(other) == (old @files).get(other)
  }

  // The delay runs from the first change, however many follow it. One after a copy has its own.
  claim @split_of(name) == (old self).split_of(name)
  claim if (old self).changed_since(name) is some(since) {
    @changed_since(name) == since
  } else if (old self).kept_wait(name, @believed_time(now)) is some(since) {
    not result or @changed_since(name) == since
  } else if @changed_since(name) is some(since) {
    if @doubts_clock(now) { since == @time_on_record } else { since <= now }
  }

  // A file that's found with an old time, as on the first run, has only just become our business.
  changed = stamp.changed.moment()
  is_old_find = changed < @previous_look and @files.get(name)?.stamp() is none
  edited_at = if @doubts_clock(now) {
    @time_on_record
  } else if is_old_find {
    now
  } else {
    min(max(changed, @previous_look), now)
  }

  found_at = @believed_time(now)
  edit file = @files.get(name) else {
    @files[name] = Tracked {
      presence: :present(stamp),
      rhythm: Rhythm.new(edited_at),
      first_change: edited_at,
    }

    return true
  }

  is_same = file.stamp() == stamp
  if is_same and not was_reported { return false }
  file.end_long_absence(found_at)
  if file.is_forgotten() { file.rhythm = Rhythm.new(edited_at) }

  // A program that only keeps opening and closing a file mustn't stop it from settling.
  if not is_same { file.rhythm.add_edit(edited_at) }
  file.presence = :present(stamp)
  file.first_change = file.first_change else edited_at
  true
}

// Sets a missing file's wait aside. What was released of it is remembered, and so are its pieces.
pub fn State.see_missing(edit self, name: Str, now: Moment) {
  require @files.get(name)?.stamp() is not none
  claim @stamp_of(name) is none and @changed_since(name) is none
  claim @absence_of(name) == (@believed_time(now), (old self).changed_since(name))
  claim every other: Text {
    other == name or @files.get(other) == (old @files).get(other)
  }

  since = @believed_time(now)
  @files[name].presence = :missing(since)
}

// The same for a file that the config now leaves out, except that its wait is dropped.
pub fn State.see_unwatched(edit self, name: Str) {
  require @files.get(name)?.stamp() is not none
  claim @stamp_of(name) is none and @changed_since(name) is none
  claim every other: Text {
    other == name or @files.get(other) == (old @files).get(other)
  }

  @files[name].mark_gone()
}

spec fn is_no_later(since: Moment?, earlier: Moment?) -> Bool {
  if earlier is some(was) { since is some(new) and new <= was } else { since is none }
}

// True if the file is as it was, except that a wait may start earlier, or a long absence be over.
spec fn State.has_only_aged(self, name: Str, earlier: State, now: Moment) -> Bool {
  @stamp_of(name) == earlier.stamp_of(name)
    and @record_of(name) == earlier.record_of(name)
    and @place_of(name) == earlier.place_of(name)
    and is_no_later(@waits_since(name), earlier.waits_since(name))
    and is_no_later(@changed_since(name), earlier.changed_since(name))
    and is_no_later(@kept_wait(name, now), earlier.kept_wait(name, now))
}

// Ends a look at the files, and forgets those that have been missing too long. If the clock has
// gone back and is believed, no file is left waiting for it to catch up.
pub fn State.finish_look(edit self, now: Moment) {
  claim every name: Text { @stamp_of(name) == (old self).stamp_of(name) }
  claim every name: Text {
    if (old self).waits_since(name) is some(since) {
      @waits_since(name) is some(new) and new <= since
    }
  }

  claim every name: Text {
    if (old self).kept_wait(name, now) is some(since) {
      @kept_wait(name, now) is some(new) and new <= since
    }
  }

  claim @time_on_record == max((old self).time_on_record, now)
  claim if @doubts_clock(now) { identical(self, old self) }

  if @doubts_clock(now) { return }
  has_gone_back = now < @previous_look
  for _, edit file in @files {
    invariant every name: Text { @has_only_aged(name, old self, now) }

    if has_gone_back { file.set_clock_back(now) }
    file.end_long_absence(now)
  }

  @files.retain((_, file) => not file.is_forgotten())
  @time_on_record = max(@time_on_record, now)
  @previous_look = now
}

pub fn State.trust_clock(edit self, now: Moment, period: Period) {
  claim @time_on_record == now
  claim every other: Period {
    if other.start < period.end { @account.counted(other) == (old @account).counted(other) }
  }

  claim every later: Period {
    if later.start >= period.end { @account.counted(later) == 0 }
  }

  @account.trust_clock(period)
  @time_on_record = now
}

// Notes that a file turned out to hold just what was already released.
pub fn State.see_unchanged(edit self, name: Str) {
  proved require @split_of(name) is none  // Its pieces are about to change what was released.
  claim @differs_only_in_wait(old self, name) and @changed_since(name) is none

  edit file = @files[name]
  if file.presence is :present(_) { file.first_change = none }
}

// Drops the rest of a file's pieces. It waits with their deadline, or will if it's back in time.
pub fn State.abandon(edit self, name: Str) {
  require @batch is none
  claim @split_of(name) is none and @stamp_of(name) == (old self).stamp_of(name)
  claim if @stamp_of(name) is not none { @waits_since(name) == (old self).waits_since(name) }
  claim if (old self).absence_of(name) is some((since, _)) {
    @absence_of(name) == (since, (old self).waits_since(name))
  }

  claim every other: Text {
    other == name or @files.get(other) == (old @files).get(other)
  }

  edit file = @files[name]
  split = file.split.take() else panic("only a started file is abandoned")
  file.wait_again(split.first_change)
}

pub spec fn is_among(name: Str, parcels: [Packed]) -> Bool {
  any packed in parcels { packed.parcel.name == name }
}

// True if one of the parcels has the far end replace this file.
spec fn has_last_of(name: Str, parcels: [Packed]) -> Bool {
  any packed in parcels { packed.parcel.name == name and packed.parcel.is_last() }
}

fn total_cost(parcels: [Packed]) -> Size { Size(parcels.sum(packed => packed.parcel.cost())) }

// True if the parcel's file is recorded as just what the parcel stands for, unless more pieces are
// to come. Then the record stays, and the next starts where this ends. A change since the copy
// still waits.
spec fn State.has_counted(self, packed: Packed, earlier: State) -> Bool {
  (made, name) = (packed.parcel, packed.parcel.name)
  (earlier.split_of(name) is none or @changed_since(name) == earlier.changed_since(name))
    and if made.is_last() {
      @record_of(name) == Released { contents: made.contents } and @split_of(name) is none
    } else {
      @record_of(name) == earlier.record_of(name)
        and @place_of(name) == (made.contents, made.follows, made.end())
        and @waits_since(name) == packed.waiting_since
    }
}

// Pays for the parcels, and counts them as released unless `close_batch` says otherwise.
pub fn State.open_batch(edit self, period: Period, take parcels: List<Packed>) {
  require @batch is none and period.start < period.end
  proved require @can_release_all(parcels)
  claim if fails { identical(self, old self) }
  claim if succeeds {
    @batch is some(batch) and batch.paid_in == period and batch.parcels == old parcels
  }

  claim if succeeds { @account.counted(period) <= period.allowance }
  claim @account.keeps_spending_of(old @account)
  claim if succeeds and total_cost(old parcels) returns cost {
    @account.counted(period) == (old @account).counted(period) + cost
  }

  // Each parcel is counted, and no other file changes.
  claim if succeeds {
    every packed in old parcels { @has_counted(packed, old self) }
  }

  claim every name: Text {
    is_among(name, old parcels) or @files.get(name) == (old @files).get(name)
  }

  @account.pay(period, total_cost(parcels))
  for at, packed in parcels {
    invariant every done in parcels[..at] { @has_counted(done, old self) }
    invariant every name: Text {
      @stamp_of(name) == (old self).stamp_of(name)
        and @absence_of(name) == (old self).absence_of(name)
    }

    invariant every name: Text {
      is_among(name, parcels[..at]) or @files.get(name) == (old @files).get(name)
    }

    made = packed.parcel
    edit file = @files[made.name]
    if file.split is none { file.first_change = none }
    if made.is_last() {
      file.split = none
      file.released = Released { contents: made.contents }
    } else {
      file.split = Split.of(made, made.end(), packed.waiting_since)
    }
  }

  @next_number += parcels.size
  @batch = Batch { paid_in: period, parcels }
}

pub fn State.stall_batch(edit self) {
  edit batch = @batch else panic("only a batch can stall")
  batch.stalled_in = batch.paid_in
}

// Lets a batch that stalled in this very `period` use its payment, even after a restart.
pub fn State.resume_batch(edit self, period: Period) {
  claim @batch?.stalled_in is none
  claim @batch?.paid_in == (old @batch)?.paid_in
    or (@batch?.paid_in == period and (old @batch)?.stalled_in == period)

  edit batch = @batch else return
  if batch.stalled_in.take() == period { batch.paid_in = period }
}

// True if the parcel's file waits as it did, or will if it's back in time, and its record only has
// what the far end holds with or without the parcel. If it's a piece, the next starts where it did.
spec fn State.has_withdrawn(self, packed: Packed) -> Bool {
  (made, since) = (packed.parcel, min(packed.waiting_since, @previous_look))
  @files.get(made.name) is some(file)
    and (if made.piece is some(part) {
      @place_of(made.name) == (made.contents, made.follows, part.at)
        and @waits_since(made.name) == since
    } else {
      file.presence is :gone or file.first_change == since
    })
    and (not made.is_last()
      or (file.released?.contents == made.follows and file.released?.may_have_more != false))
}

// Ends the batch. The files of the `withdrawn` parcels wait again, with their old deadlines, or
// earlier ones if the clock has gone back. After a withdrawn piece, the next starts where it did.
//
// A withdrawn parcel may have been sent just before a power cut. So it isn't refunded, and nothing
// that's sent later relies on whether it arrived.
pub fn State.close_batch(edit self, withdrawn: [Packed]) {
  claim @batch is none and @next_number == old @next_number
  claim every name: Text {
    is_among(name, withdrawn) or @files.get(name) == (old @files).get(name)
  }

  claim every name: Text {
    if is_among(name, withdrawn) {
      any packed in withdrawn { packed.parcel.name == name and @has_withdrawn(packed) }
    }
  }

  claim every name: Text {
    has_last_of(name, withdrawn) or @record_of(name) == (old self).record_of(name)
  }

  for at, packed in withdrawn {
    invariant every name: Text {
      has_last_of(name, withdrawn[..at]) or @record_of(name) == (old self).record_of(name)
    }

    invariant every name: Text {
      if is_among(name, withdrawn[..at]) {
        any done in withdrawn[..at] { done.parcel.name == name and @has_withdrawn(done) }
      } else {
        @files.get(name) == (old @files).get(name)
      }
    }

    (made, since) = (packed.parcel, min(packed.waiting_since, @previous_look))
    edit file = @files[made.name]
    if made.is_last() {
      file.released = made.follows.map(contents => Released { contents, may_have_more: true })
    }

    if made.piece is not none {
      file.split = Split.of(made, made.from(), since)
    } else {
      file.wait_again(since)
    }
  }

  @batch = none
}

// Only here for its claim. Say that a file's record was true of the `earlier` parcel that the far
// end had last. Then it's true after a batch, whether or not each withdrawn parcel got out. Only
// the last of a file's pieces counts, since the far end keeps the others aside.
pub fn keeps_record_true(
  before: State,
  period: Period,
  parcels: [Packed],
  withdrawn: [Packed],
  earlier: Parcel,
) -> ProofOnly<Bool> {
  require before.batch is none and period.start < period.end
  proved require before.can_release_all(parcels)
  proved require every packed in withdrawn { parcels.has(packed) }
  proved require if before.record_of(earlier.name) is some(record) { record.is_true_after(earlier) }
  claim if succeeds { result }

  var after = copy before
  after.open_batch(period, parcels)
  after.close_batch(withdrawn)
  proof_only(
    if after.record_of(earlier.name) is some(record) {
      (every packed in parcels {
        if packed.parcel.name == earlier.name and packed.parcel.is_last() {
          record.is_true_after(packed.parcel)
        }
      })
        and (record.is_true_after(earlier)
          or (has_last_of(earlier.name, parcels) and not is_among(earlier.name, withdrawn)))
    } else {
      true
    }
  )
}

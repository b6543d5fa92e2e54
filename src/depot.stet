// The watcher's own folder, which has the saved state, the outbox and the ledger.
//
// A release takes three steps, so that a crash at any point neither overspends nor loses a change:
// 1. The parcels are written to staging/, and synced.
// 2. The state is saved, with the payment and the batch.
// 3. Each parcel is renamed into outbox/. The sender may take it at once, so the sign that this has
//    happened is that it's gone from staging/.
//
// staging/ also has a copy of each file that's going in pieces, which is saved before step 1.
part depot_pruning

import codec
import file_details
import io
import system
import unix
import ./parcel { Fingerprint, Parcel }
import ./stale { Chain, Queued }
import ./state { Batch, Packed, State }
import ./state_file

pub type Depot { folder: io.Folder, lock: io.Lock }

// Starting afresh after any of these would forget what has been spent.
pub table Refusal | message: Str {
  in_use          | "another watcher is using it"
  damaged         | "its state file is damaged"
  state_missing   | "it has been used before, but its state file is missing"
  state_behind    | "its outbox has parcels that are newer than its state file"
}

// The outbox can't be written.
pub data Locked { cause: io.Error }

// A new depot is private, since it will hold copies of files that may be.
pub fn Depot.open(path: Path) -> Depot {
  io.make_private_folders(path)
  folder = io.Folder.open_to_edit(path)
  lock = folder.lock(0s) catch io.Error { reason: :busy, .. } { fail Refusal.in_use }
  Depot { folder, lock }
}

pub fn Depot.load(self) -> State {
  claim if succeeds {
    any io.Folder.read(_, name, _) returned saved {
      name == "state" and identical(state_file.decode(saved), some(result))
    }
  }

  // It only starts afresh if nothing is left of an earlier run. The operator may make outbox/.
  claim before State.new(_) { lacks("state") and lacks("ledger.txt") and lacks("staging") }

  if not @folder.exists("state") {
    if @folder.exists("ledger.txt") or @folder.exists("staging") { fail Refusal.state_missing }
    @save(State.new(Clock.now()))
  }

  loaded = state_file.decode(@folder.read("state")) else fail Refusal.damaged
  @make_folders()

  // A locked outbox is for the ledger to report, once there's something to put in it.
  names = @folder.list_names("outbox") catch io.Error {
    reason: :denied | :not_folder | :link,
    ..,
  } {
    return loaded
  }

  for name in names {
    number = parcel_number(name) else continue
    if number >= loaded.next_number { fail Refusal.state_behind }
  }

  loaded
}

spec fn lacks(name: Str) -> Bool { io.Folder.exists(path: name) returned false }

spec fn Depot.is_in_staging(self, folder: io.Folder, name: Str) -> Bool {
  folder.name == @folder.name and name.starts_with("staging/")
}

pub fn Depot.save(self, state: State) {
  claim if succeeds {
    any io.Folder.save(_, name, saved, _, durable) returned _ {
      name == "state" and durable and saved == state_file.encode(state)
    }
  }

  @folder.save("state", state_file.encode(state))
}

// Unless a batch is open, this leaves nothing in staging/ but the copies that started files need.
pub fn Depot.save_and_clear_staging(self, state: State) {
  claim if succeeds { Depot.save(state: state) returned _ }

  // Until a batch's end is saved, removing one of its parcels would make that look released.
  claim before io.Folder.remove { state.batch is none and io.Folder.save returned _ }
  claim before io.Folder.remove(_, name, _) { not is_needed_copy(name, state, []) }
  claim before io.Folder.remove(folder, name, _) { @is_in_staging(folder, name) }

  @save(state)
  if state.batch is not none { return }
  @make_folders()
  needed = copies_needed(state, [])
  for name in @folder.list_names("staging") {
    path = "staging/{name}"
    if not needed.has(path) { @folder.remove(path, durable: false) }
  }
}

pub fn Depot.write_ledger(self, page: Str) { @folder.save("ledger.txt", page) }

// A batch can't be delivered without room for the ledger and two copies of the state. These are
// generous guesses at that.
const least_free_bytes = 64_000
const free_bytes_per_file = 1000

// Returns true if the disk doesn't say, since `stage` will find out.
pub fn Depot.has_room_for(self, cost: Int, state: State) -> Bool {
  :ok(free) = Disk.free_space(@folder.handle) else return true
  free - cost >= least_free_bytes + free_bytes_per_file * state.files.size
}

// Fails if the system says that a parcel couldn't be moved to the outbox. It only asks, since the
// sender might take a file that was put there as a trial.
pub fn Depot.check_outbox(self) {
  {
    @make_folder("outbox")
    outbox = @folder.subfolder("outbox")
    if FileControl.check_write_access_in(outbox.handle, "", false) is :failed(reason) {
      fail @folder.error("outbox", reason)
    }

    if file_details.metadata_of(outbox).device != file_details.metadata_of(@folder).device {
      fail @folder.error("outbox", :cross_device)
    }
  } catch cause {
    fail Locked { cause }
  }
}

// Removes from staging/ the parcels that were never paid for, and the copies that no started file
// needs. The files that the watcher is `abandoning` no longer need theirs.
pub fn Depot.discard_unneeded(self, state: State, abandoning: [Text] = []) {
  claim before io.Folder.remove(folder, name, _) { @is_in_staging(folder, name) }
  claim before io.Folder.remove(_, name, _) {
    (any number: Int { number >= state.next_number and name == staged_name(number) })
      or (name.ends_with(".copy") and not is_needed_copy(name, state, abandoning))
  }

  @make_folders()
  for name in @folder.list_names("staging") {
    path = "staging/{name}"
    if parcel_number(name) is some(number) and number >= state.next_number {
      @folder.remove(staged_name(number), durable: false)
    } else if path.ends_with(".copy") and not copies_needed(state, abandoning).has(path) {
      @folder.remove(path, durable: false)
    }
  }
}

// Writes a parcel where the sender doesn't look. Call `sync_staged` before paying for it.
pub fn Depot.stage<E>(self, number: Int, fill: fn(fn([u8]) fails io.Error) fails E | io.Error) {
  @make_folders()
  @folder.save_with(staged_name(number), durable: false, fill)
}

pub fn Depot.save_copy<E>(
  self,
  contents: Fingerprint,
  fill: fn(fn([u8]) fails io.Error) fails E | io.Error,
) {
  @make_folders()
  @folder.save_with(copy_name(contents), fill)
}

pub fn Depot.open_copy(self, contents: Fingerprint) -> io.File { @folder.open(copy_name(contents)) }

spec fn is_needed_copy(path: Str, state: State, abandoning: [Text]) -> Bool {
  any name: Text {
    state.split_of(name) is some(split)
      and path == copy_name(split.contents)
      and not abandoning.has(name)
  }
}

fn copies_needed(state: State, abandoning: [Text]) -> List<Text> {
  claim every name: Text {
    if state.split_of(name) is some(split) and not abandoning.has(name) {
      result.has(copy_name(split.contents))
    }
  }

  var needed = List<Text>()
  for name, split in state.started() {
    if not abandoning.has(name) { needed.push(copy_name(split.contents)) }
  }

  // A last piece may yet be withdrawn.
  if state.batch is some(batch) {
    for packed in batch.parcels {
      made = packed.parcel
      if made.piece is not none and not abandoning.has(made.name) {
        needed.push(copy_name(made.contents))
      }
    }
  }

  needed
}

pub fn Depot.sync_staged(self, parcels: [Packed]) {
  @folder.sync_all(parcels.map(packed => staged_name(packed.number)))
  @folder.sync("staging")
}

// Finishes the state's batch, and returns the parcels that were released. Those that missed the run
// or the period that paid for them are withdrawn. After a failure, resume it and call this again.
pub fn Depot.deliver(self, edit state: State, allows_pieces: Bool = true) -> List<Packed> {
  proved require state.batch?.stalled_in is none
  claim state.account == old state.account

  // A parcel only moves once its batch is saved, and while the period that paid for it lasts.
  claim before Depot.move_to_outbox(_, packed) {
    last Depot.save(_, saved) returned _
      and saved.batch is some(paid)
      and paid.parcels.has(packed)
      and paid.stalled_in is none
      and paid.paid_in is some(period)
      and last Clock.now returned now
      and period.start <= now < period.end
  }

  claim before Depot.move_to_outbox {
    last Clock.now returned now and not (old state).doubts_clock(now)
  }

  // The sender may take a parcel at once, so none may overtake an earlier one.
  claim before Depot.move_to_outbox(_, packed) {
    every Depot.move_to_outbox(_, earlier) returned _ { earlier.number < packed.number }
  }

  // The batch only closes once the moves are on the disk. A parcel then counts as released just if
  // it was moved, or had already left staging/.
  claim before State.close_batch(_, withdrawn) {
    (old state).batch is some(open)
      and (every packed in withdrawn { open.parcels.has(packed) and not has_left(packed) })
      and (every packed in open.parcels { withdrawn.has(packed) or has_left(packed) })
      and after Depot.move_to_outbox returned _ { io.Folder.sync_all returned _ }
  }

  claim before State.stall_batch {
    Depot.move_to_outbox failed _
      and after Depot.move_to_outbox failed _ { io.Folder.sync_all returned _ }
  }

  claim if succeeds { state.batch is none }
  claim every name: Text { state.stamp_of(name) == (old state).stamp_of(name) }
  claim every name: Text {
    if (old state).owes(name) { state.owes(name) or has_released(name) }
  }

  batch = copy state.batch else return []
  @save(state)
  @make_folder("outbox")

  var released = List<Packed>(), withdrawn = List<Packed>()
  for at, packed in batch.parcels {
    invariant every done in withdrawn { batch.parcels[..at].has(done) and not has_left(done) }
    invariant every done in batch.parcels[..at] { withdrawn.has(done) or has_left(done) }
    invariant every later in at..batch.parcels.size { not has_left(batch.parcels[later]) }

    if not @is_staged(packed) {
      released.push(packed)
    } else if may_move(packed, batch, state, allows_pieces, Clock.now()) {
      @move_to_outbox(packed) catch e {
        @folder.sync_all(["outbox", "staging"]) catch cause { fail Locked { cause } }
        state.stall_batch()
        @save(state)
        fail Locked { cause: @folder.error("outbox", e.reason) }
      }

      released.push(packed)
    } else {
      withdrawn.push(packed)
    }
  }

  @folder.sync_all(["outbox", "staging"])
  state.close_batch(withdrawn)
  @save_and_clear_staging(state)
  released
}

// While its batch was stalled, a file may have been removed or ignored, or splitting turned off.
fn may_move(packed: Packed, batch: Batch, state: State, allows_pieces: Bool, now: Moment) -> Bool {
  batch.paid_in is some(period)
    and period.has(now)
    and not state.doubts_clock(now)
    and state.files[packed.parcel.name].stamp() is not none
    and (allows_pieces or packed.parcel.piece is none)
}

// True if this call has moved a parcel of the file to the outbox, or found that one had been.
pub spec fn has_released(name: Str) -> Bool {
  (any Depot.move_to_outbox(_, packed) returned _ { packed.parcel.name == name })
    or any Depot.is_staged(_, packed) returned false { packed.parcel.name == name }
}

spec fn has_left(packed: Packed) -> Bool {
  Depot.move_to_outbox(packed: packed) returned _ or Depot.is_staged(packed: packed) returned false
}

fn Depot.is_staged(self, packed: Packed) -> Bool { @folder.exists(staged_name(packed.number)) }

fn Depot.move_to_outbox(self, packed: Packed) {
  number = packed.number
  @folder.rename(staged_name(number), "outbox/{parcel_name(number)}", durable: false)
}

fn Depot.make_folders(self) {
  for name in ["staging", "outbox"] { @make_folder(name) }
}

fn Depot.make_folder(self, name: Str) {
  if not @folder.exists(name) { @folder.make_folders(name) }
}

// The names sort in the order that the parcels have to be applied.
pub fn parcel_name(number: Int) -> Text { "{number.zero_pad(10)}.parcel" }

fn parcel_number(name: Str) -> Int? { name.strip_suffix(".parcel")?.to_int() }

fn staged_name(number: Int) -> Text { "staging/{parcel_name(number)}" }

// Files that have the same contents share a copy.
fn copy_name(contents: Fingerprint) -> Text { "staging/{codec.hex(contents.sha256)}.copy" }

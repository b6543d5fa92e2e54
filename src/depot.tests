import codec
import system { FakeDisk, FileTime }
import tasks
import time
import ./helpers { fingerprint, period_at }
import ./parcel { Parcel }
import ./state { Stamp }

with Fs, Disk, FileInfo, FileControl = FakeDisk.new()

// Returns a state that has just paid for two files, a and b.
fn pay_for_two(depot: Depot) -> State {
  now = Clock.now()
  stamp = Stamp { inode: 1, size: 1, modified: FileTime.of(now), changed: FileTime.of(now) }
  var state = depot.load(), parcels = List<Packed>()
  for at, name in ["a", "b"] {
    _ = state.see(name, stamp, false, now)
    depot.stage(at + 1, add => add(name))
    made = Parcel { name, contents: fingerprint(name), follows: none }
    parcels.push(Packed { number: at + 1, parcel: made, waiting_since: now })
  }

  depot.sync_staged(parcels)
  state.open_batch(period_at(now), parcels)
  state
}

fn names_in(folder: Str) -> Text { io.list_names("depot/{folder}").join(" ") }

fn names_of(parcels: [Packed]) -> Text { parcels.map(packed => packed.parcel.name).join(" ") }

test "a batch is moved to the outbox, and the state is saved" {
  depot = Depot.open("depot")
  var state = pay_for_two(depot)
  expect names_in("outbox") == ""
  expect names_of(depot.deliver(edit state)) == "a b"
  expect names_in("outbox") == "0000000001.parcel 0000000002.parcel" and names_in("staging") == ""
  expect state.batch is none and depot.load() == state
}

test "nothing reaches the outbox unless its payment is saved" {
  depot = Depot.open("depot")
  var state = pay_for_two(depot)
  Fs.free_bytes = 0
  expect depot.deliver(edit state) fails io.Error { reason: :full, .. }
  expect names_in("outbox") == ""
}

// Stops after the first parcel's move, and has the sender take that parcel.
fn interrupt(depot: Depot) -> State {
  state = pay_for_two(depot)
  depot.save(state)
  depot.move_to_outbox(state.batch?.parcels.first() else panic("it has just paid for two"))
  io.remove("depot/outbox/0000000001.parcel")
  state
}

test "an interrupted batch is finished by the same run, and isn't paid for again" {
  depot = Depot.open("depot")
  var state = interrupt(depot)
  expect names_of(depot.deliver(edit state)) == "a b"
  expect names_in("outbox") == "0000000002.parcel"
  expect state.account.spent(period_at(Clock.now())) == 2 * parcel.outline("a", 1).cost()
}

test "what's left of a batch is withdrawn after a restart, or once its period is over" {
  depot = Depot.open("depot")
  var state = interrupt(depot)
  if each(true, false) { state = depot.load() } else { _ = tasks.sleep(24h) }
  expect names_of(depot.deliver(edit state)) == "a"
  expect names_in("outbox") == "" and names_in("staging") == ""
  expect state.files["a"].waiting_since is none and state.files["b"].waiting_since is not none
}

// Pays for one byte of a file that holds "ab", and copies it if that's its first piece.
fn pay_for_piece(depot: Depot, edit state: State, name: Str) {
  now = Clock.now()
  var rest = Parcel { name, contents: fingerprint("ab"), follows: none }
  if state.splits().get(name) is some(split) {
    rest = split.rest(name)
  } else {
    stamp = Stamp { inode: 1, size: 2, modified: FileTime.of(now), changed: FileTime.of(now) }
    _ = state.see(name, stamp, false, now)
    depot.save_copy(rest.contents, add => add("ab"))
  }

  number = state.next_number
  depot.stage(number, add => add("piece"))
  packed = Packed { number, parcel: rest.cut(1), waiting_since: state.waiting()[name] }
  state.open_batch(period_at(now), [packed])
}

fn has_copy(depot: Depot) -> Bool { depot.folder.exists(copy_name(fingerprint("ab"))) }

test "a copy is kept until the last piece of the last file that shares it has gone" {
  depot = Depot.open("depot")
  var state = depot.load()
  for (name, is_kept) in [("a", true), ("b", true), ("a", true), ("b", false)] {
    pay_for_piece(depot, edit state, name)
    _ = depot.deliver(edit state)
    depot.discard_unpaid(state)
    expect has_copy(depot) == is_kept
  }
}

test "a copy outlasts a last piece that's withdrawn" {
  depot = Depot.open("depot")
  var state = depot.load()
  pay_for_piece(depot, edit state, "a")
  _ = depot.deliver(edit state)
  pay_for_piece(depot, edit state, "a")
  depot.save(state)
  state = depot.load()
  expect depot.deliver(edit state).is_empty()
  expect depot.open_copy(fingerprint("ab")).read_all() == "ab".bytes
}

test "a copy whose first piece was never paid for is discarded" {
  depot = Depot.open("depot")
  state = depot.load()
  depot.save_copy(fingerprint("ab"), add => add("ab"))
  if each(true, false) { depot.discard_unpaid(state) } else { depot.save(state) }
  expect names_in("staging") == ""
}

test "a depot is refused if another watcher has it" {
  _first = Depot.open("depot")
  expect Depot.open("depot") fails Refusal.in_use
}

test "a depot is refused if it can't tell what has been spent" {
  (name, refusal) = each(
    ("state", Refusal.damaged),
    ("ledger.txt", Refusal.state_missing),
    ("outbox/0000000001.parcel", Refusal.state_behind),
  )

  Fs.files["depot/{name}"] = "x".bytes
  expect Depot.open("depot").load() fails Refusal(found) and found == refusal
}

// Leaves a real state in the depot, with spending and released files, and returns its bytes.
fn used_state(depot: Depot) -> List<u8> {
  var state = pay_for_two(depot)
  _ = depot.deliver(edit state)
  io.read("depot/state")
}

test "a state is refused if any one of its bits is flipped" {
  depot = Depot.open("depot")
  saved = used_state(depot)
  for at, byte in saved {
    for bit in 0..8 {
      var damaged = copy saved
      damaged[at] = byte ^ (u8(1) << bit)
      Fs.files["depot/state"] = damaged
      expect depot.load() fails Refusal.damaged
    }
  }
}

test "a state is refused if it's cut at either end, added to, or zeroed from any point on" {
  depot = Depot.open("depot")
  saved = used_state(depot)
  for at in 0..saved.size {
    zeros = List.filled(saved.size - at, u8(0))
    for damaged in [
      copy saved[..at],
      copy saved[at..],
      saved + zeros,
      concat([saved[..at], zeros]),
    ] {
      if damaged == saved { continue }
      Fs.files["depot/state"] = damaged
      expect depot.load() fails Refusal.damaged
    }
  }
}

// The program saved this before it kept `latest_look`, having released office/a but not office/b.
const older_state =
  "d29ydGggc3RhdGUKGrdvmQR1d945skXuU2avv0yjfJMRgFD6rN3/NgBU5BqFnVp3fvjFX+kT7h4hi11OhWQGZEhv"
    + "ZmZpY2UvYYTGDQoV+rLJyIQFB7Kud978+hqBQJhiGwBDQGsbefZgGmIbAENAaxt59mAaA+CC7YJwo4Iuqfz6WCB2"
    + "ksOtNUC7gDwCCzruZs2IhxIyNOoMbnFDwK3XP/Qx7QMAgp4iaDVAHhyLXU6FZAZIb2ZmaWNlL2KExg0KFfqyyciE"
    + "BQeyrnfe/Poai0CYYhsAQ0BrG3n2YBpiGwBDQGsbefZgGgMeHItdToVkBuCCniJoNUAeHItdToVkBuACga7LoQKC"
    + "iLW1HgCYjaqIZAYYbA=="

test "an older state opens, and its last look is the latest time on record" {
  Fs.files["depot/state"] = codec.from_base64(older_state) else panic("it's base64")
  state = Depot.open("depot").load()
  saved_at = time.parse("2027-01-08T01:59:28Z") else panic("it's a valid time")
  expect state.latest_time().seconds() == saved_at.seconds()
  expect state.account.spent(period_at(saved_at)) == 108 and state.waiting().keys() == ["office/b"]
}

type Number = Int where 0 <= it < 10_000_000_000

test "parcels' names sort as their numbers do" (first: Number, second: Number) {
  expect (parcel_name(first) < parcel_name(second)) == (first < second)
}

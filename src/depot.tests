import codec
import system { FakeDisk, FileTime }
import tasks
import time
import ./helpers { FarEnd, fingerprint, period_at }
import ./parcel { Parcel }
import ./state { Stamp }

with Fs, Disk, FileInfo, FileControl = FakeDisk.new()

// Returns a state that has just paid for two files, a and b.
fn pay_for_two(depot: Depot) -> State {
  now = Clock.now()
  stamp = Stamp { inode: 1, size: 1, modified: FileTime.of(now), changed: FileTime.of(now) }
  var state = depot.load(), parcels = List<Packed>()
  for at, name in ["a", "b"] {
    _ = state.see(name, stamp, false, now)
    depot.stage(at + 1, add => add(name))
    made = Parcel { name, contents: fingerprint(name), follows: none }
    parcels.push(Packed { number: at + 1, parcel: made, waiting_since: now })
  }

  depot.sync_staged(parcels)
  state.open_batch(period_at(now), parcels)
  state
}

fn names_in(folder: Str) -> Text { io.list_names("depot/{folder}").join(" ") }

fn names_of(parcels: [Packed]) -> Text { parcels.map(packed => packed.parcel.name).join(" ") }

test "a batch is moved to the outbox, and the state is saved" {
  depot = Depot.open("depot")
  var state = pay_for_two(depot)
  expect names_in("outbox") == ""
  expect names_of(depot.deliver(edit state)) == "a b"
  expect names_in("outbox") == "0000000001.parcel 0000000002.parcel" and names_in("staging") == ""
  expect state.batch is none and depot.load() == state
}

test "nothing reaches the outbox unless its payment is saved" {
  depot = Depot.open("depot")
  var state = pay_for_two(depot)
  Fs.free_bytes = 0
  expect depot.deliver(edit state) fails io.Error { reason: :full, .. }
  expect names_in("outbox") == ""
}

// Stops after the first parcel's move, and has the sender take that parcel.
fn interrupt(depot: Depot) -> State {
  state = pay_for_two(depot)
  depot.save_and_clear_staging(state)
  depot.move_to_outbox(state.batch?.parcels.first() else panic("it has just paid for two"))
  io.remove("depot/outbox/0000000001.parcel")
  state
}

test "an interrupted batch is finished by the same run, and isn't paid for again" {
  depot = Depot.open("depot")
  var state = interrupt(depot)
  expect names_of(depot.deliver(edit state)) == "a b"
  expect names_in("outbox") == "0000000002.parcel"
  expect state.account.spent(period_at(Clock.now())) == 2 * parcel.outline("a", 1).cost()
}

test "what's left of a batch is withdrawn after a restart, or once its period is over" {
  depot = Depot.open("depot")
  var state = interrupt(depot)
  if each(true, false) { state = depot.load() } else { _ = tasks.sleep(24h) }
  expect names_of(depot.deliver(edit state)) == "a"
  expect names_in("outbox") == "" and names_in("staging") == ""
  expect state.files["a"].changed_since() is none and state.files["b"].changed_since() is not none
}

// Pays for one byte of a file that holds "ab", and copies it if that's its first piece.
fn pay_for_piece(depot: Depot, edit state: State, name: Str) {
  now = Clock.now()
  var rest = Parcel { name, contents: fingerprint("ab"), follows: none }
  if state.started().get(name) is some(split) {
    rest = split.rest(name)
  } else {
    stamp = Stamp { inode: 1, size: 2, modified: FileTime.of(now), changed: FileTime.of(now) }
    _ = state.see(name, stamp, false, now)
    depot.save_copy(rest.contents, add => add("ab"))
  }

  number = state.next_number
  depot.stage(number, add => add("piece"))
  packed = Packed { number, parcel: rest.cut(1), waiting_since: state.waiting()[name] }
  state.open_batch(period_at(now), [packed])
}

fn has_copy(depot: Depot) -> Bool { depot.folder.exists(copy_name(fingerprint("ab"))) }

test "a copy is kept until the last piece of the last file that shares it has gone" {
  depot = Depot.open("depot")
  var state = depot.load()
  for (name, is_kept) in [("a", true), ("b", true), ("a", true), ("b", false)] {
    pay_for_piece(depot, edit state, name)
    _ = depot.deliver(edit state)
    depot.discard_unneeded(state)
    expect has_copy(depot) == is_kept
  }
}

test "a copy outlasts a last piece that's withdrawn" {
  depot = Depot.open("depot")
  var state = depot.load()
  pay_for_piece(depot, edit state, "a")
  _ = depot.deliver(edit state)
  pay_for_piece(depot, edit state, "a")
  depot.save_and_clear_staging(state)
  state = depot.load()
  expect depot.deliver(edit state).is_empty()
  expect depot.open_copy(fingerprint("ab")).read_all() == "ab".bytes
}

test "a copy whose first piece was never paid for is discarded" {
  depot = Depot.open("depot")
  state = depot.load()
  depot.save_copy(fingerprint("ab"), add => add("ab"))
  if each(true, false) {
    depot.discard_unneeded(state)
  } else {
    depot.save_and_clear_staging(state)
  }

  expect names_in("staging") == ""
}

test "a depot is refused if another watcher has it" {
  _first = Depot.open("depot")
  expect Depot.open("depot") fails Refusal.in_use
}

test "a depot is refused if it can't tell what has been spent" {
  (name, refusal) = each(
    ("state", Refusal.damaged),
    ("ledger.txt", Refusal.state_missing),
    ("outbox/0000000001.parcel", Refusal.state_behind),
  )

  Fs.files["depot/{name}"] = "x".bytes
  expect Depot.open("depot").load() fails Refusal(found) and found == refusal
}

// Leaves a real state in the depot, with spending and released files, and returns its bytes.
fn used_state(depot: Depot) -> List<u8> {
  var state = pay_for_two(depot)
  _ = depot.deliver(edit state)
  io.read("depot/state")
}

test "a state is refused if any one of its bits is flipped" {
  depot = Depot.open("depot")
  saved = used_state(depot)
  for at, byte in saved {
    for bit in 0..8 {
      var damaged = copy saved
      damaged[at] = byte ^ (u8(1) << bit)
      Fs.files["depot/state"] = damaged
      expect depot.load() fails Refusal.damaged
    }
  }
}

test "a state is refused if it's cut at either end, added to, or zeroed from any point on" {
  depot = Depot.open("depot")
  saved = used_state(depot)
  for at in 0..saved.size {
    zeros = List.filled(saved.size - at, u8(0))
    for damaged in [
      copy saved[..at],
      copy saved[at..],
      saved + zeros,
      concat([saved[..at], zeros]),
    ] {
      if damaged == saved { continue }
      Fs.files["depot/state"] = damaged
      expect depot.load() fails Refusal.damaged
    }
  }
}

// The program saved this before it kept a time on record, having released office/a but not
// office/b.
const older_state =
  "d29ydGggc3RhdGUKGrdvmQR1d945skXuU2avv0yjfJMRgFD6rN3/NgBU5BqFnVp3fvjFX+kT7h4hi11OhWQGZEhv"
    + "ZmZpY2UvYYTGDQoV+rLJyIQFB7Kud978+hqBQJhiGwBDQGsbefZgGmIbAENAaxt59mAaA+CC7YJwo4Iuqfz6WCB2"
    + "ksOtNUC7gDwCCzruZs2IhxIyNOoMbnFDwK3XP/Qx7QMAgp4iaDVAHhyLXU6FZAZIb2ZmaWNlL2KExg0KFfqyyciE"
    + "BQeyrnfe/Poai0CYYhsAQ0BrG3n2YBpiGwBDQGsbefZgGgMeHItdToVkBuCCniJoNUAeHItdToVkBuACga7LoQKC"
    + "iLW1HgCYjaqIZAYYbA=="

test "an older state opens, and its last look is the latest time on record" {
  Fs.files["depot/state"] = codec.from_base64(older_state) else panic("it's base64")
  state = Depot.open("depot").load()
  saved_at = time.parse("2027-01-08T01:59:28Z") else panic("it's a valid time")
  expect state.time_on_record.seconds() == saved_at.seconds()
  expect state.account.spent(period_at(saved_at)) == 108 and state.waiting().keys() == ["office/b"]
}

// The program saved this before it kept absences. office/a and a piece of office/film had gone, and
// both were then deleted.
const state_without_absences =
  "d29ydGggc3RhdGUKYM5cRHOcaN30zr429tk4rjvH/0tpjB22lYO/9kE24uSGnVp3fvjFSOFf6RPuHtcFkyaJZAZm"
    + "SG9mZmljZS9hhcYNChVbqvqyycjg4OCC7YJwo4Iuqfz6WCCHQo/FIoA9MQZee8488D/kdQlmMeXge716D95gxM8l"
    + "xwIAgp4iaDVAHpSckiaJZAZLb2ZmaWNlL2ZpbG2Fxg0KFVuq+rLJyODghAoVrULtgjmPHpSckiaJZAYZowKCLqn8"
    + "+lggyByl7aWUfHgmrQRv29wqJahGuDWmw0wjfMizr76exswZuAvg4IKeImg1QB6UnJImiWQGSG9mZmljZS9ihcYN"
    + "ChVbqvqyyciEBQeyrnfe/PoalkCYYhuAg0BrGw9dVitiG4CDQGsbD11WKwIeKPiSJolkBuDggp4iaDVAHij4kiaJ"
    + "ZAbgHtcFkyaJZAYDga7LoQKCiLW1HgCQoGaUZAYZhAM="

test "an older state opens with its missing files" {
  Fs.files["depot/state"] = codec.from_base64(state_without_absences) else panic("it's base64")
  state = Depot.open("depot").load()
  expect state.waiting().keys() == ["office/film", "office/b"]
  expect state.started()["office/film"].at == 675 and state.files["office/a"].released is not none
}

// The program saved this before it kept a `Presence`. office/sent, office/ignored and a piece of
// office/film had gone. Two seconds later the film had grown, and office/went had been deleted.
const state_without_presence =
  "d29ydGggc3RhdGUKMRN8PgmZnYNs0ywoI76NfuAHJHDzXNANMGA0jVXpWS6GnVp3fvjFSOFf6RPuHpqhUjGLZAZq"
    + "S29mZmljZS9maWxthsYNChVLbFuq+rLJyIQFB7Kud978+hrTQJhiG8KlQGsbOZB+OmIbwqVAaxs5kH46GboLHvxt"
    + "UjGLZAbghAoVrULtgjmPHq34MjGLZAYZ4wKCLqn8+lggyByl7aWUfHgmrQRv29wqJahGuDWmw0wjfMizr76exswZ"
    + "uAvg4IKeImg16gFPdR8AHvxtUjGLZAZOb2ZmaWNlL2lnbm9yZWSGxg0KFUtsW6r6ssnI4ODg4ILtgnCjgi6p/PpY"
    + "IIdCj8UigD0xBl57zjzwP+R1CWYx5eB7vXoP3mDEzyXHAgCCniJoNUAerfgyMYtkBktvZmZpY2Uvc2VudIbGDQoV"
    + "S2xbqvqyyciEBQeyrnfe/Poa0kCYYhvApUBrGy3vgzViG8ClQGsbLe+DNQLg4OCC7YJwo4Iuqfz6WCDLyAu1wMD4"
    + "lEv3OzpClQWsXN4WZEl4vJoedMV1X4ylVgIAgp4iaDVAHq34MjGLZAZMb2ZmaWNlL3dhaXRzhsYNChVLbFuq+rLJ"
    + "yIQFB7Kud978+hrUQJhiG8ClQGsbozf9NWIbwKVAaxujN/01Ah6t+DIxi2QG4ODggp4iaDVAHq34MjGLZAZLb2Zm"
    + "aWNlL3dlbnSGxg0KFUtsW6r6ssnI4OCCChWrHB6t+DIxi2QGHpOhUjGLZAbg4IKeImg1QB6t+DIxi2QG4B6aoVIx"
    + "i2QGBIGuy6ECgoi1tR4AXL41kGQGGTgE"

test "an older state opens with each file present, missing or gone, and with its wait" {
  Fs.files["depot/state"] = codec.from_base64(state_without_presence) else panic("it's base64")
  state = Depot.open("depot").load()
  first_run = time.parse("2027-01-08T09:00:48Z") else panic("it's a valid time")
  seconds = Map.of_pairs(state.files.map((name, file) => {
    (name, file.first_change.map(change => (change - first_run).seconds()))
  }))

  expect seconds["office/waits"] == 0
    and seconds["office/went"] == 0
    and seconds["office/film"] == 2
  expect seconds["office/sent"] is none and seconds["office/ignored"] is none
  expect state.files["office/went"].presence is :missing(_)
  expect state.files["office/ignored"].presence is :gone
  expect state.waiting().keys().sorted() == ["office/film", "office/waits"]
  expect state.waiting()["office/film"].seconds() == first_run.seconds()
}

type Number = Int where 0 <= it < 10_000_000_000

test "parcels' names sort as their numbers do" (first: Number, second: Number) {
  expect (parcel_name(first) < parcel_name(second)) == (first < second)
}

// Puts a parcel in the outbox. It's an ending if it `follows` something.
fn queue(number: Int, name: Str, body: Str, follows: Str? = none) {
  contents = fingerprint(((follows else "").bytes) + body)
  made = Parcel { name, contents, follows: follows.map(earlier => fingerprint(earlier)) }
  io.make_folders("depot/outbox")
  io.save("depot/outbox/{parcel_name(number)}", made.header() + body)
}

fn prune_after(newest: [(Int, Text)]) -> Pruning { Depot.open("depot").prune(Map.of_pairs(newest)) }

fn queued_numbers() -> List<Int> { io.list_names("depot/outbox").filter_map(parcel_number) }

test "only a file whose new parcel is in the outbox loses its older ones" {
  for at, name in ["a", "b", "c", "a", "b", "c", "a", "a"] { queue(at + 1, name, "{at}") }
  pruning = prune_after([(7, "a"), (9, "b")])
  expect pruning.removed.map(queued => queued.number) == [1, 4] and pruning.problems.is_empty()
  expect queued_numbers() == [2, 3, 5, 6, 7, 8]
}

test "what isn't a parcel is left alone, even if it has a parcel's name or bytes" {
  for number in [6, 7] { queue(number, "a", "one") }
  real = io.read("depot/outbox/0000000006.parcel")
  for name in ["1.parcel", "0000000001.parcel.sending"] { io.save("depot/outbox/{name}", real) }
  io.save("depot/outbox/0000000001.parcel", "a note\n")
  io.save("depot/outbox/0000000002.parcel", "")
  io.save("depot/outbox/0000000003.parcel", real + real)
  io.make_folders("depot/outbox/0000000004.parcel")
  file_details.make_symlink("0000000007.parcel", "depot/outbox/0000000005.parcel")
  before = names_in("outbox")
  expect prune_after([(7, "a")]).problems.is_empty()
  expect names_in("outbox") == before.replace("0000000006.parcel ", "")
}

test "nothing is said of a parcel that the sender takes just before its removal" {
  for number in [1, 2] { queue(number, "a", "{number}") }
  FileControl.remove_in.answer_next(:failed(:missing))
  expect prune_after([(2, "a")]) == Pruning {}
}

test "an ending that can't be removed or read keeps what it follows, and both are named" {
  queue(1, "a", "one")
  queue(2, "a", " two", follows: "one")
  for at, name in ["b", "a", "b"] { queue(at + 3, name, "{at}") }
  if each(true, false) {
    FileControl.remove_in.answer_next(:failed(:denied))
  } else {
    file_details.chmod("depot/outbox/0000000002.parcel", 0)
  }

  problems = prune_after([(4, "a"), (5, "b")]).problems
  expect problems.map(problem => problem[..17]).sorted() == [parcel_name(1), parcel_name(2)]
  expect queued_numbers() == [1, 2, 4, 5]
}

test "nothing is removed if the outbox can't be synced" {
  for number in [1, 2] { queue(number, "a", "{number}") }
  depot = Depot.open("depot")
  Fs.failing_syncs = 1
  pruning = depot.prune(Map.of_pairs([(2, "a")]))
  expect pruning.problems.any(problem => problem.contains(parcel_name(1)))
  expect queued_numbers() == [1, 2]
}

test "whichever changes a power cut undoes, the parcels that are left make the file" {
  depot = Depot.open("depot")
  queue(1, "a", "1")
  queue(2, "a", "2", follows: "1")
  queue(3, "a", "3", follows: "12")
  queue(4, "a", "new")

  // The new parcel's move isn't on the disk yet.
  io.rename("depot/outbox/0000000004.parcel", "depot/new")
  io.rename("depot/new", "depot/outbox/0000000004.parcel", durable: false)
  changes = each(0..=8)
  Disk.power_loss_after = changes
  _ = depot.prune(Map.of_pairs([(4, "a")]))
  Disk.restart(each(0..30))
  if changes == 8 { expect queued_numbers() == [4] }

  var far_end = FarEnd {}
  for name in io.list_names("depot/outbox") { _ = far_end.receive(io.read("depot/outbox/{name}")) }
  expect far_end.files["a"].utf8_lossy() is "123" | "new"
}

import system { FakeDisk, FakeLog }
import ./helpers { FarEnd, FileRule, Settings }

with Fs, Disk, FileInfo, FileControl = FakeDisk.new(), Log = FakeLog.new()

// A file in office/waits/ is ready after five minutes, and falls due later that day.
const impatient = Settings {
  night_allowance: 1000,
  longest_delay: "0s",
  rules: [
    FileRule { files: "office/waits/*.high", importance: :high, longest_delay: "2h" },
    FileRule { files: "office/waits/*.low", importance: :low, longest_delay: "2h" },
    FileRule { files: "office/waits/", longest_delay: "2h" },
    FileRule { files: "office/tomorrow/", longest_delay: "24h" },
    FileRule { files: "office/week/", longest_delay: "7d" },
    FileRule { files: "*.high", importance: :high },
    FileRule { files: "*.low", importance: :low },
  ],
}

const splitting = Settings { ..impatient, smallest_piece: 100 }
const pruning = Settings { ..impatient, newest_only: true }

fn start_watcher(settings: Settings) -> Watcher {
  Watcher.start(settings.load(), Depot.open("depot"))
}

fn Watcher.look_everywhere(edit self) {
  expect @run_round(Changes { everywhere: true })?.problems.is_empty() == true
}

test "a file that fails as it's read gives up its room, and is tried again later" {
  for name in ["a", "b"] { Fs.files["office/{name}"] = List.filled(500, u8(0)) }
  var watcher = start_watcher(impatient)
  Disk.read_at.answer_next(:failed(:other))
  watcher.look_everywhere()
  expect watcher.state.waiting().keys() == ["office/a"]
  expect watcher.round.reasons["office/a"] is :unreadable(_)

  _ = tasks.sleep(24h)
  watcher.look_everywhere()
  expect watcher.state.waiting().is_empty()
}

// Saves a file whose whole parcel, with its header, has exactly this many bytes.
fn write_costing(name: Str, cost: Int) {
  path = "office/{name}"
  var size: Size = 0
  while parcel.outline(path, size).cost() < cost { size += 1 }
  expect parcel.outline(path, size).cost() == cost
  Fs.write_file(path, List.filled(size, u8(0)))
}

// Returns a watcher that has seen the files and let them settle, but has released nothing.
fn settled_watcher(files: [(Str, Int)]) -> Watcher {
  io.make_folders("office")
  for (name, cost) in files { write_costing(name, cost) }
  var watcher = start_watcher(impatient)
  watcher.look(Changes { everywhere: true })
  _ = tasks.sleep(5m)
  watcher
}

// Returns the files whose parcels are in the outbox, in the order that the sender takes them.
fn outbox() -> List<Text> {
  var far_end = FarEnd {}
  io.list_names("depot/outbox").map(name => {
    far_end.receive(io.read("depot/outbox/{name}")).replace("office/", "")
  })
}

test "the sender gets overdue files first, by importance, and then the others" {
  var watcher = settled_watcher([
    ("a.low", 130),
    ("b", 130),
    ("c.high", 130),
    ("waits/d.low", 130),
    ("waits/e", 140),
    ("waits/f.high", 150),
  ])

  watcher.look_everywhere()
  expect outbox() == ["c.high", "b", "a.low", "waits/f.high", "waits/e", "waits/d.low"]
}

test "when there's only room for one, the more important file gets it" {
  folder = each("", "waits/")
  var watcher = settled_watcher([("{folder}a", 600), ("{folder}b.high", 700)])
  watcher.look_everywhere()
  expect outbox() == ["{folder}b.high"]
}

// Weighs the files and then changes one, which is how an edit during a release looks.
fn release_after_change(files: [(Str, Int)], changed: Str, new_cost: Int) -> Watcher {
  var watcher = settled_watcher(files)
  _ = watcher.ready_files(watcher.terms())
  write_costing(changed, new_cost)
  watcher.release()
  watcher
}

test "a file that can wait doesn't go if it has grown since it was weighed" {
  watcher = release_after_change([("waits/a", 200), ("waits/b", 300)], "waits/a", 201)
  expect outbox() == ["waits/b"]
    and watcher.round.reasons["office/waits/a"] is :changed_while_copied
}

test "a settled file doesn't go half saved, if a save begins as its turn comes" {
  watcher = release_after_change([("waits/a", 600)], "waits/a", 130)
  expect outbox().is_empty() and watcher.round.reasons["office/waits/a"] is :changed_while_copied
}

test "an overdue file that has grown goes if it fits, even in the room of one that can wait" {
  (new_cost, sent): (Int, List<Text>) =
    each((700, ["a", "waits/b"]), (701, ["a"]), (1000, ["a"]), (1001, ["waits/b"]))
  _ = release_after_change([("a", 200), ("waits/b", 300)], "a", new_cost)
  expect outbox() == sent
}

test "room that one overdue file turns out not to need goes to the next, not to one that can wait" {
  (new_cost, sent): (Int, List<Text>) = each((200, ["a.high", "b"]), (1001, ["b"]))
  files: List<(Str, Int)> = [("a.high", 600), ("b", 700), ("waits/c", 350)]
  watcher = release_after_change(files, "a.high", new_cost)
  expect outbox() == sent and watcher.round.reasons["office/waits/c"] is :decided(:no_room)
}

// The next file that's read seems to end early, as if it were being rewritten.
fn cut_next_reading_short() { Disk.read_at.answer_next(:ok(0)) }

test "an overdue file that changes during its copy keeps its room, though another has grown" {
  cut_next_reading_short()
  var watcher = release_after_change([("a.high", 500), ("b", 200), ("waits/c", 300)], "b", 400)
  expect outbox() == ["b"] and watcher.round.reasons["office/a.high"] is :changed_while_copied
  watcher.look_everywhere()
  expect outbox() == ["b", "a.high"]
}

test "a file that can wait doesn't go while an overdue one is in the middle of a save" {
  // Either the save leaves room for another overdue file, or it needs more room itself.
  (new_cost, sent): (Int, List<Text>) = each((200, ["a.high", "b"]), (800, ["a.high"]))
  var watcher = settled_watcher([("a.high", 600), ("b", 700), ("waits/c", 350)])
  cut_next_reading_short()
  watcher.look_everywhere()
  expect watcher.round.reasons["office/waits/c"] is :behind_overdue
  write_costing("a.high", new_cost)
  watcher.look_everywhere()
  expect outbox() == sent
}

test "an overdue file that changes while it's weighed still goes before one that can wait" {
  var watcher = settled_watcher([("a", 200), ("waits/b", 700)])
  io.rename("office/waits", "away")
  watcher.release()
  io.rename("away", "office/waits")
  write_costing("a", 500)
  cut_next_reading_short()
  watcher.look_everywhere()
  expect outbox() == ["a", "a"]
}

test "an overdue file that can be read again goes before one that can wait, without a full scan" {
  io.make_folders("office")
  write_costing("a", 600)
  write_costing("waits/b", 600)
  var watcher = start_watcher(impatient)
  Disk.read_at.answer_next(:failed(:busy))
  watcher.look_everywhere()
  _ = tasks.sleep(5m)
  _ = watcher.run_round(Changes {})
  expect outbox() == ["a"]
}

type Cost = Int where 130 <= it <= 1000
type Mishap = denied | fails_to_read | cut_short

test "whatever went wrong in the last round, no overdue file that fits is overtaken" (
  mishap: Mishap,
  drawn: [Cost; 4],
) {
  // A header grows with the digits of the size, so a few costs can't be made.
  costs = drawn.map(cost => cost.round_up(50))
  names = ["a", "b", "waits/c", "waits/d"]
  io.make_folders("office")
  for at, name in names { write_costing(name, costs[at]) }
  var watcher = start_watcher(impatient)
  watcher.look(Changes { everywhere: true })
  match mishap {
    :denied => Fs.denied = ["office/a"]
    :fails_to_read => Disk.read_at.answer_next(:failed(:other))
    :cut_short => cut_next_reading_short()
  }

  _ = watcher.run_round(Changes {})
  expect not outbox().has("a")
  Fs.denied = []
  _ = tasks.sleep(5m)
  _ = watcher.run_round(Changes {})

  sent = outbox()
  var left = 1000
  for place, name in sent {
    if name.starts_with("waits/") {
      for overdue in 0..2 {
        expect sent[..place].has(names[overdue]) or costs[overdue] > left
      }
    }

    left -= costs[names.find(name) else panic("there are no other files")]
  }
}

type Kilobytes = Int where 0 <= it <= 200

test "a small disk passes on every parcel that it can hold, as the sender makes room" (
  sizes: [Kilobytes; 5],
  room: Kilobytes,
  limits_each_file: Bool,
) {
  io.make_folders("office")
  for at, size in sizes {
    Fs.write_file("office/{at}", List.filled(size * 1000, u8(0)))
  }

  var watcher = start_watcher(Settings { ..impatient, day_allowance: 2_000_000 })

  // That's enough for `room`, and for the watcher's own files.
  bytes = room * 1000 + 100_000
  if limits_each_file { Fs.max_file_size = bytes } else { Fs.free_bytes = bytes }
  var sent = List<Text>()
  for _ in sizes {
    _ = watcher.run_round(Changes { everywhere: true })
    expect io.list_names("depot/staging").is_empty()
    sent += outbox()
    for name in io.list_names("depot/outbox") { io.remove("depot/outbox/{name}") }
  }

  for at, size in sizes { expect sent.has("{at}") or size > room }
}

// The fake disk's stamps are exact, so this can only check the wait that a coarse one needs.
test "a file isn't read in the same tick of the disk's clock as its stamp was taken" {
  io.make_folders("office")
  var watcher = start_watcher(impatient)
  write_costing("a", 200)
  watcher.look(Changes { everywhere: true })
  stamp = watcher.state.files["office/a"].stamp() else panic("it was found")
  expect Clock.now() - stamp.changed.moment() > 10ms
}

// Starts a watcher on an outbox that seems writable but refuses a parcel, as under a quota.
fn run_refused() -> Watcher {
  var watcher = start_watcher(impatient)
  Fs.rename.answer_next(:failed(each(:denied, :full, :other)))
  expect watcher.run_round(Changes { everywhere: true })?.problems.size == 1
  watcher
}

test "an outbox that gives no warning of its lock is only paid for once, over any restarts" {
  io.make_folders("office")
  write_costing("a", 300)
  for _ in 0..3 {
    watcher = run_refused()
    expect watcher.terms().left == 700
  }

  var mended = start_watcher(impatient)
  mended.look_everywhere()
  expect outbox() == ["a"] and mended.terms().left == 700
}

type Fifties = Int where 3 <= it <= 20

// What happens to the first file in the night's plan.
type Upset = nothing | resized(Fifties) | cut_short | was_unreadable

test "however a night's plan is upset, a file with a week overtakes none that fits and can't wait" (
  drawn: [Fifties; 4],
  has_overdue: Bool,
  upset: Upset,
  is_last_call: Bool,
) {
  names = [if has_overdue { "a" } else { "tomorrow/a" }, "tomorrow/b", "tomorrow/c", "week/d"]
  var costs = drawn[..3].sorted().map(count => count * 50) + [drawn[3] * 50]
  var watcher = settled_watcher(List.filled_by(4, at => (names[at], costs[at])))
  _ = tasks.sleep(if is_last_call { 20h + 30m } else { 14h })
  _ = watcher.ready_files(watcher.terms())
  match upset {
    :nothing => {}
    :resized(count) => {
      costs[0] = count * 50
      write_costing(names[0], costs[0])
    }
    :cut_short => cut_next_reading_short()
    :was_unreadable => watcher.unreadable["office/{names[0]}"] = "it was busy"
  }

  watcher.release()
  sent = outbox()
  var left = 1000, overtaken = List<Int>()
  for at, name in names[..3] {
    if sent.has(name) {
      left -= costs[at]
    } else if watcher.round.reasons["office/{name}"] is not :changed_while_copied {
      overtaken.push(costs[at])
    }
  }

  if sent.has("week/d") {
    expect sent.last() == "week/d" and overtaken.all(cost => cost > left)
  }
}

test "a file that's due tomorrow holds up nothing if it's being saved as its turn comes" {
  var watcher = settled_watcher([("tomorrow/a", 600), ("week/b", 700)])
  _ = tasks.sleep(14h)
  cut_next_reading_short()
  watcher.look_everywhere()
  expect outbox() == ["week/b"]
    and watcher.round.reasons["office/tomorrow/a"] is :changed_while_copied
}

test "a file with a week doesn't overtake one that's due tomorrow and waits for the disk" {
  var watcher = settled_watcher([("tomorrow/a", 600), ("week/b", 200)])
  _ = tasks.sleep(14h)
  Disk.free_space.answer_next(:ok(0))
  watcher.release()
  expect outbox().is_empty()
  watcher.look_everywhere()
  expect outbox() == ["tomorrow/a", "week/b"]
}

// Returns a watcher that splits, at the start of a night. These files have settled.
fn splitting_watcher(files: [(Str, Int)]) -> Watcher {
  io.make_folders("office")
  for (name, cost) in files { write_costing(name, cost) }
  var watcher = start_watcher(splitting)
  watcher.look(Changes { everywhere: true })
  _ = tasks.sleep(14h)
  watcher
}

test "an overdue file that changes while the depot copies it holds nothing up" {
  var watcher = splitting_watcher([("a", 3000), ("week/b", 500)])
  cut_next_reading_short()
  watcher.look_everywhere()
  expect outbox() == ["week/b"] and watcher.round.reasons["office/a"] is :changed_while_copied
}

test "a settled file isn't copied half saved, if a save begins as its piece is due" {
  var watcher = splitting_watcher([("week/a", 3000)])
  write_costing("week/a", 2000)
  watcher.release()
  expect outbox().is_empty() and watcher.round.reasons["office/week/a"] is :changed_while_copied
}

test "a file that has shrunk since it was weighed isn't split" {
  var watcher = splitting_watcher([("a", 3000)])
  _ = watcher.ready_files(watcher.terms())
  write_costing("a", 950)
  watcher.release()
  expect outbox().is_empty()
  watcher.look_everywhere()
  expect io.read("depot/outbox/0000000001.parcel").size == 950
}

test "a piece doesn't overtake a file that's due tomorrow, and waits for the disk or was unreadable" {
  var watcher = splitting_watcher([("a", 3000), ("tomorrow/b", 300)])
  if each(true, false) {
    Disk.free_space.answer_next(:ok(0))
    watcher.release()
    expect outbox().is_empty()
  } else {
    watcher.unreadable["office/tomorrow/b"] = "it was busy"
  }

  watcher.release()
  expect outbox() == ["tomorrow/b", "a"]
}

test "a piece that the outbox refuses is only paid for once, and goes unless splitting is off" {
  {
    var refused = splitting_watcher([("a", 3000)])
    Fs.rename.answer_next(:failed(:denied))
    _ = refused.run_round(Changes {})
    expect refused.ledger_page.contains("3.0 kB") and refused.ledger_page.contains("outbox")
  }

  splits = each(true, false)
  var mended = start_watcher(if splits { splitting } else { impatient })
  mended.look_everywhere()
  expect outbox().size == (if splits { 1 } else { 0 }) and mended.terms().left == 100
  expect io.list_names("depot/staging").size == outbox().size
}

// Returns a watcher that has a parcel of a and one of b in the outbox. Both files have changed
// since.
fn pruning_watcher() -> Watcher {
  io.make_folders("office")
  var watcher = start_watcher(pruning)
  for name in ["a", "b"] { Fs.write_file("office/{name}", "one") }
  watcher.look_everywhere()
  for name in ["a", "b"] { Fs.write_file("office/{name}", "second") }
  watcher
}

test "a parcel that can't be removed is that round's problem, and goes at its file's next release" {
  var watcher = pruning_watcher()
  FileControl.remove_in.answer_next(:failed(:denied))
  _ = watcher.run_round(Changes { everywhere: true })
  expect outbox() == ["a", "a", "b"]
  expect watcher.ledger_page.contains(
    "Problem: 0000000001.parcel, an older parcel of office/a, can't be removed"
  )

  Fs.write_file("office/b", "third")
  watcher.look_everywhere()
  expect outbox() == ["a", "a", "b"]
  Fs.write_file("office/a", "third")
  watcher.look_everywhere()
  expect outbox() == ["b", "a"]
}

test "of a batch that the outbox refuses partway, only what got in removes anything" {
  {
    var refused = pruning_watcher()
    io.make_folders("depot/outbox/0000000004.parcel")
    expect refused.run_round(Changes { everywhere: true })?.problems.size == 1
    io.remove("depot/outbox/0000000004.parcel")
    expect outbox() == ["b", "a"]
  }

  var mended = start_watcher(pruning)
  mended.look_everywhere()
  expect outbox() == ["a", "b"]
}

table Urgency | folder: Str {
  overdue     | ""
  tomorrow    | "tomorrow/"
  week        | "week/"
}

// Only a file that's due tomorrow drops out by being edited, so any other is deleted instead.
type Fate = untouched | deleted | edited

// A parcel costs 150 bytes for each of these, so the two largest are split.
type Blocks = Int where 1 <= it <= 8

data Sorted { urgency: Urgency, blocks: Blocks, fate: Fate }

// Releases these files from a new depot, having upset some since they were weighed. Returns each
// parcel's file and cost, and how many parcels were written.
fn release_while_sorting(files: [(Text, Sorted)], delay: Duration) -> (List<(Text, Int)>, Int) {
  io.remove_tree("depot")
  io.remove_tree("office")
  io.make_folders("office")
  _ = tasks.sleep(24h - Duration.from_ms(Clock.now().ms() % 24h.ms()) + 9h)
  for (name, file) in files { write_costing(name, file.blocks * 150) }
  var watcher = start_watcher(splitting)
  watcher.look(Changes { everywhere: true })
  _ = tasks.sleep(delay)
  _ = watcher.ready_files(watcher.terms())
  for (name, file) in files {
    if file.fate is :edited and file.urgency is :tomorrow {
      Fs.write_file("office/{name}", "tagged")
    } else if file.fate is not :untouched {
      io.Folder.open_to_edit("office").remove(name)
    }
  }

  writes_before = Disk.write_at.calls.size
  watcher.release()
  written =
    Disk.write_at.calls[writes_before..].count(call => call.args.data.starts_with(`{"file"`))
  (names, entries) = (outbox(), io.list("depot/outbox"))
  (List.filled_by(names.size, at => (names[at], Int(entries[at].stat.size))), written)
}

test "whichever files drop out of a release, the rest go as they would alone, and are packed once" (
  drawn: [Sorted; 8],
) {
  set_time_limit(120s)
  delay = each(1h, 14h, 20h + 30m)
  files = List.filled_by(drawn.size, at => ("{drawn[at].urgency.folder}{at}", drawn[at]))
  (sent, written) = release_while_sorting(files, delay)
  expect sent
    == release_while_sorting(files.filter(((_, file)) => file.fate is :untouched), delay).0
  expect written == sent.size
}

test "a piece is only packed once, though the split file before it has been deleted" {
  film = Sorted { urgency: :overdue, blocks: 8, fate: :untouched }
  (sent, written) =
    release_while_sorting([("a", Sorted { ..film, fate: :deleted }), ("b", film)], 14h)
  expect sent == [("b", 900)] and written == 1
}

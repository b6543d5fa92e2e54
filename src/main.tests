// These tests run the real main on a simulated machine.
import file_details
import io
import json
import random
import sim
import server/scenarios { CommandResult, read_file, run_command, start_command, wait, write_file }
import ./helpers { FarEnd, FileRule, Settings, fingerprint, march, period_at }
import ./parcel { Parcel }
import ./plan { Importance }
import ./state { Packed }
import ./state_file

const watch = "--config worth.json --depot depot"
const once = "{watch} --once"

// A file has a day, unless its name starts with "now" or "wages".
const mixed = Settings {
  rules: [
    FileRule { files: "now*", longest_delay: "0s" },
    FileRule { files: "wages*", importance: :high, longest_delay: "2h" },
  ],
}

// A file is overdue at once, unless it's a payroll, a photo or a map.
const prompt = Settings {
  longest_delay: "0s",
  rules: [
    FileRule { files: "*.xlsx", longest_delay: "16h" },
    FileRule { files: "*.jpg", longest_delay: "7d" },
    FileRule { files: "*.pdf", longest_delay: "7d" },
  ],
}

// Large files go in pieces. A file has a week, unless it's a film, a payroll or a log.
fn splitting(film_delay: Str) -> Settings {
  Settings {
    smallest_piece: 500,
    longest_delay: "7d",
    rules: [
      FileRule { files: "*.mp4", longest_delay: film_delay },
      FileRule { files: "*.xlsx", longest_delay: "16h" },
      FileRule { files: "*.csv", longest_delay: "0s" },
      FileRule { files: "*.db", importance: :high },
    ],
  }
}

// The scene starts at 09:00 on Monday 1 March.
fn at_station(settings: Settings, scene: fn()) {
  config = json.encode(settings)
  files: List<(Str, [u8])> = [("worth.json", config), ("office/scratch.tmp", "ignored")]
  scenarios.run(main, autostart: false, files: files, scene)
}

fn configure(settings: Settings) { write_file("worth.json", json.encode(settings)) }

fn reconfigure(change: fn(edit Settings)) {
  var settings = json.decode<Settings>(read_file("worth.json") else panic("there's a config"))
  change(edit settings)
  configure(settings)
}

fn try_once() -> CommandResult { run_command(once) }

fn look_once() { expect try_once().exit_code == 0 }

// Does `work`, and pauses the program for `meanwhile` just before this file operation. The second
// result is none if the work ended first.
fn pause_at<A, B>(
  operation: Int,
  work: concurrent fn() -> A,
  meanwhile: concurrent fn() -> B,
) -> (A, B?) {
  sim.pause_at_file_operation(operation, 1m, work, _ => meanwhile())
}

// Has the test run once for each of the work's file operations, of which there are under `limit`.
fn pause_at_each<A, B>(
  limit: Int,
  work: concurrent fn() -> A,
  meanwhile: concurrent fn() -> B,
) -> (A, B?) {
  operation = each(1..=limit)
  results = pause_at(operation, work, meanwhile)
  if operation == limit { expect results.1 is none }  // So no operation was left out.
  results
}

// Plays the sender: empties the outbox, and returns its parcels in order.
fn collect() -> List<List<u8>> {
  paths = scenarios.main_host().edit_disk(disk => disk.files.keys())
  paths.filter(path => path.starts_with("depot/outbox/")).sorted().map(path => {
    contents = scenarios.read_file_bytes(path) else panic("it was just listed")
    scenarios.remove_file(path)
    contents
  })
}

// Returns what the parcels in the outbox carry, with a + before each ending.
fn bodies() -> List<Text> {
  collect().map(sent => {
    (header, some(body)) = sent.cut('\n') else panic("a parcel has a header")
    (if header.contains(`"from"`) { "+" } else { "" }) + body.utf8_lossy()
  })
}

fn ledger_text() -> Text { read_file("depot/ledger.txt") else panic("there's a ledger") }

fn ledger_says(name: Str, reason: Str) -> Bool {
  ledger_text().lines().any(line => line.starts_with("office/{name} ") and line.contains(reason))
}

test "--help says how to run it" with scenarios {
  at_station(mixed, () => { expect run_command("--help").stdout.contains("usage") })
}

table Mistake   | setting: Str      | spelled: Str                               | message: Str {
  size          | "night_allowance" | `"lots"`                                   | "must be a size"
  negative_size | "day_allowance"   | "-1"                                       | "must be a size"
  hours         | "night_ends"      | `"23:00"`                                  | "the night can't start and end at the same time"
  delay         | "rules"           | `[{"files": "a", "longest_delay": "-2h"}]` | "must be a length of time"
  importance    | "rules"           | `[{"files": "a", "importance": "huge"}]`   | "importance"
  pattern       | "rules"           | `[{"files": ""}]`                          | "must be one pattern"
  ignored       | "ignore"          | `["#recycle/"]`                            | "must be one pattern"
  folder_name   | "folders"         | `{"a/b": "office"}`                        | "must be a plain name"
  no_folder     | "folders"         | `{}`                                       | "must name a folder"
  misspelling   | "rulez"           | "[]"                                       | "rulez"
}

test "a mistake in the config is refused, with the reason" (mistake: Mistake) with scenarios {
  at_station(mixed, () => {
    write_file("worth.json", mixed.text_with([(mistake.setting, mistake.spelled)]))
    result = try_once()
    expect result.exit_code == 2 and result.stderr.contains(mistake.message)
  })
}

test "a file is held while it may change, then for the night, and then released once"
    with scenarios {
  at_station(mixed, () => {
    write_file("office/letter", "Dear Sir")
    look_once()
    expect ledger_says("letter", "ready if left until Mon 01 Mar 09:05")
    wait(5m)
    look_once()
    expect ledger_says("letter", "it can wait for the overnight period") and bodies().is_empty()
    wait(14h)
    expect try_once().stderr.contains("released all of office/letter")
    look_once()
    expect bodies() == ["Dear Sir"] and ledger_text().contains("Nothing is waiting")
  })
}

test "a file goes as an ending, whole or not at all, by what was released" with scenarios {
  at_station(mixed, () => {
    for contents in ["one", "one two", "one two", "One two three", "One"] {
      write_file("office/now", contents)
      look_once()
      wait(1m)
    }

    expect bodies() == ["one", "+ two", "One two three", "One"]
  })
}

test "an edit that keeps the size isn't missed, even straight after a release" with scenarios {
  at_station(mixed, () => {
    for contents in ["one", "two"] {
      write_file("office/now", contents)
      look_once()
    }

    expect bodies() == ["one", "two"]
  })
}

test "a restart doesn't renew the allowance, and the next period does" with scenarios {
  at_station(mixed, () => {
    for name in ["a", "b"] {
      write_file("office/now-{name}", name.repeat(500))
      look_once()
    }

    expect bodies() == ["a".repeat(500)] and ledger_says("now-b", "OVERDUE  not enough is left")
    wait(14h)
    look_once()
    expect bodies() == ["b".repeat(500)]
  })
}

test "it won't start on a damaged state, and leaves that as it is" with scenarios {
  at_station(mixed, () => {
    write_file("office/now-a", "a".repeat(500))
    look_once()
    var saved = scenarios.read_file_bytes("depot/state") else panic("it was just saved")
    saved[saved.size / 2] ^= 1
    write_file("depot/state", saved)
    write_file("office/now-b", "b")
    expect run_command(each(watch, once)) == CommandResult {
      exit_code: 2,
      stderr: "worth: can't use depot: its state file is damaged\n",
    }

    expect bodies() == ["a".repeat(500)] and scenarios.read_file_bytes("depot/state") == saved
  })
}

test "removing the depot's files doesn't renew the allowance" with scenarios {
  at_station(mixed, () => {
    write_file("office/now", "a".repeat(800))
    look_once()
    expect bodies().size == 1
    for name in ["state", "ledger.txt"] { scenarios.remove_file("depot/{name}") }
    expect try_once() == CommandResult {
      exit_code: 2,
      stderr: "worth: can't use depot: it has been used before, but its state file is missing\n",
    }
  })
}

test "a state that has lost its mark and checksum is refused as damaged" with scenarios {
  at_station(prompt, () => {
    write_sized("a", 100)
    look_once()
    expect costs() == [207]
    saved = scenarios.read_file_bytes("depot/state") else panic("it was just saved")
    write_file("depot/state", saved[44..])
    write_sized("b", 100)
    result = try_once()
    expect result.exit_code == 2 and result.stderr.contains("damaged") and costs().is_empty()
  })
}

test "a clock that has gone back gives no allowance, until the operator vouches for it"
    with scenarios {
  at_station(mixed, () => {
    scenarios.move_clock(24h * 365)
    write_file("office/now-a", "a".repeat(500))
    look_once()
    scenarios.move_clock(24h * -365)
    write_file("office/now-b", "b".repeat(500))
    wait(24h)
    expect try_once().exit_code == 1 and ledger_text().contains("--clock-is-right")
    expect run_command("{once} --clock-is-right").exit_code == 0
    expect bodies() == ["a".repeat(500)]
    wait(24h)
    look_once()
    expect bodies() == ["b".repeat(500)]
  })
}

test "a file that can't be read or can never fit holds nothing up" with scenarios {
  at_station(mixed, () => {
    write_file("office/now-huge", "x".repeat(10_000))
    write_file("office/now-locked", "x".repeat(800))
    write_file("office/now-small", "small")
    scenarios.main_host().run_function(() => file_details.chmod("office/now-locked", 0))
    look_once()
    expect bodies() == ["small"]
    expect ledger_says("now-huge", "larger than any") and ledger_says("now-locked", "can't be read")
  })
}

test "a file that's too large for a day, with its header, goes in the night" with scenarios {
  at_station(mixed, () => {
    write_file("office/now", "+".repeat(892))
    look_once()
    wait(12h)
    look_once()
    expect bodies().is_empty() and ledger_says("now", "OVERDUE  not enough is left")
    wait(2h)
    look_once()
    expect bodies() == ["+".repeat(892)]
  })
}

test "a missing folder is reported, and the others still go" with scenarios {
  at_station(with_folders(mixed, [("yards", "nowhere")]), () => {
    write_file("office/now", "one")
    expect try_once().exit_code == 1 and bodies() == ["one"]
    expect ledger_text().contains("Problem: yards: no such file or folder")
  })
}

test "a waiting file isn't sent once it's ignored, even if its folder can't be listed"
    with scenarios {
  at_station(mixed, () => {
    write_file("office/home/diary", "private")
    look_once()
    configure(Settings { ..mixed, ignore: ["diary"] })
    scenarios.main_host().run_function(() => file_details.chmod("office/home", 0o300))
    wait(24h)
    expect try_once().exit_code == 1 and bodies().is_empty()
    expect ledger_text().contains("Nothing is waiting")
  })
}

test "the depot and the folders have to be apart" with scenarios {
  (folders, depot): (List<(Text, Text)>, Str) = each(
    ([("office", "office")], "office/depot"),
    ([("office", "depot/outbox")], "depot"),
    ([("office", "office"), ("again", "office/a")], "depot"),
  )

  at_station(Settings { ..mixed, folders: Map.of_pairs(folders) }, () => {
    result = run_command("--config worth.json --depot {depot}")
    expect result.exit_code == 2 and result.stderr.contains("overlap")
  })
}

// Saves a file as another program would, so that inotify reports it.
fn save(name: Str, contents: Str) {
  scenarios.main_host().run_function(() => {
    io.save(Path.inside("office", name) else panic("it's a plain name"), contents)
  })
}

fn while_watching(scene: fn()) {
  process = start_command(watch)
  wait(5s)
  scene()
  process.signal(:term)
  expect process.wait_for_exit(10s) == 0
}

test "a change is noticed within seconds, even in a new folder" with scenarios {
  at_station(mixed, () => while_watching(() => {
    scenarios.main_host().run_function(() => io.make_folders("office/a/b"))
    save("a/b/now", "one")
    wait(2s)
    expect bodies() == ["one"]
    save("a/b/now", "one two")
    wait(2s)
    expect bodies() == ["+ two"]
  }))
}

test "a burst is learned, remembered over a restart, and then costs one parcel" with scenarios {
  at_station(Settings { ..mixed, day_allowance: 100_000 }, () => {
    while_watching(() => {
      for draft in 1..=4 {
        save("wages", "Monday, draft {draft}")
        wait(8m)
      }
    })

    // The first pause is longer than a new file is given, but then it knows better.
    expect bodies() == ["Monday, draft 1"]
    wait(24h)
    while_watching(() => {
      expect bodies() == ["Monday, draft 4"]
      for draft in 1..=4 {
        save("wages", "Tuesday, draft {draft}")
        wait(8m)
      }

      expect bodies().is_empty() and ledger_says("wages", "likely to change again")
      wait(5m)
      expect bodies() == ["Tuesday, draft 4"]
    })
  })
}

test "a folder that's added after a quiet spell isn't overdue at once" with scenarios {
  at_station(mixed, () => {
    write_file("yards/tally", "40 head")
    wait(1h)
    while_watching(() => wait(25h))
    configure(with_folders(mixed, [("yards", "yards")]))
    look_once()
    expect bodies().is_empty() and ledger_text().contains("Wed 03 Mar 11:00")
  })
}

test "a file that never settles goes when it's due, and not before" with scenarios {
  at_station(mixed, () => while_watching(() => {
    for minute in 0..120 {
      expect bodies().is_empty()
      save("wages", "{minute}")
      wait(1m)
    }

    wait(1s)
    expect bodies() == ["119"]
  }))
}

test "the night's start releases what was waiting for it" with scenarios {
  at_station(mixed, () => while_watching(() => {
    save("letter", "Dear Sir")
    wait(14h - 6s)
    expect bodies().is_empty()
    wait(2s)
    expect bodies() == ["Dear Sir"]
  }))
}

test "a file that's removed, or whose folder is moved away, leaves the ledger" with scenarios {
  at_station(mixed, () => {
    for name in ["a", "old/b", "c"] { write_file("office/{name}", "text") }
    while_watching(() => {
      scenarios.main_host().run_function(() => io.remove("office/a"))
      wait(2s)
      expect not ledger_says("a", "") and ledger_says("old/b", "")
      scenarios.main_host().run_function(() => io.rename("office/old", "old"))
      wait(2s)
      expect not ledger_says("old/b", "") and ledger_says("c", "")
    })
  })
}

test "a change that inotify doesn't report is found within ten minutes" with scenarios {
  at_station(mixed, () => while_watching(() => {
    scenarios.main_host().edit_disk(disk => disk.files["office/now"] = "unseen".bytes)
    wait(10m)
    expect bodies() == ["unseen"]
  }))
}

test "a write through a mapping, which leaves the times alone, is found when the file is closed"
    with scenarios {
  at_station(mixed, () => while_watching(() => {
    save("now", "one")
    wait(1m)
    scenarios.main_host().edit_disk(disk => disk.files["office/now"][0] = 'O')
    wait(10m)
    expect bodies() == ["one"]  // So the stamp really is the same.
    scenarios.main_host().run_function(() => io.open_to_write("office/now").close())
    wait(2s)
    expect bodies() == ["One"]
  }))
}

test "a folder that goes away is followed again when it's back" with scenarios {
  at_station(mixed, () => while_watching(() => {
    scenarios.main_host().run_function(() => io.rename("office", "away"))
    wait(2s)
    expect ledger_text().contains("Problem: office")
    scenarios.main_host().run_function(() => io.rename("away", "office"))
    wait(2m)
    save("now", "back")
    wait(2s)
    expect bodies() == ["back"] and not ledger_text().contains("Problem")
  }))
}

test "with no watches to spare, it looks every minute" with scenarios {
  at_station(mixed, () => {
    scenarios.main_host().edit_disk(disk => disk.max_watches = 0)
    while_watching(() => {
      save("now", "one")
      wait(1m)
      expect bodies() == ["one"] and ledger_text().contains("can only be checked once a minute")
    })
  })
}

test "a second watcher is refused" with scenarios {
  at_station(mixed, () => while_watching(() => {
    expect run_command(each(watch, once)) == CommandResult {
      exit_code: 2,
      stderr: "worth: can't use depot: another watcher is using it\n",
    }
  }))
}

// The sender and the far end. It keeps its own count of the bytes that it finds in each period.
data Link { far_end: FarEnd = FarEnd {}, bytes_by_period: Map<Moment, Int> = Map() }

fn Link.receive(edit self, parcels: [List<u8>]) {
  period = period_at(station_time())
  edit total = @bytes_by_period.get_or_insert(period.start, 0)
  for sent in parcels {
    _ = @far_end.receive(sent)
    total += sent.size
  }

  expect total <= period.allowance
}

// Empties the outbox, and returns its parcels. Call it before the period ends.
fn Link.take_parcels(edit self) -> List<List<u8>> {
  parcels = collect()
  @receive(parcels)
  parcels
}

fn Link.send(edit self) { _ = @take_parcels() }

// The files may have outgrown the day's allowance, and `catch_up` may only look by day.
fn Link.use_a_night(edit self) {
  wait(24h)
  while not period_at(station_time()).is_night { wait(3h) }
  look_once()
  @send()
}

// Gives the watcher time to catch up, and checks that the far end then has each of these files.
fn Link.catch_up(edit self, names: [Str]) {
  for _ in 0..4 {
    wait(12h)
    look_once()
    @send()
  }

  for name in names {
    contents = scenarios.read_file_bytes("office/{name}") else continue
    expect @far_end.files.get("office/{name}") == contents
  }

  expect ledger_text().contains("Nothing is waiting")
}

test "whatever fails during a release, nothing is overspent, torn or lost" with scenarios {
  set_time_limit(120s)
  at_station(mixed, () => {
    var link = Link {}
    write_file("office/now-log", "one")
    look_once()
    link.send()

    // The day has room for the ending and one of the others.
    write_file("office/now-log", "one two")
    for name in ["a", "b"] { write_file("office/now-{name}", name.repeat(300)) }
    scenarios.main_host().run_function(() => io.sync_tree("office"))
    simulate(() => { _ = try_once() })
    link.send()

    wait(each(0s, 24h))
    write_file("office/now-log", "one two three")
    look_once()
    link.send()
    link.catch_up(["now-log", "now-a", "now-b"])
  })
}

test "a first run that fails leaves a depot that can be used" with scenarios {
  at_station(mixed, () => {
    write_file("office/now", "one")
    simulate(() => { _ = try_once() })
    var link = Link {}
    link.send()
    link.catch_up(["now"])
  })
}

test "a running watcher that meets a fault still overspends and loses nothing" with scenarios {
  set_time_limit(120s)
  at_station(mixed, () => {
    for name in ["a", "b", "c"] { write_file("office/now-{name}", name.repeat(300)) }
    scenarios.main_host().run_function(() => io.sync_tree("office"))
    var link = Link {}
    simulate(() => {
      process = start_command(watch)
      wait(2m)
      process.signal(:term)
      _ = process.wait_for_exit(1m)
    })

    link.send()
    link.catch_up(["now-a", "now-b", "now-c"])
  })
}

test "a watcher waits out an outbox that it can't write, and only pays once" with scenarios {
  at_station(mixed, () => while_watching(() => {
    set_outbox_mode(0o500)
    save("now", "x".repeat(500))
    wait(5m)
    expect ledger_says("now", "the outbox can't be written") and ledger_text().contains("Problem")
    set_outbox_mode(0o700)
    wait(1m)
    expect bodies() == ["x".repeat(500)]
  }))
}

test "a watcher carries on if an outbox that it couldn't write is removed" with scenarios {
  at_station(mixed, () => while_watching(() => {
    set_outbox_mode(0o500)
    save("now", "x".repeat(500))
    wait(5m)
    scenarios.main_host().run_function(() => io.remove("depot/outbox"))
    wait(2m)
    expect bodies() == ["x".repeat(500)]
  }))
}

test "the sender may remove an empty outbox at any point of a release" with scenarios {
  set_time_limit(120s)
  at_station(mixed, () => while_watching(() => {
    save("now", "x".repeat(500))
    _ = pause_at_each(
      150,
      () => wait(5s),
      () => {
        scenarios.main_host().run_function(() => { _ = io.remove_folder_if_empty("depot/outbox") })
      },
    )

    wait(2m)
    expect bodies() == ["x".repeat(500)] and not ledger_text().contains("Problem")
  }))
}

test "a parcel that the disk has no room for doesn't hold up a more urgent one" with scenarios {
  at_station(Settings { ..mixed, day_allowance: 1_000_000 }, () => {
    write_file("office/wages", "w".repeat(500_000))
    look_once()
    wait(5m)
    write_file("office/now", "order")
    scenarios.main_host().edit_disk(disk => disk.free_bytes = 400_000)
    expect try_once().exit_code == 1 and bodies() == ["order"]
    expect ledger_says("wages", "disk") and ledger_text().contains("Problem")
    scenarios.main_host().edit_disk(disk => disk.free_bytes = 600_000)
    look_once()
    expect bodies().size == 1
  })
}

test "a file that's saved at any point of a release isn't torn, or forgotten" with scenarios {
  set_time_limit(120s)
  at_station(mixed, () => {
    var link = Link {}
    write_file("office/now", "one")
    look_once()
    write_file("office/now", "one two")
    wait(1m)
    latest = each("one two three", "ONE TWO", "on")
    _ = pause_at_each(150, try_once, () => write_file("office/now", latest))
    link.send()
    expect ["one", "one two", latest].any(version => link.far_end.files["office/now"] == version)
    link.catch_up(["now"])
  })
}

test "whenever a file that can wait is saved during a release, only its settled contents go"
    with scenarios {
  set_time_limit(120s)
  at_station(mixed, () => {
    write_file("office/wages", "one two")
    look_once()
    wait(5m)
    latest = each("one two three", "ONE TWO", "on")
    (_, saved) = pause_at_each(150, try_once, () => write_file("office/wages", latest))
    sent = bodies()
    expect sent.all(body => body == "one two")
    if saved is none {
      expect sent.size == 1
      return
    }

    wait(1h)
    look_once()
    expect bodies().size == 1 and ledger_text().contains("Nothing is waiting")
  })
}

table Document | file: Str {
  urgent       | "now"
  wages        | "wages"
  letter       | "letter"
}

type Length = Int where 0 <= it <= 400
type Minutes = Int where 1 <= it <= 900

type Step =
  | append(Document, Length)
  | rewrite(Document, Length)
  | delete(Document)
  | pass(Minutes)
  | set_clock_back(Minutes)
  | look

type Steps = List<Step> where it.size <= 16

fn office_files() -> List<(Text, List<u8>)> {
  scenarios.main_host().edit_disk(disk => {
    disk.files.filter_map((path, contents) => if path.starts_with("office/") {
      (path, contents)
    } else {
      none
    })
  })
}

// True if the far end has the file as it is, or else the ledger has it, with a reason that's true
// of a healthy disk. A file that's gone mustn't be in the ledger.
fn Link.accounts_for(self, name: Str, is_clock_behind: Bool) -> Bool {
  contents = scenarios.read_file_bytes("office/{name}") else return not ledger_says(name, "")
  if @far_end.files.get("office/{name}") == contents { return true }
  if is_clock_behind { return ledger_says(name, "the clock has gone back") }
  reasons = ["likely to change again", "can wait", "is kept for", "not enough is left"]
  reasons.any(reason => ledger_says(name, reason))
}

test "through any edits and restarts, the far end catches up within the allowances" (steps: Steps)
    with scenarios {
  set_time_limit(120s)
  at_station(mixed, () => {
    var link = Link {}, set_back = 0s, latest_look = Moment.epoch()
    for at, step in steps {
      match step {
        :append(document, length) => {
          had = read_file("office/{document.file}") else ""
          write_file("office/{document.file}", had + "+".repeat(length))
        }
        :rewrite(document, length) =>
          write_file("office/{document.file}", "{at % 10}".repeat(length))
        :delete(document) => scenarios.remove_file("office/{document.file}")
        :pass(minutes) => wait(1m * minutes)
        :set_clock_back(minutes) => {
          scenarios.move_clock(-1m * minutes)
          set_back += 1m * minutes
        }
        :look => {
          before = office_files()
          latest_look = max(latest_look, station_time())
          is_clock_behind = latest_look - station_time() > 1h
          _ = try_once()
          link.send()
          expect office_files() == before
          for document in Document.all { expect link.accounts_for(document.file, is_clock_behind) }
        }
      }

      wait(1s)
    }

    scenarios.move_clock(set_back)

    look_once()
    link.send()
    link.use_a_night()
    link.catch_up(["now", "wages", "letter"])
  })
}

fn write_sized(name: Str, size: Size) { write_file("office/{name}", "x".repeat(size)) }

// Empties the outbox, and returns what each parcel cost.
fn costs() -> List<Int> { collect().map(sent => sent.size) }

fn station_time() -> Moment { scenarios.main_host().run_function(() => Clock.now()) }

// A wait can end a little short and the disk's stamps lag the clock, so this goes just past.
fn wait_until(moment: Moment) { wait(moment - station_time() + 1s) }

fn has_problem(words: Str) -> Bool {
  ledger_text().lines().any(line => line.starts_with("Problem: ") and line.contains(words))
}

const ten_years = 24h * 3653

test "nothing goes while the clock is years behind, so the day isn't overspent" with scenarios {
  at_station(prompt, () => {
    write_sized("a", 100)
    look_once()
    expect costs() == [207]
    scenarios.move_clock(-ten_years)
    write_sized("b", 600)
    for _ in 0..2 {
      expect try_once().exit_code == 1 and costs().is_empty()
      expect has_problem("Mon 01 Mar 09:00 2027") and has_problem("--clock-is-right")
      expect ledger_says("b", "Mon 01 Mar 09:00 OVERDUE  the clock")
    }

    scenarios.move_clock(ten_years)
    wait_until(march(1, "11:00"))
    look_once()
    expect costs() == [707] and not has_problem("")
    wait(5m)
    write_sized("c", 600)
    look_once()
    expect costs().is_empty() and ledger_says("c", "not enough is left")
    expect ledger_text().contains(": 914 B of")
  })
}

test "a waiting file keeps its deadline through a clock that's years behind" with scenarios {
  at_station(prompt, () => {
    wait_until(march(2, "08:00"))
    look_once()
    wait_until(march(2, "09:00"))
    write_sized("photo.jpg", 700)
    wait(1h)
    look_once()
    scenarios.move_clock(-ten_years)
    _ = try_once()
    scenarios.move_clock(ten_years)
    wait(1h)
    look_once()
    expect costs().is_empty() and ledger_says("photo.jpg", "Tue 09 Mar 09:00  it can wait")
  })
}

test "one start with --clock-is-right ends the hold, if the recorded time was wrong"
    with scenarios {
  at_station(prompt, () => {
    scenarios.move_clock(ten_years)
    look_once()
    scenarios.move_clock(-ten_years)
    wait_until(march(1, "11:00"))
    write_sized("order.txt", 200)
    expect try_once().exit_code == 1 and costs().is_empty()
    expect run_command("{once} --clock-is-right").exit_code == 0 and costs() == [315]
    wait(5m)
    write_sized("a", 100)
    look_once()
    expect costs() == [207]
  })
}

test "a clock that's set back by half an hour holds nothing" with scenarios {
  at_station(prompt, () => {
    write_sized("a", 100)
    look_once()
    expect costs() == [207]
    scenarios.move_clock(-30m)
    write_sized("b", 600)
    look_once()
    expect costs() == [707] and ledger_text().contains(": 914 B of")
  })
}

fn saved_state() -> State {
  saved = scenarios.read_file_bytes("depot/state") else panic("there has been a run")
  state_file.decode(saved) else panic("it's sound")
}

// From a minute to 16 years.
type Doublings = Int where 0 <= it <= 23

// An edit, and later a run. A `slip` has its clock that much more than an hour before the last run
// that had the right time.
data Visit { document: Document, length: Length, after: Minutes, slip: Doublings? }

type Visits = List<Visit> where it.size <= 8

test "a slow clock that's put right overspends no true period, and moves no deadline" (
  visits: Visits,
) with scenarios {
  set_time_limit(120s)
  at_station(mixed, () => {
    var link = Link {}, last_right = station_time()
    look_once()
    for at, visit in visits {
      write_file("office/{visit.document.file}", "{at}".repeat(visit.length + 400))
      wait(1m * visit.after)
      if visit.slip is some(doublings) {
        before = saved_state().waiting()
        error = station_time() - last_right + 1h + 1m * (1 << doublings)
        scenarios.move_clock(-error)
        exit_code = try_once().exit_code
        scenarios.move_clock(error)
        for name, since in saved_state().waiting() {
          expect 0s <= since - (before.get(name) else last_right) < 1s
        }

        expect costs().is_empty() and exit_code == 1 and ledger_says(visit.document.file, "clock")
      } else {
        last_right = station_time()
        look_once()
        link.send()
      }
    }

    link.use_a_night()
    link.catch_up(["now", "wages", "letter"])
  })
}

type Restart = never_stops | stops_first | loses_power_first | loses_power_meanwhile

test "a watcher that has been idle is held by a slow clock, and carries on when it's right" (
  restart: Restart,
) with scenarios {
  set_time_limit(120s)
  at_station(mixed, () => {
    process = start_command(watch)
    wait(3h + 5m)
    if restart is :stops_first {
      process.signal(:term)
      expect process.wait_for_exit(10s) == 0
    }

    if restart is :loses_power_first { scenarios.power_loss() }

    // Only a power cut may lose the latest time, and then only some minutes of it.
    error = if restart is :loses_power_first { 75m } else { 65m }
    scenarios.move_clock(-error)
    wait(1m)
    if restart is :loses_power_meanwhile { scenarios.power_loss() }
    if restart is not :never_stops { _ = start_command(watch) }
    wait(5s)
    save("now", "one")
    wait(1m)
    expect bodies().is_empty() and ledger_says("now", "clock")
    scenarios.move_clock(error)
    wait(1m)
    expect bodies() == ["one"] and not has_problem("")
  })
}

test "nothing is released if the clock goes back at any point before the payment is saved"
    with scenarios {
  set_time_limit(120s)
  at_station(mixed, () => {
    look_once()
    write_file("office/now", "one")
    (_, was_paid) = pause_at_each(200, try_once, () => {
      scenarios.move_clock(-2h)
      saved_state().next_number > 1
    })

    if was_paid == false { expect bodies().is_empty() }
    scenarios.move_clock(2h)
    look_once()
    expect bodies() == ["one"]
  })
}

fn set_outbox_mode(mode: Int) {
  scenarios.main_host().run_function(() => file_details.chmod("depot/outbox", mode))
}

test "nothing is charged while the outbox is read-only" with scenarios {
  at_station(prompt, () => {
    look_once()
    set_outbox_mode(0o500)
    write_sized("order.txt", 200)
    for _ in 0..4 {
      expect try_once().exit_code == 1 and ledger_text().contains(": 0 B of")
      expect has_problem("outbox") and ledger_says("order.txt", "outbox")
    }

    set_outbox_mode(0o700)
    look_once()
    expect costs() == [315] and ledger_text().contains(": 315 B of")
  })
}

table Lockout  | mode: Int {
  read_only    | 0o500
  write_only   | 0o300
  no_entry     | 0o600
  no_access    | 0
  not_a_folder | 0o700
  another_disk | 0o700
}

test "however the outbox is locked, it costs nothing, and the ledger says what it holds up" (
  lockout: Lockout,
) with scenarios {
  at_station(prompt, () => {
    look_once()
    set_outbox_mode(lockout.mode)
    host = scenarios.main_host()
    if lockout is :another_disk { host.edit_disk(disk => disk.mount("depot/outbox")) }
    if lockout is :not_a_folder {
      host.run_function(() => io.remove("depot/outbox"))
      write_file("depot/outbox", "")
    }

    write_sized("photo.jpg", 700)
    look_once()  // With nothing to release, there's no problem.
    for name in ["a", "b"] { write_sized(name, 600) }
    for _ in 0..3 {
      wait(5m)
      expect try_once().exit_code == 1 and ledger_text().contains(": 0 B of")
      expect has_problem("outbox") and ledger_says("a", "outbox") and ledger_says("b", "outbox")
      expect ledger_says("photo.jpg", "it can wait") and costs().is_empty()
    }

    if lockout is :another_disk { return }  // The fake disk can't be unmounted.
    if lockout is :not_a_folder {
      scenarios.remove_file("depot/outbox")
    } else {
      set_outbox_mode(0o700)
    }

    look_once()
    expect costs() == [707]
  })
}

test "an outbox that's locked at any point costs one batch at most, and only ever has parcels"
    with scenarios {
  set_time_limit(120s)
  at_station(prompt, () => {
    look_once()
    for name in ["a", "b"] { write_sized(name, 100) }
    mode = each(0o500, 0)
    _ = pause_at_each(250, try_once, () => {
      names = scenarios.main_host().run_function(() => io.list_names("depot/outbox"))
      expect names.all(name => name.ends_with(".parcel"))
      set_outbox_mode(mode)
    })

    for delay in [1m, 1m, 24h] {
      wait(delay)
      _ = try_once()
    }

    // The first day is charged with what's spent on the later ones too.
    expect saved_state().account.spent(period_at(march(1, "09:00"))) <= 414
    set_outbox_mode(0o700)
    look_once()
    expect costs() == [207, 207]
  })
}

// Pays for office/a, and has the outbox refuse it.
fn stall_a_batch(body: Str) {
  look_once()
  set_outbox_mode(0o500)
  write_file("office/a", body)
  _ = try_once()
  scenarios.main_host().run_function(() => {
    io.sync_tree("office")
    opened = Depot.open("depot")
    var saved = opened.load()
    made = Parcel { name: "office/a", contents: fingerprint(body), follows: none }
    parcels: List<Packed> = [
      Packed { number: 1, parcel: made, waiting_since: saved.waiting()["office/a"] },
    ]
    opened.stage(1, add => add(made.header() + body))
    opened.sync_staged(parcels)
    saved.open_batch(period_at(Clock.now()), parcels)
    expect opened.deliver(edit saved) fails depot.Locked { .. }
    file_details.chmod("depot/outbox", 0o700)
    io.sync_tree("depot")
  })
}

test "whatever fails as a stalled batch is resumed, it isn't released twice" with scenarios {
  set_time_limit(120s)
  at_station(prompt, () => {
    stall_a_batch("x".repeat(600))
    var link = Link {}
    simulate(() => { _ = try_once() })
    link.send()
    look_once()
    link.send()
    link.catch_up(["a"])
  })
}

test "a stalled batch only goes as it is under the terms that paid for it" with scenarios {
  at_station(prompt, () => {
    stall_a_batch("x".repeat(600))
    (changed, sent): (Settings, List<Int>) = each(
      (Settings { ..prompt, rules: [FileRule { files: "*.jpg", longest_delay: "8d" }] }, [707]),
      (Settings { ..prompt, day_allowance: 700 }, []),
      (Settings { ..prompt, ignore: ["a"] }, []),
    )

    configure(changed)
    look_once()
    expect costs() == sent and ledger_text().contains(": 707 B of")
  })
}

// At 17:00, saves a payroll that's due at 09:00 and a map that has a week. Then runs at 23:00.
fn start_night_with_payroll(size: Size) {
  wait_until(march(1, "16:00"))
  look_once()
  wait_until(march(1, "17:00"))
  write_sized("pay.xlsx", size)
  write_sized("map.pdf", 5000)
  wait_until(march(1, "23:00"))
  look_once()
}

test "the night goes to a payroll that's due next morning, and not a smaller map" with scenarios {
  at_station(prompt, () => {
    start_night_with_payroll(6000)
    expect costs() == [6115] and ledger_says("map.pdf", "not enough is left")
    wait_until(march(2, "23:00"))
    look_once()
    expect costs() == [5114]
  })
}

test "while a payroll only waits for the night's last half hour, the map waits too" with scenarios {
  at_station(prompt, () => {
    start_night_with_payroll(9200)
    expect costs().is_empty() and ledger_says("pay.xlsx", "is kept for")
    expect ledger_says("map.pdf", "due before the next night has to go first")
    wait_until(march(2, "05:30"))
    look_once()
    expect costs() == [9315] and ledger_says("map.pdf", "not enough is left")
  })
}

test "a payroll that's too large for the night doesn't hold up the map" with scenarios {
  at_station(prompt, () => {
    start_night_with_payroll(12_000)
    expect costs() == [5114]
  })
}

test "a payroll that's still being edited doesn't hold up the map" with scenarios {
  at_station(prompt, () => {
    write_sized("map.pdf", 5000)
    look_once()
    wait_until(march(1, "23:00"))
    write_sized("pay.xlsx", each(6000, 9200))
    look_once()
    expect costs() == [5114] and ledger_says("pay.xlsx", "likely to change again")
  })
}

test "smallest_piece is from 1 byte to half the night's allowance" with scenarios {
  at_station(mixed, () => {
    (size, exit_code) = each(("0", 2), ("1", 0), (`"5kB"`, 0), ("5001", 2), (`"lots"`, 2))
    write_file("worth.json", mixed.text_with([("smallest_piece", size)]))
    result = try_once()
    expect result.exit_code == exit_code
    expect result.stderr.contains("smallest_piece") == (exit_code == 2)
  })
}

// No run of these bytes is like another, so a piece that's out of place can't go unnoticed.
fn footage(size: Size, seed: Int = 0) -> List<u8> {
  var rng = random.new(seed)
  List.filled_by(size, _ => u8(rng.below(256)))
}

fn write_footage(name: Str, size: Size, seed: Int = 0) {
  write_file("office/{name}", footage(size, seed))
}

// Has a first run at 16:00, and starts the scene at 17:00.
fn at_five_pm(settings: Settings, scene: fn(edit Link)) {
  at_station(settings, () => {
    wait_until(march(1, "16:00"))
    look_once()
    wait_until(march(1, "17:00"))
    var link = Link {}
    scene(edit link)
  })
}

// Runs at this time in March, and sends what's released. Returns each parcel's file, any `from` and
// `at`, and its cost.
fn Link.run_at(edit self, day: Int, clock_time: Str, exit_code: Int = 0) -> List<Text> {
  wait_until(march(day, clock_time))
  expect try_once().exit_code == exit_code
  @take_parcels().map(sent => {
    header = json.parse(sent.cut('\n').0)
    var summary = header.at("file").text().replace("office/", "")
    for field in ["from", "at"] {
      if header.at(field).opt_int() is some(offset) { summary.add(" {field} {offset}") }
    }

    "{summary} for {sent.size}"
  })
}

fn Link.has(self, name: Str, contents: [u8]) -> Bool {
  @far_end.files.get("office/{name}") == contents
}

// Returns the files in the depot, other than its state and its ledger.
fn depot_extras() -> List<Text> {
  paths = scenarios.main_host().edit_disk(disk => disk.files.keys())
  paths.filter(
    path => path.starts_with("depot/") and path is not "depot/state" | "depot/ledger.txt"
  )
}

fn is_all_done() -> Bool {
  ledger_text().contains("Nothing is waiting") and depot_extras().is_empty()
}

test "a film goes in five pieces, over three nights" with scenarios {
  at_five_pm(splitting(film_delay: "7d"), link => {
    write_footage("film.mp4", 25_000)
    expect link.run_at(1, "18:00").is_empty()
    expect ledger_says("film.mp4", "  going in pieces, 0 B of 25.0 kB released")
    expect ledger_says("film.mp4", " 25.1 kB  normal") and depot_extras().is_empty()
    expect link.run_at(1, "23:00") == ["film.mp4 at 0 for 9000"]
    expect ledger_says("film.mp4", "  going in pieces, 8.9 kB of 25.0 kB released")
    expect ledger_says("film.mp4", " 16.2 kB  normal")
    expect link.run_at(2, "05:30") == ["film.mp4 at 8877 for 1000"]
    expect link.run_at(2, "12:00").is_empty()
    expect link.run_at(2, "23:00") == ["film.mp4 at 9751 for 9000"]
    expect link.run_at(3, "05:30") == ["film.mp4 at 18625 for 1000"]
    expect link.far_end.files.is_empty()
    expect link.run_at(3, "23:00") == ["film.mp4 at 19498 for 5629"]
    expect link.has("film.mp4", footage(25_000)) and is_all_done()
  })
}

test "pieces come from one copy, and a later edit goes after the last" with scenarios {
  at_five_pm(splitting(film_delay: "7d"), link => {
    write_footage("film.mp4", 12_000)
    expect link.run_at(1, "23:00") == ["film.mp4 at 0 for 9000"]
    wait_until(march(2, "00:00"))
    (edited, next) = each(
      (footage(12_300), "film.mp4 from 12000 for 510"),
      (footage(5000, seed: 1), "film.mp4 for 5115"),
    )

    write_file("office/film.mp4", edited)
    expect link.run_at(2, "05:30") == ["film.mp4 at 8877 for 1000"]
    expect ledger_text().count("film.mp4") == 1 and ledger_says("film.mp4", "Mon 08 Mar 17:00")
    expect link.run_at(2, "23:00") == ["film.mp4 at 9751 for 2375", next]
    expect link.has("film.mp4", edited) and is_all_done()
  })
}

test "a piece goes after a payroll, and before a map only if the film can't wait" with scenarios {
  (film_delay, sent): (Str, List<Text>) = each(
    ("7d", ["pay.xlsx for 3115", "map.pdf for 2114", "film.mp4 at 0 for 3771"]),
    ("1h", ["pay.xlsx for 3115", "film.mp4 at 0 for 5885"]),
  )

  at_five_pm(splitting(film_delay), link => {
    write_footage("film.mp4", 25_000)
    write_footage("pay.xlsx", 3000)
    write_footage("map.pdf", 2000)
    expect link.run_at(1, "23:00") == sent
    expect ledger_says("map.pdf", "not enough is left") == (film_delay == "1h")
  })
}

test "no piece is cut while a payroll waits for the last tenth, or if it would be too small"
    with scenarios {
  (payroll_size, sent): (Size, List<Text>) =
    each((9200, ["pay.xlsx for 9315", "film.mp4 at 0 for 685"]), (9300, ["pay.xlsx for 9415"]))
  at_five_pm(splitting(film_delay: "1h"), link => {
    write_footage("film.mp4", 25_000)
    write_footage("pay.xlsx", payroll_size)
    expect link.run_at(1, "23:00").is_empty()
    expect link.run_at(2, "05:30") == sent
  })
}

test "the last of an overdue film goes by day" with scenarios {
  at_five_pm(splitting(film_delay: "1h"), link => {
    write_footage("film.mp4", 10_300)
    expect link.run_at(1, "18:00").is_empty()
    expect link.run_at(1, "23:00") == ["film.mp4 at 0 for 9000"]
    expect link.run_at(2, "05:30") == ["film.mp4 at 8877 for 1000"]
    expect link.run_at(2, "06:00") == ["film.mp4 at 9751 for 675"]
    expect link.has("film.mp4", footage(10_300)) and is_all_done()
  })
}

test "a file that can wait is only split with the setting, if it costs more than both allowances"
    with scenarios {
  usual = splitting(film_delay: "7d")
  (settings, size, reason): (Settings, Size, Str) = each(
    (
      Settings { ..usual, smallest_piece: none },
      25_000,
      "larger than any period's allowance, so it can't be sent",
    ),
    (usual, 9885, "is kept for files that fall due"),
    (Settings { ..usual, day_allowance: 26_000 }, 25_000, "not enough is left"),
  )

  at_five_pm(settings, link => {
    write_footage("film.mp4", size)
    expect link.run_at(1, "23:00").is_empty() and ledger_says("film.mp4", reason)
  })
}

test "a log that's cut short gives up its pieces, and goes as an ending of what did arrive"
    with scenarios {
  at_five_pm(splitting(film_delay: "7d"), link => {
    write_footage("bore.csv", 300)
    expect link.run_at(1, "17:00") == ["bore.csv for 414"]
    wait_until(march(1, "18:00"))
    write_footage("bore.csv", 25_000)
    expect link.run_at(1, "18:01").is_empty() and ledger_says("bore.csv", "0 B of 24.7 kB")
    expect link.run_at(1, "23:00") == ["bore.csv from 300 at 300 for 9000"]
    expect ledger_says("bore.csv", "8.8 kB of 24.7 kB") and link.has("bore.csv", footage(300))
    wait_until(march(2, "00:00"))
    write_footage("bore.csv", 400)
    expect link.run_at(2, "05:30") + link.run_at(2, "05:31") == ["bore.csv from 300 for 306"]
    expect link.has("bore.csv", footage(400)) and is_all_done()
  })
}

test "a more important file takes over the pieces, until it's deleted" with scenarios {
  at_five_pm(splitting(film_delay: "7d"), link => {
    write_footage("film.mp4", 25_000)
    expect link.run_at(1, "23:00") == ["film.mp4 at 0 for 9000"]
    film_copy = depot_extras()
    wait_until(march(2, "00:00"))
    write_footage("herd.db", 15_000, seed: 1)
    expect link.run_at(2, "05:30") == ["herd.db at 0 for 1000"]
    expect link.far_end.aside["office/herd.db"].size == 878
    scenarios.remove_file("office/herd.db")
    expect link.run_at(2, "23:00") == ["film.mp4 at 8877 for 9000"]
    expect not ledger_says("herd.db", "") and depot_extras() == film_copy
  })
}

// Sends the first 8,877 bytes of a film that has a week, and carries on at midnight.
fn with_film_started(size: Size, scene: fn(edit Link)) {
  at_five_pm(splitting(film_delay: "7d"), link => {
    write_footage("film.mp4", size)
    expect link.run_at(1, "23:00") == ["film.mp4 at 0 for 9000"]
    wait_until(march(2, "00:00"))
    scene(edit link)
  })
}

test "no more goes of a file that's deleted or ignored, not even its last piece" with scenarios {
  with_film_started(each(9900, 25_000), link => {
    if each(true, false) {
      scenarios.remove_file("office/film.mp4")
    } else {
      reconfigure(settings => settings.ignore = ["*.mp4"])
    }

    expect link.run_at(2, "23:00").is_empty() and is_all_done()
  })
}

test "a file that's back before its next piece carries on" with scenarios {
  with_film_started(12_000, link => {
    scenarios.remove_file("office/film.mp4")
    expect link.run_at(2, "12:00").is_empty() and ledger_says("film.mp4", "going in pieces")
    write_footage("film.mp4", 12_000)
    expect link.run_at(2, "23:00") == ["film.mp4 at 8877 for 3249"]
    expect link.run_at(4, "23:00").is_empty() and is_all_done()
  })
}

test "a file is only given up once it has settled at fewer bytes than remain" with scenarios {
  with_film_started(25_000, link => {
    // Its edits are seven hours apart, so it takes until 10:30 to settle.
    (size, run_time, sent): (Size, Str, Str) = each(
      (16_122, "23:00", "film.mp4 at 0 for 9000"),
      (16_123, "23:00", "film.mp4 at 8877 for 9000"),
      (16_122, "05:30", "film.mp4 at 8877 for 1000"),
    )

    write_footage("film.mp4", size, seed: 1)
    expect link.run_at(2, run_time) == [sent] and ledger_says("film.mp4", "Mon 08 Mar 17:00")
    expect depot_extras().size == 1
  })
}

test "removing the setting abandons the pieces, and the file keeps its deadline" with scenarios {
  with_film_started(12_000, link => {
    reconfigure(settings => settings.smallest_piece = none)
    expect link.run_at(2, "12:00").is_empty() and depot_extras().is_empty()
    expect ledger_says("film.mp4", "Mon 08 Mar 17:00  larger than any")
    reconfigure(settings => settings.smallest_piece = 500)
    expect link.run_at(2, "23:00") == ["film.mp4 at 0 for 9000"]
  })
}

test "a file starts again if its copy is lost or damaged" with scenarios {
  with_film_started(each(12_000, 25_000), link => {
    [path] = depot_extras() else panic("there's one copy")
    if each(true, false) {
      scenarios.remove_file(path)
    } else {
      scenarios.main_host().edit_disk(disk => disk.files[path][each(0, 11_999)] ^= 1)
    }

    expect link.run_at(2, "23:00") == ["film.mp4 at 0 for 9000"]
    expect ledger_says("film.mp4", "Mon 08 Mar 17:00  going in pieces, 8.9 kB of")
  })
}

test "a change that waited behind the last piece goes before another file's piece, or a map"
    with scenarios {
  at_five_pm(splitting(film_delay: "1h"), link => {
    write_footage("film.mp4", 12_000)
    expect link.run_at(1, "23:00") == ["film.mp4 at 0 for 9000"]
    write_footage("film.mp4", 5000, seed: 1)
    (name, size, next): (Str, Size, List<Text>) =
      each(("herd.db", 15_000, ["herd.db at 0 for 636"]), ("map.pdf", 4000, []))
    write_footage(name, size)
    expect link.run_at(2, "23:00") == ["film.mp4 at 8877 for 3249", "film.mp4 for 5115"] + next
  })
}

test "a running watcher sends each piece on time, and holds a film that's still changing"
    with scenarios {
  set_time_limit(120s)
  at_five_pm(splitting(film_delay: "7d"), link => {
    wait_until(march(1, "22:58"))
    write_footage("film.mp4", 10_300)
    while_watching(() => {
      for (day, clock_time, sent) in [
        (1, "23:02", 0),
        (1, "23:03", 9000),
        (2, "05:29", 0),
        (2, "05:30", 1000),
      ] {
        wait_until(march(day, clock_time) + 5s)
        expect link.take_parcels().sum(each => each.size) == sent
      }
    })
  })
}

table Obstacle | exit_code: Int | reason: Str {
  small_disk   | 1              | "no room for a copy"
  size_limit   | 1              | "no room for a copy"
  unreadable   | 0              | "it can't be read"
}

test "a film that can't be copied holds up neither a map nor another's piece" (obstacle: Obstacle)
    with scenarios {
  at_five_pm(splitting(film_delay: "1h"), link => {
    write_footage("film.mp4", 200_000)
    write_footage("herd.db", 15_000)
    write_footage("map.pdf", 2000)
    host = scenarios.main_host()
    match obstacle {
      :small_disk => host.edit_disk(disk => disk.free_bytes = 275_000)
      :size_limit => host.edit_disk(disk => disk.max_file_size = 100_000)
      :unreadable => host.run_function(() => file_details.chmod("office/film.mp4", 0))
    }

    expect link.run_at(1, "23:00", obstacle.exit_code)
      == ["map.pdf for 2114", "herd.db at 0 for 6886"]
    expect ledger_says("film.mp4", obstacle.reason) and depot_extras().size == 1
  })
}

test "a copy that can't be read is kept for later, and holds nothing up" with scenarios {
  with_film_started(each(12_000, 25_000), link => {
    [path] = depot_extras() else panic("there's one copy")
    write_footage("map.pdf", 7000)
    scenarios.main_host().edit_disk(disk => disk.denied = [path])
    expect link.run_at(2, "23:00", exit_code: 1) == ["map.pdf for 7114"]
    expect ledger_says("film.mp4", "its copy in the depot") and has_problem("copy")
    scenarios.main_host().edit_disk(disk => disk.denied = [])
    expect link.run_at(3, "23:00")[0].starts_with("film.mp4 at 8877")
  })
}

test "pieces carry on while the original's folder is away" with scenarios {
  with_film_started(12_000, link => {
    scenarios.main_host().run_function(() => io.rename("office", "away"))
    expect link.run_at(2, "23:00", exit_code: 1) == ["film.mp4 at 8877 for 3249"]
  })
}

test "nothing is copied or charged for a piece while the outbox is locked" with scenarios {
  at_five_pm(splitting(film_delay: "7d"), link => {
    write_footage("film.mp4", 25_000)
    set_outbox_mode(0o500)
    expect link.run_at(1, "23:00", exit_code: 1).is_empty() and depot_extras().is_empty()
    expect has_problem("outbox") and ledger_text().contains(": 0 B of 10.0 kB")
    set_outbox_mode(0o700)
    expect link.run_at(1, "23:05") == ["film.mp4 at 0 for 9000"]
  })
}

// Runs each night until nothing is waiting, and checks that the far end then has the film as it is.
// Meanwhile it may only have one of these `versions`.
fn Link.finish_film(edit self, versions: [List<u8>]) {
  for _ in 0..6 {
    @use_a_night()
    if @far_end.files.get("office/film.mp4") is some(had) { expect versions.has(had) }
    if is_all_done() { break }
  }

  expect is_all_done()
  if scenarios.read_file_bytes("office/film.mp4") is some(film) { expect @has("film.mp4", film) }
}

// The far end has the film's first 300 bytes. Its ending is in three pieces, and this many have
// gone.
fn with_ending_split(pieces_gone: Int, scene: fn(edit Link)) {
  at_five_pm(splitting(film_delay: "0s"), link => {
    write_footage("film.mp4", 300)
    expect link.run_at(1, "17:00").size == 1
    write_footage("film.mp4", 12_000)
    scenarios.main_host().run_function(() => {
      io.sync_tree("office")
      io.sync("worth.json")
    })

    runs = [(1, "23:00"), (2, "05:30"), (2, "23:00")]
    for (day, clock_time) in runs[..pieces_gone] { expect link.run_at(day, clock_time).size == 1 }
    (day, clock_time) = runs[pieces_gone]
    wait_until(march(day, clock_time))
    scene(edit link)
  })
}

test "whatever fails as a piece goes, none is skipped and no later ending relies on it"
    with scenarios {
  set_time_limit(120s)
  with_ending_split(each(0, 1, 2), link => {
    simulate(() => { _ = try_once() })
    link.send()

    // The film either grows, or is cut back to what the far end had and abandoned.
    latest = footage(each(12_100, 300))
    write_file("office/film.mp4", latest)
    look_once()
    link.send()
    link.finish_film([footage(300), footage(12_000), latest])
  })
}

test "a film that's saved at any point of its first piece isn't torn, or forgotten" with scenarios {
  set_time_limit(120s)
  with_ending_split(0, link => {
    latest = footage(each(12_100, 400), seed: each(0, 1))
    _ = pause_at_each(250, try_once, () => write_file("office/film.mp4", latest))
    link.send()
    link.finish_film([footage(300), footage(12_000), latest])
  })
}

type Hundreds = Int where 0 <= it <= 250

table Patience | hours: Int {
  hour         | 1
  small_hours  | 10
  morning      | 16
  next_night   | 33
  week         | 168
}

data Drawn { hundreds: Hundreds, importance: Importance, patience: Patience }

// A file in a slow model of the order, which is written from README.md and not from the plan.
data Modeled { name: Text, size: Int, importance: Importance, deadline: Moment, at: Int? = none }

fn Modeled.is_split(self) -> Bool { @at is not none or 104 + "{@size}".size + @size > 10_000 }

fn Modeled.may_be_cut(self, now: Moment) -> Bool {
  @is_split() or (@deadline + 24h <= now and @cost() > 1000)
}

fn Modeled.header_size(self) -> Int {
  104 + "{@size}".size + if @is_split() { `,"at":`.size + "{@at else 0}".size } else { 0 }
}

fn Modeled.cost(self) -> Int { @header_size() + @size - (@at else 0) }

fn Modeled.summary(self, cost: Int) -> Text {
  if @is_split() { "{@name} at {@at else 0} for {cost}" } else { "{@name} for {cost}" }
}

// Returns what a run releases, and takes that from the `waiting` files and from what's `left`.
fn model_run(edit waiting: List<Modeled>, edit left: Int, now: Moment) -> List<Text> {
  period = period_at(now)
  reserve = if period.end - now > 30m { 1000 } else { 0 }
  next_night = period_at(period.end).end
  var sent = List<Text>(), is_held = false
  for is_urgent in [true, false] {
    place = waiting.filter(file => (not period.is_night or file.deadline < next_night) == is_urgent)
    queue = place.sorted_by(file => if file.deadline <= now {
      (0, -file.importance.weight, file.deadline)
    } else {
      weighted = file.cost() * 100 / file.importance.weight
      (if file.deadline < period.end { 1 } else { 2 }, weighted, file.deadline)
    })

    for file in queue {
      spare = left - file.cost()
      is_due = file.deadline < period.end
      may_go = if period.is_night {
        spare >= reserve and not is_held
      } else {
        spare >= 500 and file.cost() <= 10 * file.importance.daytime_percent
      }

      if spare >= 0 and (is_due or may_go) {
        sent.push(file.summary(file.cost()))
        left = spare
        waiting.retain(other => other.name != file.name)
      } else if spare >= 0 and is_urgent {
        is_held = true
      }
    }

    if not period.is_night or is_held { continue }
    if not is_urgent and waiting.any(file => file.cost() <= left) { continue }
    for file in place.sorted_by(each => (-each.importance.weight, each.at is none, each.deadline)) {
      piece = Modeled { ..file, at: file.at else 0 }
      size = left - reserve - piece.header_size()
      edit cut = waiting.first_where(other => other.name == file.name) else continue
      if not file.may_be_cut(now) or size < 500 { continue }
      sent.push(piece.summary(left - reserve))
      cut.at = (file.at else 0) + size
      left = reserve
    }
  }

  sent
}

test "over three nights, parcels and pieces go just as a slow model says" (drawn: [Drawn; 5])
    with scenarios {
  set_time_limit(120s)
  at_five_pm(splitting(film_delay: "7d"), link => {
    var waiting = List<Modeled>(), left = 0
    for at, name in ["a", "b", "c", "d", "e"] {
      Drawn { hundreds, importance, patience } = drawn[at]
      rule = FileRule { files: name, importance, longest_delay: "{patience.hours}h" }
      reconfigure(settings => settings.rules.push(rule))
      deadline = march(1, "17:00") + 1h * patience.hours
      waiting.push(Modeled { name, size: hundreds * 100, importance, deadline })
    }

    for file in waiting { write_sized(file.name, Size(file.size)) }
    for day in 1..=3 {
      for (date, clock_time, fresh) in [
        (day, "23:00", 10_000),
        (day + 1, "05:30", 0),
        (day + 1, "06:00", 1000),
      ] {
        if fresh > 0 { left = fresh }
        expected = model_run(edit waiting, edit left, march(date, clock_time))
        expect link.run_at(date, clock_time) == expected
        for file in waiting { expect ledger_says(file.name, "") }
      }
    }
  })
}

type Operation = Int where 1 <= it <= 250

// Returns what the sender took just before the cut, which may undo those moves.
fn collect_and_cut_power() -> List<List<u8>> {
  parcels = collect()
  scenarios.power_loss()
  parcels
}

test "a piece that was sent just before a power cut is repeated, or else isn't relied on"
    with scenarios {
  set_time_limit(120s)
  with_ending_split(each(0, 1, 2), link => {
    link.receive(pause_at_each(250, try_once, collect_and_cut_power).1 else [])
    link.send()
    latest = footage(each(12_100, 300))
    write_file("office/film.mp4", latest)
    look_once()
    link.send()
    link.finish_film([footage(300), footage(12_000), latest])
  })
}

type FilmStep =
  | resize(Hundreds)
  | replace(Hundreds)
  | delete
  | switch_splitting
  | run
  | run_until_power_cut(Operation)

type FilmSteps = List<FilmStep> where it.size <= 12

test "through any edits, power cuts and changes of setting, the far end only has true versions" (
  steps: FilmSteps,
) with scenarios {
  set_time_limit(120s)
  with_ending_split(0, link => {
    var versions: List<List<u8>> = [footage(300), footage(12_000)], seed = 0, splits = true
    for step in steps {
      match step {
        :resize(hundreds) | :replace(hundreds) => {
          if step is :replace(_) { seed += 1 }
          versions.push(footage(hundreds * 100, seed))
          write_footage("film.mp4", hundreds * 100, seed)
        }
        :delete => scenarios.remove_file("office/film.mp4")
        :switch_splitting => {
          splits = not splits
          reconfigure(settings => settings.smallest_piece = if splits { 500 } else { none })
        }
        :run => look_once()
        :run_until_power_cut(operation) =>
          link.receive(pause_at(operation, try_once, collect_and_cut_power).1 else [])
      }

      link.send()
      expect versions.has(link.far_end.files["office/film.mp4"])
      scenarios.main_host().run_function(() => io.sync_tree("."))
      wait(if step is :run | :run_until_power_cut(_) { 24h } else { 1s })
    }

    reconfigure(settings => settings.smallest_piece = 500)
    link.finish_film(versions)
  })
}

const pruning = Settings { longest_delay: "0s", newest_only: true }

// Saves wholly new bytes at this time in March, runs once, and returns what that logs.
fn save_at(day: Int, clock_time: Str, name: Str, size: Size = 100) -> Text {
  wait_until(march(day, clock_time))
  write_footage(name, size, seed: march(day, clock_time).seconds())
  result = try_once()
  expect result.exit_code == 0
  result.stderr
}

// Returns the numbers of the parcels in the outbox, and leaves them there.
fn queued() -> List<Int> {
  paths = scenarios.main_host().edit_disk(disk => disk.files.keys())
  paths
    .filter_map(path => path.strip_prefix("depot/outbox/")?.trim_suffix(".parcel").to_int())
    .sorted()
}

test "newest_only is either true or false" with scenarios {
  at_station(pruning, () => {
    spelled = each(`"yes"`, `"true"`, "1", "null", "[]")
    write_file("worth.json", pruning.text_with([("newest_only", spelled)]))
    result = try_once()
    expect result.exit_code == 2 and result.stderr.contains("newest_only")
  })
}

test "after six nights, the outbox has one herd database with the setting, and six without"
    with scenarios {
  newest_only: Bool? = each(true, false, none)
  at_station(Settings { ..pruning, newest_only }, () => {
    for day in 1..=6 { _ = save_at(day, "23:00", "herd.db", 1500) }
    expect queued() == if newest_only == true { [6] } else { [1, 2, 3, 4, 5, 6] }
    var link = Link {}
    expect link.take_parcels().all(sent => sent.size == 1614)
    expect link.has("herd.db", footage(1500, seed: march(6, "23:00").seconds()))
  })
}

test "a removal is logged, isn't refunded, and leaves another file's parcel" with scenarios {
  at_station(pruning, () => {
    _ = save_at(1, "09:00", "herd.db")
    _ = save_at(1, "10:00", "map.pdf")
    expect save_at(1, "11:00", "herd.db").lines() == [
      "released all of office/herd.db as 0000000003.parcel, 213 bytes",
      "removed 0000000001.parcel, an older parcel of office/herd.db",
    ]

    expect queued() == [2, 3] and ledger_text().contains("639 B of 1.0 kB released")
  })
}

test "a parcel stays while its file's next one waits for room" with scenarios {
  at_station(pruning, () => {
    expect save_at(1, "09:00", "herd.db", 500).contains("613 bytes")
    _ = save_at(1, "10:00", "herd.db", 500)
    expect queued() == [1] and ledger_says("herd.db", "not enough is left")
    wait_until(march(1, "23:00"))
    look_once()
    expect queued() == [2]
  })
}

test "nothing is said of a parcel that the sender has taken" with scenarios {
  at_station(pruning, () => {
    _ = save_at(1, "09:00", "herd.db")
    expect costs() == [213]
    expect not save_at(1, "10:00", "herd.db").contains("removed") and queued() == [2]
  })
}

test "parcels from before the setting was on are removed, but only by their own file's release"
    with scenarios {
  at_station(Settings { ..pruning, newest_only: false }, () => {
    for hour, name in ["herd.db", "map.pdf", "herd.db", "map.pdf"] {
      _ = save_at(2, "0{hour}:00", name)
    }

    configure(pruning)
    wait_until(march(2, "04:00"))
    look_once()
    expect queued() == [1, 2, 3, 4]
    _ = save_at(2, "05:00", "herd.db")
    expect queued() == [2, 4, 5]
  })
}

test "a parcel stays when its file is deleted or ignored, until that's released again"
    with scenarios {
  at_station(pruning, () => {
    _ = save_at(1, "09:00", "herd.db")
    if each(true, false) {
      scenarios.remove_file("office/herd.db")
    } else {
      configure(Settings { ..pruning, ignore: ["herd.db"] })
    }

    wait_until(march(1, "10:00"))
    look_once()
    expect queued() == [1]
    configure(pruning)
    _ = save_at(1, "11:00", "herd.db")
    expect queued() == [2]
  })
}

test "a running watcher keeps what an ending follows, until the file goes whole" with scenarios {
  at_station(pruning, () => while_watching(() => {
    saves: List<(Str, List<Int>)> = [
      ("one", [1]),
      ("one two", [1, 2]),
      ("one two three", [1, 2, 3]),
      ("four", [4]),
    ]
    for (contents, kept) in saves {
      save("log", contents)
      wait(5s)
      expect queued() == kept and not has_problem("")
    }
  }))
}

fn far_end_after(parcels: [List<u8>]) -> FarEnd {
  var far_end = FarEnd {}
  for sent in parcels { _ = far_end.receive(sent) }
  far_end
}

test "a film's pieces all stay, and only the last removes the version before" with scenarios {
  at_station(Settings { ..pruning, smallest_piece: 500 }, () => {
    write_footage("film.mp4", 300)
    look_once()
    _ = save_at(1, "23:00", "film.mp4", 12_000)
    expect queued() == [1, 2]

    // If it's cut back, the pieces are abandoned, and it goes as an ending of the first version.
    is_cut_back = each(false, true)
    if is_cut_back { write_footage("film.mp4", 400) }
    wait(24h)
    look_once()
    expect queued() == if is_cut_back { [1, 3] } else { [2, 3] }
    expect far_end_after(collect()).files["office/film.mp4"]
      == scenarios.read_file_bytes("office/film.mp4")
  })
}

fn parcel_path(number: Int) -> Text { "depot/outbox/{depot.parcel_name(number)}" }

// Returns the parcels in the outbox, and leaves them there.
fn queued_parcels() -> List<List<u8>> {
  queued().map(number => scenarios.read_file_bytes(parcel_path(number)) else panic("it's listed"))
}

// Plays a sender that only gets through this many parcels.
fn collect_first(count: Size) -> List<List<u8>> {
  parcels = queued_parcels()
  for number in queued().first_items(count) { scenarios.remove_file(parcel_path(number)) }
  copy parcels.first_items(count)
}

// The outbox has a log, two endings of it and a map. The log has since been written afresh.
fn with_stale_log(scene: fn()) {
  at_station(pruning, () => {
    for (name, contents) in [("log", "a"), ("log", "ab"), ("log", "abc"), ("map", "roads")] {
      write_file("office/{name}", contents)
      look_once()
    }

    write_file("office/log", "new")
    scenarios.main_host().run_function(() => io.sync_tree("."))
    scene()
  })
}

// Checks that the outbox gives the far end the map and a log that's no older than it had, and that
// the log's next release clears up.
fn check_stale_log_recovers() {
  files = far_end_after(queued_parcels()).files
  expect files["office/map"] == "roads" and files["office/log"].utf8_lossy() is "abc" | "new"
  write_file("office/log", "latest")
  look_once()
  expect bodies() == ["roads", "latest"]
}

test "whatever fails as stale parcels are removed, what's left can be sent" with scenarios {
  set_time_limit(120s)
  with_stale_log(() => {
    simulate(() => { _ = try_once() })
    check_stale_log_recovers()
  })
}

test "a power cut at any point loses no version, and leaves no ending without its start"
    with scenarios {
  set_time_limit(120s)
  with_stale_log(() => {
    (_, cut) = pause_at_each(250, try_once, () => scenarios.power_loss())
    if cut is none { expect queued() == [4, 5] }
    check_stale_log_recovers()
  })
}

test "the sender may take parcels at any point, and only the others are logged as removed"
    with scenarios {
  set_time_limit(120s)
  with_stale_log(() => {
    count = each(1, 5)
    (result, taken) = pause_at_each(250, try_once, () => (queued(), collect_first(count)))
    (listed, parcels) = taken else ([], [])
    for number in 1..=5 {
      is_removed = number <= 3 and not listed.first_items(count).has(number)
      expect result.stderr.contains("removed {depot.parcel_name(number)}") == is_removed
    }

    expect result.exit_code == 0 and queued().all(number => number > 3)
    expect far_end_after(parcels + collect()).files["office/log"] == "new"
  })
}

test "a watcher that's stopped during a release still removes what that made stale" with scenarios {
  set_time_limit(120s)
  with_stale_log(() => {
    process = start_command(watch)
    _ = pause_at_each(250, () => wait(5s), () => process.signal(:term))
    expect queued() == [1, 2, 3, 4] or queued() == [4, 5]
  })
}

// The film is saved at this size, and there's a run that night. Then the sender takes some parcels.
data PoorNight { hundreds: Hundreds, is_rewritten: Bool, power_cut: Operation?, sent: Few }

type Few = Int where 0 <= it <= 2
type PoorNights = List<PoorNight> where it.size <= 10

test "over a poor link, through edits and power cuts, the far end can use all that it gets" (
  nights: PoorNights,
) with scenarios {
  set_time_limit(120s)
  with_ending_split(0, link => {
    reconfigure(settings => settings.newest_only = true)
    var versions: List<List<u8>> = [footage(300)], seed = 0
    for night in nights {
      if night.is_rewritten { seed += 1 }
      versions.push(footage(night.hundreds * 100, seed))
      write_footage("film.mp4", night.hundreds * 100, seed)
      scenarios.main_host().run_function(() => io.sync_tree("."))
      if night.power_cut is some(operation) {
        _ = pause_at(operation, try_once, () => scenarios.power_loss())
      } else {
        look_once()
      }

      for sent in collect_first(night.sent) { _ = link.far_end.receive(sent) }
      expect versions.has(link.far_end.files["office/film.mp4"])
      wait(24h)
    }

    for sent in collect() { _ = link.far_end.receive(sent) }
    link.finish_film(versions + [footage(12_000)])
  })
}

test "an hourly backup goes each night, whether it's saved in place or deleted and made again"
    with scenarios {
  set_time_limit(120s)
  at_station(Settings { day_allowance: 20_000_000, night_allowance: 200_000_000 }, () => {
    is_deleted = each(true, false)
    var sent = List<(Moment, Int)>()
    for hour in 0..120 {
      for minute in [0, 1, 10, 40] {
        now = march(1, "09:00") + 1h * hour + 1m * minute
        wait_until(now)
        if minute == 0 and is_deleted { scenarios.remove_file("office/backup.zip") }
        if minute == 1 {
          write_file("office/backup.zip", List.filled(500_000, u8(hour)))
        }

        look_once()
        for cost in costs() { sent.push((now, cost)) }
      }
    }

    expect sent == [2, 3, 4, 5, 6].map(day => (march(day, "05:40"), 500_119))
  })
}

test "a deleted file keeps its deadline if it's found again within a day, and not if it's later"
    with scenarios {
  at_station(Settings { longest_delay: "2h" }, () => {
    var link = Link {}
    write_footage("a", 2000)
    expect link.run_at(1, "09:00").is_empty() and ledger_says("a", "Mon 01 Mar 11:00")
    scenarios.remove_file("office/a")
    expect link.run_at(1, "10:00").is_empty() and is_all_done()

    (day, clock_time) = each((1, "12:00"), (2, "10:06"))
    wait_until(march(day, clock_time))
    write_footage("a", 100, seed: 1)
    look_once()
    if day == 1 {
      expect costs() == [207]
    } else {
      expect costs().is_empty() and ledger_says("a", "Tue 02 Mar 12:06")
    }
  })
}

test "a film that's abandoned while it's gone starts again with its old deadline" with scenarios {
  with_film_started(25_000, link => {
    scenarios.remove_file("office/film.mp4")
    expect link.run_at(2, "05:30").is_empty() and is_all_done()
    write_footage("film.mp4", 25_000)
    expect link.run_at(2, "12:00").is_empty()
    expect ledger_says("film.mp4", "Mon 08 Mar 17:00")
  })
}

test "a file that the config leaves out for a while is a new change when it's brought back"
    with scenarios {
  at_station(prompt, () => {
    var link = Link {}
    write_sized("map.pdf", 100)
    look_once()
    configure(
      each(
        Settings { ..prompt, ignore: ["*.pdf"] },
        Settings { ..prompt, folders: Map.of_pairs([("shed", "office")]) },
      )
    )

    expect link.run_at(1, "10:00").is_empty()
    configure(prompt)
    expect link.run_at(1, "11:00").is_empty() and ledger_says("map.pdf", "Mon 08 Mar 11:00")
  })
}

// Returns the settings with these folders, by name and path, ahead of the office.
fn with_folders(settings: Settings, folders: List<(Text, Text)>) -> Settings {
  Settings { ..settings, folders: Map.of_pairs(folders + [("office", "office")]) }
}

fn make_folders(path: Path) {
  scenarios.main_host().run_function(() => io.make_folders(path))
}

fn remove_tree(path: Path) {
  scenarios.main_host().run_function(() => io.remove_tree(path))
}

test "an unplugged disk is a problem in the ledger, and an order still goes" with scenarios {
  path = each("media/usb/photos", "/here/media/usb/photos")
  at_station(with_folders(prompt, [("photos", path)]), () => {
    make_folders("media/usb/photos")
    look_once()
    remove_tree(if each(true, false) { "media/usb" } else { "media" })
    write_sized("order.txt", 100)
    expect try_once().exit_code == 1 and costs() == [215] and has_problem("photos")
  })
}

test "a watcher starts without a disk, and sends its files once it's plugged in" with scenarios {
  at_station(with_folders(prompt, [("photos", "media/usb/photos")]), () => {
    while_watching(() => {
      expect has_problem("photos")
      write_file("media/usb/photos/a.png", footage(50))
      wait(10m)
      expect costs().size == 1 and not has_problem("")
    })
  })
}

table Spot | path: Str {
  media    | "media"
  usb      | "media/usb"
  photos   | "media/usb/photos"
  muster   | "media/usb/photos/2027/muster"
  photos2  | "media/usb/photos2"
  yards    | "office/yards/north/tally"
  in_depot | "depot/old/copies"
}

fn is_below(path: Str, folder: Str) -> Bool { "{path}/".starts_with("{folder}/") }

test "however much of the folders' paths is there, the office's files go unless there's an overlap" (
  first: Spot,
  second: Spot,
) with scenarios {
  set_time_limit(120s)
  spelled = each(copy second.path, "./{second.path.replace("/", "//")}/")
  at_station(with_folders(prompt, [("first", first.path), ("second", spelled)]), () => {
    made = each("office", "media", "media/usb", "media/usb/photos")
    write_file("{made}/scratch.tmp", "ignored")
    write_sized("order.txt", 100)

    result = try_once()
    places: List<Str> = [first.path, second.path, "office", "depot"]
    if places.any(path => places.count(folder => is_below(path, folder)) > 1) {
      expect result.exit_code == 2 and result.stderr.contains("overlap") and costs().is_empty()
    } else {
      expect result.exit_code == 1 and costs() == [215]
      expect has_problem("first") == (first.path != made)
      expect has_problem("second") == (second.path != made)
    }
  })
}

test "a missing folder is refused if a link leads it into another" with scenarios {
  at_station(with_folders(prompt, [("photos", "link/usb/photos")]), () => {
    scenarios.main_host().run_function(() => file_details.make_symlink("office", "link"))
    result = try_once()
    expect result.exit_code == 2 and result.stderr.contains("overlap")
  })
}

test "an overlap that only shows once a disk is back is refused then, before anything goes twice"
    with scenarios {
  folders: List<(Text, Text)> = [
    ("photos", "media/usb/photos"),
    ("again", "/here/media/usb/photos"),
  ]
  at_station(with_folders(prompt, folders), () => {
    process = start_command(watch)
    wait(5m)
    write_file("media/usb/photos/a.png", footage(50))
    expect process.wait_for_exit(10m) == 2 and costs().is_empty()
  })
}

test "a folder whose path is blocked, and not missing, still stops the start" with scenarios {
  folders: List<(Text, Text)> = [("photos", "media/usb/photos"), ("tally", "yards/north/tally")]
  at_station(with_folders(prompt, folders), () => {
    if each(true, false) {
      make_folders("yards/north/tally")
      scenarios.main_host().run_function(() => file_details.chmod("yards", 0))
    } else {
      write_file("yards", "not a folder")
    }

    expect try_once().exit_code == 2
  })
}

test "a payroll stops holding up the map once its disk is unplugged" with scenarios {
  set_time_limit(120s)
  at_station(with_folders(prompt, [("books", "media/usb/books")]), () => {
    wait_until(march(1, "22:00"))
    write_file("media/usb/books/pay.xlsx", footage(9200))
    write_sized("map.pdf", 5000)
    while_watching(() => {
      wait_until(march(1, "23:05"))
      expect ledger_says("map.pdf", "has to go first")
      scenarios.main_host().run_function(() => io.rename("media/usb", "away"))
      wait(11m)
      expect costs() == [5114] and has_problem("books")
    })
  })
}

test "at night, an order and the untouched photos go while the others are tagged one by one"
    with scenarios {
  set_time_limit(120s)
  settings = Settings {
    day_allowance: 200_000_000,
    night_allowance: 200_000_000,
    rules: [
      FileRule { files: "*.jpg", importance: :low },  // Or they'd go by day.
      FileRule { files: "order.txt", importance: :high, longest_delay: "0s" },
    ],
  }

  at_station(settings, () => {
    wait_until(march(1, "17:00"))
    var untouched = List.filled_by(200, at => "{at}.jpg"), rng = random.new(1)
    rng.shuffle(edit untouched)
    for name in untouched { write_sized(name, 500) }
    look_once()

    is_watching = each(false, true)
    wait_until(march(1, "22:58"))
    if is_watching { _ = start_command(watch) }
    wait(march(1, "23:00") - station_time() - 500ms)
    save("order.txt", "40 t lick blocks")
    wait(500ms)
    if not is_watching { _ = start_command(once) }
    for _ in 0..100 {
      write_sized(untouched.pop() else panic("there are 200"), 503)
      wait(100ms)
    }

    var far_end = FarEnd {}
    sent = collect().map(each => far_end.receive(each))
    expect sent.first() == "office/order.txt" and untouched.all(name => sent.has("office/{name}"))
    expect ledger_text().starts_with("Overnight")
  })
}

// At 17:00 there's a film of low importance, which is due at 18:00. All else is overdue at once.
fn with_late_film(size: Size, scene: fn(edit Link)) {
  settings = Settings {
    smallest_piece: 500,
    longest_delay: "0s",
    rules: [FileRule { files: "*.mp4", importance: :low, longest_delay: "1h" }],
  }

  at_five_pm(settings, link => {
    write_footage("film.mp4", size)
    scene(edit link)
  })
}

// Saves the database at 17:00, and returns what a run then releases.
fn Link.save_herd(edit self, day: Int, size: Size = 1500) -> List<Text> {
  if day > 1 { wait_until(march(day, "17:00")) }
  write_footage("herd.db", size, seed: day)
  @run_at(day, "17:01")
}

const herd = "herd.db for 1614"

test "a film that never fits behind the database is split, once it's a day overdue" with scenarios {
  with_late_film(9000, link => {
    expect link.save_herd(1).is_empty() and link.run_at(1, "23:00") == [herd]
    expect link.run_at(2, "05:30").is_empty() and link.save_herd(2).is_empty()
    expect link.run_at(2, "23:00") == [herd, "film.mp4 at 0 for 7386"]
    expect link.run_at(3, "05:30") == ["film.mp4 at 7264 for 1000"]
    expect link.save_herd(3) == ["film.mp4 at 8139 for 986"]
    expect link.run_at(3, "23:00") == [herd]
    expect link.has("film.mp4", footage(9000)) and is_all_done()
  })
}

test "without smallest_piece, a film that's a day overdue keeps waiting for room" with scenarios {
  with_late_film(9000, link => {
    reconfigure(settings => settings.smallest_piece = none)
    for day in 1..=3 {
      expect link.save_herd(day) + link.run_at(day, "23:00") + link.run_at(day + 1, "05:30")
        == [herd]
      expect ledger_says("film.mp4", "not enough is left")
    }
  })
}

test "a film that's a day overdue goes whole if it fits, even with no byte to spare"
    with scenarios {
  size = each(9000, 9885)
  with_late_film(Size(size), link => {
    expect link.save_herd(1) + link.run_at(1, "23:00") == [herd]
    expect link.run_at(2, "05:30").is_empty() and link.run_at(2, "17:00").is_empty()
    expect link.run_at(2, "23:00") == ["film.mp4 for {size + 115}"] and is_all_done()
  })
}

test "behind a database that leaves some of each night, a film of any size arrives" (
  is_ending: Bool,
) with scenarios {
  set_time_limit(120s)
  (film, database) = (each(1..=30) * 700, each(1500, 4000, 7000))
  with_late_film(0, link => {
    if is_ending {
      write_footage("film.mp4", 300)
      expect link.run_at(1, "19:00").size == 1
    }

    write_footage("film.mp4", film)

    // The first night may be lost. Each other carries all that's left, but for the headers.
    nights = 1 + film.ceil_div(9400 - database)
    for day in 1..=nights {
      write_footage("herd.db", database, seed: day)
      _ = link.run_at(day, "23:00") + link.run_at(day + 1, "05:30")
    }

    expect link.has("film.mp4", footage(film))
  })
}

test "a running watcher cuts a piece just as the film has been overdue for 24 hours"
    with scenarios {
  with_late_film(9000, link => {
    film_rule = FileRule { files: "*.mp4", importance: :low, longest_delay: "7h" }
    reconfigure(settings => settings.rules = [film_rule])
    expect link.save_herd(1) + link.run_at(1, "23:00") == [herd]
    expect link.save_herd(2) + link.run_at(2, "23:59") == [herd]
    wait(20s)
    while_watching(() => {
      expect costs().is_empty() and ledger_says("film.mp4", "not enough is left")
      wait_until(march(3, "00:00") + 5s)
      expect costs() == [7386]
    })
  })
}

test "a late film's piece goes before a map, unless it's too small to cut" with scenarios {
  with_late_film(9000, link => {
    expect link.save_herd(1) + link.run_at(1, "23:00") == [herd]
    reconfigure(settings => settings.rules.push(FileRule { files: "*.pdf", longest_delay: "7d" }))
    write_footage("map.pdf", 100)
    (size, sent, progress): (Size, List<Text>, Str) = each(
      (1500, [herd, "film.mp4 at 0 for 7386"], "7.3 kB"),
      (8500, ["herd.db for 8614", "map.pdf for 213"], "0 B"),
    )

    expect link.save_herd(2, size) + link.run_at(2, "23:00") == sent
    expect ledger_says("film.mp4", "going in pieces, {progress} of 9.0 kB released")
  })
}

test "however late it is, a file isn't split if a day has room for it" with scenarios {
  (size, rest): (Size, List<Text>) = each((886, []), (887, ["film.mp4 at 0 for 886"]))
  with_late_film(size, link => {
    write_footage("herd.db", 9000)
    expect link.run_at(3, "05:30") == ["herd.db for 9114"] + rest
  })
}

fn set_free_bytes(count: Int) {
  scenarios.main_host().edit_disk(disk => disk.free_bytes = count)
}

test "a deleted film's copy makes room for the database, and one that's still wanted stays"
    with scenarios {
  set_time_limit(120s)
  settings = Settings {
    day_allowance: 1_000_000,
    night_allowance: 10_000_000,
    smallest_piece: 500_000,
    longest_delay: "0s",
  }

  at_station(settings, () => {
    write_sized("film.mp4", 50_000_000)
    set_free_bytes(65_000_000)
    wait_until(march(1, "23:00"))
    look_once()
    expect costs() == [9_000_000]

    set_free_bytes(2_000_000)
    is_deleted = each(true, false)
    if is_deleted { scenarios.remove_file("office/film.mp4") }
    wait_until(march(2, "09:00"))
    write_sized("herd.db", 3_000_000)
    wait(1h)
    look_once()
    expect costs().is_empty()

    wait_until(march(2, "23:00"))
    exit_code = try_once().exit_code
    if is_deleted {
      expect costs() == [3_000_117] and exit_code == 0 and is_all_done()
    } else {
      expect costs().is_empty() and exit_code == 1 and depot_extras().size == 1
      expect ledger_says("herd.db", "the depot's disk has no room")
    }
  })
}

type FilmFate = deleted | ignored | cut_short | still_being_cut | edited | untouched

test "however full the disk is, just the useless copies make room for a parcel or another copy" (
  fate: FilmFate,
) with scenarios {
  set_time_limit(120s)
  with_film_started(200_000, link => {
    film_copy = depot_extras()
    (name, size, sent, spare): (Str, Size, Str, Int) = each(
      ("bore.csv", 2000, "bore.csv for 2115", 6885),
      ("pay.xlsx", 2000, "pay.xlsx for 2115", 6885),
      ("map.pdf", 2000, "map.pdf for 2114", 6886),
      ("herd.db", 15_000, "herd.db at 0 for 9000", 0),
    )

    write_footage(name, size)
    if fate is :still_being_cut { wait_until(march(2, "22:59")) }
    match fate {
      :deleted => scenarios.remove_file("office/film.mp4")
      :ignored => reconfigure(settings => settings.ignore = ["*.mp4"])
      :cut_short | :still_being_cut => write_footage("film.mp4", 20_000)
      :edited => write_footage("film.mp4", 200_000, seed: 1)
      :untouched => {}
    }

    set_free_bytes(each(60_000, 0))
    if fate is :deleted | :ignored | :cut_short {
      // What's left of a film that was cut short starts again, if the night still has room.
      var expected: List<Text> = [sent]
      if fate is :cut_short and spare > 0 { expected.push("film.mp4 at 0 for {spare}") }
      expect link.run_at(2, "23:00") == expected and not depot_extras().has(film_copy[0])
    } else {
      expect link.run_at(2, "23:00", exit_code: 1).is_empty() and depot_extras() == film_copy
    }
  })
}

test "a deleted film's copy is freed from a full disk, wherever the run before was cut off"
    with scenarios {
  set_time_limit(120s)
  at_five_pm(Settings { ..splitting(film_delay: "7d"), night_allowance: 100_000 }, link => {
    write_sized("film.mp4", each(150_000, 200_000))  // The second piece may be the last.
    scenarios.main_host().run_function(() => io.sync_tree("."))
    wait_until(march(1, "23:00"))
    look_once()
    expect costs() == [90_000]
    wait(24h)
    _ = pause_at_each(250, try_once, () => scenarios.power_loss())
    _ = collect()
    if not depot_extras().any(path => path.ends_with(".copy")) { return }

    scenarios.remove_file("office/film.mp4")
    write_footage("bore.csv", 2000)
    set_free_bytes(0)
    expect link.run_at(3, "23:00") == ["bore.csv for 2115"] and is_all_done()
  })
}

// What the scenarios share. They run the real main on a simulated machine, the station.
import file_details
import io
import json
import random
import sim
import server/scenarios { CommandResult, read_file, run_command, start_command, wait, write_file }
import ../helpers { FileRule, Settings }
import ../main
import ../state { State }
import ../state_file

pub const watch = "--config worth.json --depot depot"
pub const once = "{watch} --once"

// A file has a day, unless its name starts with "now" or "wages".
pub const mixed = Settings {
  rules: [
    FileRule { files: "now*", longest_delay: "0s" },
    FileRule { files: "wages*", importance: :high, longest_delay: "2h" },
  ],
}

// A file is overdue at once, unless it's a payroll, a photo or a map.
pub const prompt = Settings {
  longest_delay: "0s",
  rules: [
    FileRule { files: "*.xlsx", longest_delay: "16h" },
    FileRule { files: "*.jpg", longest_delay: "7d" },
    FileRule { files: "*.pdf", longest_delay: "7d" },
  ],
}

// Large files go in pieces. A file has a week, unless it's a film, a payroll or a log.
pub fn splitting(film_delay: Str) -> Settings {
  Settings {
    smallest_piece: 500,
    longest_delay: "7d",
    rules: [
      FileRule { files: "*.mp4", longest_delay: film_delay },
      FileRule { files: "*.xlsx", longest_delay: "16h" },
      FileRule { files: "*.csv", longest_delay: "0s" },
      FileRule { files: "*.db", importance: :high },
    ],
  }
}

// Returns the settings with these folders, by name and path, ahead of the office.
pub fn with_folders(settings: Settings, folders: List<(Text, Text)>) -> Settings {
  Settings { ..settings, folders: Map.of_pairs(folders + [("office", "office")]) }
}

// The scene starts at 09:00 on Monday 1 March.
pub fn at_station(settings: Settings, scene: fn()) {
  config = json.encode(settings)
  files: List<(Str, [u8])> = [("worth.json", config), ("office/scratch.tmp", "ignored")]
  scenarios.run(main.main, autostart: false, files: files, scene)
}

pub fn configure(settings: Settings) { write_file("worth.json", json.encode(settings)) }

pub fn reconfigure(change: fn(edit Settings)) {
  var settings = json.decode<Settings>(read_file("worth.json") else panic("there's a config"))
  change(edit settings)
  configure(settings)
}

pub fn station_time() -> Moment { scenarios.main_host().run_function(() => Clock.now()) }

// A wait can end a little short and the disk's stamps lag the clock, so this goes just past.
pub fn wait_until(moment: Moment) { wait(moment - station_time() + 1s) }

pub fn try_once() -> CommandResult { run_command(once) }

pub fn look_once() { expect try_once().exit_code == 0 }

pub fn while_watching(scene: fn()) {
  process = start_command(watch)
  wait(5s)
  scene()
  process.signal(:term)
  expect process.wait_for_exit(10s) == 0
}

// Does `work`, and pauses the program for `meanwhile` just before this file operation. The second
// result is none if the work ended first.
pub fn pause_at<A, B>(
  operation: Int,
  work: concurrent fn() -> A,
  meanwhile: concurrent fn() -> B,
) -> (A, B?) {
  sim.pause_at_file_operation(operation, 1m, work, _ => meanwhile())
}

// Has the test run once for each of the work's file operations, of which there are under `limit`.
pub fn pause_at_each<A, B>(
  limit: Int,
  work: concurrent fn() -> A,
  meanwhile: concurrent fn() -> B,
) -> (A, B?) {
  operation = each(1..=limit)
  results = pause_at(operation, work, meanwhile)
  if operation == limit { expect results.1 is none }  // So no operation was left out.
  results
}

pub fn write_sized(name: Str, size: Size) { write_file("office/{name}", "x".repeat(size)) }

// No run of these bytes is like another, so a piece that's out of place can't go unnoticed.
pub fn footage(size: Size, seed: Int = 0) -> List<u8> {
  var rng = random.new(seed)
  List.filled_by(size, _ => u8(rng.below(256)))
}

pub fn write_footage(name: Str, size: Size, seed: Int = 0) {
  write_file("office/{name}", footage(size, seed))
}

// Saves a file as another program would, so that inotify reports it.
pub fn save(name: Str, contents: Str) {
  scenarios.main_host().run_function(() => {
    io.save(Path.inside("office", name) else panic("it's a plain name"), contents)
  })
}

pub fn set_outbox_mode(mode: Int) {
  scenarios.main_host().run_function(() => file_details.chmod("depot/outbox", mode))
}

// Plays the sender: empties the outbox, and returns its parcels in order.
pub fn collect() -> List<List<u8>> {
  paths = scenarios.main_host().edit_disk(disk => disk.files.keys())
  paths.filter(path => path.starts_with("depot/outbox/")).sorted().map(path => {
    contents = scenarios.read_file_bytes(path) else panic("it was just listed")
    scenarios.remove_file(path)
    contents
  })
}

// Returns what the parcels in the outbox carry, with a + before each ending.
pub fn bodies() -> List<Text> {
  collect().map(sent => {
    (header, some(body)) = sent.cut('\n') else panic("a parcel has a header")
    (if header.contains(`"from"`) { "+" } else { "" }) + body.utf8_lossy()
  })
}

// Empties the outbox, and returns what each parcel cost.
pub fn costs() -> List<Int> { collect().map(sent => sent.size) }

pub fn ledger_text() -> Text { read_file("depot/ledger.txt") else panic("there's a ledger") }

pub fn ledger_says(name: Str, reason: Str) -> Bool {
  ledger_text().lines().any(line => line.starts_with("office/{name} ") and line.contains(reason))
}

pub fn has_problem(words: Str) -> Bool {
  ledger_text().lines().any(line => line.starts_with("Problem: ") and line.contains(words))
}

pub fn saved_state() -> State {
  saved = scenarios.read_file_bytes("depot/state") else panic("there has been a run")
  state_file.decode(saved) else panic("it's sound")
}

// Returns the files in the depot, other than its state and its ledger.
pub fn depot_extras() -> List<Text> {
  paths = scenarios.main_host().edit_disk(disk => disk.files.keys())
  paths.filter(
    path => path.starts_with("depot/") and path is not "depot/state" | "depot/ledger.txt"
  )
}

pub fn is_all_done() -> Bool {
  ledger_text().contains("Nothing is waiting") and depot_extras().is_empty()
}

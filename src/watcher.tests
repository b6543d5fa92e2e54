import settings
import system { FakeDisk, FakeLog }
import zone { Zone }
import ./config { Written }

with Fs, Disk, FileInfo, FileControl = FakeDisk.new(), Log = FakeLog.new()

// Everything is overdue at once, and the day has room for one file of 500 bytes.
fn impatient_watcher() -> Watcher {
  io.save(
    "worth.json",
    `{"folders": {"office": "office"}, "longest_delay": "0s", "day_allowance": 1000,`
      + `"night_allowance": 1000, "night_starts": "23:00", "night_ends": "06:00"}`,
  )

  written = settings.load(() => settings.read_json<Written>("worth.json"))
  Watcher.start(Config.new(written, Zone.new_utc()), Depot.open("depot"))
}

fn Watcher.look_everywhere(edit self) {
  expect @run_round(Changes { everywhere: true })?.problems.is_empty() == true
}

test "a file that fails as it's read gives up its room, and is tried again later" {
  for name in ["a", "b"] { Fs.files["office/{name}"] = List.filled(500, u8(0)) }
  var watcher = impatient_watcher()
  Disk.read_at.answer_next(:failed(:other))
  watcher.look_everywhere()
  expect watcher.state.waiting().keys() == ["office/a"]
  expect watcher.reasons["office/a"] is :unreadable(_)

  _ = tasks.sleep(24h)
  watcher.look_everywhere()
  expect watcher.state.waiting().is_empty()
}

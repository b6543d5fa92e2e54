// Removing stale parcels from the outbox, with `newest_only`.
import io
import server/scenarios { start_command, wait, write_file }
import ../depot
import ../helpers { FarEnd, Settings, march }
import ./draws { Hundreds, Operation }
import ./link { Link, with_ending_split }
import ./station {
  at_station, bodies, collect, configure, costs, footage, has_problem, ledger_says, ledger_text,
  look_once, pause_at, pause_at_each, reconfigure, save, try_once, wait_until, watch,
  while_watching, write_footage,
}

const pruning = Settings { longest_delay: "0s", newest_only: true }

// Saves wholly new bytes at this time in March, runs once, and returns what that logs.
fn save_at(day: Int, clock_time: Str, name: Str, size: Size = 100) -> Text {
  wait_until(march(day, clock_time))
  write_footage(name, size, seed: march(day, clock_time).seconds())
  result = try_once()
  expect result.exit_code == 0
  result.stderr
}

// Returns the numbers of the parcels in the outbox, and leaves them there.
fn queued() -> List<Int> {
  paths = scenarios.main_host().edit_disk(disk => disk.files.keys())
  paths
    .filter_map(path => path.strip_prefix("depot/outbox/")?.trim_suffix(".parcel").to_int())
    .sorted()
}

test "after six nights, the outbox has one herd database with the setting, and six without"
    with scenarios {
  newest_only: Bool? = each(true, false, none)
  at_station(Settings { ..pruning, newest_only }, () => {
    for day in 1..=6 { _ = save_at(day, "23:00", "herd.db", 1500) }
    expect queued() == if newest_only == true { [6] } else { [1, 2, 3, 4, 5, 6] }
    var link = Link {}
    expect link.take_parcels().all(sent => sent.size == 1614)
    expect link.has("herd.db", footage(1500, seed: march(6, "23:00").seconds()))
  })
}

test "a removal is logged, isn't refunded, and leaves another file's parcel" with scenarios {
  at_station(pruning, () => {
    _ = save_at(1, "09:00", "herd.db")
    _ = save_at(1, "10:00", "map.pdf")
    expect save_at(1, "11:00", "herd.db").lines() == [
      "released all of office/herd.db as 0000000003.parcel, 213 bytes",
      "removed 0000000001.parcel, an older parcel of office/herd.db",
    ]

    expect queued() == [2, 3] and ledger_text().contains("639 B of 1.0 kB released")
  })
}

test "a parcel stays while its file's next one waits for room" with scenarios {
  at_station(pruning, () => {
    expect save_at(1, "09:00", "herd.db", 500).contains("613 bytes")
    _ = save_at(1, "10:00", "herd.db", 500)
    expect queued() == [1] and ledger_says("herd.db", "not enough is left")
    wait_until(march(1, "23:00"))
    look_once()
    expect queued() == [2]
  })
}

test "nothing is said of a parcel that the sender has taken" with scenarios {
  at_station(pruning, () => {
    _ = save_at(1, "09:00", "herd.db")
    expect costs() == [213]
    expect not save_at(1, "10:00", "herd.db").contains("removed") and queued() == [2]
  })
}

test "parcels from before the setting was on are removed, but only by their own file's release"
    with scenarios {
  at_station(Settings { ..pruning, newest_only: false }, () => {
    for hour, name in ["herd.db", "map.pdf", "herd.db", "map.pdf"] {
      _ = save_at(2, "0{hour}:00", name)
    }

    configure(pruning)
    wait_until(march(2, "04:00"))
    look_once()
    expect queued() == [1, 2, 3, 4]
    _ = save_at(2, "05:00", "herd.db")
    expect queued() == [2, 4, 5]
  })
}

test "a parcel stays when its file is deleted or ignored, until that's released again"
    with scenarios {
  at_station(pruning, () => {
    _ = save_at(1, "09:00", "herd.db")
    if each(true, false) {
      scenarios.remove_file("office/herd.db")
    } else {
      configure(Settings { ..pruning, ignore: ["herd.db"] })
    }

    wait_until(march(1, "10:00"))
    look_once()
    expect queued() == [1]
    configure(pruning)
    _ = save_at(1, "11:00", "herd.db")
    expect queued() == [2]
  })
}

test "a running watcher keeps what an ending follows, until the file goes whole" with scenarios {
  at_station(pruning, () => while_watching(() => {
    saves: List<(Str, List<Int>)> = [
      ("one", [1]),
      ("one two", [1, 2]),
      ("one two three", [1, 2, 3]),
      ("four", [4]),
    ]
    for (contents, kept) in saves {
      save("log", contents)
      wait(5s)
      expect queued() == kept and not has_problem("")
    }
  }))
}

fn far_end_after(parcels: [List<u8>]) -> FarEnd {
  var far_end = FarEnd {}
  for sent in parcels { _ = far_end.receive(sent) }
  far_end
}

test "a film's pieces all stay, and only the last removes the version before" with scenarios {
  at_station(Settings { ..pruning, smallest_piece: 500 }, () => {
    write_footage("film.mp4", 300)
    look_once()
    _ = save_at(1, "23:00", "film.mp4", 12_000)
    expect queued() == [1, 2]

    // If it's cut back, the pieces are abandoned, and it goes as an ending of the first version.
    is_cut_back = each(false, true)
    if is_cut_back { write_footage("film.mp4", 400) }
    wait(24h)
    look_once()
    expect queued() == if is_cut_back { [1, 3] } else { [2, 3] }
    expect far_end_after(collect()).files["office/film.mp4"]
      == scenarios.read_file_bytes("office/film.mp4")
  })
}

fn parcel_path(number: Int) -> Text { "depot/outbox/{depot.parcel_name(number)}" }

// Returns the parcels in the outbox, and leaves them there.
fn queued_parcels() -> List<List<u8>> {
  queued().map(number => scenarios.read_file_bytes(parcel_path(number)) else panic("it's listed"))
}

// Plays a sender that only gets through this many parcels.
fn collect_first(count: Size) -> List<List<u8>> {
  parcels = queued_parcels()
  for number in queued().first_items(count) { scenarios.remove_file(parcel_path(number)) }
  copy parcels.first_items(count)
}

// The outbox has a log, two endings of it and a map. The log has since been written afresh.
fn with_stale_log(scene: fn()) {
  at_station(pruning, () => {
    for (name, contents) in [("log", "a"), ("log", "ab"), ("log", "abc"), ("map", "roads")] {
      write_file("office/{name}", contents)
      look_once()
    }

    write_file("office/log", "new")
    scenarios.main_host().run_function(() => io.sync_tree("."))
    scene()
  })
}

// Checks that the outbox gives the far end the map and a log that's no older than it had, and that
// the log's next release clears up.
fn check_stale_log_recovers() {
  files = far_end_after(queued_parcels()).files
  expect files["office/map"] == "roads" and files["office/log"].utf8_lossy() is "abc" | "new"
  write_file("office/log", "latest")
  look_once()
  expect bodies() == ["roads", "latest"]
}

test "whatever fails as stale parcels are removed, what's left can be sent" with scenarios {
  set_time_limit(120s)
  with_stale_log(() => {
    simulate(() => { _ = try_once() })
    check_stale_log_recovers()
  })
}

test "a power cut at any point loses no version, and leaves no ending without its start"
    with scenarios {
  set_time_limit(120s)
  with_stale_log(() => {
    (_, cut) = pause_at_each(250, try_once, () => scenarios.power_loss())
    if cut is none { expect queued() == [4, 5] }
    check_stale_log_recovers()
  })
}

test "the sender may take parcels at any point, and only the others are logged as removed"
    with scenarios {
  set_time_limit(120s)
  with_stale_log(() => {
    count = each(1, 5)
    (result, taken) = pause_at_each(250, try_once, () => (queued(), collect_first(count)))
    (listed, parcels) = taken else ([], [])
    for number in 1..=5 {
      is_removed = number <= 3 and not listed.first_items(count).has(number)
      expect result.stderr.contains("removed {depot.parcel_name(number)}") == is_removed
    }

    expect result.exit_code == 0 and queued().all(number => number > 3)
    expect far_end_after(parcels + collect()).files["office/log"] == "new"
  })
}

test "a watcher that's stopped during a release still removes what that made stale" with scenarios {
  set_time_limit(120s)
  with_stale_log(() => {
    process = start_command(watch)
    _ = pause_at_each(250, () => wait(5s), () => process.signal(:term))
    expect queued() == [1, 2, 3, 4] or queued() == [4, 5]
  })
}

// The film is saved at this size, and there's a run that night. Then the sender takes some parcels.
data PoorNight { hundreds: Hundreds, is_rewritten: Bool, power_cut: Operation?, sent: Few }

type Few = Int where 0 <= it <= 2
type PoorNights = List<PoorNight> where it.size <= 10

test "over a poor link, through edits and power cuts, the far end can use all that it gets" (
  nights: PoorNights,
) with scenarios {
  set_time_limit(120s)
  with_ending_split(0, link => {
    reconfigure(settings => settings.newest_only = true)
    var versions: List<List<u8>> = [footage(300)], seed = 0
    for night in nights {
      if night.is_rewritten { seed += 1 }
      versions.push(footage(night.hundreds * 100, seed))
      write_footage("film.mp4", night.hundreds * 100, seed)
      scenarios.main_host().run_function(() => io.sync_tree("."))
      if night.power_cut is some(operation) {
        _ = pause_at(operation, try_once, () => scenarios.power_loss())
      } else {
        look_once()
      }

      for sent in collect_first(night.sent) { _ = link.far_end.receive(sent) }
      expect versions.has(link.far_end.files["office/film.mp4"])
      wait(24h)
    }

    for sent in collect() { _ = link.far_end.receive(sent) }
    link.finish_film(versions + [footage(12_000)])
  })
}

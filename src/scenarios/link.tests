// The sender and the far end, and the scenes that start with a film on its way.
import io
import json
import server/scenarios { wait }
import ../helpers { FarEnd, Settings, march, period_at }
import ./station {
  at_station, collect, is_all_done, ledger_text, look_once, splitting, station_time, try_once,
  wait_until, write_footage,
}

// The sender and the far end. It keeps its own count of the bytes that it finds in each period.
pub data Link { far_end: FarEnd = FarEnd {}, bytes_by_period: Map<Moment, Int> = Map() }

pub fn Link.receive(edit self, parcels: [List<u8>]) {
  period = period_at(station_time())
  edit total = @bytes_by_period.get_or_insert(period.start, 0)
  for sent in parcels {
    _ = @far_end.receive(sent)
    total += sent.size
  }

  expect total <= period.allowance
}

// Empties the outbox, and returns its parcels. Call it before the period ends.
pub fn Link.take_parcels(edit self) -> List<List<u8>> {
  parcels = collect()
  @receive(parcels)
  parcels
}

pub fn Link.send(edit self) { _ = @take_parcels() }

// The files may have outgrown the day's allowance, and `catch_up` may only look by day.
pub fn Link.use_a_night(edit self) {
  wait(24h)
  while not period_at(station_time()).is_night { wait(3h) }
  look_once()
  @send()
}

// Gives the watcher time to catch up, and checks that the far end then has each of these files.
pub fn Link.catch_up(edit self, names: [Str]) {
  for _ in 0..4 {
    wait(12h)
    look_once()
    @send()
  }

  for name in names {
    contents = scenarios.read_file_bytes("office/{name}") else continue
    expect @far_end.files.get("office/{name}") == contents
  }

  expect ledger_text().contains("Nothing is waiting")
}

// Runs at this time in March, and sends what's released. Returns each parcel's file, any `from` and
// `at`, and its cost.
pub fn Link.run_at(edit self, day: Int, clock_time: Str, exit_code: Int = 0) -> List<Text> {
  wait_until(march(day, clock_time))
  expect try_once().exit_code == exit_code
  @take_parcels().map(sent => {
    header = json.parse(sent.cut('\n').0)
    var summary = header.at("file").text().replace("office/", "")
    for field in ["from", "at"] {
      if header.at(field).opt_int() is some(offset) { summary.add(" {field} {offset}") }
    }

    "{summary} for {sent.size}"
  })
}

pub fn Link.has(self, name: Str, contents: [u8]) -> Bool {
  @far_end.files.get("office/{name}") == contents
}

// Runs each night until nothing is waiting, and checks that the far end then has the film as it is.
// Meanwhile it may only have one of these `versions`.
pub fn Link.finish_film(edit self, versions: [List<u8>]) {
  for _ in 0..6 {
    @use_a_night()
    if @far_end.files.get("office/film.mp4") is some(had) { expect versions.has(had) }
    if is_all_done() { break }
  }

  expect is_all_done()
  if scenarios.read_file_bytes("office/film.mp4") is some(film) { expect @has("film.mp4", film) }
}

// Has a first run at 16:00, and starts the scene at 17:00.
pub fn at_five_pm(settings: Settings, scene: fn(edit Link)) {
  at_station(settings, () => {
    wait_until(march(1, "16:00"))
    look_once()
    wait_until(march(1, "17:00"))
    var link = Link {}
    scene(edit link)
  })
}

// Sends the first 8,877 bytes of a film that has a week, and carries on at midnight.
pub fn with_film_started(size: Size, scene: fn(edit Link)) {
  at_five_pm(splitting(film_delay: "7d"), link => {
    write_footage("film.mp4", size)
    expect link.run_at(1, "23:00") == ["film.mp4 at 0 for 9000"]
    wait_until(march(2, "00:00"))
    scene(edit link)
  })
}

// The far end has the film's first 300 bytes. Its ending is in three pieces, and this many have
// gone.
pub fn with_ending_split(pieces_gone: Int, scene: fn(edit Link)) {
  at_five_pm(splitting(film_delay: "0s"), link => {
    write_footage("film.mp4", 300)
    expect link.run_at(1, "17:00").size == 1
    write_footage("film.mp4", 12_000)
    scenarios.main_host().run_function(() => {
      io.sync_tree("office")
      io.sync("worth.json")
    })

    runs = [(1, "23:00"), (2, "05:30"), (2, "23:00")]
    for (day, clock_time) in runs[..pieces_gone] { expect link.run_at(day, clock_time).size == 1 }
    (day, clock_time) = runs[pieces_gone]
    wait_until(march(day, clock_time))
    scene(edit link)
  })
}

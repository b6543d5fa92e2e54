// Crashes, failing disks and edits in the middle of a release.
import io
import server/scenarios { read_file, start_command, wait, write_file }
import ../helpers { march }
import ./draws { Document, Length, Minutes }
import ./link { Link }
import ./station {
  at_station, bodies, costs, ledger_says, ledger_text, look_once, mixed, pause_at_each, prompt,
  station_time, try_once, wait_until, watch, write_sized,
}

test "whatever fails during a release, nothing is overspent, torn or lost" with scenarios {
  set_time_limit(120s)
  at_station(mixed, () => {
    var link = Link {}
    write_file("office/now-log", "one")
    look_once()
    link.send()

    // The day has room for the ending and one of the others.
    write_file("office/now-log", "one two")
    for name in ["a", "b"] { write_file("office/now-{name}", name.repeat(300)) }
    scenarios.main_host().run_function(() => io.sync_tree("office"))
    simulate(() => { _ = try_once() })
    link.send()

    wait(each(0s, 24h))
    write_file("office/now-log", "one two three")
    look_once()
    link.send()
    link.catch_up(["now-log", "now-a", "now-b"])
  })
}

test "a first run that fails leaves a depot that can be used" with scenarios {
  at_station(mixed, () => {
    write_file("office/now", "one")
    simulate(() => { _ = try_once() })
    var link = Link {}
    link.send()
    link.catch_up(["now"])
  })
}

test "a running watcher that meets a fault still overspends and loses nothing" with scenarios {
  set_time_limit(120s)
  at_station(mixed, () => {
    for name in ["a", "b", "c"] { write_file("office/now-{name}", name.repeat(300)) }
    scenarios.main_host().run_function(() => io.sync_tree("office"))
    var link = Link {}
    simulate(() => {
      process = start_command(watch)
      wait(2m)
      process.signal(:term)
      _ = process.wait_for_exit(1m)
    })

    link.send()
    link.catch_up(["now-a", "now-b", "now-c"])
  })
}

test "a file that's saved at any point of a release isn't torn, or forgotten" with scenarios {
  set_time_limit(120s)
  at_station(mixed, () => {
    var link = Link {}
    write_file("office/now", "one")
    look_once()
    write_file("office/now", "one two")
    wait(1m)
    latest = each("one two three", "ONE TWO", "on")
    _ = pause_at_each(150, try_once, () => write_file("office/now", latest))
    link.send()
    expect ["one", "one two", latest].any(version => link.far_end.files["office/now"] == version)
    link.catch_up(["now"])
  })
}

test "whenever a file that can wait is saved during a release, only its settled contents go"
    with scenarios {
  set_time_limit(120s)
  at_station(mixed, () => {
    write_file("office/wages", "one two")
    look_once()
    wait(5m)
    latest = each("one two three", "ONE TWO", "on")
    (_, saved) = pause_at_each(150, try_once, () => write_file("office/wages", latest))
    sent = bodies()
    expect sent.all(body => body == "one two")
    if saved is none {
      expect sent.size == 1
      return
    }

    wait(1h)
    look_once()
    expect bodies().size == 1 and ledger_text().contains("Nothing is waiting")
  })
}

type Step =
  | append(Document, Length)
  | rewrite(Document, Length)
  | delete(Document)
  | pass(Minutes)
  | set_clock_back(Minutes)
  | look

type Steps = List<Step> where it.size <= 16

fn office_files() -> List<(Text, List<u8>)> {
  scenarios.main_host().edit_disk(disk => {
    disk.files.filter_map((path, contents) => if path.starts_with("office/") {
      (path, contents)
    } else {
      none
    })
  })
}

// True if the far end has the file as it is, or else the ledger has it, with a reason that's true
// of a healthy disk. A file that's gone mustn't be in the ledger.
fn Link.accounts_for(self, name: Str, is_clock_behind: Bool) -> Bool {
  contents = scenarios.read_file_bytes("office/{name}") else return not ledger_says(name, "")
  if @far_end.files.get("office/{name}") == contents { return true }
  if is_clock_behind { return ledger_says(name, "the clock has gone back") }
  reasons = ["likely to change again", "can wait", "is kept for", "not enough is left"]
  reasons.any(reason => ledger_says(name, reason))
}

test "through any edits and restarts, the far end catches up within the allowances" (steps: Steps)
    with scenarios {
  set_time_limit(120s)
  at_station(mixed, () => {
    var link = Link {}, set_back = 0s, latest_look = Moment.epoch()
    for at, step in steps {
      match step {
        :append(document, length) => {
          had = read_file("office/{document.file}") else ""
          write_file("office/{document.file}", had + "+".repeat(length))
        }
        :rewrite(document, length) =>
          write_file("office/{document.file}", "{at % 10}".repeat(length))
        :delete(document) => scenarios.remove_file("office/{document.file}")
        :pass(minutes) => wait(1m * minutes)
        :set_clock_back(minutes) => {
          scenarios.move_clock(-1m * minutes)
          set_back += 1m * minutes
        }
        :look => {
          before = office_files()
          latest_look = max(latest_look, station_time())
          is_clock_behind = latest_look - station_time() > 1h
          _ = try_once()
          link.send()
          expect office_files() == before
          for document in Document.all { expect link.accounts_for(document.file, is_clock_behind) }
        }
      }

      wait(1s)
    }

    scenarios.move_clock(set_back)

    look_once()
    link.send()
    link.use_a_night()
    link.catch_up(["now", "wages", "letter"])
  })
}

test "a ledger that can't be written is reported, and the release still counts" with scenarios {
  at_station(prompt, () => {
    wait_until(march(2, "08:00"))
    look_once()
    scenarios.remove_file("depot/ledger.txt")
    scenarios.main_host().run_function(() => io.make_folders("depot/ledger.txt"))
    write_sized("a", 100)

    wait_until(march(2, "09:00"))
    result = try_once()
    expect result.exit_code == 1 and result.stderr.contains("ledger.txt") and costs() == [207]

    scenarios.main_host().run_function(() => io.remove("depot/ledger.txt"))
    wait_until(march(2, "10:00"))
    look_once()
    expect costs().is_empty() and ledger_text().contains(": 207 B of 1.0 kB released")
  })
}

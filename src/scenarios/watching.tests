// A watcher that keeps running, and follows the folders through inotify.
import io
import server/scenarios { wait }
import ../helpers { Settings }
import ./station { at_station, bodies, ledger_says, ledger_text, mixed, save, while_watching }

test "a change is noticed within seconds, even in a new folder" with scenarios {
  at_station(mixed, () => while_watching(() => {
    scenarios.main_host().run_function(() => io.make_folders("office/a/b"))
    save("a/b/now", "one")
    wait(2s)
    expect bodies() == ["one"]
    save("a/b/now", "one two")
    wait(2s)
    expect bodies() == ["+ two"]
  }))
}

test "a burst is learned, remembered over a restart, and then costs one parcel" with scenarios {
  at_station(Settings { ..mixed, day_allowance: 100_000 }, () => {
    while_watching(() => {
      for draft in 1..=4 {
        save("wages", "Monday, draft {draft}")
        wait(8m)
      }
    })

    // The first pause is longer than a new file is given, but then it knows better.
    expect bodies() == ["Monday, draft 1"]
    wait(24h)
    while_watching(() => {
      expect bodies() == ["Monday, draft 4"]
      for draft in 1..=4 {
        save("wages", "Tuesday, draft {draft}")
        wait(8m)
      }

      expect bodies().is_empty() and ledger_says("wages", "likely to change again")
      wait(5m)
      expect bodies() == ["Tuesday, draft 4"]
    })
  })
}

test "a file that never settles goes when it's due, and not before" with scenarios {
  at_station(mixed, () => while_watching(() => {
    for minute in 0..120 {
      expect bodies().is_empty()
      save("wages", "{minute}")
      wait(1m)
    }

    wait(1s)
    expect bodies() == ["119"]
  }))
}

test "the night's start releases what was waiting for it" with scenarios {
  at_station(mixed, () => while_watching(() => {
    save("letter", "Dear Sir")
    wait(14h - 6s)
    expect bodies().is_empty()
    wait(2s)
    expect bodies() == ["Dear Sir"]
  }))
}

test "a change that inotify doesn't report is found within ten minutes" with scenarios {
  at_station(mixed, () => while_watching(() => {
    scenarios.main_host().edit_disk(disk => disk.files["office/now"] = "unseen".bytes)
    wait(10m)
    expect bodies() == ["unseen"]
  }))
}

test "a write through a mapping, which leaves the times alone, is found when the file is closed"
    with scenarios {
  at_station(mixed, () => while_watching(() => {
    save("now", "one")
    wait(1m)
    scenarios.main_host().edit_disk(disk => disk.files["office/now"][0] = 'O')
    wait(10m)
    expect bodies() == ["one"]  // So the stamp really is the same.
    scenarios.main_host().run_function(() => io.open_to_write("office/now").close())
    wait(2s)
    expect bodies() == ["One"]
  }))
}

test "with no watches to spare, it looks every minute" with scenarios {
  at_station(mixed, () => {
    scenarios.main_host().edit_disk(disk => disk.max_watches = 0)
    while_watching(() => {
      save("now", "one")
      wait(1m)
      expect bodies() == ["one"] and ledger_text().contains("can only be checked once a minute")
    })
  })
}

// An outbox that can't be written, and the batches that it stalls.
import file_details
import io
import server/scenarios { wait, write_file }
import ../depot { Depot }
import ../helpers { FileRule, Settings, fingerprint, march, period_at }
import ../parcel { Parcel }
import ../state { Packed }
import ./link { Link, at_five_pm }
import ./station {
  at_station, bodies, configure, costs, depot_extras, has_problem, ledger_says, ledger_text,
  look_once, mixed, pause_at_each, prompt, save, saved_state, set_outbox_mode, splitting, try_once,
  while_watching, write_footage, write_sized,
}

test "a watcher waits out an outbox that it can't write, and only pays once" with scenarios {
  at_station(mixed, () => while_watching(() => {
    set_outbox_mode(0o500)
    save("now", "x".repeat(500))
    wait(5m)
    expect ledger_says("now", "the outbox can't be written") and ledger_text().contains("Problem")
    set_outbox_mode(0o700)
    wait(1m)
    expect bodies() == ["x".repeat(500)]
  }))
}

test "a watcher carries on if an outbox that it couldn't write is removed" with scenarios {
  at_station(mixed, () => while_watching(() => {
    set_outbox_mode(0o500)
    save("now", "x".repeat(500))
    wait(5m)
    scenarios.main_host().run_function(() => io.remove("depot/outbox"))
    wait(2m)
    expect bodies() == ["x".repeat(500)]
  }))
}

test "the sender may remove an empty outbox at any point of a release" with scenarios {
  set_time_limit(120s)
  at_station(mixed, () => while_watching(() => {
    save("now", "x".repeat(500))
    _ = pause_at_each(
      150,
      () => wait(5s),
      () => {
        scenarios.main_host().run_function(() => { _ = io.remove_folder_if_empty("depot/outbox") })
      },
    )

    wait(2m)
    expect bodies() == ["x".repeat(500)] and not ledger_text().contains("Problem")
  }))
}

test "nothing is charged while the outbox is read-only" with scenarios {
  at_station(prompt, () => {
    look_once()
    set_outbox_mode(0o500)
    write_sized("order.txt", 200)
    for _ in 0..4 {
      expect try_once().exit_code == 1 and ledger_text().contains(": 0 B of")
      expect has_problem("outbox") and ledger_says("order.txt", "outbox")
    }

    set_outbox_mode(0o700)
    look_once()
    expect costs() == [315] and ledger_text().contains(": 315 B of")
  })
}

table Lockout  | mode: Int {
  read_only    | 0o500
  write_only   | 0o300
  no_entry     | 0o600
  no_access    | 0
  not_a_folder | 0o700
  another_disk | 0o700
}

test "however the outbox is locked, it costs nothing, and the ledger says what it holds up" (
  lockout: Lockout,
) with scenarios {
  at_station(prompt, () => {
    look_once()
    set_outbox_mode(lockout.mode)
    host = scenarios.main_host()
    if lockout is :another_disk { host.edit_disk(disk => disk.mount("depot/outbox")) }
    if lockout is :not_a_folder {
      host.run_function(() => io.remove("depot/outbox"))
      write_file("depot/outbox", "")
    }

    write_sized("photo.jpg", 700)
    look_once()  // With nothing to release, there's no problem.
    for name in ["a", "b"] { write_sized(name, 600) }
    for _ in 0..3 {
      wait(5m)
      expect try_once().exit_code == 1 and ledger_text().contains(": 0 B of")
      expect has_problem("outbox") and ledger_says("a", "outbox") and ledger_says("b", "outbox")
      expect ledger_says("photo.jpg", "it can wait") and costs().is_empty()
    }

    if lockout is :another_disk { return }  // The fake disk can't be unmounted.
    if lockout is :not_a_folder {
      scenarios.remove_file("depot/outbox")
    } else {
      set_outbox_mode(0o700)
    }

    look_once()
    expect costs() == [707]
  })
}

test "an outbox that's locked at any point costs one batch at most, and only ever has parcels"
    with scenarios {
  set_time_limit(120s)
  at_station(prompt, () => {
    look_once()
    for name in ["a", "b"] { write_sized(name, 100) }
    mode = each(0o500, 0)
    _ = pause_at_each(250, try_once, () => {
      names = scenarios.main_host().run_function(() => io.list_names("depot/outbox"))
      expect names.all(name => name.ends_with(".parcel"))
      set_outbox_mode(mode)
    })

    for delay in [1m, 1m, 24h] {
      wait(delay)
      _ = try_once()
    }

    // The first day is charged with what's spent on the later ones too.
    expect saved_state().account.spent(period_at(march(1, "09:00"))) <= 414
    set_outbox_mode(0o700)
    look_once()
    expect costs() == [207, 207]
  })
}

test "nothing is copied or charged for a piece while the outbox is locked" with scenarios {
  at_five_pm(splitting(film_delay: "7d"), link => {
    write_footage("film.mp4", 25_000)
    set_outbox_mode(0o500)
    expect link.run_at(1, "23:00", exit_code: 1).is_empty() and depot_extras().is_empty()
    expect has_problem("outbox") and ledger_text().contains(": 0 B of 10.0 kB")
    set_outbox_mode(0o700)
    expect link.run_at(1, "23:05") == ["film.mp4 at 0 for 9000"]
  })
}

// Pays for office/a, and has the outbox refuse it.
fn stall_a_batch(body: Str) {
  look_once()
  set_outbox_mode(0o500)
  write_file("office/a", body)
  _ = try_once()
  scenarios.main_host().run_function(() => {
    io.sync_tree("office")
    opened = Depot.open("depot")
    var saved = opened.load()
    made = Parcel { name: "office/a", contents: fingerprint(body), follows: none }
    parcels: List<Packed> = [
      Packed { number: 1, parcel: made, waiting_since: saved.waiting()["office/a"] },
    ]
    opened.stage(1, add => add(made.header() + body))
    opened.sync_staged(parcels)
    saved.open_batch(period_at(Clock.now()), parcels)
    expect opened.deliver(edit saved) fails depot.Locked { .. }
    file_details.chmod("depot/outbox", 0o700)
    io.sync_tree("depot")
  })
}

test "whatever fails as a stalled batch is resumed, it isn't released twice" with scenarios {
  set_time_limit(120s)
  at_station(prompt, () => {
    stall_a_batch("x".repeat(600))
    var link = Link {}
    simulate(() => { _ = try_once() })
    link.send()
    look_once()
    link.send()
    link.catch_up(["a"])
  })
}

test "a stalled batch only goes as it is under the terms that paid for it" with scenarios {
  at_station(prompt, () => {
    stall_a_batch("x".repeat(600))
    (changed, sent): (Settings, List<Int>) = each(
      (Settings { ..prompt, rules: [FileRule { files: "*.jpg", longest_delay: "8d" }] }, [707]),
      (Settings { ..prompt, day_allowance: 700 }, []),
      (Settings { ..prompt, ignore: ["a"] }, []),
    )

    configure(changed)
    look_once()
    expect costs() == sent and ledger_text().contains(": 707 B of")
  })
}

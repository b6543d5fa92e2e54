// What goes in a run, and what waits for the night.
import file_details
import random
import server/scenarios { start_command, wait, write_file }
import ../helpers { FarEnd, FileRule, Settings, march }
import ./station {
  at_station, bodies, collect, configure, costs, ledger_says, ledger_text, look_once, mixed, once,
  prompt, save, station_time, try_once, wait_until, watch, write_sized,
}

test "a file is held while it may change, then for the night, and then released once"
    with scenarios {
  at_station(mixed, () => {
    write_file("office/letter", "Dear Sir")
    look_once()
    expect ledger_says("letter", "ready if left until Mon 01 Mar 09:05")
    wait(5m)
    look_once()
    expect ledger_says("letter", "it can wait for the overnight period") and bodies().is_empty()
    wait(14h)
    expect try_once().stderr.contains("released all of office/letter")
    look_once()
    expect bodies() == ["Dear Sir"] and ledger_text().contains("Nothing is waiting")
  })
}

test "a file goes as an ending, whole or not at all, by what was released" with scenarios {
  at_station(mixed, () => {
    for contents in ["one", "one two", "one two", "One two three", "One"] {
      write_file("office/now", contents)
      look_once()
      wait(1m)
    }

    expect bodies() == ["one", "+ two", "One two three", "One"]
  })
}

test "an edit that keeps the size isn't missed, even straight after a release" with scenarios {
  at_station(mixed, () => {
    for contents in ["one", "two"] {
      write_file("office/now", contents)
      look_once()
    }

    expect bodies() == ["one", "two"]
  })
}

test "a restart doesn't renew the allowance, and the next period does" with scenarios {
  at_station(mixed, () => {
    for name in ["a", "b"] {
      write_file("office/now-{name}", name.repeat(500))
      look_once()
    }

    expect bodies() == ["a".repeat(500)] and ledger_says("now-b", "OVERDUE  not enough is left")
    wait(14h)
    look_once()
    expect bodies() == ["b".repeat(500)]
  })
}

test "after a change of hours, what the old night spent counts against the day that it overlaps"
    with scenarios {
  at_station(prompt, () => {
    wait_until(march(1, "23:00"))
    write_sized("a", 5000)
    look_once()
    expect costs() == [5108]

    configure(Settings { ..prompt, night_ends: "05:00" })
    wait_until(march(2, "09:00"))
    write_sized("b", 100)
    look_once()
    expect costs().is_empty() and ledger_text().contains(": 5.1 kB of 1.0 kB released")
    wait_until(march(2, "23:00"))
    look_once()
    expect costs() == [207]
  })
}

test "a file that can't be read or can never fit holds nothing up" with scenarios {
  at_station(mixed, () => {
    write_file("office/now-huge", "x".repeat(10_000))
    write_file("office/now-locked", "x".repeat(800))
    write_file("office/now-small", "small")
    scenarios.main_host().run_function(() => file_details.chmod("office/now-locked", 0))
    look_once()
    expect bodies() == ["small"]
    expect ledger_says("now-huge", "larger than any") and ledger_says("now-locked", "can't be read")
  })
}

test "a file that's too large for a day, with its header, goes in the night" with scenarios {
  at_station(mixed, () => {
    write_file("office/now", "+".repeat(892))
    look_once()
    wait(12h)
    look_once()
    expect bodies().is_empty() and ledger_says("now", "OVERDUE  not enough is left")
    wait(2h)
    look_once()
    expect bodies() == ["+".repeat(892)]
  })
}

// At 17:00, saves a payroll that's due at 09:00 and a map that has a week. Then runs at 23:00.
fn start_night_with_payroll(size: Size) {
  wait_until(march(1, "16:00"))
  look_once()
  wait_until(march(1, "17:00"))
  write_sized("pay.xlsx", size)
  write_sized("map.pdf", 5000)
  wait_until(march(1, "23:00"))
  look_once()
}

test "the night goes to a payroll that's due next morning, and not a smaller map" with scenarios {
  at_station(prompt, () => {
    start_night_with_payroll(6000)
    expect costs() == [6115] and ledger_says("map.pdf", "not enough is left")
    wait_until(march(2, "23:00"))
    look_once()
    expect costs() == [5114]
  })
}

test "while a payroll only waits for the night's last half hour, the map waits too" with scenarios {
  at_station(prompt, () => {
    start_night_with_payroll(9200)
    expect costs().is_empty() and ledger_says("pay.xlsx", "is kept for")
    expect ledger_says("map.pdf", "due before the next night has to go first")
    wait_until(march(2, "05:30"))
    look_once()
    expect costs() == [9315] and ledger_says("map.pdf", "not enough is left")
  })
}

test "a payroll that's too large for the night doesn't hold up the map" with scenarios {
  at_station(prompt, () => {
    start_night_with_payroll(12_000)
    expect costs() == [5114]
  })
}

test "a payroll that's still being edited doesn't hold up the map" with scenarios {
  at_station(prompt, () => {
    write_sized("map.pdf", 5000)
    look_once()
    wait_until(march(1, "23:00"))
    write_sized("pay.xlsx", each(6000, 9200))
    look_once()
    expect costs() == [5114] and ledger_says("pay.xlsx", "likely to change again")
  })
}

test "at night, an order and the untouched photos go while the others are tagged one by one"
    with scenarios {
  set_time_limit(120s)
  settings = Settings {
    day_allowance: 200_000_000,
    night_allowance: 200_000_000,
    rules: [
      FileRule { files: "*.jpg", importance: :low },  // Or they'd go by day.
      FileRule { files: "order.txt", importance: :high, longest_delay: "0s" },
    ],
  }

  at_station(settings, () => {
    wait_until(march(1, "17:00"))
    var untouched = List.filled_by(200, at => "{at}.jpg"), rng = random.new(1)
    rng.shuffle(edit untouched)
    for name in untouched { write_sized(name, 500) }
    look_once()

    is_watching = each(false, true)
    wait_until(march(1, "22:58"))
    if is_watching { _ = start_command(watch) }
    wait(march(1, "23:00") - station_time() - 500ms)
    save("order.txt", "40 t lick blocks")
    wait(500ms)
    if not is_watching { _ = start_command(once) }
    for _ in 0..100 {
      write_sized(untouched.pop() else panic("there are 200"), 503)
      wait(100ms)
    }

    var far_end = FarEnd {}
    sent = collect().map(each => far_end.receive(each))
    expect sent.first() == "office/order.txt" and untouched.all(name => sent.has("office/{name}"))
    expect ledger_text().starts_with("Overnight")
  })
}

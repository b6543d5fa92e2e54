// Folders that are added, go missing or overlap.
import file_details
import io
import server/scenarios { run_command, start_command, wait, write_file }
import ../helpers { Settings, march }
import ./link { with_film_started }
import ./station {
  at_station, bodies, configure, costs, footage, has_problem, ledger_says, ledger_text, look_once,
  mixed, prompt, save, try_once, wait_until, watch, while_watching, with_folders, write_sized,
}

test "a folder that's added after a quiet spell isn't overdue at once" with scenarios {
  at_station(mixed, () => {
    write_file("yards/tally", "40 head")
    wait(1h)
    while_watching(() => wait(25h))
    configure(with_folders(mixed, [("yards", "yards")]))
    look_once()
    expect bodies().is_empty() and ledger_text().contains("Wed 03 Mar 11:00")
  })
}

test "a missing folder is reported, and the others still go" with scenarios {
  at_station(with_folders(mixed, [("yards", "nowhere")]), () => {
    write_file("office/now", "one")
    expect try_once().exit_code == 1 and bodies() == ["one"]
    expect ledger_text().contains("Problem: yards: no such file or folder")
  })
}

test "a folder that goes away is followed again when it's back" with scenarios {
  at_station(mixed, () => while_watching(() => {
    scenarios.main_host().run_function(() => io.rename("office", "away"))
    wait(2s)
    expect ledger_text().contains("Problem: office")
    scenarios.main_host().run_function(() => io.rename("away", "office"))
    wait(2m)
    save("now", "back")
    wait(2s)
    expect bodies() == ["back"] and not ledger_text().contains("Problem")
  }))
}

fn make_folders(path: Path) {
  scenarios.main_host().run_function(() => io.make_folders(path))
}

fn remove_tree(path: Path) {
  scenarios.main_host().run_function(() => io.remove_tree(path))
}

test "an unplugged disk is a problem in the ledger, and an order still goes" with scenarios {
  path = each("media/usb/photos", "/here/media/usb/photos")
  at_station(with_folders(prompt, [("photos", path)]), () => {
    make_folders("media/usb/photos")
    look_once()
    remove_tree(if each(true, false) { "media/usb" } else { "media" })
    write_sized("order.txt", 100)
    expect try_once().exit_code == 1 and costs() == [215] and has_problem("photos")
  })
}

test "a watcher starts without a disk, and sends its files once it's plugged in" with scenarios {
  at_station(with_folders(prompt, [("photos", "media/usb/photos")]), () => {
    while_watching(() => {
      expect has_problem("photos")
      write_file("media/usb/photos/a.png", footage(50))
      wait(10m)
      expect costs().size == 1 and not has_problem("")
    })
  })
}

test "a folder whose path is blocked, and not missing, still stops the start" with scenarios {
  folders: List<(Text, Text)> = [("photos", "media/usb/photos"), ("tally", "yards/north/tally")]
  at_station(with_folders(prompt, folders), () => {
    if each(true, false) {
      make_folders("yards/north/tally")
      scenarios.main_host().run_function(() => file_details.chmod("yards", 0))
    } else {
      write_file("yards", "not a folder")
    }

    expect try_once().exit_code == 2
  })
}

test "a payroll stops holding up the map once its disk is unplugged" with scenarios {
  set_time_limit(120s)
  at_station(with_folders(prompt, [("books", "media/usb/books")]), () => {
    wait_until(march(1, "22:00"))
    write_file("media/usb/books/pay.xlsx", footage(9200))
    write_sized("map.pdf", 5000)
    while_watching(() => {
      wait_until(march(1, "23:05"))
      expect ledger_says("map.pdf", "has to go first")
      scenarios.main_host().run_function(() => io.rename("media/usb", "away"))
      wait(11m)
      expect costs() == [5114] and has_problem("books")
    })
  })
}

test "pieces carry on while the original's folder is away" with scenarios {
  with_film_started(12_000, link => {
    scenarios.main_host().run_function(() => io.rename("office", "away"))
    expect link.run_at(2, "23:00", exit_code: 1) == ["film.mp4 at 8877 for 3249"]
  })
}

test "the depot and the folders have to be apart" with scenarios {
  (folders, depot): (List<(Text, Text)>, Str) = each(
    ([("office", "office")], "office/depot"),
    ([("office", "depot/outbox")], "depot"),
    ([("office", "office"), ("again", "office/a")], "depot"),
  )

  at_station(Settings { ..mixed, folders: Map.of_pairs(folders) }, () => {
    result = run_command("--config worth.json --depot {depot}")
    expect result.exit_code == 2 and result.stderr.contains("overlap")
  })
}

table Spot | path: Str {
  media    | "media"
  usb      | "media/usb"
  photos   | "media/usb/photos"
  muster   | "media/usb/photos/2027/muster"
  photos2  | "media/usb/photos2"
  yards    | "office/yards/north/tally"
  in_depot | "depot/old/copies"
}

fn is_below(path: Str, folder: Str) -> Bool { "{path}/".starts_with("{folder}/") }

test "however much of the folders' paths is there, the office's files go unless there's an overlap" (
  first: Spot,
  second: Spot,
) with scenarios {
  set_time_limit(120s)
  spelled = each(copy second.path, "./{second.path.replace("/", "//")}/")
  at_station(with_folders(prompt, [("first", first.path), ("second", spelled)]), () => {
    made = each("office", "media", "media/usb", "media/usb/photos")
    write_file("{made}/scratch.tmp", "ignored")
    write_sized("order.txt", 100)

    result = try_once()
    places: List<Str> = [first.path, second.path, "office", "depot"]
    if places.any(path => places.count(folder => is_below(path, folder)) > 1) {
      expect result.exit_code == 2 and result.stderr.contains("overlap") and costs().is_empty()
    } else {
      expect result.exit_code == 1 and costs() == [215]
      expect has_problem("first") == (first.path != made)
      expect has_problem("second") == (second.path != made)
    }
  })
}

test "a missing folder is refused if a link leads it into another" with scenarios {
  at_station(with_folders(prompt, [("photos", "link/usb/photos")]), () => {
    scenarios.main_host().run_function(() => file_details.make_symlink("office", "link"))
    result = try_once()
    expect result.exit_code == 2 and result.stderr.contains("overlap")
  })
}

test "an overlap that only shows once a disk is back is refused then, before anything goes twice"
    with scenarios {
  folders: List<(Text, Text)> = [
    ("photos", "media/usb/photos"),
    ("again", "/here/media/usb/photos"),
  ]
  at_station(with_folders(prompt, folders), () => {
    process = start_command(watch)
    wait(5m)
    write_file("media/usb/photos/a.png", footage(50))
    expect process.wait_for_exit(10m) == 2 and costs().is_empty()
  })
}

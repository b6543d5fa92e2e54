// A file that's only split because it has been overdue for 24 hours.
import server/scenarios { wait }
import ../helpers { FileRule, Settings, march }
import ./link { Link, at_five_pm }
import ./station {
  costs, footage, is_all_done, ledger_says, reconfigure, wait_until, while_watching, write_footage,
}

// At 17:00 there's a film of low importance, which is due at 18:00. All else is overdue at once.
fn with_late_film(size: Size, scene: fn(edit Link)) {
  settings = Settings {
    smallest_piece: 500,
    longest_delay: "0s",
    rules: [FileRule { files: "*.mp4", importance: :low, longest_delay: "1h" }],
  }

  at_five_pm(settings, link => {
    write_footage("film.mp4", size)
    scene(edit link)
  })
}

// Saves the database at 17:00, and returns what a run then releases.
fn Link.save_herd(edit self, day: Int, size: Size = 1500) -> List<Text> {
  if day > 1 { wait_until(march(day, "17:00")) }
  write_footage("herd.db", size, seed: day)
  @run_at(day, "17:01")
}

const herd = "herd.db for 1614"

test "a film that never fits behind the database is split, once it's a day overdue" with scenarios {
  with_late_film(9000, link => {
    expect link.save_herd(1).is_empty() and link.run_at(1, "23:00") == [herd]
    expect link.run_at(2, "05:30").is_empty() and link.save_herd(2).is_empty()
    expect link.run_at(2, "23:00") == [herd, "film.mp4 at 0 for 7386"]
    expect link.run_at(3, "05:30") == ["film.mp4 at 7264 for 1000"]
    expect link.save_herd(3) == ["film.mp4 at 8139 for 986"]
    expect link.run_at(3, "23:00") == [herd]
    expect link.has("film.mp4", footage(9000)) and is_all_done()
  })
}

test "without smallest_piece, a film that's a day overdue keeps waiting for room" with scenarios {
  with_late_film(9000, link => {
    reconfigure(settings => settings.smallest_piece = none)
    for day in 1..=3 {
      expect link.save_herd(day) + link.run_at(day, "23:00") + link.run_at(day + 1, "05:30")
        == [herd]
      expect ledger_says("film.mp4", "not enough is left")
    }
  })
}

test "a film that's a day overdue goes whole if it fits, even with no byte to spare"
    with scenarios {
  size = each(9000, 9885)
  with_late_film(Size(size), link => {
    expect link.save_herd(1) + link.run_at(1, "23:00") == [herd]
    expect link.run_at(2, "05:30").is_empty() and link.run_at(2, "17:00").is_empty()
    expect link.run_at(2, "23:00") == ["film.mp4 for {size + 115}"] and is_all_done()
  })
}

test "behind a database that leaves some of each night, a film of any size arrives" (
  is_ending: Bool,
) with scenarios {
  set_time_limit(120s)
  (film, database) = (each(1..=30) * 700, each(1500, 4000, 7000))
  with_late_film(0, link => {
    if is_ending {
      write_footage("film.mp4", 300)
      expect link.run_at(1, "19:00").size == 1
    }

    write_footage("film.mp4", film)

    // The first night may be lost. Each other carries all that's left, but for the headers.
    nights = 1 + film.ceil_div(9400 - database)
    for day in 1..=nights {
      write_footage("herd.db", database, seed: day)
      _ = link.run_at(day, "23:00") + link.run_at(day + 1, "05:30")
    }

    expect link.has("film.mp4", footage(film))
  })
}

test "a running watcher cuts a piece just as the film has been overdue for 24 hours"
    with scenarios {
  with_late_film(9000, link => {
    film_rule = FileRule { files: "*.mp4", importance: :low, longest_delay: "7h" }
    reconfigure(settings => settings.rules = [film_rule])
    expect link.save_herd(1) + link.run_at(1, "23:00") == [herd]
    expect link.save_herd(2) + link.run_at(2, "23:59") == [herd]
    wait(20s)
    while_watching(() => {
      expect costs().is_empty() and ledger_says("film.mp4", "not enough is left")
      wait_until(march(3, "00:00") + 5s)
      expect costs() == [7386]
    })
  })
}

test "a late film's piece goes before a map, unless it's too small to cut" with scenarios {
  with_late_film(9000, link => {
    expect link.save_herd(1) + link.run_at(1, "23:00") == [herd]
    reconfigure(settings => settings.rules.push(FileRule { files: "*.pdf", longest_delay: "7d" }))
    write_footage("map.pdf", 100)
    (size, sent, progress): (Size, List<Text>, Str) = each(
      (1500, [herd, "film.mp4 at 0 for 7386"], "7.3 kB"),
      (8500, ["herd.db for 8614", "map.pdf for 213"], "0 B"),
    )

    expect link.save_herd(2, size) + link.run_at(2, "23:00") == sent
    expect ledger_says("film.mp4", "going in pieces, {progress} of 9.0 kB released")
  })
}

test "however late it is, a file isn't split if a day has room for it" with scenarios {
  (size, rest): (Size, List<Text>) = each((886, []), (887, ["film.mp4 at 0 for 886"]))
  with_late_film(size, link => {
    write_footage("herd.db", 9000)
    expect link.run_at(3, "05:30") == ["herd.db for 9114"] + rest
  })
}

test "until its first piece, a late film is only listed as going in pieces overnight"
    with scenarios {
  with_late_film(9000, link => {
    no_room = "not enough is left of this period's allowance"
    write_footage("herd.db", 8500, seed: 1)
    expect link.run_at(1, "23:00") == ["herd.db for 8614"]
    expect link.run_at(2, "19:00").is_empty() and ledger_says("film.mp4", no_room)

    wait_until(march(2, "22:00"))
    write_footage("herd.db", 8500, seed: 2)
    expect link.run_at(2, "23:00") == ["herd.db for 8614"]
    expect ledger_says("film.mp4", "going in pieces, 0 B of 9.0 kB released")
    expect link.run_at(3, "06:00").is_empty() and ledger_says("film.mp4", no_room)
  })
}

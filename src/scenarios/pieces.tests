// A file that goes in pieces.
import file_details
import server/scenarios { write_file }
import ../helpers { Settings, march }
import ./link { at_five_pm, with_film_started }
import ./station {
  depot_extras, footage, has_problem, is_all_done, ledger_says, ledger_text, splitting, wait_until,
  while_watching, write_footage,
}

test "a film goes in five pieces, over three nights" with scenarios {
  at_five_pm(splitting(film_delay: "7d"), link => {
    write_footage("film.mp4", 25_000)
    expect link.run_at(1, "18:00").is_empty()
    expect ledger_says("film.mp4", "  going in pieces, 0 B of 25.0 kB released")
    expect ledger_says("film.mp4", " 25.1 kB  normal") and depot_extras().is_empty()
    expect link.run_at(1, "23:00") == ["film.mp4 at 0 for 9000"]
    expect ledger_says("film.mp4", "  going in pieces, 8.9 kB of 25.0 kB released")
    expect ledger_says("film.mp4", " 16.2 kB  normal")
    expect link.run_at(2, "05:30") == ["film.mp4 at 8877 for 1000"]
    expect link.run_at(2, "12:00").is_empty()
    expect link.run_at(2, "23:00") == ["film.mp4 at 9751 for 9000"]
    expect link.run_at(3, "05:30") == ["film.mp4 at 18625 for 1000"]
    expect link.far_end.files.is_empty()
    expect link.run_at(3, "23:00") == ["film.mp4 at 19498 for 5629"]
    expect link.has("film.mp4", footage(25_000)) and is_all_done()
  })
}

test "pieces come from one copy, and a later edit goes after the last" with scenarios {
  at_five_pm(splitting(film_delay: "7d"), link => {
    write_footage("film.mp4", 12_000)
    expect link.run_at(1, "23:00") == ["film.mp4 at 0 for 9000"]
    wait_until(march(2, "00:00"))
    (edited, next) = each(
      (footage(12_300), "film.mp4 from 12000 for 510"),
      (footage(5000, seed: 1), "film.mp4 for 5115"),
    )

    write_file("office/film.mp4", edited)
    expect link.run_at(2, "05:30") == ["film.mp4 at 8877 for 1000"]
    expect ledger_text().count("film.mp4") == 1 and ledger_says("film.mp4", "Mon 08 Mar 17:00")
    expect link.run_at(2, "23:00") == ["film.mp4 at 9751 for 2375", next]
    expect link.has("film.mp4", edited) and is_all_done()
  })
}

test "a piece goes after a payroll, and before a map only if the film can't wait" with scenarios {
  (film_delay, sent): (Str, List<Text>) = each(
    ("7d", ["pay.xlsx for 3115", "map.pdf for 2114", "film.mp4 at 0 for 3771"]),
    ("1h", ["pay.xlsx for 3115", "film.mp4 at 0 for 5885"]),
  )

  at_five_pm(splitting(film_delay), link => {
    write_footage("film.mp4", 25_000)
    write_footage("pay.xlsx", 3000)
    write_footage("map.pdf", 2000)
    expect link.run_at(1, "23:00") == sent
    expect ledger_says("map.pdf", "not enough is left") == (film_delay == "1h")
  })
}

test "no piece is cut while a payroll waits for the last tenth, or if it would be too small"
    with scenarios {
  (payroll_size, sent): (Size, List<Text>) =
    each((9200, ["pay.xlsx for 9315", "film.mp4 at 0 for 685"]), (9300, ["pay.xlsx for 9415"]))
  at_five_pm(splitting(film_delay: "1h"), link => {
    write_footage("film.mp4", 25_000)
    write_footage("pay.xlsx", payroll_size)
    expect link.run_at(1, "23:00").is_empty()
    expect link.run_at(2, "05:30") == sent
  })
}

test "the last of an overdue film goes by day" with scenarios {
  at_five_pm(splitting(film_delay: "1h"), link => {
    write_footage("film.mp4", 10_300)
    expect link.run_at(1, "18:00").is_empty()
    expect link.run_at(1, "23:00") == ["film.mp4 at 0 for 9000"]
    expect link.run_at(2, "05:30") == ["film.mp4 at 8877 for 1000"]
    expect link.run_at(2, "06:00") == ["film.mp4 at 9751 for 675"]
    expect link.has("film.mp4", footage(10_300)) and is_all_done()
  })
}

test "a file that can wait is only split with the setting, if it costs more than both allowances"
    with scenarios {
  usual = splitting(film_delay: "7d")
  (settings, size, reason): (Settings, Size, Str) = each(
    (
      Settings { ..usual, smallest_piece: none },
      25_000,
      "larger than any period's allowance, so it can't be sent",
    ),
    (usual, 9885, "is kept for files that fall due"),
    (Settings { ..usual, day_allowance: 26_000 }, 25_000, "not enough is left"),
  )

  at_five_pm(settings, link => {
    write_footage("film.mp4", size)
    expect link.run_at(1, "23:00").is_empty() and ledger_says("film.mp4", reason)
  })
}

test "a change that waited behind the last piece goes before another file's piece, or a map"
    with scenarios {
  at_five_pm(splitting(film_delay: "1h"), link => {
    write_footage("film.mp4", 12_000)
    expect link.run_at(1, "23:00") == ["film.mp4 at 0 for 9000"]
    write_footage("film.mp4", 5000, seed: 1)
    (name, size, next): (Str, Size, List<Text>) =
      each(("herd.db", 15_000, ["herd.db at 0 for 636"]), ("map.pdf", 4000, []))
    write_footage(name, size)
    expect link.run_at(2, "23:00") == ["film.mp4 at 8877 for 3249", "film.mp4 for 5115"] + next
  })
}

test "a running watcher sends each piece on time, and holds a film that's still changing"
    with scenarios {
  set_time_limit(120s)
  at_five_pm(splitting(film_delay: "7d"), link => {
    wait_until(march(1, "22:58"))
    write_footage("film.mp4", 10_300)
    while_watching(() => {
      for (day, clock_time, sent) in [
        (1, "23:02", 0),
        (1, "23:03", 9000),
        (2, "05:29", 0),
        (2, "05:30", 1000),
      ] {
        wait_until(march(day, clock_time) + 5s)
        expect link.take_parcels().sum(each => each.size) == sent
      }
    })
  })
}

table Obstacle | exit_code: Int | reason: Str {
  small_disk   | 1              | "no room for a copy"
  size_limit   | 1              | "no room for a copy"
  unreadable   | 0              | "it can't be read"
}

test "a film that can't be copied holds up neither a map nor another's piece" (obstacle: Obstacle)
    with scenarios {
  at_five_pm(splitting(film_delay: "1h"), link => {
    write_footage("film.mp4", 200_000)
    write_footage("herd.db", 15_000)
    write_footage("map.pdf", 2000)
    host = scenarios.main_host()
    match obstacle {
      :small_disk => host.edit_disk(disk => disk.free_bytes = 275_000)
      :size_limit => host.edit_disk(disk => disk.max_file_size = 100_000)
      :unreadable => host.run_function(() => file_details.chmod("office/film.mp4", 0))
    }

    expect link.run_at(1, "23:00", obstacle.exit_code)
      == ["map.pdf for 2114", "herd.db at 0 for 6886"]
    expect ledger_says("film.mp4", obstacle.reason) and depot_extras().size == 1
  })
}

test "a copy that can't be read is kept for later, and holds nothing up" with scenarios {
  with_film_started(each(12_000, 25_000), link => {
    [path] = depot_extras() else panic("there's one copy")
    write_footage("map.pdf", 7000)
    scenarios.main_host().edit_disk(disk => disk.denied = [path])
    expect link.run_at(2, "23:00", exit_code: 1) == ["map.pdf for 7114"]
    expect ledger_says("film.mp4", "its copy in the depot") and has_problem("copy")
    scenarios.main_host().edit_disk(disk => disk.denied = [])
    expect link.run_at(3, "23:00")[0].starts_with("film.mp4 at 8877")
  })
}

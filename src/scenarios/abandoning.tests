// When the rest of a file's pieces is abandoned. full_disk.tests has those that make room.
import server/scenarios { CommandResult }
import ../helpers { Settings, march }
import ./link { at_five_pm, with_film_started }
import ./station {
  at_station, collect, depot_extras, footage, is_all_done, ledger_says, reconfigure, splitting,
  try_once, wait_until, write_footage,
}

test "a log that's cut short abandons its pieces, and goes as an ending of what did arrive"
    with scenarios {
  at_five_pm(splitting(film_delay: "7d"), link => {
    write_footage("bore.csv", 300)
    expect link.run_at(1, "17:00") == ["bore.csv for 414"]
    wait_until(march(1, "18:00"))
    write_footage("bore.csv", 25_000)
    expect link.run_at(1, "18:01").is_empty() and ledger_says("bore.csv", "0 B of 24.7 kB")
    expect link.run_at(1, "23:00") == ["bore.csv from 300 at 300 for 9000"]
    expect ledger_says("bore.csv", "8.8 kB of 24.7 kB") and link.has("bore.csv", footage(300))
    wait_until(march(2, "00:00"))
    write_footage("bore.csv", 400)
    expect link.run_at(2, "05:30") + link.run_at(2, "05:31") == ["bore.csv from 300 for 306"]
    expect link.has("bore.csv", footage(400)) and is_all_done()
  })
}

test "a more important file takes over the pieces, until it's deleted" with scenarios {
  at_five_pm(splitting(film_delay: "7d"), link => {
    write_footage("film.mp4", 25_000)
    expect link.run_at(1, "23:00") == ["film.mp4 at 0 for 9000"]
    film_copy = depot_extras()
    wait_until(march(2, "00:00"))
    write_footage("herd.db", 15_000, seed: 1)
    expect link.run_at(2, "05:30") == ["herd.db at 0 for 1000"]
    expect link.far_end.aside["office/herd.db"].size == 878
    scenarios.remove_file("office/herd.db")
    expect link.run_at(2, "23:00") == ["film.mp4 at 8877 for 9000"]
    expect not ledger_says("herd.db", "") and depot_extras() == film_copy
  })
}

test "no more goes of a file that's deleted or ignored, not even its last piece" with scenarios {
  with_film_started(each(9900, 25_000), link => {
    if each(true, false) {
      scenarios.remove_file("office/film.mp4")
    } else {
      reconfigure(settings => settings.ignore = ["*.mp4"])
    }

    expect link.run_at(2, "23:00").is_empty() and is_all_done()
  })
}

test "a file that's back before its next piece carries on" with scenarios {
  with_film_started(12_000, link => {
    scenarios.remove_file("office/film.mp4")
    expect link.run_at(2, "12:00").is_empty() and ledger_says("film.mp4", "going in pieces")
    write_footage("film.mp4", 12_000)
    expect link.run_at(2, "23:00") == ["film.mp4 at 8877 for 3249"]
    expect link.run_at(4, "23:00").is_empty() and is_all_done()
  })
}

test "a file is only abandoned once it has settled at fewer bytes than remain" with scenarios {
  with_film_started(25_000, link => {
    // Its edits are seven hours apart, so it takes until 10:30 to settle.
    (size, run_time, sent): (Size, Str, Str) = each(
      (16_122, "23:00", "film.mp4 at 0 for 9000"),
      (16_123, "23:00", "film.mp4 at 8877 for 9000"),
      (16_122, "05:30", "film.mp4 at 8877 for 1000"),
    )

    write_footage("film.mp4", size, seed: 1)
    expect link.run_at(2, run_time) == [sent] and ledger_says("film.mp4", "Mon 08 Mar 17:00")
    expect depot_extras().size == 1
  })
}

test "removing the setting abandons the pieces, and the file keeps its deadline" with scenarios {
  with_film_started(12_000, link => {
    reconfigure(settings => settings.smallest_piece = none)
    expect link.run_at(2, "12:00").is_empty() and depot_extras().is_empty()
    expect ledger_says("film.mp4", "Mon 08 Mar 17:00  larger than any")
    reconfigure(settings => settings.smallest_piece = 500)
    expect link.run_at(2, "23:00") == ["film.mp4 at 0 for 9000"]
  })
}

test "a file starts again if its copy is lost or damaged" with scenarios {
  with_film_started(each(12_000, 25_000), link => {
    [path] = depot_extras() else panic("there's one copy")
    if each(true, false) {
      scenarios.remove_file(path)
    } else {
      scenarios.main_host().edit_disk(disk => disk.files[path][each(0, 11_999)] ^= 1)
    }

    expect link.run_at(2, "23:00") == ["film.mp4 at 0 for 9000"]
    expect ledger_says("film.mp4", "Mon 08 Mar 17:00  going in pieces, 8.9 kB of")
  })
}

test "the log tells a piece from the last piece, and says when the rest is abandoned"
    with scenarios {
  at_station(Settings { longest_delay: "0s", smallest_piece: 500 }, () => {
    lines = [
      "released a piece of office/film.mp4 as 0000000001.parcel, 9000 bytes",
      "released the last piece of office/film.mp4 as 0000000002.parcel, 3249 bytes",
      "released a piece of office/film.mp4 as 0000000003.parcel, 9000 bytes",
      "abandoned the rest of the pieces of office/film.mp4",
    ]

    for night in 1..=4 {
      if night == 1 { write_footage("film.mp4", 12_000) }
      if night == 3 { write_footage("film.mp4", 25_000, seed: 1) }
      if night == 4 { scenarios.remove_file("office/film.mp4") }
      wait_until(march(night, "23:00"))
      expect try_once() == CommandResult { exit_code: 0, stderr: "{lines[night - 1]}\n" }
      _ = collect()
    }
  })
}

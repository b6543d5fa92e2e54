// Files that are deleted, ignored or brought back.
import file_details
import io
import server/scenarios { wait, write_file }
import ../helpers { Settings, march }
import ./link { Link, with_film_started }
import ./station {
  at_station, bodies, configure, costs, footage, is_all_done, ledger_says, ledger_text, look_once,
  mixed, prompt, try_once, wait_until, while_watching, write_footage, write_sized,
}

test "a file that's removed, or whose folder is moved away, leaves the ledger" with scenarios {
  at_station(mixed, () => {
    for name in ["a", "old/b", "c"] { write_file("office/{name}", "text") }
    while_watching(() => {
      scenarios.main_host().run_function(() => io.remove("office/a"))
      wait(2s)
      expect not ledger_says("a", "") and ledger_says("old/b", "")
      scenarios.main_host().run_function(() => io.rename("office/old", "old"))
      wait(2s)
      expect not ledger_says("old/b", "") and ledger_says("c", "")
    })
  })
}

test "a waiting file isn't sent once it's ignored, even if its folder can't be listed"
    with scenarios {
  at_station(mixed, () => {
    write_file("office/home/diary", "private")
    look_once()
    configure(Settings { ..mixed, ignore: ["diary"] })
    scenarios.main_host().run_function(() => file_details.chmod("office/home", 0o300))
    wait(24h)
    expect try_once().exit_code == 1 and bodies().is_empty()
    expect ledger_text().contains("Nothing is waiting")
  })
}

test "an hourly backup goes each night, whether it's saved in place or deleted and made again"
    with scenarios {
  set_time_limit(120s)
  at_station(Settings { day_allowance: 20_000_000, night_allowance: 200_000_000 }, () => {
    is_deleted = each(true, false)
    var sent = List<(Moment, Int)>()
    for hour in 0..120 {
      for minute in [0, 1, 10, 40] {
        now = march(1, "09:00") + 1h * hour + 1m * minute
        wait_until(now)
        if minute == 0 and is_deleted { scenarios.remove_file("office/backup.zip") }
        if minute == 1 {
          write_file("office/backup.zip", List.filled(500_000, u8(hour)))
        }

        look_once()
        for cost in costs() { sent.push((now, cost)) }
      }
    }

    expect sent == [2, 3, 4, 5, 6].map(day => (march(day, "05:40"), 500_119))
  })
}

test "a deleted file keeps its deadline if it's found again within a day, and not if it's later"
    with scenarios {
  at_station(Settings { longest_delay: "2h" }, () => {
    var link = Link {}
    write_footage("a", 2000)
    expect link.run_at(1, "09:00").is_empty() and ledger_says("a", "Mon 01 Mar 11:00")
    scenarios.remove_file("office/a")
    expect link.run_at(1, "10:00").is_empty() and is_all_done()

    (day, clock_time) = each((1, "12:00"), (2, "10:06"))
    wait_until(march(day, clock_time))
    write_footage("a", 100, seed: 1)
    look_once()
    if day == 1 {
      expect costs() == [207]
    } else {
      expect costs().is_empty() and ledger_says("a", "Tue 02 Mar 12:06")
    }
  })
}

test "a film that's abandoned while it's gone starts again with its old deadline" with scenarios {
  with_film_started(25_000, link => {
    scenarios.remove_file("office/film.mp4")
    expect link.run_at(2, "05:30").is_empty() and is_all_done()
    write_footage("film.mp4", 25_000)
    expect link.run_at(2, "12:00").is_empty()
    expect ledger_says("film.mp4", "Mon 08 Mar 17:00")
  })
}

test "a file that the config leaves out for a while is a new change when it's brought back"
    with scenarios {
  at_station(prompt, () => {
    var link = Link {}
    write_sized("map.pdf", 100)
    look_once()
    configure(
      each(
        Settings { ..prompt, ignore: ["*.pdf"] },
        Settings { ..prompt, folders: Map.of_pairs([("shed", "office")]) },
      )
    )

    expect link.run_at(1, "10:00").is_empty()
    configure(prompt)
    expect link.run_at(1, "11:00").is_empty() and ledger_says("map.pdf", "Mon 08 Mar 11:00")
  })
}

test "a renamed file goes as a new one, and costs nothing when it gets its old name back"
    with scenarios {
  at_station(prompt, () => {
    var link = Link {}
    write_footage("a", 100)
    expect link.run_at(1, "09:00") == ["a for 207"]
    scenarios.main_host().run_function(() => io.rename("office/a", "office/b"))
    expect link.run_at(1, "10:00") == ["b for 207"] and link.has("b", footage(100))
    scenarios.main_host().run_function(() => io.rename("office/b", "office/a"))
    expect link.run_at(1, "11:00").is_empty()
    expect ledger_text().contains(": 414 B of 1.0 kB released")
    expect ledger_text().contains("Nothing is waiting.")
  })
}

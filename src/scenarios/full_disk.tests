// A depot whose disk is short of room.
import io
import server/scenarios { wait, write_file }
import ../helpers { Settings, march }
import ./link { at_five_pm, with_film_started }
import ./station {
  at_station, bodies, collect, costs, depot_extras, is_all_done, ledger_says, ledger_text,
  look_once, mixed, pause_at_each, reconfigure, splitting, try_once, wait_until, write_footage,
  write_sized,
}

fn set_free_bytes(count: Int) {
  scenarios.main_host().edit_disk(disk => disk.free_bytes = count)
}

test "a parcel that the disk has no room for doesn't hold up a more urgent one" with scenarios {
  at_station(Settings { ..mixed, day_allowance: 1_000_000 }, () => {
    write_file("office/wages", "w".repeat(500_000))
    look_once()
    wait(5m)
    write_file("office/now", "order")
    scenarios.main_host().edit_disk(disk => disk.free_bytes = 400_000)
    expect try_once().exit_code == 1 and bodies() == ["order"]
    expect ledger_says("wages", "disk") and ledger_text().contains("Problem")
    scenarios.main_host().edit_disk(disk => disk.free_bytes = 600_000)
    look_once()
    expect bodies().size == 1
  })
}

test "a deleted film's copy makes room for the database, and one that's still wanted stays"
    with scenarios {
  set_time_limit(120s)
  settings = Settings {
    day_allowance: 1_000_000,
    night_allowance: 10_000_000,
    smallest_piece: 500_000,
    longest_delay: "0s",
  }

  at_station(settings, () => {
    write_sized("film.mp4", 50_000_000)
    set_free_bytes(65_000_000)
    wait_until(march(1, "23:00"))
    look_once()
    expect costs() == [9_000_000]

    set_free_bytes(2_000_000)
    is_deleted = each(true, false)
    if is_deleted { scenarios.remove_file("office/film.mp4") }
    wait_until(march(2, "09:00"))
    write_sized("herd.db", 3_000_000)
    wait(1h)
    look_once()
    expect costs().is_empty()

    wait_until(march(2, "23:00"))
    exit_code = try_once().exit_code
    if is_deleted {
      expect costs() == [3_000_117] and exit_code == 0 and is_all_done()
    } else {
      expect costs().is_empty() and exit_code == 1 and depot_extras().size == 1
      expect ledger_says("herd.db", "the depot's disk has no room")
    }
  })
}

type FilmFate = deleted | ignored | cut_short | still_being_cut | edited | untouched

test "however full the disk is, just abandoned copies make room for a parcel or another copy" (
  fate: FilmFate,
) with scenarios {
  set_time_limit(120s)
  with_film_started(200_000, link => {
    film_copy = depot_extras()
    (name, size, sent, spare): (Str, Size, Str, Int) = each(
      ("bore.csv", 2000, "bore.csv for 2115", 6885),
      ("pay.xlsx", 2000, "pay.xlsx for 2115", 6885),
      ("map.pdf", 2000, "map.pdf for 2114", 6886),
      ("herd.db", 15_000, "herd.db at 0 for 9000", 0),
    )

    write_footage(name, size)
    if fate is :still_being_cut { wait_until(march(2, "22:59")) }
    match fate {
      :deleted => scenarios.remove_file("office/film.mp4")
      :ignored => reconfigure(settings => settings.ignore = ["*.mp4"])
      :cut_short | :still_being_cut => write_footage("film.mp4", 20_000)
      :edited => write_footage("film.mp4", 200_000, seed: 1)
      :untouched => {}
    }

    set_free_bytes(each(60_000, 0))
    if fate is :deleted | :ignored | :cut_short {
      // What's left of a film that was cut short starts again, if the night still has room.
      var expected: List<Text> = [sent]
      if fate is :cut_short and spare > 0 { expected.push("film.mp4 at 0 for {spare}") }
      expect link.run_at(2, "23:00") == expected and not depot_extras().has(film_copy[0])
    } else {
      expect link.run_at(2, "23:00", exit_code: 1).is_empty() and depot_extras() == film_copy
    }
  })
}

test "a deleted film's copy is freed from a full disk, wherever the run before was cut off"
    with scenarios {
  set_time_limit(120s)
  at_five_pm(Settings { ..splitting(film_delay: "7d"), night_allowance: 100_000 }, link => {
    write_sized("film.mp4", each(150_000, 200_000))  // The second piece may be the last.
    scenarios.main_host().run_function(() => io.sync_tree("."))
    wait_until(march(1, "23:00"))
    look_once()
    expect costs() == [90_000]
    wait(24h)
    _ = pause_at_each(250, try_once, () => scenarios.power_loss())
    _ = collect()
    if not depot_extras().any(path => path.ends_with(".copy")) { return }

    scenarios.remove_file("office/film.mp4")
    write_footage("bore.csv", 2000)
    set_free_bytes(0)
    expect link.run_at(3, "23:00") == ["bore.csv for 2115"] and is_all_done()
  })
}

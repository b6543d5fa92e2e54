// A clock that has gone back, or was ahead.
import server/scenarios { run_command, start_command, wait, write_file }
import ../helpers { march }
import ./draws { Document, Length, Minutes }
import ./link { Link }
import ./station {
  at_station, bodies, costs, has_problem, ledger_says, ledger_text, look_once, mixed, once,
  pause_at_each, prompt, save, saved_state, station_time, try_once, wait_until, watch, write_sized,
}

test "a clock that has gone back gives no allowance, until the operator vouches for it"
    with scenarios {
  at_station(mixed, () => {
    scenarios.move_clock(24h * 365)
    write_file("office/now-a", "a".repeat(500))
    look_once()
    scenarios.move_clock(24h * -365)
    write_file("office/now-b", "b".repeat(500))
    wait(24h)
    expect try_once().exit_code == 1 and ledger_text().contains("--clock-is-right")
    expect run_command("{once} --clock-is-right").exit_code == 0
    expect bodies() == ["a".repeat(500)]
    wait(24h)
    look_once()
    expect bodies() == ["b".repeat(500)]
  })
}

const ten_years = 24h * 3653

test "nothing goes while the clock is years behind, so the day isn't overspent" with scenarios {
  at_station(prompt, () => {
    write_sized("a", 100)
    look_once()
    expect costs() == [207]
    scenarios.move_clock(-ten_years)
    write_sized("b", 600)
    for _ in 0..2 {
      expect try_once().exit_code == 1 and costs().is_empty()
      expect has_problem("Mon 01 Mar 09:00 2027") and has_problem("--clock-is-right")
      expect ledger_says("b", "Mon 01 Mar 09:00 OVERDUE  the clock")
    }

    scenarios.move_clock(ten_years)
    wait_until(march(1, "11:00"))
    look_once()
    expect costs() == [707] and not has_problem("")
    wait(5m)
    write_sized("c", 600)
    look_once()
    expect costs().is_empty() and ledger_says("c", "not enough is left")
    expect ledger_text().contains(": 914 B of")
  })
}

test "a waiting file keeps its deadline through a clock that's years behind" with scenarios {
  at_station(prompt, () => {
    wait_until(march(2, "08:00"))
    look_once()
    wait_until(march(2, "09:00"))
    write_sized("photo.jpg", 700)
    wait(1h)
    look_once()
    scenarios.move_clock(-ten_years)
    _ = try_once()
    scenarios.move_clock(ten_years)
    wait(1h)
    look_once()
    expect costs().is_empty() and ledger_says("photo.jpg", "Tue 09 Mar 09:00  it can wait")
  })
}

test "one start with --clock-is-right ends the hold, if the recorded time was wrong"
    with scenarios {
  at_station(prompt, () => {
    scenarios.move_clock(ten_years)
    look_once()
    scenarios.move_clock(-ten_years)
    wait_until(march(1, "11:00"))
    write_sized("order.txt", 200)
    expect try_once().exit_code == 1 and costs().is_empty()
    expect run_command("{once} --clock-is-right").exit_code == 0 and costs() == [315]
    wait(5m)
    write_sized("a", 100)
    look_once()
    expect costs() == [207]
  })
}

test "a clock that's set back by half an hour holds nothing" with scenarios {
  at_station(prompt, () => {
    write_sized("a", 100)
    look_once()
    expect costs() == [207]
    scenarios.move_clock(-30m)
    write_sized("b", 600)
    look_once()
    expect costs() == [707] and ledger_text().contains(": 914 B of")
  })
}

// From a minute to 16 years.
type Doublings = Int where 0 <= it <= 23

// An edit, and later a run. A `slip` has its clock that much more than an hour before the last run
// that had the right time.
data Visit { document: Document, length: Length, after: Minutes, slip: Doublings? }

type Visits = List<Visit> where it.size <= 8

test "a slow clock that's put right overspends no true period, and moves no deadline" (
  visits: Visits,
) with scenarios {
  set_time_limit(120s)
  at_station(mixed, () => {
    var link = Link {}, last_right = station_time()
    look_once()
    for at, visit in visits {
      write_file("office/{visit.document.file}", "{at}".repeat(visit.length + 400))
      wait(1m * visit.after)
      if visit.slip is some(doublings) {
        before = saved_state().waiting()
        error = station_time() - last_right + 1h + 1m * (1 << doublings)
        scenarios.move_clock(-error)
        exit_code = try_once().exit_code
        scenarios.move_clock(error)
        for name, since in saved_state().waiting() {
          expect 0s <= since - (before.get(name) else last_right) < 1s
        }

        expect costs().is_empty() and exit_code == 1 and ledger_says(visit.document.file, "clock")
      } else {
        last_right = station_time()
        look_once()
        link.send()
      }
    }

    link.use_a_night()
    link.catch_up(["now", "wages", "letter"])
  })
}

type Restart = never_stops | stops_first | loses_power_first | loses_power_meanwhile

test "a watcher that has been idle is held by a slow clock, and carries on when it's right" (
  restart: Restart,
) with scenarios {
  set_time_limit(120s)
  at_station(mixed, () => {
    process = start_command(watch)
    wait(3h + 5m)
    if restart is :stops_first {
      process.signal(:term)
      expect process.wait_for_exit(10s) == 0
    }

    if restart is :loses_power_first { scenarios.power_loss() }

    // Only a power cut may lose the latest time, and then only some minutes of it.
    error = if restart is :loses_power_first { 75m } else { 65m }
    scenarios.move_clock(-error)
    wait(1m)
    if restart is :loses_power_meanwhile { scenarios.power_loss() }
    if restart is not :never_stops { _ = start_command(watch) }
    wait(5s)
    save("now", "one")
    wait(1m)
    expect bodies().is_empty() and ledger_says("now", "clock")
    scenarios.move_clock(error)
    wait(1m)
    expect bodies() == ["one"] and not has_problem("")
  })
}

test "nothing is released if the clock goes back at any point before the payment is saved"
    with scenarios {
  set_time_limit(120s)
  at_station(mixed, () => {
    look_once()
    write_file("office/now", "one")
    (_, was_paid) = pause_at_each(200, try_once, () => {
      scenarios.move_clock(-2h)
      saved_state().next_number > 1
    })

    if was_paid == false { expect bodies().is_empty() }
    scenarios.move_clock(2h)
    look_once()
    expect bodies() == ["one"]
  })
}

import ./helpers { march, period_at, small_tariff, time_of_day }

// South Australia is 9.5 hours ahead of UTC, and 10.5 in summer.
fn adelaide(night_starts: Str, night_ends: Str) -> Tariff {
  Tariff {
    ..small_tariff(),
    night_starts: time_of_day(night_starts),
    night_ends: time_of_day(night_ends),
    zone: zone.parse_posix("ACST-9:30ACDT,M10.1.0,M4.1.0/3") else panic("it's a valid rule"),
  }
}

test "a night runs through midnight, from its first moment to just before the day's" {
  night = Period {
    start: march(1, "23:00"),
    end: march(2, "06:00"),
    is_night: true,
    allowance: 10_000,
  }

  day = Period {
    start: march(2, "06:00"),
    end: march(2, "23:00"),
    is_night: false,
    allowance: 1000,
  }

  expect period_at(each(night.start, march(2, "00:00"), night.end - 1ms)) == night
  expect period_at(each(day.start, day.end - 1ms)) == day
}

test "periods follow the local clock" {
  period = adelaide("01:00", "06:00").period_at(march(1, "15:00"))
  expect period.is_night and period.start == march(1, "14:30") and period.end == march(1, "19:30")
}

test "a year has one day and one night for each date, even if daylight saving meets a boundary" {
  tariff = each(adelaide("02:30", "06:00"), adelaide("23:00", "02:30"), adelaide("00:00", "12:00"))
  first = tariff.period_at(march(1, "00:00"))
  var period = first
  for _ in 0..2 * 365 {
    expect tariff.period_at(period.end - 1ms) == period
    next = tariff.period_at(period.end)
    expect next.start == period.end and next.is_night != period.is_night
    period = next
  }

  expect period.start == first.start + 24h * 365
}

// True if a clock that shows this time has passed the night's start more lately than its end.
fn shows_night(tariff: Tariff, shown: TimeOfDay) -> Bool {
  ms_since(tariff.night_starts, shown) < ms_since(tariff.night_ends, shown)
}

fn ms_since(earlier: TimeOfDay, shown: TimeOfDay) -> Int {
  (shown.ms_since_midnight() - earlier.ms_since_midnight()).floor_mod(24h.ms())
}

// On 3 October 2027, Adelaide's clocks go from 02:00 to 03:00.
test "when the clocks skip an hour, the night's allowance is still only for the night's hours" {
  hours = ["01:30", "02:00", "02:15", "02:45", "03:00", "03:15"]
  (starts, ends) = (each(hours), each(hours))
  if starts == ends { return }
  tariff = adelaide(starts, ends)
  jump = time.parse("2027-10-02T16:30:00Z") else panic("it's a valid time")
  var starts_of_periods = Set<Moment>()
  for quarter in -24..72 {
    now = jump + 15m * quarter
    period = tariff.period_at(now)
    expect period.is_night == shows_night(tariff, tariff.zone.to_local(now).time)
    starts_of_periods.add(period.start)
  }

  // That's the period that these 24 hours begin in, and no more than one new day and one new night.
  expect starts_of_periods.size <= 3
}

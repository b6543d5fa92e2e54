import ./helpers { march, period_at, small_tariff, time_of_day }

// South Australia is 9.5 hours ahead of UTC, and 10.5 in summer.
fn adelaide(night_starts: Str, night_ends: Str) -> Tariff {
  Tariff {
    ..small_tariff(),
    night_starts: time_of_day(night_starts),
    night_ends: time_of_day(night_ends),
    zone: zone.parse_posix("ACST-9:30ACDT,M10.1.0,M4.1.0/3") else panic("it's a valid rule"),
  }
}

test "a night runs through midnight, from its first moment to just before the day's" {
  night = Period {
    start: march(1, "23:00"),
    end: march(2, "06:00"),
    is_night: true,
    allowance: 10_000,
  }

  day = Period {
    start: march(2, "06:00"),
    end: march(2, "23:00"),
    is_night: false,
    allowance: 1000,
  }

  expect period_at(each(night.start, march(2, "00:00"), night.end - 1ms)) == night
  expect period_at(each(day.start, day.end - 1ms)) == day
}

test "periods follow the local clock" {
  period = adelaide("01:00", "06:00").period_at(march(1, "15:00"))
  expect period.is_night and period.start == march(1, "14:30") and period.end == march(1, "19:30")
}

test "a year has one day and one night for each date, even if daylight saving meets a boundary" {
  tariff = each(adelaide("02:30", "06:00"), adelaide("23:00", "02:30"), adelaide("00:00", "12:00"))
  first = tariff.period_at(march(1, "00:00"))
  var period = first
  for _ in 0..2 * 365 {
    expect tariff.period_at(period.end - 1ms) == period
    next = tariff.period_at(period.end)
    expect next.start == period.end and next.is_night != period.is_night
    period = next
  }

  expect period.start == first.start + 24h * 365
}

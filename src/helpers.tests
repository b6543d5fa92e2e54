import time
import zone { Zone }
import ./tariff { Period, Tariff }

// Returns a moment in March 2027, in UTC, as in `march(2, "23:00")`.
pub fn march(day: Int, clock_time: Str) -> Moment {
  time.parse("2027-03-{day.zero_pad(2)}T{clock_time}:00Z") else panic("it's a valid time")
}

pub fn time_of_day(text: Str) -> time.TimeOfDay {
  time.TimeOfDay.parse(text) else panic("it's a valid time of day")
}

// 1,000 bytes for each day, and 10,000 for each night from 23:00 to 06:00 UTC.
pub fn small_tariff() -> Tariff {
  Tariff {
    day_allowance: 1000,
    night_allowance: 10_000,
    night_starts: time_of_day("23:00"),
    night_ends: time_of_day("06:00"),
    zone: Zone.new_utc(),
  }
}

pub fn period_at(now: Moment) -> Period { small_tariff().period_at(now) }

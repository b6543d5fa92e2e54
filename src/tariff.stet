// The satellite plan. Time is cut into day periods and overnight periods by the local clock, and
// each period has its own allowance.
import time { Date, TimeOfDay }
import zone { LocalTime, Zone }

pub data Tariff {
  day_allowance: Size,
  night_allowance: Size,
  night_starts: TimeOfDay,
  night_ends: TimeOfDay,
  zone: Zone,
} where night_starts != night_ends

// One day or one night. It includes its start, and not its end.
pub data Period { start: Moment, end: Moment, is_night: Bool, allowance: Size }

pub fn Period.has(self, moment: Moment) -> Bool { @start <= moment < @end }

pub fn Tariff.period_at(self, now: Moment) -> Period {
  claim result.start <= now < result.end
  claim result.allowance == if result.is_night { @night_allowance } else { @day_allowance }

  boundaries = @boundaries_around(now)
  current =
    boundaries.last_where(boundary => boundary.at <= now) else panic("the date is too early")
  next = boundaries.first_where(boundary => boundary.at > now) else panic("the date is too late")
  allowance = if current.starts_night { @night_allowance } else { @day_allowance }
  Period { start: current.at, end: next.at, is_night: current.starts_night, allowance }
}

data Boundary { at: Moment, starts_night: Bool }

// Returns the boundaries from two days before `now` to two days after it, in order.
fn Tariff.boundaries_around(self, now: Moment) -> List<Boundary> {
  today = @zone.to_local(now).date
  var boundaries = List<Boundary>()
  for days in -2..=2 {
    date = today.plus_days(days) else panic("the clock is within years 1 to 9998")
    boundaries.push(Boundary { at: @moment_of(date, @night_starts), starts_night: true })
    boundaries.push(Boundary { at: @moment_of(date, @night_ends), starts_night: false })
  }

  boundaries.sort_by(boundary => boundary.at)
  boundaries
}

// Gives each date exactly one moment for a time of day, even if the clocks show it twice or skip
// it, so that daylight saving never makes an extra period.
fn Tariff.moment_of(self, date: Date, time_of_day: TimeOfDay) -> Moment {
  match @zone.to_moment(LocalTime { date, time: time_of_day }) {
    :unique(moment) | :ambiguous(moment, _) | :skipped(_, moment) => moment
  }
}

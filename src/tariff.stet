// The satellite plan. Time is cut into day periods and overnight periods by the local clock, and
// each period has its own allowance.
import time { Date, TimeOfDay }
import zone { LocalTime, Zone }

pub data Tariff {
  day_allowance: Size,
  night_allowance: Size,
  night_starts: TimeOfDay,
  night_ends: TimeOfDay,
  zone: Zone,
} where night_starts != night_ends

// One day or one night. It includes its start, and not its end.
pub data Period { start: Moment, end: Moment, is_night: Bool, allowance: Size }

pub fn Period.has(self, moment: Moment) -> Bool { @start <= moment < @end }

pub fn Tariff.period_at(self, now: Moment) -> Period {
  claim result.start <= now < result.end
  claim result.allowance == if result.is_night { @night_allowance } else { @day_allowance }

  boundaries = @boundaries_around(now)
  start = boundaries.filter(at => at <= now).max() else panic("the date is too early")
  end = boundaries.filter(at => at > now).min() else panic("the date is too late")
  is_night = @is_night_at(@zone.to_local(start).time)
  allowance = if is_night { @night_allowance } else { @day_allowance }
  Period { start, end, is_night, allowance }
}

fn Tariff.is_night_at(self, shown: TimeOfDay) -> Bool {
  if @night_starts < @night_ends {
    @night_starts <= shown < @night_ends
  } else {
    not (@night_ends <= shown < @night_starts)
  }
}

// Returns the moments at which a night starts or ends, from two days before `now` to two after it.
fn Tariff.boundaries_around(self, now: Moment) -> List<Moment> {
  today = @zone.to_local(now).date
  var boundaries = List<Moment>()
  for days in -2..=2 {
    date = today.plus_days(days) else panic("the clock is within years 1 to 9998")
    boundaries.push(@moment_of(date, @night_starts))
    boundaries.push(@moment_of(date, @night_ends))
  }

  boundaries
}

// Gives each date exactly one moment for a time of day, so that daylight saving never makes an
// extra period. That's the first if the clocks show it twice, and their jump if they skip it.
fn Tariff.moment_of(self, date: Date, time_of_day: TimeOfDay) -> Moment {
  match @zone.to_moment(LocalTime { date, time: time_of_day }) {
    :unique(moment) | :ambiguous(moment, _) => moment
    :skipped(before_jump, after_jump) => {
      jump = @zone.next_change(before_jump) else panic("clocks only skip a time at a change")
      min(jump, after_jump)
    }
  }
}

// The satellite plan. Time is cut into day periods and overnight periods by the local clock, and
// each period has its own allowance.
import time { Date, DayNumber, TimeOfDay }
import zone { LocalTime, Zone }

pub data Tariff {
  day_allowance: Size,
  night_allowance: Size,
  night_starts: TimeOfDay,
  night_ends: TimeOfDay,
  zone: Zone,
} where night_starts != night_ends

// One day or one night. It includes its start, and not its end.
pub data Period { start: Moment, end: Moment, is_night: Bool, allowance: Size }

pub fn Period.has(self, moment: Moment) -> Bool { @start <= moment < @end }

// True if a night starts or ends at this moment.
spec fn Tariff.is_boundary(self, moment: Moment) -> Bool {
  any day: DayNumber {
    moment == @moment_of(day, @night_starts) or moment == @moment_of(day, @night_ends)
  }
}

// A Zone may be a little over a week from UTC. So a date that's this many days away is sure to be
// on its own side of now, and one that's three times as far can't have the nearest boundary.
const sure_days = 9

// The bounds of a local date in any zone, in microseconds.
spec fn earliest_on(day: Int) -> Int { (day - (sure_days - 1)) * 24h.micros() }
spec fn latest_on(day: Int) -> Int { (day + sure_days) * 24h.micros() }

pub fn Tariff.period_at(self, now: Moment) -> Period {
  claim result.start <= now < result.end
  claim result.allowance == if result.is_night { @night_allowance } else { @day_allowance }
  claim result.is_night == @is_night_at(@zone.to_local(result.start).time)

  // It runs from one boundary to the very next.
  claim @is_boundary(result.start) and @is_boundary(result.end)
  claim every moment: Moment {
    if result.start < moment < result.end { not @is_boundary(moment) }
  }

  today = now.seconds().floor_div(24h.seconds())
  var start = @moment_of(today - sure_days, @night_starts)
  var end = @moment_of(today + sure_days, @night_starts)
  for day in today - 3 * sure_days..today + 3 * sure_days {
    // The first guesses keep the period short enough that no date outside the loop's can fall in
    // it.
    invariant earliest_on(today - sure_days) <= start.micros()
      and end.micros() <= latest_on(today + sure_days)

    invariant every earlier: DayNumber {
      if earlier < day {
        not (start < @moment_of(earlier, @night_starts) < end)
          and not (start < @moment_of(earlier, @night_ends) < end)
      }
    }

    (night, morning) = (@moment_of(day, @night_starts), @moment_of(day, @night_ends))
    if night <= now { start = max(start, night) } else { end = min(end, night) }
    if morning <= now { start = max(start, morning) } else { end = min(end, morning) }
  }

  is_night = @is_night_at(@zone.to_local(start).time)
  allowance = if is_night { @night_allowance } else { @day_allowance }
  Period { start, end, is_night, allowance }
}

// Every moment of a period gets that same period, so asking again never gives a fresh allowance.
// Any other moment's period doesn't overlap it.
pub proof fn Tariff.periods_are_fixed(self, first: Moment, second: Moment) {
  claim if @period_at(first) returns period and @period_at(second) returns other {
    if period.has(second) {
      other == period
    } else {
      other.end <= period.start or other.start >= period.end
    }
  }
}

fn Tariff.is_night_at(self, shown: TimeOfDay) -> Bool {
  if @night_starts < @night_ends {
    @night_starts <= shown < @night_ends
  } else {
    not (@night_ends <= shown < @night_starts)
  }
}

// Gives each date exactly one moment for a time of day, so that daylight saving never makes an
// extra period. That's the first if the clocks show it twice, and their jump if they skip it.
fn Tariff.moment_of(self, day: DayNumber, time_of_day: TimeOfDay) -> Moment {
  claim earliest_on(day) <= result.micros() <= latest_on(day)
  claim every moment: Moment {
    wall = LocalTime { date: Date.from_day_number(day), time: time_of_day }
    if 0 < wall.date.year < 9999 and @zone.shows(moment, wall) {
      @zone.shows(result, wall) and result <= moment
    }
  }

  match @zone.to_moment(LocalTime { date: Date.from_day_number(day), time: time_of_day }) {
    :unique(moment) | :ambiguous(moment, _) => moment
    :skipped(before_jump, after_jump) => {
      jump = @zone.next_change(before_jump) else after_jump
      min(jump, after_jump)
    }
  }
}

// What a waiting file would cost to send, and whether it's split. No other module decides that.
import ./config { Config }
import ./parcel { Parcel }
import ./plan { Progress }
import ./tariff { Period }

pub const overdue_before_split = 24h

type Splitting =
  | unsplit              // Splitting is off, or a day has room for it.
  | once_late(Progress)  // Only a night has room for it. It goes unsplit if it ever fits.
  | always(Progress)     // No period has room for it, or its pieces have started.

// `cost` is the size of the one parcel that would carry all that the file has to send. That's a
// piece if it's always split, and otherwise the whole file or its ending.
pub type Weight { pub readonly cost: Size, splitting: Splitting }

// Weighs a whole file or an ending, none of which has gone. Returns none if it's too large to
// count.
pub fn Weight.of(made: Parcel, config: Config) -> Weight? {
  cost = try Size.of(made.cost())
  if config.smallest_piece is none or cost <= config.tariff.day_allowance {
    return Weight { cost, splitting: :unsplit }
  }

  rest = made.cut(made.end() - made.from())
  rest_cost = try Size.of(rest.cost())
  progress = progress_of(rest, rest_cost, is_started: false)
  if cost <= config.tariff.night_allowance {
    Weight { cost, splitting: :once_late(progress) }
  } else {
    Weight { cost: rest_cost, splitting: :always(progress) }
  }
}

// Weighs all that remains of a file whose pieces have started.
pub fn Weight.of_rest(rest: Parcel) -> Weight {
  cost: Size = rest.cost()
  Weight { cost, splitting: :always(progress_of(rest, cost, is_started: true)) }
}

fn progress_of(rest: Parcel, cost: Size, is_started: Bool) -> Progress {
  (released, remaining) = (rest.from() - (rest.follows?.size else 0), rest.end() - rest.from())
  Progress { released, remaining, header_size: cost - remaining, is_started }
}

// Returns none unless the file is split at this moment, should it not fit.
pub fn Weight.split_at(self, now: Moment, period: Period, deadline: Moment) -> Progress? {
  match @splitting {
    :unsplit => none
    :once_late(progress) => if period.is_night and now - deadline >= overdue_before_split {
      progress
    } else {
      none
    }
    :always(progress) => progress
  }
}

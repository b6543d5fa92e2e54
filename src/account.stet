// What has been spent of the allowances. Every byte is paid for here before it's released.
import bytes { Bytes }
import ./tariff { Period, Tariff }

data Spending { period_end: Moment, bytes: Size }

// Nothing is ever forgotten, so a clock that's set back can't find a period unspent. It only grows
// by two entries a day.
pub type Account { history: List<Spending> = [] }

pub Account is Bytes

pub data OverAllowance {}

pub fn Account.new() -> Account { Account {} }

// Counts what was paid in every period that ends after this one starts. That's usually just this
// one. But if the hours or the time zone have changed, it includes any period that overlaps, and if
// the clock has gone back, all the later ones.
pub fn Account.spent(self, period: Period) -> Int {
  claim result == @counted(period)

  @history.sum(entry => if entry.period_end > period.start { Int(entry.bytes) } else { 0 })
}

// What `spent` has to return, in arithmetic that can't overflow.
pub spec fn Account.counted(self, period: Period) -> Int {
  @history.sum(entry => if entry.period_end <= period.start { 0 } else { entry.bytes })
}

// True if nothing that `earlier` counts against any period has been given back.
pub spec fn Account.keeps_spending_of(self, earlier: Account) -> Bool {
  every period: Period { @counted(period) >= earlier.counted(period) }
}

pub fn Account.left(self, period: Period) -> Size {
  claim result == max(period.allowance - @counted(period), 0)

  Size(max(period.allowance - @spent(period), 0))
}

pub fn Account.pay(edit self, period: Period, bytes: Size) {
  require period.start < period.end
  claim succeeds == ((old self).counted(period) + bytes <= period.allowance)
  claim if fails { self == old self }
  claim if succeeds { @counted(period) == (old self).counted(period) + bytes }

  // No allowance is ever given back, and the bytes count however the periods are redrawn later.
  claim @keeps_spending_of(old self)
  claim every other: Period {
    if succeeds and other.start < period.end {
      @counted(other) == (old self).counted(other) + bytes
    }
  }

  if bytes > period.allowance - @spent(period) { fail OverAllowance {} }
  if @history.last() is some(latest) and latest.period_end == period.end {
    @history[@history.size - 1].bytes += bytes
  } else {
    @history.push(Spending { period_end: period.end, bytes })
  }
}

// Returns true if bytes were paid for in a later period, so the clock is wrong now or was then.
pub fn Account.is_ahead_of(self, next_period: Period) -> Bool {
  @history.any(entry => entry.period_end >= next_period.end)
}

// Counts what was paid for at dates that haven't come yet as this period's, so that it stops
// counting when this period ends. Only the operator can say that those dates were wrong.
pub fn Account.trust_clock(edit self, period: Period) {
  require period.start < period.end
  claim every other: Period {
    if other.start < period.end { @counted(other) == (old self).counted(other) }
  }

  claim every later: Period {
    if later.start >= period.end { @counted(later) == 0 }
  }

  @history =
    @history.map(entry => Spending { ..entry, period_end: min(entry.period_end, period.end) })
}

// Only here for its claim, which puts the periods and the account together. However the clock jumps
// about, the payments that are accepted at the moments of one period add up to within its
// allowance.
pub fn never_overspends(tariff: Tariff, moment: Moment, attempts: [(Moment, Size)]) -> Bool {
  claim result

  watched = tariff.period_at(moment)
  var account = Account.new(), paid = 0
  for (now, bytes) in attempts {
    invariant paid <= account.counted(watched) and paid <= watched.allowance

    period = tariff.period_at(now)

    // A payment at a moment of `watched` is made against `watched` itself.
    proof tariff.periods_are_fixed(moment, now)
    account.pay(period, bytes) catch _ { continue }
    if watched.has(now) { paid += bytes }
  }

  paid <= watched.allowance
}

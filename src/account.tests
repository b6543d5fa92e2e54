import ./helpers { march, period_at, small_tariff, time_of_day }
import ./tariff { Tariff }

test "an allowance can be spent to the last byte, and no further" {
  day = period_at(march(1, "12:00"))
  var account = Account.new()
  account.pay(day, 600)
  expect account.pay(day, 401) fails OverAllowance {}
  account.pay(day, 400)
  expect account.left(day) == 0 and account.history.size == 1
}

test "each period starts afresh, and nothing carries over" {
  var account = Account.new()
  account.pay(period_at(march(1, "12:00")), 600)
  expect account.left(period_at(march(1, "23:00"))) == 10_000
  expect account.left(period_at(march(2, "06:00"))) == 1000
}

test "setting the clock back gives no new allowance" {
  var account = Account.new()
  account.pay(period_at(march(9, "12:00")), 600)
  expect account.left(period_at(each(march(8, "12:00"), Moment.epoch() + 12h))) == 400
}

test "changing the hours gives no new allowance, and a lower one leaves nothing" {
  noon = march(1, "12:00")
  var account = Account.new()
  account.pay(period_at(noon), 600)
  moved = Tariff { ..small_tariff(), night_starts: time_of_day("22:00") }
  expect account.left(moved.period_at(noon)) == 400
  expect account.left(Tariff { ..small_tariff(), day_allowance: 500 }.period_at(noon)) == 0
}

type Hour = Int where 0 <= it < 72
type Cost = Int where 0 <= it <= 4000

test "however the clock jumps, what's paid in a period is within its allowance" (
  attempts: List<(Hour, Cost)>,
) {
  var account = Account.new(), paid = List<(Moment, Int)>()
  for (hour, cost) in attempts {
    now = march(1, "00:00") + 1h * hour
    period = period_at(now)
    account.pay(period, cost) catch _ { continue }
    paid.push((now, cost))
    expect paid.sum(((at, size)) => if period.has(at) { size } else { 0 }) <= period.allowance
  }
}

// The order of parcels and pieces, against a slow model.
import server/scenarios
import ../helpers { FileRule, march, period_at }
import ../plan { Importance }
import ./draws { Hundreds }
import ./link { at_five_pm }
import ./station { ledger_says, reconfigure, splitting, write_sized }

table Patience | hours: Int {
  hour         | 1
  small_hours  | 10
  morning      | 16
  next_night   | 33
  week         | 168
}

data Drawn { hundreds: Hundreds, importance: Importance, patience: Patience }

// A file in a slow model of the order, which is written from README.md and not from the plan.
data Modeled { name: Text, size: Int, importance: Importance, deadline: Moment, at: Int? = none }

fn Modeled.is_split(self) -> Bool { @at is not none or 104 + "{@size}".size + @size > 10_000 }

fn Modeled.may_be_cut(self, now: Moment) -> Bool {
  @is_split() or (@deadline + 24h <= now and @cost() > 1000)
}

fn Modeled.header_size(self) -> Int {
  104 + "{@size}".size + if @is_split() { `,"at":`.size + "{@at else 0}".size } else { 0 }
}

fn Modeled.cost(self) -> Int { @header_size() + @size - (@at else 0) }

fn Modeled.summary(self, cost: Int) -> Text {
  if @is_split() { "{@name} at {@at else 0} for {cost}" } else { "{@name} for {cost}" }
}

// Returns what a run releases, and takes that from the `waiting` files and from what's `left`.
fn model_run(edit waiting: List<Modeled>, edit left: Int, now: Moment) -> List<Text> {
  period = period_at(now)
  reserve = if period.end - now > 30m { 1000 } else { 0 }
  next_night = period_at(period.end).end
  var sent = List<Text>(), is_held = false
  for is_urgent in [true, false] {
    place = waiting.filter(file => (not period.is_night or file.deadline < next_night) == is_urgent)
    queue = place.sorted_by(file => if file.deadline <= now {
      (0, -file.importance.weight, file.deadline)
    } else {
      weighted = file.cost() * 100 / file.importance.weight
      (if file.deadline < period.end { 1 } else { 2 }, weighted, file.deadline)
    })

    for file in queue {
      spare = left - file.cost()
      is_due = file.deadline < period.end
      may_go = if period.is_night {
        spare >= reserve and not is_held
      } else {
        spare >= 500 and file.cost() <= 10 * file.importance.daytime_percent
      }

      if spare >= 0 and (is_due or may_go) {
        sent.push(file.summary(file.cost()))
        left = spare
        waiting.retain(other => other.name != file.name)
      } else if spare >= 0 and is_urgent {
        is_held = true
      }
    }

    if not period.is_night or is_held { continue }
    if not is_urgent and waiting.any(file => file.cost() <= left) { continue }
    for file in place.sorted_by(each => (-each.importance.weight, each.at is none, each.deadline)) {
      piece = Modeled { ..file, at: file.at else 0 }
      size = left - reserve - piece.header_size()
      edit cut = waiting.first_where(other => other.name == file.name) else continue
      if not file.may_be_cut(now) or size < 500 { continue }
      sent.push(piece.summary(left - reserve))
      cut.at = (file.at else 0) + size
      left = reserve
    }
  }

  sent
}

test "over three nights, parcels and pieces go just as a slow model says" (drawn: [Drawn; 5])
    with scenarios {
  set_time_limit(120s)
  at_five_pm(splitting(film_delay: "7d"), link => {
    var waiting = List<Modeled>(), left = 0
    for at, name in ["a", "b", "c", "d", "e"] {
      Drawn { hundreds, importance, patience } = drawn[at]
      rule = FileRule { files: name, importance, longest_delay: "{patience.hours}h" }
      reconfigure(settings => settings.rules.push(rule))
      deadline = march(1, "17:00") + 1h * patience.hours
      waiting.push(Modeled { name, size: hundreds * 100, importance, deadline })
    }

    for file in waiting { write_sized(file.name, Size(file.size)) }
    for day in 1..=3 {
      for (date, clock_time, fresh) in [
        (day, "23:00", 10_000),
        (day + 1, "05:30", 0),
        (day + 1, "06:00", 1000),
      ] {
        if fresh > 0 { left = fresh }
        expected = model_run(edit waiting, edit left, march(date, clock_time))
        expect link.run_at(date, clock_time) == expected
        for file in waiting { expect ledger_says(file.name, "") }
      }
    }
  })
}

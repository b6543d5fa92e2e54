import ./helpers { march, period_at, small_tariff }

const noon = march(1, "12:00")

fn page_of(waiting: List<Entry>, problems: List<Text> = []) -> Text {
  Ledger { now: noon, period: period_at(noon), spent: 250, problems, waiting }.page(small_tariff())
}

fn entry(name: Str, deadline: Moment, reason: Reason) -> Entry {
  Entry { name, size: 1500, importance: :normal, deadline, reason }
}

test "the ledger gives the allowances and any problems" {
  expect page_of([], ["yards: no such file or folder"]) == """
    Daytime until Mon 01 Mar 23:00: 250 B of 1.0 kB released.
    Overnight until Tue 02 Mar 06:00: 10.0 kB to come.
    Problem: yards: no such file or folder

    Nothing is waiting.

    """
}

test "waiting files are listed by when they're due" {
  page = page_of([
    entry("a", noon + 24h, :being_edited(noon + 5m)),
    entry("b", noon, :decided(:no_room)),
  ])
  expect page.lines()[3..] == [
    "FILE    SIZE  IMPORTANCE  DUE                       WHY IT'S WAITING",
    "b     1.5 kB  normal      Mon 01 Mar 12:00 OVERDUE  not enough is left of this period's allowance",
    "a     1.5 kB  normal      Tue 02 Mar 12:00          likely to change again; ready if left until Mon 01 Mar 12:05",
  ]
}

test "no name can add a line to the ledger" (name: Text, reason: Reason) {
  expect page_of([entry("\n{name}", noon, reason)], ["\n{name}"]).lines().size == 6
}

test "every waiting file has a line of its own, whatever its reason" (reasons: List<Reason>) {
  waiting = List.filled_by(reasons.size, at => entry("file-{at}", noon, reasons[at]))
  lines = page_of(waiting).lines().map(line => copy line)
  for each in waiting {
    expect lines.count(line => line.starts_with("{each.name} ")) == 1
  }
}

import ./helpers { march, period_at }

const noon = march(1, "12:00")
const midnight = march(2, "00:00")
const next_week = march(8, "12:00")

fn terms_at(now: Moment, left: Size) -> Terms {
  period = period_at(now)
  Terms { now, period, left, next_period: period_at(period.end), smallest_piece: 500 }
}

fn file(name: Str, cost: Size, deadline: Moment, importance: Importance = :normal) -> Candidate {
  Candidate { name, cost, importance, deadline }
}

fn outcome(files: [Candidate], terms: Terms) -> Text {
  decide(files, terms).map(decision => "{decision.file.name}:{decision.verdict.name}").join(" ")
}

test "a file is held back until it settles or falls due" {
  (settles_at, deadline) = each((noon, next_week), (next_week, noon))
  timing = Timing { waiting_since: noon - 1h, settles_at, deadline }
  expect not timing.is_ready(terms_at(noon - 1ms, 0)) and timing.is_ready(terms_at(noon, 0))
}

test "a busy file that would fall due by day is ready once, as the night ends" {
  ending = terms_at(march(2, "05:30"), 0)
  busy = Timing { waiting_since: noon, settles_at: next_week, deadline: noon + 24h }
  expect busy.is_ready(ending) and not busy.is_ready(terms_at(ending.now - 1ms, 0))
  expect not Timing { ..busy, deadline: march(2, "23:00") }.is_ready(ending)
  expect not Timing { ..busy, waiting_since: ending.now }.is_ready(ending)
}

test "an overdue file goes before a smaller and more important one that can wait" {
  files = [file("soon", 10, noon + 1ms, :high), file("late", 995, noon, :low)]
  expect outcome(files, terms_at(noon, 1000)) == "late:send soon:no_room"
}

test "an overdue file that doesn't fit holds nothing up" {
  files = [file("big", 900, noon - 2h), file("small", 400, noon - 1h), file("soon", 100, noon + 1h)]
  expect outcome(files, terms_at(noon, 500)) == "big:no_room small:send soon:send"
}

test "overdue files go by importance, and then by how late they are" {
  files = [file("a", 1, noon - 1h), file("b", 2, noon - 2h), file("c", 3, noon, :high)]
  expect outcome(files, terms_at(noon, 1000)) == "c:send b:send a:send"
}

test "other files go by their size for their importance, after any that fall due in the period" {
  files = [
    file("photo", 30, next_week, :low),
    file("letter", 200, next_week),
    file("wages", 2500, next_week, :high),
    file("order", 4000, midnight + 1h, :low),
  ]

  expect outcome(files, terms_at(midnight, 10_000))
    == "order:send letter:send wages:send photo:send"
}

test "at night, files that fall due in the coming day go after tonight's and before the rest" {
  files = [
    file("next-night", 1, march(2, "23:00"), :high),
    file("morning", 300, march(2, "06:00")),
    file("evening", 2000, march(2, "22:59"), :high),
    file("tonight", 4000, march(2, "05:59"), :low),
  ]

  expect outcome(files, terms_at(midnight, 10_000))
    == "tonight:send evening:send morning:send next-night:send"
}

test "by day, a file that falls due in the coming night has no better place" {
  files = [file("tonight", 10, midnight), file("later", 9, next_week)]
  expect outcome(files, terms_at(noon, 1000)) == "later:send tonight:send"
}

test "only a file that needs tonight holds up those after it, as it waits for the last half hour" {
  (deadline, others) = each((noon + 24h, "behind_urgent"), (next_week, "send"))
  files = [file("a", 9500, deadline, :high), file("b", 960, deadline), file("c", 970, next_week)]
  expect outcome(files, terms_at(midnight, 10_000)) == "a:keeping_reserve b:{others} c:{others}"
}

test "by day, a file that can wait for night only goes if it's small for its importance" {
  (importance, largest) = each((Importance.low, 0), (Importance.normal, 10), (Importance.high, 100))
  terms = terms_at(noon, 1000)
  expect outcome([file("a", Size(largest), next_week, importance)], terms) == "a:send"
  expect outcome([file("a", Size(largest + 1), next_week, importance)], terms)
    == "a:cheaper_overnight"
}

test "files that can wait leave half of the day's allowance" {
  files = [file("a", 10, next_week), file("b", 10, next_week)]
  expect outcome(files, terms_at(noon, 510)) == "a:send b:cheaper_overnight"
}

test "files that can wait leave a tenth of the night's allowance, until its last half hour" {
  files = [file("a", 9001, next_week)]
  expect outcome([file("a", 9000, next_week)], terms_at(midnight, 10_000)) == "a:send"
  expect outcome(files, terms_at(march(2, "05:29"), 10_000)) == "a:keeping_reserve"
  expect outcome(files, terms_at(march(2, "05:30"), 10_000)) == "a:send"
}

test "the reserve is still kept if less is left than was planned" {
  terms = terms_at(midnight, 10_000)
  [decision] = decide([file("a", 5000, next_week)], terms) else panic("there's one file")
  expect decision.verdict_with(6000, terms) is :send
  expect decision.verdict_with(5999, terms) is :keeping_reserve
}

test "a file doesn't wait for a night that's too small for it" {
  var terms = terms_at(noon, 1000)
  terms.next_period.allowance = 0
  expect outcome([file("a", 800, next_week, :low)], terms) == "a:send"
}

test "a file that no period has room for is told apart from one that has to wait" {
  files = [file("a", 10_000, noon), file("b", 10_001, noon)]
  expect outcome(files, terms_at(noon, 1000)) == "a:no_room b:too_large"
}

type Cost = Int where 0 <= it <= 1200
type Hours = Int where -3 <= it <= 30

test "files that can wait never change what happens to the overdue ones" (
  drawn: List<(Cost, Importance, Hours)>,
  left: Cost,
  is_night: Bool,
) {
  terms = terms_at(if is_night { midnight } else { noon }, left)
  files =
    drawn.map(((cost, importance, hours)) => file("", cost, terms.now + 1h * hours, importance))
  alone = decide(files.filter(each => each.deadline <= terms.now), terms)
  expect decide(files, terms).first_items(alone.size) == alone
}

// A split file that has 20,000 bytes to go, and a header of 100.
fn split(
  name: Str,
  deadline: Moment,
  importance: Importance = :normal,
  is_started: Bool = false,
) -> Candidate {
  progress = Progress { released: 0, remaining: 20_000, header_size: 100, is_started }
  Candidate { name, cost: 20_100, importance, deadline, split: progress }
}

fn cut_order(files: [Candidate], left: Size = 10_000) -> Text {
  cuts(files, terms_at(midnight, left)).map(each => each.name).join(" ")
}

test "a piece is cut overnight, and leaves the last tenth until the last half hour" {
  film = split("film", each(noon, next_week))
  (now, left, size): (Moment, Size, Size?) = each(
    (noon, 1000, none),
    (midnight, 10_000, 8900),
    (march(2, "05:29"), 1600, 500),
    (march(2, "05:29"), 1599, none),
    (march(2, "05:30"), 600, 500),
    (march(2, "05:30"), 599, none),
  )

  expect piece_size(film, left, terms_at(now, left)) == size
}

test "what remains of a file isn't cut if it fits, even if only in the last tenth" {
  progress = Progress { released: 9000, remaining: 9400, header_size: 100, is_started: true }
  files = [Candidate { ..file("film", 9500, next_week), split: progress }]
  expect outcome(files, terms_at(midnight, 10_000)) == "film:keeping_reserve"
  expect cut_order(files, 9500) == "" and cut_order(files, 9499) == "film"
}

test "a piece waits for each file ahead of it that fits, even if only in the last tenth" {
  splits = [split("late", noon), split("idle", next_week)]
  (deadline, order) = each((march(2, "22:59"), ""), (march(2, "23:00"), "late"))
  expect cut_order([file("a", each(200, 10_000), deadline)] + splits) == order
  expect cut_order([file("a", 10_001, deadline)] + splits) == "late idle"
}

test "the rest wait for the piece of a file that needs tonight, unless it's too small to cut" {
  (cost, verdict) = each((8400, "behind_urgent"), (8401, "send"))
  files = [split("film", noon), file("pay", Size(cost), noon + 24h), file("map", 200, next_week)]
  expect outcome(files, terms_at(midnight, 10_000)) == "film:too_large pay:send map:{verdict}"
}

test "a piece goes by its place, then importance, having started, deadline and name" {
  files = [
    split("f", next_week, :high),
    split("e", noon + 1h),
    split("d", noon + 1h),
    split("g", noon),
    split("c", noon + 2h, is_started: true),
    split("b", noon + 24h, :high),
  ]

  expect cut_order(files) == "b c g d e f"
}

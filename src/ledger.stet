// The ledger: a page of text that says what's left of the allowance, what's waiting, and why.
import printf
import unicode
import ./plan { Importance, Progress, Verdict }
import ./tariff { Period, Tariff }

pub type Reason =
  | being_edited(until: Moment)
  | decided(Verdict)
  | in_pieces(Progress)
  | changed_while_copied
  | disk_full
  | no_room_for_copy
  | copy_failed(Text)
  | behind_overdue
  | unreadable(Text)
  | clock_behind
  | outbox_locked
  | depot_failed

// `size` is the parcel's if that's known, and otherwise the file's. For a split file, it's the cost
// of what remains.
pub data Entry { name: Text, size: Int, importance: Importance, deadline: Moment, reason: Reason }

pub data Ledger {
  now: Moment,
  period: Period,
  spent: Int,
  problems: List<Text>,
  waiting: List<Entry>,
}

// The text leaves out the time now, so that it's only rewritten when there's news.
pub fn Ledger.page(self, tariff: Tariff) -> Text {
  next = tariff.period_at(@period.end)
  var page = "{title(@period)} until {local_time(@period.end, tariff)}: "
    + "{size_text(@spent)} of {size_text(@period.allowance)} released.\n"
    + "{title(next)} until {local_time(next.end, tariff)}: {size_text(next.allowance)} to come.\n"

  for problem in @problems {
    page.add("Problem: {printf.replace_control_chars(problem)}\n")
  }

  if @waiting.is_empty() { return page + "\nNothing is waiting.\n" }

  var rows: List<List<Text>> = [["FILE", "SIZE", "IMPORTANCE", "DUE", "WHY IT'S WAITING"]]
  for entry in @waiting.sorted_by(entry => (entry.deadline, entry.name[..])) {
    rows.push([
      entry.name,
      size_text(entry.size),
      entry.importance.name,
      local_time(entry.deadline, tariff) + if entry.deadline <= @now { " OVERDUE" } else { "" },
      explain(entry.reason, tariff),
    ])
  }

  page + "\n" + unicode.format_table(rows, [:left, :right])
}

fn explain(reason: Reason, tariff: Tariff) -> Text {
  match reason {
    :being_edited(until) =>
      "likely to change again; ready if left until {local_time(until, tariff)}"
    :decided(:send) => "next to go"
    :decided(:cheaper_overnight) => "it can wait for the overnight period"
    :decided(:keeping_reserve) => "the rest of tonight's allowance is kept for files that fall due"
    :decided(:behind_urgent) => "a file that's due before the next night has to go first"
    :decided(:no_room) => "not enough is left of this period's allowance"
    :decided(:too_large) => "larger than any period's allowance, so it can't be sent"
    :in_pieces(progress) => "going in pieces, {size_text(progress.released)} of "
      + "{size_text(progress.released + progress.remaining)} released"
    :changed_while_copied => "it changed while it was being copied"
    :disk_full => "the depot's disk has no room for its parcel"
    :no_room_for_copy => "the depot's disk has no room for a copy of it"
    :copy_failed(why) => "its copy in the depot can't be written or read: {why}"
    :behind_overdue => "an overdue file has to go first, and couldn't be copied yet"
    :unreadable(why) => "it can't be read: {why}"
    :clock_behind => "the clock has gone back, so nothing is being released"
    :outbox_locked => "the outbox can't be written"
    :depot_failed => "the depot can't be written"
  }
}

pub fn clock_problem(time_on_record: Moment, tariff: Tariff) -> Text {
  "the clock is more than an hour before {local_time(time_on_record, tariff)} "
    + "{tariff.zone.format("%Y", time_on_record)}, the latest time on record. "
    + "Put it right, or if it's right, restart with --clock-is-right"
}

fn title(period: Period) -> Str {
  if period.is_night { "Overnight" } else { "Daytime" }
}

fn local_time(moment: Moment, tariff: Tariff) -> Text {
  tariff.zone.format("%a %d %b %H:%M", moment)
}

pub fn size_text(bytes: Int) -> Text { printf.format_size(bytes, :decimal) }

// Decides which of the files that are ready get the allowance, and in what order.
import ./tariff { Period }

// - `weight`: how many times larger a file may be than one of low importance, and still go first.
// - `daytime_percent`: how much of the day's allowance a file may use if it could wait for night.
pub table Importance | weight: Int | daytime_percent: Int {
  low                | 1           | 0
  normal             | 10          | 1
  high               | 100         | 10
}

// How far a split file has got. `released` and `remaining` only count its own bytes that the pieces
// have to carry, and `header_size` is what its next piece adds to those.
pub data Progress { released: Size, remaining: Size, header_size: Size, is_started: Bool }

// A file that's overdue, or that seems to have stopped changing. `cost` is what it takes to send
// all that's left of it in one parcel. If that doesn't fit and it's `split`, a piece may be cut.
pub data Candidate {
  name: Text,
  cost: Size,
  importance: Importance,
  deadline: Moment,
  split: Progress? = none,
} where if split is some(progress) { cost <= progress.header_size + progress.remaining }

// `left` is what remains of this period's allowance.
pub data Terms {
  now: Moment,
  period: Period,
  left: Size,
  next_period: Period,
  smallest_piece: Size? = none,
} where now < period.end <= next_period.end

pub type Verdict =
  | send
  | cheaper_overnight
  | keeping_reserve  // It fits, but only in what's kept for files that fall due.
  | behind_urgent    // It fits, but a file before it needs tonight and hasn't gone yet.
  | no_room
  | too_large  // It's more than any period's whole allowance.

pub data Decision { file: Candidate, verdict: Verdict }

// What's to go next. If there are any `cuts`, that's a piece of one of them. Otherwise it's a batch
// of the files that the `decisions` send.
pub data Plan { terms: Terms, decisions: List<Decision>, cuts: List<Candidate> }

pub fn Plan.new(files: [Candidate], terms: Terms) -> Plan {
  Plan { terms, decisions: decide(files, terms), cuts: cuts(files, terms) }
}

pub fn Plan.is_cutting(self) -> Bool { not @cuts.is_empty() }

pub fn Plan.sends_anything(self) -> Bool {
  @is_cutting() or @decisions.any(decision => decision.verdict is :send)
}

// Returns true if something is to go that an overdue file would have gone before.
pub fn Plan.sends_what_can_wait(self) -> Bool {
  @is_cutting()
    or @decisions.any(decision => decision.verdict is :send and decision.file.deadline > @terms.now)
}

// The end of the night, when what's left of its allowance is about to be lost.
pub const last_call = 30m

pub fn Terms.is_last_call(self) -> Bool { @period.is_night and @now >= @period.end - last_call }

// The night's last tenth is kept for files that fall due, until the last call.
fn Terms.night_reserve(self) -> Size {
  if @is_last_call() { 0 } else { @period.allowance / 10 }
}

// Returns true if it's night, and a file with this deadline can't wait until the next one.
pub fn Terms.needs_tonight(self, deadline: Moment) -> Bool {
  @period.is_night and deadline < @next_period.end
}

// A file is `tonight`'s if it isn't overdue, but it's night and it can't wait until the next one.
pub table Urgency | rank: Int {
  can_wait        | 0
  tonight         | 1
  overdue         | 2
}

pub fn Terms.urgency(self, deadline: Moment) -> Urgency {
  if deadline <= @now { :overdue } else if @needs_tonight(deadline) { :tonight } else { :can_wait }
}

// `settles_at` is when the file's burst of edits will probably be over, if it's left alone.
pub data Timing { waiting_since: Moment, settles_at: Moment, deadline: Moment }

// Returns false for a file that's held back because it's likely to change again.
pub fn Timing.is_ready(self, terms: Terms) -> Bool {
  claim if @deadline <= terms.now or @settles_at <= terms.now { result }

  // A file that may change again, and can wait, only goes as a night's allowance is about to lapse.
  claim if result and terms.now < min(@settles_at, @deadline) {
    terms.period.is_night and terms.now >= terms.period.end - 30m
  }

  if @deadline <= terms.now or @settles_at <= terms.now { return true }

  // A file that never settles would otherwise fall due by day. It gets this chance only once.
  terms.is_last_call()
    and terms.needs_tonight(@deadline)
    and @waiting_since < terms.period.end - last_call
}

pub spec fn bytes_sent(decisions: [Decision]) -> Int {
  decisions.sum(decision => if decision.verdict is :send { decision.file.cost } else { 0 })
}

// True if no overdue file comes after one that can still wait, or after a less important one.
pub spec fn has_overdue_first(decisions: [Decision], terms: Terms) -> Bool {
  every at, later in decisions {
    every earlier in decisions[..at] {
      if later.file.deadline <= terms.now {
        earlier.file.deadline <= terms.now
          and earlier.file.importance.weight >= later.file.importance.weight
      }
    }
  }
}

// True if it's night, and a file with this deadline would still be on time as the next one starts.
pub spec fn Terms.can_skip_tonight(self, deadline: Moment) -> Bool {
  @period.is_night and deadline >= @next_period.end
}

// True if each file that can wait until the next night comes after all those that can't.
pub spec fn has_urgent_first(decisions: [Decision], terms: Terms) -> Bool {
  every at, later in decisions {
    every earlier in decisions[..at] {
      if terms.can_skip_tonight(earlier.file.deadline) {
        terms.can_skip_tonight(later.file.deadline)
      }
    }
  }
}

spec fn sends_all_that_cannot_skip(decisions: [Decision], terms: Terms) -> Bool {
  every at, decision in decisions {
    decision.verdict is :send
      or terms.can_skip_tonight(decision.file.deadline)
      or decision.file.cost > terms.left - bytes_sent(decisions[..at])
  }
}

// Returns a decision for each file, in the order that they should go.
pub fn decide(files: [Candidate], terms: Terms) -> List<Decision> {
  claim is_permutation(result.map(decision => decision.file), files)
  claim bytes_sent(result) <= terms.left

  claim has_overdue_first(result, terms)

  // An overdue file goes whenever it fits in what the files before it have left.
  claim every at, decision in result {
    if decision.file.deadline <= terms.now {
      (decision.verdict is :send) == (decision.file.cost <= terms.left - bytes_sent(result[..at]))
    }
  }

  claim has_urgent_first(result, terms)

  // A file that can wait until the next night only goes if each that can't goes too, or doesn't
  // fit.
  claim every sent in result {
    if sent.verdict is :send and terms.can_skip_tonight(sent.file.deadline) {
      sends_all_that_cannot_skip(result, terms)
    }
  }

  queue = files.sorted_by(file => rank(file, terms))
  var decisions = List<Decision>(), left = terms.left, is_behind_urgent = false
  for at, file in queue {
    invariant decisions.map(decision => decision.file) == queue[..at]
    invariant left == terms.left - bytes_sent(decisions)
    invariant if is_behind_urgent {
      every sent in decisions {
        sent.verdict is not :send or not terms.can_skip_tonight(sent.file.deadline)
      }
    } else if terms.period.is_night {
      sends_all_that_cannot_skip(decisions, terms)
    }

    // The rest wait for a piece of a file that needs tonight.
    is_first_of_rest = at > 0
      and terms.needs_tonight(queue[at - 1].deadline)
      and not terms.needs_tonight(file.deadline)
    if is_first_of_rest and awaits_piece(decisions, left, terms) { is_behind_urgent = true }

    verdict = verdict_for(file, left, terms, is_behind_urgent)
    if verdict is :send { left -= file.cost }
    if verdict is :keeping_reserve and terms.needs_tonight(file.deadline) {
      is_behind_urgent = true
    }

    decisions.push(Decision { file, verdict })
  }

  decisions
}

fn awaits_piece(decisions: [Decision], left: Size, terms: Terms) -> Bool {
  decisions.any(
    each => each.verdict is not :send and piece_size(each.file, left, terms) is not none
  )
}

// Returns how many of a split file's bytes go in a piece that's cut from what's `left`, or none if
// no piece is cut.
pub fn piece_size(file: Candidate, left: Size, terms: Terms) -> Size? {
  // It's only cut overnight, from a file that doesn't fit. With its header, it fills all that's
  // left but for the last tenth, or in the last half hour, all of it.
  claim if file.split is some(split) and terms.smallest_piece is some(smallest) {
    kept = if terms.now < terms.period.end - 30m { terms.period.allowance / 10 } else { 0 }
    size = left - kept - split.header_size
    if terms.period.is_night and file.cost > left and size >= smallest {
      result is some(cut) and cut == size and cut < split.remaining
    } else {
      result is none
    }
  } else {
    result is none
  }

  (split, smallest) = (try file.split, try terms.smallest_piece)
  if not terms.period.is_night or file.cost <= left { return none }
  size = left - terms.night_reserve() - split.header_size
  if size >= smallest { Size(size) } else { none }
}

// Returns the files that may have a piece cut now, before anything else goes. The piece is for the
// first of them that can be copied.
//
// A file ahead of the piece that fits has yet to go, or waits for the last tenth. Either way, no
// piece is cut until it has gone or no longer fits.
pub fn cuts(files: [Candidate], terms: Terms) -> List<Candidate> {
  claim every cut in result {
    files.has(cut) and piece_size(cut, terms.left, terms) is not none
  }

  // No piece goes ahead of a file that fits, unless that can skip tonight and the piece's file
  // can't.
  claim every cut in result {
    every file in files {
      file.cost > terms.left
        or (terms.can_skip_tonight(file.deadline) and not terms.can_skip_tonight(cut.deadline))
    }
  }

  // If nothing fits, no file that could have a piece is left out.
  claim if every file in files { file.cost > terms.left } {
    every file in files {
      piece_size(file, terms.left, terms) is none or result.has(file)
    }
  }

  if files.any(file => file.cost <= terms.left and terms.needs_tonight(file.deadline)) { return [] }
  any_fits = files.any(file => file.cost <= terms.left)
  files
    .filter(file => {
      piece_size(file, terms.left, terms) is not none
        and (terms.needs_tonight(file.deadline) or not any_fits)
    })
    .sorted_by(
      file => (
        not terms.needs_tonight(file.deadline),
        -file.importance.weight,
        file.split?.is_started != true,
        file.deadline,
        file.name[..],
      )
    )
}

// Returns the verdict when the file's turn comes, and `left` is what really remains. That isn't
// what was planned if a file before it has changed since it was weighed.
pub fn Decision.verdict_with(self, left: Size, terms: Terms) -> Verdict {
  claim if @file.deadline <= terms.now { (result is :send) == (@file.cost <= left) }
  claim if @file.deadline > terms.now and result is :send {
    @verdict is :send and @file.cost <= left
  }

  if @verdict is :send or @file.deadline <= terms.now {
    verdict_for(@file, left, terms)
  } else {
    @verdict
  }
}

// Overdue files come first, by importance and then by how late they are. Next are those that fall
// due in this period, then at night those that fall due in the coming day, and then the rest, each
// by their size for their importance.
fn rank(file: Candidate, terms: Terms) -> (Int, Int, Moment) {
  if file.deadline <= terms.now { return (0, -file.importance.weight, file.deadline) }
  weighted_cost = file.cost * (Importance.high.weight / file.importance.weight)
  if file.deadline < terms.period.end { return (1, weighted_cost, file.deadline) }
  (if terms.needs_tonight(file.deadline) { 2 } else { 3 }, weighted_cost, file.deadline)
}

// True if the file fits, and either can't wait for the next period or leaves this one's reserve.
// By day it also has to be small for its importance, unless it's too large for the night.
pub spec fn may_go(file: Candidate, left: Int, terms: Terms) -> Bool {
  (period, spare) = (terms.period, left - file.cost)
  spare >= 0
    and (file.deadline < period.end
      or if period.is_night {
        spare >= period.allowance / 10 or terms.is_last_call()
      } else {
        file.cost > terms.next_period.allowance
          or (spare >= period.allowance / 2
            and file.cost * 100 <= period.allowance * file.importance.daytime_percent)
      })
}

pub fn verdict_for(
  file: Candidate,
  left: Size,
  terms: Terms,
  is_behind_urgent: Bool = false,
) -> Verdict {
  claim if result is :send { may_go(file, left, terms) }

  period = terms.period
  fits_next_period = file.cost <= terms.next_period.allowance
  if file.cost > left {
    return if fits_next_period or file.cost <= period.allowance { :no_room } else { :too_large }
  }

  if file.deadline <= terms.now or file.deadline < period.end { return :send }

  // This file could wait, so it has to leave something for those that won't be able to.
  spare = left - file.cost
  if period.is_night {
    if spare < terms.night_reserve() { return :keeping_reserve }
    return if is_behind_urgent { :behind_urgent } else { :send }
  }

  if not fits_next_period { return :send }
  is_small = file.cost * 100 <= period.allowance * file.importance.daytime_percent
  if is_small and spare >= period.allowance / 2 { :send } else { :cheaper_overnight }
}

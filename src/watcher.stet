// One round of the work: look at the files, release what's worth sending, and write the ledger.
//
// `watcher_release` makes a plan from the files that `watcher_weigh` finds ready, and has it packed
// by `watcher_pack`, or by `watcher_pieces` if a piece is cut. It then pays for that batch, and
// plans again if need be. round.stet says what becomes of a file that's tried and doesn't go.
part watcher_look, watcher_weigh, watcher_release, watcher_pack, watcher_pieces, watcher_abandon
part watcher_report, watcher_rules

import io
import tasks
import ./config { Config, Priority }
import ./contents
import ./depot { Depot }
import ./follow { Changes }
import ./ledger { Entry, Ledger }
import ./load { Load, Packing }
import ./office
import ./parcel { Parcel }
import ./plan { Candidate, Decision, Plan, Terms, Timing }
import ./round { Round, Setback }
import ./state { Packed, Stamp, State }
import ./tariff { Period }
import ./weight { Weight, overdue_before_split }

pub type Watcher {
  pub readonly config: Config,
  depot: Depot,
  state: State,
  // It starts out true, since the last run may have ended before its save reached the disk.
  has_unsaved_edits: Bool = true,
  // The state on the disk has at least this time on record.
  saved_time: Moment,
  ledger_page: Text = "",
  // Each waiting file's weight, so that it isn't read again until it changes.
  weights: Map<Text, Weight> = Map(),
  // The folders and files that couldn't be read, and why. Each is tried again when it changes, and
  // at each full scan. One that's overdue or needs tonight is also tried before any that can wait.
  unreadable: Map<Text, Text> = Map(),
  round: Round = Round.new(),
  // With `newest_only`, the file of each parcel in this round's batches, by the parcel's number.
  new_parcels: Map<Int, Text> = Map(),
}
  // No round gives back anything that was spent, even if it fails.
  claim every method except [trust_clock] { @state.account.keeps_spending_of(old @state.account) }
  claim every method { @has_forgotten_nothing(old @state) }

pub fn Watcher.start(take config: Config, take depot: Depot) -> Watcher {
  claim if succeeds {
    any Depot.load returned loaded { result.state.account == loaded.account }
  }

  state = depot.load()
  Watcher { config, depot, saved_time: state.time_on_record, state }
}

pub fn Watcher.trust_clock(edit self) {
  terms = @terms()
  @state.trust_clock(terms.now, terms.period)
}

// `problems` are in the ledger too, if that can be written. `next_decision` is the first moment at
// which a round could do something new, if no file changes.
pub data Outcome { problems: List<Text>, next_decision: Moment }

// Returns none if the task is canceled.
pub fn Watcher.run_round(edit self, changes: Changes) -> Outcome? {
  claim never uses State.see_unchanged except [Watcher.parcel_for]
  claim never uses State.see_missing except [Watcher.look]
  claim never uses State.see_unwatched except [Watcher.look]
  claim if result is not none {
    any Watcher.ledger returned news {
      @lists_all_owed(news) and Watcher.write_ledger(news: news) called
    }
  }

  @round = Round.new()
  terms_before = @terms()
  var problems = List<Text>()
  {
    @look(changes)
    @release() catch depot.Locked(locked) {
      problems.push("the outbox can't be written: {locked.cause.unquoted()}")
      @blame_outbox()
    }

    @look_for_vanished()
    if @is_save_due(changes) { @save() }
  } catch e {
    problems.push(e.unquoted())
  }

  problems.append(@prune_outbox())  // Even a release that failed may have delivered some parcels.
  if tasks.is_canceled() { return none }
  is_clock_behind = @hold_for_clock(Clock.now())
  problems.append(@standing_problems(changes, is_clock_behind))
  news = @ledger(problems)
  @write_ledger(news, changes.everywhere) catch e { problems.push(e.unquoted()) }
  Outcome { problems, next_decision: next_decision(news.waiting, terms_before) }
}

const save_time_every = 10m

// A release saves the state itself. Edits and the time are only saved now and then, to spare the
// disk. But a time that puts the clock in doubt is saved at once, so that a restart doubts it too.
fn Watcher.is_save_due(self, changes: Changes) -> Bool {
  unsaved_time = @state.time_on_record - @saved_time
  (changes.everywhere and @has_unsaved_edits)
    or unsaved_time >= save_time_every
    or (unsaved_time > 0s and @state.doubts_clock(Clock.now()))
}

pub fn Watcher.save(edit self) {
  if @has_unsaved_edits or @saved_time != @state.time_on_record {
    @depot.save_and_clear_staging(@state)
  }

  @has_unsaved_edits = false
  @saved_time = @state.time_on_record
}

fn next_decision(waiting: [Entry], terms: Terms) -> Moment {
  var moments: List<Moment> = [terms.period.end - plan.last_call]
  for entry in waiting {
    moments.push(if entry.reason is :being_edited(until) { until } else { entry.deadline })
    moments.push(entry.deadline + overdue_before_split)
  }

  moments.filter(moment => terms.now < moment < terms.period.end).min() else terms.period.end
}

fn Watcher.terms(self) -> Terms {
  claim last Clock.now returned now and result.now == now
  claim result.period == @config.tariff.period_at(result.now)
  claim result.left == max(result.period.allowance - @state.account.counted(result.period), 0)

  now = Clock.now()
  period = @config.tariff.period_at(now)
  next_period = @config.tariff.period_at(period.end)
  left = @state.account.left(period)
  Terms { now, period, left, next_period, smallest_piece: @config.smallest_piece }
}

// One round of the work: look at the files, release what's worth sending, and write the ledger.
part watcher_pieces, watcher_rules

import io
import tasks
import ./config { Config, Priority }
import ./contents
import ./depot { Depot }
import ./follow { Changes }
import ./ledger { Entry, Ledger, Reason }
import ./office
import ./parcel { Parcel }
import ./plan { Candidate, Decision, Progress, Terms, Timing }
import ./state { Packed, Stamp, State }
import ./tariff { Period }

pub type Watcher {
  pub readonly config: Config,
  depot: Depot,
  state: State,
  // It starts out true, since the last run may have ended before its save reached the disk.
  has_unsaved_edits: Bool = true,
  // The state on the disk has at least this time on record.
  saved_time: Moment,
  ledger_page: Text = "",
  // What each waiting file's parcel would cost, so that it isn't read again until it changes.
  costs: Map<Text, Weight> = Map(),
  // Why each of these files is waiting, as of the latest round.
  reasons: Map<Text, Reason> = Map(),
  // The folders and files that couldn't be read, and why. Each is tried again when it changes, and
  // at each full scan. One that's overdue or needs tonight is also tried before any that can wait.
  unreadable: Map<Text, Text> = Map(),
  // The split files whose piece couldn't be made in this round, which goes on without them.
  passed_over: Set<Text> = Set(),
  // With `newest_only`, the file of each parcel in this round's batches, by the parcel's number.
  new_parcels: Map<Int, Text> = Map(),
}
  // No round gives back anything that was spent, even if it fails.
  claim every method except [trust_clock] { @state.account.keeps_spending_of(old @state.account) }
  claim every method { @has_forgotten_nothing(old @state) }

pub fn Watcher.start(take config: Config, take depot: Depot) -> Watcher {
  claim if succeeds {
    any Depot.load returned loaded { result.state.account == loaded.account }
  }

  state = depot.load()
  Watcher { config, depot, saved_time: state.latest_time(), state }
}

pub fn Watcher.trust_clock(edit self) {
  terms = @terms()
  @state.trust_clock(terms.now, terms.period)
}

// `problems` are in the ledger too, if that can be written. `next_decision` is the first moment at
// which a round could do something new, if no file changes.
pub data Outcome { problems: List<Text>, next_decision: Moment }

// Returns none if the task is canceled.
pub fn Watcher.run_round(edit self, changes: Changes) -> Outcome? {
  claim never uses State.see_unchanged except [Watcher.parcel_for]
  claim never uses State.see_missing except [Watcher.look]
  claim if result is not none {
    any Watcher.ledger returned news {
      @lists_all_owed(news) and Watcher.write_ledger(news: news) called
    }
  }

  @reasons.clear()
  @passed_over.clear()
  terms_before = @terms()
  var problems = List<Text>()
  {
    @look(changes)
    @release() catch depot.Locked(locked) {
      problems.push("the outbox can't be written: {locked.cause.unquoted()}")
      @blame_outbox()
    }

    @look_for_vanished()
    if @is_save_due(changes) { @save() }
  } catch e {
    problems.push(e.unquoted())
  }

  problems.append(@prune_outbox())  // Even a release that failed may have delivered some parcels.
  if tasks.is_canceled() { return none }
  if @hold_for_clock(Clock.now()) {
    problems.push(ledger.clock_problem(@state.latest_time(), @config.tariff))
  } else if @state.account.is_ahead_of(@terms().next_period) {
    problems.push(
      "releases with later dates are counted against this period. "
        + "Check the clock, and if it's right, restart with --clock-is-right"
    )
  }

  if @is_short_of_room() { problems.push("the depot's disk is short of room") }

  if @reasons.any((_, reason) => reason is :copy_failed(_)) {
    problems.push("a split file's copy in the depot can't be written or read")
  }

  for name, why in @unreadable {
    if not @reasons.has(name) { problems.push("{name}: {why}") }
  }

  for name, why in changes.unwatched {
    if not @unreadable.has(name) {
      problems.push("{name} can only be checked once a minute: {why}")
    }
  }

  news = @ledger(problems)
  @write_ledger(news, changes.everywhere) catch e { problems.push(e.unquoted()) }
  Outcome { problems, next_decision: next_decision(news.waiting, terms_before) }
}

fn Watcher.is_short_of_room(self) -> Bool {
  @reasons.any((_, reason) => reason is :disk_full | :no_room_for_copy)
}

const save_time_every = 10m

// A release saves the state itself. Edits and the time are only saved now and then, to spare the
// disk. But a time that puts the clock in doubt is saved at once, so that a restart doubts it too.
fn Watcher.is_save_due(self, changes: Changes) -> Bool {
  unsaved_time = @state.latest_time() - @saved_time
  (changes.everywhere and @has_unsaved_edits)
    or unsaved_time >= save_time_every
    or (unsaved_time > 0s and @state.doubts_clock(Clock.now()))
}

pub fn Watcher.save(edit self) {
  if @has_unsaved_edits or @saved_time != @state.latest_time() { @depot.save(@state) }
  @has_unsaved_edits = false
  @saved_time = @state.latest_time()
}

fn next_decision(waiting: [Entry], terms: Terms) -> Moment {
  var moments: List<Moment> = [terms.period.end - plan.last_call]
  for entry in waiting {
    moments.push(if entry.reason is :being_edited(until) { until } else { entry.deadline })
    moments.push(entry.deadline + overdue_before_split)
  }

  moments.filter(moment => terms.now < moment < terms.period.end).min() else terms.period.end
}

const longest_tick = 10ms

fn Watcher.look(edit self, changes: Changes) {
  claim if succeeds and changes.everywhere {
    last office.scan returned scan
      and every name, stamp in scan.files { @has_noted(name, stamp, old @state) }
  }

  // Nothing that's ignored is carried over from an earlier look, or an earlier config.
  claim if succeeds and changes.everywhere {
    last office.scan returned scan and every name: Text { not @keeps_ignored(name, scan) }
  }

  // A report is believed, even if the file's stamp is as it was.
  claim every name in changes.files {
    if succeeds and not changes.everywhere { @has_followed_up(name) }
  }

  claim before State.see_missing(_, name) {
    (old @config).ignores(name, false)
      or office.Scan.shows_missing(name: name) returned true
      or office.stamp_of(name: name) returned none
  }

  if changes.everywhere {
    scan = office.scan(@config)
    now = Clock.now()  // Old files that are found together fall due together.
    known = @state.files.keys()
    for at, name in known {
      invariant every done in known[..at] { not @keeps_ignored(done, scan) }
      invariant @has_forgotten_nothing(old @state)
      invariant every other: Text {
        @state.stamp_of(other) is none or @state.stamp_of(other) == (old @state).stamp_of(other)
      }

      if scan.files.has(name) { continue }
      if scan.shows_missing(name) or @config.ignores(name, false) { @see(name, none, false, now) }
    }

    for name, stamp in scan.files {
      invariant every other: Text { not @keeps_ignored(other, scan) }
      invariant @has_forgotten_nothing(old @state)
      invariant every other, found in scan.files {
        if _rest.has(other) {
          @state.stamp_of(other) is none or @state.stamp_of(other) == (old @state).stamp_of(other)
        } else {
          @has_noted(other, found, old @state)
        }
      }

      @see(name, stamp, changes.files.has(name), now)
    }

    @unreadable = scan.unreadable

    // A file whose folder is missing mustn't keep its room in the plan.
    @costs.retain((name, _) => scan.files.has(name))
  } else {
    for name in changes.files {
      invariant @has_forgotten_nothing(old @state)
      invariant every other in changes.files { _rest.has(other) or @has_followed_up(other) }

      stamp = office.stamp_of(@config, name) catch e {
        @unreadable[name] = "{e.reason}"
        continue
      }

      @unreadable.swap_remove(name)
      @see(name, stamp, true, Clock.now())
    }
  }

  @state.finish_look(Clock.now())

  // Before Linux 6.13, writes in one tick share a stamp. So a file that was read in its stamp's
  // tick could change again unnoticed, if there's no inotify to say so.
  _ = tasks.sleep(longest_tick * 2)
}

// Keeps a file out of the ledger if it couldn't be read because it has gone since the last look.
fn Watcher.look_for_vanished(edit self) {
  var vanished = Set<Text>()
  for name, reason in @reasons {
    if reason is not :unreadable(_) { continue }
    stamp = office.stamp_of(@config, name) catch _ { continue }  // Its reason stands.
    if stamp is none { vanished.add(name) }
  }

  if not vanished.is_empty() { @look(Changes { files: vanished }) }
}

fn Watcher.see(edit self, name: Str, stamp: Stamp?, was_reported: Bool, now: Moment) {
  claim @state.stamp_of(name) == stamp
  claim if stamp is not none and (was_reported or (old @state).stamp_of(name) != stamp) {
    @state.owes(name)
  }

  claim every other: Text {
    other == name or @state.files.get(other) == (old @state).files.get(other)
  }

  if stamp is some(found) {
    if not @state.see(name, found, was_reported, now) { return }
  } else {
    if @state.files.get(name)?.stamp is none { return }
    @state.see_missing(name, now, @config.watches(name))
  }

  @costs.swap_remove(name)
  @has_unsaved_edits = true
}

// Fails if the depot can't be written. Trouble with an office file only holds up that file.
fn Watcher.release(edit self) {
  // In a batch, no file that can still wait comes before an overdue one.
  claim before State.open_batch(_, period, parcels) {
    last Watcher.terms returned terms
      and period == terms.period
      and (old self).has_overdue_first(parcels, terms)
  }

  // Nothing is paid for until it's on the disk.
  claim before State.open_batch(_, _, parcels) {
    last Depot.sync_staged(_, synced) returned _ and synced == parcels
  }

  claim before State.open_batch { last Depot.check_outbox returned _ }

  // A piece is only cut if the plan allows it, given all the files that are ready.
  claim before Watcher.pack_cut(_, cuts, terms) {
    last Watcher.terms returned latest
      and terms == latest
      and last Watcher.ready_files returned files
      and cuts == plan.cuts(files, terms)
  }

  if @hold_for_clock(Clock.now()) { return }
  if @state.batch is not none { @depot.check_outbox() }
  @deliver()
  if @config.smallest_piece is none { @abandon(@state.splits().keys()) }

  var has_retried = false
  loop {
    invariant @has_forgotten_nothing(old @state)
    invariant @state.account.keeps_spending_of(old @state.account)

    terms = @terms()
    if @hold_for_clock(terms.now) { return }
    files = @ready_files(terms)
    (decisions, cuts) = (plan.decide(files, terms), plan.cuts(files, terms))
    is_cutting = not cuts.is_empty()
    if not has_retried and (is_cutting or plan.sends_what_can_wait(decisions, terms)) {
      has_retried = true
      if @forget_trouble_with_urgent(terms) { continue }
    }

    @depot.discard_unpaid(@state)

    // This saves copying the files for nothing.
    if is_cutting or decisions.any(decision => decision.verdict is :send) {
      @check_outbox(decisions, terms)
    }

    parcels = {
      if is_cutting { @pack_cut(cuts, terms) } else { @pack_chosen(decisions, terms) }
    } catch GiveUp(given_up) {
      if not @make_room(terms.now) { @abandon([given_up.name]) }
      continue
    }

    if @make_room(terms.now) { continue }
    prove @state.can_release_all(parcels)

    // If a file has dropped out, the rest are planned again. What's packed goes first, or nothing
    // would go for as long as files kept dropping out.
    is_upset = files.any(file => @has_dropped_out(file, terms))
    if is_upset and parcels.is_empty() { continue }
    if parcels.is_empty() { return }
    @depot.sync_staged(parcels)
    @check_outbox(decisions, terms)  // The packing may have taken minutes.
    @state.open_batch(terms.period, parcels) catch _ { panic("the parcels fit in what was left") }
    @deliver()

    // A cut piece is a batch of its own, and may come before or after another.
    if not is_upset and files.all(file => file.split is none) { return }
  }
}

// Returns true if nothing may go while the clock reads `now`, and gives that as each file's reason.
fn Watcher.hold_for_clock(edit self, now: Moment) -> Bool {
  if not @state.doubts_clock(now) { return false }
  for name, _ in @state.waiting() { @reasons[name] = :clock_behind }
  true
}

// If the outbox is locked, no file takes another's room, so each gets the verdict that it has
// alone.
fn Watcher.check_outbox(edit self, decisions: [Decision], terms: Terms) {
  claim if succeeds { identical(self, old self) }

  @depot.check_outbox() catch locked {
    for decision in decisions {
      @reasons[decision.file.name] = :decided(plan.verdict_for(decision.file, terms.left, terms))
    }

    fail locked
  }
}

// Gives the outbox as the reason for each file that has no other.
fn Watcher.blame_outbox(edit self) {
  for name, _ in @state.waiting() {
    if @reasons.get(name) is none | some(:decided(:send)) { @reasons[name] = :outbox_locked }
  }
}

// Lets the files that couldn't be read be tried again, if they're overdue or need tonight. Returns
// false if there are none.
fn Watcher.forget_trouble_with_urgent(edit self, terms: Terms) -> Bool {
  urgent = @unreadable.keys().filter(name => {
    since = @state.files.get(name)?.waiting_since else return false
    deadline = since + @config.priority_of(name).longest_delay
    deadline <= terms.now or terms.needs_tonight(deadline)
  })

  for name in urgent { @unreadable.swap_remove(name) }
  not urgent.is_empty()
}

// If this round finds a file being edited after all, the night is planned again without it, so that
// it holds up nothing. An overdue file keeps its turn.
fn Watcher.has_lost_its_turn(self, name: Str, deadline: Moment, terms: Terms) -> Bool {
  deadline > terms.now
    and terms.needs_tonight(deadline)
    and @reasons.get(name) is some(:changed_while_copied)
}

// Returns true if this file was in the plan, and won't be in the next one.
fn Watcher.has_dropped_out(self, file: Candidate, terms: Terms) -> Bool {
  @passed_over.has(file.name)
    or (@unreadable.has(file.name) and file.split?.is_started != true)
    or @has_lost_its_turn(file.name, file.deadline, terms)
}

// If a file drops out, those that are as pressing share its room, and the batch ends with them.
fn Watcher.pack_chosen(edit self, decisions: [Decision], terms: Terms) -> List<Packed> {
  proved require decisions.all_distinct(decision => decision.file.name)
  proved require every decision in decisions { @describes(decision.file) }
  proved require @leaves_out_nothing_overdue(decisions.map(decision => decision.file), terms)
  proved require plan.has_overdue_first(decisions, terms)
  proved require plan.has_urgent_first(decisions, terms)
  claim @state.account == old @state.account and @state.next_number == old @state.next_number
  claim if succeeds { @state.can_release_all(result) }

  claim if succeeds {
    @carries_out(decisions, result, terms) and keeps_order(decisions, result)
  }

  claim if succeeds { keeps_reserves(decisions, result, terms) }
  claim if succeeds { @has_overdue_first(result, terms) }

  // An overdue file that fits is only put off by a change, a full disk or a last piece that ends
  // the batch, and then none that can wait goes.
  claim if succeeds and not @has_what_fits(decisions, result, terms) {
    (has_put_off_a_file() or result.last()?.parcel.piece is not none)
      and every packed in result { @is_overdue(packed, terms) }
  }

  claim if succeeds and not @has_what_is_urgent(decisions, result, terms) {
    every packed in result { not @can_skip_tonight(packed, terms) }
  }

  var parcels = List<Packed>(), left = terms.left
  var has_put_off_overdue = false, has_put_off_urgent = false
  var dropped_deadline: Moment? = none
  for at, decision in decisions {
    invariant @state.can_release_all(parcels) and keeps_order(decisions, parcels)
    invariant @carries_out(decisions[..at], parcels, terms)
    invariant if has_put_off_overdue {
      has_put_off_a_file() and every packed in parcels { @is_overdue(packed, terms) }
    } else {
      @has_what_fits(decisions[..at], parcels, terms)
    }

    invariant every later in at..decisions.size { @describes(decisions[later].file) }
    invariant if at < decisions.size and decisions[at].file.deadline <= terms.now {
      has_put_off_overdue or left == terms.left - @overdue_bytes(parcels, terms)
    }

    invariant if has_put_off_urgent {
      terms.period.is_night and every packed in parcels { not @can_skip_tonight(packed, terms) }
    } else if terms.period.is_night {
      not has_put_off_overdue and @has_what_is_urgent(decisions[..at], parcels, terms)
    }

    invariant if at < decisions.size and terms.needs_tonight(decisions[at].file.deadline) {
      (every packed in parcels { not @can_skip_tonight(packed, terms) })
        and (has_put_off_urgent or left == terms.left - @urgent_bytes(parcels, terms))
    }

    invariant left <= terms.left - bytes_in(parcels)
    invariant keeps_reserves(decisions, parcels, terms)
    invariant @has_overdue_first(parcels, terms)
    invariant if dropped_deadline is some(dropped) {
      Watcher.pack returned :left_out
        and (terms.can_skip_tonight(dropped)
          or every packed in parcels { not @can_skip_tonight(packed, terms) })
    }

    // The change that waited behind a last piece may have to go next, so the rest need a new plan.
    if parcels.last()?.parcel.piece is not none { return parcels }

    file = decision.file
    if dropped_deadline is some(dropped) and terms.is_more_pressing(dropped, file.deadline) {
      return parcels
    }

    is_urgent = terms.needs_tonight(file.deadline)
    verdict = if dropped_deadline is none {
      decision.verdict_with(left, terms)
    } else {
      plan.verdict_for(file, left, terms)
    }

    @reasons[file.name] = :decided(verdict)
    if verdict is not :send {
      // One that fits will go in the last half hour or in the next round, so it keeps its room.
      if is_urgent and file.cost <= left {
        left -= file.cost
        has_put_off_urgent = true
      }

      continue
    }

    is_overdue = file.deadline <= terms.now
    if has_put_off_overdue and not is_overdue {
      @reasons[file.name] = :behind_overdue
      continue
    }

    if has_put_off_urgent and not is_urgent {
      @reasons[file.name] = :decided(:behind_urgent)
      continue
    }

    if file.split is not none { @check_worth_finishing(file.name, terms) }
    prove not state.is_among(file.name, parcels)

    // Only an overdue file may go if it has grown since it was weighed.
    most = if is_overdue { left } else { file.cost }
    packing: Packing = if @depot.has_room_for(file.cost, @state) {
      keeps_turn = is_overdue or not is_urgent
      @pack(
        file.name,
        @state.next_number + parcels.size,
        most,
        @is_settled(file, terms),
        keeps_turn,
      )
    } else {
      @reasons[file.name] = :disk_full
      :put_off
    }

    match packing {
      :staged(packed) => {
        left -= packed.parcel.cost()
        parcels.push(packed)
      }
      :put_off => {
        left -= file.cost  // It'll be tried again, so it keeps its room.
        if is_overdue { has_put_off_overdue = true }
        if is_urgent { has_put_off_urgent = true }
      }
      :left_out => if @has_dropped_out(file, terms) { dropped_deadline = file.deadline }
    }
  }

  parcels
}

fn Watcher.settles_at(self, name: Str) -> Moment {
  @state.files[name].timing(@config.priority_of(name).longest_delay).settles_at
}

// Returns true if the file can wait, and is in the plan because it has stopped changing.
fn Watcher.is_settled(self, file: Candidate, terms: Terms) -> Bool {
  file.deadline > terms.now
    and @state.files[file.name].split is none
    and @settles_at(file.name) <= terms.now
}

// Fails with `changed` unless the file is as it was at the last look.
fn Watcher.check_unchanged(self, name: Str, file: io.File) {
  if office.stamp_of_open(file) != @state.files[name].stamp { fail file.error(:changed) }
}

// A file can't be abandoned until the batch has ended, but its copy can make room for that.
fn Watcher.deliver(edit self) {
  @finish_batch() catch io.Error(failure) {
    now = Clock.now()
    useless = @useless_splits(now)
    if failure.reason is not :full or useless.is_empty() { fail failure }
    @depot.discard_unpaid(@state, useless)
    @finish_batch()
    @abandon(@useless_splits(now))
  }
}

fn Watcher.finish_batch(edit self) {
  @state.resume_batch(@terms().period)
  if @config.newest_only and @state.batch is some(batch) {
    for packed in batch.parcels { @new_parcels[packed.number] = packed.parcel.name }
  }

  // Stopping halfway would waste what has been paid.
  allows_pieces = @config.smallest_piece is not none
  released = tasks.uncanceled(forever, () => @depot.deliver(edit @state, allows_pieces))
  for packed in released {
    made = packed.parcel
    part: LogLine = if made.piece is not none {
      if made.is_last() { "the last piece" } else { "a piece" }
    } else if made.follows is none {
      "all"
    } else {
      "the ending"
    }

    Log.line(
      "released {part} of {made.name} as {depot.parcel_name(packed.number)}, {made.cost()} bytes"
    )
  }
}

// Removes the parcels that this round's have made stale, and returns any problems with that.
fn Watcher.prune_outbox(edit self) -> List<Text> {
  claim if not @config.newest_only { Depot.prune never called }

  if not @config.newest_only { return [] }

  // No later run would finish this.
  pruning = tasks.uncanceled(forever, () => @depot.prune(@new_parcels))
  @new_parcels.clear()
  for queued in pruning.removed {
    Log.line("removed {depot.parcel_name(queued.number)}, an older parcel of {queued.parcel.name}")
  }

  pruning.problems
}

fn Watcher.terms(self) -> Terms {
  claim last Clock.now returned now and result.now == now
  claim result.period == @config.tariff.period_at(result.now)
  claim result.left == max(result.period.allowance - @state.account.counted(result.period), 0)

  now = Clock.now()
  period = @config.tariff.period_at(now)
  next_period = @config.tariff.period_at(period.end)
  left = @state.account.left(period)
  Terms { now, period, left, next_period, smallest_piece: @config.smallest_piece }
}

fn Watcher.ready_files(edit self, terms: Terms) -> List<Candidate> {
  claim if succeeds { result.all_distinct(file => file.name) }

  claim if succeeds {
    every file in result { @describes(file) }
  }

  claim if succeeds { @leaves_out_nothing_overdue(result, terms) }

  var ready = List<Candidate>()
  waiting = @state.waiting()
  for name, _ in waiting {
    invariant ready.all_distinct(file => file.name)
    invariant every file in ready { @describes(file) and not _rest.has(file.name) }
    invariant every other: Text {
      if @state.waits_since(other) is some(since) and @deadline(other, since) <= terms.now {
        _rest.has(other) or ready.any(file => file.name == other) or @is_in_trouble(other)
      }
    }

    if @passed_over.has(name) { continue }
    Priority { importance, longest_delay } = @config.priority_of(name)

    // A started file goes from its copy, whatever has become of the original.
    if @state.files[name].split is some(started) {
      Weight { cost, split, .. } = weigh_rest(started.rest(name), is_started: true)
      deadline = started.waiting_since + longest_delay
      ready.push(Candidate { name, cost, importance, deadline, split })
      continue
    }

    timing = @state.files[name].timing(longest_delay)
    if @has_lost_its_turn(name, timing.deadline, terms) { continue }
    if @unreadable.get(name) is some(why) {
      @reasons[name] = :unreadable(why)
    } else if not timing.is_ready(terms) {
      @reasons[name] = :being_edited(min(timing.settles_at, timing.deadline))
    } else if @cost_of(name) is some(weight) {
      (cost, split) = (weight.cost, weight.split_at(terms.now, terms.period, timing.deadline))
      ready.push(Candidate { name, cost, importance, deadline: timing.deadline, split })
    }
  }

  ready
}

// Returns none if the file has nothing new after all, or can't be read.
fn Watcher.cost_of(edit self, name: Str) -> Weight? {
  proved require @state.split_of(name) is none
  claim @state.differs_only_in_wait(old @state, name)
  claim if succeeds and result is not none { identical(@state, old @state) }
  claim if succeeds and result is none {
    @state.changed_since(name) is none or @is_in_trouble(name)
  }

  claim every other: Text {
    other == name or @reasons.get(other) == (old @reasons).get(other)
  }

  if @costs.get(name) is some(known) { return known }
  cost = @measure(name) catch e {
    @hold(name, e)
    return none
  }

  @costs[name] = try cost
  cost
}

fn Watcher.measure(edit self, name: Str) -> Weight? {
  proved require @state.split_of(name) is none
  claim @state.differs_only_in_wait(old @state, name)
  claim if succeeds and result is none {
    @state.changed_since(name) is none
  } else {
    identical(@state, old @state)
  }

  file = office.open(@config, name)
  size = file.size()

  // A file is only read if it may have grown by something that could be sent.
  if @state.files[name].released?.contents is some(earlier) and size >= earlier.size {
    if size - earlier.size <= @config.largest_allowance() {
      // One that's cut short meanwhile is weighed whole, so that it isn't left out of the plan.
      made = @parcel_for(name, file) catch io.Error { reason: :changed, .. } {
        return @weigh(parcel.outline(name, file.size()), file)
      }

      return @weigh(try made, file)
    }

    // The rest of a split file isn't read until its first piece goes.
    if @config.splits(size - earlier.size) and contents.starts_with(file, earlier) {
      return @weigh(parcel.outline(name, size, follows: earlier), file)
    }
  }

  @weigh(parcel.outline(name, file.size()), file)
}

// Reads the file. If it holds just what was released, it stops waiting and this returns none.
fn Watcher.parcel_for(edit self, name: Str, file: io.File) -> Parcel? {
  proved require @state.split_of(name) is none
  claim @state.differs_only_in_wait(old @state, name)
  claim if not (succeeds and result is none) { identical(@state, old @state) }
  claim if succeeds and result is none { @state.changed_since(name) is none }
  claim if succeeds and result is some(made) {
    made.name == name
      and made.piece is none
      and (made.follows is none or made.follows == @state.record_of(name)?.contents)
  }

  // The parcel comes from a reading of this file, whose start is as long as what was released.
  claim if succeeds {
    record = (old @state).record_of(name)
    last contents.read(source, start_size) returned reading
      and source.name == file.name
      and start_size == (record?.contents.size else 0)
      and result == parcel.needed(name, record, reading)
  }

  // A file only stops waiting if a fresh reading of it is just what was released.
  claim before State.see_unchanged(_, unchanged) {
    unchanged == name
      and last contents.read returned reading
      and (old @state).record_of(name) == parcel.Released { contents: reading.whole }
  }

  released = @state.files[name].released
  made = parcel.needed(name, released, contents.read(file, released?.contents.size else 0))
  if made is none {
    @state.see_unchanged(name)
    @has_unsaved_edits = true
  }

  made
}

type Packing =
  | staged(Packed)
  | put_off   // It changed while it was being read, or the depot's disk has no room for it.
  | left_out  // It can't be read, has nothing new, has outgrown its room or has lost its turn.

// Stages the file's parcel, if that costs no more than `most`. A file that was chosen because it
// `is_settled` has to be as it was at the last look. One that changes is put off if it
// `keeps_turn`.
fn Watcher.pack(
  edit self,
  name: Str,
  number: Int,
  most: Size,
  is_settled: Bool,
  keeps_turn: Bool,
) -> Packing {
  claim @state.differs_only_in_wait(old @state, name)
  claim if succeeds and result is :staged(packed) {
    packed.number == number
      and packed.parcel.name == name
      and packed.parcel.is_last()
      and packed.parcel.cost() <= most
      and @state.can_release(packed)
      and identical(@state, old @state)
  }

  claim if succeeds and result is :staged(packed) {
    Depot.stage(number: number) returned _ and contents.pack(parcel: packed.parcel) returned _
  }

  if @state.files[name].split is some(split) {
    rest = split.rest(name)
    if rest.cost() > most { panic("what remains was weighed from this") }
    return @pack_piece(rest, number)
  }

  @costs.swap_remove(name)
  file = office.open(@config, name) catch e {
    @hold(name, e)
    return :left_out
  }

  {
    made = @parcel_for(name, file) else return :left_out
    if is_settled { @check_unchanged(name, file) }
    if made.cost() > most {
      @reasons[name] = :changed_while_copied
      return :left_out
    }

    @depot.stage(number, add => { _ = contents.pack(file, made, add) })
    waiting_since = @state.files[name].waiting_since else panic("only a waiting file is packed")
    :staged(Packed { number, parcel: made, waiting_since })
  } catch e {
    if e.path != file.name { return @put_off_for_disk(name, e) }
    @hold(name, e)
    if e.reason is :changed and keeps_turn { :put_off } else { :left_out }
  }
}

// Fails unless the depot's disk was short of room.
fn Watcher.put_off_for_disk(edit self, name: Str, failure: io.Error) -> Packing {
  if failure.reason is not :full | :too_large { fail failure }
  @reasons[name] = :disk_full
  :put_off
}

fn Watcher.hold(edit self, name: Str, failure: io.Error) {
  match failure.reason {
    :canceled => fail failure
    :changed => @reasons[name] = :changed_while_copied
    else => {
      @unreadable[name] = "{failure.reason}"
      @reasons[name] = :unreadable("{failure.reason}")
    }
  }
}

fn Watcher.ledger(self, problems: List<Text>) -> Ledger {
  claim @lists_all_owed(result)

  // By a clock that's years behind, all that was ever released would seem to be this period's.
  now = @state.believed_time(Clock.now())
  period = @config.tariff.period_at(now)

  var waiting = List<Entry>()
  (owed, rests) = (@state.waiting(), @state.rests())
  for name, since in owed {
    priority = @config.priority_of(name)
    deadline = since + priority.longest_delay
    weight = rests.get(name).map(rest => weigh_rest(rest, is_started: true)) else @costs.get(name)
    var reason = @reasons.get(name) else :depot_failed
    if reason is :decided(:no_room | :too_large)
        and weight?.split_at(now, period, deadline) is some(progress) {
      reason = :in_pieces(progress)
    }

    waiting.push(Entry {
      name,
      size: weight?.cost else @state.files[name].stamp?.size else 0,
      importance: priority.importance,
      deadline,
      reason,
    })
  }

  Ledger { now, period, spent: @state.account.spent(period), problems, waiting }
}

fn Watcher.write_ledger(edit self, news: Ledger, even_if_same: Bool) {
  page = news.page(@config.tariff)
  if even_if_same or page != @ledger_page { @depot.write_ledger(page) }
  @ledger_page = page
}

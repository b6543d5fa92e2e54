// Planning a release, paying for each batch and getting it to the outbox.
part of watcher

// Fails if the depot can't be written. Trouble with an office file only holds up that file.
fn Watcher.release(edit self) {
  // Only `carry_out` pays or cuts a piece, and its claims say what it does with a plan.
  claim never uses State.open_batch except [Watcher.carry_out]
  claim never uses Watcher.pack_cut except [Watcher.carry_out]
  claim before Watcher.carry_out(_, next) { is_latest(next) }

  if @hold_for_clock(Clock.now()) { return }
  if @state.batch is not none { @depot.check_outbox() }
  @finish_batch()
  if @config.smallest_piece is none { @abandon(@state.started().keys()) }

  loop {
    invariant @has_forgotten_nothing(old @state)

    next = @make_plan() else return
    if @carry_out(next) is :finished { return }
  }
}

// Returns none if the clock holds everything.
fn Watcher.make_plan(edit self) -> Plan? {
  claim if succeeds and result is some(next) { @is_true_to(next) and is_latest(next) }

  draft = try @draft_plan()
  if draft.sends_what_can_wait() and @retry_urgent(draft.terms) { @draft_plan() } else { draft }
}

fn Watcher.draft_plan(edit self) -> Plan? {
  claim if succeeds and result is some(next) { @is_true_to(next) and is_latest(next) }

  terms = @terms()
  if @hold_for_clock(terms.now) { return none }
  Plan.new(@ready_files(terms), terms)
}

type NextStep = finished | plan_again

// Releases one batch, if the plan has anything that can be packed.
fn Watcher.carry_out(edit self, next: Plan) -> NextStep {
  proved require @is_true_to(next)

  // In a batch, no file that can still wait comes before an overdue one.
  claim before State.open_batch(_, period, parcels) {
    Watcher.terms never called
      and period == next.terms.period
      and (old self).has_overdue_first(parcels, next.terms)
  }

  // Nothing is paid for until it's on the disk.
  claim before State.open_batch(_, _, parcels) {
    last Depot.sync_staged(_, synced) returned _ and synced == parcels
  }

  claim before State.open_batch { last Depot.check_outbox returned _ }
  claim before Watcher.pack_cut(_, cuts, terms) {
    Watcher.terms never called and cuts == next.cuts and terms == next.terms
  }

  terms = next.terms
  @depot.discard_unneeded(@state)
  if next.sends_anything() { @check_outbox(next) }  // This saves copying the files for nothing.
  parcels = {
    if next.is_cutting() {
      @pack_cut(next.cuts, terms)
    } else {
      @pack_chosen(next.decisions, terms)
    }
  } catch MustAbandon(file) {
    if not @abandon_for_room(terms.now) { @abandon([file.name]) }
    return :plan_again
  }

  if @abandon_for_room(terms.now) { return :plan_again }

  // What's packed goes even if the plan no longer holds, or nothing would go for as long as files
  // kept dropping out.
  has_batch = not parcels.is_empty()
  if has_batch { @release_batch(parcels, next) }
  if @needs_new_plan(next, has_batch) { :plan_again } else { :finished }
}

fn Watcher.release_batch(edit self, take parcels: List<Packed>, next: Plan) {
  proved require @state.can_release_all(parcels)

  @depot.sync_staged(parcels)
  @check_outbox(next)  // The packing may have taken minutes.
  @state.open_batch(next.terms.period, parcels) catch _ {
    panic("the parcels fit in what was left")
  }

  @finish_batch()
}

// A file that has dropped out leaves its room to the rest. And a cut piece is a batch of its own,
// which may come before or after another.
fn Watcher.needs_new_plan(self, done: Plan, had_batch: Bool) -> Bool {
  done.is_cutting() or done.decisions.any(decision => {
    file = decision.file
    @round.has_dropped_out(file.name, file.deadline, done.terms)
      or (had_batch and file.split is not none)
  })
}

// Returns true if nothing may go while the clock reads `now`, and gives that as each file's reason.
fn Watcher.hold_for_clock(edit self, now: Moment) -> Bool {
  if not @state.doubts_clock(now) { return false }
  for name, _ in @state.waiting() { @round.explain(name, :clock_behind) }
  true
}

// If the outbox is locked, no file takes another's room, so each gets the verdict that it has
// alone.
fn Watcher.check_outbox(edit self, next: Plan) {
  claim if succeeds { identical(self, old self) }

  @depot.check_outbox() catch locked {
    for decision in next.decisions {
      verdict = plan.verdict_for(decision.file, next.terms.left, next.terms)
      @round.explain(decision.file.name, :decided(verdict))
    }

    fail locked
  }
}

// Lets the files that couldn't be read be tried again, if they're overdue or need tonight. Returns
// false if there are none, or this round has already done that.
fn Watcher.retry_urgent(edit self, terms: Terms) -> Bool {
  claim every name: Text {
    result or @round.is_in_trouble(name) == (old @round).is_in_trouble(name)
  }

  if @round.has_retried_urgent { return false }
  @round.has_retried_urgent = true
  urgent = @unreadable.keys().filter(name => {
    since = @state.files.get(name)?.changed_since() else return false
    terms.urgency(since + @config.priority_of(name).longest_delay) is not :can_wait
  })

  if urgent.is_empty() { return false }
  for name in urgent {
    @unreadable.swap_remove(name)
    @round.retry_reading(name)
  }

  true
}

// Ends the batch that's open, if there is one, even on a full disk if that can be done.
fn Watcher.finish_batch(edit self) {
  @try_delivery() catch io.Error(failure) {
    if failure.reason is not :full { fail failure }
    @abandon_to_finish_batch(failure)
  }
}

// Makes one call of `Depot.deliver`, and logs what that released.
fn Watcher.try_delivery(edit self) {
  @state.resume_batch(@terms().period)
  if @config.newest_only and @state.batch is some(batch) {
    for packed in batch.parcels { @new_parcels[packed.number] = packed.parcel.name }
  }

  // Stopping halfway would waste what has been paid.
  allows_pieces = @config.smallest_piece is not none
  released = tasks.uncanceled(forever, () => @depot.deliver(edit @state, allows_pieces))
  for packed in released { log_release(packed) }
}

// Removes the parcels that this round's have made stale, and returns any problems with that.
fn Watcher.prune_outbox(edit self) -> List<Text> {
  claim if not @config.newest_only { Depot.prune never called }

  if not @config.newest_only { return [] }

  // No later run would finish this.
  pruning = tasks.uncanceled(forever, () => @depot.prune(@new_parcels))
  @new_parcels.clear()
  for queued in pruning.removed {
    Log.line("removed {depot.parcel_name(queued.number)}, an older parcel of {queued.parcel.name}")
  }

  pruning.problems
}

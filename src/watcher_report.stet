// What the ledger and the log say.
part of watcher

// Returns what's wrong as the round ends, apart from the failures that it has met.
fn Watcher.standing_problems(self, changes: Changes, is_clock_behind: Bool) -> List<Text> {
  var problems = List<Text>()
  if is_clock_behind {
    problems.push(ledger.clock_problem(@state.time_on_record, @config.tariff))
  } else if @state.account.is_ahead_of(@terms().next_period) {
    problems.push(
      "releases with later dates are counted against this period. "
        + "Check the clock, and if it's right, restart with --clock-is-right"
    )
  }

  if @round.reasons.any((_, reason) => reason is :disk_full | :no_room_for_copy) {
    problems.push("the depot's disk is short of room")
  }

  if @round.reasons.any((_, reason) => reason is :copy_failed(_)) {
    problems.push("a split file's copy in the depot can't be written or read")
  }

  for name, why in @unreadable {
    if not @round.reasons.has(name) { problems.push("{name}: {why}") }
  }

  for name, why in changes.unwatched {
    if not @unreadable.has(name) {
      problems.push("{name} can only be checked once a minute: {why}")
    }
  }

  problems
}

// Gives the outbox as the reason for each file that has no other.
fn Watcher.blame_outbox(edit self) {
  for name, _ in @state.waiting() {
    if @round.reasons.get(name) is none | some(:decided(:send)) {
      @round.explain(name, :outbox_locked)
    }
  }
}

fn Watcher.ledger(self, problems: List<Text>) -> Ledger {
  claim @lists_all_owed(result)

  // By a clock that's years behind, all that was ever released would seem to be this period's.
  now = @state.believed_time(Clock.now())
  period = @config.tariff.period_at(now)

  var waiting = List<Entry>()
  (owed, rests) = (@state.waiting(), @state.rests())
  for name, since in owed {
    priority = @config.priority_of(name)
    deadline = since + priority.longest_delay
    weighed = rests.get(name).map(rest => Weight.of_rest(rest)) else @weights.get(name)
    var reason = @round.reasons.get(name) else :depot_failed
    if reason is :decided(:no_room | :too_large)
        and weighed?.split_at(now, period, deadline) is some(progress) {
      reason = :in_pieces(progress)
    }

    waiting.push(Entry {
      name,
      size: weighed?.cost else @state.files[name].stamp()?.size else 0,
      importance: priority.importance,
      deadline,
      reason,
    })
  }

  Ledger { now, period, spent: @state.account.spent(period), problems, waiting }
}

fn Watcher.write_ledger(edit self, news: Ledger, even_if_same: Bool) {
  page = news.page(@config.tariff)
  if even_if_same or page != @ledger_page { @depot.write_ledger(page) }
  @ledger_page = page
}

fn log_release(packed: Packed) {
  made = packed.parcel
  part: LogLine = if made.piece is not none {
    if made.is_last() { "the last piece" } else { "a piece" }
  } else if made.follows is none {
    "all"
  } else {
    "the ending"
  }

  Log.line(
    "released {part} of {made.name} as {depot.parcel_name(packed.number)}, {made.cost()} bytes"
  )
}

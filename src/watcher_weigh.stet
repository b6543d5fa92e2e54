// Finding the files that are ready for a plan, and what each would cost.
part of watcher

fn Watcher.ready_files(edit self, terms: Terms) -> List<Candidate> {
  claim if succeeds { result.all_distinct(file => file.name) }

  claim if succeeds {
    every file in result { @describes(file) }
  }

  claim if succeeds { @leaves_out_nothing_overdue(result, terms) }

  var ready = List<Candidate>()
  waiting = @state.waiting()
  for name, _ in waiting {
    invariant ready.all_distinct(file => file.name)
    invariant every file in ready { @describes(file) and not _rest.has(file.name) }
    invariant every other: Text {
      if @state.waits_since(other) is some(since) and @deadline(other, since) <= terms.now {
        _rest.has(other) or ready.any(file => file.name == other) or @round.is_in_trouble(other)
      }
    }

    Priority { importance, longest_delay } = @config.priority_of(name)
    since = @state.files[name].waiting_since() else panic("no batch is open as a plan is made")
    deadline = since + longest_delay
    if @round.has_dropped_out(name, deadline, terms) { continue }
    found = @weigh_if_ready(name, longest_delay, terms) else continue
    split = found.split_at(terms.now, terms.period, deadline)
    ready.push(Candidate { name, cost: found.cost, importance, deadline, split })
  }

  ready
}

// Returns none if the file isn't ready for a plan, and gives the ledger the reason.
fn Watcher.weigh_if_ready(edit self, name: Str, longest_delay: Duration, terms: Terms) -> Weight? {
  // A started file goes from its copy, whatever has become of the original.
  if @state.files[name].split is some(started) { return Weight.of_rest(started.rest(name)) }
  if @unreadable.get(name) is some(why) {
    @round.set_back(name, :unreadable(why), is_cutting: false)
    return none
  }

  timing = @state.files[name].timing(longest_delay)
  if timing.is_ready(terms) { return @weight_of(name) }
  @round.explain(name, :being_edited(min(timing.settles_at, timing.deadline)))
  none
}

// Returns none if the file has nothing new after all, or can't be read.
fn Watcher.weight_of(edit self, name: Str) -> Weight? {
  proved require @state.split_of(name) is none
  claim @state.differs_only_in_wait(old @state, name)
  claim if succeeds and result is not none { identical(@state, old @state) }
  claim if succeeds and result is none {
    @state.changed_since(name) is none or @round.is_in_trouble(name)
  }

  claim every other: Text {
    other == name or @round.is_in_trouble(other) == (old @round).is_in_trouble(other)
  }

  if @weights.get(name) is some(known) { return known }
  measured = @measure(name) catch e {
    @set_back(name, reading_setback(e), is_cutting: false)
    return none
  }

  @weights[name] = try measured
  measured
}

fn Watcher.measure(edit self, name: Str) -> Weight? {
  proved require @state.split_of(name) is none
  claim @state.differs_only_in_wait(old @state, name)
  claim if succeeds and result is none {
    @state.changed_since(name) is none
  } else {
    identical(@state, old @state)
  }

  file = office.open(@config, name)
  size = file.size()

  // A file is only read if it may have grown by something that could be sent.
  if @state.files[name].released?.contents is some(earlier) and size >= earlier.size {
    if size - earlier.size <= @config.largest_allowance() {
      // One that's cut short meanwhile is weighed whole, so that it isn't left out of the plan.
      made = @parcel_for(name, file) catch io.Error { reason: :changed, .. } {
        return @weigh(parcel.outline(name, file.size()), file)
      }

      return @weigh(try made, file)
    }

    // Such an ending can only go in pieces, and isn't read until the first of them goes.
    if @config.smallest_piece is not none and contents.starts_with(file, earlier) {
      return @weigh(parcel.outline(name, size, follows: earlier), file)
    }
  }

  @weigh(parcel.outline(name, file.size()), file)
}

fn Watcher.weigh(self, made: Parcel, file: io.File) -> Weight {
  Weight.of(made, @config) else fail file.error(:too_large)
}

// Reads the file. If it holds just what was released, it stops waiting and this returns none.
fn Watcher.parcel_for(edit self, name: Str, file: io.File) -> Parcel? {
  proved require @state.split_of(name) is none
  claim @state.differs_only_in_wait(old @state, name)
  claim if not (succeeds and result is none) { identical(@state, old @state) }
  claim if succeeds and result is none { @state.changed_since(name) is none }
  claim if succeeds and result is some(made) {
    made.name == name
      and made.piece is none
      and (made.follows is none or made.follows == @state.record_of(name)?.contents)
  }

  // The parcel comes from a reading of this file, whose start is as long as what was released.
  claim if succeeds {
    record = (old @state).record_of(name)
    last contents.read(source, start_size) returned reading
      and source.name == file.name
      and start_size == (record?.contents.size else 0)
      and result == parcel.needed(name, record, reading)
  }

  // A file only stops waiting if a fresh reading of it is just what was released.
  claim before State.see_unchanged(_, unchanged) {
    unchanged == name
      and last contents.read returned reading
      and (old @state).record_of(name) == parcel.Released { contents: reading.whole }
  }

  released = @state.files[name].released
  made = parcel.needed(name, released, contents.read(file, released?.contents.size else 0))
  if made is none {
    @state.see_unchanged(name)
    @has_unsaved_edits = true
  }

  made
}

// Writing the parcels that a plan has chosen to the depot's staging folder.
part of watcher

// Returns the next batch, in the plan's order.
fn Watcher.pack_chosen(edit self, decisions: [Decision], terms: Terms) -> List<Packed> {
  proved require decisions.all_distinct(decision => decision.file.name)
  proved require every decision in decisions { @describes(decision.file) }
  proved require @leaves_out_nothing_overdue(decisions.map(decision => decision.file), terms)
  proved require plan.has_overdue_first(decisions, terms)
  proved require plan.has_urgent_first(decisions, terms)
  claim @state.account == old @state.account and @state.next_number == old @state.next_number
  claim if succeeds { @state.can_release_all(result) }

  claim if succeeds {
    @carries_out(decisions, result, terms) and keeps_order(decisions, result)
  }

  claim if succeeds { keeps_reserves(decisions, result, terms) }
  claim if succeeds { @has_overdue_first(result, terms) }

  // An overdue file that fits is only put off by a change, a full disk or a last piece that ends
  // the batch, and then none that can wait goes.
  claim if succeeds and not @has_what_fits(decisions, result, terms) {
    (has_put_off_a_file() or result.last()?.parcel.piece is not none)
      and every packed in result { @is_overdue(packed, terms) }
  }

  claim if succeeds and not @has_what_is_urgent(decisions, result, terms) {
    every packed in result { not @can_skip_tonight(packed, terms) }
  }

  var load = Load { left: terms.left }
  for at, decision in decisions {
    invariant every later in at..decisions.size { @describes(decisions[later].file) }
    invariant @state.can_release_all(load.parcels) and keeps_order(decisions, load.parcels)
    invariant @carries_out(decisions[..at], load.parcels, terms)
    invariant load.freed_by is none or Watcher.pack returned :dropped_out
    invariant load.left <= terms.left - bytes_in(load.parcels)
    invariant keeps_reserves(decisions, load.parcels, terms)
    invariant @has_overdue_first(load.parcels, terms)
    invariant @serves_overdue(load, decisions, at, terms)
    invariant @serves_tonight(load, decisions, at, terms)

    file = decision.file
    if load.ends_before(file, terms) { return load.parcels }
    if load.hold_back(decision, terms) is some(reason) {
      @round.explain(file.name, reason)
      continue
    }

    proof next_parcel_keeps_plan(decisions, at, load, terms)
    prove not state.is_among(file.name, load.parcels)
    @round.explain(file.name, :decided(:send))
    packing = @pack(file, @state.next_number + load.parcels.size, load.left, terms)
    prove @state.can_release_all(load.parcels)
    prove if packing is :staged(packed) { @state.can_release_all(load.parcels + [packed]) }
    load.add(file, packing, terms)
  }

  load.parcels
}

// Stages all that the file has to send as one parcel, if that fits in what's `left`.
fn Watcher.pack(edit self, file: Candidate, number: Int, left: Size, terms: Terms) -> Packing {
  claim @state.differs_only_in_wait(old @state, file.name)
  claim if succeeds and result is :staged(packed) {
    packed.number == number
      and packed.parcel.name == file.name
      and packed.parcel.is_last()
      and packed.parcel.cost() <= (if file.deadline <= terms.now { left } else { file.cost })
      and @state.can_release(packed)
      and identical(@state, old @state)
  }

  claim if succeeds and result is :staged(packed) {
    Depot.stage(number: number) returned _ and contents.pack(parcel: packed.parcel) returned _
  }

  @stop_if_abandoning(file, terms.now)

  // Only an overdue file may go if it has grown since it was weighed.
  most = if file.deadline <= terms.now { left } else { file.cost }
  {
    if not @depot.has_room_for(file.cost, @state) { fail Setback.disk_full }
    if @state.files[file.name].split is some(split) {
      rest = split.rest(file.name)
      if rest.cost() > most { panic("what remains was weighed from this") }
      return :staged(@stage_piece(rest, number))
    }

    :staged(@stage_original(file, number, most, terms) else return :skipped)
  } catch Setback(setback) {
    @set_back(file.name, setback, is_cutting: false)
    if @round.has_dropped_out(file.name, file.deadline, terms) { return :dropped_out }
    if setback is :outgrown { :skipped } else { :put_off }
  }
}

// Stages the whole file or its ending, from the office. Returns none if it has nothing new.
fn Watcher.stage_original(
  edit self,
  file: Candidate,
  number: Int,
  most: Size,
  terms: Terms,
) -> Packed? {
  proved require @state.split_of(file.name) is none

  name = file.name
  @weights.swap_remove(name)
  source = office.open(@config, name) catch e { fail reading_setback(e) }
  {
    made = try @parcel_for(name, source)
    @check_still_settled(file, source, terms)
    if made.cost() > most { fail Setback.outgrown }
    @depot.stage(number, add => { _ = contents.pack(source, made, add) })
    @packed(made, number)
  } catch io.Error(e) {
    fail if e.path == source.name { reading_setback(e) } else { staging_setback(e) }
  }
}

fn Watcher.packed(self, made: Parcel, number: Int) -> Packed {
  waiting_since =
    @state.files[made.name].waiting_since() else panic("only a waiting file is packed")
  Packed { number, parcel: made, waiting_since }
}

// A file that can wait, and is in the plan because it has settled, has to be as it was at the last
// look. Fails with `changed` if it isn't.
fn Watcher.check_still_settled(self, file: Candidate, source: io.File, terms: Terms) {
  if file.deadline <= terms.now { return }
  tracked = @state.files[file.name]
  if tracked.timing(@config.priority_of(file.name).longest_delay).settles_at > terms.now { return }
  if office.stamp_of_open(source) != tracked.stamp() { fail source.error(:changed) }
}

// Trouble with an office file only holds up that file. This fails if the task was canceled.
fn reading_setback(failure: io.Error) -> Setback {
  match failure.reason {
    :canceled => fail failure
    :changed => :changed
    else => :unreadable("{failure.reason}")
  }
}

// Any trouble with the depot but a lack of room fails the whole release.
fn staging_setback(failure: io.Error) -> Setback {
  if failure.reason is :full | :too_large { :disk_full } else { fail failure }
}

fn Watcher.set_back(edit self, name: Str, setback: Setback, is_cutting: Bool) {
  if setback is :unreadable(why) { @unreadable[name] = why }
  @round.set_back(name, setback, is_cutting)
}

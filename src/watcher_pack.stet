// Writing the parcels that a plan has chosen to the depot's staging folder.
part of watcher

// If a file drops out, those that are as pressing share its room, and the batch ends with them.
fn Watcher.pack_chosen(edit self, decisions: [Decision], terms: Terms) -> List<Packed> {
  proved require decisions.all_distinct(decision => decision.file.name)
  proved require every decision in decisions { @describes(decision.file) }
  proved require @leaves_out_nothing_overdue(decisions.map(decision => decision.file), terms)
  proved require plan.has_overdue_first(decisions, terms)
  proved require plan.has_urgent_first(decisions, terms)
  claim @state.account == old @state.account and @state.next_number == old @state.next_number
  claim if succeeds { @state.can_release_all(result) }

  claim if succeeds {
    @carries_out(decisions, result, terms) and keeps_order(decisions, result)
  }

  claim if succeeds { keeps_reserves(decisions, result, terms) }
  claim if succeeds { @has_overdue_first(result, terms) }

  // An overdue file that fits is only put off by a change, a full disk or a last piece that ends
  // the batch, and then none that can wait goes.
  claim if succeeds and not @has_what_fits(decisions, result, terms) {
    (has_put_off_a_file() or result.last()?.parcel.piece is not none)
      and every packed in result { @is_overdue(packed, terms) }
  }

  claim if succeeds and not @has_what_is_urgent(decisions, result, terms) {
    every packed in result { not @can_skip_tonight(packed, terms) }
  }

  var parcels = List<Packed>(), left = terms.left
  var has_put_off_overdue = false, has_put_off_urgent = false
  var dropped_deadline: Moment? = none
  for at, decision in decisions {
    invariant @state.can_release_all(parcels) and keeps_order(decisions, parcels)
    invariant @carries_out(decisions[..at], parcels, terms)
    invariant if has_put_off_overdue {
      has_put_off_a_file() and every packed in parcels { @is_overdue(packed, terms) }
    } else {
      @has_what_fits(decisions[..at], parcels, terms)
    }

    invariant every later in at..decisions.size { @describes(decisions[later].file) }
    invariant if at < decisions.size and decisions[at].file.deadline <= terms.now {
      has_put_off_overdue or left == terms.left - @overdue_bytes(parcels, terms)
    }

    invariant if has_put_off_urgent {
      terms.period.is_night and every packed in parcels { not @can_skip_tonight(packed, terms) }
    } else if terms.period.is_night {
      not has_put_off_overdue and @has_what_is_urgent(decisions[..at], parcels, terms)
    }

    invariant if at < decisions.size and terms.needs_tonight(decisions[at].file.deadline) {
      (every packed in parcels { not @can_skip_tonight(packed, terms) })
        and (has_put_off_urgent or left == terms.left - @urgent_bytes(parcels, terms))
    }

    invariant left <= terms.left - bytes_in(parcels)
    invariant keeps_reserves(decisions, parcels, terms)
    invariant @has_overdue_first(parcels, terms)
    invariant if dropped_deadline is some(dropped) {
      Watcher.pack returned :left_out
        and (terms.can_skip_tonight(dropped)
          or every packed in parcels { not @can_skip_tonight(packed, terms) })
    }

    // The change that waited behind a last piece may have to go next, so the rest need a new plan.
    if parcels.last()?.parcel.piece is not none { return parcels }

    file = decision.file
    if dropped_deadline is some(dropped) and terms.is_more_pressing(dropped, file.deadline) {
      return parcels
    }

    is_urgent = terms.needs_tonight(file.deadline)
    verdict = if dropped_deadline is none {
      decision.verdict_with(left, terms)
    } else {
      plan.verdict_for(file, left, terms)
    }

    @reasons[file.name] = :decided(verdict)
    if verdict is not :send {
      // One that fits will go in the last half hour or in the next round, so it keeps its room.
      if is_urgent and file.cost <= left {
        left -= file.cost
        has_put_off_urgent = true
      }

      continue
    }

    is_overdue = file.deadline <= terms.now
    if has_put_off_overdue and not is_overdue {
      @reasons[file.name] = :behind_overdue
      continue
    }

    if has_put_off_urgent and not is_urgent {
      @reasons[file.name] = :decided(:behind_urgent)
      continue
    }

    if file.split is not none { @check_worth_finishing(file.name, terms) }
    prove not state.is_among(file.name, parcels)

    // Only an overdue file may go if it has grown since it was weighed.
    most = if is_overdue { left } else { file.cost }
    packing: Packing = if @depot.has_room_for(file.cost, @state) {
      keeps_turn = is_overdue or not is_urgent
      @pack(
        file.name,
        @state.next_number + parcels.size,
        most,
        @is_settled(file, terms),
        keeps_turn,
      )
    } else {
      @reasons[file.name] = :disk_full
      :put_off
    }

    match packing {
      :staged(packed) => {
        left -= packed.parcel.cost()
        parcels.push(packed)
      }
      :put_off => {
        left -= file.cost  // It'll be tried again, so it keeps its room.
        if is_overdue { has_put_off_overdue = true }
        if is_urgent { has_put_off_urgent = true }
      }
      :left_out => if @has_dropped_out(file, terms) { dropped_deadline = file.deadline }
    }
  }

  parcels
}

type Packing =
  | staged(Packed)
  | put_off   // It changed while it was being read, or the depot's disk has no room for it.
  | left_out  // It can't be read, has nothing new, has outgrown its room or has lost its turn.

// Stages the file's parcel, if that costs no more than `most`. A file that was chosen because it
// `is_settled` has to be as it was at the last look. One that changes is put off if it
// `keeps_turn`.
fn Watcher.pack(
  edit self,
  name: Str,
  number: Int,
  most: Size,
  is_settled: Bool,
  keeps_turn: Bool,
) -> Packing {
  claim @state.differs_only_in_wait(old @state, name)
  claim if succeeds and result is :staged(packed) {
    packed.number == number
      and packed.parcel.name == name
      and packed.parcel.is_last()
      and packed.parcel.cost() <= most
      and @state.can_release(packed)
      and identical(@state, old @state)
  }

  claim if succeeds and result is :staged(packed) {
    Depot.stage(number: number) returned _ and contents.pack(parcel: packed.parcel) returned _
  }

  if @state.files[name].split is some(split) {
    rest = split.rest(name)
    if rest.cost() > most { panic("what remains was weighed from this") }
    return @pack_piece(rest, number)
  }

  @costs.swap_remove(name)
  file = office.open(@config, name) catch e {
    @hold(name, e)
    return :left_out
  }

  {
    made = @parcel_for(name, file) else return :left_out
    if is_settled { @check_unchanged(name, file) }
    if made.cost() > most {
      @reasons[name] = :changed_while_copied
      return :left_out
    }

    @depot.stage(number, add => { _ = contents.pack(file, made, add) })
    waiting_since = @state.files[name].waiting_since else panic("only a waiting file is packed")
    :staged(Packed { number, parcel: made, waiting_since })
  } catch e {
    if e.path != file.name { return @put_off_for_disk(name, e) }
    @hold(name, e)
    if e.reason is :changed and keeps_turn { :put_off } else { :left_out }
  }
}

// Returns true if the file can wait, and is in the plan because it has stopped changing.
fn Watcher.is_settled(self, file: Candidate, terms: Terms) -> Bool {
  file.deadline > terms.now
    and @state.files[file.name].split is none
    and @settles_at(file.name) <= terms.now
}

fn Watcher.settles_at(self, name: Str) -> Moment {
  @state.files[name].timing(@config.priority_of(name).longest_delay).settles_at
}

// Fails with `changed` unless the file is as it was at the last look.
fn Watcher.check_unchanged(self, name: Str, file: io.File) {
  if office.stamp_of_open(file) != @state.files[name].stamp { fail file.error(:changed) }
}

// Fails unless the depot's disk was short of room.
fn Watcher.put_off_for_disk(edit self, name: Str, failure: io.Error) -> Packing {
  if failure.reason is not :full | :too_large { fail failure }
  @reasons[name] = :disk_full
  :put_off
}

fn Watcher.hold(edit self, name: Str, failure: io.Error) {
  match failure.reason {
    :canceled => fail failure
    :changed => @reasons[name] = :changed_while_copied
    else => {
      @unreadable[name] = "{failure.reason}"
      @reasons[name] = :unreadable("{failure.reason}")
    }
  }
}

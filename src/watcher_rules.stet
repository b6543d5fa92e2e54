// The terms that the watcher's claims are written in. None of this is run.
part of watcher

spec fn Watcher.deadline(self, name: Str, waiting_since: Moment) -> Moment {
  waiting_since + @config.priority_of(name).longest_delay
}

spec fn Watcher.is_overdue(self, packed: Packed, terms: Terms) -> Bool {
  @deadline(packed.parcel.name, packed.waiting_since) <= terms.now
}

spec fn Watcher.has_overdue_first(self, parcels: [Packed], terms: Terms) -> Bool {
  every later in 0..parcels.size {
    every earlier in 0..later {
      if @is_overdue(parcels[later], terms) { @is_overdue(parcels[earlier], terms) }
    }
  }
}

// True if the file is waiting, and has the deadline and the importance that the config gives it.
spec fn Watcher.describes(self, file: Candidate) -> Bool {
  @state.waits_since(file.name) is some(since)
    and file.deadline == @deadline(file.name, since)
    and file.importance == @config.priority_of(file.name).importance
}

// True if `files` has every overdue file that could be read.
spec fn Watcher.leaves_out_nothing_overdue(self, files: [Candidate], terms: Terms) -> Bool {
  every name: Text {
    if @state.waits_since(name) is some(since) and @deadline(name, since) <= terms.now {
      files.any(file => file.name == name) or @round.is_in_trouble(name)
    }
  }
}

// True if the plan has every overdue file, in a safe order, and each of its files once and as it
// is.
spec fn Watcher.is_true_to(self, next: Plan) -> Bool {
  (decisions, terms) = (next.decisions, next.terms)
  decisions.all_distinct(decision => decision.file.name)
    and (every decision in decisions { @describes(decision.file) })
    and @leaves_out_nothing_overdue(decisions.map(decision => decision.file), terms)
    and plan.has_overdue_first(decisions, terms)
    and plan.has_urgent_first(decisions, terms)
}

// True if the plan has the latest terms, and only cuts what's allowed given all the files that were
// last found ready.
spec fn is_latest(next: Plan) -> Bool {
  last Watcher.terms returned terms
    and next.terms == terms
    and last Watcher.ready_files returned files
    and next.cuts == plan.cuts(files, terms)
}

// True if each parcel is of a file in the plan. One that can wait has to cost no more than it was
// weighed at, and to have been chosen, unless another dropped out.
spec fn Watcher.carries_out(self, decisions: [Decision], parcels: [Packed], terms: Terms) -> Bool {
  every packed in parcels {
    any decision in decisions {
      file = decision.file
      file.name == packed.parcel.name
        and file.deadline == @deadline(file.name, packed.waiting_since)
        and (file.deadline <= terms.now
          or (packed.parcel.cost() <= file.cost
            and (decision.verdict is :send or Watcher.pack returned :dropped_out)))
    }
  }
}

spec fn bytes_in(parcels: [Packed]) -> Int { parcels.sum(packed => packed.parcel.cost()) }

// True if each parcel's file may go in what the parcels before it have left.
spec fn keeps_reserves(decisions: [Decision], parcels: [Packed], terms: Terms) -> Bool {
  every at, packed in parcels {
    every decision in decisions {
      if decision.file.name == packed.parcel.name {
        plan.may_go(decision.file, terms.left - bytes_in(parcels[..at]), terms)
      }
    }
  }
}

// True if, of any two parcels, the one whose file is earlier in the plan comes first.
spec fn keeps_order(decisions: [Decision], parcels: [Packed]) -> Bool {
  every i in 0..decisions.size {
    every j in i + 1..decisions.size {
      every a, first in parcels {
        every b, second in parcels {
          if first.parcel.name == decisions[i].file.name
              and second.parcel.name == decisions[j].file.name {
            a < b
          }
        }
      }
    }
  }
}

// The order and the reserves are kept by adding a parcel of the file whose turn it is.
proof fn next_parcel_keeps_plan(decisions: [Decision], turn: Size, load: Load, terms: Terms) {
  require turn < decisions.size and decisions.all_distinct(decision => decision.file.name)
  require every earlier in load.parcels {
    any decision in decisions[..turn] { decision.file.name == earlier.parcel.name }
  }

  require keeps_order(decisions, load.parcels) and keeps_reserves(decisions, load.parcels, terms)
  require plan.may_go(decisions[turn].file, load.left, terms)
  require load.left <= terms.left - bytes_in(load.parcels)
  claim every packed: Packed {
    if packed.parcel.name == decisions[turn].file.name {
      keeps_order(decisions, load.parcels + [packed])
        and keeps_reserves(decisions, load.parcels + [packed], terms)
    }
  }
}

spec fn Watcher.overdue_bytes(self, parcels: [Packed], terms: Terms) -> Int {
  parcels.sum(packed => if @is_overdue(packed, terms) { packed.parcel.cost() } else { 0 })
}

// True if every overdue file that fits beside the overdue parcels is among them, unless it was
// tried and can't be read, has nothing new or has outgrown its room.
spec fn Watcher.has_what_fits(
  self,
  decisions: [Decision],
  parcels: [Packed],
  terms: Terms,
) -> Bool {
  every decision in decisions {
    file = decision.file
    if file.deadline <= terms.now and file.cost <= terms.left - @overdue_bytes(parcels, terms) {
      state.is_among(file.name, parcels) or gave_up_its_room(file)
    }
  }
}

spec fn Watcher.can_skip_tonight(self, packed: Packed, terms: Terms) -> Bool {
  terms.can_skip_tonight(@deadline(packed.parcel.name, packed.waiting_since))
}

spec fn Watcher.urgent_bytes(self, parcels: [Packed], terms: Terms) -> Int {
  parcels.sum(packed => if @can_skip_tonight(packed, terms) { 0 } else { packed.parcel.cost() })
}

// The same as `has_what_fits`, for the files that can't wait until the next night.
spec fn Watcher.has_what_is_urgent(
  self,
  decisions: [Decision],
  parcels: [Packed],
  terms: Terms,
) -> Bool {
  every decision in decisions {
    file = decision.file
    terms.can_skip_tonight(file.deadline)
      or file.cost > terms.left - @urgent_bytes(parcels, terms)
      or state.is_among(file.name, parcels)
      or gave_up_its_room(file)
  }
}

spec fn gave_up_its_room(file: Candidate) -> Bool {
  Watcher.pack(file: file) returned :skipped or Watcher.pack(file: file) returned :dropped_out
}

spec fn has_put_off_a_file() -> Bool { Watcher.pack returned :put_off }

// These two describe a load once the first `done` of the plan's files have had their turns.
spec fn Watcher.serves_overdue(
  self,
  load: Load,
  decisions: [Decision],
  done: Size,
  terms: Terms,
) -> Bool {
  parcels = load.parcels
  done <= decisions.size
    and if load.kept_for is :overdue {
      has_put_off_a_file() and every packed in parcels { @is_overdue(packed, terms) }
    } else {
      @has_what_fits(decisions[..done], parcels, terms)
        and if done < decisions.size and decisions[done].file.deadline <= terms.now {
          load.left == terms.left - @overdue_bytes(parcels, terms)
        }
    }
}

spec fn Watcher.serves_tonight(
  self,
  load: Load,
  decisions: [Decision],
  done: Size,
  terms: Terms,
) -> Bool {
  parcels = load.parcels
  is_next_urgent = done < decisions.size and terms.needs_tonight(decisions[done].file.deadline)
  is_holding = load.kept_for is not :can_wait or load.freed_by is some(:tonight | :overdue)
  done <= decisions.size
    and (if is_next_urgent or is_holding {
      every packed in parcels { not @can_skip_tonight(packed, terms) }
    })
    and if terms.period.is_night and load.kept_for is :can_wait {
      @has_what_is_urgent(decisions[..done], parcels, terms)
        and if is_next_urgent { load.left == terms.left - @urgent_bytes(parcels, terms) }
    }
}

// True if every change that `earlier` owed is still owed, unless this call has released it, or
// found that its file is gone, is no longer watched or has nothing new.
spec fn Watcher.has_forgotten_nothing(self, earlier: State) -> Bool {
  every name: Text {
    if earlier.owes(name) {
      @state.owes(name)
        or depot.has_released(name)
        or State.see_missing(name: name) called
        or State.see_unwatched(name: name) called
        or State.see_unchanged(name: name) called
    }
  }
}

// True if the file has this stamp now, and is owed unless it already had that one.
spec fn Watcher.has_noted(self, name: Str, stamp: Stamp, earlier: State) -> Bool {
  @state.stamp_of(name) == stamp and (earlier.stamp_of(name) == stamp or @state.owes(name))
}

// True if the file is ignored, or this call has looked for it and found that it isn't there.
spec fn is_out_of_view(name: Str, config: Config) -> Bool {
  config.ignores(name, false)
    or office.Scan.shows_missing(name: name) returned true
    or office.stamp_of(name: name) returned none
}

spec fn Watcher.keeps_ignored(self, name: Str, scan: office.Scan) -> Bool {
  @state.stamp_of(name) is not none and not scan.files.has(name) and @config.ignores(name, false)
}

// True if the file is owed, unless it's gone or couldn't be looked at.
spec fn Watcher.has_followed_up(self, name: Str) -> Bool {
  @state.owes(name) or @state.stamp_of(name) is none or @unreadable.has(name)
}

spec fn Watcher.lists_all_owed(self, news: Ledger) -> Bool {
  every name: Text {
    if @state.owes(name) { news.waiting.any(entry => entry.name == name) }
  }
}

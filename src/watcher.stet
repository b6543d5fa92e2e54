// One round of the work: look at the files, release what's worth sending, and write the ledger.
import io
import ./config { Config }
import ./contents
import ./depot { Depot }
import ./ledger { Entry, Ledger, Reason }
import ./office
import ./parcel { Parcel }
import ./plan { Candidate, Terms, Timing }
import ./state { Packed, State, Tracked }

pub type Watcher {
  config: Config,
  depot: Depot,
  state: State,
  // What each waiting file's parcel would cost, so that it isn't read again until it changes.
  costs: Map<Text, Size> = Map(),
  // Why each of these files is waiting, as of the latest round.
  reasons: Map<Text, Reason> = Map(),
  // The folders and files that couldn't be looked at, and why.
  unreadable: Map<Text, Text> = Map(),
}

pub fn Watcher.start(take config: Config, take depot: Depot) -> Watcher {
  state = depot.load()
  Watcher { config, depot, state }
}

// Returns the problems that the round met, which are in the ledger too if that can be written.
pub fn Watcher.run_round(edit self) -> List<Text> {
  @reasons.clear()
  var failures = List<Text>()
  {
    @look_everywhere()
    @release()
    @depot.save(@state)
  } catch e {
    failures.push(e.unquoted())
  }

  problems = failures + @unreadable.map((name, why) => "{name}: {why}")
  @depot.write_ledger(@ledger(problems).page(@config.tariff)) catch e {
    return problems + [e.unquoted()]
  }

  problems
}

fn Watcher.look_everywhere(edit self) {
  scan = office.scan(@config)
  now = Clock.now()
  for name in @state.files.keys() {
    if scan.shows_missing(name) { @state.see_missing(name) }
  }

  for name, stamp in scan.files {
    if @state.see(name, stamp, false, now) { @costs.swap_remove(name) }
  }

  @state.finish_look(now)
  @unreadable = scan.unreadable
}

// Fails if the depot can't be written. Trouble with an office file only holds up that file.
fn Watcher.release(edit self) {
  @deliver()
  terms = @terms()
  decisions = plan.decide(@ready_files(terms), terms)
  for decision in decisions { @reasons[decision.file.name] = :decided(decision.verdict) }

  var parcels = List<Packed>(), left = terms.left
  for decision in decisions {
    if decision.verdict is not :send { continue }

    // Only an overdue file may go if it has grown since it was weighed.
    file = decision.file
    most = if file.deadline <= terms.now { left } else { min(left, file.cost) }
    packed = @pack(file.name, @state.next_number + parcels.size, most) else continue
    left -= packed.parcel.cost()
    parcels.push(packed)
  }

  if parcels.is_empty() { return }
  @depot.sync_staged(parcels)
  @state.open_batch(terms.period, parcels) catch _ { panic("the parcels fit in what was left") }
  @deliver()
}

fn Watcher.deliver(edit self) {
  for packed in @depot.deliver(edit @state, @config.tariff.period_at(Clock.now())) {
    made = packed.parcel
    part: LogLine = if made.follows is none { "all" } else { "the ending" }
    Log.line(
      "released {part} of {made.name} as {depot.parcel_name(packed.number)}, {made.cost()} bytes"
    )
  }
}

fn Watcher.terms(self) -> Terms {
  now = Clock.now()
  period = @config.tariff.period_at(now)
  next_period = @config.tariff.period_at(period.end)
  Terms { now, period, left: @state.account.left(period), next_period }
}

fn Watcher.ready_files(edit self, terms: Terms) -> List<Candidate> {
  var ready = List<Candidate>()
  for name, _ in @state.waiting() {
    priority = @config.priority_of(name)
    timing = @state.files[name].timing(priority.longest_delay)
    if not timing.is_ready(terms) {
      @reasons[name] = :being_edited(min(timing.settles_at, timing.deadline))
    } else if @cost_of(name) is some(cost) {
      ready.push(Candidate {
        name,
        cost,
        importance: priority.importance,
        deadline: timing.deadline,
      })
    }
  }

  ready
}

// Returns none if the file has nothing new after all, or can't be read.
fn Watcher.cost_of(edit self, name: Str) -> Size? {
  if @costs.get(name) is some(known) { return known }
  cost = @measure(name) catch e {
    @hold(name, e)
    return none
  }

  @costs[name] = try cost
  cost
}

fn Watcher.measure(edit self, name: Str) -> Size? {
  file = office.open(@config, name)
  size = file.size()

  // There's no need to read a file that can only go whole.
  released = @state.files[name].released
  if released is some(earlier) and earlier.contents.size <= size {
    Size((try @parcel_for(name, file)).cost())
  } else {
    Size(parcel.cost_of_whole(name, size))
  }
}

// Reads the file. If it holds just what was released, it stops waiting and this returns none.
fn Watcher.parcel_for(edit self, name: Str, file: io.File) -> Parcel? {
  released = @state.files[name].released
  made = parcel.needed(name, released, contents.read(file, released?.contents.size else 0))
  if made is none { @state.see_unchanged(name) }
  made
}

// Stages the file's parcel, unless it can't be read or has come to cost more than `most`.
fn Watcher.pack(edit self, name: Str, number: Int, most: Size) -> Packed? {
  @costs.swap_remove(name)
  file = office.open(@config, name) catch e {
    @hold(name, e)
    return none
  }

  {
    made = try @parcel_for(name, file)
    if made.cost() > most { fail file.error(:changed) }
    @depot.stage(number, add => contents.pack(file, made, add))
    waiting_since = @state.files[name].waiting_since else panic("only a waiting file is packed")
    Packed { number, parcel: made, waiting_since }
  } catch e {
    if e.path != file.name { fail e }
    @hold(name, e)
    none
  }
}

fn Watcher.hold(edit self, name: Str, failure: io.Error) {
  @reasons[name] = match failure.reason {
    :canceled => fail failure
    :changed => :changed_while_copied
    else => :unreadable("{failure.reason}")
  }
}

fn Watcher.ledger(self, problems: List<Text>) -> Ledger {
  terms = @terms()
  var waiting = List<Entry>()
  for name, since in @state.waiting() {
    priority = @config.priority_of(name)
    waiting.push(Entry {
      name,
      size: @costs.get(name) else @state.files[name].stamp?.size else 0,
      importance: priority.importance,
      deadline: since + priority.longest_delay,
      reason: @reasons.get(name) else :depot_failed,
    })
  }

  spent = @state.account.spent(terms.period)
  Ledger { now: terms.now, period: terms.period, spent, problems, waiting }
}

// Runs a round whenever a file changes or a decision may have.
import tasks
import ./config { Config }
import ./follow { Gathered, Reports }
import ./overlap
import ./watcher { Watcher }

// Lets a save finish, so that a file that's removed and written again isn't seen in between.
const gather_for = 1s

// A sleep doesn't notice when the clock is set or the machine is suspended.
const longest_sleep = 1m

const longest_rest = 30s

// Works until the task is canceled, and then saves what it has learned. Fails if a missing folder
// turns out to overlap when it's back.
pub fn run(edit watcher: Watcher, edit overlaps: overlap.Check) {
  config: Config = copy watcher.config
  arrived = tasks.Notify.new()
  with Reports = Gathered.new(arrived) {
    tasks.cancel_when(
      () => run_rounds(edit watcher, edit overlaps, arrived),
      () => follow.all_folders(config),
    )
  }

  as_cleanup(() => watcher.save())
}

fn run_rounds(edit watcher: Watcher, edit overlaps: overlap.Check, arrived: tasks.Notify) {
  var logged = Set<Text>()
  while not tasks.is_canceled() {
    started = Clock.monotonic()
    changes = Reports.collect()
    if changes.everywhere { overlaps.repeat_if_unsure(watcher.config) }
    outcome = watcher.run_round(changes) else return
    for problem in outcome.problems {
      if not logged.has(problem) { Log.line("problem: {problem}") }
    }

    logged = Set.of(outcome.problems)

    // A large file that's always changing mustn't keep the office computer busy.
    _ = tasks.sleep(min((Clock.monotonic() - started) * 4, longest_rest))
    wait = min(max(outcome.next_decision - Clock.now(), 0s), longest_sleep)
    if arrived.wait_until(wait, () => Reports.has_news()) { _ = tasks.sleep(gather_for) }
  }
}

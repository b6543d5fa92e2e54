// Runs a round whenever a file changes or a decision may have.
import io
import tasks
import ./config { Config }
import ./follow { Gathered, Reports }
import ./overlap
import ./watcher { Watcher }

// Lets a save finish, so that a file that's removed and written again isn't seen in between.
const gather_for = 1s

// A sleep doesn't notice when the clock is set or the machine is suspended.
const longest_sleep = 1m

const longest_rest = 30s

// Works until the task is canceled, and then saves what it has learned. Unless it's known that the
// folders `are_apart`, it fails if one turns out to overlap when it's back.
pub fn run(edit watcher: Watcher, depot_path: Path, are_apart: Bool) {
  config: Config = copy watcher.config
  arrived = tasks.Notify.new()
  with Reports = Gathered.new(arrived) {
    tasks.cancel_when(
      () => run_rounds(edit watcher, arrived, depot_path, are_apart),
      () => follow.all_folders(config),
    )
  }

  as_cleanup(() => watcher.save())
}

fn run_rounds(edit watcher: Watcher, arrived: tasks.Notify, depot_path: Path, are_apart: Bool) {
  var logged = Set<Text>(), is_checked = are_apart
  while not tasks.is_canceled() {
    started = Clock.monotonic()
    changes = Reports.collect()
    if changes.everywhere and not is_checked {
      // A folder that can't be followed is for the ledger to report.
      is_checked = overlap.rule_out(watcher.config, depot_path) catch io.Error(_) { false }
    }

    outcome = watcher.run_round(changes) else return
    for problem in outcome.problems {
      if not logged.has(problem) { Log.line("problem: {problem}") }
    }

    logged = Set.of(outcome.problems)

    // A large file that's always changing mustn't keep the office computer busy.
    _ = tasks.sleep(min((Clock.monotonic() - started) * 4, longest_rest))
    wait = min(max(outcome.next_decision - Clock.now(), 0s), longest_sleep)
    if arrived.wait_until(wait, () => Reports.has_news()) { _ = tasks.sleep(gather_for) }
  }
}

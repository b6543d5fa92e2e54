// worth: decides when a changed file is worth some of a small satellite allowance.
import cli
import io
import settings
import sockets
import system
import zone
import ./account { Account }
import ./config { Config, Written }
import ./daemon
import ./depot { Depot, Refusal }
import ./follow { Changes }
import ./overlap { Overlap }
import ./state { State }
import ./watcher { Watcher }

// Watches the office folders, and puts changed files in an outbox when they're worth sending.
data Options {
  config: cli.File,      // the folders, the allowances and the rules, as JSON
  depot: cli.File,       // where to keep outbox/, ledger.txt and the saved state
  once: Bool,            // look once, release what's worth sending, and exit
  clock_is_right: Bool,  // believe the clock, and count later releases as this period's
}

Options is cli.Cli { config as "--config FILE", depot as "--depot FOLDER" }

// Only `deliver` moves a parcel to the outbox, or ends or stalls a batch. Its claims say when.
claim never uses io.Folder.rename except [Depot.deliver]
claim never uses State.close_batch except [Depot.deliver]
claim never uses State.stall_batch except [Depot.deliver]

// A paid parcel that was removed from staging/ would count as released.
claim never uses io.Folder.remove except [Depot.save_and_clear_staging, Depot.discard_unneeded]

// That and pruning are the only removals, by any call, apart from a save's own temporary file.
claim never uses Fs.remove except [
  io.Folder.remove,
  Depot.prune,
  io.Folder.save,
  io.Folder.save_with,
]

// Parcels are only removed from the outbox if the setting is on.
claim never uses Depot.prune except [Watcher.prune_outbox]

// The account only starts afresh in a new depot, and is only redated at the operator's word.
claim never uses State.new except [Depot.load]

claim before Account.trust_clock(_, _) {
  any cli.read<Options> returned options { options.clock_is_right }
}

fn load_config() -> Config {
  written = settings.load(() => settings.read_json<Written>(cli.given<Options>().config.path()))
  Config.new(written, zone.local(system.time_zone()))
}

fn report(exit_code: u8, message: Str) -> u8 {
  io.report(exit_code, "worth: {system.unquoted_line(message)}")
}

fn run_once(edit watcher: Watcher) -> u8 {
  outcome = watcher.run_round(Changes { everywhere: true }) else panic("nothing cancels it")
  for problem in outcome.problems { _ = report(1, problem) }
  if outcome.problems.is_empty() { 0 } else { 1 }
}

fn run_until_signal(edit watcher: Watcher, edit overlaps: overlap.Check) -> u8 {
  _ = sockets.until_signal([:int, :term, :hup], 10s, () => {
    daemon.run(edit watcher, edit overlaps)
  }) catch io.Error(cause) {
    return report(1, cause.unquoted())
  }

  0
}

// Fails if the watcher can't start, or finds later that its folders overlap.
fn run(options: Options) -> u8 {
  config = load_config()
  var overlaps = overlap.check(config, options.depot.path())
  var watcher = Watcher.start(config, Depot.open(options.depot.path()))
  if options.clock_is_right { watcher.trust_clock() }
  if options.once { run_once(edit watcher) } else { run_until_signal(edit watcher, edit overlaps) }
}

pub fn main() -> u8 {
  options = cli.read<Options>("worth") catch e { return cli.report(e) }
  run(options) catch e {
    match e {
      Overlap(both) => report(2, "{both.first} and {both.second} overlap")
      Refusal(refusal) => report(2, "can't use {options.depot}: {refusal.message}")
      else => report(2, "{e}")
    }
  }
}

// worth: decides when a changed file is worth some of a small satellite allowance.
import cli
import io
import settings
import system
import zone
import ./config { Config, Written }

// Watches the office folders, and puts changed files in an outbox when they're worth sending.
data Options {
  config: cli.File,  // the folders, the allowances and the rules, as JSON
}

Options is cli.Cli { config as "--config FILE" }

fn load_config() -> Config {
  written = settings.load(() => settings.read_json<Written>(cli.given<Options>().config.path()))
  Config.new(written, zone.local(system.time_zone()))
}

fn main() -> u8 {
  _ = cli.read<Options>("worth") catch e { return cli.report(e) }
  _ = load_config() catch e { return io.report(2, "worth: {e}") }
  0
}

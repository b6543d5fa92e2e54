// worth: decides when a changed file is worth some of a small satellite allowance.
import cli

// Watches the office folders, and puts changed files in an outbox when they're worth sending.
data Options {}

Options is cli.Cli

fn main() -> u8 {
  _ = cli.read<Options>("worth") catch e { return cli.report(e) }
  0
}

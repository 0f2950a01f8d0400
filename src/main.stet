// qfe: a query from examples.
import cli

// Finds small queries that return the rows you want.
data Options {}

Options is cli.Cli

fn main() -> u8 {
  _ = cli.read<Options>("qfe") catch e { return cli.report(e) }
  0
}

// calloff: turns changing factory demand into weekly supplier schedules.

import cli
import io
import ./book { Book }
import ./commands { Command }
import ./report
import ./storage

// Returns what to print.
fn run(command: Command) -> Text {
  match command {
    :new(file, options) => {
      storage.create(file.path(), Book.new(options.terms()))
      report.describe_terms(options.terms())
    }
  }
}

fn main() -> u8 {
  command = cli.read<Command>("calloff", reject_repeats: true) catch e { return cli.report(e) }
  output = run(command) catch e { return io.report(1, "calloff: {e}") }
  io.write_stdout(output) catch e {
    return io.report(3, "calloff: the work was done, but its output was lost: {e}")
  }

  0
}

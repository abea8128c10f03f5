// calloff: turns changing factory demand into weekly supplier schedules.

import cli
import error
import io
import system
import time
import zone
import ./book { Book, Dates }
import ./commands { Agree, Command, Issue, Show }
import ./export
import ./inputs
import ./report
import ./storage

// Returns what to print.
fn run(command: Command) -> Text {
  match command {
    :new(file, options) => {
      storage.create(file.path(), Book.new(options.terms()))
      report.describe_terms(options.terms())
    }
    :issue(file, options) => issue(file.path(), options)
    :agree(file, options) => agree(file.path(), options)
    :show(file, options) => show(storage.load(file.path()), options)
    :history(file) => report.describe_history(storage.load(file.path()))
  }
}

fn issue(path: Path, options: Issue) -> Text {
  claim if options.dry_run { io.update never called }

  // A book's terms never change, so the inputs can be read before it's locked.
  var current = storage.load(path)
  demand = inputs.read_demand(current.terms, io.read_text(options.demand.path())) catch e {
    fail error.other("can't use the demand: {e}")
  }

  receipts = if options.receipts is some(file) {
    inputs.read_receipts(current.terms, io.read_text(file.path())) catch e {
      fail error.other("can't use the receipts: {e}")
    }
  } else {
    inputs.Receipts {}
  }

  dates = dates_for(options.date)
  if options.dry_run {
    current.issue(dates, demand.by_week, receipts.rows)
  } else {
    refuse_future(dates)
    current = storage.update(path, (edit latest) => {
      if latest.terms != current.terms { fail error.other("the book was replaced during this run") }
      latest.issue(dates, demand.by_week, receipts.rows)
    })
  }

  warning = if options.dry_run { "Dry run: this release hasn't been saved.\n" } else { "" }
  warning + report.describe_last(current) + report.describe_unused(demand, receipts)
}

fn agree(path: Path, options: Agree) -> Text {
  dates = dates_for(options.date)
  refuse_future(dates)
  saved = storage.update(path, (edit latest) => {
    latest.agree(dates, options.week, options.quantity, options.reference)
  })

  report.describe_last(saved)
}

fn show(saved: Book, options: Show) -> Text {
  count = saved.releases.size
  if count == 0 { fail book.Refusal.nothing_issued }
  number = options.release else count
  if not (1 <= number <= count) {
    fail error.other("the releases are numbered from 1 to {count}")
  }

  if options.csv {
    export.release_csv(saved, number - 1)
  } else {
    report.describe_release(saved, number - 1)
  }
}

fn dates_for(chosen: time.Date?) -> Dates {
  today = zone.local(system.time_zone()).to_local(Clock.now()).date
  Dates { effective: chosen else today, entered: today }
}

// A later date would spend a coming week's allowance now, and a mistyped one would block the book.
fn refuse_future(dates: Dates) {
  if dates.effective > dates.entered {
    fail error.other("a release can't be dated after today, which is {dates.entered}")
  }
}

fn main() -> u8 {
  command = cli.read<Command>("calloff", reject_repeats: true) catch e { return cli.report(e) }
  output = run(command) catch e { return io.report(1, "calloff: {e}") }
  io.write_stdout(output) catch e {
    return io.report(3, "calloff: the work was done, but its output was lost: {e}")
  }

  0
}

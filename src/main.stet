// calloff: turns changing factory demand into weekly supplier schedules.

import cli
import error
import io
import system
import time
import zone
import ./book { Adjustments, Book, Dates, Release }
import ./commands { Agree, Command, Issue, Show }
import ./export
import ./inputs { Demand, Receipts }
import ./report
import ./storage
import ./terms { Terms }

// A command that has read a book only saves one with the same terms, and all that was recorded.
claim before storage.encode(saved) {
  storage.decode never called or (last storage.decode returned was and saved.extends(was))
}

// Nothing is saved once a file has been refused, whether as it's read or by the book.
claim before storage.encode(_) {
  inputs.read_demand never failed and inputs.read_receipts never failed and Book.issue never failed
}

// No other code can change a file, and io.save_new never replaces one.
claim never uses files except [files.read, io.save_new, storage.update]

// Returns what to print.
fn run(command: Command) -> Text {
  claim if command is :issue(_, _) and succeeds { issue returned _ }
  claim if command is :agree(_, _) and succeeds { agree returned _ }
  claim every issue returned output { succeeds and result == output }
  claim every agree returned output { succeeds and result == output }

  match command {
    :new(file, options) => {
      storage.create(file.path(), Book.new(options.terms()))
      report.describe_terms(options.terms())
    }
    :issue(file, options) => issue(file.path(), options)
    :agree(file, options) => agree(file.path(), options)
    :show(file, options) => show(storage.load(file.path()), options)
    :history(file) => report.describe_history(storage.load(file.path()))
  }
}

fn issue(path: Path, options: Issue) -> Text {
  claim if options.dry_run { io.update never called }
  claim before Book.issue(_, _, fresh, _, _) {
    last inputs.read_demand returned given and fresh == given
  }

  // The book gets the receipts that were read, and only a dry run is dated after today.
  claim before Book.issue(_, _, _, rows, _) {
    options.receipts is none or (last inputs.read_receipts returned given and rows == given.rows)
  }

  claim before Book.issue(_, dates, _, _, _) { options.dry_run or dates.effective <= dates.entered }

  claim before Book.issue(_, _, _, _, given) {
    given.count == options.count
      and given.safety_stock == options.safety
      and given.shutdown_days == options.shutdown?.days
  }

  claim if succeeds and not options.dry_run {
    any storage.update returned saved { result.starts_with(report.describe_last(saved)) }
  }

  // A book's terms never change, so the inputs can be read before it's locked.
  loaded = storage.load(path)
  request = read_request(loaded.terms, options)
  if options.dry_run {
    preview(loaded, request)
  } else {
    issue_and_save(path, loaded.terms, request)
  }
}

// All that one run of `issue` was given.
data Request { dates: Dates, demand: Demand, receipts: Receipts, adjustments: Adjustments }

fn read_request(terms: Terms, options: Issue) -> Request {
  demand = inputs.read_demand(terms, io.read_text(options.demand.path())) catch e {
    fail error.other("can't use the demand: {e}")
  }

  receipts = if options.receipts is some(file) {
    inputs.read_receipts(terms, io.read_text(file.path())) catch e {
      fail error.other("can't use the receipts: {e}")
    }
  } else {
    Receipts {}
  }

  Request { dates: dates_for(options.date), demand, receipts, adjustments: options.adjustments() }
}

fn preview(take unsaved: Book, request: Request) -> Text {
  previous = request.apply(edit unsaved)
  notice = if unsaved.releases.last() == previous {
    "Dry run: this would make no new release.\n"
  } else {
    "Dry run: this release hasn't been saved.\n"
  }

  notice + request.describe(unsaved, previous)
}

// Another run may have made a release since the book was first read, so this reads it again.
fn issue_and_save(path: Path, terms: Terms, request: Request) -> Text {
  refuse_future(request.dates)
  var previous: Release? = none
  saved = storage.update(path, (edit latest) => {
    if latest.terms != terms { fail error.other("the book was replaced during this run") }
    previous = request.apply(edit latest)
  })

  request.describe(saved, previous)
}

// Issues the schedule, and returns the release that was the last one until then, if there was any.
fn Request.apply(self, edit target: Book) -> Release? {
  previous = copy target.releases.last()
  target.issue(@dates, @demand, @receipts.rows, @adjustments)
  previous
}

fn Request.describe(self, issued: Book, previous: Release?) -> Text {
  report.describe_last(issued) + report.describe_inputs(issued, previous, @demand, @receipts)
}

fn agree(path: Path, options: Agree) -> Text {
  claim before Book.agree(_, dates, day, quantity, reference) {
    dates.effective <= dates.entered
      and day == options.week
      and quantity == options.quantity
      and reference == options.reference
  }

  claim if succeeds {
    any storage.update returned saved { result == report.describe_last(saved) }
  }

  dates = dates_for(options.date)
  refuse_future(dates)
  saved = storage.update(path, (edit latest) => {
    latest.agree(dates, options.week, options.quantity, options.reference)
  })

  report.describe_last(saved)
}

fn show(saved: Book, options: Show) -> Text {
  last_number = saved.releases.size
  if last_number == 0 { fail book.Refusal.nothing_issued }
  number = options.release else last_number
  if not (1 <= number <= last_number) {
    fail error.other("the releases are numbered from 1 to {last_number}")
  }

  if options.csv {
    export.release_csv(saved, number - 1)
  } else {
    report.describe_release(saved, number - 1)
  }
}

fn dates_for(chosen: time.Date?) -> Dates {
  today = zone.local(system.time_zone()).to_local(Clock.now()).date
  Dates { effective: chosen else today, entered: today }
}

// A later date would spend a coming week's allowance now, and a mistyped one would block the book.
fn refuse_future(dates: Dates) {
  if dates.effective > dates.entered {
    fail error.other("a release can't be dated after today, which is {dates.entered}")
  }
}

fn main() -> u8 {
  claim if result == 0 {
    after cli.read(_, _, _, _, _) returned _ { run returned _ }
  }

  claim if result == 0 {
    every run returned output { io.printed() == output }
  }

  command = cli.read<Command>("calloff", reject_repeats: true) catch e { return cli.report(e) }
  output = run(command) catch e { return io.report(1, "calloff: {e}") }
  io.write_stdout(output) catch e {
    return io.report(3, "calloff: the work was done, but its output was lost: {e}")
  }

  0
}

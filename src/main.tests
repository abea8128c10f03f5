// What the tests need to run the real main on a simulated machine. Those in scenes/ have a file for
// each subject, and those in transcripts/ follow a book for some weeks and check every word.

import server/scenarios { CommandResult, move_clock, read_file, run_command, write_file }
import ./helpers { sample_date, wednesday }

pub const new_book = "new book --part BR-7 --supplier Acme --start 2026-01-05 --weeks 8 --pack 10 --frozen 2 --flexible 3 --percent 20 --price 4 --material-cost 1.5"
pub const stale_demand = "can't use the demand: there's no row for this week or a later week of the agreement. If nothing is needed, give a row with 0"

pub fn with_tool(scene: fn()) { scenarios.run(main, autostart: false, scene) }

// The same demand in each week of the agreement from `first` on.
pub fn demand_file(quantity: Int, first: Int) -> Text {
  var text = "date,quantity\n"
  for week in first..8 { text.add("{sample_date(week)},{quantity}\n") }
  text
}

// It's Wednesday 2026-01-14, and last week's release called off 100 parts a week.
pub fn in_second_week(scene: fn()) {
  with_tool(() => {
    move_clock(sample_date(1, wednesday).start_of_day() + 12h - Clock.now())
    write_file("steady", demand_file(100, 0))
    write_file("high", demand_file(150, 1))
    write_file("low", demand_file(0, 1))
    write_file("receipts", "note,date,quantity\nA,2026-01-09,95\n")
    _ = output_of(new_book)
    _ = output_of("issue book --demand steady --date 2026-01-05")
    scene()
  })
}

// The kinds of change that can be made in that second week.
pub table Change | arguments: Str {
  rise           | "issue book --demand high --receipts receipts"
  fall           | "issue book --demand low"
  agreement      | "agree book --week 2026-01-21 --quantity 200 --reference call"
}

// Runs a command that has to succeed.
pub fn output_of(command: Str) -> Text { output_on_success(run_command(command)) }

pub fn output_after_dry_run(issue: Str) -> Text { output_on_success(run_after_dry_run(issue)) }

pub fn output_on_success(finished: CommandResult) -> Text {
  expect (finished.exit_code, finished.stderr) == (0, "")
  finished.stdout
}

// Runs a command that has to leave the book exactly as it was, or absent if there was none.
pub fn run_without_saving(command: Str) -> CommandResult {
  saved = read_file("book")
  finished = run_command(command)
  expect read_file("book") == saved
  finished
}

// Runs an issue command as a dry run, and then for real. The dry run has to save nothing, and to
// foretell all that the command then does. If it's refused, the real run has to save nothing
// either.
pub fn run_after_dry_run(issue: Str) -> CommandResult {
  history = output_of("history book")
  preview = run_without_saving("{issue} --dry-run")
  if preview.exit_code != 0 {
    expect run_without_saving(issue) == preview
    return preview
  }

  finished = run_command(issue)
  notice = if output_of("history book") == history {
    "Dry run: this would make no new release.\n"
  } else {
    "Dry run: this release hasn't been saved.\n"
  }

  expect preview == CommandResult { ..finished, stdout: notice + finished.stdout }
  finished
}

pub fn refused(message: Str) -> CommandResult {
  CommandResult { exit_code: 1, stderr: "calloff: {message}\n" }
}

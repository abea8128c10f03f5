// These tests run the real main on a simulated machine.
import server/scenarios {
  CommandResult, check_all_or_nothing, move_clock, read_file, run_command, write_file,
}
import ./helpers { in_week }

const new_book = "new book --part BR-7 --supplier Acme --start 2026-01-05 --weeks 8 --pack 10 --frozen 2 --flexible 3 --percent 20 --price 4 --material-cost 1.5"

fn with_tool(scene: fn()) { scenarios.run(main, autostart: false, scene) }

// The same demand in each week of the agreement from `first` on.
fn demand_file(quantity: Int, first: Int) -> Text {
  var text = "date,quantity\n"
  for week in first..8 { text.add("{in_week(week).effective},{quantity}\n") }
  text
}

fn output_of(command: Str) -> Text {
  finished = run_command(command)
  expect (finished.exit_code, finished.stderr) == (0, "")
  finished.stdout
}

// It's Wednesday 2026-01-14, and last week's release called off 100 parts a week.
fn in_second_week(scene: fn()) {
  with_tool(() => {
    move_clock(in_week(1, 2).effective.start_of_day() + 12h - Clock.now())
    write_file("steady", demand_file(100, 0))
    write_file("high", demand_file(150, 1))
    write_file("low", demand_file(0, 1))
    write_file("receipts", "note,date,quantity\nA,2026-01-09,95\n")
    _ = output_of(new_book)
    _ = output_of("issue book --demand steady --date 2026-01-05")
    scene()
  })
}

fn refused(message: Str) -> CommandResult {
  CommandResult { exit_code: 1, stderr: "calloff: {message}\n" }
}

test "new starts a book, and never replaces one" with scenarios {
  with_tool(() => {
    expect run_command(new_book) == CommandResult {
      stdout: """
        BR-7 from Acme, 2026-01-05 to 2026-03-01, in packs of 10
        Weeks frozen: 2. Flexible by 20%: 3. Authorized for material: 5.

        """,
    }

    saved = read_file("book")
    expect run_command(new_book.replace("Acme", "Other")) == refused(`"book": it already exists`)
    expect read_file("book") == saved
  })
}

test "new refuses terms that make no sense" with scenarios {
  (good, bad) = each(
    ("--pack 10", "--pack 0"),
    ("--percent 20", "--percent 101"),
    ("--weeks 8", "--weeks 54"),
    ("--flexible 3", "--flexible 52"),
    ("--price 4", "--price=-4"),
    ("--price 4", "--price 4 --material-weeks 1"),
    ("2026-01-05", "9999-01-05"),
    ("Acme", "' '"),
  )
  with_tool(() => {
    expect run_command(new_book.replace(good, bad)).exit_code == 2
    expect read_file("book") is none
  })
}

test "whatever fails, a new book is whole or absent" with scenarios {
  with_tool(() => check_all_or_nothing(new_book))
}

test "issue compares with the saved schedule, and remembers receipts and the peak" with scenarios {
  in_second_week(() => {
    rise = output_of("issue book --demand high --receipts receipts")
    expect rise.starts_with("Release 2 of 2026-01-14: BR-7 from Acme\n")
    expect rise.contains("2026-01-26  flexible     150       120     +20")
    expect rise.contains("Received: 95. Backlog: 5.")

    fall = output_of(each("issue book --demand low", "issue book --demand low --receipts receipts"))
    expect fall.contains("2026-01-26  flexible       0        80     -40")
    expect fall.contains("Received: 95. Backlog: 5.")
    expect fall.contains("Most ever authorized: 660 parts, in release 2 of 2026-01-14")
  })
}

test "a dry run may look ahead, says what it left out, and saves nothing" with scenarios {
  in_second_week(() => {
    saved = read_file("book")
    write_file("mixed", "part,date,quantity\nBR-7,2026-06-01,70\nX,2026-01-20,1\n")
    preview = output_of("issue book --demand mixed --date 2026-01-19 --dry-run")
    expect preview.starts_with("Dry run: this release hasn't been saved.\nRelease 2 of 2026-01-19")
    expect preview.ends_with("""
      Left out: demand for 70 parts outside the agreement's weeks
      Left out: 1 row of demand for other parts

      """)
    expect read_file("book") == saved
  })
}

test "an issue that's refused says why, and changes nothing" with scenarios {
  in_second_week(() => {
    saved = read_file("book")
    write_file("bad", "date,quantity\n2026-01-20,many\n")
    expect run_command("issue book --demand high --date 2026-01-15")
      == refused("a release can't be dated after today, which is 2026-01-14")
    expect run_command("issue book --demand high --date 2026-01-04")
      == refused("a release can't be dated before the last one, of 2026-01-05")
    expect run_command("issue book --demand high --receipts receipts --date 2026-01-08")
      == refused("delivery note A is dated after this release, of 2026-01-08")
    expect run_command("issue book --demand high --receipts high")
      == refused("can't use the receipts: the first row has no column called note")
    expect run_command("issue book --demand bad")
      == refused(`can't use the demand: "quantity: must be a whole number, on line 2"`)
    expect run_command("issue none --demand high") == refused(`"none": no such file or folder`)
    expect read_file("book") == saved
  })
}

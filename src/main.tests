// These tests run the real main on a simulated machine.
import server/scenarios {
  CommandResult, check_all_or_nothing, check_concurrent, move_clock, read_file, remove_file,
  run_command, write_file,
}
import sim
import ./helpers { in_week }
import ./model { Request, date_of, plain_lines }
import ./random_work { Setup, Step, play }

const new_book = "new book --part BR-7 --supplier Acme --start 2026-01-05 --weeks 8 --pack 10 --frozen 2 --flexible 3 --percent 20 --price 4 --material-cost 1.5"
pub const stale_demand = "can't use the demand: there's no row for this week or a later week of the agreement. If nothing is needed, give a row with 0"

pub fn with_tool(scene: fn()) { scenarios.run(main, autostart: false, scene) }

// The same demand in each week of the agreement from `first` on.
pub fn demand_file(quantity: Int, first: Int) -> Text {
  var text = "date,quantity\n"
  for week in first..8 { text.add("{in_week(week).effective},{quantity}\n") }
  text
}

// Runs a command that has to succeed.
pub fn output_of(command: Str) -> Text { output_on_success(run_command(command)) }

pub fn output_after_dry_run(issue: Str) -> Text { output_on_success(run_after_dry_run(issue)) }

pub fn output_on_success(finished: CommandResult) -> Text {
  expect (finished.exit_code, finished.stderr) == (0, "")
  finished.stdout
}

// Runs a command that has to leave the book exactly as it was, or absent if there was none.
pub fn run_without_saving(command: Str) -> CommandResult {
  saved = read_file("book")
  finished = run_command(command)
  expect read_file("book") == saved
  finished
}

// Runs an issue command as a dry run, and then for real. The dry run has to save nothing, and to
// foretell all that the command then does. If it's refused, the real run has to save nothing
// either.
pub fn run_after_dry_run(issue: Str) -> CommandResult {
  history = output_of("history book")
  preview = run_without_saving("{issue} --dry-run")
  if preview.exit_code != 0 {
    expect run_without_saving(issue) == preview
    return preview
  }

  finished = run_command(issue)
  notice = if output_of("history book") == history {
    "Dry run: this would make no new release.\n"
  } else {
    "Dry run: this release hasn't been saved.\n"
  }

  expect preview == CommandResult { ..finished, stdout: notice + finished.stdout }
  finished
}

// It's Wednesday 2026-01-14, and last week's release called off 100 parts a week.
fn in_second_week(scene: fn()) {
  with_tool(() => {
    move_clock(in_week(1, 2).effective.start_of_day() + 12h - Clock.now())
    write_file("steady", demand_file(100, 0))
    write_file("high", demand_file(150, 1))
    write_file("low", demand_file(0, 1))
    write_file("receipts", "note,date,quantity\nA,2026-01-09,95\n")
    _ = output_of(new_book)
    _ = output_of("issue book --demand steady --date 2026-01-05")
    scene()
  })
}

pub fn refused(message: Str) -> CommandResult {
  CommandResult { exit_code: 1, stderr: "calloff: {message}\n" }
}

test "new starts a book, and never replaces one" with scenarios {
  with_tool(() => {
    expect run_command(new_book) == CommandResult {
      stdout: """
        BR-7 from Acme, 2026-01-05 to 2026-03-01, in packs of 10
        Weeks frozen: 2. Flexible by 20%: 3. Authorized for material: 5.
        Price: 4.00. Material cost: 1.50. Opening stock: 0.

        """,
    }

    expect run_without_saving(new_book.replace("Acme", "Other"))
      == refused(`"book": it already exists`)
  })
}

test "new refuses terms that make no sense" with scenarios {
  (good, bad) = each(
    ("--pack 10", "--pack 0"),
    ("--percent 20", "--percent 101"),
    ("--weeks 8", "--weeks 54"),
    ("--flexible 3", "--flexible 52"),
    ("--price 4", "--price=-4"),
    ("--price 4", "--price 4 --material-weeks 1"),
    ("2026-01-05", "9999-01-05"),
    ("Acme", "' '"),
  )
  with_tool(() => {
    expect run_without_saving(new_book.replace(good, bad)).exit_code == 2
  })
}

test "whatever fails, a new book is whole or absent" with scenarios {
  with_tool(() => check_all_or_nothing(new_book))
}

test "issue compares with the saved schedule, and remembers receipts and the peak" with scenarios {
  in_second_week(() => {
    rise = output_of("issue book --demand high --receipts receipts")
    expect rise.starts_with("Release 2 of 2026-01-14: BR-7 from Acme\n")
    expect rise.contains("2026-01-26  flexible     150       120     +20")
    expect rise.contains("Received: 95. Backlog: 5.")

    fall = output_of(each("issue book --demand low", "issue book --demand low --receipts receipts"))
    expect fall.contains("2026-01-26  flexible       0        80     -40")
    expect fall.contains("Received: 95. Backlog: 5.")
    expect fall.contains("Most ever authorized: 660 parts, in release 2 of 2026-01-14")
  })
}

test "a dry run may look ahead, says what it left out, and saves nothing" with scenarios {
  in_second_week(() => {
    write_file(
      "mixed",
      "part,date,quantity\nBR-7,2026-01-19,0\nBR-7,2026-06-01,70\nX,2026-01-20,1\n",
    )
    dry_run = run_without_saving("issue book --demand mixed --date 2026-01-19 --dry-run")
    preview = output_on_success(dry_run)
    expect preview.starts_with("Dry run: this release hasn't been saved.\nRelease 2 of 2026-01-19")
    expect preview.ends_with("""
      Left out: demand for 70 parts outside the agreement's weeks
      Left out: 1 row of demand for other parts

      """)
  })
}

test "a dry run that would repeat the last release says so" with scenarios {
  in_second_week(() => {
    issued = output_of("issue book --demand high")
    expect output_of("issue book --demand high --dry-run")
      == "Dry run: this would make no new release.\n{issued}"
  })
}

test "an issue that's refused says why, and changes nothing" with scenarios {
  in_second_week(() => {
    write_file("bad", "date,quantity\n2026-01-20,many\n")
    expect run_without_saving("issue book --demand high --date 2026-01-15")
      == refused("a release can't be dated after today, which is 2026-01-14")
    expect run_without_saving("issue book --demand high --date 2026-01-04")
      == refused("a release can't be dated before the last one, of 2026-01-05")
    expect run_without_saving("issue book --demand high --receipts receipts --date 2026-01-08")
      == refused("delivery note A is dated after this release, of 2026-01-08")
    expect run_without_saving("issue book --demand high --receipts high")
      == refused("can't use the receipts: the first row has no column called note")
    expect run_without_saving("issue book --demand bad")
      == refused(`can't use the demand: "quantity: must be a whole number, on line 2"`)
    expect run_without_saving("issue none --demand high")
      == refused(`"none": no such file or folder`)
  })
}

test "an old date can't change a week that has since been frozen" with scenarios {
  in_second_week(() => {
    move_clock(7 * 24h)
    late = run_without_saving("issue book --demand high --date {each("2026-01-05", "2026-01-18")}")
    expect late
      == refused("that date's week is over, so give one in this week, or leave out --date")
  })
}

test "agree changes a frozen week on the record, and the next schedule keeps it" with scenarios {
  in_second_week(() => {
    agreed = output_of("agree book --week 2026-01-21 --quantity 200 --reference 'Jo, mail 17'")
    expect agreed.contains("Agreed for the week of 2026-01-19: Jo, mail 17\n")
    expect agreed.contains("2026-01-19  frozen       100       200    +100")
    expect output_of("issue book --demand low").contains("2026-01-19  frozen         0       200  ")
  })
}

test "a week that's agreed and frozen has its material authorized" with scenarios {
  in_second_week(() => {
    _ = output_of(new_book.replace("new book", "new short") + " --material-weeks 2")
    _ = output_of("issue short --demand steady --date 2026-01-05")
    agreed =
      output_of("agree short --week 2026-01-19 --quantity 300 --reference mail --date 2026-01-12")
    expect agreed.contains("Most ever authorized: 500 parts, in release 2 of 2026-01-12")
    expect output_of("show short --csv").contains("2026-01-19,frozen,30,300,500,300,yes\n")
  })
}

test "a saved agreement that authorized less keeps its figures, and can be agreed again"
    with scenarios {
  in_second_week(() => {
    agree = "agree short --week 2026-01-19 --quantity 300 --reference mail"
    _ = output_of(new_book.replace("new book", "new short") + " --material-weeks 2")
    _ = output_of("issue short --demand steady --date 2026-01-05")
    _ = output_of(agree)
    saved = read_file("short") else panic("the book was saved")
    write_file("short", saved.replace(`"authorized_weeks": 3`, `"authorized_weeks": 2`))
    expect output_of(agree).contains("Most ever authorized: 500 parts, in release 3")
    expect output_of("show short --release 2").contains("Most ever authorized: 200 parts")
  })
}

test "agree can cancel a backlog" with scenarios {
  in_second_week(() => {
    write_file("short", "note,date,quantity\nA,2026-01-09,70\n")
    expect output_of("issue book --demand steady --receipts short").contains("Backlog: 30.")
    expect output_of("agree book --week 2026-01-05 --quantity 70 --reference call")
      .contains("Due before this week: 70. Received: 70. No backlog or surplus.")
  })
}

test "an agreement that's refused says why, and changes nothing" with scenarios {
  in_second_week(() => {
    agree = "agree book --reference call --week"
    expect run_without_saving("{agree} 2026-01-21 --quantity 205")
      == refused("the quantity has to be whole packs of 10")
    expect run_without_saving("{agree} 2026-02-16 --quantity 0") == refused(
      "the week of 2026-02-16 is only a forecast, which follows demand without an agreement"
    )
    expect run_without_saving("{agree} 2026-03-02 --quantity 0")
      == refused("the week of 2026-03-02 is outside the agreement")
    expect run_without_saving("{agree} 2026-01-21 --quantity 0 --date 2026-01-15")
      == refused("a release can't be dated after today, which is 2026-01-14")
    expect run_without_saving("agree book --week 2026-01-21 --quantity 0 --reference ''").exit_code
      == 2
    expect run_without_saving("agree book --week 2026-01-21 --quantity 0").exit_code == 2
  })
}

table Change | arguments: Str {
  rise       | "issue book --demand high --receipts receipts"
  fall       | "issue book --demand low"
  agreement  | "agree book --week 2026-01-21 --quantity 200 --reference call"
}

test "whatever fails, a release is whole or absent, and a rerun finishes it" with scenarios {
  change = each(Change.all)
  in_second_week(() => check_all_or_nothing(change.arguments))
}

test "two commands at once act as if one ran after the other" with scenarios {
  (first, second) = (each(Change.all), each(Change.all))
  in_second_week(() => check_concurrent(first.arguments, second.arguments))
}

test "a damaged book is refused and left alone, as is one with a frozen week edited"
    with scenarios {
  in_second_week(() => {
    _ = output_of("issue book --demand high")
    saved = read_file("book") else panic("the book was saved")
    first_week = "\"packs\": [\n        10,"
    (before, some(after)) = saved.cut_text(first_week) else panic("the book has packs")
    no_baseline = saved.replace(`"baseline": 0`, `"baseline": 9`)
    damaged =
      each("", no_baseline, saved.first_bytes(300), before + first_week.replace("10", "11") + after)
    write_file("book", damaged)
    failed = run_without_saving(each(Change.all).arguments)
    expect failed.exit_code == 1 and failed.stderr.starts_with("calloff: the book is damaged")
  })
}

test "show prints any release as it was issued" with scenarios {
  in_second_week(() => {
    first = output_of("show book")
    second = output_of("issue book --demand high --receipts receipts")
    third = output_of("issue book --demand low")
    expect output_of("show book --release 1") == first
    expect output_of("show book --release 2") == second
    expect third
      == output_of("show book")
        + "\nLowered: demand in the week of 2026-01-12, from 150 to 0. Check that the file lists the whole week\n"
    expect run_command("show book --release {each(0, 4)}")
      == refused("the releases are numbered from 1 to 3")
  })
}

test "the supplier's copy has every week, and what's left to deliver" with scenarios {
  in_second_week(() => {
    _ = output_of("issue book --demand high --receipts receipts")
    expect output_of("show book --csv") == """
      part,release,week_of,zone,packs,quantity,cumulative,to_deliver,material_authorized
      BR-7,2,2026-01-05,past,10,100,100,5,yes
      BR-7,2,2026-01-12,frozen,10,100,200,100,yes
      BR-7,2,2026-01-19,frozen,10,100,300,100,yes
      BR-7,2,2026-01-26,flexible,12,120,420,120,yes
      BR-7,2,2026-02-02,flexible,12,120,540,120,yes
      BR-7,2,2026-02-09,flexible,12,120,660,120,yes
      BR-7,2,2026-02-16,forecast,34,340,1000,340,no
      BR-7,2,2026-02-23,forecast,15,150,1150,150,no

      """
  })
}

test "history lists every release, with agreements and late entries" with scenarios {
  in_second_week(() => {
    for change in Change.all { _ = output_of(change.arguments) }
    expect output_of("history book") == """
      BR-7 from Acme, 2026-01-05 to 2026-03-01, in packs of 10
      Weeks frozen: 2. Flexible by 20%: 3. Authorized for material: 5.
      Price: 4.00. Material cost: 1.50. Opening stock: 0.

      Release  Date        Called off  Received  Authorized  Remarks
            1  2026-01-05         800         0         500  entered on 2026-01-14
            2  2026-01-14       1,150        95         660
            3  2026-01-14         540        95         540
            4  2026-01-14         640        95         640  week of 2026-01-19 agreed from 100 to 200 (call)

      """
  })
}

test "a book with no releases has terms, but nothing to show" with scenarios {
  with_tool(() => {
    created = output_of(new_book)
    expect output_of("history book") == created
    expect run_command("show book") == refused("no schedule has been issued yet")
  })
}

test "a run is refused if its book is swapped or removed before it's locked" with scenarios {
  in_second_week(() => {
    _ = output_of(new_book.replace("new book", "new other").replace("01-05", "01-12"))
    other = read_file("other") else panic("the book was saved")
    ours = read_file("book") else panic("the book was saved")
    is_removed = each(false, true)
    var messages = Set<Text>()
    for operation in 1..=60 {
      write_file("book", ours)
      (finished, swap) = sim.pause_at_file_operation(
        operation,
        1m,
        () => run_command("issue book --demand high"),
        _ => if is_removed { remove_file("book") } else { write_file("book", other) },
      )

      if operation == 60 { expect swap is none }  // So no operation was left out.
      if finished.exit_code != 0 {
        messages.add(finished.stderr)
        expect read_file("book") == if is_removed { none } else { some(other) }
      }
    }

    expect messages.keys()
      == if is_removed {
        ["calloff: \"book\": no such file or folder\n"]
      } else {
        ["calloff: the book was replaced during this run\n"]
      }
  })
}

test "input that would be miscounted is refused, with the reason" with scenarios {
  (rows, message) = each(
    ("B,2026-01-09,5\nB,2026-01-09,5", "delivery note B is listed twice"),
    (
      "A,2026-01-09,90",
      "delivery note A was recorded as 95 on 2026-01-09. List the difference under a new note, dated 2026-01-09",
    ),
    ("B,2026-01-04,5", "delivery note B is from before the call-offs began, on 2026-01-05"),
    ("B,2026-01-09,-96", "more parts would have been returned than received"),
  )
  in_second_week(() => {
    _ = output_of("issue book --demand high --receipts receipts")
    write_file("more", "note,date,quantity\n{rows}\n")
    expect run_command("issue book --demand high --receipts more") == refused(message)
  })
}

test "a delivery isn't counted again when its note comes back in another spelling" with scenarios {
  (first, again) = each(("DN-1", "DN-1\u{a0}"), ("DN-1", "dn-1"), ("0071", "71"))
  in_second_week(() => {
    write_file("first", "note,date,quantity\n{first},2026-01-09,60\n")
    write_file("again", "note,date,quantity\n{again},2026-01-09,60\n")
    _ = output_of("issue book --demand steady --receipts first")
    resent = run_command("issue book --demand steady --receipts again")
    expect output_of("show book").contains("Received: 60. Backlog: 40.")
    expect resent.exit_code == 1 and resent.stderr.contains("looks like {first}. ")
  })
}

test "a row isn't taken for another part's because its part is blank or respelled" with scenarios {
  (cell, problem) = each(
    ("", "line 3 has no part"),
    ("br-7", "the part on line 3 looks like BR-7, but isn't spelled the same"),
    ("BR-7\u{a0}", "the part on line 3 looks like BR-7, but isn't spelled the same"),
  )
  in_second_week(() => {
    write_file("rows", "part,note,date,quantity\nBR-7,A,2026-01-09,60\n{cell},B,2026-01-12,500\n")
    expect run_command("issue book --demand rows") == refused("can't use the demand: {problem}")
    expect run_command("issue book --demand steady --receipts rows")
      == refused("can't use the receipts: {problem}")
  })
}

test "a file that begins with next week keeps this week's demand" with scenarios {
  in_second_week(() => {
    write_file("friday", demand_file(100, 2))
    issued = output_of("issue book --demand friday")
    expect issued.contains("2026-01-12  frozen       100       100                 200")
    expect issued.contains("2026-02-23  forecast     100       100                 800")
  })
}

test "issue says what it kept, before what it left out, and show doesn't" with scenarios {
  (quantity, kept) = each((1, "1 part"), (1200, "1,200 parts"))
  in_second_week(() => {
    write_file("monday", demand_file(quantity, 1))
    write_file("friday", demand_file(100, 2) + "2026-03-02,70\n")
    _ = output_of("issue book --demand monday")
    expect output_after_dry_run("issue book --demand friday").ends_with("""
      more

      Kept: demand for {kept} in the week of 2026-01-12, which the file doesn't list
      Left out: demand for 70 parts outside the agreement's weeks

      """)
    expect not output_of("show book").contains("Kept")
  })
}

test "an old demand file is refused, and not even its receipts are saved" with scenarios {
  in_second_week(() => {
    write_file("old", "date,quantity\n{each("2025-01-20", "2026-01-11", "2026-03-02")},100\n")
    finished = run_after_dry_run("issue book --demand old --receipts receipts")
    expect finished == refused(stale_demand)
  })
}

test "a count or a safety stock is from 0 to a billion parts" with scenarios {
  in_second_week(() => {
    issue = "issue book --demand steady {each("--count", "--safety")}"
    for wrong in ["-1", "1000000001", "1.5", "1,000", "many", "''", ""] {
      expect run_without_saving("{issue} {wrong}").exit_code == 2
    }

    for right in [0, 7, 1_000_000_000] { _ = output_of("{issue} {right}") }
  })
}

test "a count outside the agreement is refused, and not even its receipts are saved"
    with scenarios {
  in_second_week(() => {
    move_clock(47 * 24h)
    expect run_after_dry_run("issue book --demand low --receipts receipts --count 5")
      == refused("a count has to be in a week of the agreement")
  })
}

test "a book whose count is outside the agreement is damaged" with scenarios {
  in_second_week(() => {
    _ = output_of("issue book --demand steady --count 5")
    saved = read_file("book") else panic("the book was saved")
    counted_week = "\"week\": 1,\n        \"parts\""
    write_file("book", saved.replace(counted_week, counted_week.replace("1", "9")))
    expect run_command("show book").stderr.starts_with("calloff: the book is damaged")
  })
}

test "a shutdown is dates separated by commas, or none" with scenarios {
  in_second_week(() => {
    issue = "issue book --demand steady --shutdown"
    for wrong in [
      "",
      "''",
      ",",
      "None",
      "none,2026-02-09",
      "2026-02-09,",
      ",2026-02-09",
      "2026-02-30",
      "2026-2-9",
      "'2026-02-09, 2026-02-16'",
      "2026-02-09 2026-02-16",
      "none --shutdown none",
    ] {
      expect run_without_saving("{issue} {wrong}").exit_code == 2
    }

    for right in ["2026-02-09", "2026-03-01,2026-01-05,2026-03-01", "none"] {
      _ = output_of("{issue} {right}")
    }
  })
}

test "a shutdown outside the agreement is refused, and not even its receipts are saved"
    with scenarios {
  in_second_week(() => {
    issue = "issue book --demand low --receipts receipts"
    for outside in ["0000-01-01", "2026-01-04", "2026-03-02", "9999-12-31"] {
      expect run_after_dry_run("{issue} --shutdown 2026-02-09,{outside}")
        == refused("a shutdown has to be in a week of the agreement")
    }
  })
}

test "a book whose shutdown is outside the agreement is damaged" with scenarios {
  in_second_week(() => {
    saved = read_file("book") else panic("the book was saved")
    write_file("book", saved.replace(`"shutdown_weeks": []`, `"shutdown_weeks": [8]`))
    expect run_command("show book").stderr.starts_with("calloff: the book is damaged")
  })
}

test "a book that was saved before there were counts has none, and no safety stock or shutdown"
    with scenarios {
  earlier_book = [
    `{"terms": {"part": "BR-7", "supplier": "Acme", "start": "2026-01-05", "weeks": 8,`,
    `"pack_size": 10, "frozen_weeks": 2, "flexible_weeks": 3, "percent": 20, "material_weeks": 5,`,
    `"price": 4.0000, "material_cost": 1.5000, "opening_stock": 0}, "releases": [{"dates":`,
    `{"effective": "2026-01-05", "entered": "2026-01-14"}, "week": 0, "baseline": 0, "packs":`,
    `[10, 10, 10, 10, 10, 10, 10, 10], "demand": [100, 100, 100, 100, 100, 100, 100, 100],`,
    `"authorized_weeks": 5, "received": 0}], "ledger": {"deliveries": {}}}`,
  ].join("\n")
  in_second_week(() => {
    first = output_of("show book")
    write_file("book", earlier_book)
    expect output_of("show book") == first
    expect output_of("issue book --demand steady --date 2026-01-05") == first
  })
}

test "a late shutdown says how many parts are still counted on in its weeks" with scenarios {
  in_second_week(() => {
    issued =
      output_of("issue book --demand steady --shutdown 2026-01-12,2026-02-02 --date 2026-01-05")
    expect issued.contains("""
      No shortages, if all that's still to deliver arrives.
      Shutdown weeks: 2026-01-12, 2026-02-02.
        100 still to deliver in the closed week of 2026-01-12, and counted as arriving
        80 still to deliver in the closed week of 2026-02-02, and counted as arriving

      Material
      """)
    _ = output_of("issue book --demand steady --receipts receipts --shutdown none")
    expect output_of("show book --release 2") == issued
  })
}

test "a backlog is among them if the release's own week is closed" with scenarios {
  in_second_week(() => {
    _ = output_of("issue book --demand steady --receipts receipts --shutdown 2026-01-12,2026-01-19")
    expect output_of("agree book --week 2026-01-12 --quantity 1200 --reference call").contains("""
      Shutdown weeks: 2026-01-12, 2026-01-19.
        1,205 still to deliver in the closed week of 2026-01-12, and counted as arriving
        100 still to deliver in the closed week of 2026-01-19, and counted as arriving

      Material
      """)
  })
}

test "a demand file that stops early is refused, and not even its receipts are saved"
    with scenarios {
  in_second_week(() => {
    issue = "issue book --demand short --receipts receipts"
    three_weeks = "date,quantity\n2026-01-05,100\n2026-01-12,100\n2026-01-19,100\n"
    write_file("short", three_weeks)
    expect run_after_dry_run(issue) == refused(
      "the demand stops before the week of 2026-02-23. If nothing is needed then, give that week a row with 0"
    )

    write_file("short", "{three_weeks}{each("2026-02-23", "2026-03-02", "9999-12-31")},0\n")
    expect output_after_dry_run(issue).contains("2026-02-23  forecast       0         0    -100")
  })
}

test "issue says when part of a week replaces the whole, and only that run does" with scenarios {
  in_second_week(() => {
    move_clock(2 * 24h)
    write_file("friday", demand_file(100, 2) + "2026-01-16,20\n")
    issued = output_after_dry_run("issue book --demand friday")
    shown = output_of("show book")
    expect issued
      == "{shown}\nLowered: demand in the week of 2026-01-12, from 100 to 20. Check that the file lists the whole week\n"
    expect output_after_dry_run("issue book --demand friday") == shown
  })
}

test "lowered weeks come in order, before what was kept or left out" with scenarios {
  in_second_week(() => {
    write_file("large", demand_file(2000, 0))
    _ = output_of("issue book --demand large")
    move_clock(7 * 24h)
    write_file("less", demand_file(100, 3) + "2026-01-18,1999\n2026-01-05,0\n2026-03-02,70\n")
    expect output_after_dry_run("issue book --demand less").ends_with("""
      more

      Lowered: demand in the week of 2026-01-05, from 2,000 to 0. Check that the file lists the whole week
      Lowered: demand in the week of 2026-01-12, from 2,000 to 1,999. Check that the file lists the whole week
      Kept: demand for 2,000 parts in the week of 2026-01-19, which the file doesn't list
      Left out: demand for 70 parts outside the agreement's weeks

      """)
  })
}

test "a week that begins on the release's date is lowered without a word" with scenarios {
  (day, is_told) = each(("2026-01-12", false), ("2026-01-13", true))
  in_second_week(() => {
    expect output_of("issue book --demand low --date {day}").contains("Lowered") == is_told
  })
}

test "the advice on correcting a receipt gives the date, so that a count still covers it"
    with scenarios {
  in_second_week(() => {
    issue = "issue book --demand steady --receipts notes"
    write_file("notes", "note,date,quantity\nDN-1,2026-01-09,10\n")
    _ = output_of("{issue} --count 0 --date 2026-01-12")
    write_file("notes", "note,date,quantity\nDN-1,2026-01-09,100\n")
    expect run_after_dry_run(issue) == refused(
      "delivery note DN-1 was recorded as 10 on 2026-01-09. List the difference under a new note, dated 2026-01-09"
    )

    write_file("notes", "note,date,quantity\nDN-1b,2026-01-09,90\n")
    expect output_of(issue)
      .contains("2026-01-12  frozen       100       100                 200         100      0\n")
  })
}

test "a file that lists several parts under another heading is refused" with scenarios {
  problem = "the column called part number seems to list several parts. Call it part, or remove it"
  in_second_week(() => {
    write_file("mixed", "part number,date,quantity\nBR-7,2026-02-23,100\nXY-9,2026-02-23,5000\n")
    write_file(
      "notes",
      "part number,note,date,quantity\nXY-9,A,2026-01-09,5\nBR-7,B,2026-01-09,5\n",
    )
    expect run_after_dry_run("issue book --demand mixed")
      == refused("can't use the demand: {problem}")
    expect run_after_dry_run("issue book --demand steady --receipts notes")
      == refused("can't use the receipts: {problem}")
  })
}

test "that column is named as it's written, or by its number if it has no heading" with scenarios {
  (heading, column) = each(
    (" Teile-Nr. (Größe) ", "the column called Teile-Nr. (Größe)"),
    ("\"part\nnumber\"", `the column called part\x0anumber`),
    ("", "column 3"),
  )
  in_second_week(() => {
    write_file("mixed", "date,quantity,{heading},\n2026-02-23,1,BR-7,\n2026-02-23,1,XY-9,\n")
    expect run_command("issue book --demand mixed") == refused(
      "can't use the demand: {column} seems to list several parts. Call it part, or remove it"
    )
  })
}

// Writes the files that the request needs, and returns its command line.
fn command_for(request: Request) -> Text {
  match request {
    :issue(day, demand, receipts, options) => {
      // The row from last year keeps the file from being empty. Each week is split over two days.
      var rows = "date,quantity\n2025-01-01,0\n", notes = "note,date,quantity\n"
      if demand.goes_beyond { rows.add("2026-03-02,0\n") }
      for week, listed in demand.by_week {
        parts = listed else continue
        rows.add("{date_of(7 * week + 6)},{parts / 3}\n{date_of(7 * week)},{parts - parts / 3}\n")
      }

      for receipt in receipts {
        notes.add("{receipt.note},{receipt.date},{receipt.quantity}\n")
      }

      write_file("demand", rows)
      write_file("receipts", notes)
      var command = "issue book --demand demand --receipts receipts --date {date_of(day)}"
      if options.count is some(parts) { command.add(" --count {parts}") }
      if options.safety is some(parts) { command.add(" --safety {parts}") }
      if options.shutdown is some(days) {
        listed = days.map(closed => "{closed}").join(",")
        command.add(" --shutdown {if days.is_empty() { "none" } else { listed }}")
      }

      command
    }
    :agree(day, about_day, parts) => "agree book --week {date_of(about_day)} --quantity {parts} --reference mail --date {date_of(day)}"
  }
}

type Steps = List<Step> where it.size <= 12

test "the commands agree with the model, and each release is shown again as it was issued" (
  setup: Setup,
  steps: Steps,
) with scenarios {
  set_time_limit(120s)
  agreed = setup.terms()
  with_tool(() => {
    _ = output_of(
      [
        "new book --part BR-7 --supplier Acme --start {agreed.start} --weeks {agreed.weeks}",
        "--pack {agreed.pack_size} --frozen {agreed.frozen_weeks} --flexible {agreed.flexible_weeks}",
        "--percent {agreed.percent} --material-weeks {agreed.material_weeks} --price {agreed.price}",
        "--material-cost {agreed.material_cost} --stock {agreed.opening_stock}",
      ].join(" ")
    )
    final = play(setup, steps, (request, is_accepted, expected) => {
      command = command_for(request)
      finished = if request is :issue(_, _, _, _) {
        run_after_dry_run(command)
      } else if is_accepted {
        run_command(command)
      } else {
        run_without_saving(command)
      }

      expect finished.exit_code == if is_accepted { 0 } else { 1 }
      if is_accepted {
        expect plain_lines(finished.stdout) == expected.output(request)
      } else {
        expect finished.stdout == ""
      }
    })

    for at in 0..final.issued.size {
      expect plain_lines(output_of("show book --release {at + 1}")) == final.report(at)
      expect output_of("show book --release {at + 1} --csv") == final.suppliers_copy(at)
    }
  })
}

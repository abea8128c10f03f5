// Issuing a schedule: what it builds on, its date, and dry runs.

import server/scenarios { move_clock, write_file }
import /src/main { in_second_week, output_of, output_on_success, refused, run_without_saving }

test "issue compares with the saved schedule, and remembers receipts and the peak" with scenarios {
  in_second_week(() => {
    rise = output_of("issue book --demand high --receipts receipts")
    expect rise.starts_with("Release 2 of 2026-01-14: BR-7 from Acme\n")
    expect rise.contains("2026-01-26  flexible     150       120     +20")
    expect rise.contains("Received: 95. Backlog: 5.")

    fall = output_of(each("issue book --demand low", "issue book --demand low --receipts receipts"))
    expect fall.contains("2026-01-26  flexible       0        80     -40")
    expect fall.contains("Received: 95. Backlog: 5.")
    expect fall.contains("Most ever authorized: 660 parts, in release 2 of 2026-01-14")
  })
}

test "an issue that's refused says why, and changes nothing" with scenarios {
  in_second_week(() => {
    write_file("bad", "date,quantity\n2026-01-20,many\n")
    expect run_without_saving("issue book --demand high --date 2026-01-15")
      == refused("a release can't be dated after today, which is 2026-01-14")
    expect run_without_saving("issue book --demand high --date 2026-01-04")
      == refused("a release can't be dated before the last one, of 2026-01-05")
    expect run_without_saving("issue book --demand high --receipts receipts --date 2026-01-08")
      == refused("delivery note A is dated after this release, of 2026-01-08")
    expect run_without_saving("issue book --demand high --receipts high")
      == refused("can't use the receipts: the first row has no column called note")
    expect run_without_saving("issue book --demand bad")
      == refused(`can't use the demand: "quantity: must be a whole number, on line 2"`)
    expect run_without_saving("issue none --demand high")
      == refused(`"none": no such file or folder`)
  })
}

test "an old date can't change a week that has since been frozen" with scenarios {
  in_second_week(() => {
    move_clock(7 * 24h)
    late = run_without_saving("issue book --demand high --date {each("2026-01-05", "2026-01-18")}")
    expect late
      == refused("that date's week is over, so give one in this week, or leave out --date")
  })
}

test "a dry run may look ahead, says what it left out, and saves nothing" with scenarios {
  in_second_week(() => {
    write_file(
      "mixed",
      "part,date,quantity\nBR-7,2026-01-19,0\nBR-7,2026-06-01,70\nX,2026-01-20,1\n",
    )
    dry_run = run_without_saving("issue book --demand mixed --date 2026-01-19 --dry-run")
    preview = output_on_success(dry_run)
    expect preview.starts_with("Dry run: this release hasn't been saved.\nRelease 2 of 2026-01-19")
    expect preview.ends_with("""
      Left out: demand for 70 parts outside the agreement's weeks
      Left out: 1 row of demand for other parts

      """)
  })
}

test "a dry run that would repeat the last release says so" with scenarios {
  in_second_week(() => {
    issued = output_of("issue book --demand high")
    expect output_of("issue book --demand high --dry-run")
      == "Dry run: this would make no new release.\n{issued}"
  })
}

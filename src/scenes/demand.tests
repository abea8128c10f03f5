// Demand files that are old, stop early, or leave out some or all of a week.

import server/scenarios { move_clock, write_file }
import /src/main {
  demand_file, in_second_week, output_after_dry_run, output_of, refused, run_after_dry_run,
  stale_demand,
}

test "an old demand file is refused, and not even its receipts are saved" with scenarios {
  in_second_week(() => {
    write_file("old", "date,quantity\n{each("2025-01-20", "2026-01-11", "2026-03-02")},100\n")
    finished = run_after_dry_run("issue book --demand old --receipts receipts")
    expect finished == refused(stale_demand)
  })
}

test "a demand file that stops early is refused, and not even its receipts are saved"
    with scenarios {
  in_second_week(() => {
    issue = "issue book --demand cut_off --receipts receipts"
    three_weeks = "date,quantity\n2026-01-05,100\n2026-01-12,100\n2026-01-19,100\n"
    write_file("cut_off", three_weeks)
    expect run_after_dry_run(issue) == refused(
      "the demand stops before the week of 2026-02-23. If nothing is needed then, give that week a row with 0"
    )

    write_file("cut_off", "{three_weeks}{each("2026-02-23", "2026-03-02", "9999-12-31")},0\n")
    expect output_after_dry_run(issue).contains("2026-02-23  forecast       0         0    -100")
  })
}

test "a file that begins with next week keeps this week's demand" with scenarios {
  in_second_week(() => {
    write_file("friday", demand_file(100, 2))
    issued = output_of("issue book --demand friday")
    expect issued.contains("2026-01-12  frozen       100       100                 200")
    expect issued.contains("2026-02-23  forecast     100       100                 800")
  })
}

test "issue says what it kept, before what it left out, and show doesn't" with scenarios {
  (quantity, kept) = each((1, "1 part"), (1200, "1,200 parts"))
  in_second_week(() => {
    write_file("monday", demand_file(quantity, 1))
    write_file("friday", demand_file(100, 2) + "2026-03-02,70\n")
    _ = output_of("issue book --demand monday")
    expect output_after_dry_run("issue book --demand friday").ends_with("""
      more

      Kept: demand for {kept} in the week of 2026-01-12, which the file doesn't list
      Left out: demand for 70 parts outside the agreement's weeks

      """)
    expect not output_of("show book").contains("Kept")
  })
}

test "issue says when part of a week replaces the whole, and only that run does" with scenarios {
  in_second_week(() => {
    move_clock(2 * 24h)
    write_file("friday", demand_file(100, 2) + "2026-01-16,20\n")
    issued = output_after_dry_run("issue book --demand friday")
    shown = output_of("show book")
    expect issued
      == "{shown}\nLowered: demand in the week of 2026-01-12, from 100 to 20. Check that the file lists the whole week\n"
    expect output_after_dry_run("issue book --demand friday") == shown
  })
}

test "lowered weeks come in order, before what was kept or left out" with scenarios {
  in_second_week(() => {
    write_file("large", demand_file(2000, 0))
    _ = output_of("issue book --demand large")
    move_clock(7 * 24h)
    write_file("less", demand_file(100, 3) + "2026-01-18,1999\n2026-01-05,0\n2026-03-02,70\n")
    expect output_after_dry_run("issue book --demand less").ends_with("""
      more

      Lowered: demand in the week of 2026-01-05, from 2,000 to 0. Check that the file lists the whole week
      Lowered: demand in the week of 2026-01-12, from 2,000 to 1,999. Check that the file lists the whole week
      Kept: demand for 2,000 parts in the week of 2026-01-19, which the file doesn't list
      Left out: demand for 70 parts outside the agreement's weeks

      """)
  })
}

test "a week that begins on the release's date is lowered without a word" with scenarios {
  (day, is_told) = each(("2026-01-12", false), ("2026-01-13", true))
  in_second_week(() => {
    expect output_of("issue book --demand low --date {day}").contains("Lowered") == is_told
  })
}

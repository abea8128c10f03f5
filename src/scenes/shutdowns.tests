// Shutdown weeks.

import server/scenarios
import /src/main { in_second_week, output_of, refused, run_after_dry_run, run_without_saving }

test "a shutdown is dates separated by commas, or none" with scenarios {
  in_second_week(() => {
    issue = "issue book --demand steady --shutdown"
    for wrong in [
      "",
      "''",
      ",",
      "None",
      "none,2026-02-09",
      "2026-02-09,",
      ",2026-02-09",
      "2026-02-30",
      "2026-2-9",
      "'2026-02-09, 2026-02-16'",
      "2026-02-09 2026-02-16",
      "none --shutdown none",
    ] {
      expect run_without_saving("{issue} {wrong}").exit_code == 2
    }

    for right in ["2026-02-09", "2026-03-01,2026-01-05,2026-03-01", "none"] {
      _ = output_of("{issue} {right}")
    }
  })
}

test "a shutdown outside the agreement is refused, and not even its receipts are saved"
    with scenarios {
  in_second_week(() => {
    issue = "issue book --demand low --receipts receipts"
    for outside in ["0000-01-01", "2026-01-04", "2026-03-02", "9999-12-31"] {
      expect run_after_dry_run("{issue} --shutdown 2026-02-09,{outside}")
        == refused("a shutdown has to be in a week of the agreement")
    }
  })
}

test "a late shutdown says how many parts are still counted on in its weeks" with scenarios {
  in_second_week(() => {
    issued =
      output_of("issue book --demand steady --shutdown 2026-01-12,2026-02-02 --date 2026-01-05")
    expect issued.contains("""
      No shortages, if all that's still to deliver arrives.
      Shutdown weeks: 2026-01-12, 2026-02-02.
        100 still to deliver in the closed week of 2026-01-12, and counted as arriving
        80 still to deliver in the closed week of 2026-02-02, and counted as arriving

      Material
      """)
    _ = output_of("issue book --demand steady --receipts receipts --shutdown none")
    expect output_of("show book --release 2") == issued
  })
}

test "a backlog is among them if the release's own week is closed" with scenarios {
  in_second_week(() => {
    _ = output_of("issue book --demand steady --receipts receipts --shutdown 2026-01-12,2026-01-19")
    expect output_of("agree book --week 2026-01-12 --quantity 1200 --reference call").contains("""
      Shutdown weeks: 2026-01-12, 2026-01-19.
        1,205 still to deliver in the closed week of 2026-01-12, and counted as arriving
        100 still to deliver in the closed week of 2026-01-19, and counted as arriving

      Material
      """)
  })
}

// Receipts that would be miscounted, and how to correct one.

import server/scenarios { run_command, write_file }
import /src/main { in_second_week, output_of, refused, run_after_dry_run }

test "input that would be miscounted is refused, with the reason" with scenarios {
  (rows, message) = each(
    ("B,2026-01-09,5\nB,2026-01-09,5", "delivery note B is listed twice"),
    (
      "A,2026-01-09,90",
      "delivery note A was recorded as 95 on 2026-01-09. List the difference under a new note, dated 2026-01-09",
    ),
    ("B,2026-01-04,5", "delivery note B is from before the call-offs began, on 2026-01-05"),
    ("B,2026-01-09,-96", "more parts would have been returned than received"),
  )
  in_second_week(() => {
    _ = output_of("issue book --demand high --receipts receipts")
    write_file("more", "note,date,quantity\n{rows}\n")
    expect run_command("issue book --demand high --receipts more") == refused(message)
  })
}

test "a delivery isn't counted again when its note comes back in another spelling" with scenarios {
  (first, again) = each(("DN-1", "DN-1\u{a0}"), ("DN-1", "dn-1"), ("0071", "71"))
  in_second_week(() => {
    write_file("first", "note,date,quantity\n{first},2026-01-09,60\n")
    write_file("again", "note,date,quantity\n{again},2026-01-09,60\n")
    _ = output_of("issue book --demand steady --receipts first")
    resent = run_command("issue book --demand steady --receipts again")
    expect output_of("show book").contains("Received: 60. Backlog: 40.")
    expect resent.exit_code == 1 and resent.stderr.contains("looks like {first}. ")
  })
}

test "the advice on correcting a receipt gives the date, so that a count still covers it"
    with scenarios {
  in_second_week(() => {
    issue = "issue book --demand steady --receipts notes"
    write_file("notes", "note,date,quantity\nDN-1,2026-01-09,10\n")
    _ = output_of("{issue} --count 0 --date 2026-01-12")
    write_file("notes", "note,date,quantity\nDN-1,2026-01-09,100\n")
    expect run_after_dry_run(issue) == refused(
      "delivery note DN-1 was recorded as 10 on 2026-01-09. List the difference under a new note, dated 2026-01-09"
    )

    write_file("notes", "note,date,quantity\nDN-1b,2026-01-09,90\n")
    expect output_of(issue)
      .contains("2026-01-12  frozen       100       100                 200         100      0\n")
  })
}

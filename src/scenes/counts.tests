// Counts and safety stock.

import server/scenarios { move_clock }
import /src/main { in_second_week, output_of, refused, run_after_dry_run, run_without_saving }

test "a count or a safety stock is from 0 to a billion parts" with scenarios {
  in_second_week(() => {
    issue = "issue book --demand steady {each("--count", "--safety")}"
    for wrong in ["-1", "1000000001", "1.5", "1,000", "many", "''", ""] {
      expect run_without_saving("{issue} {wrong}").exit_code == 2
    }

    for right in [0, 7, 1_000_000_000] { _ = output_of("{issue} {right}") }
  })
}

test "a count outside the agreement is refused, and not even its receipts are saved"
    with scenarios {
  in_second_week(() => {
    move_clock(47 * 24h)
    expect run_after_dry_run("issue book --demand low --receipts receipts --count 5")
      == refused("a count has to be in a week of the agreement")
  })
}

import ./helpers { date, receipt }

fn in_january(ledger: Ledger, receipts: [Receipt]) -> Ledger {
  ledger.including(receipts, date("2026-01-05"), date("2026-01-31"))
}

test "a note counts once, however often it's read, and a return counts against it" {
  first = receipt("A", "2026-01-05", 100)
  ledger = in_january(Ledger {}, [first])
  expect in_january(ledger, [first]) == ledger
  expect in_january(ledger, []) == ledger
  expect in_january(ledger, [first, receipt("B", "2026-01-31", -7)]).total() == 93
}

test "a receipt that's ambiguous or out of its time is refused" {
  ledger = in_january(Ledger {}, [receipt("A", "2026-01-05", 100)])
  twice = receipt("B", "2026-01-06", 1)
  expect in_january(ledger, [twice, twice]) fails :repeated_note("B")
  expect in_january(ledger, [receipt("A", "2026-01-05", 90)]) fails :changed_note("A", _)
  expect in_january(ledger, [receipt("A", "2026-01-06", 100)]) fails :changed_note("A", _)
  expect in_january(ledger, [receipt("B", "2026-01-04", 1)]) fails :too_early("B", _)
  expect in_january(ledger, [receipt("B", "2026-02-01", 1)]) fails :too_late("B", _)
}

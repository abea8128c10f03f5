import ./helpers { Slip, date, receipt, respelled }
import ./terms { Quantity }

fn in_january(ledger: Ledger, receipts: [Receipt]) -> Ledger {
  ledger.including(receipts, date("2026-01-05"), date("2026-01-31"))
}

test "a note counts once, however often it's read, and a return counts against it" {
  first = receipt("A", "2026-01-05", 100)
  ledger = in_january(Ledger {}, [first])
  expect in_january(ledger, [first]) == ledger
  expect in_january(ledger, []) == ledger
  expect in_january(ledger, [first, receipt("B", "2026-01-31", -7)]).total() == 93
}

test "a receipt that's ambiguous or out of its time is refused" {
  ledger = in_january(Ledger {}, [receipt("A", "2026-01-05", 100)])
  twice = receipt("B", "2026-01-06", 1)
  expect in_january(ledger, [twice, twice]) fails :repeated_note("B")
  expect in_january(ledger, [receipt("A", "2026-01-05", 90)]) fails :changed_note("A", _)
  expect in_january(ledger, [receipt("A", "2026-01-06", 100)]) fails :changed_note("A", _)
  expect in_january(ledger, [receipt("B", "2026-01-04", 1)]) fails :too_early("B", _)
  expect in_january(ledger, [receipt("B", "2026-02-01", 1)]) fails :too_late("B", _)
}

type Day = Int where 5 <= it <= 31

test "whenever stock is counted, a correction that's made as advised is as good as the true row" (
  delivered: Day,
  counted: Day,
  wrong: Quantity,
  right: Quantity,
) {
  true_row = receipt("A", "2026-01-{delivered.zero_pad(2)}", right)
  mistaken = in_january(Ledger {}, [Receipt { ..true_row, quantity: wrong }])
  corrected = in_january(mistaken, [true_row]) catch advice {
    // Someone who isn't given a date uses today's.
    day = copy "{advice}".cut_text(", dated ").1 else "2026-01-31"
    in_january(mistaken, [receipt("B", day, right - wrong)])
  }

  count_day = date("2026-01-{counted.zero_pad(2)}")
  expect corrected.total() == right
  expect corrected.total_before(count_day) == if delivered < counted { right } else { 0 }
}

test "however its note is spelled, a delivery never counts twice" (
  first: List<Slip>,
  again: List<Slip>,
) {
  note = each("DN-10", "0071")
  [one, other] = [first, again].map(slips => receipt(respelled(note, slips), "2026-01-05", 100))
    else panic("there are two")
  ledger = in_january(Ledger {}, [one])
  expect (in_january(ledger, [other]).total() catch _ { 100 }) == 100
  expect in_january(Ledger {}, [one, other]) fails _
}

test "notes that really differ all count" {
  notes = ["DN-1", "DN-10", "DN-01", "DN1", "1-12", "11-2", "71", "710", "0", "É1", "E1"]
  expect in_january(Ledger {}, notes.map(note => receipt(note, "2026-01-05", 1))).total() == 11
}

test "notes that look alike, but are both on record, can still be sent again" {
  receipts = [receipt("DN-1", "2026-01-05", 1), receipt("dn-1", "2026-01-06", 2)]
  var saved = Ledger {}
  for each in receipts {
    saved.deliveries[each.note] = Delivery { date: each.date, quantity: each.quantity }
  }

  expect in_january(saved, receipts) == saved
}

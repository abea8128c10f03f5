import ./helpers { in_week, receipt, sample_book, sample_date, steady }

test "the first release authorizes material for its first five weeks" {
  expect as_of(sample_book(), 0) == Liability {
    authorized: 500,
    peak: 500,
    peak_release: 0,
    stranded: 0,
    firm: 200,
    material_only: 300,
  }
}

test "a peak is remembered, even one that was taken back on the same day" {
  var book = sample_book()
  book.issue(in_week(1), steady(900, first: 1))
  book.issue(in_week(1), steady(0, first: 1), [receipt("A", "2026-01-09", 95)])
  expect as_of(book, 2) == Liability {
    authorized: 540,
    peak: 660,
    peak_release: 1,
    stranded: 120,
    firm: 205,
    material_only: 360,
  }

  expect as_of(book, 0) == as_of(sample_book(), 0)
}

test "material that was delivered as parts is no longer a liability" {
  var book = sample_book()
  book.issue(in_week(1), steady(0, first: 1), [receipt("A", "2026-01-09", 600)])
  liability = as_of(book, 1)
  expect (liability.stranded, liability.firm, liability.material_only) == (0, 0, 0)
}

test "an agreement within the authorized weeks doesn't authorize any further ones" {
  var book = sample_book()
  book.agree(in_week(2), sample_date(2), 0, "mail 20")
  expect as_of(book, 1).authorized == 400 and as_of(book, 1).peak == 500
}

test "costs are rounded to the cent, and the largest doesn't overflow" {
  expect cents(3, 0.0016) == 0 and cents(1, 0.005) == 1 and cents(120, 1.5) == 18_000
  expect "{cents(3_000_000_000_000_000_000, 1_000_000_000)}" == "3" + "0".repeat(29)
}

import ./book { Adjustments, Dates }
import ./helpers {
  count_of, in_week, receipt, safety_stock_of, sample_book, sample_date, sample_terms, shutdown_in,
  steady,
}
import ./terms { Money, Quantity, WeekCount }

test "a rise in demand, with a short delivery" {
  var book = sample_book()
  book.issue(in_week(1), steady(150, first: 1), [receipt("A", "2026-01-09", 95)])
  expect describe_release(book, 1) == """
    Release 2 of 2026-01-12: BR-7 from Acme
    Flexible weeks are within 20% of release 1, unless agreed.

    Week of     Zone      Demand  Quantity  Change  Cumulative  To deliver  Stock
    2026-01-05  past         100       100                 100           5
    2026-01-12  frozen       150       100                 200         100    -50
    2026-01-19  frozen       150       100                 300         100   -100
    2026-01-26  flexible     150       120     +20         420         120   -130
    2026-02-02  flexible     150       120     +20         540         120   -160
    2026-02-09  flexible     150       120     +20         660         120   -190
    2026-02-16  forecast     150       340    +240       1,000         340      0
    2026-02-23  forecast     150       150     +50       1,150         150      0

    Due before this week: 100. Received: 95. Backlog: 5.
    Unavoidable shortages, even if all that's still to deliver arrives:
      50 short by the end of the week of 2026-01-12
      100 short by the end of the week of 2026-01-19
      130 short by the end of the week of 2026-01-26
      160 short by the end of the week of 2026-02-02
      190 short by the end of the week of 2026-02-09

    Material authorized since the start: 660 parts
    Most ever authorized: 660 parts, in release 2 of 2026-01-12
    Authorized but no longer called off: 0 parts, costing 0.00
    Cost of stopping now: 1,360.00
      820.00 for 205 parts overdue or frozen
      540.00 for the material of 360 more

    """
}

test "the final account, after demand collapsed" {
  var book = sample_book()
  book.issue(in_week(0), steady(0))
  book.issue(in_week(8), steady(0), [receipt("A", "2026-02-09", 441)])
  expect describe_release(book, 2) == """
    Release 3 of 2026-03-02: BR-7 from Acme
    The agreement ended on 2026-03-01.

    Due before this week: 440. Received: 441. Surplus: 1.

    Material authorized since the start: 440 parts
    Most ever authorized: 500 parts, in release 1 of 2026-01-05
    Authorized but no longer called off: 59 parts, costing 88.50
    Cost of stopping now: 88.50
      0.00 for 0 parts overdue or frozen
      88.50 for the material of 59 more

    """
}

test "a shortage that an agreement leaves isn't called unavoidable" {
  var book = sample_book()
  book.agree(in_week(0), sample_date(1), 90, "mail\n21")
  text = describe_release(book, 1)
  expect text.contains("Agreed for the week of 2026-01-12: mail\u{fffd}21\n")
  expect text.contains("Shortages, which the next schedule may reduce:\n  10 short")
  expect describe_release(book, 0).contains("No backlog or surplus.\nNo shortages")
}

test "a count is set against the records, which ignore earlier counts" {
  (used, counted, figures) = each(
    (100, 0, "0. By the records: 0. Difference: 0."),
    (60, 15, "15. By the records: 40. Difference: -25."),
    (2100, 1500, "1,500. By the records: -2,000. Difference: +3,500."),
  )
  var book = sample_book(), demand = steady(100)
  demand.by_week[0] = used
  book.issue(in_week(0), demand, given: count_of(77))
  book.issue(in_week(1, 3), demand, [receipt("A", "2026-01-11", 100)], count_of(counted))
  expect describe_last(book).contains("\nCount of 2026-01-12: {figures}\n\nMaterial")
}

test "a week that's below target is listed if its stock is zero, but not if it's short or past" {
  var book = sample_book()
  book.issue(
    in_week(1),
    Demand { by_week: [100, 100, 101, 79, 75, 100, 100, 100] },
    given: safety_stock_of(45),
  )
  expect describe_last(book).contains("""
      1 short by the end of the week of 2026-01-19
    Safety stock: 45.
      45 below target at the end of the week of 2026-01-12
      5 below target at the end of the week of 2026-01-26

    Material
    """)
}

test "once the agreement has ended, the count and the safety stock follow the balance" {
  var book = sample_book()
  book.issue(in_week(7), steady(100), given: Adjustments { count: 3, safety_stock: 1200 })
  book.issue(in_week(8), steady(100))
  expect describe_last(book).contains("""
    Backlog: 800.
    Count of 2026-02-23: 3. By the records: -700. Difference: +703.
    Safety stock: 1,200.

    Material
    """)
}

test "the shutdown weeks come last, in order, from the release's own on" {
  (current_week, line) = each(
    (-1, "Shutdown weeks: 2026-01-05, 2026-01-26, 2026-02-16.\n"),
    (
      3,
      "Shutdown weeks: 2026-01-26, 2026-02-16.\n  410 still to deliver in the closed week of 2026-01-26, and counted as arriving\n",
    ),
    (4, "Shutdown weeks: 2026-02-16.\n"),
    (7, ""),
    (8, ""),
  )
  var book = Book.new(sample_terms())
  book.issue(in_week(-1), steady(100), given: Adjustments {
    ..shutdown_in([6, 0, 3]),
    safety_stock: 5,
  })

  book.issue(in_week(current_week, 6), steady(100))
  expect describe_last(book).contains("\nSafety stock: 5.\n{line}\nMaterial")
}

test "history remarks on a change of safety stock, after the count and before the rest" {
  var book = Book.new(sample_terms())
  book.issue(in_week(0), steady(100), given: safety_stock_of(0))
  late = in_week(0, entered: sample_date(0, 1))
  book.issue(late, steady(100), given: Adjustments { count: 15, safety_stock: 1200 })
  book.issue(in_week(1), steady(100), given: safety_stock_of(1200))
  book.issue(in_week(1), steady(100), given: safety_stock_of(0))
  expect all_remarks(book)
    == ["", "counted 15; safety stock 1,200; entered on 2026-01-06", "", "safety stock 0"]
}

test "history remarks on a count only if its figure or its week has changed" {
  var book = Book.new(sample_terms())
  book.issue(in_week(0), steady(100), given: count_of(1500))
  book.issue(in_week(0, 1), steady(100), given: count_of(1500))
  book.issue(in_week(1), steady(100), given: count_of(1500))
  book.issue(in_week(1), steady(100), [receipt("late", "2026-01-09", 100)])
  book.issue(in_week(1), steady(100), given: count_of(0))
  expect all_remarks(book) == ["counted 1,500", "", "counted 1,500", "", "counted 0"]
}

fn all_remarks(book: Book) -> List<Text> {
  List.filled_by(book.releases.size, at => {
    remarks(book.terms, book.releases[at], book.releases.get(at - 1))
  })
}

test "any terms and any demand can be described" (
  terms: Terms,
  first: [Quantity?; 53],
  second: [Quantity?; 53],
  week: WeekCount,
) {
  var book = Book.new(terms)
  for (day, demand) in [(terms.start, first), (terms.first_day(week), second)] {
    listed = Demand { by_week: demand[..terms.weeks], goes_beyond: true }
    book.issue(Dates { effective: day, entered: day }, listed) catch :stale_demand { continue }

    expect describe_last(book).contains("Most ever authorized")
  }
}

test "so can any count and any safety stock" (
  terms: Terms,
  demand: [Quantity; 53],
  counted: Quantity,
  safety: Quantity,
  week: WeekCount,
) {
  var book = Book.new(terms)
  listed = Demand { by_week: demand[..terms.weeks].map(parts => some(parts)) }
  given = Adjustments { count: counted, safety_stock: safety }
  for day in [terms.start, terms.first_day(week % terms.weeks)] {
    book.issue(Dates { effective: day, entered: day }, listed, [], given)
    expect describe_last(book).contains("Count of {day}: {counted.with_commas()}.")
  }
}

test "the terms show each price exactly, and commas for thousands" {
  terms = Terms {
    ..sample_terms(),
    price: 1234.5678,
    material_cost: 1000.125,
    opening_stock: 20_000,
  }

  expect describe_terms(terms)
    .ends_with("\nPrice: 1,234.5678. Material cost: 1,000.125. Opening stock: 20,000.\n")
  expect exact_price(0) == "0.00" and exact_price(0.0001) == "0.0001" and exact_price(0.1) == "0.10"
  expect exact_price(1_000_000_000) == "1,000,000,000.00"
}

test "any price reads back, from as few places as will do" (price: Price) {
  shown = exact_price(price)
  (_, some(places)) = shown.cut('.') else panic("a price has a point")
  expect Money.read(shown.replace(",", "")) == price
  expect places.size == 2 or (places.size is 3 | 4 and not places.ends_with("0"))
}

import ./helpers {
  count_of, in_week, last_packs, receipt, safety_stock_of, sample_book, sample_date, sample_terms,
  shutdown_in, steady, wednesday,
}

test "the first release rounds the running total up to whole packs, after the opening stock" {
  var book = Book.new(Terms { ..sample_terms(), opening_stock: 30 })
  book.issue(in_week(0), steady(25))
  expect last_packs(book) == [0, 2, 3, 2, 3, 2, 3, 2]
}

test "a first release that comes late asks for nothing in the past" {
  var book = Book.new(sample_terms())
  book.issue(in_week(2), steady(100, first: 1))
  expect last_packs(book) == [0, 0, 20, 10, 10, 10, 10, 10]
}

test "when demand rises, frozen weeks stay, flexible ones rise 20% and a forecast catches up" {
  var book = sample_book()
  book.issue(in_week(1), steady(150, first: 1))
  expect last_packs(book) == [10, 10, 10, 12, 12, 12, 34, 15]
}

test "when demand vanishes, only the forecast goes with it" {
  var book = sample_book()
  book.issue(in_week(1), steady(0, first: 1))
  expect last_packs(book) == [10, 10, 10, 8, 8, 8, 0, 0]
}

test "reruns within a week don't compound, but the next week brings a new allowance" {
  var book = sample_book()
  for day in 0..7 {
    book.issue(in_week(1, day), steady(500 + day, first: 1))
    expect last_packs(book)[..6] == [10, 10, 10, 12, 12, 12]
  }

  book.issue(in_week(2), steady(500, first: 2))
  expect last_packs(book)[..6] == [10, 10, 10, 12, 14, 14]
}

test "reruns in the first week are measured against the first release" {
  var book = sample_book()
  for demand in [500, 600] { book.issue(in_week(0), steady(demand)) }
  expect last_packs(book)[..5] == [10, 10, 12, 12, 12]
  book.issue(in_week(0, 6), steady(0))
  expect last_packs(book)[..5] == [10, 10, 8, 8, 8]
}

test "skipped weeks don't save up their allowances" {
  var book = sample_book()
  book.issue(in_week(3), steady(500, first: 3))
  expect last_packs(book) == [10, 10, 10, 10, 10, 12, 12, 12]
}

test "past and current demand is kept unless it's listed again" {
  var book = sample_book()
  book.issue(in_week(2), Demand { by_week: [none, 70, none, 40, none, none, none, 0] })
  expect book.releases[1].demand == [100, 70, 100, 40, 0, 0, 0, 0]
  book.issue(in_week(2), Demand { by_week: [none, none, 0, 0, none, none, none, none] })
  expect book.releases[2].demand == [100, 70, 0, 0, 0, 0, 0, 0]
}

test "a first release has no demand to keep" {
  var book = Book.new(sample_terms())
  book.issue(in_week(1), steady(100, first: 2))
  expect book.releases[0].demand[..3] == [0, 0, 100]
}

test "demand has to list a week from the current one on, even if only with 0" {
  var book = Book.new(sample_terms())
  expect book.issue(in_week(-1), steady(100, first: 8)) fails :stale_demand
  third_week = Demand { by_week: [none, none, 0, none, none, none, none, none] }
  for dates in [in_week(-1), in_week(2, 6)] { book.issue(dates, third_week) }
  expect book.issue(each(in_week(3), in_week(6, 6)), third_week) fails :stale_demand
}

test "from the last week on, demand needn't list any week" {
  var book = sample_book()
  book.issue(in_week(each(7, 8, 5000)), steady(100, first: 8), [receipt("A", "2026-01-07", 100)])
  expect book.releases[1].demand == book.releases[0].demand and book.releases[1].received == 100
}

test "demand has to reach the latest week that the last release needs" {
  var book = sample_book()
  book.issue(in_week(0), Demand { by_week: [100, 100, 100, 100, 0, 1, 0, 0] })
  book.agree(in_week(0), sample_date(1, wednesday), 0, "mail")
  five_weeks = Demand { by_week: [100, 100, 100, 100, 100, none, none, none] }
  one_week = Demand { by_week: [100, none, none, none, none, none, none, none] }
  for (dates, cut_off) in [(in_week(0), one_week), (in_week(4, 6), five_weeks)] {
    expect book.issue(dates, cut_off) fails :demand_stops_early(time.Date {
      year: 2026,
      month: 2,
      day: 9,
    })
  }

  book.issue(in_week(4), Demand { by_week: [none, none, none, none, none, 0, none, none] })
}

test "any other refusal comes before that of demand which stops early" {
  var book = sample_book()
  cut_off = Demand { by_week: [100, none, none, none, none, none, none, none] }
  expect book.issue(in_week(-1), cut_off) fails :before_last_release(_)
  expect book.issue(in_week(1), cut_off) fails :stale_demand
  expect book.issue(in_week(0), cut_off, [receipt("A", "2026-01-05", -1)]) fails :negative_total
  expect book.issue(in_week(0), cut_off, given: shutdown_in([8])) fails :shutdown_outside_agreement
}

test "a release can't be dated before the last one" {
  var book = sample_book()
  book.issue(in_week(1, 3), steady(100))
  expect book.issue(in_week(1, 2), steady(100)) fails :before_last_release(_)
  expect book.releases.size == 2
}

test "earlier weeks can be entered, until the week of the first entry is over" {
  var book = Book.new(sample_terms())
  book.issue(in_week(0, entered: sample_date(3)), steady(100))
  book.issue(in_week(1, entered: sample_date(3, 6)), steady(100))
  (week, day) = each((1, 0), (2, 0), (3, 6))
  expect book.issue(in_week(week, day, entered: sample_date(4)), steady(100)) fails :week_is_over
  book.agree(in_week(3, 6, entered: sample_date(4)), sample_date(3, wednesday), 0, "Sunday's call")
  book.issue(in_week(4, entered: sample_date(4, 6)), steady(100))
  expect book.releases.size == 4
}

test "after the agreement has ended, nothing changes" {
  var book = sample_book()
  book.issue(in_week(5000), steady(900))
  expect last_packs(book) == last_packs(sample_book())
}

test "an agreement changes one frozen week, and later plans keep it" {
  var book = sample_book()
  book.agree(in_week(1), sample_date(2, wednesday), 30, "mail 17")
  expect last_packs(book) == [10, 10, 3, 10, 10, 10, 10, 10]
  expect book.releases[1].agreement == Agreement { week: 2, reference: "mail 17" }
  book.issue(in_week(1), steady(100))
  expect last_packs(book) == [10, 10, 3, 12, 12, 12, 11, 10]
}

test "an agreed flexible week holds until the next week, and then moves from there" {
  var book = sample_book()
  book.agree(in_week(0), sample_date(4, wednesday), 200, "mail 18")
  book.issue(in_week(0, 6), steady(900))
  expect last_packs(book)[..5] == [10, 10, 12, 12, 20]
  book.issue(in_week(1), steady(900))
  expect last_packs(book)[..5] == [10, 10, 12, 14, 24]
}

test "an agreement between two runs doesn't renew the other weeks' allowances" {
  var book = sample_book()
  book.issue(in_week(1), steady(900))
  book.agree(in_week(1), sample_date(1, wednesday), 0, "mail 19")
  book.issue(in_week(1), steady(900))
  expect last_packs(book)[..6] == [10, 0, 10, 12, 12, 12]
}

test "an agreement authorizes the firm weeks, and its own if that's within the material weeks" {
  (current_week, agreed, authorized_weeks) = each(
    (0, 0, 3),  // As before.
    (1, 3, 4),  // The last of the material weeks.
    (1, 4, 3),  // The first beyond them.
    (3, 0, 5),  // Through the frozen weeks, whichever week is agreed.
    (3, 7, 5),
    (7, 0, 8),  // Never past the agreement's end.
    (5000, 0, 8),
  )
  var book = Book.new(Terms { ..sample_terms(), material_weeks: 3 })
  book.issue(in_week(0), steady(100))
  book.agree(in_week(current_week), sample_date(agreed, wednesday), 300, "mail")
  expect book.releases[0].authorized_weeks == 3
  expect book.releases[1].authorized_weeks == authorized_weeks
}

test "an agreement is refused where it makes no sense" {
  var empty = Book.new(sample_terms()), book = sample_book()
  expect empty.agree(in_week(0), sample_date(0, wednesday), 10, "x") fails :nothing_issued
  expect book.agree(in_week(-1), sample_date(0, wednesday), 10, "x") fails :before_last_release(_)
  expect book.agree(
    in_week(0),
    sample_date(each(-1, 8), wednesday),
    10,
    "x",
  ) fails :outside_agreement(_)
  expect book.agree(in_week(0), sample_date(5, wednesday), 10, "x") fails :only_a_forecast(_)
  expect book.agree(in_week(0), sample_date(1, wednesday), 15, "x") fails :not_whole_packs(10)
}

test "a backlog is still owed, so it isn't ordered again" {
  var book = sample_book()
  book.issue(in_week(2), steady(100), [receipt("A", "2026-01-07", 100)])
  expect last_packs(book) == last_packs(sample_book())
  expect book.releases[1].received == 100
}

test "a broken pack that covers the demand isn't topped up" {
  var book = Book.new(sample_terms())
  book.issue(in_week(0), steady(3), [receipt("A", "2026-01-05", 25)])
  expect last_packs(book) == [1, 0, 0, 1, 0, 0, 0, 0]
}

test "a delivery may come before the start, but not before the first release" {
  var book = Book.new(sample_terms())
  book.issue(in_week(-1), steady(100))
  expect book.issue(in_week(0), steady(100), [receipt("A", "2025-12-28", 5)]) fails :too_early(
    "A",
    _,
  )
  book.issue(in_week(0), steady(100), [receipt("A", "2025-12-29", 5)])
  expect book.issue(in_week(0), steady(100), [receipt("B", "2026-01-05", -6)]) fails :negative_total
}

test "repeating a command makes no second release" {
  var book = sample_book()
  book.issue(in_week(0), steady(100))
  for _ in 0..2 {
    book.issue(in_week(1), steady(150), [receipt("A", "2026-01-07", 100)])
  }

  for _ in 0..2 {
    book.agree(in_week(1), sample_date(1, wednesday), 0, "mail 22")
  }

  expect book.releases.size == 3
}

test "a week isn't raised for parts that have arrived, if that would bring more than is needed" {
  var book = sample_book()
  early = receipt("A", "2026-01-06", 400)
  book.issue(in_week(0, 1), Demand { by_week: [100, 100, 200, 0, 0, 0, 0, 0] }, [early])
  expect last_packs(book) == [10, 10, 8, 8, 8, 0, 0, 0]
}

test "otherwise parts that came early stay in the weeks that need them" {
  var book = sample_book()
  early = receipt("A", "2026-01-06", 400)
  book.issue(in_week(0, 1), Demand { by_week: [100, 100, 120, 100, 100, 100, 0, 0] }, [early])
  expect last_packs(book) == [10, 10, 12, 10, 10, 10, 0, 0]
}

test "a short week isn't raised if even its most has already arrived" {
  var book = sample_book()
  early = receipt("A", "2026-01-06", 320)
  book.issue(in_week(0, 1), Demand { by_week: [100, 100, 150, 0, 0, 0, 0, 0] }, [early])
  expect last_packs(book) == [10, 10, 8, 8, 8, 0, 0, 0]
}

fn last_stock(book: Book) -> List<Int> {
  last = book.releases[book.releases.size - 1]
  supply.projected_stock(book.terms, last.packs, last.outlook())
}

// Of the first week's 100 parts, 70 are on record when a count finds 5.
fn counted_book() -> Book {
  var book = sample_book()
  book.issue(in_week(1, 2), steady(100), [receipt("A", "2026-01-09", 70)], given: count_of(5))
  book
}

test "a count replaces the records, and the backlog stays owed" {
  expect last_stock(counted_book())[1..] == [35, 35, 15, 5, 5, 5, 5]
  expect last_packs(counted_book()) == [10, 10, 10, 8, 9, 10, 10, 10]
}

test "a late note is part of the count only if it's dated before the counted week" {
  (day, quantity, stock) =
    each(("2026-01-11", 30, 5), ("2026-01-12", 30, 35), ("2026-01-11", -30, 65))
  var book = counted_book()
  book.issue(in_week(2), steady(100), [receipt("B", day, quantity)])
  expect last_stock(book)[2] == stock
}

test "restating demand from before a count moves no stock and no quantity" (restated: Quantity) {
  var book = counted_book(), demand = steady(100)
  demand.by_week[0] = restated
  book.issue(in_week(1, 3), demand)
  expect last_stock(book)[1..] == last_stock(counted_book())[1..]
  expect last_packs(book) == last_packs(counted_book())
}

test "a count stays in force until another replaces it, which makes a release by itself" {
  var book = counted_book()
  book.issue(in_week(1, 2), steady(100), given: count_of(each(none, some(5))))
  expect book == counted_book()
  book.issue(in_week(1, 2), steady(100), given: count_of(6))
  expect book.releases.size == 3 and last_packs(book) == last_packs(counted_book())
  book.agree(in_week(2), sample_date(2, wednesday), 100, "mail")
  book.issue(in_week(9), steady(100))
  expect book.releases[4].count == Count { week: 1, parts: 6, received_before: 70 }
}

test "a count has to be in a week of the agreement, but other refusals come first" {
  var book = Book.new(sample_terms())
  for dates in [in_week(-1, 6), in_week(8)] {
    expect book.issue(dates, steady(100), given: count_of(0)) fails :count_outside_agreement
  }

  returned = receipt("A", "2026-01-05", -1)
  expect book.issue(in_week(8), steady(100), [returned], given: count_of(0)) fails :negative_total
  expect book.issue(in_week(-1), steady(100, first: 8), given: count_of(0)) fails :stale_demand
  for dates in [in_week(0), in_week(7, 6)] { book.issue(dates, steady(100), given: count_of(0)) }
  expect book.issue(in_week(-1), steady(100), given: count_of(0)) fails :before_last_release(_)
}

test "a count may write off more than any one week can hold" {
  var book = Book.new(Terms { ..sample_terms(), pack_size: 1 })
  receipts = List.filled_by(60, number => receipt("DN-{number}", "2026-01-05", 1_000_000_000))
  book.issue(in_week(1), steady(100, first: 2), receipts, given: count_of(0))
  expect last_packs(book).sum() == 60_000_000_600
  expect last_stock(book)[1..].all(stock => stock == 0)
}

test "a safety stock is bought at once, and run down as demand ends" {
  var book = Book.new(sample_terms())
  book.issue(
    in_week(0),
    Demand { by_week: [100, 100, 100, 100, 20, 10, 0, 0] },
    given: safety_stock_of(45),
  )
  expect last_packs(book) == [15, 10, 10, 8, 0, 0, 0, 0]
  expect last_stock(book) == [50, 50, 50, 30, 10, 0, 0, 0]
}

test "frozen weeks and the percentage bind a safety stock, however often it's raised" {
  var book = sample_book()
  for safety in [100, 1_000_000_000] {
    book.issue(in_week(0), steady(100), given: safety_stock_of(safety))
    expect last_packs(book)[..5] == [10, 10, 12, 12, 12] and last_packs(book).sum() == 80
  }
}

test "a safety stock stays in force until it's changed, which makes a release by itself" {
  var book = Book.new(sample_terms())
  book.issue(in_week(0), steady(100), given: safety_stock_of(45))
  book.issue(in_week(0), steady(100), given: safety_stock_of(each(none, some(45))))
  expect book.releases.size == 1
  book.issue(in_week(0), steady(100), given: safety_stock_of(46))
  expect last_packs(book) == book.releases[0].packs
  book.agree(in_week(1), sample_date(1, wednesday), 100, "mail")
  book.issue(in_week(2), steady(100))
  book.issue(in_week(2), steady(100), given: safety_stock_of(0))
  expect book.releases.map(release => release.safety_stock) == [45, 46, 46, 46, 0]
}

test "shutdown weeks stay in force until they're replaced, which makes a release by itself" {
  var book = sample_book()
  book.issue(in_week(2), steady(100), given: shutdown_in([0, 1]))
  book.issue(in_week(2), steady(100), given: shutdown_in([1]))
  book.agree(in_week(2), sample_date(2, wednesday), 100, "mail")
  book.issue(in_week(3), steady(100))
  book.issue(in_week(3), steady(100), given: shutdown_in([]))
  expect book.releases.map(release => release.shutdown_weeks) == [[], [0, 1], [1], [1], [1], []]
  expect book.releases.all(release => release.packs == last_packs(sample_book()))
}

test "the same shutdown weeks make no new release, by whichever days and in whatever order" {
  var book = Book.new(sample_terms())
  book.issue(in_week(0), steady(100), given: shutdown_in([3, 6]))
  same_weeks: List<time.Date> = [sample_date(6, 6), sample_date(3), sample_date(6)]
  again = Adjustments { shutdown_days: each(none, some(same_weeks)) }
  book.issue(in_week(0), steady(100), given: again)
  expect book.releases.size == 1
}

test "a shutdown has to be in a week of the agreement, but other refusals come first" {
  var book = Book.new(sample_terms())
  outside = Adjustments {
    shutdown_days: [sample_date(3, wednesday), each(sample_date(-1, 6), sample_date(8))],
  }

  expect book.issue(in_week(0), steady(100), given: outside) fails :shutdown_outside_agreement

  returned = receipt("A", "2026-01-05", -1)
  expect book.issue(in_week(0), steady(100), [returned], outside) fails :negative_total
  expect book.issue(in_week(0), steady(100, first: 8), given: outside) fails :stale_demand
  also_counted = Adjustments { ..outside, count: 0 }
  expect book.issue(in_week(8), steady(100), given: also_counted) fails :count_outside_agreement

  ends = Adjustments { shutdown_days: [book.terms.start, book.terms.last_day()] }
  book.issue(in_week(8), steady(100), given: ends)
  expect book.issue(in_week(0), steady(100), given: outside) fails :before_last_release(_)
}

test "a first release calls off nothing in a shutdown week, whatever its zone" {
  var book = Book.new(sample_terms())
  book.issue(in_week(0), steady(100), given: shutdown_in([0, 3, 4, 7]))
  expect last_packs(book) == [0, 20, 30, 0, 0, 10, 20, 0]
  expect last_stock(book) == [-100, 0, 200, 100, 0, 0, 100, 0]
}

test "what earlier weeks can't take is called off after the shutdown" {
  var book = sample_book()
  book.issue(in_week(0), steady(100), given: shutdown_in([5]))
  expect last_packs(book) == [10, 10, 12, 12, 12, 0, 14, 10]
}

test "a shutdown leaves a frozen week alone, and cuts a flexible one by one percentage a week" {
  var book = sample_book()
  for day in 0..7 {
    book.issue(in_week(1, day), steady(100), given: shutdown_in([0, 2, 5]))
    expect last_packs(book) == [10, 10, 10, 10, 12, 8, 10, 10]
  }

  book.issue(in_week(2), steady(100))
  expect last_packs(book) == [10, 10, 10, 10, 13, 7, 10, 10]
}

test "an agreement can empty a shutdown week or fill it, and holds as in any other" {
  var book = sample_book()
  book.issue(in_week(1), steady(100), given: shutdown_in([2, 5]))
  book.agree(in_week(1), sample_date(2, wednesday), 0, "closed")
  book.agree(in_week(1), sample_date(5, wednesday), 200, "from the depot")
  book.issue(in_week(1), steady(100))
  expect last_packs(book) == [10, 10, 0, 12, 12, 20, 6, 10]
}

test "a week that's taken off the list is bound like any other" {
  var book = Book.new(sample_terms())
  book.issue(in_week(0), steady(100), given: shutdown_in([4, 7]))
  book.issue(in_week(1), steady(100), given: shutdown_in([]))
  expect last_packs(book) == [10, 10, 10, 20, 0, 10, 10, 10]
}

type Days = Int where 0 <= it <= 20
type Slot = Int where 0 <= it < 8
type Parts = Int where 0 <= it <= 300

type Entry =
  | wait(days: Days)
  | issue(days_back: Days, demand: Parts)
  | agree(days_back: Days, week: Slot, packs: Days)

// Looks only at the real calendar and at the schedule that stands, as the supplier would.
test "whatever dates the releases carry, frozen weeks stay and a week's changes don't compound" (
  entries: List<Entry>,
) {
  var book = sample_book(), today = 7, opening = copy last_packs(sample_book())
  for entry in entries {
    before = copy last_packs(book)
    match entry {
      :wait(days) => {
        if (today + days) / 7 > today / 7 { opening = before }
        today += days
      }
      :agree(days_back, week, packs) => {
        dates = in_week(0, today - days_back, entered: sample_date(day: today))
        book.agree(dates, sample_date(week, wednesday), 10 * packs, "mail") catch _ { continue }

        opening[week] = packs
      }
      :issue(days_back, demand) => {
        dates = in_week(0, today - days_back, entered: sample_date(day: today))
        book.issue(dates, steady(demand)) catch _ { expect days_back > 0 }
        for week, packs in last_packs(book) {
          if week < today / 7 + 2 { expect packs == before[week] }
          if week < today / 7 + 5 { expect 5 * (packs - opening[week]).abs() <= opening[week] }
        }
      }
    }
  }
}

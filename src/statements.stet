// What a report has to say about a release, to the letter. Only claims use this.

import ./book { Release }
import ./supply { stock_after, target_after }
import ./terms { Packs, Terms }

// The parts of every week whose seven days were over before the release's date.
pub spec fn parts_due(terms: Terms, release: Release) -> Int {
  days = release.dates.effective.day_number() - terms.start.day_number()
  weeks = range_list(0, release.packs.size)
  weeks.sum(week => if 7 * week + 6 < days { release.packs[week] } else { 0 }) * terms.pack_size
}

// What's due, what was received, and their exact difference.
pub spec fn balance(terms: Terms, release: Release) -> [u8] {
  due = parts_due(terms, release)
  outcome = if due > release.received {
    "Backlog: ".bytes + decimal_with_commas(due - release.received) + "."
  } else if due < release.received {
    "Surplus: ".bytes + decimal_with_commas(release.received - due) + "."
  } else {
    "No backlog or surplus.".bytes
  }

  totals = decimal_with_commas(due) + ". Received: " + decimal_with_commas(release.received)
  "Due before this week: ".bytes + totals + ". " + outcome + "\n"
}

// The line for one week, which is empty unless that week is short and isn't past.
pub spec fn shortage(terms: Terms, release: Release, week: Int) -> [u8] {
  if not (0 <= week < terms.weeks and week < release.packs.size and week < release.demand.size) {
    return ""
  }

  short = -stock_after(terms, release.packs, release.outlook(), week)
  if week < release.week or short <= 0 { return "" }

  "  ".bytes
    + decimal_with_commas(short)
    + " short by the end of the week of {terms.first_day(week)}\n"
}

// Every shortage from the release's week on, and no other.
pub spec fn shortages(terms: Terms, release: Release) -> [u8] {
  lines = range_list(0, terms.weeks).flat_map(week => shortage(terms, release, week))
  if release.week >= terms.weeks {
    ""
  } else if lines.size == 0 {
    "No shortages, if all that's still to deliver arrives.\n"
  } else if release.agreement is none {
    "Unavoidable shortages, even if all that's still to deliver arrives:\n".bytes + lines
  } else {
    "Shortages, which the next schedule may reduce:\n".bytes + lines
  }
}

// The count in force, against what the release's records would give if nothing had been counted.
pub spec fn count(terms: Terms, release: Release) -> [u8] {
  counted = release.count else return ""
  used = release.demand.first_items(counted.week).sum()
  records = terms.opening_stock + counted.received_before - used
  sign = if counted.parts > records { "+" } else { "" }
  "Count of {terms.first_day(counted.week)}: ".bytes
    + decimal_with_commas(counted.parts)
    + ". By the records: "
    + decimal_with_commas(records)
    + ". Difference: "
    + sign
    + decimal_with_commas(counted.parts - records)
    + ".\n"
}

// The line for one week, which is empty unless that week is below target, but not short or past.
pub spec fn below_target(terms: Terms, release: Release, week: Int) -> [u8] {
  if not (0 <= week < terms.weeks and week < release.packs.size and week < release.demand.size) {
    return ""
  }

  stock = stock_after(terms, release.packs, release.outlook(), week)
  missing = target_after(release.outlook(), week) - stock
  if week < release.week or stock < 0 or missing <= 0 { return "" }

  "  ".bytes
    + decimal_with_commas(missing)
    + " below target at the end of the week of {terms.first_day(week)}\n"
}

// Any safety stock, and every week from the release's own on that's below target but not short.
pub spec fn safety_stock(terms: Terms, release: Release) -> [u8] {
  if release.safety_stock == 0 { return "" }
  lines = range_list(0, terms.weeks).flat_map(week => below_target(terms, release, week))
  "Safety stock: ".bytes + decimal_with_commas(release.safety_stock) + ".\n" + lines
}

// The first day of each shutdown week that's before `end` and isn't past, in order.
pub spec fn shutdown_days(terms: Terms, release: Release, end: Int) -> [u8] {
  if not (0 < end <= terms.weeks) { return "" }

  week = end - 1
  earlier = shutdown_days(terms, release, week)
  if week < release.week or not release.shutdown_weeks.has(week) { return earlier }

  separator = if earlier.size == 0 { "" } else { ", " }
  earlier + separator + "{terms.first_day(week)}"
}

// Every shutdown week from the release's own on, if there are any.
pub spec fn shutdown(terms: Terms, release: Release) -> [u8] {
  days = shutdown_days(terms, release, terms.weeks)
  if days.size == 0 { "" } else { "Shutdown weeks: ".bytes + days + ".\n" }
}

// How much lower the stock at the end of a week would be if nothing more arrived. The report shows
// no stock for a past week, so that counts on nothing.
pub spec fn counted_on(terms: Terms, release: Release, week: Int) -> Int {
  if not (0 <= week < release.packs.size and release.week <= week < release.demand.size) {
    return 0
  }

  stock_after(terms, release.packs, release.outlook(), week)
    - stock_after(terms, release.packs.map(_ => Packs(0)), release.outlook(), week)
}

// The line for one week, which is empty unless the stock counts on parts from a closed supplier.
pub spec fn closed_delivery(terms: Terms, release: Release, week: Int) -> [u8] {
  if not (0 <= week < terms.weeks and release.shutdown_weeks.has(week)) { return "" }

  arriving = counted_on(terms, release, week) - counted_on(terms, release, week - 1)
  if arriving == 0 { return "" }

  "  ".bytes
    + decimal_with_commas(arriving)
    + " still to deliver in the closed week of {terms.first_day(week)}, and counted as arriving\n"
}

// Every shutdown week in which the stock counts on parts arriving, in order.
pub spec fn closed_deliveries(terms: Terms, release: Release) -> [u8] {
  range_list(0, terms.weeks).flat_map(week => closed_delivery(terms, release, week))
}

// All of these statements, with nothing between them.
pub spec fn account(terms: Terms, release: Release) -> [u8] {
  balance(terms, release)
    + shortages(terms, release)
    + count(terms, release)
    + safety_stock(terms, release)
    + shutdown(terms, release)
    + closed_deliveries(terms, release)
}

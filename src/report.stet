// Puts a book into words and tables for the planner.

import printf
import unicode
import ./book { Book, Release }
import ./inputs { Demand, Receipts }
import ./liability
import ./statements
import ./supply
import ./terms { Price, Quantity, Terms }

fn title(terms: Terms) -> Text {
  printf.replace_control_chars("{terms.part} from {terms.supplier}")
}

pub fn describe_terms(terms: Terms) -> Text {
  """
    {title(terms)}, {terms.start} to {terms.last_day()}, in packs of {terms.pack_size.with_commas()}
    Weeks frozen: {terms.frozen_weeks}. Flexible by {terms.percent}%: {terms.flexible_weeks}. Authorized for material: {terms.material_weeks}.
    Price: {exact_price(terms.price)}. Material cost: {exact_price(terms.material_cost)}. Opening stock: {terms.opening_stock.with_commas()}.

    """
}

// Describes the release at this index, as things stood on its date. People count releases from 1.
pub fn describe_release(book: Book, at: Size) -> Text {
  require at < book.releases.size
  claim result.bytes.contains(statements.account(book.terms, book.releases[at]))

  release = book.releases[at]
  rows = schedule_table(book.terms, release, book.releases.get(at - 1))
  top = heading(book, at) + "\n" + if rows.is_empty() { "" } else { rows + "\n" }
  top + account_lines(book.terms, release) + "\n" + liability_lines(book, at)
}

// Whatever is entered later, a release's report is the one that it was issued with.
pub proof fn report_never_changes(earlier: Book, later: Book, at: Size) {
  require later.extends(earlier), at < earlier.releases.size
  claim describe_release(later, at) == describe_release(earlier, at)
}

pub fn describe_last(book: Book) -> Text {
  require not book.releases.is_empty()
  spec last = book.releases[book.releases.size - 1]
  claim result.bytes.contains(statements.account(book.terms, last))

  describe_release(book, book.releases.size - 1)
}

// Says what a run lowered, what it kept and what it left out of its input files. `previous` was the
// last release before the run, and still is if the run made no new one.
pub fn describe_inputs(
  book: Book,
  previous: read Release?,
  demand: Demand,
  receipts: Receipts,
) -> Text {
  require not book.releases.is_empty()

  release = book.releases[book.releases.size - 1]
  current_week = release.week
  var lines = ""
  if previous?.demand is some(previous_demand) {
    lines.add(lowered_lines(book.terms, previous_demand, release))
  }

  if book.terms.has_week(current_week)
      and demand.by_week[current_week] is none
      and release.demand[current_week] > 0 {
    kept = parts(release.demand[current_week])
    day = book.terms.first_day(current_week)
    lines.add("Kept: demand for {kept} in the week of {day}, which the file doesn't list\n")
  }

  if demand.outside > 0 {
    lines.add("Left out: demand for {parts(demand.outside)} outside the agreement's weeks\n")
  }

  for (rows, kind) in [(demand.other_parts, "demand"), (receipts.other_parts, "receipts")] {
    if rows > 0 {
      lines.add("Left out: {rows.with_noun("row", "rows")} of {kind} for other parts\n")
    }
  }

  if lines.is_empty() { "" } else { "\n{lines}" }
}

// A file that lists only part of a week can't be told from a true correction.
fn lowered_lines(terms: Terms, previous_demand: [Quantity], release: Release) -> Text {
  var lines = ""
  for week in 0..terms.weeks {
    day = terms.first_day(week)
    (from, to) = (previous_demand[week], release.demand[week])
    if day < release.dates.effective and to < from {
      lines.add(
        "Lowered: demand in the week of {day}, from {from.with_commas()} to {to.with_commas()}. Check that the file lists the whole week\n"
      )
    }
  }

  lines
}

pub fn describe_history(book: Book) -> Text {
  terms = book.terms
  if book.releases.is_empty() { return describe_terms(terms) }

  var rows: List<List<Text>> = [
    ["Release", "Date", "Called off", "Received", "Authorized", "Remarks"],
  ]
  for at, release in book.releases {
    rows.push([
      "{at + 1}",
      "{release.dates.effective}",
      supply.called_off(terms, release.packs, terms.weeks).with_commas(),
      release.received.with_commas(),
      liability.authorization(terms, release).with_commas(),
      remarks(terms, release, book.releases.get(at - 1)),
    ])
  }

  describe_terms(terms) + "\n" + unicode.format_table(rows, [:right, :left, :right, :right, :right])
}

fn remarks(terms: Terms, release: Release, previous: read Release?) -> Text {
  var said = List<Text>()

  // A late note changes a count's receipts, which doesn't make it a new count.
  if release.count is some(count)
      and not (previous?.count is some(kept)
        and (kept.week, kept.parts) == (count.week, count.parts)) {
    said.push("counted {count.parts.with_commas()}")
  }

  if release.safety_stock != (previous?.safety_stock else 0) {
    said.push("safety stock {release.safety_stock.with_commas()}")
  }

  if release.agreement is some(agreement) and previous?.packs is some(previous_packs) {
    week = agreement.week
    from = (previous_packs[week] * terms.pack_size).with_commas()
    to = (release.packs[week] * terms.pack_size).with_commas()
    said.push("week of {terms.first_day(week)} agreed from {from} to {to} ({agreement.reference})")
  }

  if release.dates.entered != release.dates.effective {
    said.push("entered on {release.dates.entered}")
  }

  said.join("; ")
}

fn heading(book: Book, at: Size) -> Text {
  release = book.releases[at]
  basis = if release.agreement is some(agreement) {
    day = book.terms.first_day(agreement.week)
    "Agreed for the week of {day}: {printf.replace_control_chars(agreement.reference)}\n"
  } else if release.week >= book.terms.weeks {
    "The agreement ended on {book.terms.last_day()}.\n"
  } else if at > 0 {
    "Flexible weeks are within {book.terms.percent}% of release {release.baseline + 1}, unless agreed.\n"
  } else {
    ""
  }

  "Release {at + 1} of {release.dates.effective}: {title(book.terms)}\n{basis}"
}

// A past week is only listed if it's overdue or has just been changed.
fn schedule_table(terms: Terms, release: Release, previous: read Release?) -> Text {
  to_deliver = supply.still_to_deliver(terms, release.packs, release.received)
  stock = supply.projected_stock(terms, release.packs, release.outlook())
  var rows: List<List<Text>> = [
    ["Week of", "Zone", "Demand", "Quantity", "Change", "Cumulative", "To deliver", "Stock"],
  ]
  for week, packs in release.packs {
    zone = terms.zone(week, release.week)
    change = if previous?.packs is some(previous_packs) {
      (packs - previous_packs[week]) * terms.pack_size
    } else {
      0
    }

    if zone is :past and to_deliver[week] == 0 and change == 0 { continue }

    rows.push([
      "{terms.first_day(week)}",
      zone.name,
      release.demand[week].with_commas(),
      (packs * terms.pack_size).with_commas(),
      if change == 0 { "" } else { signed(change) },
      supply.called_off(terms, release.packs, week + 1).with_commas(),
      to_deliver[week].with_commas(),
      if zone is :past { "" } else { stock[week].with_commas() },
    ])
  }

  if rows.size == 1 { return "" }
  unicode.format_table(rows, [:left, :left, :right, :right, :right, :right, :right, :right])
}

fn account_lines(terms: Terms, release: Release) -> Text {
  proved require release.packs.size == terms.weeks and release.demand.size == terms.weeks
  proved require release.week == terms.week_of(release.dates.effective)
  claim result == statements.account(terms, release)

  balance_lines(terms, release)
    + shortage_lines(terms, release)
    + count_line(terms, release)
    + safety_lines(terms, release)
    + shutdown_line(terms, release)
    + closed_delivery_lines(terms, release)
}

fn balance_lines(terms: Terms, release: Release) -> Text {
  proved require release.packs.size == terms.weeks
  proved require release.week == terms.week_of(release.dates.effective)
  claim result == statements.balance(terms, release)

  weeks_due = terms.weeks_before(release.week)
  due = supply.called_off(terms, release.packs, weeks_due)
  prove due == statements.parts_due(terms, release)
  outcome = match supply.balance(terms, release.packs, weeks_due, release.received) {
    :backlog(quantity) => "Backlog: {quantity.with_commas()}."
    :level => "No backlog or surplus."
    :surplus(quantity) => "Surplus: {quantity.with_commas()}."
  }

  "Due before this week: {due.with_commas()}. Received: {release.received.with_commas()}. {outcome}\n"
}

fn shortage_lines(terms: Terms, release: Release) -> Text {
  proved require release.packs.size == terms.weeks and release.demand.size == terms.weeks
  claim result == statements.shortages(terms, release)

  if release.week >= terms.weeks { return "" }

  var lines = ""
  for week, stock in supply.projected_stock(terms, release.packs, release.outlook()) {
    invariant lines
      == range_list(0, week).flat_map(done => statements.shortage(terms, release, done))

    if week >= release.week and stock < 0 {
      lines.add(
        "  {(-stock).with_commas()} short by the end of the week of {terms.first_day(week)}\n"
      )
    }
  }

  if lines.is_empty() {
    "No shortages, if all that's still to deliver arrives.\n"
  } else if release.agreement is none {
    "Unavoidable shortages, even if all that's still to deliver arrives:\n{lines}"
  } else {
    // An agreement isn't planned around, so other weeks may have room left.
    "Shortages, which the next schedule may reduce:\n{lines}"
  }
}

fn count_line(terms: Terms, release: Release) -> Text {
  claim result == statements.count(terms, release)

  count = release.count else return ""
  records = terms.opening_stock + count.received_before - release.demand[..count.week].sum()
  difference = signed(count.parts - records)
  "Count of {terms.first_day(count.week)}: {count.parts.with_commas()}. By the records: {records.with_commas()}. Difference: {difference}.\n"
}

fn safety_lines(terms: Terms, release: Release) -> Text {
  proved require release.packs.size == terms.weeks and release.demand.size == terms.weeks
  claim result == statements.safety_stock(terms, release)

  if release.safety_stock == 0 { return "" }

  outlook = release.outlook()
  var lines = ""
  for week, stock in supply.projected_stock(terms, release.packs, outlook) {
    invariant lines
      == range_list(0, week).flat_map(done => statements.below_target(terms, release, done))

    target = supply.target(outlook, week)
    if week >= release.week and 0 <= stock < target {
      missing = (target - stock).with_commas()
      lines.add("  {missing} below target at the end of the week of {terms.first_day(week)}\n")
    }
  }

  "Safety stock: {release.safety_stock.with_commas()}.\n{lines}"
}

fn shutdown_line(terms: Terms, release: Release) -> Text {
  claim result == statements.shutdown(terms, release)

  var days = ""
  for week in 0..terms.weeks {
    invariant days == statements.shutdown_days(terms, release, week)

    if week >= release.week and release.shutdown_weeks.has(week) {
      if not days.is_empty() { days.add(", ") }
      days.add("{terms.first_day(week)}")
    }
  }

  if days.is_empty() { "" } else { "Shutdown weeks: {days}.\n" }
}

fn closed_delivery_lines(terms: Terms, release: Release) -> Text {
  proved require release.packs.size == terms.weeks and release.demand.size == terms.weeks
  claim result == statements.closed_deliveries(terms, release)

  to_deliver = supply.still_to_deliver(terms, release.packs, release.received)
  var lines = ""
  for week in 0..terms.weeks {
    invariant lines
      == range_list(0, week).flat_map(done => statements.closed_delivery(terms, release, done))

    // A backlog is taken to arrive in the release's own week.
    arriving = if week == release.week { to_deliver[..week + 1].sum() } else { to_deliver[week] }
    prove statements.counted_on(terms, release, week)
        - statements.counted_on(terms, release, week - 1)
      == if week < release.week { 0 } else { arriving }
    prove arriving >= 0
    if week >= release.week and release.shutdown_weeks.has(week) and arriving > 0 {
      lines.add(
        "  {arriving.with_commas()} still to deliver in the closed week of {terms.first_day(week)}, and counted as arriving\n"
      )
    }
  }

  lines
}

fn liability_lines(book: Book, at: Size) -> Text {
  terms = book.terms
  owed = liability.as_of(book, at)
  peak_date = book.releases[owed.peak_release].dates.effective
  stranded_cost = liability.cents(owed.stranded, terms.material_cost)
  firm_cost = liability.cents(owed.firm, terms.price)
  material_cost = liability.cents(owed.material_only, terms.material_cost)
  """
    Material authorized since the start: {parts(owed.authorized)}
    Most ever authorized: {parts(owed.peak)}, in release {owed.peak_release + 1} of {peak_date}
    Authorized but no longer called off: {parts(owed.stranded)}, costing {money(stranded_cost)}
    Cost of stopping now: {money(firm_cost + material_cost)}
      {money(firm_cost)} for {parts(owed.firm)} overdue or frozen
      {money(material_cost)} for the material of {owed.material_only.with_commas()} more

    """
}

fn parts(quantity: Int) -> Text {
  if quantity == 1 { "1 part" } else { "{quantity.with_commas()} parts" }
}

fn signed(change: Int) -> Text {
  if change > 0 { "+{change.with_commas()}" } else { change.with_commas() }
}

fn money(cents: i128) -> Text { "{cents / 100}.{Int(cents % 100).zero_pad(2)}".with_commas() }

// A price's text has four decimal places, of which the last two are only shown if they're needed.
fn exact_price(price: Price) -> Text {
  price.text().trim_suffix("0").trim_suffix("0").with_commas()
}

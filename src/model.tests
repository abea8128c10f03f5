// A slow model of the program, which is written from the rules and calls none of its code.

import ./book { Adjustments }
import ./helpers { sample_date }
import ./inputs { Demand }
import ./ledger { Receipt }
import ./terms { Price, Quantity, Terms }

pub const weeks = 8
const ample = 200  // More packs than any generated demand needs.

// Every day is counted from the start of the agreement.
pub type Request =
  | issue(day: Int, demand: Demand, receipts: List<Receipt>, given: Adjustments)
  | agree(day: Int, about_day: Int, parts: Quantity)

data Counted { week: Int, parts: Int }

data Issued {
  day: Int,
  packs: List<Int>,
  demand: List<Int>,
  received: Int,
  safety: Int,
  is_shut: List<Bool>,
  counted: Counted?,
  received_since: Int,  // From the first day of the counted week on, or else all.
  horizon: Int,         // Material is authorized for the weeks before this one.
  agreed_week: Int?,
}

pub data Model {
  terms: Terms,
  issued: List<Issued> = [],
  receipts: List<Receipt> = [],
  earlier_demand: List<Int> = [],  // As it stood before the last request that was accepted.
}

fn Issued.week(self) -> Int { @day.floor_div(7) }

fn Issued.target(self, week: Int) -> Int {
  min(@safety, @demand.last_items(weeks - 1 - week).sum())
}

// Returns false, and changes nothing, if the request has to be refused.
pub fn Model.apply(edit self, request: Request) -> Bool {
  next = match request {
    :issue(day, listed, receipts, given) => {
      if not (@accepts_day(day) and @accepts_receipts(day, receipts)) { return false }
      if is_stale(day, listed.by_week) or @stops_early(day, listed) { return false }
      if given.count is not none and not (0 <= day < 7 * weeks) { return false }
      if given.shutdown_days is some(dates)
          and dates.any(date => date < sample_date(0) or date >= sample_date(weeks)) {
        return false
      }

      for receipt in receipts { @receipts.push_unique(receipt) }
      @planned(day, listed.by_week, given)
    }
    :agree(day, about_day, parts) => {
      week = about_day.floor_div(7)
      var last = copy @issued.last() else return false
      if not (@accepts_day(day) and 0 <= week < weeks) { return false }
      if @zone(week, day.floor_div(7)) == "forecast" { return false }
      if parts % @terms.pack_size != 0 { return false }
      last.packs[week] = parts / @terms.pack_size
      for each in 0..weeks {
        is_firm = @zone(each, day.floor_div(7)) is "past" | "frozen"
        is_covered = each == week and week - day.floor_div(7) < @terms.material_weeks
        if (is_firm or is_covered) and each >= last.horizon { last.horizon = each + 1 }
      }

      Issued { ..last, day, agreed_week: week }
    }
  }

  @earlier_demand = @issued.last()?.demand else []
  if @issued.last() != next { @issued.push(next) }
  true
}

fn Model.accepts_day(self, day: Int) -> Bool { @issued.all(release => release.day <= day) }

fn is_stale(day: Int, listed: [Quantity?]) -> Bool {
  if day >= 7 * (weeks - 1) { return false }
  latest = listed.find_last_where(parts => parts is not none) else return true
  7 * latest + 6 < day
}

fn Model.stops_early(self, day: Int, listed: Demand) -> Bool {
  last = @issued.last() else return false
  needed = last.demand.find_last_where(parts => parts > 0) else return false
  latest_row = if listed.goes_beyond {
    weeks
  } else {
    listed.by_week.find_last_where(parts => parts is not none) else -1
  }

  7 * needed > day and needed > latest_row
}

fn Model.accepts_receipts(self, day: Int, receipts: [Receipt]) -> Bool {
  earliest = sample_date(day: min(@issued.first()?.day else day, 0))
  fresh = receipts.filter(receipt => not @receipts.has(receipt))
  receipts.all(receipt => receipts.count(other => other.note == receipt.note) == 1)
    and receipts.all(receipt => earliest <= receipt.date <= sample_date(day: day))
    and fresh.all(receipt => @receipts.all(known => known.note != receipt.note))
    and (@receipts + fresh).sum(receipt => receipt.quantity) >= 0
}

fn Model.zone(self, week: Int, current_week: Int) -> Text {
  if week < current_week { return "past" }
  if week < current_week + @terms.frozen_weeks { return "frozen" }
  if week < current_week + @terms.frozen_weeks + @terms.flexible_weeks {
    "flexible"
  } else {
    "forecast"
  }
}

// The index of the release that stood when the week began, or else of the first.
fn Model.opening(self, current_week: Int) -> Int {
  @issued.find_last_where(release => release.week() < current_week) else 0
}

// A shutdown week has nothing, or else the least that earlier commitments allow.
fn Model.can_give(self, release: Issued, week: Int, packs: Int) -> Bool {
  @permits(release.week(), week, packs)
    and not (release.is_shut[week] and @permits(release.week(), week, packs - 1))
}

fn Model.shutdown(self, given: Adjustments) -> List<Bool> {
  dates = given.shutdown_days else return @issued.last()?.is_shut else List.filled(weeks, false)
  List.filled_by(
    weeks,
    week => dates.any(date => sample_date(week) <= date <= sample_date(week, 6)),
  )
}

fn Model.permits(self, current_week: Int, week: Int, packs: Int) -> Bool {
  if packs < 0 { return false }
  last = @issued.last() else return week >= current_week or packs == 0
  is_agreed = @issued.any(release => release.week() == current_week and release.agreed_week == week)
  ahead = week - current_week
  if ahead < @terms.frozen_weeks or is_agreed { return packs == last.packs[week] }
  if ahead >= @terms.frozen_weeks + @terms.flexible_weeks { return true }
  was = @issued[@opening(current_week)].packs[week]
  was * (100 - @terms.percent) <= packs * 100 <= was * (100 + @terms.percent)
}

// Starts from the most that's permitted, and takes packs away, earliest first, while no week gets
// further below its target.
fn Model.planned(self, day: Int, listed: [Quantity?], given: Adjustments) -> Issued {
  current_week = day.floor_div(7)
  counted =
    given.count.map(parts => Counted { week: current_week, parts }) else @issued.last()?.counted
  uncounted = @receipts.filter(
    receipt => not (counted is some(count) and receipt.date < sample_date(count.week))
  )
  var next = Issued {
    day,
    packs: List.filled(weeks, 0),
    demand: List.filled(weeks, 0),
    received: @receipts.sum(receipt => receipt.quantity),
    safety: given.safety_stock else @issued.last()?.safety else 0,
    is_shut: @shutdown(given),
    counted,
    received_since: uncounted.sum(receipt => receipt.quantity),
    horizon: current_week + @terms.material_weeks,
    agreed_week: none,
  }

  // A count may find that none of the earlier receipts is left.
  enough = ample + (next.received - next.received_since).abs()
  for week in 0..weeks {
    if 7 * week <= day and @issued.last() is some(last) { next.demand[week] = last.demand[week] }
    if listed[week] is some(parts) { next.demand[week] = parts }
    for packs in 0..=max(
      enough,
      2 * (@issued.get(@opening(current_week))?.packs.get(week) else 0),
    ) {
      if @can_give(next, week, packs) { next.packs[week] = packs }
    }
  }

  unavoidable = @shortfalls(next)
  for week in 0..weeks {
    while @can_give(next, week, next.packs[week] - 1) {
      next.packs[week] -= 1
      if @shortfalls(next) != unavoidable {
        next.packs[week] += 1
        break
      }
    }
  }

  @with_early_parts_placed(next)
}

fn Model.shortfalls(self, release: Issued) -> List<Int> {
  List.filled_by(weeks, week => max(release.target(week) - @stock(release, week), 0))
}

// Calls off the parts that came early in the weeks that use them, a pack at a time, for as long as
// that changes nothing for the supplier.
fn Model.with_early_parts_placed(self, leanest: Issued) -> Issued {
  var placed = copy leanest
  for week in 0..weeks {
    while @stock(placed, week) - @surplus(placed, week) < placed.target(week) {
      var moved = copy placed
      all = List.filled_by(weeks, each => each)
      into = all[..week + 1].last_where(each => @can_give(placed, each, placed.packs[each] + 1))
        else break
      moved.packs[into] += 1
      from = all[week + 1..].first_where(each => @can_give(placed, each, placed.packs[each] - 1))
      if from is some(later) { moved.packs[later] -= 1 }
      if all.any(each => @to_deliver(moved, each) != @to_deliver(leanest, each)) { break }
      placed = moved
    }
  }

  placed
}

fn Model.parts_before(self, release: Issued, week: Int) -> Int {
  release.packs.first_items(max(week, 0)).sum() * @terms.pack_size
}

// What the supplier still has to bring for the weeks before this one.
fn Model.owed_before(self, release: Issued, week: Int) -> Int {
  max(@parts_before(release, week) - release.received, 0)
}

// What has arrived beyond all that's called off through this week.
fn Model.surplus(self, release: Issued, week: Int) -> Int {
  max(release.received - @parts_before(release, week + 1), 0)
}

fn Model.to_deliver(self, release: Issued, week: Int) -> Int {
  @owed_before(release, week + 1) - @owed_before(release, week)
}

fn Model.stock(self, release: Issued, week: Int) -> Int {
  owed = @owed_before(release, week + 1)
  if release.counted is some(count) and week >= count.week {
    return count.parts + release.received_since + owed - release.demand[count.week..week + 1].sum()
  }

  @terms.opening_stock + release.received + owed - release.demand[..week + 1].sum()
}

// Drops the layout, which the report's own tests cover, and keeps every word and figure.
pub fn plain_lines(text: Str) -> List<Text> {
  text.replace(",", "")
    .lines()
    .map(line => line.words().list().join(" "))
    .filter(line => not line.is_empty())
}

// The report on the release at this index, as `plain_lines` would leave it.
pub fn Model.report(self, at: Int) -> List<Text> {
  release = @issued[at]
  current_week = release.week()
  due = @parts_before(release, current_week)
  balance = match (due - release.received).sign() {
    1 => "Backlog: {due - release.received}."
    0 => "No backlog or surplus."
    else => "Surplus: {release.received - due}."
  }

  var lines: List<Text> = ["Release {at + 1} of {sample_date(day: release.day)}: BR-7 from Acme"]
  if release.agreed_week is some(week) {
    lines.push("Agreed for the week of {sample_date(week)}: mail")
  } else if current_week >= weeks {
    lines.push("The agreement ended on {sample_date(weeks - 1, 6)}.")
  } else if at > 0 {
    opening = @opening(current_week) + 1
    lines.push("Flexible weeks are within {@terms.percent}% of release {opening} unless agreed.")
  }

  lines.append(@table(at))
  lines.push("Due before this week: {due}. Received: {release.received}. {balance}")
  lines
    + @shortages(release)
    + @count(release)
    + @safety(release)
    + shutdown_line(release)
    + @closed_deliveries(release)
    + @costs(at)
}

// What the command prints for a request that has just been applied.
pub fn Model.output(self, request: Request) -> List<Text> {
  at = @issued.size - 1
  var lines = @report(at)
  for week, from in @earlier_demand {
    to = @issued[at].demand[week]
    if 7 * week < @issued[at].day and to < from {
      what = "demand in the week of {sample_date(week)} from {from} to {to}"
      lines.push("Lowered: {what}. Check that the file lists the whole week")
    }
  }

  :issue(day, listed, _, _) = request else return lines
  for week, kept in @issued[at].demand {
    if 7 * week <= day < 7 * week + 7 and listed.by_week[week] is none and kept > 0 {
      what = "{parts(kept)} in the week of {sample_date(week)}"
      lines.push("Kept: demand for {what} which the file doesn't list")
    }
  }

  lines
}

fn Model.table(self, at: Int) -> List<Text> {
  release = @issued[at]
  var rows = "Week of Zone Demand Quantity Change Cumulative To deliver Stock\n"
  for week, packs in release.packs {
    zone = @zone(week, release.week())
    change = (packs - @issued[max(at - 1, 0)].packs[week]) * @terms.pack_size
    if zone == "past" and change == 0 and @to_deliver(release, week) == 0 { continue }
    rows.add("{sample_date(week)} {zone} {release.demand[week]} {packs * @terms.pack_size} ")
    if change != 0 {
      rows.add(if change > 0 { "+{change}" } else { "{change}" })
    }

    rows.add(" {@parts_before(release, week + 1)} {@to_deliver(release, week)} ")
    rows.add(if zone == "past" { "\n" } else { "{@stock(release, week)}\n" })
  }

  if rows.count("\n") > 1 { plain_lines(rows) } else { [] }
}

fn Model.shortages(self, release: Issued) -> List<Text> {
  if release.week() >= weeks { return [] }
  var lines = List<Text>()
  for week in max(release.week(), 0)..weeks {
    short = -@stock(release, week)
    if short > 0 {
      lines.push("{short} short by the end of the week of {sample_date(week)}")
    }
  }

  lines.insert(
    0,
    if lines.is_empty() {
      "No shortages if all that's still to deliver arrives."
    } else if release.agreed_week is none {
      "Unavoidable shortages even if all that's still to deliver arrives:"
    } else {
      "Shortages which the next schedule may reduce:"
    },
  )
  lines
}

fn Model.count(self, release: Issued) -> List<Text> {
  count = release.counted else return []
  var records = @terms.opening_stock + release.received - release.received_since
  for week in 0..count.week { records -= release.demand[week] }
  difference = "{if count.parts > records { "+" } else { "" }}{count.parts - records}"
  day = sample_date(count.week)
  ["Count of {day}: {count.parts}. By the records: {records}. Difference: {difference}."]
}

fn Model.safety(self, release: Issued) -> List<Text> {
  if release.safety == 0 { return [] }
  var lines: List<Text> = ["Safety stock: {release.safety}."]
  for week, missing in @shortfalls(release) {
    if release.day < 7 * week + 7 and 0 < missing <= release.target(week) {
      lines.push("{missing} below target at the end of the week of {sample_date(week)}")
    }
  }

  lines
}

fn shutdown_line(release: Issued) -> List<Text> {
  var days = ""
  for week, is_shut in release.is_shut {
    if is_shut and release.day < 7 * week + 7 { days.add(" {sample_date(week)}") }
  }

  if days.is_empty() { [] } else { ["Shutdown weeks:{days}."] }
}

fn Model.closed_deliveries(self, release: Issued) -> List<Text> {
  var lines = List<Text>()
  for week, is_shut in release.is_shut {
    backlog = if week == release.week() { @owed_before(release, week) } else { 0 }
    owed = @to_deliver(release, week) + backlog
    if is_shut and week >= release.week() and owed > 0 {
      day = sample_date(week)
      lines.push("{owed} still to deliver in the closed week of {day} and counted as arriving")
    }
  }

  lines
}

// Goes through the parts one at a time, so that each is counted under one heading at most.
fn Model.costs(self, at: Int) -> List<Text> {
  release = @issued[at]
  authorized = @issued[..at + 1].map(each => @parts_before(each, each.horizon))
  peak = authorized.max() else panic("there's a release")
  first = authorized.find(peak) else panic("some release gave the peak")
  firm_end = @parts_before(release, release.week() + @terms.frozen_weeks)
  end = @parts_before(release, weeks)
  var firm = 0, material = 0, stranded = 0
  for part in release.received..max(peak, end) {
    if part < firm_end { firm += 1 } else if part < peak { material += 1 }
    if part >= end { stranded += 1 }
  }

  (firm_cost, material_cost) = (cents(firm, @terms.price), cents(material, @terms.material_cost))
  [
    "Material authorized since the start: {parts(authorized[at])}",
    "Most ever authorized: {parts(peak)} in release {first + 1} of {sample_date(day: @issued[first].day)}",
    "Authorized but no longer called off: {parts(stranded)} costing {money(cents(stranded, @terms.material_cost))}",
    "Cost of stopping now: {money(firm_cost + material_cost)}",
    "{money(firm_cost)} for {parts(firm)} overdue or frozen",
    "{money(material_cost)} for the material of {material} more",
  ]
}

fn cents(quantity: Int, each: Price) -> Int {
  exact = quantity * Int(each.units)
  exact / 100 + if exact % 100 >= 50 { 1 } else { 0 }
}

fn money(amount: Int) -> Text { "{amount / 100}.{amount / 10 % 10}{amount % 10}" }

fn parts(quantity: Int) -> Text { quantity.with_noun("part", "parts").replace(",", "") }

pub fn Model.suppliers_copy(self, at: Int) -> Text {
  release = @issued[at]
  var text = "part,release,week_of,zone,packs,quantity,cumulative,to_deliver,material_authorized\n"
  for week, packs in release.packs {
    text.add("BR-7,{at + 1},{sample_date(week)},{@zone(week, release.week())},{packs},")
    text.add("{packs * @terms.pack_size},{@parts_before(release, week + 1)},")
    text.add("{@to_deliver(release, week)},{if week < release.horizon { "yes" } else { "no" }}\n")
  }

  text
}

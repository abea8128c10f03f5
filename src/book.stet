// The book of one agreement: its terms, and every schedule that was released under them.

import json { Json }
import time
import ./inputs { Demand }
import ./ledger { Ledger, Receipt }
import ./planner { Allowance, is_allowed }
import ./promises
import ./supply { Count, Outlook }
import ./terms { Name, NetReceived, Packs, Quantity, Received, Terms, Week, WeekCount }

// The date that a release carries, and the day on which it was really entered.
pub data Dates { effective: time.Date, entered: time.Date }

// What the planner can give with a schedule. Each stays in force until it's given again.
pub data Adjustments {
  count: Quantity? = none,  // What was on hand when the release's week began.
  safety_stock: Quantity? = none,
  shutdown_days: List<time.Date>? = none,  // A day of each week in which the supplier is closed.
}

// The supplier's consent to change one week. The reference says where that's written down.
pub data Agreement { week: Week, reference: Name }

pub data Release {
  dates: Dates,
  week: Week,
  baseline: Size,               // The index of the release that stood when this one's week began.
  agreement: Agreement?,        // None for a release that was planned from demand.
  packs: List<Packs>,           // For each week of the agreement, including those that are past.
  demand: List<Quantity>,       // Likewise.
  authorized_weeks: WeekCount,  // The supplier may buy material for this many weeks from the start.
  received: Received,           // Since the agreement began.
  count: Count? = none,         // The latest count, which may be from an earlier week.
  safety_stock: Quantity = 0,

  // The weeks in which the supplier is closed, in order, including any that are past.
  shutdown_weeks: List<Week> = [],
}

pub fn Release.outlook(self) -> Outlook {
  Outlook { demand: @demand, received: @received, count: @count, safety_stock: @safety_stock }
}

// The claims are also tested whenever a book is read. They don't use the zones or the allowances,
// so that a slip in those can't hide in both.
pub type Book {
  pub readonly terms: Terms,
  pub readonly releases: List<Release>,
  pub readonly ledger: Ledger,
}
  claim (@releases.last()?.received else 0)
    == @ledger.deliveries.values().sum(each => each.quantity)
  claim every release in @releases { is_complete(@terms, release) }
  claim every at in 0..@releases.size { has_right_baseline(@releases, at) }
  claim every at in 1..@releases.size { keeps_frozen(@terms, @releases[at - 1], @releases[at]) }
  claim every at in 1..@releases.size {
    keeps_percentage(@terms, @releases[@releases[at].baseline], @releases[at - 1], @releases[at])
  }

pub Book is Json { is_saved = true }

fn is_complete(terms: Terms, release: Release) -> Bool {
  release.packs.size == terms.weeks
    and release.demand.size == terms.weeks
    and release.authorized_weeks <= terms.weeks
    and not (release.agreement is some(agreement) and not terms.has_week(agreement.week))
    and not (release.count is some(count) and not terms.has_week(count.week))
    and release.shutdown_weeks.all(week => terms.has_week(week))
    and release.week == terms.week_of(release.dates.effective)
}

// The baseline is the last release of an earlier week, or else the very first release.
fn has_right_baseline(releases: [Release], at: Size) -> Bool {
  release = releases.get(at) else return false
  if at == 0 { return release.baseline == 0 }

  release.baseline < at
    and releases[at - 1].week <= release.week
    and releases[release.baseline + 1].week == release.week
    and (release.baseline == 0 or releases[release.baseline].week < release.week)
}

fn keeps_frozen(terms: Terms, previous: Release, release: Release) -> Bool {
  every week, packs in release.packs {
    week >= release.week + terms.frozen_weeks
      or previous.packs.get(week) == packs
      or release.agreement?.week == week
  }
}

fn keeps_percentage(terms: Terms, baseline: Release, previous: Release, release: Release) -> Bool {
  every week, packs in release.packs {
    week >= release.week + terms.frozen_weeks + terms.flexible_weeks
      or previous.packs.get(week) == packs
      or release.agreement?.week == week
      or (baseline.packs.get(week) is some(was)
        and (packs - was).abs() * 100 <= was * terms.percent)
  }
}

pub type Refusal =
  | before_last_release(last: time.Date)
  | week_is_over
  | stale_demand
  | count_outside_agreement
  | shutdown_outside_agreement
  | demand_stops_early(needed: time.Date)
  | nothing_issued
  | outside_agreement(day: time.Date)
  | only_a_forecast(day: time.Date)
  | not_whole_packs(pack_size: Int)

pub Refusal is Shown {
  fn text(self) -> LogLine {
    match self {
      :before_last_release(last) => "a release can't be dated before the last one, of {last}"
      :week_is_over => "that date's week is over, so give one in this week, or leave out --date"
      :stale_demand => "can't use the demand: there's no row for this week or a later week of the agreement. If nothing is needed, give a row with 0"
      :count_outside_agreement => "a count has to be in a week of the agreement"
      :shutdown_outside_agreement => "a shutdown has to be in a week of the agreement"
      :demand_stops_early(needed) => "the demand stops before the week of {needed}. If nothing is needed then, give that week a row with 0"
      :nothing_issued => "no schedule has been issued yet"
      :outside_agreement(day) => "the week of {day} is outside the agreement"
      :only_a_forecast(day) =>
        "the week of {day} is only a forecast, which follows demand without an agreement"
      :not_whole_packs(pack_size) => "the quantity has to be whole packs of {pack_size}"
    }
  }
}

// Nothing in the earlier book has been lost or rewritten.
pub spec fn Book.extends(self, earlier: Book) -> Bool {
  @terms == earlier.terms
    and @releases.starts_with(earlier.releases)
    and every note, delivery in earlier.ledger.deliveries {
      @ledger.deliveries.get(note) == delivery
    }
}

pub fn Book.new(terms: Terms) -> Book { Book { terms, releases: [], ledger: Ledger {} } }

// Releases the next schedule. `fresh` has the demand for each week that the factory listed.
pub fn Book.issue(
  edit self,
  dates: Dates,
  fresh: Demand,
  receipts: [Receipt] = [],
  given: Adjustments = Adjustments {},
) {
  require fresh.by_week.size == @terms.weeks
  spec earlier = old @releases
  claim succeeds == (old self).may_issue(dates, fresh, receipts, given)
  claim if fails { identical(self, old self) }
  claim @extends(old self) and @releases.size <= earlier.size + 1

  // The rules for the release that then stands, whether it's new or the run only repeated it.
  claim if succeeds {
    @releases.last() is some(release)
      and release.dates.effective == dates.effective
      and release.agreement is none
      and promises.has_receipts(release, old @ledger, @ledger, receipts)
      and promises.has_demand(release, earlier, fresh.by_week)
      and promises.has_count(release, earlier, given.count)
      and promises.count_includes_earlier_receipts(@terms, release, @ledger)
      and promises.has_safety_stock(release, earlier, given.safety_stock)
      and promises.has_shutdown(@terms, release, earlier, given.shutdown_days)
      and promises.authorizes_material_weeks(@terms, release)
      and promises.is_best(@terms, earlier, release)
  }

  // The harms that it never does. These follow from the claims above, but those restate the rules.
  // So these stay, to fail if a change to a rule would let one of the harms back in.
  claim if succeeds {
    @releases.last() is some(release)
      and promises.keeps_unlisted_demand(@terms, release, earlier, fresh)
      and promises.only_lowers_demand_it_reaches(@terms, release, earlier, fresh)
      and promises.gains_nothing_by_backdating(@terms, release, earlier, dates)
      and promises.spares_closed_supplier(@terms, release, earlier)
      and promises.authorizes_firm_weeks(@terms, release)
  }

  current_week = @terms.week_of(dates.effective)
  @refuse_date_before_last(dates)
  @refuse_past_week(dates)
  @refuse_stale_demand(fresh.by_week, current_week)
  updated = @ledger.including(receipts, @earliest_delivery(dates), dates.effective)
  total = updated.total()
  if total < 0 { fail ledger.Problem.negative_total }
  received = Received.of(total) else panic("a billion receipts don't fit in memory")
  demand = @updated_demand(fresh.by_week, current_week)
  count = @count_in_force(given.count, current_week, updated)
  safety_stock = given.safety_stock else @releases.last()?.safety_stock else 0
  shutdown_weeks = @shutdown_in_force(given.shutdown_days)
  @refuse_demand_that_stops_early(fresh, current_week)
  outlook = Outlook { demand, received, count, safety_stock }
  packs = supply.best_schedule(@terms, @allowances(current_week, shutdown_weeks), outlook)
  next = Release {
    dates,
    week: current_week,
    baseline: @baseline(current_week),
    agreement: none,
    packs,
    demand,
    authorized_weeks: @terms.weeks_before(current_week + @terms.material_weeks),
    received,
    count,
    safety_stock,
    shutdown_weeks,
  }

  prove if @releases.last() is some(previous) {
    keeps_percentage(@terms, @releases[next.baseline], previous, next)
  }

  if not @would_repeat(next) { @releases.push(next) }
  @ledger = updated
}

// Releases the last schedule again, with an agreed quantity for the week that `day` is in.
pub fn Book.agree(edit self, dates: Dates, day: time.Date, quantity: Quantity, reference: Name) {
  claim @terms == old @terms and @releases.starts_with(old @releases)
  claim if fails { identical(self, old self) }
  claim identical(@ledger, old @ledger) and @releases.size <= (old @releases).size + 1
  claim every release in @releases[(old @releases).size..] {
    promises.authorizes_firm_weeks(@terms, release)
  }

  // Any whole packs can be agreed, for any week of the agreement that's more than a forecast.
  spec agreed_week = (old @terms).week_of(day)
  claim succeeds
    == (not (old @releases).is_empty()
      and (old self).is_in_order(dates)
      and 0 <= agreed_week < @terms.weeks
      and agreed_week
        < @terms.week_of(dates.effective) + @terms.frozen_weeks + @terms.flexible_weeks
      and quantity % @terms.pack_size == 0)

  // The release that stands records the agreement, and replans nothing.
  claim if succeeds {
    @releases.last() is some(release)
      and (old @releases).last() is some(previous)
      and release.dates.effective == dates.effective
      and release.agreement == Agreement { week: agreed_week, reference }
      and release.packs[agreed_week] * @terms.pack_size == quantity
      and release.packs == previous.packs.with_item_at(agreed_week, release.packs[agreed_week])
      and release.demand == previous.demand
      and release.received == previous.received
      and release.count == previous.count
      and release.safety_stock == previous.safety_stock
      and release.shutdown_weeks == previous.shutdown_weeks
  }

  // It authorizes what was authorized, what's past or frozen, and every week up to the agreed one
  // if that's within the material weeks. It authorizes no others.
  spec current_week = (old @terms).week_of(dates.effective)
  claim if succeeds {
    @releases.last() is some(release)
      and (old @releases).last() is some(previous)
      and every week in 0..@terms.weeks {
        (week < release.authorized_weeks)
          == (week < previous.authorized_weeks
            or week < current_week + @terms.frozen_weeks
            or week <= agreed_week < current_week + @terms.material_weeks)
      }
  }

  current_week = @terms.week_of(dates.effective)
  @refuse_date_before_last(dates)
  week = @terms.week_of(day)
  last = @releases.last() else fail Refusal.nothing_issued
  if not @terms.has_week(week) { fail Refusal.outside_agreement(day) }
  if @terms.zone(week, current_week) is :forecast { fail Refusal.only_a_forecast(day) }
  if quantity % @terms.pack_size != 0 { fail Refusal.not_whole_packs(@terms.pack_size) }

  var packs = last.packs
  packs[week] = quantity / @terms.pack_size

  // Later weeks wait for a schedule, since they haven't been planned from fresh demand.
  var horizon = max(last.authorized_weeks, current_week + @terms.frozen_weeks)
  if week < current_week + @terms.material_weeks { horizon = max(horizon, week + 1) }

  next = Release {
    ..last,
    dates,
    week: current_week,
    baseline: @baseline(current_week),
    agreement: Agreement { week, reference },
    packs,
    authorized_weeks: @terms.weeks_before(horizon),
  }

  if not @would_repeat(next) { @releases.push(next) }
}

// A schedule is only refused for its date, demand that lists no week from its own on, its receipts,
// a count or a shutdown outside the agreement, or demand that stops before a later week's need.
spec fn Book.may_issue(
  self,
  dates: Dates,
  fresh: Demand,
  receipts: [Receipt],
  given: Adjustments,
) -> Bool {
  current_week = @terms.week_of(dates.effective)
  entry_week = @terms.week_of(dates.entered)
  @is_in_order(dates)
    and not (promises.has_stood(@terms, @releases, entry_week) and current_week < entry_week)
    and (current_week >= @terms.weeks - 1
      or any week, listed in fresh.by_week { week >= current_week and listed is not none })
    and @ledger.accepts(receipts, @earliest_delivery(dates), dates.effective)
    and @ledger.total_with(receipts) >= 0
    and (given.count is none or 0 <= current_week < @terms.weeks)
    and if given.shutdown_days is some(days) {
      every day in days { promises.is_during(@terms, day) }
    }
    and not promises.stops_early(fresh, @releases, current_week)
}

spec fn Book.is_in_order(self, dates: Dates) -> Bool {
  last = @releases.last() else return true
  last.dates.effective.day_number() <= dates.effective.day_number()
}

// Repeating a command, as after a crash, mustn't send the supplier a second release.
fn Book.would_repeat(self, next: Release) -> Bool {
  last = @releases.last() else return false
  Release { ..next, dates: Dates { ..next.dates, entered: last.dates.entered } } == last
}

// Going back to an earlier week would thaw quantities that have since been frozen.
fn Book.refuse_date_before_last(self, dates: Dates) {
  if @releases.last() is some(last)
      and dates.effective.day_number() < last.dates.effective.day_number() {
    fail Refusal.before_last_release(last.dates.effective)
  }
}

// Planning as of an earlier week would thaw what's frozen today, and spend that week's allowance on
// top of today's. So earlier weeks can only be entered in the week of the book's first entry.
fn Book.refuse_past_week(self, dates: Dates) {
  first = @releases.first() else return
  entry_week = @terms.week_of(dates.entered)
  if @terms.week_of(dates.effective) < entry_week
      and @terms.week_of(first.dates.entered) < entry_week {
    fail Refusal.week_is_over
  }
}

// An old file would cut every week that's still to come. From the last week on, there are none.
fn Book.refuse_stale_demand(self, fresh: [Quantity?], current_week: Week) {
  require fresh.size == @terms.weeks

  coming = fresh[@terms.weeks_before(current_week)..]
  if current_week < @terms.weeks - 1 and coming.all(listed => listed is none) {
    fail Refusal.stale_demand
  }
}

// A file that was cut off would wipe out the weeks after its latest row, and any of those that
// then turned flexible would be stuck at zero.
fn Book.refuse_demand_that_stops_early(self, fresh: Demand, current_week: Week) {
  require fresh.by_week.size == @terms.weeks
  claim fails == promises.stops_early(fresh, @releases, current_week)

  last = @releases.last() else return
  needed = last.demand.find_last_where(parts => parts > 0) else return
  is_reached = fresh.goes_beyond or fresh.by_week[needed..].any(listed => listed is not none)
  if needed > current_week and not is_reached {
    fail Refusal.demand_stops_early(@terms.first_day(needed))
  }
}

// A receipt from before both the agreement and its first release belongs to some other order.
fn Book.earliest_delivery(self, dates: Dates) -> time.Date {
  first = @releases.first()?.dates.effective else dates.effective
  if first < @terms.start { first } else { @terms.start }
}

// Reruns within a week share one baseline, so that their changes can't compound.
fn Book.baseline(self, current_week: Week) -> Size {
  claim if (@releases.last()?.week else current_week) <= current_week {
    result == promises.opening(@releases, current_week)
  }

  prove every at in 0..@releases.size {
    every earlier in 0..=at { @releases[earlier].week <= @releases[at].week }
  }

  last = @releases.last() else return 0
  if last.week == current_week { last.baseline } else { @releases.size - 1 }
}

// A shutdown isn't the supplier's consent, so its weeks only fall as far as any other week could.
fn Book.allowances(self, current_week: Week, shutdown_weeks: [Week]) -> List<Allowance> {
  proved require (@releases.last()?.week else current_week) <= current_week
  claim result.size == @terms.weeks
  claim every schedule: List<Packs> {
    is_allowed(schedule, result)
      == promises.is_candidate(@terms, @releases, current_week, shutdown_weeks, schedule)
  }

  List.filled_by(@terms.weeks, week => {
    allowance = @allowance(week, current_week)
    if shutdown_weeks.has(week) { Allowance.exactly(allowance.least) } else { allowance }
  })
}

fn Book.allowance(self, week: Week, current_week: Week) -> Allowance {
  require @terms.has_week(week)
  proved require (@releases.last()?.week else current_week) <= current_week
  claim every packs: Packs {
    (result.least <= packs <= result.most)
      == promises.permits(@terms, @releases, current_week, week, packs)
  }

  // Nothing has been promised before the first release.
  last = @releases.last()
    else return if week < current_week { Allowance.exactly(0) } else { Allowance.unlimited() }

  match @terms.zone(week, current_week) {
    :past | :frozen => Allowance.exactly(last.packs[week])
    :flexible if @was_just_agreed(week, current_week) => Allowance.exactly(last.packs[week])
    :flexible => Allowance.around(@releases[@baseline(current_week)].packs[week], @terms.percent)
    :forecast => Allowance.unlimited()
  }
}

// An agreed quantity holds for the rest of the current week, and is then the next baseline.
fn Book.was_just_agreed(self, week: Week, current_week: Week) -> Bool {
  @releases.any(release => release.week == current_week and release.agreement?.week == week)
}

// A week that has begun keeps its demand if it isn't listed, since its parts may have been used.
fn Book.updated_demand(self, fresh: [Quantity?], current_week: Week) -> List<Quantity> {
  require fresh.size == @terms.weeks

  List.filled_by(@terms.weeks, week => {
    fresh[week]
      else if week <= current_week and @releases.last() is some(last) {
        last.demand[week]
      } else {
        0
      }
  })
}

// Returns the new count, or else the last one. Its receipts are added up afresh, for any late
// notes.
fn Book.count_in_force(self, counted: Quantity?, current_week: Week, updated: Ledger) -> Count? {
  (week, parts) = if counted is some(on_hand) {
    if not @terms.has_week(current_week) { fail Refusal.count_outside_agreement }
    (WeekCount(current_week), on_hand)
  } else {
    kept = try @releases.last()?.count
    (kept.week, kept.parts)
  }

  received_before = NetReceived.of(updated.total_before(@terms.first_day(week)))
    else panic("a billion receipts don't fit in memory")
  Count { week, parts, received_before }
}

// Returns the weeks of these days, or else the last ones. They're sorted and listed once, so that
// another way of giving the same weeks makes no new release.
fn Book.shutdown_in_force(self, shutdown: List<time.Date>?) -> List<Week> {
  claim if succeeds {
    every week in result { @terms.has_week(week) }
  }

  claim if succeeds and shutdown is some(days) {
    every week in 0..@terms.weeks {
      result.has(week) == any day in days { @terms.week_of(day) == week }
    }
  }

  days = shutdown else return @releases.last()?.shutdown_weeks else []
  var weeks = days.map(day => @terms.week_of(day))
  if not weeks.all(week => @terms.has_week(week)) { fail Refusal.shutdown_outside_agreement }
  weeks.sort()
  weeks.dedup()
  weeks
}

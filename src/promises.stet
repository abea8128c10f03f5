// What the agreement permits, in the words of its rules. Only claims use this. It calls none of the
// planner's code and doesn't trust a release's stored baseline, so that a slip can't hide in both.

import time
import ./book { Dates, Release }
import ./inputs { Demand }
import ./ledger { Ledger, Receipt }
import ./supply { is_never_further_below, is_never_shorter, never_brings_more }
import ./terms { Packs, Quantity, Terms, Week }

// The index of the release that stood when the week began, or else of the first.
pub spec fn opening(releases: [Release], current_week: Int) -> Int {
  releases.find_last_where(release => release.week < current_week) else 0
}

// Whether a schedule that's issued in the current week, after these releases, may give a week these
// packs.
pub spec fn permits(
  terms: Terms,
  releases: [Release],
  current_week: Int,
  week: Int,
  packs: Int,
) -> Bool {
  last = releases.last() else return week >= current_week or packs == 0
  if week >= current_week + terms.frozen_weeks + terms.flexible_weeks { return true }

  is_agreed = any release in releases {
    release.week == current_week and release.agreement?.week == week
  }

  if week < current_week + terms.frozen_weeks or is_agreed { return last.packs.get(week) == packs }

  releases[opening(releases, current_week)].packs.get(week) is some(was)
    and (packs - was).abs() * 100 <= was * terms.percent
}

pub spec fn is_permitted(
  terms: Terms,
  releases: [Release],
  current_week: Int,
  schedule: [Packs],
) -> Bool {
  schedule.size == terms.weeks and every week in 0..schedule.size {
    permits(terms, releases, current_week, week, schedule[week])
  }
}

// The agreement permits the schedule, and wouldn't permit any less in a shutdown week.
pub spec fn is_candidate(
  terms: Terms,
  releases: [Release],
  current_week: Int,
  shutdown_weeks: [Week],
  schedule: [Packs],
) -> Bool {
  is_permitted(terms, releases, current_week, schedule) and every week in 0..terms.weeks {
    if shutdown_weeks.has(week) {
      every fewer in 0..schedule[week] { not permits(terms, releases, current_week, week, fewer) }
    }
  }
}

// The release's schedule is a candidate. No other is less short, or less far below target, in any
// week. None has the supplier bring less by any week without being further below target somewhere.
pub spec fn is_best(terms: Terms, earlier: [Release], release: Release) -> Bool {
  is_candidate(terms, earlier, release.week, release.shutdown_weeks, release.packs)
    and every other: List<Packs> {
      if is_candidate(terms, earlier, release.week, release.shutdown_weeks, other) {
        is_never_shorter(terms, release.packs, other, release.outlook())
          and is_never_further_below(terms, release.packs, other, release.outlook())
          and (never_brings_more(terms, release.packs, other, release.received)
            or not is_never_further_below(terms, other, release.packs, release.outlook()))
      }
    }
}

// Each receipt is on record, and the release's total has grown by just those with new notes.
pub spec fn has_receipts(
  release: Release,
  earlier: Ledger,
  updated: Ledger,
  receipts: [Receipt],
) -> Bool {
  release.received == earlier.total_with(receipts) and every receipt in receipts {
    updated.deliveries.get(receipt.note)?.quantity == receipt.quantity
  }
}

// The release has each week's listed demand. A past or current week that isn't listed keeps its
// last figure, and any other needs nothing.
pub spec fn has_demand(release: Release, earlier: [Release], listed: [Quantity?]) -> Bool {
  release.demand.size == listed.size and every week, parts in release.demand {
    if listed[week] is some(given) {
      parts == given
    } else if week <= release.week and earlier.last() is some(previous) {
      previous.demand.get(week) == parts
    } else {
      parts == 0
    }
  }
}

// The demand has a row in this week of the agreement, or at any time after it.
pub spec fn reaches(fresh: Demand, week: Int) -> Bool {
  fresh.goes_beyond or any later, listed in fresh.by_week { later >= week and listed is not none }
}

// The last release has demand in a week after the current one, which the fresh demand doesn't
// reach.
pub spec fn stops_early(fresh: Demand, releases: [Release], current_week: Int) -> Bool {
  releases.last() is some(last) and any week, parts in last.demand {
    week > current_week and parts > 0 and not reaches(fresh, week)
  }
}

// The release has the given count, as of its own week. Without one, the last count stays in force.
pub spec fn has_count(release: Release, earlier: [Release], given: Quantity?) -> Bool {
  if given is some(parts) {
    release.count is some(count) and count.parts == parts and count.week == release.week
  } else if earlier.last()?.count is some(kept) {
    release.count is some(count) and count.parts == kept.parts and count.week == kept.week
  } else {
    release.count is none
  }
}

// Any count includes just the deliveries that are dated before its week, whenever they were
// entered.
pub spec fn count_includes_earlier_receipts(
  terms: Terms,
  release: Release,
  ledger: Ledger,
) -> Bool {
  count = release.count else return true
  first_day = terms.start.day_number() + 7 * count.week
  count.received_before
    == ledger.deliveries.values()
      .sum(each => if each.date.day_number() < first_day { each.quantity } else { 0 })
}

// The release has the given safety stock. Without one, the last stays in force.
pub spec fn has_safety_stock(release: Release, earlier: [Release], given: Quantity?) -> Bool {
  release.safety_stock == (given else earlier.last()?.safety_stock else 0)
}

// The release's shutdown weeks are just those that a given day falls in. Without a list, the last
// ones stay in force.
pub spec fn has_shutdown(
  terms: Terms,
  release: Release,
  earlier: [Release],
  given: List<time.Date>?,
) -> Bool {
  if given is some(days) {
    every week in 0..terms.weeks {
      release.shutdown_weeks.has(week) == any day in days { terms.week_of(day) == week }
    }
  } else if earlier.last() is some(previous) {
    release.shutdown_weeks == previous.shutdown_weeks
  } else {
    release.shutdown_weeks.is_empty()
  }
}

// The supplier may buy material up to the end of the material weeks, and for no later week.
pub spec fn authorizes_material_weeks(terms: Terms, release: Release) -> Bool {
  horizon = terms.week_of(release.dates.effective) + terms.material_weeks
  every week in 0..terms.weeks { (week < release.authorized_weeks) == (week < horizon) }
}

// Whether the day is in one of the agreement's weeks.
pub spec fn is_during(terms: Terms, day: time.Date) -> Bool {
  0 <= day.day_number() - terms.start.day_number() < 7 * terms.weeks
}

// Whether the book's first release was entered before this week.
pub spec fn has_stood(terms: Terms, releases: [Release], week: Int) -> Bool {
  releases.first() is some(first) and terms.week_of(first.dates.entered) < week
}

// The rest are about harms, in the words of whoever would suffer them.

// The demand of a week whose first day has come changes only if that week is listed.
pub spec fn keeps_unlisted_demand(
  terms: Terms,
  release: Release,
  earlier: [Release],
  fresh: Demand,
) -> Bool {
  previous = earlier.last() else return true
  days_since_start = release.dates.effective.day_number() - terms.start.day_number()
  every week, listed in fresh.by_week {
    if 7 * week <= days_since_start and listed is none {
      release.demand.get(week) is some(parts) and previous.demand.get(week) == parts
    }
  }
}

// A week only loses demand if the file gets as far as that week.
pub spec fn only_lowers_demand_it_reaches(
  terms: Terms,
  release: Release,
  earlier: [Release],
  fresh: Demand,
) -> Bool {
  previous = earlier.last() else return true
  release.demand.size == previous.demand.size == terms.weeks and every week in 0..terms.weeks {
    if release.demand[week] < previous.demand[week] { reaches(fresh, week) }
  }
}

// Once a schedule has stood into a later week, no earlier date gets around what's permitted in the
// week when it's really entered.
pub spec fn gains_nothing_by_backdating(
  terms: Terms,
  release: Release,
  earlier: [Release],
  dates: Dates,
) -> Bool {
  entry_week = terms.week_of(dates.entered)
  if dates.effective.day_number() > dates.entered.day_number() { return true }
  not has_stood(terms, earlier, entry_week)
    or is_permitted(terms, earlier, entry_week, release.packs)
}

// Nothing is called off from a closed supplier, unless an earlier release binds that week.
pub spec fn spares_closed_supplier(terms: Terms, release: Release, earlier: [Release]) -> Bool {
  current_week = terms.week_of(release.dates.effective)
  first_forecast = current_week + terms.frozen_weeks + terms.flexible_weeks
  every week, packs in release.packs {
    if release.shutdown_weeks.has(week) and packs > 0 {
      week < first_forecast and not earlier.is_empty()
    }
  }
}

// The supplier may buy material for every week that's past or frozen on the release's date.
pub spec fn authorizes_firm_weeks(terms: Terms, release: Release) -> Bool {
  days_since_start = release.dates.effective.day_number() - terms.start.day_number()
  every week in 0..terms.weeks {
    if 7 * week + 6 < days_since_start + 7 * terms.frozen_weeks { week < release.authorized_weeks }
  }
}

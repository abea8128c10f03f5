// What the agreement permits, in the words of its rules. Only claims use this. It calls none of the
// planner's code and doesn't trust a release's stored baseline, so that a slip can't hide in both.

import time
import ./book { Release }
import ./inputs { Demand }
import ./ledger { Ledger }
import ./supply { is_never_further_below, is_never_shorter, never_brings_more }
import ./terms { Packs, Quantity, Terms, Week }

// The index of the release that stood when the week began, or else of the first.
pub spec fn opening(releases: [Release], current_week: Int) -> Int {
  releases.find_last_where(release => release.week < current_week) else 0
}

// Whether a schedule that's issued in the current week, after these releases, may give a week these
// packs.
pub spec fn permits(
  terms: Terms,
  releases: [Release],
  current_week: Int,
  week: Int,
  packs: Int,
) -> Bool {
  last = releases.last() else return week >= current_week or packs == 0
  if week >= current_week + terms.frozen_weeks + terms.flexible_weeks { return true }

  is_agreed = any release in releases {
    release.week == current_week and release.agreement?.week == week
  }

  if week < current_week + terms.frozen_weeks or is_agreed { return last.packs.get(week) == packs }

  releases[opening(releases, current_week)].packs.get(week) is some(was)
    and (packs - was).abs() * 100 <= was * terms.percent
}

pub spec fn is_permitted(
  terms: Terms,
  releases: [Release],
  current_week: Int,
  schedule: [Packs],
) -> Bool {
  schedule.size == terms.weeks and every week in 0..schedule.size {
    permits(terms, releases, current_week, week, schedule[week])
  }
}

// The agreement permits the schedule, and wouldn't permit any less in a shutdown week.
pub spec fn is_candidate(
  terms: Terms,
  releases: [Release],
  current_week: Int,
  shutdown_weeks: [Week],
  schedule: [Packs],
) -> Bool {
  is_permitted(terms, releases, current_week, schedule) and every week in 0..terms.weeks {
    if shutdown_weeks.has(week) {
      every fewer in 0..schedule[week] { not permits(terms, releases, current_week, week, fewer) }
    }
  }
}

// The release's schedule is a candidate. No other is less short, or less far below target, in any
// week. None has the supplier bring less by any week without being further below target somewhere.
pub spec fn is_best(terms: Terms, releases: [Release], next: Release) -> Bool {
  is_candidate(terms, releases, next.week, next.shutdown_weeks, next.packs)
    and every other: List<Packs> {
      if is_candidate(terms, releases, next.week, next.shutdown_weeks, other) {
        is_never_shorter(terms, next.packs, other, next.outlook())
          and is_never_further_below(terms, next.packs, other, next.outlook())
          and (never_brings_more(terms, next.packs, other, next.received)
            or not is_never_further_below(terms, other, next.packs, next.outlook()))
      }
    }
}

// The release has each week's listed demand. A past or current week that isn't listed keeps its
// last figure, and any other needs nothing.
pub spec fn has_demand(next: Release, releases: [Release], listed: [Quantity?]) -> Bool {
  next.demand.size == listed.size and every week, parts in next.demand {
    if listed[week] is some(given) {
      parts == given
    } else if week <= next.week and releases.last() is some(last) {
      last.demand.get(week) == parts
    } else {
      parts == 0
    }
  }
}

// The demand has a row in this week of the agreement, or at any time after it.
pub spec fn reaches(fresh: Demand, week: Int) -> Bool {
  fresh.goes_beyond or any later, listed in fresh.by_week { later >= week and listed is not none }
}

// The last release has demand in a week after the current one, which the fresh demand doesn't
// reach.
pub spec fn stops_early(fresh: Demand, releases: [Release], current_week: Int) -> Bool {
  releases.last() is some(last) and any week, parts in last.demand {
    week > current_week and parts > 0 and not reaches(fresh, week)
  }
}

// The release has the given count, as of its own week. Without one, the last count stays in force.
pub spec fn has_count(next: Release, releases: [Release], given: Quantity?) -> Bool {
  if given is some(parts) {
    next.count is some(count) and count.parts == parts and count.week == next.week
  } else if releases.last()?.count is some(kept) {
    next.count is some(count) and count.parts == kept.parts and count.week == kept.week
  } else {
    next.count is none
  }
}

// The release's shutdown weeks are just those that a given day falls in. Without a list, the last
// ones stay in force.
pub spec fn has_shutdown(
  terms: Terms,
  next: Release,
  releases: [Release],
  given: List<time.Date>?,
) -> Bool {
  if given is some(days) {
    every week in 0..terms.weeks {
      next.shutdown_weeks.has(week) == any day in days { terms.week_of(day) == week }
    }
  } else if releases.last() is some(last) {
    next.shutdown_weeks == last.shutdown_weeks
  } else {
    next.shutdown_weeks.is_empty()
  }
}

// Whether the day is in one of the agreement's weeks.
pub spec fn is_during(terms: Terms, day: time.Date) -> Bool {
  0 <= day.day_number() - terms.start.day_number() < 7 * terms.weeks
}

// The parts of every delivery that's dated before this week's first day.
pub spec fn received_before(terms: Terms, ledger: Ledger, week: Int) -> Int {
  first_day = terms.start.day_number() + 7 * week
  ledger.deliveries.values()
    .sum(each => if each.date.day_number() < first_day { each.quantity } else { 0 })
}

// The supplier may buy material for every week that's past or frozen on the release's date.
pub spec fn authorizes_firm_weeks(terms: Terms, release: Release) -> Bool {
  days_since_start = release.dates.effective.day_number() - terms.start.day_number()
  every week in 0..terms.weeks {
    if 7 * week + 6 < days_since_start + 7 * terms.frozen_weeks { week < release.authorized_weeks }
  }
}

// Chooses each week's packs, given how far each week may move and how much is needed by then.

import ./terms { Packs, Percent, Received, max_packs, max_weeks }

// A running total of packs. After a count, it may be more than any one week can hold.
pub type Need = Int where it >= 0

pub data Allowance { least: Packs, most: Packs } where least <= most

pub fn Allowance.exactly(packs: Packs) -> Allowance { Allowance { least: packs, most: packs } }

pub fn Allowance.unlimited() -> Allowance { Allowance { least: 0, most: max_packs } }

// Rounds toward the baseline, so that a whole pack never oversteps the percentage.
pub fn Allowance.around(baseline: Packs, percent: Percent) -> Allowance {
  claim every packs: Packs {
    (result.least <= packs <= result.most) == ((packs - baseline).abs() * 100 <= baseline * percent)
  }

  slack = baseline * percent / 100
  Allowance { least: baseline - slack, most: min(baseline + slack, max_packs) }
}

pub spec fn is_allowed(schedule: [Packs], allowances: [Allowance]) -> Bool {
  schedule.size == allowances.size and every week in 0..schedule.size {
    allowances[week].least <= schedule[week] <= allowances[week].most
  }
}

// `needs` has the running total that each week should reach. Packs are called off as late as
// possible, but in an earlier week where a later one can't rise far enough.
pub fn plan(allowances: [Allowance], needs: [Need]) -> List<Packs> {
  require allowances.size == needs.size <= max_weeks
  claim is_allowed(result, allowances)

  // A need is only missed if every week up to it is at its most.
  claim every week in 0..needs.size {
    result[..week + 1].sum() >= min(needs[week], allowances[..week + 1].sum(each => each.most))
  }

  // A week is only above its least for the sake of some need.
  claim every week in 0..needs.size {
    result[week] == allowances[week].least
      or result[..week + 1].sum() <= pull_forward(allowances, needs)[week]
  }

  targets = pull_forward(allowances, needs)
  var schedule = List<Packs>(), total = 0
  for week, allowance in allowances {
    invariant schedule.size == week and total == schedule.sum()
    invariant every done in 0..week {
      schedule[..done + 1].sum()
        >= min(targets[done], allowances[..done + 1].sum(each => each.most))
    }

    invariant every done in 0..week {
      schedule[done] == allowances[done].least or schedule[..done + 1].sum() <= targets[done]
    }

    packs = (targets[week] - total).clamp(allowance.least, allowance.most)
    schedule.push(packs)
    total += packs
  }

  schedule
}

// Raises each week's need by whatever the weeks after it can't supply in time.
fn pull_forward(allowances: [Allowance], needs: [Need]) -> List<Need> {
  require allowances.size == needs.size
  claim result.size == needs.size
  claim every week in 0..needs.size { result[week] >= needs[week] }
  claim every week in 1..needs.size { result[week - 1] >= result[week] - allowances[week].most }
  claim every week in 0..needs.size {
    result[week] == needs[week]
      or (week + 1 < needs.size and result[week] == result[week + 1] - allowances[week + 1].most)
  }

  var targets = copy needs
  for week in reverse 1..needs.size {
    targets[week - 1] = max(targets[week - 1], targets[week] - allowances[week].most)
  }

  targets
}

// Counting the packs that have arrived, each need is met as far as any allowed schedule could.
pub spec fn meets_needs(
  schedule: [Packs],
  allowances: [Allowance],
  needs: [Need],
  arrived: Int,
) -> Bool {
  schedule.size == allowances.size == needs.size and every week in 0..needs.size {
    max(schedule[..week + 1].sum(), arrived)
      >= min(needs[week], allowances[..week + 1].sum(each => each.most))
  }
}

// Plans for a supplier who has already brought some whole packs, perhaps ahead of time. Those are
// called off in the weeks that use them, unless later weeks can't fall to make up for it, since the
// supplier would then bring more than is needed.
pub fn plan_after(allowances: [Allowance], needs: [Need], arrived: Received) -> List<Packs> {
  require allowances.size == needs.size <= max_weeks
  claim is_allowed(result, allowances)
  claim meets_needs(result, allowances, needs, arrived)

  // No schedule that meets as many needs has the supplier bring less by any week.
  claim every other: List<Packs> {
    if is_allowed(other, allowances) and meets_needs(other, allowances, needs, arrived) {
      every week in 0..needs.size {
        result[..week + 1].sum() <= max(other[..week + 1].sum(), arrived)
      }
    }
  }

  unmet: List<Need> = List.filled_by(needs.size, week => {
    reachable = min(needs[week], allowances[..week + 1].sum(each => each.most))
    if reachable > arrived { reachable } else { 0 }
  })

  leanest = plan(allowances, unmet)
  limits = highest_totals(allowances, leanest, arrived)
  wanted: List<Need> = List.filled_by(needs.size, week => min(needs[week], limits[week]))
  proof plan_stays_under(allowances, wanted, limits)
  prove every other: List<Packs> {
    if is_allowed(other, allowances) and meets_needs(other, allowances, needs, arrived) {
      every week in 0..needs.size { leanest[..week + 1].sum() <= other[..week + 1].sum() }
    }
  } by {
    plan_stays_under(
      allowances,
      unmet,
      range_list(0, needs.size).map(week => other[..week + 1].sum()),
    )
  }

  plan(allowances, wanted)
}

// Returns how high each week's running total can go, before the supplier has to bring more by some
// week than under `leanest`.
fn highest_totals(allowances: [Allowance], leanest: [Packs], arrived: Received) -> List<Int> {
  require allowances.size == leanest.size <= max_weeks
  proved require is_allowed(leanest, allowances)
  claim result.size == leanest.size
  claim every week, total in result {
    leanest[..week + 1].sum() <= total <= max(leanest[..week + 1].sum(), arrived)
  }

  claim every week in 1..result.size {
    allowances[week].least <= result[week] - result[week - 1] <= allowances[week].most
  }

  var totals = List.filled_by(leanest.size, week => max(leanest[..week + 1].sum(), arrived))
  for week in reverse 1..leanest.size {
    totals[week - 1] = min(totals[week - 1], totals[week] - allowances[week].least)
  }

  totals
}

// A plan stays under any running totals that meet the needs and move as the allowances let them.
proof fn plan_stays_under(allowances: [Allowance], needs: [Need], totals: [Int]) {
  require allowances.size == needs.size <= max_weeks, totals.size == needs.size
  require totals.size == 0 or totals[0] >= allowances[0].least
  require every week in 0..totals.size { totals[week] >= needs[week] }
  require every week in 1..totals.size {
    allowances[week].least <= totals[week] - totals[week - 1] <= allowances[week].most
  }

  claim every week in 0..totals.size { plan(allowances, needs)[..week + 1].sum() <= totals[week] }

  prove every week in 0..totals.size { pull_forward(allowances, needs)[week] <= totals[week] }
}

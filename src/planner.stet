// Chooses each week's packs, given how far each week may move and how much is needed by then.

import ./terms { Packs, Percent, max_packs, max_weeks }

pub data Allowance { least: Packs, most: Packs } where least <= most

pub fn Allowance.exactly(packs: Packs) -> Allowance { Allowance { least: packs, most: packs } }

pub fn Allowance.unlimited() -> Allowance { Allowance { least: 0, most: max_packs } }

// Rounds toward the baseline, so that a whole pack never oversteps the percentage.
pub fn Allowance.around(baseline: Packs, percent: Percent) -> Allowance {
  claim every packs: Packs {
    (result.least <= packs <= result.most) == ((packs - baseline).abs() * 100 <= baseline * percent)
  }

  slack = baseline * percent / 100
  Allowance { least: baseline - slack, most: min(baseline + slack, max_packs) }
}

pub spec fn is_allowed(schedule: [Packs], allowances: [Allowance]) -> Bool {
  schedule.size == allowances.size and every week in 0..schedule.size {
    allowances[week].least <= schedule[week] <= allowances[week].most
  }
}

// `needs` has the running total that each week should reach. Packs are called off as late as
// possible, but in an earlier week where a later one can't rise far enough.
pub fn plan(allowances: [Allowance], needs: [Packs]) -> List<Packs> {
  require allowances.size == needs.size <= max_weeks
  claim is_allowed(result, allowances)

  // A need is only missed if every week up to it is at its most.
  claim every week in 0..needs.size {
    result[..week + 1].sum() >= min(needs[week], allowances[..week + 1].sum(each => each.most))
  }

  targets = pull_forward(allowances, needs)
  var schedule = List<Packs>(), total = 0
  for week, allowance in allowances {
    invariant schedule.size == week and total == schedule.sum()
    invariant every done in 0..week {
      schedule[..done + 1].sum()
        >= min(targets[done], allowances[..done + 1].sum(each => each.most))
    }

    packs = (targets[week] - total).clamp(allowance.least, allowance.most)
    schedule.push(packs)
    total += packs
  }

  schedule
}

// Raises each week's need by whatever the weeks after it can't supply in time.
fn pull_forward(allowances: [Allowance], needs: [Packs]) -> List<Packs> {
  require allowances.size == needs.size
  claim result.size == needs.size
  claim every week in 0..needs.size { result[week] >= needs[week] }
  claim every week in 1..needs.size { result[week - 1] >= result[week] - allowances[week].most }

  var targets = copy needs
  for week in reverse 1..needs.size {
    targets[week - 1] = max(targets[week - 1], targets[week] - allowances[week].most)
  }

  targets
}

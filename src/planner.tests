fn between(least: Packs, most: Packs) -> Allowance { Allowance { least, most } }

test "a percentage is rounded toward the baseline" {
  expect Allowance.around(10, 20) == between(8, 12)
  expect Allowance.around(9, 20) == between(8, 10)
  expect Allowance.around(4, 20) == between(4, 4)
  expect Allowance.around(0, 100) == between(0, 0)
  expect Allowance.around(7, 100) == between(0, 14)
}

test "a peak that one week can't meet is spread over the weeks before it" {
  expect plan([between(8, 12), between(8, 12), between(8, 12)], [8, 16, 33]) == [9, 12, 12]
}

test "a shortage is made up as soon as a week has room" {
  allowances = [between(5, 5), between(8, 12), Allowance.unlimited()]
  expect plan(allowances, [20, 30, 40]) == [5, 12, 23]
}

test "an excess is worked off as soon as a week has room" {
  allowances = [between(9, 9), between(8, 12), Allowance.unlimited(), Allowance.unlimited()]
  expect plan(allowances, [5, 10, 15, 20]) == [9, 8, 0, 3]
}

type Few = Int where 0 <= it <= 3
type SmallNeed = Int where 0 <= it <= 12
data SmallWeek { least: Few, room: Few, need: SmallNeed }

fn every_schedule(allowances: [Allowance]) -> List<List<Int>> {
  var schedules: List<List<Int>> = [[]]
  for allowance in allowances {
    var longer = List<List<Int>>()
    for schedule in schedules {
      for packs in allowance.least..=allowance.most { longer.push(schedule + [packs]) }
    }

    schedules = longer
  }

  schedules
}

// Tries every allowed schedule. Counting the packs that have arrived, none may be less short than
// the chosen one, or meet as many needs with the supplier bringing less by some week.
fn expect_best(chosen: [Packs], allowances: [Allowance], needs: [Need], arrived: Int) {
  for other in every_schedule(allowances) {
    var is_as_good = true, brings_less = false
    for week, need in needs {
      ours = max(chosen[..week + 1].sum(), arrived)
      theirs = max(other[..week + 1].sum(), arrived)
      expect min(ours, need) >= min(theirs, need)
      if min(theirs, need) < min(ours, need) { is_as_good = false }
      if theirs < ours { brings_less = true }
    }

    expect not (is_as_good and brings_less)
  }
}

fn allowances_and_needs(weeks: [SmallWeek]) -> (List<Allowance>, List<Need>) {
  needs: List<Need> = weeks.map(week => week.need)
  (weeks.map(week => between(week.least, week.least + week.room)), needs)
}

test "no other schedule is less short, or as good with fewer packs by any week" (
  weeks: [SmallWeek; 4],
) {
  (allowances, needs) = allowances_and_needs(weeks)
  expect_best(plan(allowances, needs), allowances, needs, arrived: 0)
}

test "no schedule that meets as many needs has the supplier bring less, given what has arrived" (
  weeks: [SmallWeek; 4],
  arrived: SmallNeed,
) {
  (allowances, needs) = allowances_and_needs(weeks)
  expect_best(plan_after(allowances, needs, arrived), allowances, needs, arrived)
}

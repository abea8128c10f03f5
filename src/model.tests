// Runs random weeks of work through a Book, and through a slow model that's written from the rules
// and calls none of the program's code.

import ./book { Book }
import ./helpers { in_week, last_packs, sample_terms }
import ./ledger { Receipt }
import ./liability
import ./supply
import ./terms { Quantity, Terms }

const weeks = 8
const ample = 200  // More packs than any generated demand needs.

type Few = Int where 0 <= it <= 3
type Parts = Int where 0 <= it <= 20
type Slot = Int where 0 <= it < weeks
type Share = Int where 0 <= it <= 100

data Setup { pack: Few, frozen: Few, flexible: Few, extra: Few, percent: Share, stock: Parts }
type Step = wait(days: Slot) | issue(demand: [Parts?; 8], delivered: Parts) | agree(Slot, Parts)

type Model {
  terms: Terms,
  now: Int = -1,
  standing: List<Int>? = none,
  opening: List<Int>? = none,
  agreed: Set<Int> = Set(),
  demand: List<Int> = List.filled(weeks, 0),
  received: Int = 0,
  horizon: Int = 0,
  peak: Int = 0,
}

fn Model.move_to(edit self, now: Int) {
  if now == @now { return }
  @now = now
  @opening = @standing
  @agreed = Set()
}

fn Model.permits(self, week: Int, packs: Int) -> Bool {
  standing = @standing else return week >= @now or packs == 0
  opening = @opening else panic("there has been a release")
  if week - @now < @terms.frozen_weeks or @agreed.has(week) { return packs == standing[week] }
  if week - @now >= @terms.frozen_weeks + @terms.flexible_weeks { return true }
  opening[week] * (100 - @terms.percent) <= packs * 100 <= opening[week] * (100 + @terms.percent)
}

// For each week, how many more packs would have to be called off by then.
fn Model.missing(self, schedule: [Int]) -> List<Int> {
  List.filled_by(weeks, week => {
    need = @demand[..week + 1].sum() - @terms.opening_stock
    var more = 0
    loop {
      parts = (schedule[..week + 1].sum() + more) * @terms.pack_size
      if parts >= need or need <= @received < parts + @terms.pack_size { return more }
      more += 1
    }
  })
}

// Starts from the most that's permitted, and takes packs away, earliest first, while no week
// suffers.
fn Model.plan(self) -> List<Int> {
  var schedule = List.filled(weeks, 0)
  for week in 0..weeks {
    for packs in 0..=max(ample, 2 * (@opening?.get(week) else 0)) {
      if @permits(week, packs) { schedule[week] = packs }
    }
  }

  unavoidable = @missing(schedule)
  for week in 0..weeks {
    while schedule[week] > 0 and @permits(week, schedule[week] - 1) {
      schedule[week] -= 1
      if @missing(schedule) != unavoidable {
        schedule[week] += 1
        break
      }
    }
  }

  schedule
}

fn Model.release(edit self, schedule: [Int]) {
  @standing = copy schedule
  if @opening is none { @opening = copy schedule }
  @peak = max(@peak, @parts_before(@horizon))
}

fn Model.parts_before(self, week: Int) -> Int {
  var parts = 0
  for each, packs in @standing else [] {
    if each < week { parts += packs * @terms.pack_size }
  }

  parts
}

test "a book agrees with the model after every step" (setup: Setup, steps: List<Step>) {
  set_time_limit(120s)
  agreed = Terms {
    ..sample_terms(),
    pack_size: setup.pack + 1,
    frozen_weeks: setup.frozen,
    flexible_weeks: setup.flexible,
    material_weeks: setup.frozen + setup.extra,
    percent: setup.percent,
    opening_stock: setup.stock,
  }

  var real = Book.new(agreed), model = Model { terms: agreed }, day = -3
  for number, step in steps {
    dates = in_week(0, day)
    match step {
      :wait(days) => {
        day += days
        model.move_to(day.floor_div(7))
        continue
      }
      :issue(demand, delivered) => {
        var fresh = List<Quantity?>()
        for week, listed in demand {
          fresh.push(if listed is some(parts) { some(parts) } else { none })
          if listed is not none or week >= model.now { model.demand[week] = listed else 0 }
        }

        real.issue(dates, fresh, [
          Receipt { note: "{number}", date: dates.effective, quantity: delivered },
        ])
        model.received += delivered
        model.horizon = model.now + agreed.material_weeks
        model.release(model.plan())
      }
      :agree(week, packs) => {
        var schedule = copy model.standing else continue
        if week - model.now >= setup.frozen + setup.flexible { continue }
        real.agree(dates, in_week(week).effective, packs * agreed.pack_size, "mail")
        schedule[week] = packs
        model.agreed.add(week)
        model.release(schedule)
      }
    }

    expect last_packs(real).map(packs => Int(packs)) == model.standing
    last = real.releases[real.releases.size - 1]
    owed = match supply.balance(agreed, last.packs, agreed.weeks_before(last.week), last.received) {
      :backlog(parts) => parts
      :level => 0
      :surplus(parts) => -parts
    }

    expect owed == model.parts_before(model.now) - model.received
    expect liability.as_of(real, real.releases.size - 1).peak == model.peak
  }
}

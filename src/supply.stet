// Sets a schedule against receipts and demand: what's still owed, and where the factory runs short.

import ./planner { Allowance, Need, is_allowed }
import ./terms { NetReceived, PackSize, Packs, Quantity, Received, Terms, WeekCount, max_weeks }

pub type Balance = backlog(Int) | level | surplus(Int)

// The parts that were on hand when a week began. They include the receipts dated before that week.
// Each release has its own total of those, since a late note mustn't change an earlier release.
pub data Count { week: WeekCount, parts: Quantity, received_before: NetReceived }

// All that decides the factory's stock and its targets, apart from the terms and the schedule.
pub data Outlook {
  demand: List<Quantity>,
  received: Received,
  count: Count? = none,
  safety_stock: Quantity = 0,
}

// Returns the parts that are called off in the first `weeks` weeks.
pub fn called_off(terms: Terms, packs: [Packs], weeks: WeekCount) -> Int {
  require weeks <= packs.size

  packs[..weeks].sum() * terms.pack_size
}

pub fn balance(terms: Terms, packs: [Packs], weeks_due: WeekCount, received: Received) -> Balance {
  require weeks_due <= packs.size
  spec owed = packs[..weeks_due].sum() * terms.pack_size - received
  claim match result {
    :backlog(parts) => parts > 0 and parts == owed
    :level => owed == 0
    :surplus(parts) => parts > 0 and parts == -owed
  }

  due = called_off(terms, packs, weeks_due)
  if due > received {
    :backlog(due - received)
  } else if due < received {
    :surplus(received - due)
  } else {
    :level
  }
}

// Returns what's left of each week's quantity, once the receipts have filled the oldest weeks.
pub fn still_to_deliver(terms: Terms, packs: [Packs], received: Received) -> List<Int> {
  require packs.size <= max_weeks
  claim result.size == packs.size
  claim every week, parts in result { 0 <= parts <= packs[week] * terms.pack_size }

  // Up to any week, the supplier is asked for just what was called off and hasn't arrived.
  claim every weeks in 0..=packs.size {
    result[..weeks].sum() == max(packs[..weeks].sum() * terms.pack_size - received, 0)
  }

  var to_deliver = List<Int>(), unused: Int = received
  for week, week_packs in packs {
    invariant to_deliver.size == week
    invariant unused == max(received - packs[..week].sum() * terms.pack_size, 0)
    invariant every weeks in 0..=week {
      to_deliver[..weeks].sum() == max(packs[..weeks].sum() * terms.pack_size - received, 0)
    }

    filled = min(week_packs * terms.pack_size, unused)
    to_deliver.push(week_packs * terms.pack_size - filled)
    unused -= filled
  }

  to_deliver
}

// The stock at the end of a week, if the supplier has caught up by then. A shortage is negative.
pub spec fn stock_after(terms: Terms, packs: [Packs], outlook: Outlook, week: Int) -> Int {
  require 0 <= week < packs.size and week < outlook.demand.size

  to_deliver = max(packs[..week + 1].sum() * terms.pack_size - outlook.received, 0)
  if outlook.count is some(count) and count.week <= week {
    received_since = outlook.received - count.received_before
    count.parts + received_since + to_deliver - outlook.demand[count.week..week + 1].sum()
  } else {
    terms.opening_stock + outlook.received + to_deliver - outlook.demand[..week + 1].sum()
  }
}

pub fn projected_stock(terms: Terms, packs: [Packs], outlook: Outlook) -> List<Int> {
  require packs.size == outlook.demand.size <= max_weeks
  claim result.size == packs.size
  claim every week, stock in result { stock == stock_after(terms, packs, outlook, week) }

  List.filled_by(packs.size, week => {
    max(called_off(terms, packs, week + 1), outlook.received) - needed_parts(terms, outlook, week)
  })
}

// Returns how many parts have to arrive from the start, for this week to close with a stock of
// zero.
fn needed_parts(terms: Terms, outlook: Outlook, week: Size) -> Int {
  require week < outlook.demand.size <= max_weeks

  if outlook.count is some(count) and count.week <= week {
    count.received_before + outlook.demand[count.week..week + 1].sum() - count.parts
  } else {
    outlook.demand[..week + 1].sum() - terms.opening_stock
  }
}

// Nothing from before a count is counted again. The two outlooks have the same count, and the same
// receipts and demand since. Whatever else they say, a stock differs only by what's still owed.
pub proof fn count_settles_the_past(terms: Terms, packs: [Packs], one: Outlook, other: Outlook) {
  require packs.size == one.demand.size == other.demand.size, packs.size <= max_weeks
  require one.count is some(count)
    and other.count is some(same)
    and count.week == same.week < packs.size
    and count.parts == same.parts
    and one.received - count.received_before == other.received - same.received_before
    and one.demand[count.week..] == other.demand[count.week..]
  claim if one.count is some(count) {
    every week in count.week..packs.size {
      projected_stock(terms, packs, one)[week]
          - still_to_deliver(terms, packs, one.received)[..week + 1].sum()
        == projected_stock(terms, packs, other)[week]
          - still_to_deliver(terms, packs, other.received)[..week + 1].sum()
    }
  }
}

// A week's target is the safety stock, or the demand of all the later weeks if that's less.
pub spec fn target_after(outlook: Outlook, week: Int) -> Int {
  require 0 <= week < outlook.demand.size

  later_demand = outlook.demand.sum() - outlook.demand[..week + 1].sum()
  if later_demand < outlook.safety_stock { later_demand } else { outlook.safety_stock }
}

// Returns the stock that a week should close with. No buffer is bought that nothing will use.
pub fn target(outlook: Outlook, week: Size) -> Quantity {
  require week < outlook.demand.size <= max_weeks
  claim result == target_after(outlook, week)

  min(outlook.safety_stock, outlook.demand[week + 1..].sum())
}

// Wherever `packs` leaves the factory short, `other` leaves it at least as short.
pub spec fn is_never_shorter(
  terms: Terms,
  packs: [Packs],
  other: [Packs],
  outlook: Outlook,
) -> Bool {
  packs.size == other.size == outlook.demand.size and every week in 0..packs.size {
    stock_after(terms, packs, outlook, week) >= min(stock_after(terms, other, outlook, week), 0)
  }
}

// Wherever `packs` leaves the stock below target, `other` leaves it at least as far below.
pub spec fn is_never_further_below(
  terms: Terms,
  packs: [Packs],
  other: [Packs],
  outlook: Outlook,
) -> Bool {
  packs.size == other.size == outlook.demand.size and every week in 0..packs.size {
    stock_after(terms, packs, outlook, week)
      >= min(stock_after(terms, other, outlook, week), target_after(outlook, week))
  }
}

// By no week does `packs` have the supplier bring more than `other` does.
pub spec fn never_brings_more(terms: Terms, packs: [Packs], other: [Packs], received: Int) -> Bool {
  packs.size == other.size and every week in 0..packs.size {
    packs[..week + 1].sum() * terms.pack_size
      <= max(other[..week + 1].sum() * terms.pack_size, received)
  }
}

pub fn best_schedule(terms: Terms, allowances: [Allowance], outlook: Outlook) -> List<Packs> {
  require allowances.size == outlook.demand.size <= max_weeks
  claim is_allowed(result, allowances)

  // Every shortage is unavoidable.
  claim every other: List<Packs> {
    if is_allowed(other, allowances) { is_never_shorter(terms, result, other, outlook) }
  }

  // So is every fall below target.
  claim every other: List<Packs> {
    if is_allowed(other, allowances) { is_never_further_below(terms, result, other, outlook) }
  }

  // Nothing is called off too much or too early: a schedule that brings less is further below.
  claim every other: List<Packs> {
    if is_allowed(other, allowances) and is_never_further_below(terms, other, result, outlook) {
      never_brings_more(terms, result, other, outlook.received)
    }
  }

  needs = List.filled_by(allowances.size, week => {
    parts = needed_parts(terms, outlook, week) + target(outlook, week)
    needed_packs(parts, terms.pack_size, outlook.received)
  })

  planner.plan_after(allowances, needs, arrived: outlook.received / terms.pack_size)
}

// Returns how many packs have to be called off from the start, to have this many parts.
fn needed_packs(parts: Int, pack_size: PackSize, received: Received) -> Need {
  claim max(result * pack_size, received) >= parts
  claim result <= received / pack_size or (parts > received and (result - 1) * pack_size < parts)

  packs = max(parts, 0).ceil_div(pack_size)

  // Where what has arrived is enough, rounding up mustn't ask for more than that.
  if parts <= received { min(packs, received / pack_size) } else { packs }
}

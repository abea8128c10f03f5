// Runs random weeks of work, with the mistakes that a planner might make, through a Book and
// through the model.

import ./book { Adjustments, Book }
import ./export
import ./helpers { in_week, sample_date, sample_terms }
import ./inputs { Demand }
import ./ledger { Receipt }
import ./model { Model, Request, plain_lines, weeks }
import ./report
import ./terms { Money, Quantity, Terms }

type Few = Int where 0 <= it <= 3
type Parts = Int where 0 <= it <= 20
type Slot = Int where 0 <= it < weeks
type Share = Int where 0 <= it <= 100
type Cost = Money where 0 <= it <= 100
type FirstDay = Int where -10 <= it <= 10
type Delivered = Int where -10 <= it <= 60
type ClosedDay = Int where -1 <= it <= 7 * weeks

pub data Setup {
  pack: Few,
  frozen: Few,
  flexible: Few,
  extra: Few,
  percent: Share,
  stock: Parts,
  price: Cost,
  material_cost: Cost,
  first_day: FirstDay,
  goes_beyond: Bool,  // Every demand file has a row after the agreement, so none stops early.
}

pub type Step =
  | wait(days: Slot)
  | skip(whole_weeks: Few)
  | issue(demand: [Parts?; 8], delivered: Delivered, count: Parts?, safety_stock: Parts?)
  | issue_with_late_note(demand: [Parts?; 8], delivered: Delivered, days_late: Parts)
  | issue_with_all_receipts(demand: [Parts?; 8], delivered: Delivered)
  | issue_with_shutdown(demand: [Parts?; 8], days: [ClosedDay?; 3])
  | odd_issue(demand: [Parts?; 8], oddity: Oddity, by: Slot)
  | agree(week: Slot, packs: Parts)
  | odd_agreement(days_back: Few, about_week: FirstDay, parts: Parts)
  | repeat

// Whether one of these is refused is for the model to say.
type Oddity = backdated | note_twice | other_quantity | other_date | old_receipt | future_receipt

pub fn Setup.terms(self) -> Terms {
  Terms {
    ..sample_terms(),
    pack_size: @pack + 1,
    frozen_weeks: @frozen,
    flexible_weeks: @flexible,
    material_weeks: @frozen + @extra,
    percent: @percent,
    opening_stock: @stock,
    price: @price,
    material_cost: @material_cost,
  }
}

// Turns the steps into requests. `check` gets each, whether the model accepted it, and the model as
// it is afterward.
pub fn play(setup: Setup, steps: [Step], check: fn(Request, Bool, Model)) -> Model {
  var model = Model { terms: setup.terms() }, day: Int = setup.first_day, previous: Request? = none
  for number, step in steps {
    fresh = Receipt { note: "DN-{number}", date: sample_date(day: day), quantity: 1 }
    request: Request = match step {
      :wait(days) => {
        day += days
        continue
      }
      :skip(whole_weeks) => {
        day += 7 * whole_weeks
        continue
      }
      :issue(demand, quantity, count, safety_stock) => {
        given = Adjustments { count: as_quantity(count), safety_stock: as_quantity(safety_stock) }
        :issue(day, setup.listed(demand), [Receipt { ..fresh, quantity }], given)
      }
      :issue_with_late_note(demand, quantity, days_late) => {
        late = Receipt { ..fresh, quantity, date: sample_date(day: day - days_late) }
        :issue(day, setup.listed(demand), [late], Adjustments {})
      }
      :issue_with_all_receipts(demand, quantity) => :issue(
        day,
        setup.listed(demand),
        [Receipt { ..fresh, quantity }] + model.receipts,
        Adjustments {},
      )
      :issue_with_shutdown(demand, days) => {
        shutdown_days = days.filter_map(given => given.map(closed => sample_date(day: closed)))
        :issue(day, setup.listed(demand), [fresh], Adjustments { shutdown_days })
      }
      :odd_issue(demand, oddity, by) => {
        known = model.receipts.get(by) else model.receipts.last() else fresh
        receipts: List<Receipt> = match oddity {
          :backdated => []
          :note_twice => [known, fresh, known]
          :other_quantity => [fresh, Receipt { ..known, quantity: by }]
          :other_date => [Receipt { ..known, date: sample_date(day: day) }]
          :old_receipt => [Receipt { ..fresh, date: sample_date(day: -by) }]
          :future_receipt => [Receipt { ..fresh, date: sample_date(day: day + by) }]
        }

        :issue(
          if oddity is :backdated { day - by } else { day },
          setup.listed(demand),
          receipts,
          Adjustments {},
        )
      }
      :agree(week, packs) => :agree(day, 7 * week + number % 7, packs * (setup.pack + 1))
      :odd_agreement(days_back, week, parts) => :agree(day - days_back, 7 * week, parts)
      :repeat => copy previous else continue
    }

    is_accepted = model.apply(request)
    check(request, is_accepted, model)
    previous = request
  }

  model
}

fn Setup.listed(self, demand: [Parts?]) -> Demand {
  Demand { by_week: demand.map(as_quantity), goes_beyond: @goes_beyond }
}

fn as_quantity(given: Parts?) -> Quantity? { given.map(parts => Quantity(parts)) }

// Returns false if the request is refused.
fn carry_out(edit real: Book, request: Request) -> Bool {
  {
    match request {
      :issue(day, demand, receipts, given) => real.issue(in_week(0, day), demand, receipts, given)
      :agree(day, about_day, parts) =>
        real.agree(in_week(0, day), sample_date(day: about_day), parts, "mail")
    }
  } catch _ {
    return false
  }

  true
}

fn compare_with_model(setup: Setup, steps: [Step]) {
  var real = Book.new(setup.terms())
  _ = play(setup, steps, (request, is_accepted, expected) => {
    before = copy real
    expect carry_out(edit real, request) == is_accepted
    expect real.releases.size == expected.issued.size
    if is_accepted {
      at = real.releases.size - 1
      expect plain_lines(report.describe_release(real, at)) == expected.report(at)
      expect export.release_csv(real, at) == expected.suppliers_copy(at)
    } else {
      expect real == before
    }
  })
}

test "a book agrees with the model after every step" (setup: Setup, steps: List<Step>) {
  set_time_limit(120s)
  compare_with_model(setup, steps)
}

// Random work seldom has a surplus that reaches into weeks which can still move.
test "it also agrees after a large early delivery" (
  setup: Setup,
  demand: [Parts?; 8],
  early: Delivered,
) {
  set_time_limit(120s)
  movable = Setup {
    ..setup,
    frozen: setup.frozen / 2,
    flexible: 3,
    percent: 50,
    first_day: 0,
    goes_beyond: true,
  }

  compare_with_model(movable, [
    :issue([some(8); 8], 0, none, none),
    :issue(demand, early, none, none),
  ])
}

// Nor does it often have a count, and then a late note while there are weeks left to plan.
test "it also agrees when a note comes late, with any count and safety stock" (
  setup: Setup,
  demand: [Parts?; 8],
  delivered: [Delivered; 3],
  count: Parts?,
  safety_stock: Parts?,
  days_late: Slot,
) {
  set_time_limit(120s)
  compare_with_model(Setup { ..setup, first_day: 3, goes_beyond: true }, [
    :issue([some(8); 8], delivered[0], none, none),
    :skip(1),
    :issue([some(8); 8], delivered[1], count, safety_stock),
    :issue_with_late_note(demand, delivered[2], days_late),
  ])
}

// Nor a shutdown that changes while its weeks have quantities, or that meets an agreement.
test "it also agrees as a shutdown is given, changed and agreed on" (
  setup: Setup,
  demand: [Parts?; 8],
  closed: [[Slot; 2]; 2],
  delivered: Delivered,
  count: Parts?,
  safety_stock: Parts?,
  agreed: Parts,
) {
  set_time_limit(120s)
  compare_with_model(Setup { ..setup, first_day: 0, goes_beyond: true }, [
    :issue_with_shutdown([some(12); 8], [7 * closed[0][0], 7 * closed[0][1] + 6, none]),
    :skip(1),
    :issue_with_shutdown([some(12); 8], [7 * closed[1][0], 7 * closed[1][1] + 6, none]),
    :agree(closed[1][0], agreed),
    :issue(demand, delivered, count, safety_stock),
    :skip(1),
    :issue(demand, 0, none, none),
  ])
}

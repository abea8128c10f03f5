// The terms of one parts agreement, and the calendar of weeks that they define.

import time

// These limits are far above any real agreement, and keep a year's totals within an Int.
pub const max_weeks = 53
pub const max_quantity = 1_000_000_000
pub const max_packs = max_weeks * max_quantity  // A year's demand can fall due in one week.
const max_received = max_quantity * max_quantity

pub type Quantity = Int where 0 <= it <= max_quantity
pub type Packs = Int where 0 <= it <= max_packs
pub type Received = Int where 0 <= it <= max_received
pub type NetReceived = Int where -max_received <= it <= max_received  // Returns count against it.
pub type PackSize = Int where 1 <= it <= 1_000_000
pub type Percent = Int where 0 <= it <= 100
pub type WeekCount = Int where 0 <= it <= max_weeks
pub type Length = Int where 1 <= it <= max_weeks
pub type Money = Decimal(4)
pub type Price = Money where 0 <= it <= 1_000_000_000
pub type Name = Text where not it.is_blank(), "can't be blank"

// A week's position in the agreement, from 0. A date before or after the agreement has one too.
pub type Week = Int where -600_000 <= it <= 600_000

// The latest start leaves room for a whole year of dates.
pub type Start = time.Date where it.year <= 9997, "has to be before the year 9998"

pub data Terms {
  part: Name,
  supplier: Name,
  start: Start,  // Every week begins on this date's weekday.
  weeks: Length,
  pack_size: PackSize,
  frozen_weeks: WeekCount,
  flexible_weeks: WeekCount,
  percent: Percent,
  material_weeks: WeekCount,
  price: Price,
  material_cost: Price,
  opening_stock: Quantity,
} where frozen_weeks <= material_weeks

pub type Zone = past | frozen | flexible | forecast

pub fn Terms.week_of(self, date: time.Date) -> Week {
  claim 0 <= date.day_number() - (@start.day_number() + 7 * result) < 7

  (date.day_number() - @start.day_number()).floor_div(7)
}

pub fn Terms.has_week(self, week: Int) -> Bool { 0 <= week < @weeks }

pub fn Terms.first_day(self, week: WeekCount) -> time.Date {
  @start.plus_days(7 * week) else panic("a start leaves room for a year")
}

pub fn Terms.last_day(self) -> time.Date {
  @start.plus_days(7 * @weeks - 1) else panic("a start leaves room for a year")
}

// Returns how many of the agreement's weeks come before this one.
pub fn Terms.weeks_before(self, week: Int) -> WeekCount { week.clamp(0, @weeks) }

// The frozen weeks begin with the current one.
pub fn Terms.zone(self, week: Week, current_week: Week) -> Zone {
  ahead = week - current_week
  if ahead < 0 {
    :past
  } else if ahead < @frozen_weeks {
    :frozen
  } else if ahead < @frozen_weeks + @flexible_weeks {
    :flexible
  } else {
    :forecast
  }
}

// The command line. The comments in these types are the text of --help.

import cli
import time
import ./book { Adjustments }
import ./terms {
  Length, Name, PackSize, Percent, Price, Quantity, Start, Terms, WeekCount, max_weeks,
}

// Turns factory demand into weekly supplier schedules, and remembers earlier commitments.
pub type Command =
  | new(book: cli.File, New)      // start the book for one part's agreement
  | issue(book: cli.File, Issue)  // release the next schedule, from fresh demand and receipts
  | agree(book: cli.File, Agree)  // record the supplier's consent to change one week
  | show(book: cli.File, Show)    // print a release again, or as CSV for the supplier
  | history(book: cli.File)       // list the terms, and every release and agreement

pub Command is cli.Cli

pub data New {
  part: Name,                  // the part's number
  supplier: Name,              // who delivers it
  start: Start,                // the first day of the first week
  weeks: Length = 52,          // how long the agreement runs
  pack: PackSize,              // parts in one pack
  frozen: WeekCount,           // weeks that can't change, beginning with the current one
  flexible: WeekCount,         // weeks after those that may change by --percent
  percent: Percent,            // how far a flexible week may move, up or down, in one week
  material_weeks: WeekCount?,  // weeks that the supplier may buy material for (frozen + flexible)
  price: Price,                // the price of one part
  material_cost: Price,        // the cost of one part's material
  stock: Quantity = 0,         // parts on hand before the first delivery
}
  where frozen + flexible <= max_weeks, "--frozen and --flexible add up to more than a year",
    (material_weeks else frozen) >= frozen, "--material-weeks is less than --frozen"

pub New is cli.Cli {
  start as "--start DATE", price as "--price AMOUNT", material_cost as "--material-cost AMOUNT"
}

pub fn New.terms(self) -> Terms {
  Terms {
    part: @part,
    supplier: @supplier,
    start: @start,
    weeks: @weeks,
    pack_size: @pack,
    frozen_weeks: @frozen,
    flexible_weeks: @flexible,
    percent: @percent,
    material_weeks: @material_weeks else (@frozen + @flexible),
    price: @price,
    material_cost: @material_cost,
    opening_stock: @stock,
  }
}

pub data Issue {
  demand: cli.File,     // a CSV file with the columns date and quantity
  receipts: cli.File?,  // a CSV file with the columns note, date and quantity
  count: Quantity?,     // parts on hand when the release's week began
  safety: Quantity?,    // parts to have left at the end of each week, until it's given again
  shutdown: Shutdown?,  // a day of each week that the supplier is closed, with commas, or none
  date: time.Date?,     // the release's date, if it isn't today
  dry_run: Bool,        // show the schedule, and save nothing
}

pub Issue is cli.Cli { shutdown as "--shutdown DATES", date as "--date DATE" }

pub fn Issue.adjustments(self) -> Adjustments {
  Adjustments { count: @count, safety_stock: @safety, shutdown_days: @shutdown?.days }
}

pub data Shutdown { days: List<time.Date> }

pub Shutdown is Shown {
  fn text(self) -> Text {
    if @days.is_empty() { "none" } else { @days.map(day => "{day}").join(",") }
  }
}

pub Shutdown is FromText {
  misfit = "must be dates separated by commas, or none"

  fn read(text: Str) -> Shutdown? {
    if text == "none" { return Shutdown { days: [] } }

    var days = List<time.Date>()
    for part in text.split(',') { days.push(try time.Date.parse(part)) }
    Shutdown { days }
  }
}

pub data Agree {
  week: time.Date,     // any day of the week to change
  quantity: Quantity,  // that week's new quantity, in parts
  reference: Name,     // who agreed, and where that's written down
  date: time.Date?,    // the release's date, if it isn't today
}

pub Agree is cli.Cli { week as "--week DATE", date as "--date DATE" }

pub data Show {
  release: Int?,  // which release, if it isn't the last
  csv: Bool,      // print just the supplier's schedule, as CSV
}

pub Show is cli.Cli

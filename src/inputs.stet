// Reads the factory's demand and receipts from CSV. A file may cover several parts if it has a
// column called part.

import csv
import time
import ./ledger { Receipt }
import ./terms { Quantity, Terms, max_quantity }

data DemandRow { date: time.Date, quantity: Quantity }
DemandRow is csv.Csv

pub data Demand {
  by_week: List<Quantity?>,  // None for a week that has no rows.
  outside: Int,              // Parts that are wanted before or after the agreement.
  other_parts: Int,          // How many rows were about other parts.
}

pub data Receipts { rows: List<Receipt> = [], other_parts: Int = 0 }

pub type Problem = missing_column(name: Text) | no_demand | week_too_large(first_day: time.Date)

pub Problem is Shown {
  fn text(self) -> LogLine {
    match self {
      :missing_column(name) => "the first row has no column called {name}"
      :no_demand => "there's no row for this part. If nothing is needed, give a row with 0"
      :week_too_large(day) => "the week of {day} adds up to more than {max_quantity} parts"
    }
  }
}

pub fn read_demand(terms: Terms, text: Str) -> Demand {
  (rows, other_parts) = rows_for_part<DemandRow>(terms.part, text)

  // An export that came out empty would otherwise cut the whole schedule.
  if rows.is_empty() { fail Problem.no_demand }

  var by_week = List<Quantity?>(), outside = 0
  by_week.grow_to(terms.weeks, none)
  for row in rows {
    week = terms.week_of(row.date)
    if terms.has_week(week) {
      total = Quantity.of((by_week[week] else 0) + row.quantity)
        else fail Problem.week_too_large(terms.first_day(week))
      by_week[week] = total
    } else {
      outside += row.quantity
    }
  }

  Demand { by_week, outside, other_parts }
}

pub fn read_receipts(terms: Terms, text: Str) -> Receipts {
  (rows, other_parts) = rows_for_part<Receipt>(terms.part, text)
  Receipts { rows, other_parts }
}

// Also returns how many rows were skipped, because they're about other parts.
fn rows_for_part<Row: csv.Csv + Owned>(part: Str, text: Str) -> (List<Row>, Int) {
  var reader = csv.named_reader(text, ',')
  reader.rename_columns(name => name.trim().lower_ascii())
  for name in csv.column_names<Row>() {
    if not reader.names.has(name) { fail Problem.missing_column(name) }
  }

  var rows = List<Row>(), skipped = 0
  while reader.next() {
    if reader.get("part") is some(named) and named.trim() != part.trim() {
      skipped += 1
    } else {
      rows.push(reader.decode<Row>(csv.RecordOptions { trim_cells: true }))
    }
  }

  (rows, skipped)
}

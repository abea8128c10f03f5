// Reads the factory's demand and receipts from CSV. A file may cover several parts if it has a
// column called part.

import csv
import system
import time
import ./ledger { Receipt }
import ./spelling
import ./terms { Quantity, Terms, max_quantity }

data DemandRow { date: time.Date, quantity: Quantity }
DemandRow is csv.Csv

pub data Demand {
  by_week: List<Quantity?>,   // None for a week that has no rows.
  goes_beyond: Bool = false,  // Whether any row, even one with 0, is dated after the agreement.
  outside: Int = 0,           // Parts that are wanted before or after the agreement.
  other_parts: Int = 0,       // How many rows were about other parts.
}

pub data Receipts { rows: List<Receipt> = [], other_parts: Int = 0 }

pub type Problem =
  | missing_column(name: Text)
  | no_part(line: Int)
  | similar_part(line: Int, part: Text)
  | several_parts(position: Size, heading: Text)
  | no_demand
  | week_too_large(first_day: time.Date)

pub Problem is Shown {
  fn text(self) -> LogLine {
    match self {
      :missing_column(name) => "the first row has no column called {name}"
      :no_part(line) => "line {line} has no part"
      :similar_part(line, part) =>
        "the part on line {line} looks like {part}, but isn't spelled the same"
      :several_parts(position, heading) => {
        column: LogLine = if heading.is_blank() {
          "column {position + 1}"
        } else {
          "the column called {system.unquoted_line(heading.trim())}"
        }

        "{column} seems to list several parts. Call it part, or remove it"
      }
      :no_demand => "there's no row for this part. If nothing is needed, give a row with 0"
      :week_too_large(day) => "the week of {day} adds up to more than {max_quantity} parts"
    }
  }
}

pub fn read_demand(terms: Terms, text: Str) -> Demand {
  (rows, other_parts) = rows_for_part<DemandRow>(terms.part, text)

  // An export that came out empty would otherwise cut the whole schedule.
  if rows.is_empty() { fail Problem.no_demand }

  (by_week, outside) = add_up(terms, rows)
  last_day = terms.last_day()
  Demand { by_week, goes_beyond: rows.any(row => row.date > last_day), outside, other_parts }
}

spec fn is_in_week(terms: Terms, row: DemandRow, week: Int) -> Bool {
  7 * week <= row.date.day_number() - terms.start.day_number() < 7 * week + 7
}

// The total is that of the week's rows, and is none only if it has no rows.
spec fn is_total(terms: Terms, rows: [DemandRow], week: Int, total: Quantity?) -> Bool {
  parts = rows.sum(row => if is_in_week(terms, row, week) { row.quantity } else { 0 })
  (total else 0) == parts and (total is none) == rows.all(row => not is_in_week(terms, row, week))
}

// Returns each week's demand, and what's wanted outside the agreement.
fn add_up(terms: Terms, rows: [DemandRow]) -> (List<Quantity?>, Int) {
  claim if succeeds {
    result.0.size == terms.weeks
      and every week, total in result.0 { is_total(terms, rows, week, total) }
  }

  // No row is lost or counted twice.
  claim if succeeds {
    result.0.sum(total => total else 0) + result.1 == rows.sum(row => row.quantity)
  }

  var by_week = List<Quantity?>(), outside = 0
  by_week.grow_to(terms.weeks, none)
  for at, row in rows {
    invariant every week, total in by_week { is_total(terms, rows[..at], week, total) }
    invariant by_week.sum(total => total else 0) + outside == rows[..at].sum(each => each.quantity)

    week = terms.week_of(row.date)
    if terms.has_week(week) {
      total = Quantity.of((by_week[week] else 0) + row.quantity)
        else fail Problem.week_too_large(terms.first_day(week))
      by_week[week] = total
    } else {
      outside += row.quantity
    }
  }

  (by_week, outside)
}

pub fn read_receipts(terms: Terms, text: Str) -> Receipts {
  (rows, other_parts) = rows_for_part<Receipt>(terms.part, text)
  Receipts { rows, other_parts }
}

// Returns this part's rows, and how many rows were left out because they're about other parts.
fn rows_for_part<Row: csv.Csv + Owned>(part: Str, text: Str) -> (List<Row>, Int) {
  var reader = csv.named_reader(text, ',')
  headings = reader.names
  reader.rename_columns(name => spelling.plain(name))
  used = csv.column_names<Row>()
  refuse_missing_columns(reader.names, used)

  part_key = spelling.key(part)
  var rows = List<Row>(), other_parts = 0, suspects = suspects_among(reader.names, used)
  while reader.next() {
    for edit column in suspects { column.record(reader.row[column.position], part_key) }

    if reader.get("part") is some(named) and named.trim() != part.trim() {
      refuse_doubtful_part(reader, named, part, part_key)
      other_parts += 1
    } else {
      rows.push(reader.decode<Row>(csv.RecordOptions { trim_cells: true }))
    }
  }

  refuse_several_parts(suspects, headings)
  (rows, other_parts)
}

fn refuse_missing_columns(names: [Text], used: [Text]) {
  for name in used {
    if not names.has(name) { fail Problem.missing_column(name) }
  }
}

// One more row among those left out would go unnoticed, so the reader's row has to be plainly
// another part's, or else empty. It's inline because most of a large file's rows may come here.
inline fn refuse_doubtful_part(reader: csv.Reader, named: Str, part: Str, part_key: Str) {
  if spelling.looks_blank(named) {
    if not reader.row.all(cell => cell.is_blank()) { fail Problem.no_part(reader.line) }
  } else if spelling.key(named) == part_key {
    fail Problem.similar_part(reader.line, part)
  }
}

// A column that may hold the parts under another heading, and what has been seen in it.
data Suspect { position: Size, has_this_part: Bool = false, has_other: Bool = false }

// Returns the unused columns, in order, unless there's one called part.
fn suspects_among(names: [Text], used: [Text]) -> List<Suspect> {
  if names.has("part") { return [] }
  columns = List.filled_by(names.size, position => Suspect { position })
  columns.filter(column => not used.has(names[column.position]))
}

// A blank cell counts as neither, even though it has the same key as a part that's called 0. That's
// tested last, since this runs on every unused cell.
fn Suspect.record(edit self, cell: Str, part_key: Str) {
  if spelling.key(cell) == part_key {
    @has_this_part = @has_this_part or not spelling.looks_blank(cell)
  } else {
    @has_other = @has_other or not spelling.looks_blank(cell)
  }
}

fn refuse_several_parts(suspects: [Suspect], headings: [Text]) {
  if suspects.first_where(column => column.has_this_part and column.has_other) is some(mixed) {
    fail Problem.several_parts(mixed.position, headings[mixed.position])
  }
}

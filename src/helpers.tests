import time
import ./book { Adjustments, Book, Dates }
import ./inputs { Demand }
import ./ledger { Movement, Receipt }
import ./terms { Name, Packs, Quantity, Terms }

pub fn date(text: Str) -> time.Date { time.Date.parse(text) else panic("that isn't a date") }

pub fn receipt(note: Name, day: Str, quantity: Movement) -> Receipt {
  Receipt { note, date: date(day), quantity }
}

// Eight weeks from a Monday: two are frozen, and the next three may move by 20%.
pub fn sample_terms() -> Terms {
  Terms {
    part: "BR-7",
    supplier: "Acme",
    start: date("2026-01-05"),
    weeks: 8,
    pack_size: 10,
    frozen_weeks: 2,
    flexible_weeks: 3,
    percent: 20,
    material_weeks: 5,
    price: 4,
    material_cost: 1.5,
    opening_stock: 0,
  }
}

pub const wednesday = 2

// The date that's this many weeks and days after the sample agreement's start.
pub fn sample_date(week: Int = 0, day: Int = 0) -> time.Date {
  sample_terms().start.plus_days(7 * week + day) else panic("that isn't a date")
}

// The dates of a release on that day, which is entered on the same day unless another is given.
pub fn in_week(week: Int, day: Int = 0, entered: time.Date? = none) -> Dates {
  effective = sample_date(week, day)
  Dates { effective, entered: entered else effective }
}

pub fn count_of(parts: Quantity?) -> Adjustments { Adjustments { count: parts } }

pub fn safety_stock_of(parts: Quantity?) -> Adjustments { Adjustments { safety_stock: parts } }

// A shutdown in these weeks of the sample agreement, each given by its Wednesday.
pub fn shutdown_in(weeks: [Int]) -> Adjustments {
  Adjustments { shutdown_days: weeks.map(week => sample_date(week, wednesday)) }
}

// The same demand in every week of the sample agreement from `first` on.
pub fn steady(quantity: Quantity, first: Int = 0) -> Demand {
  Demand { by_week: List.filled_by(8, week => if week >= first { some(quantity) } else { none }) }
}

// The sample agreement, with a first release of ten packs a week.
pub fn sample_book() -> Book {
  var book = Book.new(sample_terms())
  book.issue(in_week(0), steady(100))
  book
}

pub fn last_packs(book: Book) -> List<Packs> { book.releases[book.releases.size - 1].packs }

// What a spreadsheet, a web page or a typist does to a number without meaning another one.
pub type Slip = upper_case | lower_case | zero_added | zeros_dropped | padded(Gap) | marked(Mark)
pub type Gap = space | tab | no_break | wide
pub type Mark = zero_width | soft_hyphen | byte_order | left_to_right

pub fn respelled(name: Name, slips: [Slip]) -> Name {
  var core: Text = name, around = ""
  for slip in slips {
    match slip {
      :upper_case => core = core.upper_ascii()
      :lower_case => core = core.lower_ascii()
      :zero_added => core = "0{core}"
      :zeros_dropped => while core.starts_with("0") { core = copy core[1..] }
      :padded(gap) => around.add([" ", "\t", "\u{a0}", "\u{3000}"][Int(gap)])
      :marked(mark) => core.add(["\u{200b}", "\u{ad}", "\u{feff}", "\u{200e}"][Int(mark)])
    }
  }

  "{around}{core}{around}"
}

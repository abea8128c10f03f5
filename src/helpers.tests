import time
import ./terms { Terms }

pub fn date(text: Str) -> time.Date { time.Date.parse(text) else panic("that isn't a date") }

// Eight weeks from a Monday: two are frozen, and the next three may move by 20%.
pub fn sample_terms() -> Terms {
  Terms {
    part: "BR-7",
    supplier: "Acme",
    start: date("2026-01-05"),
    weeks: 8,
    pack_size: 10,
    frozen_weeks: 2,
    flexible_weeks: 3,
    percent: 20,
    material_weeks: 5,
    price: 4,
    material_cost: 1.5,
    opening_stock: 0,
  }
}

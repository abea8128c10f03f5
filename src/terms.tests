import ./helpers { date, sample_terms }

test "a week is seven days from the start's weekday" {
  terms = sample_terms()
  expect terms.week_of(date("2026-01-04")) == -1
  expect terms.week_of(date("2026-01-05")) == 0
  expect terms.week_of(date("2026-01-11")) == 0
  expect terms.week_of(date("2026-01-12")) == 1
  expect terms.week_of(date("2027-01-04")) == 52
  expect terms.first_day(7) == date("2026-02-23")
  expect terms.last_day() == date("2026-03-01")
}

test "the zones roll forward with the current week" {
  terms = sample_terms()
  zones: List<Zone> = [:past, :frozen, :frozen, :flexible, :flexible, :flexible, :forecast]
  for week in 0..7 { expect terms.zone(week, current_week: 1) == zones[week] }
}

test "every week of any agreement has dates" (terms: Terms) {
  for week in 0..terms.weeks { expect terms.week_of(terms.first_day(week)) == week }
  expect terms.week_of(terms.last_day()) == terms.weeks - 1
}

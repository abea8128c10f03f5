// Writes a release as CSV for the supplier, who isn't shown the factory's demand, stock or costs.

import csv
import ./book { Book }
import ./supply

pub fn release_csv(book: Book, at: Size) -> Text {
  require at < book.releases.size

  terms = book.terms
  release = book.releases[at]
  to_deliver = supply.still_to_deliver(terms, release.packs, release.received)
  var out = csv.Writer.for_people(',', line_ending: :lf)
  out.write_row([
    "part", "release", "week_of", "zone", "packs", "quantity", "cumulative", "to_deliver",
    "material_authorized",
  ])
  for week, packs in release.packs {
    out.write_row([
      terms.part,
      "{at + 1}",
      "{terms.first_day(week)}",
      terms.zone(week, release.week).name,
      "{packs}",
      "{packs * terms.pack_size}",
      "{supply.called_off(terms, release.packs, week + 1)}",
      "{to_deliver[week]}",
      if week < release.authorized_weeks { "yes" } else { "no" },
    ])
  }

  out.take_text()
}

// Whatever is entered later, a release's copy is the one that the supplier was sent.
pub proof fn copy_never_changes(earlier: Book, later: Book, at: Size) {
  require later.extends(earlier), at < earlier.releases.size
  claim release_csv(later, at) == release_csv(earlier, at)
}

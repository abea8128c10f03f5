// What the supplier was authorized to buy, and what it would cost to back away from that.

import ./book { Book, Release }
import ./supply
import ./terms { Price, Terms, max_weeks }

// Every quantity is in parts, and an authorization is counted from the start of the agreement.
pub data Liability {
  authorized: Int,
  peak: Int,           // The highest authorization so far.
  peak_release: Size,  // The index of the first release that gave it.
  stranded: Int,       // Authorized once, but neither received nor in the schedule any more.
  firm: Int,           // Overdue or frozen, and not yet received.
  material_only: Int,  // Authorized once, beyond what's firm or received.
}

spec fn authorized_by(terms: Terms, release: Release) -> Int {
  release.packs.first_items(release.authorized_weeks).sum() * terms.pack_size
}

spec fn called_off_before(terms: Terms, release: Release, week: Int) -> Int {
  release.packs.first_items(max(week, 0)).sum() * terms.pack_size
}

// How many of the parts with these numbers haven't arrived.
spec fn outstanding(release: Release, from: Int, to: Int) -> Int {
  max(to - max(from, release.received), 0)
}

pub fn authorization(terms: Terms, release: Release) -> Int {
  require release.authorized_weeks <= release.packs.size <= max_weeks
  claim result == authorized_by(terms, release)

  supply.called_off(terms, release.packs, release.authorized_weeks)
}

// Returns the liability as it stood once the release at this index had been issued.
pub fn as_of(book: Book, at: Size) -> Liability {
  require at < book.releases.size
  claim every earlier in 0..=at {
    authorized_by(book.terms, book.releases[earlier]) <= result.peak
  }

  claim result.peak_release <= at
  claim result.peak == authorized_by(book.terms, book.releases[result.peak_release])
  claim every earlier in 0..result.peak_release {
    authorized_by(book.terms, book.releases[earlier]) < result.peak
  }

  claim result.authorized == authorized_by(book.terms, book.releases[at])

  // All that was ever authorized has either arrived or is counted in the cost of stopping.
  claim book.releases[at].received + result.firm + result.material_only >= result.peak
  claim 0 <= result.stranded <= result.material_only

  // Parts are numbered in the order that they're delivered. Each that hasn't arrived is counted
  // under the heading that describes it, and none both at its price and for its material.
  spec issued = book.releases[at]
  spec firm_end = called_off_before(book.terms, issued, issued.week + book.terms.frozen_weeks)
  spec end = called_off_before(book.terms, issued, book.terms.weeks)
  claim result.firm == outstanding(issued, 0, firm_end)
  claim result.material_only == outstanding(issued, firm_end, result.peak)
  claim result.stranded == outstanding(issued, end, result.peak)

  // So stopping is never charged for more parts than were authorized or are firm.
  claim result.firm + result.material_only == outstanding(issued, 0, max(result.peak, firm_end))

  terms = book.terms
  release = book.releases[at]
  var peak = authorization(terms, book.releases[0]), peak_release: Size = 0
  for later in 1..at + 1 {
    parts = authorization(terms, book.releases[later])
    if parts > peak {
      peak = parts
      peak_release = later
    }
  }

  firm_weeks = terms.weeks_before(release.week + terms.frozen_weeks)
  firm_total = max(supply.called_off(terms, release.packs, firm_weeks), release.received)
  final_total = max(supply.called_off(terms, release.packs, terms.weeks), release.received)
  Liability {
    authorized: authorization(terms, release),
    peak,
    peak_release,
    stranded: max(peak - final_total, 0),
    firm: firm_total - release.received,
    material_only: max(peak - firm_total, 0),
  }
}

// Returns the cost of some parts in cents, with a half rounded up.
pub fn cents(parts: Int, each: Price) -> i128 {
  claim if parts >= 0 { -50 < 100 * result - parts * each.units <= 50 }

  (i128(parts) * each.units + 50) / 100
}

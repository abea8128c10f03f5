// The deliveries that have arrived. Each is kept under its delivery note, so that reading the same
// receipts again can't count them twice.

import csv
import time
import ./spelling
import ./terms { Name, max_quantity }

// A return or a correction is negative.
pub type Movement = Int where -max_quantity <= it <= max_quantity

pub data Receipt { note: Name, date: time.Date, quantity: Movement }
pub Receipt is csv.Csv

pub data Delivery { date: time.Date, quantity: Movement }
pub data Ledger { deliveries: Map<Text, Delivery> = Map() }

pub type Problem =
  | repeated_note(note: Text)
  | changed_note(note: Text, recorded: Delivery)
  | similar_note(note: Text, other: Text)
  | too_early(note: Text, earliest: time.Date)
  | too_late(note: Text, latest: time.Date)
  | negative_total

pub Problem is Shown {
  fn text(self) -> LogLine {
    match self {
      :repeated_note(note) => "delivery note {note} is listed twice"
      :changed_note(note, recorded) => "delivery note {note} was recorded as {recorded.quantity} on {recorded.date}. List the difference under a new note, dated {recorded.date}"
      :similar_note(note, other) => "delivery note {note} looks like {other}. Spell it the same way if it's the same delivery, or else give it a new note"
      :too_early(note, earliest) =>
        "delivery note {note} is from before the call-offs began, on {earliest}"
      :too_late(note, latest) => "delivery note {note} is dated after this release, of {latest}"
      :negative_total => "more parts would have been returned than received"
    }
  }
}

pub fn Ledger.total(self) -> Int { @deliveries.values().sum(delivery => delivery.quantity) }

pub fn Ledger.total_before(self, day: time.Date) -> Int {
  @deliveries.values().sum(delivery => if delivery.date < day { delivery.quantity } else { 0 })
}

// Whether some recorded note, or that of one of these receipts, has this key.
spec fn Ledger.has_key(self, receipts: [Receipt], key: Text) -> Bool {
  (any note, _ in @deliveries { spelling.key(note) == key })
    or any receipt in receipts { spelling.key(receipt.note) == key }
}

// Each receipt is from the given days, and has a note of its own. It agrees with any record of that
// note, and a new note looks like no other.
pub spec fn Ledger.accepts(
  self,
  receipts: [Receipt],
  earliest: time.Date,
  latest: time.Date,
) -> Bool {
  every at, receipt in receipts {
    earliest <= receipt.date <= latest
      and (every before in 0..at { receipts[before].note != receipt.note })
      and if @deliveries.get(receipt.note) is some(recorded) {
        recorded == Delivery { date: receipt.date, quantity: receipt.quantity }
      } else {
        not @has_key(receipts[..at], spelling.key(receipt.note))
      }
  }
}

// The parts that were received in all, if only the receipts under new notes are added.
pub spec fn Ledger.total_with(self, receipts: [Receipt]) -> Int {
  @deliveries.values().sum(delivery => delivery.quantity)
    + receipts.sum(receipt => if @deliveries.has(receipt.note) { 0 } else { receipt.quantity })
}

// Returns the ledger with these receipts in it, all of which have to be from the given days.
pub fn Ledger.including(
  self,
  receipts: [Receipt],
  earliest: time.Date,
  latest: time.Date,
) -> Ledger {
  claim succeeds == @accepts(receipts, earliest, latest)
  claim if succeeds {
    result.deliveries.values().sum(delivery => delivery.quantity) == @total_with(receipts)
  }

  claim if succeeds {
    every note, delivery in @deliveries { result.deliveries.get(note) == delivery }
  }

  claim if succeeds {
    every receipt in receipts {
      result.deliveries.get(receipt.note)
        == Delivery { date: receipt.date, quantity: receipt.quantity }
    }
  }

  claim if succeeds {
    every note, _ in result.deliveries {
      @deliveries.has(note) or any receipt in receipts { receipt.note == note }
    }
  }

  var deliveries = @deliveries, listed = Set<Text>(), notes_by_key = @notes_by_key()
  for at, receipt in receipts {
    invariant @accepts(receipts[..at], earliest, latest)
    invariant deliveries.values().sum(delivery => delivery.quantity) == @total_with(receipts[..at])
    invariant every note: Text {
      listed.has(note) == any done in 0..at { receipts[done].note == note }
    }

    invariant every note: Text {
      listed.has(note) or deliveries.get(note) == @deliveries.get(note)
    }

    invariant every key: Text { notes_by_key.has(key) == @has_key(receipts[..at], key) }

    // Two lines with one note might be a mistake or two pallets, and guessing would miscount.
    if listed.has(receipt.note) { fail Problem.repeated_note(receipt.note) }
    listed.add(receipt.note)
    if receipt.date < earliest { fail Problem.too_early(receipt.note, earliest) }
    if receipt.date > latest { fail Problem.too_late(receipt.note, latest) }

    delivery = Delivery { date: receipt.date, quantity: receipt.quantity }
    if deliveries.get(receipt.note) is some(recorded) and recorded != delivery {
      fail Problem.changed_note(receipt.note, recorded)
    }

    // Likewise, dn-1 might be DN-1 again or a note of its own.
    key = spelling.key(receipt.note)
    if not @deliveries.has(receipt.note) and notes_by_key.get(key) is some(other) {
      fail Problem.similar_note(receipt.note, other)
    }

    notes_by_key[key] = receipt.note
    deliveries[receipt.note] = delivery
  }

  Ledger { deliveries }
}

fn Ledger.notes_by_key(self) -> Map<Text, Text> {
  claim every key: Text { result.has(key) == @has_key([], key) }

  var notes = Map<Text, Text>()
  for note, _ in @deliveries { notes[spelling.key(note)] = note }
  notes
}

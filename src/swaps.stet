// Tries out a swap. The searches only propose pairs, and this decides whether each is allowed.

import ./actions { Correction, SealList, Swap, Swapped, SwappedAmounts, SwappedNumbers }
import ./actions { Amounts, SwappedSeals, SwappedTexts }
import ./inquiry { Inquiry }
import ./ledger { Ledger }
import ./papers { Place }
import ./pieces { Scope, piece_at }
import ./rows { Reference, Row, entry_of, has_reference }

// What two places exchange. `amounts` is both the count and the weight.
pub type Form = text(Reference) | packages | grams | amounts | seals

pub fn Form.applies_to(self, place: Place) -> Bool {
  match self {
    :text(reference) => has_reference(place.kind, place.part, reference)
    :packages | :grams | :amounts => place.part == :line
    :seals => place.part != :line and place.kind != :tally
  }
}

// Returns which rows change along with the one at this place.
pub fn Form.scope_at(self, place: Place) -> Scope {
  match self {
    :text(reference) if entry_of(place, reference.field).place.part == :heading => :document
    :seals => :part
    else => :row
  }
}

// Swaps the values of the rows at two positions. Returns none if that would make anything worse, or
// if either place isn't listed in a discrepancy that it clears.
pub fn try_swap(form: Form, first: Size, second: Size, inquiry: Inquiry) -> Correction? {
  rows = inquiry.ledger.rows
  if not first < second < rows.size { return none }
  (here, there) = (rows[first].place, rows[second].place)
  if here.kind != there.kind or not form.applies_to(here) or not form.applies_to(there) {
    return none
  }

  early = piece_at(first, form.scope_at(here), rows)
  late = piece_at(second, form.scope_at(there), rows)
  if early.end > late.start { return none }
  one = rows[early.start..early.end]
  other = rows[late.start..late.end]
  swap = Swap {
    first: form.scope_at(here).place_of(here),
    second: form.scope_at(there).place_of(there),
    values: form.values_in(one, other),
  }

  added = one.map(row => form.give(row, other[0])) + other.map(row => form.give(row, one[0]))
  explains = try inquiry.explained(one + other, added, proof_only(rows))
  if not is_listed(one, explains, inquiry) or not is_listed(other, explains, inquiry) {
    return none
  }

  Correction { action: :swap(swap), explains }
}

// Returns the row with the donor's values. A seal in a list moves to the donor's note.
pub fn Form.give(self, row: Row, donor: Row) -> Row {
  match self {
    :text(reference) => row.with_text(reference, donor.text(reference))
    :packages => Row { ..row, packages: donor.packages }
    :grams => Row { ..row, grams: donor.grams }
    :amounts => Row { ..row, packages: donor.packages, grams: donor.grams }
    :seals => Row {
      ..donor,
      place: Place { ..donor.place, index: row.place.index },
      seal: row.seal,
    }
  }
}

fn Form.values_in(self, one: [Row], other: [Row]) -> Swapped {
  proved require not one.is_empty(), not other.is_empty()

  a = one[0]
  b = other[0]
  match self {
    :text(reference) => {
      :texts(SwappedTexts {
        field: reference.field,
        first: a.text(reference),
        second: b.text(reference),
      })
    }
    :packages =>
      :numbers(SwappedNumbers { field: :packages, first: a.packages, second: b.packages })
    :grams => :numbers(SwappedNumbers { field: :grams, first: a.grams, second: b.grams })
    :amounts => :amounts(SwappedAmounts { first: amounts_on(a), second: amounts_on(b) })
    :seals => :seals(SwappedSeals { first: seal_list(one), second: seal_list(other) })
  }
}

fn amounts_on(line: Row) -> Amounts { Amounts { packages: line.packages, grams: line.grams } }

fn seal_list(seals: [Row]) -> SealList {
  proved require not seals.is_empty()

  wagon = seals[0].text(if seals[0].place.part == :old_seal { :old_wagon } else { :new_wagon })
  SealList { wagon, seals: seals.map(row => row.seal) }
}

// Returns whether a discrepancy at one of these positions lists any of the rows.
fn is_listed(rows: [Row], explains: [Size], inquiry: Inquiry) -> Bool {
  own = Ledger.of(rows)
  explains.any(at => own.balances.has(inquiry.mismatches[at].subject))
}

// Tries out a swap. The searches only propose pairs, and this decides whether each is allowed.

part proofs/swaps

import ./actions { Correction, SealList, Swap, Swapped, SwappedAmounts, SwappedNumbers }
import ./actions { Amounts, SwappedSeals, SwappedTexts }
import ./edits { holds_seals, is_in_list, is_listed_in, is_part_of, is_safe_in }
import ./edits { moves_what_is_there, swapped, swapped_row }
import ./inquiry { Inquiry }
import ./ledger { Ledger }
import ./papers { Place, max_rows }
import ./pieces { Piece, Scope, filter_finds_piece, is_piece, piece_at }
import ./reading { is_before, is_tidy, is_well_formed }
import ./rows { Reference, Row, entry_of, has_reference }
import ./rules { is_on, totals_of_side }
import ./trial { is_exchange, replaced, replacing_is_exchange }

// What two places exchange. `amounts` is both the count and the weight.
pub type Form = text(Reference) | packages | grams | amounts | seals

pub fn Form.applies_to(self, place: Place) -> Bool {
  match self {
    :text(reference) => has_reference(place.kind, place.part, reference)
    :packages | :grams | :amounts => place.part == :line
    :seals => place.part != :line and place.kind != :tally
  }
}

// Returns which rows change along with the one at this place.
pub fn Form.scope_at(self, place: Place) -> Scope {
  match self {
    :text(reference) if entry_of(place, reference.field).place.part == :heading => :document
    :seals => :part
    else => :row
  }
}

// Swaps the values of the rows at two positions. Returns none if that would make anything worse, or
// if either place isn't listed in a discrepancy that it clears.
pub fn try_swap(form: Form, first: Size, second: Size, inquiry: Inquiry) -> Correction? {
  rows = inquiry.ledger.rows
  if not first < second < rows.size { return none }
  early = piece_at(first, form.scope_at(rows[first].place), rows)
  late = piece_at(second, form.scope_at(rows[second].place), rows)
  (here, there) = (rows[early.start].place, rows[late.start].place)
  if here.kind != there.kind or early.end > late.start { return none }
  if not form.applies_to(here) or not form.applies_to(there) { return none }
  try_pieces(form, early, late, inquiry)
}

fn try_pieces(form: Form, early: Piece, late: Piece, inquiry: Inquiry) -> Correction? {
  proved require are_halves(early, late, form, inquiry.ledger.rows)
  claim if result is some(found) { found.action is :swap(_) and is_safe_in(found, inquiry) }

  rows = inquiry.ledger.rows
  one = rows[early.start..early.end]
  other = rows[late.start..late.end]
  to_early = one.map(row => form.give(row, other[0]))
  to_late = other.map(row => form.give(row, one[0]))
  swap = form.swap_of(early, late, rows)
  proof trial_is_of_swap(swap, form, early, late, rows, to_early, to_late)

  explains = try inquiry.explained(one + other, to_early + to_late, proof_only(swapped(rows, swap)))
  if not is_listed(one, explains, inquiry) or not is_listed(other, explains, inquiry) {
    return none
  }

  prove is_listed_in(explains, swap.first, swap.values, rows, inquiry.mismatches)
  prove is_listed_in(explains, swap.second, swap.values, rows, inquiry.mismatches)
  Correction { action: :swap(swap), explains }
}

// Returns the row with the donor's values. A seal in a list moves to the donor's note.
pub fn Form.give(self, row: Row, donor: Row) -> Row {
  match self {
    :text(reference) => row.with_text(reference, donor.text(reference))
    :packages => Row { ..row, packages: donor.packages }
    :grams => Row { ..row, grams: donor.grams }
    :amounts => Row { ..row, packages: donor.packages, grams: donor.grams }
    :seals => Row {
      ..donor,
      place: Place { ..donor.place, index: row.place.index },
      seal: row.seal,
    }
  }
}

fn Form.place_of(self, row: Row) -> Place { @scope_at(row.place).place_of(row.place) }

fn Form.swap_of(self, early: Piece, late: Piece, rows: [Row]) -> Swap {
  proved require are_halves(early, late, self, rows)
  claim is_between(result, self, rows[early.start], rows[late.start])
  claim moves_what_is_there(result, rows)

  a = rows[early.start]
  b = rows[late.start]
  prove is_tidy(a) and is_tidy(b) and is_before(a.place, b.place)
  values: Swapped = match self {
    :text(reference) => {
      :texts(SwappedTexts {
        field: reference.field,
        first: a.text(reference),
        second: b.text(reference),
      })
    }
    :packages =>
      :numbers(SwappedNumbers { field: :packages, first: a.packages, second: b.packages })
    :grams => :numbers(SwappedNumbers { field: :grams, first: a.grams, second: b.grams })
    :amounts => :amounts(SwappedAmounts { first: amounts_on(a), second: amounts_on(b) })
    :seals => :seals(SwappedSeals { first: seal_list(early, rows), second: seal_list(late, rows) })
  }

  Swap { first: @place_of(a), second: @place_of(b), values }
}

fn amounts_on(line: Row) -> Amounts { Amounts { packages: line.packages, grams: line.grams } }

fn seal_list(piece: Piece, rows: [Row]) -> SealList {
  proved require is_well_formed(rows), is_half(piece, :seals, rows)
  claim result.wagon == wagon_of(rows[piece.start])
  claim holds_seals(rows, Form.seals.place_of(rows[piece.start]), result)

  seals = rows[piece.start..piece.end].map(row => row.seal)
  list = SealList { wagon: wagon_of(rows[piece.start]), seals }
  proof list_is_held(list, Form.seals.place_of(rows[piece.start]), piece, rows)
  list
}

fn wagon_of(seal: Row) -> Str {
  if seal.place.part == :old_seal { seal.old_wagon } else { seal.new_wagon }
}

// Returns whether a discrepancy at one of these positions lists any of the rows.
fn is_listed(rows: [Row], explains: [Size], inquiry: Inquiry) -> Bool {
  proved require rows.size <= max_rows, every at in explains { at < inquiry.mismatches.size }
  claim if result {
    any at in explains {
      subject = inquiry.mismatches[at].subject
      any row in rows { is_on(row, subject, :earlier) or is_on(row, subject, :later) }
    }
  }

  own = Ledger.of(rows)
  for at in explains {
    subject = inquiry.mismatches[at].subject
    proof totals_of_side(rows, subject, :earlier)
    proof totals_of_side(rows, subject, :later)
    balance = own.balance(subject)
    if balance.earlier.rows > 0 or balance.later.rows > 0 { return true }
  }

  false
}

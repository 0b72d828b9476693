// What a swap, a strike or an added line does, as the claims state it. Nothing here runs, and
// nothing here calls the code that it judges.

import ./actions { Amounts, Correction, NewLine, SealList, Strike, Swap, Swapped }
import ./entries { Value }
import ./fixes { Fix, fixed_row, holds }
import ./inquiry { Inquiry, clears_just }
import ./ledger { Mismatch }
import ./papers { Amount, Entry, Field, Place, max_rows }
import ./reading { is_accepted, is_before, is_tidy, source_of, value_in }
import ./rows { Row }
import ./rules { is_on }
import ./tolerance { Tolerance }
import ./trial { is_harmless }

// Whether the correction loses no record, does no harm and clears just what it says it explains.
pub spec fn is_safe_edit(
  correction: Correction,
  rows: [Row],
  mismatches: [Mismatch],
  tolerance: Tolerance,
) -> Bool {
  opaque
  explains = correction.explains
  match correction.action {
    :retype(_) => false
    :swap(swap) => moves_what_is_there(swap, rows)
      and does_just(explains, rows, swapped(rows, swap), mismatches, tolerance)
      and is_listed_in(explains, swap.first, swap.values, rows, mismatches)
      and is_listed_in(explains, swap.second, swap.values, rows, mismatches)
    :strike(strike) => leaves_a_copy(strike, rows)
      and does_just(explains, rows, struck(rows, strike.place), mismatches, tolerance)
    :add(line) => rows.size < max_rows
      and line.lowest <= line.grams <= line.highest
      and every grams: Amount {
        if line.lowest <= grams <= line.highest {
          can_be_added(new_row(line, grams), rows)
            and does_just(explains, rows, rows + [new_row(line, grams)], mismatches, tolerance)
        }
      }
  }
}

pub spec fn is_safe_in(correction: Correction, inquiry: Inquiry) -> Bool {
  is_safe_edit(correction, inquiry.ledger.rows, inquiry.mismatches, inquiry.tolerance)
}

pub spec fn does_just(
  explains: [Size],
  before: [Row],
  after: [Row],
  mismatches: [Mismatch],
  tolerance: Tolerance,
) -> Bool {
  opaque
  is_harmless(before, after, tolerance)
    and clears_just(explains, before, after, mismatches, tolerance)
}

// Whether a line or a seal is the one that's named, or is on the document whose heading is.
pub spec fn is_within(place: Place, named: Place) -> Bool {
  place == named or Place { ..place, part: :heading, index: 0 } == named
}

pub spec fn struck(rows: [Row], place: Place) -> [Row] {
  rows.filter(row => not is_within(row.place, place))
}

// Whether what's struck is there, and has just the same rows as an earlier one of its kind.
pub spec fn leaves_a_copy(strike: Strike, rows: [Row]) -> Bool {
  Strike { place, original } = strike
  place.kind == original.kind
    and place.part == original.part
    and is_before(original, place)
    and (any row in rows { is_within(row.place, place) })
    and is_repeated(place, original, rows)
    and is_repeated(original, place, rows)
}

pub spec fn is_repeated(here: Place, there: Place, rows: [Row]) -> Bool {
  every row in rows {
    if is_within(row.place, here) { rows.has(twin_of(row, there)) }
  }
}

pub spec fn twin_of(row: Row, there: Place) -> Row {
  place = if there.part == :heading {
    Place { ..row.place, document: there.document }
  } else {
    there
  }

  Row { ..row, place }
}

pub spec fn new_row(line: NewLine, grams: Amount) -> Row {
  NewLine { place, invoice, item, old_wagon, new_wagon, packages, .. } = line
  Row { place, invoice, item, old_wagon, new_wagon, packages, grams }
}

// Whether a call would accept the line, and its document isn't empty and has the line's heading.
pub spec fn can_be_added(line: Row, rows: [Row]) -> Bool {
  line.place.part == :line
    and is_tidy(line)
    and is_accepted(line)
    and any row in rows { is_under_same_heading(line, row) }
}

pub spec fn is_under_same_heading(line: Row, row: Row) -> Bool {
  line.place.kind == row.place.kind
    and line.place.document == row.place.document
    and every field: Field {
      if source_of(line.place, field).place.part == :heading {
        value_in(line, field) == value_in(row, field)
      }
    }
}

// The rows once the swap is made. Two lists of seals move to each other's notes, but keep their
// positions here.
pub spec fn swapped(rows: [Row], swap: Swap) -> [Row] {
  opaque

  claim result.size == rows.size
  claim every at in 0..rows.size { result[at] == swapped_row(rows[at], swap) }

  rows.map(row => swapped_row(row, swap))
}

pub spec fn swapped_row(row: Row, swap: Swap) -> Row {
  opaque
  match swap.values {
    :texts(pair) => exchanged(row, swap, pair.field, :text(pair.first), :text(pair.second))
    :numbers(pair) => exchanged(row, swap, pair.field, :number(pair.first), :number(pair.second))
    :amounts(pair) => {
      recounted =
        exchanged(row, swap, :packages, :number(pair.first.packages), :number(pair.second.packages))
      exchanged(recounted, swap, :grams, :number(pair.first.grams), :number(pair.second.grams))
    }
    :seals(pair) if is_in_list(row.place, swap.first) =>
      on_note(row, swap.second, pair.second.wagon)
    :seals(pair) if is_in_list(row.place, swap.second) => on_note(row, swap.first, pair.first.wagon)
    :seals(_) => row
  }
}

pub spec fn exchanged(row: Row, swap: Swap, field: Field, first: Value, second: Value) -> Row {
  half = fixed_row(row, Fix { entry: Entry { place: swap.first, field }, value: second })
  fixed_row(half, Fix { entry: Entry { place: swap.second, field }, value: first })
}

pub spec fn is_in_list(place: Place, first_seal: Place) -> Bool {
  Place { ..place, index: 0 } == first_seal
}

spec fn on_note(seal: Row, note: Place, wagon: Text) -> Row {
  place = Place { ..note, index: seal.place.index }
  if note.kind == :old_note { return Row { place, old_wagon: wagon, seal: seal.seal } }
  Row { place, new_wagon: wagon, seal: seal.seal }
}

// Whether the swap names two places on one kind of document, in order, and quotes what each holds.
pub spec fn moves_what_is_there(swap: Swap, rows: [Row]) -> Bool {
  Swap { first, second, values } = swap
  first.kind == second.kind and is_before(first, second) and match values {
    :texts(pair) => holds(rows, Entry { place: first, field: pair.field }, :text(pair.first))
      and holds(rows, Entry { place: second, field: pair.field }, :text(pair.second))
    :numbers(pair) => holds(rows, Entry { place: first, field: pair.field }, :number(pair.first))
      and holds(rows, Entry { place: second, field: pair.field }, :number(pair.second))
    :amounts(pair) =>
      holds_amounts(rows, first, pair.first) and holds_amounts(rows, second, pair.second)
    :seals(pair) => holds_seals(rows, first, pair.first) and holds_seals(rows, second, pair.second)
  }
}

spec fn holds_amounts(rows: [Row], place: Place, amounts: Amounts) -> Bool {
  holds(rows, Entry { place, field: :packages }, :number(amounts.packages))
    and holds(rows, Entry { place, field: :grams }, :number(amounts.grams))
}

pub spec fn holds_seals(rows: [Row], place: Place, list: SealList) -> Bool {
  wagon: Field = if place.kind == :old_note { :old_wagon } else { :new_wagon }
  (place.kind, place.part) is (:old_note, :old_seal) | (:new_note, :new_seal)
    and place.index == 0
    and holds(rows, source_of(place, wagon), :text(list.wagon))
    and list.seals == rows.filter(row => is_in_list(row.place, place)).map(row => row.seal)
}

// Whether one of a swap's places is listed in a mismatch at one of these positions.
pub spec fn is_listed_in(
  explains: [Size],
  place: Place,
  values: Swapped,
  rows: [Row],
  mismatches: [Mismatch],
) -> Bool {
  any at in explains {
    at < mismatches.size and any row in rows {
      is_part_of(row.place, place, values)
        and (is_on(row, mismatches[at].subject, :earlier)
          or is_on(row, mismatches[at].subject, :later))
    }
  }
}

pub spec fn is_part_of(place: Place, named: Place, values: Swapped) -> Bool {
  if values is :seals(_) { is_in_list(place, named) } else { is_within(place, named) }
}

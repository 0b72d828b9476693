// What it means for rows to be a true reading of the papers, as the claims state it. Nothing here
// runs, and nothing here calls the code that it judges.

import ./entries { Value, has_place, is_valid, size_of, size_of_document, value_at }
import ./papers { Entry, Field, Papers, Place, Refusal, max_rows }
import ./rows { Row }

// Whether each line and seal has one row, which says just what it says, and there's no other row.
pub spec fn is_reading(rows: [Row], papers: Papers) -> Bool {
  is_in_order(rows) and (every row in rows { is_read_from(row, papers) }) and every place: Place {
    if has_place(papers, place) { has_row_at(rows, place) }
  }
}

// What the searches rely on, and is true of any reading.
pub spec fn is_well_formed(rows: [Row]) -> Bool {
  opaque
  is_in_order(rows)
    and (every row in rows { is_tidy(row) and is_accepted(row) })
    and every one in rows {
      every other in rows { shares_entries(one, other) }
    }
}

pub spec fn is_accepted(row: Row) -> Bool {
  every field: Field {
    if has_field(row.place, field) { is_valid(value_in(row, field), field) }
  }
}

// Whether two rows have the same value wherever they take it from the same entry.
pub spec fn shares_entries(one: Row, other: Row) -> Bool {
  every field: Field {
    is_shared = has_field(one.place, field)
      and has_field(other.place, field)
      and source_of(one.place, field) == source_of(other.place, field)
    not is_shared or value_in(one, field) == value_in(other, field)
  }
}

pub proof fn reading_is_well_formed(rows: [Row], papers: Papers) {
  require is_reading(rows, papers)
  claim is_well_formed(rows)
}

pub spec fn has_row_at(rows: [Row], place: Place) -> Bool {
  any row in rows { row.place == place }
}

pub spec fn is_in_order(rows: [Row]) -> Bool {
  every j in 0..rows.size {
    every i in 0..j { is_before(rows[i].place, rows[j].place) }
  }
}

pub spec fn is_before(a: Place, b: Place) -> Bool {
  if a.kind != b.kind { return Int(a.kind) < Int(b.kind) }
  if a.document != b.document { return a.document < b.document }
  if a.part != b.part { Int(a.part) < Int(b.part) } else { a.index < b.index }
}

pub spec fn is_read_from(row: Row, papers: Papers) -> Bool {
  opaque
  has_place(papers, row.place) and is_tidy(row) and every field: Field {
    if has_field(row.place, field) {
      value_at(papers, source_of(row.place, field)) == some(value_in(row, field))
        and is_valid(value_in(row, field), field)
    }
  }
}

// Whether the row is in a part that its document has, with nothing in the fields that it lacks.
pub spec fn is_tidy(row: Row) -> Bool {
  place = row.place
  (place.part == :line or has_field(place, :old_wagon) or has_field(place, :new_wagon))
    and (place.part == :line
      or (row.invoice == "" and row.item == "" and row.packages == 0 and row.grams == 0))
    and (has_field(place, :old_wagon) or row.old_wagon == "")
    and (has_field(place, :new_wagon) or row.new_wagon == "")
    and (has_field(place, :seal) or row.seal == "")
}

// Whether a line or a seal has the field, either itself or from its document's heading.
pub spec fn has_field(place: Place, field: Field) -> Bool {
  match field {
    :invoice | :item | :packages | :grams => place.part == :line
    :old_wagon => place.kind is :old_note | :tally and place.part is :line | :old_seal
    :new_wagon => place.kind is :new_note | :tally and place.part is :line | :new_seal
    :seal => place.part is :old_seal | :new_seal
  }
}

// The entry that a line or a seal takes one of its fields from.
pub spec fn source_of(place: Place, field: Field) -> Entry {
  is_heading = match place.kind {
    :invoice | :packing_list => field == :invoice
    :old_note | :new_note => field is :old_wagon | :new_wagon
    :tally => false
  }

  Entry {
    place: if is_heading { Place { ..place, part: :heading, index: 0 } } else { place },
    field,
  }
}

pub spec fn value_in(row: Row, field: Field) -> Value {
  match field {
    :invoice => :text(row.invoice)
    :item => :text(row.item)
    :old_wagon => :text(row.old_wagon)
    :new_wagon => :text(row.new_wagon)
    :seal => :text(row.seal)
    :packages => :number(row.packages)
    :grams => :number(row.grams)
  }
}

// Whether the papers have the fault that the refusal names.
pub spec fn is_deserved(refusal: Refusal, papers: Papers) -> Bool {
  if refusal == :too_many_rows {
    size_of(papers) > max_rows
  } else {
    names_bad_entry(refusal, papers)
  }
}

pub spec fn names_bad_entry(refusal: Refusal, papers: Papers) -> Bool {
  match refusal {
    :blank(entry) => entry.field is not :packages | :grams and is_bad(entry, papers)
    :out_of_range(entry) => entry.field is :packages | :grams and is_bad(entry, papers)
    :bad_tolerance | :too_many_rows | :bad_step => false
  }
}

// The heading of a document with no lines and no seals is ignored.
spec fn is_bad(entry: Entry, papers: Papers) -> Bool {
  size_of_document(papers, entry.place.kind, entry.place.document) > 0
    and value_at(papers, entry) is some(value)
    and not is_valid(value, entry.field)
}

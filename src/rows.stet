// Reads the five kinds of document into rows of one shape, and refuses values that make no sense.

part proofs/rows

import ./entries { documents_of, has_place, size_of, size_of_document, size_of_first }
import ./papers { Amount, Entry, Field, ItemLine, Kind, Papers, Part, Place, Refusal, max_rows }
import ./reading { has_row_at, is_before, is_deserved, is_in_order, is_read_from, is_reading }
import ./reading { names_bad_entry }

// A line or a seal, together with what its document's heading says. A field that it doesn't have
// is empty or 0.
pub data Row {
  place: Place,
  invoice: Text = "",
  item: Text = "",
  old_wagon: Text = "",
  new_wagon: Text = "",
  seal: Text = "",
  packages: Amount = 0,
  grams: Amount = 0,
}

// The fields that link one document to another.
pub table Reference | field: Field {
  invoice           | :invoice
  item              | :item
  old_wagon         | :old_wagon
  new_wagon         | :new_wagon
  seal              | :seal
}

pub table has_reference(kind: Kind, part: Part, reference: Reference) -> Bool {
  _                   | :line                  | :invoice or :item => true
  _                   | :old_seal or :new_seal | :seal             => true
  :old_note or :tally | :line or :old_seal     | :old_wagon        => true
  :new_note or :tally | :line or :new_seal     | :new_wagon        => true
  _                   | _                      | _                 => false
}

table is_in_heading(kind: Kind, field: Field) -> Bool {
  :invoice or :packing_list | :invoice                 => true
  :old_note or :new_note    | :old_wagon or :new_wagon => true
  _                         | _                        => false
}

// Returns where a field of the row at this place was typed.
pub fn entry_of(place: Place, field: Field) -> Entry {
  if not is_in_heading(place.kind, field) { return Entry { place, field } }
  Entry { place: Place { ..place, part: :heading, index: 0 }, field }
}

pub fn Row.text(self, reference: Reference) -> Str {
  match reference {
    :invoice => @invoice
    :item => @item
    :old_wagon => @old_wagon
    :new_wagon => @new_wagon
    :seal => @seal
  }
}

pub fn Row.with_text(self, reference: Reference, text: Str) -> Row {
  match reference {
    :invoice => Row { ..self, invoice: text }
    :item => Row { ..self, item: text }
    :old_wagon => Row { ..self, old_wagon: text }
    :new_wagon => Row { ..self, new_wagon: text }
    :seal => Row { ..self, seal: text }
  }
}

// Returns a row for each line and seal. The rows of one document are next to each other.
pub fn read_rows(papers: Papers) -> List<Row> fails Refusal {
  claim if succeeds {
    is_reading(result, papers) and result.size == size_of(papers) and result.size <= max_rows
  }

  claim if fails refusal { is_deserved(refusal, papers) }

  var rows = List<Row>()
  add_documents(edit rows, papers, :invoice, papers.invoices.size)
  add_documents(edit rows, papers, :packing_list, papers.packing_lists.size)
  add_documents(edit rows, papers, :old_note, papers.old_notes.size)
  add_documents(edit rows, papers, :tally, papers.tallies.size)
  add_documents(edit rows, papers, :new_note, papers.new_notes.size)
  rows
}

fn add_documents(edit rows: List<Row>, papers: Papers, kind: Kind, count: Size) {
  proved require count == documents_of(papers, kind), is_read_up_to(rows, papers, top_of(kind, 0))
  spec total = old rows.size + size_of_first(papers, kind, count)
  claim if succeeds { is_read_up_to(rows, papers, top_of(kind, count)) }
  claim if succeeds { rows.size == total and total <= max(old rows.size, max_rows) }
  claim if fails refusal { is_refused(refusal, papers, total) }

  for document in 0..count {
    invariant rows.size == old rows.size + size_of_first(papers, kind, document)

    match kind {
      :invoice | :packing_list => add_items(edit rows, papers, kind, document)
      :old_note | :new_note => add_note(edit rows, papers, kind, document)
      :tally => add_tally(edit rows, papers, document)
    }
  }
}

fn add_items(edit rows: List<Row>, papers: Papers, kind: Kind, document: Size) {
  proved require kind is :invoice | :packing_list
  proved require document < documents_of(papers, kind)
  proved require is_read_up_to(rows, papers, top_of(kind, document))
  claim if succeeds { is_added(rows, old rows, papers, kind, document) }
  claim if fails refusal {
    is_refused(refusal, papers, old rows.size + size_of_document(papers, kind, document))
  }

  is_invoice = kind == :invoice
  invoice: Str = if is_invoice {
    papers.invoices[document].number
  } else {
    papers.packing_lists[document].invoice
  }

  lines: [ItemLine] = if is_invoice {
    papers.invoices[document].lines
  } else {
    papers.packing_lists[document].lines
  }

  for index, line in lines {
    invariant is_read_up_to(rows, papers, Place { kind, document, part: :line, index })

    place = Place { kind, document, part: :line, index }
    add_line(edit rows, Row { place, invoice, item: line.item }, line.packages, line.grams)
  }
}

fn add_note(edit rows: List<Row>, papers: Papers, kind: Kind, document: Size) {
  proved require kind is :old_note | :new_note
  proved require document < documents_of(papers, kind)
  proved require is_read_up_to(rows, papers, top_of(kind, document))
  claim if succeeds { is_added(rows, old rows, papers, kind, document) }
  claim if fails refusal {
    is_refused(refusal, papers, old rows.size + size_of_document(papers, kind, document))
  }

  is_old = kind == :old_note
  note = if is_old { papers.old_notes[document] } else { papers.new_notes[document] }
  old_wagon: Str = if is_old { note.wagon } else { "" }
  new_wagon: Str = if is_old { "" } else { note.wagon }

  for index, line in note.lines {
    invariant rows.size == old rows.size + index
    invariant is_read_up_to(rows, papers, Place { kind, document, part: :line, index })

    place = Place { kind, document, part: :line, index }
    row = Row { place, invoice: line.invoice, item: line.item, old_wagon, new_wagon }
    add_line(edit rows, row, line.packages, line.grams)
    proof read_one(rows, papers, place)
  }

  part: Part = if is_old { :old_seal } else { :new_seal }
  for index, seal in note.seals {
    invariant rows.size == old rows.size + note.lines.size + index
    invariant is_read_up_to(rows, papers, Place { kind, document, part, index })

    place = Place { kind, document, part, index }
    add_row(edit rows, Row { place, old_wagon, new_wagon, seal })
    proof read_one(rows, papers, place)
  }
}

fn add_tally(edit rows: List<Row>, papers: Papers, document: Size) {
  proved require document < documents_of(papers, :tally)
  proved require is_read_up_to(rows, papers, top_of(:tally, document))
  claim if succeeds { is_added(rows, old rows, papers, :tally, document) }
  claim if fails refusal {
    is_refused(refusal, papers, old rows.size + size_of_document(papers, :tally, document))
  }

  tally = papers.tallies[document]
  for index, line in tally.lines {
    invariant rows.size == old rows.size + index
    invariant is_read_up_to(rows, papers, Place { kind: :tally, document, part: :line, index })

    place = Place { kind: :tally, document, part: :line, index }
    row = Row {
      place,
      invoice: line.invoice,
      item: line.item,
      old_wagon: line.old_wagon,
      new_wagon: line.new_wagon,
    }

    add_line(edit rows, row, line.packages, line.grams)
    proof read_one(rows, papers, place)
  }

  for index, removed in tally.old_seals {
    invariant rows.size == old rows.size + tally.lines.size + index
    invariant is_read_up_to(rows, papers, Place { kind: :tally, document, part: :old_seal, index })

    place = Place { kind: :tally, document, part: :old_seal, index }
    add_row(edit rows, Row { place, old_wagon: removed.wagon, seal: removed.seal })
    proof read_one(rows, papers, place)
  }

  for index, applied in tally.new_seals {
    invariant rows.size == old rows.size + tally.lines.size + tally.old_seals.size + index
    invariant is_read_up_to(rows, papers, Place { kind: :tally, document, part: :new_seal, index })

    place = Place { kind: :tally, document, part: :new_seal, index }
    add_row(edit rows, Row { place, new_wagon: applied.wagon, seal: applied.seal })
    proof read_one(rows, papers, place)
  }
}

fn add_line(edit rows: List<Row>, take row: Row, packages: Int, grams: Int) {
  row.packages = Amount.of(packages) else fail Refusal.out_of_range(entry_of(row.place, :packages))
  row.grams = Amount.of(grams) else fail Refusal.out_of_range(entry_of(row.place, :grams))
  add_row(edit rows, row)
}

fn add_row(edit rows: List<Row>, take row: Row) {
  for reference in Reference.all {
    if has_reference(row.place.kind, row.place.part, reference) and row.text(reference).is_blank() {
      fail Refusal.blank(entry_of(row.place, reference.field))
    }
  }

  if rows.size >= max_rows { fail Refusal.too_many_rows }
  rows.push(row)
}

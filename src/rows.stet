// Reads the five kinds of document into rows of one shape, and refuses values that make no sense.

import ./papers { Amount, Entry, Field, ItemLine, Kind, Papers, Part, Place, Refusal, Tally }
import ./papers { WagonNote, max_rows }

// A line or a seal, together with what its document's heading says. A field that it doesn't have
// is empty or 0.
pub data Row {
  place: Place,
  invoice: Text = "",
  item: Text = "",
  old_wagon: Text = "",
  new_wagon: Text = "",
  seal: Text = "",
  packages: Amount = 0,
  grams: Amount = 0,
}

// The fields that link one document to another.
pub table Reference | field: Field {
  invoice           | :invoice
  item              | :item
  old_wagon         | :old_wagon
  new_wagon         | :new_wagon
  seal              | :seal
}

pub table has_reference(kind: Kind, part: Part, reference: Reference) -> Bool {
  _                   | :line                  | :invoice or :item => true
  _                   | :old_seal or :new_seal | :seal             => true
  :old_note or :tally | :line or :old_seal     | :old_wagon        => true
  :new_note or :tally | :line or :new_seal     | :new_wagon        => true
  _                   | _                      | _                 => false
}

table is_in_heading(kind: Kind, field: Field) -> Bool {
  :invoice or :packing_list | :invoice                 => true
  :old_note or :new_note    | :old_wagon or :new_wagon => true
  _                         | _                        => false
}

// Returns where a field of the row at this place was typed.
pub fn entry_of(place: Place, field: Field) -> Entry {
  if not is_in_heading(place.kind, field) { return Entry { place, field } }
  Entry { place: Place { ..place, part: :heading, index: 0 }, field }
}

pub fn Row.text(self, reference: Reference) -> Str {
  match reference {
    :invoice => @invoice
    :item => @item
    :old_wagon => @old_wagon
    :new_wagon => @new_wagon
    :seal => @seal
  }
}

pub fn Row.with_text(self, reference: Reference, text: Str) -> Row {
  match reference {
    :invoice => Row { ..self, invoice: text }
    :item => Row { ..self, item: text }
    :old_wagon => Row { ..self, old_wagon: text }
    :new_wagon => Row { ..self, new_wagon: text }
    :seal => Row { ..self, seal: text }
  }
}

// Returns a row for each line and seal. The rows of one document are next to each other.
pub fn read_rows(papers: Papers) -> List<Row> {
  var rows = List<Row>()
  for document, invoice in papers.invoices {
    add_items(edit rows, :invoice, document, invoice.number, invoice.lines)
  }

  for document, list in papers.packing_lists {
    add_items(edit rows, :packing_list, document, list.invoice, list.lines)
  }

  for document, note in papers.old_notes { add_note(edit rows, :old_note, document, note) }
  for document, tally in papers.tallies { add_tally(edit rows, document, tally) }
  for document, note in papers.new_notes { add_note(edit rows, :new_note, document, note) }
  rows
}

fn add_items(edit rows: List<Row>, kind: Kind, document: Size, invoice: Str, lines: [ItemLine]) {
  for index, line in lines {
    place = Place { kind, document, part: :line, index }
    add_line(edit rows, Row { place, invoice, item: line.item }, line.packages, line.grams)
  }
}

fn add_note(edit rows: List<Row>, kind: Kind, document: Size, note: WagonNote) {
  is_old = kind == :old_note
  old_wagon: Str = if is_old { note.wagon } else { "" }
  new_wagon: Str = if is_old { "" } else { note.wagon }

  for index, line in note.lines {
    place = Place { kind, document, part: :line, index }
    row = Row { place, invoice: line.invoice, item: line.item, old_wagon, new_wagon }
    add_line(edit rows, row, line.packages, line.grams)
  }

  for index, seal in note.seals {
    place = Place { kind, document, part: if is_old { :old_seal } else { :new_seal }, index }
    add_row(edit rows, Row { place, old_wagon, new_wagon, seal })
  }
}

fn add_tally(edit rows: List<Row>, document: Size, tally: Tally) {
  for index, line in tally.lines {
    row = Row {
      place: Place { kind: :tally, document, part: :line, index },
      invoice: line.invoice,
      item: line.item,
      old_wagon: line.old_wagon,
      new_wagon: line.new_wagon,
    }

    add_line(edit rows, row, line.packages, line.grams)
  }

  for index, removed in tally.old_seals {
    place = Place { kind: :tally, document, part: :old_seal, index }
    add_row(edit rows, Row { place, old_wagon: removed.wagon, seal: removed.seal })
  }

  for index, applied in tally.new_seals {
    place = Place { kind: :tally, document, part: :new_seal, index }
    add_row(edit rows, Row { place, new_wagon: applied.wagon, seal: applied.seal })
  }
}

fn add_line(edit rows: List<Row>, take row: Row, packages: Int, grams: Int) {
  row.packages = Amount.of(packages) else fail Refusal.out_of_range(entry_of(row.place, :packages))
  row.grams = Amount.of(grams) else fail Refusal.out_of_range(entry_of(row.place, :grams))
  add_row(edit rows, row)
}

fn add_row(edit rows: List<Row>, take row: Row) {
  for reference in Reference.all {
    if has_reference(row.place.kind, row.place.part, reference) and row.text(reference).is_blank() {
      fail Refusal.blank(entry_of(row.place, reference.field))
    }
  }

  if rows.size >= max_rows { fail Refusal.too_many_rows }
  rows.push(row)
}

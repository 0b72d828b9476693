// Lists the entries of some papers, and types over them, as a declarant would.

import /src/papers { Entry, Field, ItemLine, Kind, Papers, Part, Tally, WagonNote }
import ./samples { entry }

pub type Value = number(Int) | text(Text)

pub fn entries(papers: Papers) -> List<Entry> {
  var all = List<Entry>()
  for at, invoice in papers.invoices {
    all.push(entry(:invoice, at, :heading, 0, :invoice))
    all += grid(:invoice, at, :line, invoice.lines.size, [:item, :packages, :grams])
  }

  for at, list in papers.packing_lists {
    all.push(entry(:packing_list, at, :heading, 0, :invoice))
    all += grid(:packing_list, at, :line, list.lines.size, [:item, :packages, :grams])
  }

  for at, note in papers.old_notes {
    all += note_entries(:old_note, at, note, :old_wagon, :old_seal)
  }

  for at, note in papers.new_notes {
    all += note_entries(:new_note, at, note, :new_wagon, :new_seal)
  }

  for at, tally in papers.tallies {
    fields: List<Field> = [:invoice, :item, :old_wagon, :new_wagon, :packages, :grams]
    all += grid(:tally, at, :line, tally.lines.size, fields)
    all += grid(:tally, at, :old_seal, tally.old_seals.size, [:old_wagon, :seal])
    all += grid(:tally, at, :new_seal, tally.new_seals.size, [:new_wagon, :seal])
  }

  all
}

fn note_entries(kind: Kind, at: Size, note: WagonNote, wagon: Field, seals: Part) -> List<Entry> {
  grid(kind, at, :heading, 1, [wagon])
    + grid(kind, at, :line, note.lines.size, [:invoice, :item, :packages, :grams])
    + grid(kind, at, seals, note.seals.size, [:seal])
}

fn grid(kind: Kind, document: Size, part: Part, count: Size, fields: [Field]) -> List<Entry> {
  var all = List<Entry>()
  for index in 0..count {
    all += fields.map(field => entry(kind, document, part, index, field))
  }

  all
}

// Puts the value in the entry, and returns what was there.
pub fn retype(edit papers: Papers, at: Entry, value: Value) -> Value {
  document = at.place.document
  is_heading = at.place.part == :heading
  match at.place.kind {
    :invoice if is_heading => put_text(edit papers.invoices[document].number, value)
    :invoice => retype_item(edit papers.invoices[document].lines[at.place.index], at.field, value)
    :packing_list if is_heading => put_text(edit papers.packing_lists[document].invoice, value)
    :packing_list => {
      retype_item(edit papers.packing_lists[document].lines[at.place.index], at.field, value)
    }
    :old_note => retype_note(edit papers.old_notes[document], at, value)
    :tally => retype_tally(edit papers.tallies[document], at, value)
    :new_note => retype_note(edit papers.new_notes[document], at, value)
  }
}

pub fn retyped(papers: Papers, at: Entry, value: Value) -> Papers {
  var changed = copy papers
  _ = retype(edit changed, at, value)
  changed
}

fn retype_item(edit line: ItemLine, field: Field, value: Value) -> Value {
  match field {
    :item => put_text(edit line.item, value)
    :packages => put_number(edit line.packages, value)
    :grams => put_number(edit line.grams, value)
    else => panic("an item line has no {field}")
  }
}

fn retype_note(edit note: WagonNote, at: Entry, value: Value) -> Value {
  index = at.place.index
  match (at.place.part, at.field) {
    (:heading, :old_wagon | :new_wagon) => put_text(edit note.wagon, value)
    (:line, :invoice) => put_text(edit note.lines[index].invoice, value)
    (:line, :item) => put_text(edit note.lines[index].item, value)
    (:line, :packages) => put_number(edit note.lines[index].packages, value)
    (:line, :grams) => put_number(edit note.lines[index].grams, value)
    (:old_seal | :new_seal, :seal) => put_text(edit note.seals[index], value)
    else => panic("a wagon note has no {at}")
  }
}

fn retype_tally(edit tally: Tally, at: Entry, value: Value) -> Value {
  index = at.place.index
  match (at.place.part, at.field) {
    (:line, :invoice) => put_text(edit tally.lines[index].invoice, value)
    (:line, :item) => put_text(edit tally.lines[index].item, value)
    (:line, :old_wagon) => put_text(edit tally.lines[index].old_wagon, value)
    (:line, :new_wagon) => put_text(edit tally.lines[index].new_wagon, value)
    (:line, :packages) => put_number(edit tally.lines[index].packages, value)
    (:line, :grams) => put_number(edit tally.lines[index].grams, value)
    (:old_seal, :old_wagon) => put_text(edit tally.old_seals[index].wagon, value)
    (:old_seal, :seal) => put_text(edit tally.old_seals[index].seal, value)
    (:new_seal, :new_wagon) => put_text(edit tally.new_seals[index].wagon, value)
    (:new_seal, :seal) => put_text(edit tally.new_seals[index].seal, value)
    else => panic("a tally has no {at}")
  }
}

fn put_text(edit text: Text, value: Value) -> Value {
  :text(typed) = value else panic("expected a text")
  :text(replace(edit text, typed))
}

fn put_number(edit number: Int, value: Value) -> Value {
  :number(typed) = value else panic("expected a number")
  :number(replace(edit number, typed))
}

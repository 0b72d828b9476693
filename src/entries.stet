// What the papers say in each entry, as the claims state it. Nothing here runs, and nothing here
// calls the code that it judges.

import ./papers { Entry, Field, ItemLine, Kind, NoteLine, Papers, Part, Place, TallyLine }
import ./papers { TallySeal, max_amount }

pub type Value = number(Int) | text(Text)

// Whether a call accepts the value in this kind of field.
pub spec fn is_valid(value: Value, field: Field) -> Bool {
  match value {
    :number(number) => field is :packages | :grams and 0 <= number <= max_amount
    :text(text) => field is not :packages | :grams and not text.is_blank()
  }
}

pub spec fn documents_of(papers: Papers, kind: Kind) -> Int {
  match kind {
    :invoice => papers.invoices.size
    :packing_list => papers.packing_lists.size
    :old_note => papers.old_notes.size
    :tally => papers.tallies.size
    :new_note => papers.new_notes.size
  }
}

// How many lines or seals are in one part of a document.
pub spec fn size_of_part(papers: Papers, kind: Kind, document: Int, part: Part) -> Int {
  if not 0 <= document < documents_of(papers, kind) { return 0 }
  match (kind, part) {
    (:invoice, :line) => papers.invoices[document].lines.size
    (:packing_list, :line) => papers.packing_lists[document].lines.size
    (:old_note, :line) => papers.old_notes[document].lines.size
    (:old_note, :old_seal) => papers.old_notes[document].seals.size
    (:tally, :line) => papers.tallies[document].lines.size
    (:tally, :old_seal) => papers.tallies[document].old_seals.size
    (:tally, :new_seal) => papers.tallies[document].new_seals.size
    (:new_note, :line) => papers.new_notes[document].lines.size
    (:new_note, :new_seal) => papers.new_notes[document].seals.size
    else => 0
  }
}

// Whether the papers have a line or a seal there.
pub spec fn has_place(papers: Papers, place: Place) -> Bool {
  place.index < size_of_part(papers, place.kind, place.document, place.part)
}

// How many lines and seals the papers have.
pub spec fn size_of(papers: Papers) -> Int {
  size_of_first(papers, :invoice, papers.invoices.size)
    + size_of_first(papers, :packing_list, papers.packing_lists.size)
    + size_of_first(papers, :old_note, papers.old_notes.size)
    + size_of_first(papers, :tally, papers.tallies.size)
    + size_of_first(papers, :new_note, papers.new_notes.size)
}

pub spec fn size_of_first(papers: Papers, kind: Kind, documents: Int) -> Int {
  claim result >= 0

  if documents <= 0 { return 0 }
  size_of_first(papers, kind, documents - 1) + size_of_document(papers, kind, documents - 1)
}

pub spec fn size_of_document(papers: Papers, kind: Kind, document: Int) -> Int {
  size_of_part(papers, kind, document, :line)
    + size_of_part(papers, kind, document, :old_seal)
    + size_of_part(papers, kind, document, :new_seal)
}

// What was typed in the entry, or none if the papers have no such entry.
pub spec fn value_at(papers: Papers, entry: Entry) -> Value? {
  Place { kind, document, part, index } = entry.place
  field = entry.field
  if part == :heading {
    if document >= documents_of(papers, kind) or index != 0 { return none }
    return match (kind, field) {
      (:invoice, :invoice) => :text(papers.invoices[document].number)
      (:packing_list, :invoice) => :text(papers.packing_lists[document].invoice)
      (:old_note, :old_wagon) => :text(papers.old_notes[document].wagon)
      (:new_note, :new_wagon) => :text(papers.new_notes[document].wagon)
      else => none
    }
  }

  if not has_place(papers, entry.place) { return none }
  match (kind, part) {
    (:invoice, :line) => in_item_line(papers.invoices[document].lines[index], field)
    (:packing_list, :line) => in_item_line(papers.packing_lists[document].lines[index], field)
    (:old_note, :line) => in_note_line(papers.old_notes[document].lines[index], field)
    (:old_note, :old_seal) if field == :seal => :text(papers.old_notes[document].seals[index])
    (:tally, :line) => in_tally_line(papers.tallies[document].lines[index], field)
    (:tally, :old_seal) => in_seal(papers.tallies[document].old_seals[index], :old_wagon, field)
    (:tally, :new_seal) => in_seal(papers.tallies[document].new_seals[index], :new_wagon, field)
    (:new_note, :line) => in_note_line(papers.new_notes[document].lines[index], field)
    (:new_note, :new_seal) if field == :seal => :text(papers.new_notes[document].seals[index])
    else => none
  }
}

spec fn in_item_line(line: ItemLine, field: Field) -> Value? {
  match field {
    :item => :text(line.item)
    :packages => :number(line.packages)
    :grams => :number(line.grams)
    else => none
  }
}

spec fn in_note_line(line: NoteLine, field: Field) -> Value? {
  match field {
    :invoice => :text(line.invoice)
    :item => :text(line.item)
    :packages => :number(line.packages)
    :grams => :number(line.grams)
    else => none
  }
}

spec fn in_tally_line(line: TallyLine, field: Field) -> Value? {
  match field {
    :invoice => :text(line.invoice)
    :item => :text(line.item)
    :old_wagon => :text(line.old_wagon)
    :new_wagon => :text(line.new_wagon)
    :packages => :number(line.packages)
    :grams => :number(line.grams)
    :seal => none
  }
}

spec fn in_seal(listed: TallySeal, wagon: Field, field: Field) -> Value? {
  if field == wagon {
    :text(listed.wagon)
  } else if field == :seal {
    :text(listed.seal)
  } else {
    none
  }
}

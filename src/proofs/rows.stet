part of rows

// Whether the rows are a true reading of all that comes before a place.
spec fn is_read_up_to(rows: [Row], papers: Papers, next: Place) -> Bool {
  opaque
  is_in_order(rows)
    and (every row in rows { is_read_from(row, papers) and is_before(row.place, next) })
    and every place: Place {
      if has_place(papers, place) and is_before(place, next) { has_row_at(rows, place) }
    }
}

spec fn top_of(kind: Kind, document: Size) -> Place {
  Place { kind, document, part: :heading, index: 0 }
}

// Whether a document was read, and added to the rows of those before it.
spec fn is_added(rows: [Row], before: [Row], papers: Papers, kind: Kind, document: Size) -> Bool {
  document < documents_of(papers, kind)
    and is_read_up_to(rows, papers, top_of(kind, document + 1))
    and rows.size == before.size + size_of_document(papers, kind, document)
    and rows.size <= max(before.size, max_rows)
}

// Whether it's right to refuse, while reading what would bring the number of rows to `total`.
spec fn is_refused(refusal: Refusal, papers: Papers, total: Int) -> Bool {
  if refusal == :too_many_rows { total > max_rows } else { names_bad_entry(refusal, papers) }
}

proof fn read_one(rows: [Row], papers: Papers, place: Place) {
  require rows.size > 0,
    is_read_up_to(rows[..rows.size - 1], papers, place),
    has_place(papers, place)
  require rows[rows.size - 1].place == place, is_read_from(rows[rows.size - 1], papers)
  claim is_read_up_to(rows, papers, Place { ..place, index: place.index + 1 })
}

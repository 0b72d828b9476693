part of numbers

proof fn feeds_one_row(rows: [Row], at: Int, field: Field) {
  require is_well_formed(rows),
    0 <= at < rows.size,
    rows[at].place.part == :line,
    field is :packages | :grams
  claim is_run_of(Entry { place: rows[at].place, field }, rows, at, at + 1)
}

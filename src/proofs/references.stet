part of references

// Whether no entry feeds rows on both sides of this position.
spec fn is_boundary(rows: [Row], at: Int, field: Field) -> Bool {
  not 0 < at < rows.size or source_of(rows[at - 1].place, field) != source_of(rows[at].place, field)
}

// The rows that one entry feeds are next to each other.
proof fn run_is_whole(rows: [Row], start: Int, end: Int, field: Field) {
  require is_well_formed(rows), 0 <= start < end <= rows.size, has_field(rows[start].place, field)
  require is_boundary(rows, start, field), is_boundary(rows, end, field)

  spec entry = source_of(rows[start].place, field)

  require every at in start..end { source_of(rows[at].place, field) == entry }

  claim is_run_of(entry, rows, start, end)

  prove every at in 0..rows.size { feeds(entry, rows[at]) == (start <= at < end) } by {
    if at < start - 1 {
      prove is_before(rows[at].place, rows[start - 1].place)
        and is_before(rows[start - 1].place, rows[start].place)
    }

    if at > end {
      prove is_before(rows[start].place, rows[end].place)
        and is_before(rows[end].place, rows[at].place)
    }

    prove is_tidy(rows[at]) and is_tidy(rows[start])
  }
}

part of additions

// Whether the route has each text that its kind of document needs, and no other.
spec fn is_whole(route: Route) -> Bool {
  has_texts(route, route.kind is :old_note | :tally, route.kind is :new_note | :tally)
}

spec fn is_begun(route: Route, side: Side, comparison: Comparison) -> Bool {
  comparison.side_for(route.kind) == some(side)
    and has_texts(route, comparison == :old_to_tally, comparison == :tally_to_new)
}

spec fn has_texts(route: Route, has_old_wagon: Bool, has_new_wagon: Bool) -> Bool {
  not route.invoice.is_blank()
    and not route.item.is_blank()
    and (if has_old_wagon { not route.old_wagon.is_blank() } else { route.old_wagon == "" })
    and (if has_new_wagon { not route.new_wagon.is_blank() } else { route.new_wagon == "" })
}

spec fn is_under(place: Place, heading: Heading, rows: [Row]) -> Bool {
  place.part == :line and any row in rows {
    row.place.kind == place.kind
      and row.place.document == place.document
      and route_of(row).heading() == heading
  }
}

proof fn draft_can_be_added(draft: Draft, place: Place, rows: [Row]) {
  require is_well_formed(rows), is_whole(draft.route), is_under(place, draft.route.heading(), rows)
  claim can_be_added(draft.line_at(place), rows)

  prove every row in rows { is_tidy(row) }
}

proof fn any_weight_will_do(
  grams: Amount,
  line: Row,
  range: NumberChange,
  explains: [Size],
  rows: [Row],
  mismatches: [Mismatch],
  tolerance: Tolerance,
) {
  spec tried = with_line(rows, line, range.to)

  require can_be_added(line, rows), stands_for_weights(range, line, rows, tolerance)
  require range.lowest <= grams <= range.highest
  require is_harmless(rows, tried, tolerance),
    clears_just(explains, rows, tried, mismatches, tolerance)

  claim can_be_added(Row { ..line, grams }, rows)
  claim does_just(explains, rows, with_line(rows, line, grams), mismatches, tolerance)

  prove does_as_well(with_line(rows, line, grams), tried, rows, tolerance)
}

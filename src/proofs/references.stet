part of references

// Whether no entry feeds rows on both sides of this position.
spec fn is_boundary(rows: [Row], at: Int, field: Field) -> Bool {
  not 0 < at < rows.size or source_of(rows[at - 1].place, field) != source_of(rows[at].place, field)
}

// The rows that one entry feeds are next to each other.
proof fn run_is_whole(rows: [Row], start: Int, end: Int, field: Field) {
  require is_well_formed(rows), 0 <= start < end <= rows.size, has_field(rows[start].place, field)
  require is_boundary(rows, start, field), is_boundary(rows, end, field)

  spec entry = source_of(rows[start].place, field)

  require every at in start..end { source_of(rows[at].place, field) == entry }

  claim is_run_of(entry, rows, start, end)

  prove every at in 0..rows.size { feeds(entry, rows[at]) == (start <= at < end) } by {
    if at < start - 1 {
      prove is_before(rows[at].place, rows[start - 1].place)
        and is_before(rows[start - 1].place, rows[start].place)
    }

    if at > end {
      prove is_before(rows[start].place, rows[end].place)
        and is_before(rows[end].place, rows[at].place)
    }

    prove is_tidy(rows[at]) and is_tidy(rows[start])
  }
}

spec fn depends_on(comparison: Comparison, reference: Reference) -> Bool {
  match reference {
    :invoice | :item => comparison.part == :line
    :seal => comparison.part != :line
    :old_wagon | :new_wagon => comparison.wagon == some(reference)
  }
}

// A full comparison that the row is in, and that depends on one of its references.
spec fn linking(row: Row, reference: Reference) -> Comparison {
  opaque

  claim if is_tidy(row) and has_field(row.place, reference.field) {
    result.is_full and depends_on(result, reference) and side_of(row, result) is not none
  }

  if row.place.part == :old_seal { return :old_seals }
  if row.place.part == :new_seal { return :new_seals }
  if row.place.kind is :invoice | :packing_list { return :invoice_to_packing }
  if row.place.kind == :new_note or reference == :new_wagon { :tally_to_new } else { :old_to_tally }
}

spec fn is_known(rows: [Row], subject: Subject) -> Bool {
  any row in rows { is_on(row, subject, :earlier) or is_on(row, subject, :later) }
}

// A subject that no row was about would be left with nothing on its other side.
proof fn moves_to_known_subject(
  fix: Fix,
  rows: [Row],
  at: Int,
  tolerance: Int,
  comparison: Comparison,
) {
  require 0 <= at < rows.size,
    feeds(fix.entry, rows[at]),
    is_harmless(rows, fixed(rows, fix), tolerance)
  require comparison.is_full, side_of(rows[at], comparison) is not none

  spec subject = subject_of(fixed_row(rows[at], fix), comparison)
  claim is_known(rows, subject)

  if is_known(rows, subject) { return }
  after = fixed(rows, fix)
  side = side_of(rows[at], comparison) else Side.earlier
  totals_of_side(rows, subject, :earlier)
  totals_of_side(rows, subject, :later)
  prove rows_on(after, subject, side) > 0 by {
    prove is_on(after[at], subject, side)
    totals_of_side(after, subject, side)
  }

  prove rows_on(after, subject, opposite(side)) == 0 by {
    prove every other in 0..rows.size { not is_on(after[other], subject, opposite(side)) } by {
      prove not is_on(rows[other], subject, opposite(side))
      cases feeds(fix.entry, rows[other])
    }

    totals_of_side(after, subject, opposite(side))
  }

  problem = if comparison.part == :line { Problem.unlinked } else { Problem.seal }
  prove gap_in(after, subject, problem, tolerance) > gap_in(rows, subject, problem, tolerance)
}

// A text that does no harm is already on some row, so it isn't blank.
proof fn text_is_sound(proposal: Proposal, rows: [Row], tolerance: Int) {
  require is_well_formed(rows), is_of_entry(proposal, rows), proposal.retyping is :reference(_, _)
  claim stands_for_range(proposal, rows, tolerance)

  fix = proposed(proposal, rows)
  first = rows[proposal.start]
  if proposal.retyping is :reference(reference, _)
      and is_harmless(rows, fixed(rows, fix), tolerance) {
    prove feeds(fix.entry, first) and is_tidy(first)
    comparison = linking(first, reference)
    subject = subject_of(fixed_row(first, fix), comparison)
    moves_to_known_subject(fix, rows, proposal.start, tolerance, comparison)
    prove every row in rows {
      if is_on(row, subject, :earlier) or is_on(row, subject, :later) {
        is_valid(fix.value, reference.field)
      }
    } by {
      prove is_accepted(row)
      prove has_field(row.place, reference.field) and value_in(row, reference.field) == fix.value
    }

    prove is_valid(fix.value, fix.entry.field)
  }
}

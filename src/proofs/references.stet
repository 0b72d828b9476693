part of references

// Whether no entry feeds rows on both sides of this position.
spec fn is_boundary(rows: [Row], at: Int, field: Field) -> Bool {
  not 0 < at < rows.size or source_of(rows[at - 1].place, field) != source_of(rows[at].place, field)
}

// The rows that one entry feeds are next to each other.
proof fn run_is_whole(rows: [Row], start: Int, end: Int, field: Field) {
  require is_well_formed(rows), 0 <= start < end <= rows.size, has_field(rows[start].place, field)
  require is_boundary(rows, start, field), is_boundary(rows, end, field)

  spec entry = source_of(rows[start].place, field)

  require every at in start..end { source_of(rows[at].place, field) == entry }

  claim is_run_of(entry, rows, start, end)
}

// A full comparison that the row is in, and that depends on one of its references.
spec fn linking(row: Row, reference: Reference) -> Comparison {
  opaque

  claim if is_tidy(row) and has_field(row.place, reference.field) {
    result.is_full and depends_on(result, reference) and side_of(row, result) is not none
  }

  if row.place.part == :old_seal { return :old_seals }
  if row.place.part == :new_seal { return :new_seals }
  if row.place.kind is :invoice | :packing_list { return :invoice_to_packing }
  if row.place.kind == :new_note or reference == :new_wagon { :tally_to_new } else { :old_to_tally }
}

spec fn is_known(rows: [Row], subject: Subject) -> Bool {
  any row in rows { is_on(row, subject, :earlier) or is_on(row, subject, :later) }
}

// A subject that no row was about would be left with nothing on its other side.
proof fn moves_to_known_subject(
  fix: Fix,
  rows: [Row],
  at: Int,
  tolerance: Tolerance,
  comparison: Comparison,
) {
  require 0 <= at < rows.size,
    feeds(fix.entry, rows[at]),
    is_harmless(rows, fixed(rows, fix), tolerance)
  require comparison.is_full, side_of(rows[at], comparison) is not none

  spec subject = subject_of(fixed_row(rows[at], fix), comparison)
  claim is_known(rows, subject)

  if is_known(rows, subject) { return }
  after = fixed(rows, fix)
  side = side_of(rows[at], comparison) else Side.earlier
  prove rows_on(after, subject, side) > 0 by { prove is_on(after[at], subject, side) }

  prove rows_on(after, subject, opposite(side)) == 0 by {
    prove every other in 0..rows.size { not is_on(after[other], subject, opposite(side)) } by {
      prove not is_on(rows[other], subject, opposite(side))
    }
  }

  // That would be a new mismatch, and the fix was harmless.
  problem = if comparison.part == :line { Problem.unlinked } else { Problem.seal }
  prove gap_in(after, subject, problem, tolerance) > gap_in(rows, subject, problem, tolerance)
}

// A text that does no harm is already on some row, so it isn't blank.
proof fn text_is_sound(proposal: Proposal, rows: [Row], tolerance: Tolerance) {
  require is_well_formed(rows), is_of_entry(proposal, rows), proposal.retyping is :reference(_, _)
  claim stands_for_range(proposal, rows, tolerance)

  fix = proposed(proposal, rows)
  first = rows[proposal.start]
  if proposal.retyping is :reference(reference, _)
      and is_harmless(rows, fixed(rows, fix), tolerance) {
    comparison = linking(first, reference)
    subject = subject_of(fixed_row(first, fix), comparison)
    moves_to_known_subject(fix, rows, proposal.start, tolerance, comparison)
    prove every row in rows {
      if is_on(row, subject, :earlier) or is_on(row, subject, :later) {
        is_valid(fix.value, reference.field)
      }
    } by {
      prove is_accepted(row)
    }
  }
}

spec fn is_entry(run: Run, rows: [Row]) -> Bool {
  is_well_formed(rows)
    and run.start < run.end <= rows.size
    and is_run_of(source_of(rows[run.start].place, run.reference.field), rows, run.start, run.end)
}

spec fn text_fix(run: Run, rows: [Row], to: Text) -> Fix {
  require run.start < rows.size

  Fix { entry: source_of(rows[run.start].place, run.reference.field), value: :text(to) }
}

spec fn is_safe_text(to: Text, run: Run, rows: [Row], tolerance: Tolerance) -> Bool {
  run.start < rows.size
    and to != rows[run.start].text(run.reference)
    and is_safe_fix(text_fix(run, rows, to), rows, tolerance)
}

spec fn is_useful_text(to: Text, run: Run, rows: [Row], tolerance: Tolerance) -> Bool {
  is_safe_text(to, run, rows, tolerance)
    and any each: Mismatch { clears(text_fix(run, rows, to), each, rows, tolerance) }
}

spec fn is_stuck(run: Run, rows: [Row], tolerance: Tolerance) -> Bool {
  every to: Text { not is_safe_text(to, run, rows, tolerance) }
}

spec fn is_listed(
  subject: Subject,
  neighbors: Neighbors,
  rows: [Row],
  reference: Reference,
) -> Bool {
  neighbors.get(with_text(subject, reference, "")) is some(found) and any each in found {
    each.text == text_in(subject, reference) and adds_up(each.balance, rows, subject)
  }
}

spec fn is_linked(rows: [Row], subject: Subject) -> Bool {
  rows_on(rows, subject, :earlier) > 0 and rows_on(rows, subject, :later) > 0
}

// Whether the neighbors include every linked subject that has this text.
spec fn lists(neighbors: Neighbors, rows: [Row], reference: Reference, text: Text) -> Bool {
  opaque
  every subject: Subject {
    if is_searched(subject, reference)
        and text_in(subject, reference) == text
        and is_linked(rows, subject) {
      is_listed(subject, neighbors, rows, reference)
    }
  }
}

spec fn is_source(source: Source, run: Run, rows: [Row]) -> Bool {
  if not run.start < run.end <= rows.size { return false }
  subject = with_text(source.rest, run.reference, rows[run.start].text(run.reference))
  moving = rows[run.start..run.end]
  is_searched(source.rest, run.reference)
    and text_in(source.rest, run.reference) == ""
    and adds_up(source.moved, moving, subject)
    and is_known(moving, subject)
}

spec fn is_safe_destination(
  destination: Destination,
  source: Source,
  run: Run,
  rows: [Row],
  tolerance: Tolerance,
) -> Bool {
  adds_up(destination.balance, rows, with_text(source.rest, run.reference, destination.text))
    and is_safe_text(destination.text, run, rows, tolerance)
}

proof fn run_has_one_text(run: Run, rows: [Row]) {
  require is_entry(run, rows)

  spec first = rows[run.start]
  claim every at in run.start..run.end { rows[at].text(run.reference) == first.text(run.reference) }
}

proof fn entry_is_linked(run: Run, rows: [Row]) {
  require is_entry(run, rows)

  spec first = rows[run.start]
  spec link = subject_of(first, linking(first, run.reference))
  spec moving = rows[run.start..run.end]
  claim is_searched(link, run.reference)
    and rows_on(moving, link, :earlier) + rows_on(moving, link, :later) > 0
}

proof fn subject_is_source(run: Run, rows: [Row], subject: Subject, moved: Balance) {
  require is_entry(run, rows), is_searched(subject, run.reference)

  spec moving = rows[run.start..run.end]

  require adds_up(moved, moving, subject), moved.earlier.rows + moved.later.rows > 0, fits(moved)

  claim is_source(Source { rest: with_text(subject, run.reference, ""), moved }, run, rows)

  run_has_one_text(run, rows)
  totals_of_side(moving, subject, :earlier)
  totals_of_side(moving, subject, :later)
}

spec data Sums { rows: Int = 0, packages: Int = 0, grams: Int = 0 }

spec fn sums_on(rows: [Row], subject: Subject, side: Side) -> Sums {
  Sums {
    rows: rows_on(rows, subject, side),
    packages: packages_on(rows, subject, side),
    grams: grams_on(rows, subject, side),
  }
}

spec fn Sums.plus(self, other: Sums) -> Sums {
  Sums {
    rows: @rows + other.rows,
    packages: @packages + other.packages,
    grams: @grams + other.grams,
  }
}

// A new text moves what the entry's rows add up to from each subject with the old text to its
// neighbor with the new one, and changes nothing else.
proof fn totals_after_text(run: Run, rows: [Row], to: Text, subject: Subject, side: Side) {
  require is_entry(run, rows), to != rows[run.start].text(run.reference)

  spec from = rows[run.start].text(run.reference)
  spec moving = rows[run.start..run.end]
  spec before = sums_on(rows, subject, side)
  spec after = sums_on(fixed(rows, text_fix(run, rows, to)), subject, side)
  spec depends = depends_on(subject.comparison, run.reference)
  spec text = text_in(subject, run.reference)
  spec source = with_text(subject, run.reference, from)
  claim if depends and text != from { sums_on(moving, subject, side) == Sums {} }
  claim if depends and text == from {
    after.plus(sums_on(moving, subject, side)) == before
  } else if depends and text == to {
    after == before.plus(sums_on(moving, source, side))
  } else {
    after == before
  }

  run_has_one_text(run, rows)
  retyped = fixed(rows, text_fix(run, rows, to))
  added = retyped[run.start..run.end]
  prove every at in 0..moving.size { added[at] == moving[at].with_text(run.reference, to) }

  prove retyped == replaced(rows, run.start, run.end, added)

  totals_after(rows, run.start, run.end, added, subject)
  if not depends { same_sums(added, subject, moving, subject, side) }
  if depends and text == to { same_sums(added, subject, moving, source, side) }
  if depends and text != to { no_sums(added, subject, side) }
  if depends and text != from { no_sums(moving, subject, side) }
}

proof fn no_sums(rows: [Row], subject: Subject, side: Side) {
  require every at in 0..rows.size { not is_on(rows[at], subject, side) }
  claim sums_on(rows, subject, side) == Sums {}
}

proof fn same_sums(rows: [Row], subject: Subject, others: [Row], other: Subject, side: Side) {
  require rows.size == others.size
  require every at in 0..rows.size {
    rows[at].packages == others[at].packages and rows[at].grams == others[at].grams
  }

  require every at in 0..rows.size {
    is_on(rows[at], subject, side) == is_on(others[at], other, side)
  }

  claim sums_on(rows, subject, side) == sums_on(others, other, side)

  if rows.size > 0 {
    same_sums(rows[..rows.size - 1], subject, others[..rows.size - 1], other, side)
  }
}

proof fn worse_is_unsafe(
  fix: Fix,
  rows: [Row],
  subject: Subject,
  before: Balance,
  after: Balance,
  tolerance: Tolerance,
) {
  require adds_up(before, rows, subject), adds_up(after, fixed(rows, fix), subject)
  require has_no_negative(before), has_no_negative(after)
  require is_worse(subject.comparison, before, after, tolerance)
  claim not is_safe_fix(fix, rows, tolerance)

  prove any problem in Problem.all {
    gap_in(fixed(rows, fix), subject, problem, tolerance)
      > gap_in(rows, subject, problem, tolerance)
  }
}

proof fn worse_destination_is_unsafe(
  destination: Destination,
  source: Source,
  run: Run,
  rows: [Row],
  after: Balance,
  tolerance: Tolerance,
) {
  require is_entry(run, rows),
    is_source(source, run, rows),
    after == destination.balance.plus(source.moved)
  require is_worse(source.rest.comparison, destination.balance, after, tolerance)
  claim not is_safe_destination(destination, source, run, rows, tolerance)

  if not is_safe_destination(destination, source, run, rows, tolerance) { return }
  subject = with_text(source.rest, run.reference, destination.text)
  totals_after_text(run, rows, destination.text, subject, :earlier)
  totals_after_text(run, rows, destination.text, subject, :later)
  worse_is_unsafe(
    text_fix(run, rows, destination.text),
    rows,
    subject,
    destination.balance,
    after,
    tolerance,
  )
}

spec fn is_opening(
  to: Text,
  openings: Openings,
  source: Source,
  run: Run,
  rows: [Row],
  tolerance: Tolerance,
) -> Bool {
  (any each in openings.short {
    each.text == to and is_safe_destination(each, source, run, rows, tolerance)
  })
    or any each in openings.linked.all {
      each.text == to
        and room_on(source.side(), each.balance, tolerance) >= source.grams()
        and is_safe_destination(each, source, run, rows, tolerance)
    }
}

proof fn safe_text_is_an_opening(
  to: Text,
  source: Source,
  run: Run,
  rows: [Row],
  headroom: Headroom,
  shortages: Shortages,
  tolerance: Tolerance,
) {
  require is_entry(run, rows), is_source(source, run, rows), is_safe_text(to, run, rows, tolerance)
  require rows.size <= max_rows, headroom.lists(rows, run.reference, to)
  require are_shortages(shortages, rows, run.reference, tolerance)
  claim is_opening(to, Openings(source, headroom, shortages), source, run, rows, tolerance)

  left = with_text(source.rest, run.reference, rows[run.start].text(run.reference))
  entry_is_on_one_side(run, rows, left, source.moved)

  subject = with_text(source.rest, run.reference, to)
  balance = balance_of(rows, subject)
  after = balance.plus(source.moved)
  destination = Destination { text: to, balance }
  if is_worse(subject.comparison, balance, after, tolerance) {
    worse_destination_is_unsafe(destination, source, run, rows, after, tolerance)
  }

  prove not is_worse(subject.comparison, balance, after, tolerance)
  prove with_text(subject, run.reference, "") == source.rest
  if is_short(source.side(), subject.comparison, balance, tolerance) {
    short = if source.side() == :earlier { shortages.earlier } else { shortages.later }
    prove is_listed(subject, short, rows, run.reference)
  } else {
    prove not source.is_counted() and is_linked(rows, subject)
    prove any row in rows { is_uncounted(row) } by {
      uncounted_has_a_line(rows[run.start..run.end], left, source.side())
    }

    prove source.grams() <= room_on(source.side(), balance, tolerance)
    prove is_listed(subject, headroom.linked, rows, run.reference)
  }
}

proof fn uncounted_has_a_line(rows: [Row], subject: Subject, side: Side) {
  require subject.comparison.part == :line
  require rows_on(rows, subject, side) > 0, packages_on(rows, subject, side) <= 0
  claim any row in rows { is_uncounted(row) }
}

// A text that clears something is a new one, and either it or the old one is part of a mismatch.
proof fn contender_is_suspect(run: Run, rows: [Row], to: Text, tolerance: Tolerance) {
  require is_entry(run, rows), is_contender(text_fix(run, rows, to), rows, tolerance)

  spec from = rows[run.start].text(run.reference)
  claim is_safe_text(to, run, rows, tolerance)
  claim any each: Mismatch {
    text = text_in(each.subject, run.reference)
    gap_in(rows, each.subject, each.problem, tolerance) > 0
      and depends_on(each.subject.comparison, run.reference)
      and (text == from or text == to)
  }

  fix = text_fix(run, rows, to)
  if to == from {
    prove every at in 0..rows.size { fixed_row(rows[at], fix) == rows[at] }
  }

  prove every each: Mismatch {
    text = text_in(each.subject, run.reference)
    if clears(fix, each, rows, tolerance) {
      depends_on(each.subject.comparison, run.reference) and (text == from or text == to)
    }
  } by {
    totals_after_text(run, rows, to, each.subject, :earlier)
    totals_after_text(run, rows, to, each.subject, :later)
  }
}

proof fn texts_cover(
  run: Run,
  rows: [Row],
  tolerance: Tolerance,
  texts: [Text],
  proposals: [Proposal],
) {
  require is_entry(run, rows), proposals.size == texts.size

  spec first = rows[run.start]

  require every at, to in texts { proposals[at] == proposal_of(run, first, to) }
  require every to: Text {
    if is_contender(text_fix(run, rows, to), rows, tolerance)
        and is_safe_text(to, run, rows, tolerance) {
      texts.has(to)
    }
  }

  claim are_sound(proposals, rows, tolerance)
  claim covers(proposals, rows, first, run.reference.field, tolerance)

  prove every each in proposals {
    is_of_entry(each, rows) and stands_for_range(each, rows, tolerance)
  } by {
    text_is_sound(each, rows, tolerance)
  }

  prove every fix: Fix {
    if fix.entry.field == run.reference.field
        and feeds(fix.entry, first)
        and is_contender(fix, rows, tolerance) {
      is_offered(fix, proposals, rows)
    }
  } by {
    prove is_valid(fix.value, fix.entry.field)
    if fix.value is :text(to) {
      contender_is_suspect(run, rows, to, tolerance)
      prove offers(proposal_of(run, first, to), fix, rows)
    }
  }
}

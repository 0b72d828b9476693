// The rule about two calls: make a suggested correction in the papers, and check them again.

import ./rail_check { Report, is_reported, mismatches_in, reconcile, reports_just_the_gaps }
import ./src/actions { Correction }
import ./src/corrections { explains_what_it_clears, is_safe, shows }
import ./src/entries { documents_of, has_place, is_valid, size_of, size_of_first, size_of_part }
import ./src/entries { value_at }
import ./src/fixes { Fix, explained_by, feeds, fixed, fixed_row, is_safe_fix }
import ./src/papers { Entry, Field, Kind, Papers, Part, Place, Refusal, max_rows }
import ./src/reading { is_before, is_deserved, is_read_from, is_reading, value_in }
import ./src/rows { Row, read_rows }
import ./src/tolerance { Tolerance }
import ./src/trial { is_harmless }

// Whether the corrected papers differ from the others only by the fix.
spec fn is_retyped(corrected: Papers, papers: Papers, fix: Fix) -> Bool {
  has_same_shape(corrected, papers) and every entry: Entry {
    value_at(corrected, entry)
      == if entry == fix.entry { some(fix.value) } else { value_at(papers, entry) }
  }
}

spec fn has_same_shape(one: Papers, other: Papers) -> Bool {
  (every kind: Kind { documents_of(one, kind) == documents_of(other, kind) })
    and every kind: Kind, document: Int, part: Part {
      size_of_part(one, kind, document, part) == size_of_part(other, kind, document, part)
    }
}

// Whether the second report has just those discrepancies of the first that aren't explained.
spec fn is_what_remains(after: Report, before: Report, explains: [Size]) -> Bool {
  (every found in after.discrepancies { is_reported(before, found.subject, found.problem) })
    and every at, found in before.discrepancies {
      is_reported(after, found.subject, found.problem) == not explains.has(at)
    }
}

// **Safe corrections.** The corrected papers are accepted, what was explained is gone, nothing new
// appears and nothing gets bigger.
pub proof fn a_correction_does_what_it_says(
  papers: Papers,
  tolerance: Tolerance,
  correction: Correction,
  fix: Fix,
  corrected: Papers,
) {
  require shows(correction, fix), is_retyped(corrected, papers, fix)

  claim if reconcile(papers, tolerance.grams, tolerance.share) returns before
      and before.corrections.has(correction) {
    is_what_remains(
      reconcile(corrected, tolerance.grams, tolerance.share),
      before,
      correction.explains,
    ) and is_harmless(read_rows(papers), read_rows(corrected), tolerance)
  } by {
    before = reconcile(papers, tolerance.grams, tolerance.share)
    rows = read_rows(papers)
    prove is_safe(correction, rows, mismatches_in(before), tolerance)
    prove is_safe_fix(fix, rows, tolerance)
    fixed_rows_are_a_reading(rows, papers, corrected, fix)
    same_shape_is_same_size(corrected, papers)
    prove every refusal: Refusal { not is_deserved(refusal, corrected) } by {
      readable_is_accepted(fixed(rows, fix), corrected, refusal)
    }

    only_one_reading(read_rows(corrected), fixed(rows, fix), corrected)
    the_rest_remains(
      reconcile(corrected, tolerance.grams, tolerance.share),
      before,
      correction,
      fix,
      rows,
      tolerance,
    )
  }
}

proof fn the_rest_remains(
  after: Report,
  before: Report,
  correction: Correction,
  fix: Fix,
  rows: [Row],
  tolerance: Tolerance,
) {
  spec reported = mismatches_in(before)

  require is_safe(correction, rows, reported, tolerance), shows(correction, fix)
  require reports_just_the_gaps(before, rows, tolerance),
    reports_just_the_gaps(after, fixed(rows, fix), tolerance)

  claim is_what_remains(after, before, correction.explains)

  prove is_safe_fix(fix, rows, tolerance)
    and correction.explains == explained_by(fix, rows, reported, tolerance)
  explains_what_it_clears(fix, rows, reported, tolerance)
}

proof fn fixed_rows_are_a_reading(rows: [Row], papers: Papers, corrected: Papers, fix: Fix) {
  require is_reading(rows, papers),
    is_retyped(corrected, papers, fix),
    is_valid(fix.value, fix.entry.field)
  claim is_reading(fixed(rows, fix), corrected)

  prove every row in rows { is_read_from(fixed_row(row, fix), corrected) }
}

proof fn only_one_reading(one: [Row], other: [Row], papers: Papers) {
  require is_reading(one, papers), is_reading(other, papers)
  claim one == other

  has_every_row(one, other, papers)
  same_members_sorted(one, other, (a, b) => is_before(a.place, b.place))
}

proof fn has_every_row(rows: [Row], others: [Row], papers: Papers) {
  require is_reading(rows, papers), is_reading(others, papers)
  claim every other in others { rows.has(other) } by {
    prove every row in rows {
      if row.place == other.place { row == other }
    } by {
      only_one_row(row, other, papers)
    }
  }
}

proof fn only_one_row(one: Row, other: Row, papers: Papers) {
  require is_read_from(one, papers), is_read_from(other, papers), one.place == other.place
  claim one == other

  prove every field in Field.all { value_in(one, field) == value_in(other, field) }
}

proof fn readable_is_accepted(rows: [Row], papers: Papers, refusal: Refusal) {
  require is_reading(rows, papers), size_of(papers) <= max_rows
  claim not is_deserved(refusal, papers)

  if refusal is :blank(entry) | :out_of_range(entry) and is_deserved(refusal, papers) {
    place = first_fed(entry, papers)
    prove every row in rows {
      if row.place == place { feeds(entry, row) }
    }
  }
}

// The first line or seal that takes a field from the entry.
spec fn first_fed(entry: Entry, papers: Papers) -> Place {
  if entry.place.part != :heading { return entry.place }
  line = Place { ..entry.place, part: :line }
  old_seal = Place { ..entry.place, part: :old_seal }
  if has_place(papers, line) { return line }
  if has_place(papers, old_seal) { old_seal } else { Place { ..entry.place, part: :new_seal } }
}

proof fn same_shape_is_same_size(one: Papers, other: Papers) {
  require has_same_shape(one, other)
  claim size_of(one) == size_of(other)

  prove every kind: Kind, count: Size {
    size_of_first(one, kind, count) == size_of_first(other, kind, count)
  }
}

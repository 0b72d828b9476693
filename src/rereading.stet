// Lemmas that the rows of the corrected papers are those that a correction was tried on.

import ./actions { NewLine, Swap }
import ./amended { across, closed_up, counterpart, has_same_shape, is_extended, is_line_for }
import ./amended { is_retyped, is_struck, is_swapped }
import ./comparisons { Problem, Side, Subject }
import ./edits { can_be_added, is_within, moves_what_is_there, new_row, struck }
import ./edits { swapped, swapped_row }
import ./entries {
  Value, documents_of, has_place, is_valid, size_of, size_of_first, size_of_part, value_at,
}
import ./fixes { Fix, feeds, fixed, fixed_row, holds }
import ./papers { Entry, Field, Kind, Papers, Part, Place, Refusal, max_rows }
import ./reading {
  has_field, has_row_at, is_before, is_deserved, is_read_from, is_reading, is_tidy,
}
import ./reading { source_of, value_in }
import ./rows { Row }
import ./rules { gap_in, grams_on, packages_on, rows_on }
import ./tolerance { Tolerance }

// Whether the rows are a reading of the papers, in any order.
pub spec fn are_rows_of(rows: [Row], papers: Papers) -> Bool {
  rows.all_distinct(row => row.place)
    and (every row in rows { is_read_from(row, papers) })
    and every place: Place {
      if has_place(papers, place) { has_row_at(rows, place) }
    }
}

pub spec fn have_same_gaps(one: [Row], other: [Row], tolerance: Tolerance) -> Bool {
  every subject: Subject, problem: Problem {
    gap_in(one, subject, problem, tolerance) == gap_in(other, subject, problem, tolerance)
  }
}

spec fn have_same_totals(one: [Row], other: [Row], subject: Subject, side: Side) -> Bool {
  rows_on(one, subject, side) == rows_on(other, subject, side)
    and packages_on(one, subject, side) == packages_on(other, subject, side)
    and grams_on(one, subject, side) == grams_on(other, subject, side)
}

pub proof fn fixed_rows_are_a_reading(rows: [Row], papers: Papers, corrected: Papers, fix: Fix) {
  require is_reading(rows, papers),
    is_retyped(corrected, papers, fix),
    is_valid(fix.value, fix.entry.field)
  claim is_reading(fixed(rows, fix), corrected)

  prove every row in rows { is_read_from(fixed_row(row, fix), corrected) }
}

pub proof fn only_one_reading(one: [Row], other: [Row], papers: Papers) {
  require is_reading(one, papers), is_reading(other, papers)
  claim one == other

  has_every_row(one, other, papers)
  same_members_sorted(one, other, (a, b) => is_before(a.place, b.place))
}

proof fn has_every_row(rows: [Row], others: [Row], papers: Papers) {
  require are_rows_of(rows, papers), are_rows_of(others, papers)
  claim every other in others { rows.has(other) } by {
    prove every row in rows {
      if row.place == other.place { row == other }
    } by {
      only_one_row(row, other, papers)
    }
  }
}

proof fn only_one_row(one: Row, other: Row, papers: Papers) {
  require is_read_from(one, papers), is_read_from(other, papers), one.place == other.place
  claim one == other

  prove every field in Field.all { value_in(one, field) == value_in(other, field) }
}

pub proof fn readable_is_accepted(rows: [Row], papers: Papers, refusal: Refusal) {
  require are_rows_of(rows, papers), size_of(papers) <= max_rows
  claim not is_deserved(refusal, papers)

  if refusal is :blank(entry) | :out_of_range(entry) and is_deserved(refusal, papers) {
    place = first_fed(entry, papers)
    prove every row in rows {
      if row.place == place { feeds(entry, row) }
    }
  }
}

// The first line or seal that takes a field from the entry.
spec fn first_fed(entry: Entry, papers: Papers) -> Place {
  if entry.place.part != :heading { return entry.place }
  line = Place { ..entry.place, part: :line }
  old_seal = Place { ..entry.place, part: :old_seal }
  if has_place(papers, line) { return line }
  if has_place(papers, old_seal) { old_seal } else { Place { ..entry.place, part: :new_seal } }
}

pub proof fn same_shape_is_same_size(one: Papers, other: Papers) {
  require has_same_shape(one, other)
  claim size_of(one) == size_of(other)

  prove every kind: Kind, count: Size {
    size_of_first(one, kind, count) == size_of_first(other, kind, count)
  }
}

pub proof fn order_is_ignored(one: [Row], other: [Row], papers: Papers, tolerance: Tolerance) {
  require are_rows_of(one, papers), are_rows_of(other, papers)
  claim have_same_gaps(one, other, tolerance)

  has_every_row(other, one, papers)

  prove is_permutation(one, other)
}

// Each line and seal has a row of its own, so there are no more of them than rows.
pub proof fn rows_bound_the_size(rows: [Row], papers: Papers) {
  require are_rows_of(rows, papers)
  claim size_of(papers) <= rows.size

  prove every kind: Kind {
    size_of_first(papers, kind, documents_of(papers, kind))
      <= on_first(rows, kind, documents_of(papers, kind))
  } by {
    rows_bound_documents(rows, papers, kind, documents_of(papers, kind))
  }

  kinds_are_apart(rows, papers)
}

spec fn on_first(rows: [Row], kind: Kind, documents: Int) -> Int {
  rows.count(row => row.place.kind == kind and row.place.document < documents)
}

spec fn in_part(rows: [Row], kind: Kind, document: Int, part: Part, count: Int) -> Int {
  rows.count(row => {
    row.place.kind == kind
      and row.place.document == document
      and row.place.part == part
      and row.place.index < count
  })
}

proof fn kinds_are_apart(rows: [Row], papers: Papers) {
  claim on_first(rows, :invoice, papers.invoices.size)
      + on_first(rows, :packing_list, papers.packing_lists.size)
      + on_first(rows, :old_note, papers.old_notes.size)
      + on_first(rows, :tally, papers.tallies.size)
      + on_first(rows, :new_note, papers.new_notes.size)
    <= rows.size
}

proof fn rows_bound_documents(rows: [Row], papers: Papers, kind: Kind, count: Size) {
  require are_rows_of(rows, papers)
  claim size_of_first(papers, kind, count) <= on_first(rows, kind, count)

  if count == 0 { return }
  last = count - 1
  lines = size_of_part(papers, kind, last, :line)
  removed = size_of_part(papers, kind, last, :old_seal)
  applied = size_of_part(papers, kind, last, :new_seal)
  rows_bound_documents(rows, papers, kind, last)
  rows_bound_part(rows, papers, kind, last, :line, lines)
  rows_bound_part(rows, papers, kind, last, :old_seal, removed)
  rows_bound_part(rows, papers, kind, last, :new_seal, applied)
}

proof fn rows_bound_part(
  rows: [Row],
  papers: Papers,
  kind: Kind,
  document: Size,
  part: Part,
  count: Size,
) {
  require are_rows_of(rows, papers), count <= size_of_part(papers, kind, document, part)
  claim count <= in_part(rows, kind, document, part, count)

  if count == 0 { return }
  rows_bound_part(rows, papers, kind, document, part, count - 1)
  one_more_in_part(rows, Place { kind, document, part, index: count - 1 })
}

proof fn one_more_in_part(rows: [Row], place: Place) {
  require has_row_at(rows, place)
  claim in_part(rows, place.kind, place.document, place.part, place.index)
    < in_part(rows, place.kind, place.document, place.part, place.index + 1)
}

pub proof fn swapped_rows_are_read(rows: [Row], papers: Papers, corrected: Papers, swap: Swap) {
  require are_rows_of(rows, papers),
    is_swapped(corrected, papers, swap),
    moves_what_is_there(swap, rows)
  claim are_rows_of(swapped(rows, swap), corrected)

  after = swapped(rows, swap)
  prove every at in 0..rows.size {
    is_read_from(after[at], corrected) and after[at].place == across(rows[at].place, swap)
  } by {
    swapped_row_is_read(rows[at], rows, papers, corrected, swap)
  }

  prove every place: Place { across(across(place, swap), swap) == place }
}

proof fn swapped_row_is_read(row: Row, rows: [Row], papers: Papers, corrected: Papers, swap: Swap) {
  require is_read_from(row, papers), every each in rows { is_read_from(each, papers) }
  require is_swapped(corrected, papers, swap), moves_what_is_there(swap, rows)

  spec after = swapped_row(row, swap)
  claim after.place == across(row.place, swap)
  claim is_read_from(after, corrected)

  prove every entry: Entry, value: Value {
    if holds(rows, entry, value) {
      value_at(papers, entry) == some(value) and is_valid(value, entry.field)
    }
  }

  prove after.place == across(row.place, swap)
  prove has_place(corrected, after.place)
  prove is_tidy(after)
  prove every field: Field {
    if has_field(after.place, field) {
      value_at(papers, counterpart(source_of(after.place, field), swap))
          == some(value_in(after, field))
        and is_valid(value_in(after, field), field)
    }
  }
}

pub spec fn renumbered(rows: [Row], gone: Place) -> [Row] {
  rows.map(row => Row { ..row, place: closed_up(row.place, gone) })
}

pub proof fn numbering_is_ignored(rows: [Row], gone: Place, tolerance: Tolerance) {
  claim have_same_gaps(renumbered(rows, gone), rows, tolerance)

  prove every subject: Subject, side: Side {
    have_same_totals(renumbered(rows, gone), rows, subject, side)
  } by {
    numbering_keeps_totals(rows, gone, subject, side)
  }
}

proof fn numbering_keeps_totals(rows: [Row], gone: Place, subject: Subject, side: Side) {
  claim have_same_totals(renumbered(rows, gone), rows, subject, side)
}

pub proof fn struck_rows_are_read(rows: [Row], papers: Papers, corrected: Papers, gone: Place) {
  require are_rows_of(rows, papers), is_struck(corrected, papers, gone)
  require gone.part != :heading or gone.index == 0

  spec left = struck(rows, gone)
  claim are_rows_of(renumbered(left, gone), corrected)

  prove left.all_distinct(row => row.place)
  prove every row in left { not is_within(row.place, gone) and is_read_from(row, papers) }
  prove every row in left {
    is_read_from(Row { ..row, place: closed_up(row.place, gone) }, corrected)
  } by {
    remaining_row_is_read(row, papers, corrected, gone)
  }

  prove every place: Place {
    if has_place(corrected, place) { has_row_at(renumbered(left, gone), place) }
  } by {
    was = opened_up(place, gone)
    prove has_row_at(rows, was)
  }
}

// Where a place of the corrected papers was before the strike.
spec fn opened_up(place: Place, gone: Place) -> Place {
  require place.document < 1 << 56, place.index < 1 << 56

  if closed_up(place, gone) == place and not is_within(place, gone) { return place }
  if gone.part == :heading { return Place { ..place, document: place.document + 1 } }
  Place { ..place, index: place.index + 1 }
}

proof fn remaining_row_is_read(row: Row, papers: Papers, corrected: Papers, gone: Place) {
  require is_read_from(row, papers),
    is_struck(corrected, papers, gone),
    not is_within(row.place, gone)

  spec after = Row { ..row, place: closed_up(row.place, gone) }
  claim is_read_from(after, corrected)

  prove every field: Field {
    value_at(corrected, source_of(after.place, field))
      == value_at(papers, source_of(row.place, field))
  } by {
    entry = source_of(row.place, field)
    prove source_of(after.place, field) == Entry { ..entry, place: closed_up(entry.place, gone) }
  }
}

pub proof fn extended_rows_are_read(
  rows: [Row],
  papers: Papers,
  corrected: Papers,
  added: NewLine,
  line: Row,
) {
  require are_rows_of(rows, papers), can_be_added(new_row(added, line.grams), rows)
  require is_line_for(added, line, papers), is_extended(corrected, papers, line)
  claim are_rows_of(rows + [line], corrected)

  prove not has_place(papers, line.place)
  prove every row in rows { row.place != line.place and is_read_from(row, corrected) }
  prove is_read_from(line, corrected)
}

pub proof fn index_is_ignored(rows: [Row], line: Row, index: Size, tolerance: Tolerance) {
  spec moved = Row { ..line, place: Place { ..line.place, index } }
  claim have_same_gaps(rows + [moved], rows + [line], tolerance)

  prove every subject: Subject, side: Side {
    have_same_totals(rows + [moved], rows + [line], subject, side)
  }
}

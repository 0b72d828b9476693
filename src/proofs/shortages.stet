part of references

spec fn are_shortages(
  shortages: Shortages,
  rows: [Row],
  reference: Reference,
  tolerance: Tolerance,
) -> Bool {
  lists_the_short(shortages.earlier, :earlier, rows, reference, tolerance)
    and lists_the_short(shortages.later, :later, rows, reference, tolerance)
}

spec fn lists_the_short(
  neighbors: Neighbors,
  side: Side,
  rows: [Row],
  reference: Reference,
  tolerance: Tolerance,
) -> Bool {
  opaque
  every subject: Subject, balance: Balance {
    if depends_on(subject.comparison, reference)
        and adds_up(balance, rows, subject)
        and fits(balance)
        and is_short(side, subject.comparison, balance, tolerance) {
      is_listed(subject, neighbors, rows, reference)
    }
  }
}

spec fn has_text(openings: Openings, text: Text) -> Bool {
  any each in openings.short + openings.linked.all { each.text == text }
}

// Whether the text is safe, and clears a mismatch of the subject or of its neighbor with that text.
spec fn helps_from(
  subject: Subject,
  to: Text,
  run: Run,
  rows: [Row],
  tolerance: Tolerance,
) -> Bool {
  depends_on(subject.comparison, run.reference)
    and is_safe_text(to, run, rows, tolerance)
    and any each: Mismatch {
      clears(text_fix(run, rows, to), each, rows, tolerance)
        and (each.subject == subject or each.subject == with_text(subject, run.reference, to))
    }
}

// A text changes only the subjects that the entry's rows leave, and those that they arrive in.
proof fn help_has_a_source(
  cleared: Mismatch,
  to: Text,
  run: Run,
  rows: [Row],
  tolerance: Tolerance,
) {
  require is_entry(run, rows), is_safe_text(to, run, rows, tolerance)
  require clears(text_fix(run, rows, to), cleared, rows, tolerance)

  spec left = with_text(cleared.subject, run.reference, rows[run.start].text(run.reference))
  spec moving = rows[run.start..run.end]
  claim helps_from(left, to, run, rows, tolerance)
  claim rows_on(moving, left, :earlier) + rows_on(moving, left, :later) > 0

  totals_after_text(run, rows, to, cleared.subject, :earlier)
  totals_after_text(run, rows, to, cleared.subject, :later)
  totals_of_side(moving, left, :earlier)
  totals_of_side(moving, left, :later)
}

spec fn is_one_sided(moved: Balance) -> Bool {
  (moved.earlier.rows > 0 and moved.later == Totals {})
    or (moved.later.rows > 0 and moved.earlier == Totals {})
}

// An entry's rows are all in one document.
proof fn entry_is_on_one_side(run: Run, rows: [Row], subject: Subject, moved: Balance) {
  require is_entry(run, rows)

  spec moving = rows[run.start..run.end]

  require adds_up(moved, moving, subject), is_known(moving, subject)

  claim is_one_sided(moved)

  prove every at in run.start..run.end { rows[at].place.kind == rows[run.start].place.kind }
  totals_of_side(moving, subject, :earlier)
  totals_of_side(moving, subject, :later)
}

// If leaving a subject clears nothing, the rows have to make up a shortage where they arrive.
proof fn help_is_at_a_shortage(
  subject: Subject,
  before: Balance,
  source: Source,
  to: Text,
  run: Run,
  rows: [Row],
  shortages: Shortages,
  tolerance: Tolerance,
) {
  require is_entry(run, rows),
    rows.size <= max_rows,
    are_shortages(shortages, rows, run.reference, tolerance)
  require helps_from(subject, to, run, rows, tolerance),
    adds_up(before, rows, subject),
    fits(before)
  require source.rest == with_text(subject, run.reference, "")

  spec moving = rows[run.start..run.end]
  spec moved = source.moved
  spec destination = with_text(subject, run.reference, to)
  spec balance = balance_of(rows, destination)

  require adds_up(moved, moving, subject), moved.earlier.rows + moved.later.rows > 0
  require has_no_negative(before.minus(moved)),
    not is_better(subject.comparison, before, before.minus(moved), tolerance)

  claim any each in shortages.near(source) { each.text == to and mends(source, each, tolerance) }
  claim is_better(subject.comparison, balance, balance.plus(moved), tolerance)

  fix = text_fix(run, rows, to)
  totals_of_side(moving, subject, :earlier)
  totals_of_side(moving, subject, :later)
  entry_is_on_one_side(run, rows, subject, moved)
  totals_after_text(run, rows, to, subject, :earlier)
  totals_after_text(run, rows, to, subject, :later)
  clearing_is_better(fix, rows, subject, before, before.minus(moved), tolerance)

  totals_after_text(run, rows, to, destination, :earlier)
  totals_after_text(run, rows, to, destination, :later)
  clearing_is_better(fix, rows, destination, balance, balance.plus(moved), tolerance)
  mended_is_listed(source, to, balance, rows, run.reference, shortages, tolerance)
}

proof fn mended_is_listed(
  source: Source,
  to: Text,
  balance: Balance,
  rows: [Row],
  reference: Reference,
  shortages: Shortages,
  tolerance: Tolerance,
) {
  spec destination = with_text(source.rest, reference, to)
  spec comparison = source.rest.comparison

  require are_shortages(shortages, rows, reference, tolerance), is_one_sided(source.moved)
  require depends_on(comparison, reference), text_in(source.rest, reference) == ""
  require adds_up(balance, rows, destination), fits(balance)
  require is_better(comparison, balance, balance.plus(source.moved), tolerance)

  claim any each in shortages.near(source) { each.text == to and mends(source, each, tolerance) }

  // Adding to a side can only help if that side had too little.
  prove is_short(source.side(), comparison, balance, tolerance)
  short = if source.side() == :earlier { shortages.earlier } else { shortages.later }
  prove is_listed(destination, short, rows, reference)
}

spec fn balance_of(rows: [Row], subject: Subject) -> Balance {
  opaque

  require rows.size <= max_rows
  claim adds_up(result, rows, subject) and fits(result)

  Balance { earlier: totals_on(rows, subject, :earlier), later: totals_on(rows, subject, :later) }
}

spec fn totals_on(rows: [Row], subject: Subject, side: Side) -> Totals {
  require rows.size <= max_rows

  proof totals_of_side(rows, subject, side)

  sums = sums_on(rows, subject, side)
  Totals { rows: sums.rows, packages: sums.packages, grams: sums.grams }
}

proof fn clearing_is_better(
  fix: Fix,
  rows: [Row],
  subject: Subject,
  before: Balance,
  after: Balance,
  tolerance: Tolerance,
) {
  require adds_up(before, rows, subject), adds_up(after, fixed(rows, fix), subject)
  require has_no_negative(before), has_no_negative(after), is_safe_fix(fix, rows, tolerance)
  claim every each: Mismatch {
    if each.subject == subject and clears(fix, each, rows, tolerance) {
      is_better(subject.comparison, before, after, tolerance)
    }
  }

  if is_worse(subject.comparison, before, after, tolerance) {
    worse_is_unsafe(fix, rows, subject, before, after, tolerance)
  }
}

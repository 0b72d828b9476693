part of numbers

proof fn feeds_one_row(rows: [Row], at: Int, field: Field) {
  require is_well_formed(rows),
    0 <= at < rows.size,
    rows[at].place.part == :line,
    field is :packages | :grams
  claim is_run_of(Entry { place: rows[at].place, field }, rows, at, at + 1)
}

spec fn is_line(rows: [Row], at: Int) -> Bool {
  is_well_formed(rows) and 0 <= at < rows.size and rows[at].place.part == :line
}

// An exact value differs from a line's own by at most one side's total, and it always agrees.
spec fn is_in_reach(target: Target) -> Bool {
  -max_total <= target.exact <= max_total + max_amount and meets(target.exact, target)
}

spec fn are_in_reach(targets: [Target]) -> Bool {
  every target in targets { is_in_reach(target) }
}

spec fn meets(value: Int, target: Target) -> Bool { target.span.low <= value <= target.span.high }

spec fn miss(value: Int, target: Target) -> Int {
  if meets(value, target) { 0 } else { max(value - target.exact, target.exact - value) }
}

spec fn is_no_worse(value: Int, targets: [Target], current: Int) -> Bool {
  0 <= value <= max_amount
    and every target in targets { miss(value, target) <= miss(current, target) }
}

// Whether all the values that the change offers are no worse, and meet the same targets.
spec fn is_even(change: NumberChange, targets: [Target], current: Int) -> Bool {
  change.from == current
    and change.lowest <= change.to <= change.highest
    and is_no_worse(change.lowest, targets, current)
    and is_no_worse(change.highest, targets, current)
    and every target in targets {
      (meets(change.lowest, target) and meets(change.highest, target))
        or target.span.high < change.lowest
        or change.highest < target.span.low
    }
}

spec fn total_on(rows: [Row], subject: Subject, side: Side, measure: Measure) -> Int {
  if measure == :packages {
    packages_on(rows, subject, side)
  } else {
    grams_on(rows, subject, side)
  }
}

// Whether the comparison sets the row's count or weight against anything.
spec fn is_compared(comparison: Comparison, rows: [Row], row: Row, measure: Measure) -> Bool {
  opaque
  side = side_of(row, comparison) else return false
  (measure == :grams or comparison.is_full)
    and rows_on(rows, subject_of(row, comparison), opposite(side)) > 0
}

// Whether the target says just what its comparison asks of the row's count or weight.
spec fn is_target(
  target: Target,
  rows: [Row],
  row: Row,
  measure: Measure,
  tolerance: Tolerance,
) -> Bool {
  opaque
  side = side_of(row, target.comparison) else return false
  subject = subject_of(row, target.comparison)
  other = total_on(rows, subject, opposite(side), measure)
  rest = total_on(rows, subject, side, measure) - measure.of(row)
  is_compared(target.comparison, rows, row, measure)
    and target.exact == other - rest
    and every value: Int {
      meets(value, target) == agrees(rest + value, other, side, measure, tolerance)
    }
}

spec fn agrees(own: Int, other: Int, side: Side, measure: Measure, tolerance: Tolerance) -> Bool {
  if measure == :packages { return own == other }
  if side == :earlier { return weights_agree(own, other, tolerance) }
  weights_agree(other, own, tolerance)
}

spec fn are_targets(
  targets: [Target],
  rows: [Row],
  row: Row,
  measure: Measure,
  tolerance: Tolerance,
) -> Bool {
  has_all = every comparison: Comparison {
    if is_compared(comparison, rows, row, measure) {
      any target in targets { target.comparison == comparison }
    }
  }

  has_all and every target in targets { is_target(target, rows, row, measure, tolerance) }
}

spec fn fix_of(row: Row, measure: Measure, value: Amount) -> Fix {
  Fix { entry: Entry { place: row.place, field: measure.field }, value: :number(value) }
}

// Whether the row's count or weight has a part in this way of disagreeing.
spec fn bears_on(
  subject: Subject,
  problem: Problem,
  rows: [Row],
  row: Row,
  measure: Measure,
) -> Bool {
  problem == measure.problem
    and subject == subject_of(row, subject.comparison)
    and is_compared(subject.comparison, rows, row, measure)
}

proof fn totals_after_number(
  rows: [Row],
  at: Int,
  measure: Measure,
  value: Amount,
  subject: Subject,
  side: Side,
) {
  require is_line(rows, at)

  spec row = rows[at]
  spec after = fixed(rows, fix_of(row, measure, value))
  spec rise = if is_on(row, subject, side) { value - measure.of(row) } else { 0 }
  claim rows_on(after, subject, side) == rows_on(rows, subject, side)
  claim packages_on(after, subject, side)
    == packages_on(rows, subject, side) + (if measure == :packages { rise } else { 0 })
  claim grams_on(after, subject, side)
    == grams_on(rows, subject, side) + (if measure == :grams { rise } else { 0 })

  changed = with_value(row, measure.field, :number(value))
  prove after == rows.with_item_at(at, changed)
  prove is_on(changed, subject, side) == is_on(row, subject, side)
}

// Where a number has a part, the gap is how far it misses the target.
proof fn gap_is_miss(
  rows: [Row],
  at: Int,
  measure: Measure,
  tolerance: Tolerance,
  value: Amount,
  target: Target,
) {
  require is_line(rows, at), is_target(target, rows, rows[at], measure, tolerance)

  spec row = rows[at]
  spec subject = subject_of(row, target.comparison)
  spec after = fixed(rows, fix_of(row, measure, value))
  claim gap_in(rows, subject, measure.problem, tolerance) == miss(measure.of(row), target)
  claim gap_in(after, subject, measure.problem, tolerance) == miss(value, target)
  claim meets(target.exact, target)

  totals_after_number(rows, at, measure, value, subject, :earlier)
  totals_after_number(rows, at, measure, value, subject, :later)
  totals_of_side(rows, subject, :earlier)
  totals_of_side(rows, subject, :later)
  is_on_own_subject(row, subject, :earlier)
  is_on_own_subject(row, subject, :later)
  unfold is_compared(target.comparison, rows, row, measure)
}

proof fn other_gaps_stay(
  rows: [Row],
  at: Int,
  measure: Measure,
  tolerance: Tolerance,
  value: Amount,
  subject: Subject,
  problem: Problem,
) {
  require is_line(rows, at)

  spec row = rows[at]
  spec after = fixed(rows, fix_of(row, measure, value))
  claim bears_on(subject, problem, rows, row, measure)
    or gap_in(after, subject, problem, tolerance) == gap_in(rows, subject, problem, tolerance)

  totals_after_number(rows, at, measure, value, subject, :earlier)
  totals_after_number(rows, at, measure, value, subject, :later)
  is_on_own_subject(row, subject, :earlier)
  is_on_own_subject(row, subject, :later)
}

proof fn safe_if_no_worse(
  rows: [Row],
  at: Int,
  measure: Measure,
  tolerance: Tolerance,
  targets: [Target],
  value: Amount,
) {
  require is_line(rows, at), are_targets(targets, rows, rows[at], measure, tolerance)

  spec row = rows[at]
  spec fix = fix_of(row, measure, value)
  claim is_safe_fix(fix, rows, tolerance) == is_no_worse(value, targets, measure.of(row))

  prove every target in targets {
    subject = subject_of(row, target.comparison)
    gap_in(rows, subject, measure.problem, tolerance) == miss(measure.of(row), target)
      and gap_in(fixed(rows, fix), subject, measure.problem, tolerance) == miss(value, target)
  } by {
    gap_is_miss(rows, at, measure, tolerance, value, target)
  }

  if is_no_worse(value, targets, measure.of(row)) {
    prove every subject: Subject, problem: Problem {
      gap_in(fixed(rows, fix), subject, problem, tolerance)
        <= gap_in(rows, subject, problem, tolerance)
    } by {
      other_gaps_stay(rows, at, measure, tolerance, value, subject, problem)
    }
  }
}

spec fn mismatch_of(target: Target, row: Row, measure: Measure) -> Mismatch {
  Mismatch { subject: subject_of(row, target.comparison), problem: measure.problem }
}

proof fn clears_what_it_meets(
  rows: [Row],
  at: Int,
  measure: Measure,
  tolerance: Tolerance,
  targets: [Target],
  value: Amount,
) {
  require is_line(rows, at), are_targets(targets, rows, rows[at], measure, tolerance)

  spec row = rows[at]
  spec fix = fix_of(row, measure, value)
  claim every target in targets {
    clears(fix, mismatch_of(target, row, measure), rows, tolerance)
      == (meets(value, target) and not meets(measure.of(row), target))
  } by {
    gap_is_miss(rows, at, measure, tolerance, value, target)
  }

  claim every each: Mismatch {
    if clears(fix, each, rows, tolerance) {
      any target in targets { each == mismatch_of(target, row, measure) }
    }
  } by {
    other_gaps_stay(rows, at, measure, tolerance, value, each.subject, each.problem)
  }
}

proof fn change_is_sound(
  rows: [Row],
  at: Size,
  measure: Measure,
  tolerance: Tolerance,
  targets: [Target],
  change: NumberChange,
) {
  require is_line(rows, at), are_targets(targets, rows, rows[at], measure, tolerance)
  require is_even(change, targets, measure.of(rows[at]))

  spec proposal = proposal_of(at, measure, change)
  claim is_of_entry(proposal, rows) and stands_for_range(proposal, rows, tolerance)

  feeds_one_row(rows, at, measure.field)
  tried = fix_of(rows[at], measure, change.to)
  prove proposed(proposal, rows) == tried
  prove every value: Value {
    if allows(:number(change), value) {
      is_safe_fix(Fix { ..tried, value }, rows, tolerance)
        and clears_the_same(Fix { ..tried, value }, tried, rows, tolerance)
    }
  } by {
    if value is :number(number) {
      safe_if_no_worse(rows, at, measure, tolerance, targets, number)
      prove every each: Mismatch {
        clears(fix_of(rows[at], measure, number), each, rows, tolerance)
          == clears(tried, each, rows, tolerance)
      } by {
        clears_what_it_meets(rows, at, measure, tolerance, targets, number)
        clears_what_it_meets(rows, at, measure, tolerance, targets, change.to)
      }
    }
  }
}

spec fn meets_all_that(value: Int, other: Int, targets: [Target]) -> Bool {
  every target in targets {
    if meets(other, target) { meets(value, target) }
  }
}

spec fn is_narrowed(span: Span, whole: Span, targets: [Target]) -> Bool {
  span.low == whole.low
    and span.low <= span.high <= whole.high
    and meets_all_that(span.high, span.low, targets)
    and (span.high == whole.high
      or any target in targets { meets(span.low, target) and span.high == target.span.high })
}

// What a contender's value comes to, in terms of the targets.
spec fn is_peak(value: Int, targets: [Target], current: Int) -> Bool {
  is_no_worse(value, targets, current)
    and (any target in targets { meets(value, target) and not meets(current, target) })
    and is_unbeaten(value, targets, current)
}

spec fn is_unbeaten(value: Int, targets: [Target], current: Int) -> Bool {
  opaque
  every rival: Int {
    if is_no_worse(rival, targets, current) and meets_all_that(rival, value, targets) {
      meets_all_that(value, rival, targets)
    }
  }
}

spec fn is_in_some(value: Int, changes: [NumberChange]) -> Bool {
  any change in changes { change.lowest <= value <= change.highest }
}

spec fn is_highest_met(target: Target, value: Int, targets: [Target]) -> Bool {
  meets(value, target)
    and every other in targets { other.span.low <= target.span.low or not meets(value, other) }
}

proof fn some_target_is_highest(value: Int, targets: [Target]) {
  require any target in targets { meets(value, target) }
  claim any target in targets { is_highest_met(target, value, targets) }

  rest = targets[1..]
  if any target in rest { meets(value, target) } { some_target_is_highest(value, rest) }
}

// The probe for the highest target that a peak meets finds that peak, and isn't passed over.
proof fn peak_is_in_span(
  value: Int,
  target: Target,
  targets: [Target],
  missed: [Target],
  current: Int,
  near: Span,
  span: Span,
) {
  require is_peak(value, targets, current), is_highest_met(target, value, missed)
  require every each in targets { meets(current, each) or missed.has(each) }
  require are_in_reach(targets), every each in missed { targets.has(each) }
  require target.span.low <= near.low <= value <= near.high, is_narrowed(span, near, missed)
  require is_no_worse(near.low, targets, current), is_no_worse(near.high, targets, current)
  claim value <= span.high and every other in missed { not span.low < other.span.low <= span.high }

  // The probe meets all that the peak does. Nothing beats a peak, so they meet the same targets.
  prove meets_all_that(near.low, value, targets)
}

proof fn contender_is_peak(
  rows: [Row],
  at: Int,
  measure: Measure,
  tolerance: Tolerance,
  targets: [Target],
  value: Amount,
) {
  require is_line(rows, at), are_targets(targets, rows, rows[at], measure, tolerance)

  spec row = rows[at]
  spec fix = fix_of(row, measure, value)

  require is_contender(fix, rows, tolerance)

  claim is_peak(value, targets, measure.of(row))

  safe_if_no_worse(rows, at, measure, tolerance, targets, value)
  prove every each: Mismatch {
    if clears(fix, each, rows, tolerance) { not meets_all_that(measure.of(row), value, targets) }
  } by {
    clears_what_it_meets(rows, at, measure, tolerance, targets, value)
  }

  prove every rival: Int {
    if is_no_worse(rival, targets, measure.of(row)) and meets_all_that(rival, value, targets) {
      meets_all_that(value, rival, targets)
    }
  } by {
    meeting_more_outdoes(rows, at, measure, tolerance, targets, value, rival)
  }
}

proof fn meeting_more_outdoes(
  rows: [Row],
  at: Int,
  measure: Measure,
  tolerance: Tolerance,
  targets: [Target],
  value: Amount,
  rival: Amount,
) {
  require is_line(rows, at), are_targets(targets, rows, rows[at], measure, tolerance)

  spec row = rows[at]
  spec fix = fix_of(row, measure, value)
  spec better = fix_of(row, measure, rival)

  require is_no_worse(value, targets, measure.of(row)), is_no_worse(rival, targets, measure.of(row))
  require meets_all_that(rival, value, targets)

  claim meets_all_that(value, rival, targets) or outdoes(better, fix, rows, tolerance)

  safe_if_no_worse(rows, at, measure, tolerance, targets, rival)
  clears_what_it_meets(rows, at, measure, tolerance, targets, value)
  clears_what_it_meets(rows, at, measure, tolerance, targets, rival)
  prove every each: Mismatch {
    clears(better, each, rows, tolerance) or not clears(fix, each, rows, tolerance)
  }
}

proof fn changes_cover(
  rows: [Row],
  at: Size,
  measure: Measure,
  tolerance: Tolerance,
  targets: [Target],
  changes: [NumberChange],
  proposals: [Proposal],
) {
  require is_line(rows, at), are_targets(targets, rows, rows[at], measure, tolerance)
  require every value: Int {
    if is_peak(value, targets, measure.of(rows[at])) { is_in_some(value, changes) }
  }

  require every change in changes { proposals.has(proposal_of(at, measure, change)) }
  claim covers(proposals, rows, rows[at], measure.field, tolerance)

  prove every fix: Fix {
    if fix.entry.field == measure.field
        and feeds(fix.entry, rows[at])
        and is_contender(fix, rows, tolerance) {
      is_offered(fix, proposals, rows)
    }
  } by {
    if fix.value is :number(value) {
      contender_is_peak(rows, at, measure, tolerance, targets, value)
      prove every change in changes {
        if change.lowest <= value <= change.highest {
          offers(proposal_of(at, measure, change), fix, rows)
        }
      }
    }
  }
}

proof fn needs_no_number(
  rows: [Row],
  at: Int,
  measure: Measure,
  mismatches: [Mismatch],
  tolerance: Tolerance,
) {
  require is_line(rows, at), are_mismatches_of(mismatches, rows, tolerance)

  spec row = rows[at]

  require every each in mismatches {
    each.problem != measure.problem or each.subject != subject_of(row, each.subject.comparison)
  }

  claim every fix: Fix {
    if fix.entry.field == measure.field and feeds(fix.entry, row) {
      not is_contender(fix, rows, tolerance)
    }
  } by {
    if fix.value is :number(value) {
      prove every each: Mismatch { not clears(fix, each, rows, tolerance) } by {
        other_gaps_stay(rows, at, measure, tolerance, value, each.subject, each.problem)
      }
    }
  }
}

// What suiting a line's own wagon comes to, in terms of the targets.
spec fn is_closest(value: Int, span: Span, targets: [Target]) -> Bool {
  opaque
  every rival in targets {
    not is_wagon(rival) or any own in targets {
      is_wagon(own) and every other in span.low..=span.high {
        lead = (other - rival.exact).abs() - (value - own.exact).abs()
        lead > 0
          or (lead == 0 and (own.comparison == :tally_to_new or rival.comparison == :old_to_tally))
      }
    }
  }
}

spec fn is_wagon(target: Target) -> Bool { target.comparison is :old_to_tally | :tally_to_new }

spec fn suggests_closest(change: NumberChange, targets: [Target]) -> Bool {
  is_closest(change.to, Span { low: change.lowest, high: change.highest }, targets)
}

proof fn closest_suits_own_wagon(
  change: NumberChange,
  line: Row,
  rows: [Row],
  tolerance: Tolerance,
  targets: [Target],
) {
  require are_targets(targets, rows, line, :grams, tolerance), suggests_closest(change, targets)
  claim suits_own_wagon(change.to, change.lowest, change.highest, line, rows)

  prove every target in targets {
    every grams: Int {
      gap_with(grams, line, subject_of(line, target.comparison), rows) is some(gap)
        and gap == (grams - target.exact).abs()
    }
  }

  prove every comparison: Comparison, grams: Int {
    gap_with(grams, line, subject_of(line, comparison), rows) is none
      or is_compared(comparison, rows, line, :grams)
  }
}

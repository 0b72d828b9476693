part of numbers

proof fn feeds_one_row(rows: [Row], at: Int, field: Field) {
  require is_well_formed(rows),
    0 <= at < rows.size,
    rows[at].place.part == :line,
    field is :packages | :grams
  claim is_run_of(Entry { place: rows[at].place, field }, rows, at, at + 1)
}

spec fn is_line(rows: [Row], at: Int) -> Bool {
  is_well_formed(rows) and 0 <= at < rows.size and rows[at].place.part == :line
}

// A target differs from a line's own value by at most one side's total.
spec fn is_in_reach(target: Int) -> Bool { -max_total <= target <= max_total + max_amount }

spec fn are_in_reach(targets: [Int]) -> Bool {
  every target in targets { is_in_reach(target) }
}

spec fn meets(value: Int, target: Int, slack: Int) -> Bool {
  target - slack <= value <= target + slack
}

spec fn miss(value: Int, target: Int, slack: Int) -> Int {
  if meets(value, target, slack) { 0 } else { max(value - target, target - value) }
}

spec fn is_no_worse(value: Int, targets: [Int], current: Int, slack: Int) -> Bool {
  0 <= value <= max_amount
    and every target in targets { miss(value, target, slack) <= miss(current, target, slack) }
}

// Whether all the values that the change offers are no worse, and meet the same targets.
spec fn is_even(change: NumberChange, targets: [Int], current: Int, slack: Int) -> Bool {
  change.from == current
    and change.lowest <= change.to <= change.highest
    and is_no_worse(change.lowest, targets, current, slack)
    and is_no_worse(change.highest, targets, current, slack)
    and every target in targets {
      (meets(change.lowest, target, slack) and meets(change.highest, target, slack))
        or target + slack < change.lowest
        or change.highest < target - slack
    }
}

spec fn total_on(rows: [Row], subject: Subject, side: Side, measure: Measure) -> Int {
  if measure == :packages {
    packages_on(rows, subject, side)
  } else {
    grams_on(rows, subject, side)
  }
}

// Whether the comparison sets the row's count or weight against anything.
spec fn is_compared(comparison: Comparison, rows: [Row], row: Row, measure: Measure) -> Bool {
  opaque
  side = side_of(row, comparison) else return false
  (measure == :grams or comparison.is_full)
    and rows_on(rows, subject_of(row, comparison), opposite(side)) > 0
}

spec fn exact_value(comparison: Comparison, rows: [Row], row: Row, measure: Measure) -> Int {
  opaque
  side = side_of(row, comparison) else return 0
  subject = subject_of(row, comparison)
  measure.of(row)
    + total_on(rows, subject, opposite(side), measure)
    - total_on(rows, subject, side, measure)
}

spec fn are_targets(targets: [Int], rows: [Row], row: Row, measure: Measure) -> Bool {
  has_all = every comparison: Comparison {
    if is_compared(comparison, rows, row, measure) {
      targets.has(exact_value(comparison, rows, row, measure))
    }
  }

  has_all and every target in targets {
    any comparison: Comparison {
      is_compared(comparison, rows, row, measure)
        and target == exact_value(comparison, rows, row, measure)
    }
  }
}

spec fn fix_of(row: Row, measure: Measure, value: Amount) -> Fix {
  Fix { entry: Entry { place: row.place, field: measure.field }, value: :number(value) }
}

// Whether the row's count or weight has a part in this way of disagreeing.
spec fn bears_on(
  subject: Subject,
  problem: Problem,
  rows: [Row],
  row: Row,
  measure: Measure,
) -> Bool {
  problem == measure.problem
    and subject == subject_of(row, subject.comparison)
    and is_compared(subject.comparison, rows, row, measure)
}

proof fn totals_after_number(
  rows: [Row],
  at: Int,
  measure: Measure,
  value: Amount,
  subject: Subject,
  side: Side,
) {
  require is_line(rows, at)

  spec row = rows[at]
  spec after = fixed(rows, fix_of(row, measure, value))
  spec rise = if is_on(row, subject, side) { value - measure.of(row) } else { 0 }
  claim rows_on(after, subject, side) == rows_on(rows, subject, side)
  claim packages_on(after, subject, side)
    == packages_on(rows, subject, side) + (if measure == :packages { rise } else { 0 })
  claim grams_on(after, subject, side)
    == grams_on(rows, subject, side) + (if measure == :grams { rise } else { 0 })

  changed = with_value(row, measure.field, :number(value))
  prove after == rows.with_item_at(at, changed)
  prove is_on(changed, subject, side) == is_on(row, subject, side)
}

// Where a number has a part, the gap is how far it misses the exact value. Other gaps stay as they
// are.
proof fn gap_after_number(
  rows: [Row],
  at: Int,
  measure: Measure,
  tolerance: Amount,
  value: Amount,
  subject: Subject,
  problem: Problem,
) {
  require is_line(rows, at)

  spec row = rows[at]
  spec before = gap_in(rows, subject, problem, tolerance)
  spec after = gap_in(fixed(rows, fix_of(row, measure, value)), subject, problem, tolerance)
  spec target = exact_value(subject.comparison, rows, row, measure)
  spec slack = measure.slack(tolerance)
  claim if bears_on(subject, problem, rows, row, measure) {
    before == miss(measure.of(row), target, slack) and after == miss(value, target, slack)
  } else {
    after == before
  }

  totals_after_number(rows, at, measure, value, subject, :earlier)
  totals_after_number(rows, at, measure, value, subject, :later)
  totals_of_side(rows, subject, :earlier)
  totals_of_side(rows, subject, :later)
  is_on_own_subject(row, subject, :earlier)
  is_on_own_subject(row, subject, :later)
  unfold is_compared(subject.comparison, rows, row, measure)
  unfold exact_value(subject.comparison, rows, row, measure)
}

proof fn safe_if_no_worse(
  rows: [Row],
  at: Int,
  measure: Measure,
  tolerance: Amount,
  targets: [Int],
  value: Amount,
) {
  require is_line(rows, at), are_targets(targets, rows, rows[at], measure)

  spec row = rows[at]
  spec fix = fix_of(row, measure, value)
  spec slack = measure.slack(tolerance)
  claim is_safe_fix(fix, rows, tolerance) == is_no_worse(value, targets, measure.of(row), slack)

  if is_no_worse(value, targets, measure.of(row), slack) {
    prove every subject: Subject, problem: Problem {
      gap_in(fixed(rows, fix), subject, problem, tolerance)
        <= gap_in(rows, subject, problem, tolerance)
    } by {
      gap_after_number(rows, at, measure, tolerance, value, subject, problem)
    }
  }

  if is_safe_fix(fix, rows, tolerance) {
    prove every comparison: Comparison {
      target = exact_value(comparison, rows, row, measure)
      not is_compared(comparison, rows, row, measure)
        or miss(value, target, slack) <= miss(measure.of(row), target, slack)
    } by {
      gap_after_number(
        rows,
        at,
        measure,
        tolerance,
        value,
        subject_of(row, comparison),
        measure.problem,
      )
    }
  }
}

proof fn clears_what_it_meets(
  rows: [Row],
  at: Int,
  measure: Measure,
  tolerance: Amount,
  value: Amount,
  mismatch: Mismatch,
) {
  require is_line(rows, at)

  spec row = rows[at]
  spec target = exact_value(mismatch.subject.comparison, rows, row, measure)
  spec slack = measure.slack(tolerance)
  claim clears(fix_of(row, measure, value), mismatch, rows, tolerance)
    == (bears_on(mismatch.subject, mismatch.problem, rows, row, measure)
      and meets(value, target, slack)
      and not meets(measure.of(row), target, slack))

  gap_after_number(rows, at, measure, tolerance, value, mismatch.subject, mismatch.problem)
}

proof fn change_is_sound(
  rows: [Row],
  at: Size,
  measure: Measure,
  tolerance: Amount,
  targets: [Int],
  change: NumberChange,
) {
  require is_line(rows, at), are_targets(targets, rows, rows[at], measure)
  require is_even(change, targets, measure.of(rows[at]), measure.slack(tolerance))

  spec proposal = proposal_of(at, measure, change)
  claim is_of_entry(proposal, rows) and stands_for_range(proposal, rows, tolerance)

  feeds_one_row(rows, at, measure.field)
  tried = fix_of(rows[at], measure, change.to)
  prove proposed(proposal, rows) == tried
  prove every value: Value {
    if allows(:number(change), value) {
      is_safe_fix(Fix { ..tried, value }, rows, tolerance)
        and clears_the_same(Fix { ..tried, value }, tried, rows, tolerance)
    }
  } by {
    if value is :number(number) {
      safe_if_no_worse(rows, at, measure, tolerance, targets, number)
      prove every each: Mismatch {
        clears(fix_of(rows[at], measure, number), each, rows, tolerance)
          == clears(tried, each, rows, tolerance)
      } by {
        clears_what_it_meets(rows, at, measure, tolerance, number, each)
        clears_what_it_meets(rows, at, measure, tolerance, change.to, each)
      }
    }
  }
}

spec fn meets_all_that(value: Int, other: Int, targets: [Int], slack: Int) -> Bool {
  every target in targets {
    if meets(other, target, slack) { meets(value, target, slack) }
  }
}

spec fn is_narrowed(span: Span, whole: Span, targets: [Int], slack: Int) -> Bool {
  span.low == whole.low
    and span.low <= span.high <= whole.high
    and meets_all_that(span.high, span.low, targets, slack)
    and (span.high == whole.high or any target in targets {
      meets(span.low, target, slack) and span.high == target + slack
    })
}

// What a contender's value comes to, in terms of the targets.
spec fn is_peak(value: Int, targets: [Int], current: Int, slack: Int) -> Bool {
  is_no_worse(value, targets, current, slack)
    and (any target in targets {
      meets(value, target, slack) and not meets(current, target, slack)
    })
    and is_unbeaten(value, targets, current, slack)
}

spec fn is_unbeaten(value: Int, targets: [Int], current: Int, slack: Int) -> Bool {
  opaque
  every rival: Int {
    if is_no_worse(rival, targets, current, slack)
        and meets_all_that(rival, value, targets, slack) {
      meets_all_that(value, rival, targets, slack)
    }
  }
}

spec fn is_in_some(value: Int, changes: [NumberChange]) -> Bool {
  any change in changes { change.lowest <= value <= change.highest }
}

spec fn is_highest_met(target: Int, value: Int, targets: [Int], slack: Int) -> Bool {
  meets(value, target, slack)
    and every other in targets { other <= target or not meets(value, other, slack) }
}

proof fn some_target_is_highest(value: Int, targets: [Int], slack: Int) {
  require any target in targets { meets(value, target, slack) }
  claim any target in targets { is_highest_met(target, value, targets, slack) }

  rest = targets[1..]
  if any target in rest { meets(value, target, slack) } {
    some_target_is_highest(value, rest, slack)
  }
}

// The probe for the highest target that a peak meets finds that peak, and isn't passed over.
proof fn peak_is_in_span(
  value: Int,
  target: Int,
  targets: [Int],
  missed: [Int],
  current: Int,
  slack: Amount,
  near: Span,
  span: Span,
) {
  require is_peak(value, targets, current, slack), is_highest_met(target, value, missed, slack)
  require every each in targets { meets(current, each, slack) or missed.has(each) }
  require every each in missed { targets.has(each) }
  require target - slack <= near.low <= value <= near.high, is_narrowed(span, near, missed, slack)
  require is_no_worse(near.low, targets, current, slack),
    is_no_worse(near.high, targets, current, slack)
  claim value <= span.high and every other in missed { not span.low < other - slack <= span.high }

  // The probe meets all that the peak does. Nothing beats a peak, so they meet the same targets.
  prove meets_all_that(near.low, value, targets, slack)
}

proof fn contender_is_peak(
  rows: [Row],
  at: Int,
  measure: Measure,
  tolerance: Amount,
  targets: [Int],
  value: Amount,
) {
  require is_line(rows, at), are_targets(targets, rows, rows[at], measure)

  spec row = rows[at]
  spec fix = fix_of(row, measure, value)
  spec slack = measure.slack(tolerance)

  require is_contender(fix, rows, tolerance)

  claim is_peak(value, targets, measure.of(row), slack)

  safe_if_no_worse(rows, at, measure, tolerance, targets, value)
  prove every each: Mismatch {
    if clears(fix, each, rows, tolerance) {
      not meets_all_that(measure.of(row), value, targets, slack)
    }
  } by {
    clears_what_it_meets(rows, at, measure, tolerance, value, each)
  }

  prove every rival: Int {
    if is_no_worse(rival, targets, measure.of(row), slack)
        and meets_all_that(rival, value, targets, slack) {
      meets_all_that(value, rival, targets, slack)
    }
  } by {
    meeting_more_outdoes(rows, at, measure, tolerance, targets, value, rival)
  }
}

proof fn meeting_more_outdoes(
  rows: [Row],
  at: Int,
  measure: Measure,
  tolerance: Amount,
  targets: [Int],
  value: Amount,
  rival: Amount,
) {
  require is_line(rows, at), are_targets(targets, rows, rows[at], measure)

  spec row = rows[at]
  spec fix = fix_of(row, measure, value)
  spec better = fix_of(row, measure, rival)
  spec slack = measure.slack(tolerance)

  require is_no_worse(value, targets, measure.of(row), slack),
    is_no_worse(rival, targets, measure.of(row), slack)
  require meets_all_that(rival, value, targets, slack)

  claim meets_all_that(value, rival, targets, slack) or outdoes(better, fix, rows, tolerance)

  safe_if_no_worse(rows, at, measure, tolerance, targets, rival)
  prove every each: Mismatch {
    clears(better, each, rows, tolerance) or not clears(fix, each, rows, tolerance)
  } by {
    clears_what_it_meets(rows, at, measure, tolerance, value, each)
    clears_what_it_meets(rows, at, measure, tolerance, rival, each)
  }

  prove every comparison: Comparison {
    target = exact_value(comparison, rows, row, measure)
    if is_compared(comparison, rows, row, measure) and meets(rival, target, slack) {
      meets(value, target, slack) or outdoes(better, fix, rows, tolerance)
    }
  } by {
    mismatch = Mismatch { subject: subject_of(row, comparison), problem: measure.problem }
    clears_what_it_meets(rows, at, measure, tolerance, value, mismatch)
    clears_what_it_meets(rows, at, measure, tolerance, rival, mismatch)
  }
}

proof fn changes_cover(
  rows: [Row],
  at: Size,
  measure: Measure,
  tolerance: Amount,
  targets: [Int],
  changes: [NumberChange],
  proposals: [Proposal],
) {
  require is_line(rows, at), are_targets(targets, rows, rows[at], measure)
  require every value: Int {
    if is_peak(value, targets, measure.of(rows[at]), measure.slack(tolerance)) {
      is_in_some(value, changes)
    }
  }

  require every change in changes { proposals.has(proposal_of(at, measure, change)) }
  claim covers(proposals, rows, rows[at], measure.field, tolerance)

  prove every fix: Fix {
    if fix.entry.field == measure.field
        and feeds(fix.entry, rows[at])
        and is_contender(fix, rows, tolerance) {
      is_offered(fix, proposals, rows)
    }
  } by {
    if fix.value is :number(value) {
      contender_is_peak(rows, at, measure, tolerance, targets, value)
      prove every change in changes {
        if change.lowest <= value <= change.highest {
          offers(proposal_of(at, measure, change), fix, rows)
        }
      }
    }
  }
}

proof fn cargo_needs_no_number(
  rows: [Row],
  at: Int,
  measure: Measure,
  mismatches: [Mismatch],
  tolerance: Amount,
) {
  require is_line(rows, at), are_mismatches_of(mismatches, rows, tolerance)

  spec row = rows[at]

  require every each in mismatches {
    (each.subject.invoice, each.subject.item) != (row.invoice, row.item)
  }

  claim every fix: Fix {
    if fix.entry.field == measure.field and feeds(fix.entry, row) {
      not is_contender(fix, rows, tolerance)
    }
  } by {
    if fix.value is :number(value) {
      prove every each: Mismatch { not clears(fix, each, rows, tolerance) } by {
        clears_what_it_meets(rows, at, measure, tolerance, value, each)
      }
    }
  }
}

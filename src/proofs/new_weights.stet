part of numbers

pub spec fn with_line(rows: [Row], line: Row, grams: Amount) -> [Row] {
  rows + [Row { ..line, grams }]
}

// Whether trying the line with the weight `to` is enough. If that does no harm, no weight in the
// range does, and they all clear the same mismatches.
pub spec fn stands_for_weights(
  range: NumberChange,
  line: Row,
  rows: [Row],
  tolerance: Tolerance,
) -> Bool {
  opaque
  tried = with_line(rows, line, range.to)
  range.lowest <= range.to <= range.highest and every grams: Amount {
    if range.lowest <= grams <= range.highest and is_harmless(rows, tried, tolerance) {
      does_as_well(with_line(rows, line, grams), tried, rows, tolerance)
    }
  }
}

pub spec fn does_as_well(after: [Row], tried: [Row], before: [Row], tolerance: Tolerance) -> Bool {
  every subject: Subject, problem: Problem {
    gap = gap_in(after, subject, problem, tolerance)
    gap <= gap_in(before, subject, problem, tolerance)
      and (gap == 0) == (gap_in(tried, subject, problem, tolerance) == 0)
  }
}

proof fn totals_with_line(rows: [Row], line: Row, grams: Amount, subject: Subject, side: Side) {
  spec after = with_line(rows, line, grams)
  spec is_counted = is_on(line, subject, side)
  claim rows_on(after, subject, side)
    == rows_on(rows, subject, side) + (if is_counted { 1 } else { 0 })
  claim packages_on(after, subject, side)
    == packages_on(rows, subject, side) + (if is_counted { line.packages } else { 0 })
  claim grams_on(after, subject, side)
    == grams_on(rows, subject, side) + (if is_counted { grams } else { 0 })

  prove is_on(Row { ..line, grams }, subject, side) == is_counted
}

// Without the line, the gap is what a weight of 0 misses by, or else the cargo wasn't weighed.
proof fn new_gap_is_miss(
  rows: [Row],
  line: Row,
  tolerance: Tolerance,
  grams: Amount,
  target: Target,
) {
  require line.place.part == :line,
    line.grams == 0,
    is_target(target, rows, line, :grams, tolerance)

  spec subject = subject_of(line, target.comparison)
  spec before = gap_in(rows, subject, :weight, tolerance)
  claim before == 0 or before == miss(0, target)
  claim gap_in(with_line(rows, line, grams), subject, :weight, tolerance) == miss(grams, target)

  totals_with_line(rows, line, grams, subject, :earlier)
  totals_with_line(rows, line, grams, subject, :later)
  totals_of_side(rows, subject, :earlier)
  totals_of_side(rows, subject, :later)
  is_on_own_subject(line, subject, :earlier)
  is_on_own_subject(line, subject, :later)
  unfold is_compared(target.comparison, rows, line, :grams)
}

proof fn other_gaps_ignore_weight(
  rows: [Row],
  line: Row,
  tolerance: Tolerance,
  one: Amount,
  other: Amount,
  subject: Subject,
  problem: Problem,
) {
  claim bears_on(subject, problem, rows, line, :grams)
    or gap_in(with_line(rows, line, one), subject, problem, tolerance)
      == gap_in(with_line(rows, line, other), subject, problem, tolerance)

  totals_with_line(rows, line, one, subject, :earlier)
  totals_with_line(rows, line, one, subject, :later)
  totals_with_line(rows, line, other, subject, :earlier)
  totals_with_line(rows, line, other, subject, :later)
  is_on_own_subject(line, subject, :earlier)
  is_on_own_subject(line, subject, :later)
}

proof fn even_range_stands(
  range: NumberChange,
  line: Row,
  rows: [Row],
  tolerance: Tolerance,
  targets: [Target],
) {
  require line.place.part == :line, line.grams == 0
  require are_targets(targets, rows, line, :grams, tolerance),
    are_in_reach(targets),
    is_even(range, targets, 0)
  claim stands_for_weights(range, line, rows, tolerance)

  tried = with_line(rows, line, range.to)
  if not is_harmless(rows, tried, tolerance) { return }
  prove every grams: Amount, subject: Subject, problem: Problem {
    gap = gap_in(with_line(rows, line, grams), subject, problem, tolerance)
    if range.lowest <= grams <= range.highest {
      gap <= gap_in(rows, subject, problem, tolerance)
        and (gap == 0) == (gap_in(tried, subject, problem, tolerance) == 0)
    }
  } by {
    other_gaps_ignore_weight(rows, line, tolerance, grams, range.to, subject, problem)
    if targets.find_where(target => target.comparison == subject.comparison) is some(at) {
      new_gap_is_miss(rows, line, tolerance, grams, targets[at])
      new_gap_is_miss(rows, line, tolerance, range.to, targets[at])
    }
  }
}

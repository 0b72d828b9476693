// Searches for mistyped counts and weights.

part proofs/new_weights, proofs/numbers

import ./actions { NumberChange, allows }
import ./comparisons { Comparison, Problem, Side, Subject, is_on_own_subject, side_of, subject_of }
import ./entries { Value }
import ./fitting { gap_with, suits_own_wagon }
import ./fixes { Fix, clears, clears_the_same, feeds, fixed, is_contender, is_safe_fix, outdoes }
import ./fixes { with_value }
import ./ledger { Ledger, Mismatch, are_mismatches_of }
import ./papers { Amount, Entry, Field, max_amount }
import ./proposals { Proposal, are_sound, covers, covers_first, has_fitted_weight, is_of_entry }
import ./proposals { is_offered, is_run_of, offers, proposed, stands_for_range }
import ./reading { is_well_formed }
import ./rows { Row }
import ./rules { gap_in, grams_on, is_on, max_total, opposite, packages_on, rows_on }
import ./rules { totals_of_side, weights_agree }
import ./spans { Span }
import ./tolerance { Tolerance }
import ./trial { is_harmless }

pub fn propose_numbers(
  ledger: Ledger,
  mismatches: [Mismatch],
  tolerance: Tolerance,
) -> List<Proposal> {
  proved require is_well_formed(ledger.rows), are_mismatches_of(mismatches, ledger.rows, tolerance)
  claim are_sound(result, ledger.rows, tolerance)
  claim covers_first(result, ledger.rows, ledger.rows.size, :packages, tolerance)
  claim covers_first(result, ledger.rows, ledger.rows.size, :grams, tolerance)

  // A number can only clear a mismatch of its own cargo, or of its wagon's whole load.
  cargoes = Set.of(mismatches.map(each => (each.subject.invoice, each.subject.item)))
  loads = mismatches.filter(each => each.subject.comparison.is_whole_load)
  wagons = Set.of(loads.map(each => each.subject.wagon))
  var proposals = List<Proposal>()
  for at, row in ledger.rows {
    if row.place.part != :line { continue }
    if cargoes.has((row.invoice, row.item)) {
      proposals += propose_for(at, :packages, ledger, tolerance)
      proposals += propose_for(at, :grams, ledger, tolerance)
      continue
    }

    proof needs_no_number(ledger.rows, at, :packages, mismatches, tolerance)
    if wagons.has(row.old_wagon) or wagons.has(row.new_wagon) {
      proposals += propose_for(at, :grams, ledger, tolerance)
    } else {
      proof needs_no_number(ledger.rows, at, :grams, mismatches, tolerance)
    }
  }

  proposals
}

// Returns the ranges of weights to try for a line that isn't in the ledger yet. Adding it is like
// retyping a weight of 0, except that it's worth doing even if it mends no weight.
pub fn weights_for_new(line: Row, ledger: Ledger, tolerance: Tolerance) -> List<NumberChange> {
  proved require line.place.part == :line, line.grams == 0
  claim every range in result { stands_for_weights(range, line, ledger.rows, tolerance) }
  claim every range in result {
    suits_own_wagon(range.to, range.lowest, range.highest, line, ledger.rows)
  }

  targets = targets_of(line, :grams, ledger, tolerance)
  ranges = ranges_from_nothing(targets)
  prove every range in ranges {
    stands_for_weights(range, line, ledger.rows, tolerance)
      and suits_own_wagon(range.to, range.lowest, range.highest, line, ledger.rows)
  } by {
    even_range_stands(range, line, ledger.rows, tolerance, targets)
    closest_suits_own_wagon(range, line, ledger.rows, tolerance, targets)
  }

  ranges
}

fn ranges_from_nothing(targets: [Target]) -> List<NumberChange> {
  proved require are_in_reach(targets)
  claim every range in result {
    is_even(range, targets, 0) and suggests_closest(range, targets)
  }

  if targets.is_empty() { return [] }
  safe = safe_span(targets, 0)
  if targets.any(target => not target.span.has(0) and not safe.overlap(target.span).is_empty()) {
    return changes_toward(targets, 0)
  }

  [NumberChange { from: 0, to: closest_fit(safe, targets), lowest: safe.low, highest: safe.high }]
}

table Measure | field: Field | problem: Problem {
  packages    | :packages    | :packages
  grams       | :grams       | :weight
}

fn Measure.of(self, row: Row) -> Amount {
  if self == :packages { row.packages } else { row.grams }
}

// Proposes new values for the count or the weight of one line.
fn propose_for(at: Size, measure: Measure, ledger: Ledger, tolerance: Tolerance) -> List<Proposal> {
  proved require is_line(ledger.rows, at)
  claim are_sound(result, ledger.rows, tolerance)
  claim covers(result, ledger.rows, ledger.rows[at], measure.field, tolerance)

  row = ledger.rows[at]
  targets = targets_of(row, measure, ledger, tolerance)
  changes = changes_toward(targets, measure.of(row))
  prove every change in changes {
    is_of_entry(proposal_of(at, measure, change), ledger.rows)
      and stands_for_range(proposal_of(at, measure, change), ledger.rows, tolerance)
      and has_fitted_weight(proposal_of(at, measure, change), ledger.rows)
  } by {
    change_is_sound(ledger.rows, at, measure, tolerance, targets, change)
    if measure == :grams {
      closest_suits_own_wagon(change, row, ledger.rows, tolerance, targets)
    }
  }

  proposals = changes.map(change => proposal_of(at, measure, change))
  proof changes_cover(ledger.rows, at, measure, tolerance, targets, changes, proposals)
  proposals
}

fn proposal_of(at: Size, measure: Measure, change: NumberChange) -> Proposal {
  Proposal {
    start: at,
    end: at + 1,
    retyping: if measure == :packages { :packages(change) } else { :grams(change) },
  }
}

// What one comparison asks of a line's count or weight: the value that would make it exact, and the
// span of all those that would agree.
type Target { comparison: Comparison, exact: Int, span: Span }

// Returns a target for each comparison of the row's count or weight.
fn targets_of(row: Row, measure: Measure, ledger: Ledger, tolerance: Tolerance) -> List<Target> {
  claim are_targets(result, ledger.rows, row, measure, tolerance) and are_in_reach(result)

  Comparison.all.filter_map(comparison => target_in(comparison, row, measure, ledger, tolerance))
}

fn target_in(
  comparison: Comparison,
  row: Row,
  measure: Measure,
  ledger: Ledger,
  tolerance: Tolerance,
) -> Target? {
  claim (result is not none) == is_compared(comparison, ledger.rows, row, measure)
  claim if result is some(target) { is_target(target, ledger.rows, row, measure, tolerance) }
  claim if result is some(target) { target.comparison == comparison and is_in_reach(target) }

  if measure == :packages and not comparison.is_full { return none }
  side = try side_of(row, comparison)
  balance = ledger.balance(subject_of(row, comparison))
  own = if side == :earlier { balance.earlier } else { balance.later }
  other = if side == :earlier { balance.later } else { balance.earlier }
  if other.rows == 0 { return none }

  shortfall = other.minus(own)
  if measure == :packages {
    count = row.packages + shortfall.packages
    return Target { comparison, exact: count, span: Span { low: count, high: count } }
  }

  exact = row.grams + shortfall.grams
  leeway = tolerance.leeway(side, other.grams)
  Target { comparison, exact, span: Span { low: exact - leeway.under, high: exact + leeway.over } }
}

// Returns a change for each set of missed targets that one value can meet, while it loses none and
// moves away from none that it still misses.
fn changes_toward(targets: [Target], current: Amount) -> List<NumberChange> {
  proved require are_in_reach(targets)
  claim every change in result { is_even(change, targets, current) }
  claim every change in result { suggests_closest(change, targets) }
  claim every value: Int {
    if is_peak(value, targets, current) { is_in_some(value, result) }
  }

  safe = safe_span(targets, current)
  missed = targets.filter(target => not target.span.has(current))

  // Spans that overlap all hold the low end of one of them, so only those values need trying.
  var changes = List<NumberChange>()
  for done, target in missed {
    invariant every value: Int {
      is_due = any tried in missed[..done] { is_highest_met(tried, value, missed) }
      if is_due and is_peak(value, targets, current) { is_in_some(value, changes) }
    }

    near = safe.overlap(target.span)
    probe = near.low
    if not near.has(probe) { continue }
    span = narrowed(near, missed)
    prove every value: Int {
      if is_peak(value, targets, current) and is_highest_met(target, value, missed) {
        span.has(value) and every other in missed { not probe < other.span.low <= span.high }
      }
    } by {
      peak_is_in_span(value, target, targets, missed, current, near, span)
    }

    // If part of the span meets another target too, that target's own probe finds that part.
    if missed.any(other => probe < other.span.low <= span.high) { continue }
    to = closest_fit(span, targets)
    change = NumberChange { from: current, to, lowest: span.low, highest: span.high }
    prove is_even(change, targets, current)
    changes.push_unique(change)
  }

  prove every value: Int {
    if is_peak(value, targets, current) { is_in_some(value, changes) }
  } by {
    some_target_is_highest(value, missed)
  }

  changes
}

// Returns the values that, for each target, either meet it or are no further from it.
fn safe_span(targets: [Target], current: Amount) -> Span {
  proved require are_in_reach(targets)
  claim 0 <= result.low and result.high <= max_amount
  claim every value: Int { result.has(value) == is_no_worse(value, targets, current) }

  var safe = Span { low: 0, high: max_amount }
  for target in targets {
    gap = if target.span.has(current) { 0 } else { (target.exact - current).abs() }
    low = min(target.span.low, target.exact - gap)
    high = max(target.span.high, target.exact + gap)
    safe = safe.overlap(Span { low, high })
  }

  safe
}

// Returns the part of the span that meets every target that its low end does.
fn narrowed(whole: Span, targets: [Target]) -> Span {
  proved require whole.low <= whole.high
  claim is_narrowed(result, whole, targets)

  var span = whole
  for target in targets {
    if target.span.has(whole.low) { span = span.overlap(target.span) }
  }

  span
}

// Returns the value in the span that comes nearest to making the cargo agree in the line's own
// wagon. The cargo's totals would also make the line answer for how the other wagons were weighed.
fn closest_fit(span: Span, targets: [Target]) -> Int {
  proved require are_in_reach(targets), not targets.is_empty()
  proved require 0 <= span.low <= span.high <= max_amount
  claim span.has(result) and is_closest(result, span, targets)

  wagons = targets.filter(target => target.comparison is :old_to_tally | :tally_to_new)
  nearest = wagons.min_by(wagon => {
    (
      (wagon.exact - wagon.exact.clamp(span.low, span.high)).abs(),
      wagon.comparison != :tally_to_new,
    )
  })

  (nearest?.exact else best_overall(targets)).clamp(span.low, span.high)
}

// Returns the value that leaves the smallest differences in its cargo, added together. A whole load
// also has the differences of other cargoes, so it's only a last resort.
fn best_overall(targets: [Target]) -> Int {
  proved require not targets.is_empty()

  of_cargo = targets.filter(target => not target.comparison.is_whole_load)
  fitted: [Target] = if of_cargo.is_empty() { targets } else { of_cargo }
  fitted.map(target => target.exact).sorted()[fitted.size / 2]
}

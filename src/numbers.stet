// Searches for mistyped counts and weights.

part proofs/numbers

import ./comparisons { Comparison, side_of, subject_of }
import ./ledger { Ledger, Mismatch }
import ./papers { Amount, Entry, Field, max_amount }
import ./proposals { NumberChange, Proposal, is_of_entry, is_run_of }
import ./reading { is_well_formed }
import ./rows { Row }

pub fn propose_numbers(
  ledger: Ledger,
  mismatches: [Mismatch],
  tolerance: Amount,
) -> List<Proposal> {
  proved require is_well_formed(ledger.rows)
  claim every each in result { is_of_entry(each, ledger.rows) }

  // A number can only clear a mismatch of its own cargo.
  suspects = Set.of(mismatches.map(each => (each.subject.invoice, each.subject.item)))
  var proposals = List<Proposal>()
  for at, row in ledger.rows {
    invariant every each in proposals { is_of_entry(each, ledger.rows) }

    if row.place.part != :line or not suspects.has((row.invoice, row.item)) { continue }
    proof feeds_one_row(ledger.rows, at, :packages)
    proof feeds_one_row(ledger.rows, at, :grams)
    for change in changes_toward(targets_of(row, :packages, ledger), row.packages, 0) {
      proposals.push(Proposal { start: at, end: at + 1, retyping: :packages(change) })
    }

    for change in changes_toward(targets_of(row, :grams, ledger), row.grams, tolerance) {
      proposals.push(Proposal { start: at, end: at + 1, retyping: :grams(change) })
    }
  }

  proposals
}

type Measure = packages | grams

// For each comparison of the row's count or weight, returns the value that would make it exact.
fn targets_of(row: Row, measure: Measure, ledger: Ledger) -> List<Int> {
  Comparison.all.filter_map(comparison => target_in(comparison, row, measure, ledger))
}

fn target_in(comparison: Comparison, row: Row, measure: Measure, ledger: Ledger) -> Int? {
  if measure == :packages and not comparison.is_full { return none }
  side = try side_of(row, comparison)
  balance = ledger.balance(subject_of(row, comparison))
  own = if side == :earlier { balance.earlier } else { balance.later }
  other = if side == :earlier { balance.later } else { balance.earlier }
  if other.rows == 0 { return none }

  shortfall = other.minus(own)
  if measure == :packages { row.packages + shortfall.packages } else { row.grams + shortfall.grams }
}

// The numbers from low to high, including both. It's empty if low is the greater.
type Span { low: Int, high: Int }

fn Span.has(self, value: Int) -> Bool { @low <= value <= @high }

// Returns the part of the span that's within `reach` of `center`.
fn Span.near(self, center: Int, reach: Int) -> Span {
  Span { low: max(@low, center - reach), high: min(@high, center + reach) }
}

// A target is the value that would make one comparison exact. This returns a change for each set of
// missed targets that one value can meet, while it loses none and moves away from none that's
// missed.
fn changes_toward(targets: [Int], current: Amount, tolerance: Amount) -> List<NumberChange> {
  claim every change in result { change.from == current }

  var safe = Span { low: 0, high: max_amount }
  for target in targets {
    safe = safe.near(target, max((target - current).abs(), tolerance))
  }

  missed = targets.filter(target => (target - current).abs() > tolerance)

  // Spans that overlap all hold the low end of one of them, so only those values need trying.
  var changes = List<NumberChange>()
  for target in missed {
    var span = safe.near(target, tolerance)
    probe = span.low
    if not span.has(probe) { continue }
    for other in missed {
      if (other - probe).abs() <= tolerance { span = span.near(other, tolerance) }
    }

    // If part of the span meets another target too, that target's own probe finds that part.
    if missed.any(other => probe < other - tolerance <= span.high) { continue }
    to = closest_fit(span, targets)
    changes.push_unique(NumberChange { from: current, to, lowest: span.low, highest: span.high })
  }

  changes
}

// Returns the value in the span that leaves the smallest differences, added together.
fn closest_fit(span: Span, targets: [Int]) -> Int {
  median = targets.sorted()[targets.size / 2]
  median.clamp(span.low, span.high)
}

// Tries out a change to some rows, without adding all the others up again. The searches only
// propose corrections, and this decides whether each is safe and what it explains.

import ./comparisons { Balance, Comparison, Problem, Side, Subject }
import ./ledger { Ledger, Mismatch }
import ./papers { max_rows }
import ./rows { Row }
import ./rules { adds_up, fits, gap_in, grams_on, has_no_negative, packages_on, rows_on, sums_fit }
import ./tolerance { Tolerance }

// Returns whether going from one balance to the other creates a mismatch or widens one.
pub fn is_worse(
  comparison: Comparison,
  before: Balance,
  after: Balance,
  tolerance: Tolerance,
) -> Bool {
  proved require has_no_negative(before), has_no_negative(after)

  Problem.all.any(problem => {
    after.gap(comparison, problem, tolerance) > before.gap(comparison, problem, tolerance)
  })
}

// Returns whether going from one balance to the other clears a mismatch, and makes none worse.
pub fn is_better(
  comparison: Comparison,
  before: Balance,
  after: Balance,
  tolerance: Tolerance,
) -> Bool {
  proved require has_no_negative(before), has_no_negative(after)

  not is_worse(comparison, before, after, tolerance) and Problem.all.any(problem => {
    before.gap(comparison, problem, tolerance) > 0
      and after.gap(comparison, problem, tolerance) == 0
  })
}

pub spec fn replaced(rows: [Row], start: Int, end: Int, added: [Row]) -> [Row] {
  rows[..start] + added + rows[end..]
}

// Whether each total changes by what's added, less what's removed.
pub spec fn is_exchange(before: [Row], removed: [Row], added: [Row], after: [Row]) -> Bool {
  every subject: Subject, side: Side {
    rows_on(after, subject, side) + rows_on(removed, subject, side)
        == rows_on(before, subject, side) + rows_on(added, subject, side)
      and packages_on(after, subject, side) + packages_on(removed, subject, side)
        == packages_on(before, subject, side) + packages_on(added, subject, side)
      and grams_on(after, subject, side) + grams_on(removed, subject, side)
        == grams_on(before, subject, side) + grams_on(added, subject, side)
  }
}

pub proof fn replacing_is_exchange(rows: [Row], start: Int, end: Int, added: [Row]) {
  require 0 <= start <= end <= rows.size
  claim is_exchange(rows, rows[start..end], added, replaced(rows, start, end, added))

  prove rows == rows[..start] + rows[start..end] + rows[end..]
}

pub spec fn is_harmless(before: [Row], after: [Row], tolerance: Tolerance) -> Bool {
  every subject: Subject, problem: Problem {
    gap_in(after, subject, problem, tolerance) <= gap_in(before, subject, problem, tolerance)
  }
}

pub spec fn is_cleared(
  mismatch: Mismatch,
  before: [Row],
  after: [Row],
  tolerance: Tolerance,
) -> Bool {
  gap_in(before, mismatch.subject, mismatch.problem, tolerance) > 0
    and gap_in(after, mismatch.subject, mismatch.problem, tolerance) == 0
}

// Returns the mismatches that go away if some of the ledger's rows are removed, and others added.
// Returns none if that would make anything worse.
pub fn cleared_by(
  ledger: Ledger,
  removed: [Row],
  added: [Row],
  corrected: ProofOnly<[Row]>,
  tolerance: Tolerance,
) -> List<Mismatch>? {
  proved require is_exchange(ledger.rows, removed, added, corrected)
  proved require removed.size <= max_rows, added.size <= max_rows, corrected.size <= max_rows

  claim (result is not none) == is_harmless(ledger.rows, corrected, tolerance)
  claim if result is some(found) {
    every each: Mismatch {
      found.has(each) == is_cleared(each, ledger.rows, corrected, tolerance)
    }
  }

  claim if result is some(found) { found.all_distinct(each => each) }

  taken = Ledger.of(removed)
  given = Ledger.of(added)
  var subjects = Set.of(taken.balances.keys()), cleared = List<Mismatch>()
  subjects.extend(given.balances.keys())

  prove every subject: Subject {
    if not subjects.has(subject) { adds_up(ledger.balance(subject), corrected, subject) }
  }

  for subject in subjects {
    invariant cleared.all_distinct(each => each)
    invariant every other: Subject, problem: Problem {
      _rest.has(other)
        or gap_in(corrected, other, problem, tolerance)
          <= gap_in(ledger.rows, other, problem, tolerance)
    }

    invariant every each: Mismatch {
      cleared.has(each)
        == (not _rest.has(each.subject) and is_cleared(each, ledger.rows, corrected, tolerance))
    }

    before = ledger.balance(subject)
    after = before.minus(taken.balance(subject)).plus(given.balance(subject))
    prove adds_up(after, corrected, subject)

    prove fits(after) by { sums_fit(after, corrected, subject) }
    if is_worse(subject.comparison, before, after, tolerance) {
      prove any problem in Problem.all {
        gap_in(corrected, subject, problem, tolerance)
          > gap_in(ledger.rows, subject, problem, tolerance)
      }

      return none
    }

    agreed = newly_agreed(subject, before, after, tolerance)
    prove every each: Mismatch {
      agreed.has(each)
        == (each.subject == subject and is_cleared(each, ledger.rows, corrected, tolerance))
    }

    cleared += agreed
  }

  cleared
}

fn newly_agreed(
  subject: Subject,
  before: Balance,
  after: Balance,
  tolerance: Tolerance,
) -> List<Mismatch> {
  proved require fits(before), fits(after)
  claim result.all_distinct(each => each)
  claim every each: Mismatch {
    result.has(each)
      == (each.subject == subject
        and before.gap(subject.comparison, each.problem, tolerance) > 0
        and after.gap(subject.comparison, each.problem, tolerance) == 0)
  }

  var agreed = List<Mismatch>()
  for problem in Problem.all {
    was_mismatched = before.gap(subject.comparison, problem, tolerance) > 0
    if was_mismatched and after.gap(subject.comparison, problem, tolerance) == 0 {
      agreed.push(Mismatch { subject, problem })
    }
  }

  agreed
}

// Replacing some rows changes each total by what's added, less what's taken out.
pub proof fn totals_after(rows: [Row], start: Int, end: Int, added: [Row], subject: Subject) {
  require 0 <= start <= end <= rows.size

  spec after = replaced(rows, start, end, added)
  spec taken = rows[start..end]
  claim every side: Side {
    rows_on(after, subject, side)
      == rows_on(rows, subject, side)
        - rows_on(taken, subject, side)
        + rows_on(added, subject, side)
  }

  claim every side: Side {
    packages_on(after, subject, side)
      == packages_on(rows, subject, side)
        - packages_on(taken, subject, side)
        + packages_on(added, subject, side)
  }

  claim every side: Side {
    grams_on(after, subject, side)
      == grams_on(rows, subject, side)
        - grams_on(taken, subject, side)
        + grams_on(added, subject, side)
  }

  prove rows == rows[..start] + taken + rows[end..]
}

pub proof fn rest_is_not_negative(rows: [Row], start: Int, end: Int, subject: Subject, side: Side) {
  require 0 <= start <= end <= rows.size

  spec taken = rows[start..end]
  claim rows_on(taken, subject, side) <= rows_on(rows, subject, side)
  claim packages_on(taken, subject, side) <= packages_on(rows, subject, side)
  claim grams_on(taken, subject, side) <= grams_on(rows, subject, side)
}

// Tries out a change to some rows, without adding all the others up again. The searches only
// propose corrections, and this decides whether each is safe and what it explains.

import ./comparisons { Balance, Comparison, Problem }
import ./ledger { Ledger, Mismatch }
import ./papers { Amount }
import ./rows { Row }

// Returns whether going from one balance to the other creates a mismatch or widens one.
pub fn is_worse(
  comparison: Comparison,
  before: Balance,
  after: Balance,
  tolerance: Amount,
) -> Bool {
  Problem.all.any(problem => {
    after.gap(comparison, problem, tolerance) > before.gap(comparison, problem, tolerance)
  })
}

// Returns the mismatches that go away if `removed`, which are among the ledger's rows, are replaced
// by `added`. Returns none if that would make anything worse.
pub fn cleared_by(
  ledger: Ledger,
  removed: [Row],
  added: [Row],
  tolerance: Amount,
) -> List<Mismatch>? {
  taken = Ledger.of(removed)
  given = Ledger.of(added)
  var subjects = Set.of(taken.balances.keys()), cleared = List<Mismatch>()
  subjects.extend(given.balances.keys())

  for subject in subjects {
    comparison = subject.comparison
    before = ledger.balance(subject)
    after = before.minus(taken.balance(subject)).plus(given.balance(subject))
    if is_worse(comparison, before, after, tolerance) { return none }

    for problem in Problem.all {
      was_mismatched = before.gap(comparison, problem, tolerance) > 0
      if was_mismatched and after.gap(comparison, problem, tolerance) == 0 {
        cleared.push(Mismatch { subject, problem })
      }
    }
  }

  cleared
}

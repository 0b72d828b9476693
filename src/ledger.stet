// Adds rows up by subject, and finds the subjects whose sides disagree.

import ./comparisons { Balance, Comparison, Problem, Subject, side_of, subject_of }
import ./papers { Amount }
import ./rows { Row }

pub data Mismatch { subject: Subject, problem: Problem }

pub type Ledger { pub readonly balances: Map<Subject, Balance> }

pub fn Ledger.of(rows: [Row]) -> Ledger {
  var ledger = Ledger { balances: Map() }
  for comparison in Comparison.all {
    for row in rows { ledger.post(row, comparison) }
  }

  ledger
}

fn Ledger.post(edit self, row: Row, comparison: Comparison) {
  side = side_of(row, comparison) else return
  edit balance = @balances.get_or_insert(subject_of(row, comparison), Balance {})
  edit totals = if side == :earlier { balance.earlier } else { balance.later }
  totals.rows += 1
  totals.packages += row.packages
  totals.grams += row.grams
}

pub fn Ledger.balance(self, subject: Subject) -> Balance { @balances.get(subject) else Balance {} }

// Returns the mismatches by comparison, and then in the order that the papers first mention them.
pub fn Ledger.mismatches(self, tolerance: Amount) -> List<Mismatch> {
  var found = List<Mismatch>()
  for subject, balance in @balances {
    for problem in Problem.all {
      if balance.gap(subject.comparison, problem, tolerance) > 0 {
        found.push(Mismatch { subject, problem })
      }
    }
  }

  found
}

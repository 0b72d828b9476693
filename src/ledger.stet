// Adds rows up by subject, and finds the subjects whose sides disagree.

import ./comparisons { Balance, Comparison, Problem, Subject, side_of, subject_of }
import ./papers { max_rows }
import ./rows { Row }
import ./rules { adds_up, fits, gap_in, sums_fit }
import ./tolerance { Tolerance }

pub data Mismatch { subject: Subject, problem: Problem }

type Balances = Map<Subject, Balance>

pub type Ledger { pub readonly rows: [Row], pub readonly balances: Balances }
  claim every subject: Subject { adds_up(balance_in(@balances, subject), @rows, subject) }
  claim has_no_empty(@balances) and @rows.size <= max_rows

spec fn has_no_empty(balances: Balances) -> Bool {
  every _, balance in balances {
    balance.earlier.rows >= 0
      and balance.later.rows >= 0
      and balance.earlier.rows + balance.later.rows > 0
  }
}

pub fn Ledger.of(rows: [Row]) -> Ledger {
  proved require rows.size <= max_rows
  claim result.rows == rows

  var balances: Balances = Map()
  for done, comparison in Comparison.all {
    invariant every subject: Subject {
      if Int(subject.comparison) < done {
        adds_up(balance_in(balances, subject), rows, subject)
      } else {
        not balances.has(subject)
      }
    }

    post_all(edit balances, rows, comparison)
  }

  Ledger { rows, balances }
}

// Adds the subjects of one comparison.
fn post_all(edit balances: Balances, rows: [Row], comparison: Comparison) {
  proved require every subject, _ in balances { subject.comparison != comparison }
  proved require has_no_empty(balances), rows.size <= max_rows
  claim has_no_empty(balances)
  claim is_posted(balances, old balances, rows, comparison)

  for at, row in rows {
    invariant has_no_empty(balances)
    invariant is_posted(balances, old balances, rows[..at], comparison)

    spec own = subject_of(row, comparison)
    proof sums_fit(balance_in(balances, own), rows[..at], own)
    post(edit balances, row, comparison)
  }
}

spec fn is_posted(after: Balances, before: Balances, rows: [Row], comparison: Comparison) -> Bool {
  every subject: Subject {
    if subject.comparison == comparison {
      adds_up(balance_in(after, subject), rows, subject)
    } else {
      after.get(subject) == before.get(subject)
    }
  }
}

fn post(edit balances: Balances, row: Row, comparison: Comparison) {
  side = side_of(row, comparison) else return
  edit balance = balances.get_or_insert(subject_of(row, comparison), Balance {})
  edit totals = if side == :earlier { balance.earlier } else { balance.later }
  totals.rows += 1
  totals.packages += row.packages
  totals.grams += row.grams
}

fn balance_in(balances: Balances, subject: Subject) -> Balance {
  balances.get(subject) else Balance {}
}

pub fn Ledger.balance(self, subject: Subject) -> Balance {
  claim adds_up(result, @rows, subject) and fits(result)

  balance_in(@balances, subject)
}

// Returns the mismatches by comparison, and then in the order that the papers first mention them.
pub fn Ledger.mismatches(self, tolerance: Tolerance) -> List<Mismatch> {
  claim are_mismatches_of(result, @rows, tolerance)

  var found = List<Mismatch>()
  for subject, balance in @balances {
    invariant found.all_distinct(each => each)
    invariant every each: Mismatch {
      found.has(each)
        == (not _rest.has(each.subject)
          and gap_in(@rows, each.subject, each.problem, tolerance) > 0)
    }

    proof sums_fit(balance, @rows, subject)
    spec earlier = found
    for done, problem in Problem.all {
      invariant found.all_distinct(each => each)
      invariant every each: Mismatch {
        is_new = each.subject == subject and Int(each.problem) < done
        found.has(each)
          == (earlier.has(each) or (is_new and gap_in(@rows, subject, each.problem, tolerance) > 0))
      }

      if balance.gap(subject.comparison, problem, tolerance) > 0 {
        found.push(Mismatch { subject, problem })
      }
    }
  }

  found
}

// Whether the list has each way in which the rows disagree, once, and nothing else.
pub spec fn are_mismatches_of(found: [Mismatch], rows: [Row], tolerance: Tolerance) -> Bool {
  found.all_distinct(each => each) and every each: Mismatch {
    found.has(each) == (gap_in(rows, each.subject, each.problem, tolerance) > 0)
  }
}

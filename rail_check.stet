// Reconciles the papers of cargo that has changed trains.

import ./src/corrections { Correction, suggest }
import ./src/discrepancies { Discrepancy, with_evidence }
import ./src/ledger { Ledger }
import ./src/papers { Amount, Papers, Refusal }
import ./src/rows { read_rows }

pub data Report {
  // Empty if the papers agree.
  discrepancies: List<Discrepancy>,

  // The best explanations, with those that clear the most discrepancies first. Two that explain the
  // same discrepancy are alternatives, so make one correction and then check again.
  corrections: List<Correction>,
}

// Compares the papers with each other. Two weights agree if they differ by at most
// `tolerance_grams`. The report has its own copies of the texts, so it may outlive the papers.
export fn reconcile(papers: Papers, tolerance_grams: Int) -> Report fails Refusal {
  tolerance = Amount.of(tolerance_grams) else fail :bad_tolerance
  rows = read_rows(papers)
  ledger = Ledger.of(rows)
  mismatches = ledger.mismatches(tolerance)
  Report {
    discrepancies: with_evidence(mismatches, rows, ledger),
    corrections: suggest(rows, ledger, mismatches, tolerance),
  }
}

// Reconciles the papers of cargo that has changed trains.

import ./src/agreement { is_all_there, is_each_wagon_right, nothing_slips_through }
import ./src/comparisons { Problem, Subject }
import ./src/corrections { Correction, is_safe, suggest }
import ./src/discrepancies { Discrepancy, has_true_evidence, with_evidence }
import ./src/ledger { Ledger, Mismatch }
import ./src/papers { Amount, Papers, Refusal }
import ./src/rows { Row, read_rows }
import ./src/rules { gap_in }

pub data Report {
  // Empty if the papers agree.
  discrepancies: List<Discrepancy>,

  // The best explanations, with those that clear the most discrepancies first. Two that explain the
  // same discrepancy are alternatives, so make one correction and then check again.
  corrections: List<Correction>,
}

// Compares the papers with each other. Two weights agree if they differ by at most
// `tolerance_grams`. The report has its own copies of the texts, so it may outlive the papers.
export fn reconcile(papers: Papers, tolerance_grams: Int) -> Report fails Refusal {
  tolerance = Amount.of(tolerance_grams) else fail :bad_tolerance
  report_on(read_rows(papers), tolerance)
}

fn report_on(rows: [Row], tolerance: Amount) -> Report {
  // **Packages, Weights, Seals** and **No false alarm.** What's reported is just what disagrees.
  claim every subject: Subject, problem: Problem {
    is_reported(result, subject, problem) == (gap_in(rows, subject, problem, tolerance) > 0)
  }

  claim every found in result.discrepancies { has_true_evidence(found, rows) }

  // With no discrepancies, all five kinds of document agree on each cargo's count and weight, and
  // so do the notes and the tallies on what's in each wagon.
  claim if result.discrepancies.is_empty() { is_all_there(rows, tolerance) }
  claim if result.discrepancies.is_empty() { is_each_wagon_right(rows, tolerance) }
  claim if result.discrepancies.is_empty() { result.corrections.is_empty() }

  // **Safe corrections.**
  spec reported =
    result.discrepancies.map(found => Mismatch { subject: found.subject, problem: found.problem })
  claim reported.all_distinct(each => each)
  claim every correction in result.corrections { is_safe(correction, rows, reported, tolerance) }

  ledger = Ledger.of(rows)
  mismatches = ledger.mismatches(tolerance)
  proof if mismatches.is_empty() {
    prove every subject: Subject, problem: Problem {
      gap_in(rows, subject, problem, tolerance) <= 0
    } by {
      prove not mismatches.has(Mismatch { subject, problem })
    }

    nothing_slips_through(rows, tolerance)
  }

  Report {
    discrepancies: with_evidence(mismatches, ledger),
    corrections: suggest(ledger, mismatches, tolerance),
  }
}

spec fn is_reported(report: Report, subject: Subject, problem: Problem) -> Bool {
  any found in report.discrepancies { found.subject == subject and found.problem == problem }
}

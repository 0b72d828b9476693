// Reconciles the papers of cargo that has changed trains.

import ./src/actions { Correction, count_swaps, old_value }
import ./src/agreement { is_all_there, is_each_load_right, is_each_seal_right, is_each_wagon_right }
import ./src/agreement { nothing_slips_through }
import ./src/comparisons { Problem, Subject }
import ./src/corrections { Suggestions, suggest }
import ./src/discrepancies { Discrepancy, has_true_evidence }
import ./src/entries { size_of, value_at }
import ./src/fitting { is_fitted }
import ./src/inquiry { Inquiry }
import ./src/ledger { Mismatch }
import ./src/papers { Amount, Papers, Refusal, Share, Step }
import ./src/papers { max_amount, max_rows, max_share, max_step, max_swaps }
import ./src/reading { is_deserved, is_reading, is_well_formed, reading_is_well_formed }
import ./src/rounding {
  a_gram_rounds_nothing, are_rounded, round_weights, rounding_keeps_the_rules,
}
import ./src/rows { Row, read_rows }
import ./src/rules { gap_in }
import ./src/safety { is_safe }
import ./src/ties { competes_fairly, is_ranked }
import ./src/tolerance { Tolerance }

pub data Report {
  // Empty if the papers agree.
  discrepancies: List<Discrepancy>,

  // The best explanations, with those that clear the most discrepancies first. Two that explain the
  // same discrepancy are alternatives, so make one correction and then check again.
  corrections: List<Correction>,

  // There would have been more than max_swaps swaps, so there are none. The other corrections are
  // chosen and ranked as if no swap were possible.
  has_too_many_swaps: Bool = false,
}

// Compares the papers with each other. Two weights agree if they differ by at most the larger of
// `tolerance_grams` and `tolerance_share` of the earlier one, rounded down to a whole gram. The
// share is in hundredths of a percent, so 50 is 0.5%. A suggested weight is rounded to a multiple
// of `step_grams`, unless that would take it out of its range. The report has its own copies of the
// texts, so it may outlive the papers.
export fn reconcile(
  papers: Papers,
  tolerance_grams: Int,
  tolerance_share: Int,
  step_grams: Int,
) -> Report fails Refusal {
  spec is_tolerable = 0 <= tolerance_grams <= max_amount and 0 <= tolerance_share <= max_share
  spec is_step = 1 <= step_grams <= max_step
  spec tolerance = Tolerance { grams: tolerance_grams, share: tolerance_share }
  spec rows = read_rows(papers)
  spec reported = mismatches_in(result)

  // Outside rail_check_TRY, a panic would end the caller's process.
  claim never panics
  claim terminates

  // A call is refused just if it has a fault, and the refusal names one that it has.
  claim if fails refusal {
    if not is_tolerable {
      refusal == :bad_tolerance
    } else if not is_step {
      refusal == :bad_step
    } else {
      is_deserved(refusal, papers)
    }
  }

  claim if succeeds {
    is_tolerable and is_step and size_of(papers) <= max_rows and is_reading(rows, papers)
  }

  // **Packages, Weights, Seals** and **No false alarm.** What's reported is just what disagrees.
  claim if succeeds { reports_just_the_gaps(result, rows, tolerance) }
  claim if succeeds { reported.all_distinct(each => each) }
  claim if succeeds {
    every found in result.discrepancies { has_true_evidence(found, rows) }
  }

  // With no discrepancies, all five kinds of document agree on each cargo's count and weight, and
  // so do the notes and the tallies on each wagon's cargoes, whole load and seals.
  claim if succeeds and result.discrepancies.is_empty() {
    is_all_there(rows, tolerance)
      and is_each_wagon_right(rows, tolerance)
      and is_each_load_right(rows, tolerance)
      and is_each_seal_right(rows)
      and result.corrections.is_empty()
      and not result.has_too_many_swaps
  }

  // **Safe corrections** and **No record is lost.**
  claim if succeeds {
    every correction in result.corrections { is_safe(correction, rows, reported, tolerance) }
  }

  claim if succeeds {
    every each in result.corrections {
      if each.action is :retype(typed) {
        value_at(papers, typed.entry) == some(old_value(typed.change))
      }
    }
  }

  // **Ties.** That no swap, strike or added line is overlooked is only tested.
  claim if succeeds {
    competes_fairly(result.corrections, rows, reported, tolerance)
  }

  claim if succeeds { is_ranked(result.corrections) }

  // **Too many swaps.** That the mark is set just when there are too many is only tested.
  claim if succeeds {
    count_swaps(result.corrections) <= if result.has_too_many_swaps { 0 } else { 100_000 }
  }

  // **A weight goes by its own wagon,** before it's rounded.
  claim if succeeds {
    every each in report_on(rows, tolerance).corrections { is_fitted(each, rows) }
  }

  // **The step only rounds suggested weights.** The exact report is made without it.
  claim if succeeds {
    is_rounding_of(result, report_on(rows, tolerance), step_grams)
  }

  claim if succeeds and step_grams == 1 { result == report_on(rows, tolerance) }

  grams = Amount.of(tolerance_grams) else fail :bad_tolerance
  share = Share.of(tolerance_share) else fail :bad_tolerance
  step = Step.of(step_grams) else fail :bad_step
  reading = read_rows(papers)

  // This is all that the searches need to know about the papers.
  proof reading_is_well_formed(reading, papers)
  var report = report_on(reading, Tolerance { grams, share })
  spec exact = report
  round_weights(edit report.corrections, step)
  proof rounding_keeps_the_rules(
    report.corrections,
    exact.corrections,
    step,
    reading,
    mismatches_in(exact),
    tolerance,
  )
  proof if step == 1 { a_gram_rounds_nothing(report.corrections, exact.corrections) }
  report
}

fn report_on(rows: [Row], tolerance: Tolerance) -> Report {
  proved require is_well_formed(rows), rows.size <= max_rows
  claim reports_just_the_gaps(result, rows, tolerance)

  inquiry = Inquiry(rows, tolerance)
  proof if inquiry.mismatches.is_empty() { nothing_slips_through(rows, tolerance) }
  Suggestions { corrections, has_too_many_swaps } = suggest(inquiry, max_swaps)
  Report { discrepancies: inquiry.into_discrepancies(), corrections, has_too_many_swaps }
}

pub spec fn is_rounding_of(report: Report, exact: Report, step: Step) -> Bool {
  report.discrepancies == exact.discrepancies
    and report.has_too_many_swaps == exact.has_too_many_swaps
    and are_rounded(report.corrections, exact.corrections, step)
}

pub spec fn mismatches_in(report: Report) -> [Mismatch] {
  report.discrepancies.map(found => Mismatch { subject: found.subject, problem: found.problem })
}

pub spec fn reports_just_the_gaps(report: Report, rows: [Row], tolerance: Tolerance) -> Bool {
  every subject: Subject, problem: Problem {
    is_reported(report, subject, problem) == (gap_in(rows, subject, problem, tolerance) > 0)
  }
}

pub spec fn is_reported(report: Report, subject: Subject, problem: Problem) -> Bool {
  any found in report.discrepancies { found.subject == subject and found.problem == problem }
}

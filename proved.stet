// The rules about two calls: check the papers with another step, or make a suggested correction in
// them and check them again.

import ./rail_check { Report, is_reported, is_rounding_of, mismatches_in, reconcile }
import ./rail_check { reports_just_the_gaps }
import ./src/actions { Correction, NewLine, Strike, Swap }
import ./src/amended { is_extended, is_line_for, is_retyped, is_struck, is_swapped }
import ./src/edits { does_just, is_safe_edit, new_row, struck, swapped }
import ./src/fixes { Fix, explained_by, fixed, is_safe_fix }
import ./src/papers { Papers, Refusal, Step, max_rows }
import ./src/reading { is_deserved }
import ./src/rereading { are_rows_of, extended_rows_are_read, fixed_rows_are_a_reading }
import ./src/rereading { have_same_gaps, index_is_ignored, numbering_is_ignored, only_one_reading }
import ./src/rereading { order_is_ignored, readable_is_accepted, renumbered, rows_bound_the_size }
import ./src/rereading { same_shape_is_same_size, struck_rows_are_read, swapped_rows_are_read }
import ./src/rows { Row, read_rows }
import ./src/safety { is_safe, shows }
import ./src/tolerance { Tolerance }
import ./src/trial { is_harmless }

// **The step only rounds suggested weights.** Papers that are accepted with a step of 1 are
// accepted with any, and get the same report apart from those weights.
pub proof fn a_step_only_rounds(papers: Papers, tolerance: Tolerance, step: Step) {
  claim if reconcile(papers, tolerance.grams, tolerance.share, 1) returns exact {
    is_rounding_of(reconcile(papers, tolerance.grams, tolerance.share, step), exact, step)
  }
}

// Whether the second report has just those discrepancies of the first that aren't explained.
spec fn is_what_remains(after: Report, before: Report, explains: [Size]) -> Bool {
  (every found in after.discrepancies { is_reported(before, found.subject, found.problem) })
    and every at, found in before.discrepancies {
      is_reported(after, found.subject, found.problem) == not explains.has(at)
    }
}

// **Safe corrections.** The corrected papers are accepted, what was explained is gone, nothing new
// appears and nothing gets bigger.
pub proof fn a_correction_does_what_it_says(
  papers: Papers,
  tolerance: Tolerance,
  step: Step,
  correction: Correction,
  fix: Fix,
  corrected: Papers,
) {
  require shows(correction, fix), is_retyped(corrected, papers, fix)

  claim if reconcile(papers, tolerance.grams, tolerance.share, step) returns before
      and before.corrections.has(correction) {
    is_what_remains(
      reconcile(corrected, tolerance.grams, tolerance.share, step),
      before,
      correction.explains,
    ) and is_harmless(read_rows(papers), read_rows(corrected), tolerance)
  } by {
    before = reconcile(papers, tolerance.grams, tolerance.share, step)
    rows = read_rows(papers)
    prove is_safe_fix(fix, rows, tolerance)
    fixed_rows_are_a_reading(rows, papers, corrected, fix)
    same_shape_is_same_size(corrected, papers)
    prove every refusal: Refusal { not is_deserved(refusal, corrected) } by {
      readable_is_accepted(fixed(rows, fix), corrected, refusal)
    }

    only_one_reading(read_rows(corrected), fixed(rows, fix), corrected)
    the_rest_remains(
      reconcile(corrected, tolerance.grams, tolerance.share, step),
      before,
      correction,
      fix,
      rows,
      tolerance,
    )
  }
}

// The same holds of the other three kinds.
pub proof fn a_swap_does_what_it_says(
  papers: Papers,
  tolerance: Tolerance,
  step: Step,
  correction: Correction,
  swap: Swap,
  corrected: Papers,
) {
  require correction.action == :swap(swap), is_swapped(corrected, papers, swap)

  claim if reconcile(papers, tolerance.grams, tolerance.share, step) returns before
      and before.corrections.has(correction) {
    after = reconcile(corrected, tolerance.grams, tolerance.share, step)
    is_what_remains(after, before, correction.explains)
      and is_harmless(read_rows(papers), read_rows(corrected), tolerance)
  } by {
    before = reconcile(papers, tolerance.grams, tolerance.share, step)
    rows = read_rows(papers)
    tried = swapped(rows, swap)
    reread = tried
    swapped_rows_are_read(rows, papers, corrected, swap)
    is_accepted_again(reread, corrected)
    order_is_ignored(read_rows(corrected), reread, corrected, tolerance)
    after = reconcile(corrected, tolerance.grams, tolerance.share, step)
    the_trial_comes_true(
      after,
      before,
      correction.explains,
      rows,
      tried,
      reread,
      read_rows(corrected),
      tolerance,
    )
  }
}

pub proof fn a_strike_does_what_it_says(
  papers: Papers,
  tolerance: Tolerance,
  step: Step,
  correction: Correction,
  strike: Strike,
  corrected: Papers,
) {
  require correction.action == :strike(strike), is_struck(corrected, papers, strike.place)

  claim if reconcile(papers, tolerance.grams, tolerance.share, step) returns before
      and before.corrections.has(correction) {
    after = reconcile(corrected, tolerance.grams, tolerance.share, step)
    is_what_remains(after, before, correction.explains)
      and is_harmless(read_rows(papers), read_rows(corrected), tolerance)
  } by {
    before = reconcile(papers, tolerance.grams, tolerance.share, step)
    rows = read_rows(papers)
    prove is_safe_edit(correction, rows, mismatches_in(before), tolerance)
    tried = struck(rows, strike.place)
    reread = renumbered(tried, strike.place)
    struck_rows_are_read(rows, papers, corrected, strike.place)
    numbering_is_ignored(tried, strike.place, tolerance)
    is_accepted_again(reread, corrected)
    order_is_ignored(read_rows(corrected), reread, corrected, tolerance)
    after = reconcile(corrected, tolerance.grams, tolerance.share, step)
    the_trial_comes_true(
      after,
      before,
      correction.explains,
      rows,
      tried,
      reread,
      read_rows(corrected),
      tolerance,
    )
  }
}

pub proof fn an_added_line_does_what_it_says(
  papers: Papers,
  tolerance: Tolerance,
  step: Step,
  correction: Correction,
  added: NewLine,
  line: Row,
  corrected: Papers,
) {
  require correction.action == :add(added),
    is_line_for(added, line, papers),
    is_extended(corrected, papers, line)

  claim if reconcile(papers, tolerance.grams, tolerance.share, step) returns before
      and before.corrections.has(correction) {
    after = reconcile(corrected, tolerance.grams, tolerance.share, step)
    is_what_remains(after, before, correction.explains)
      and is_harmless(read_rows(papers), read_rows(corrected), tolerance)
  } by {
    before = reconcile(papers, tolerance.grams, tolerance.share, step)
    rows = read_rows(papers)
    prove is_safe_edit(correction, rows, mismatches_in(before), tolerance)
    tried = rows + [new_row(added, line.grams)]
    reread = rows + [line]
    extended_rows_are_read(rows, papers, corrected, added, line)
    index_is_ignored(rows, new_row(added, line.grams), line.place.index, tolerance)
    is_accepted_again(reread, corrected)
    order_is_ignored(read_rows(corrected), reread, corrected, tolerance)
    after = reconcile(corrected, tolerance.grams, tolerance.share, step)
    the_trial_comes_true(
      after,
      before,
      correction.explains,
      rows,
      tried,
      reread,
      read_rows(corrected),
      tolerance,
    )
  }
}

proof fn is_accepted_again(rows: [Row], papers: Papers) {
  require are_rows_of(rows, papers), rows.size <= max_rows
  claim every refusal: Refusal { not is_deserved(refusal, papers) } by {
    rows_bound_the_size(rows, papers)
    readable_is_accepted(rows, papers, refusal)
  }
}

// The rows that were tried, the same with their new places, and those in order all have the same
// gaps.
proof fn the_trial_comes_true(
  after: Report,
  before: Report,
  explains: [Size],
  rows: [Row],
  tried: [Row],
  reread: [Row],
  in_order: [Row],
  tolerance: Tolerance,
) {
  require does_just(explains, rows, tried, mismatches_in(before), tolerance)
  require have_same_gaps(reread, tried, tolerance), have_same_gaps(in_order, reread, tolerance)
  require reports_just_the_gaps(before, rows, tolerance)
  require reports_just_the_gaps(after, in_order, tolerance)

  claim is_what_remains(after, before, explains) and is_harmless(rows, in_order, tolerance)
}

proof fn the_rest_remains(
  after: Report,
  before: Report,
  correction: Correction,
  fix: Fix,
  rows: [Row],
  tolerance: Tolerance,
) {
  spec reported = mismatches_in(before)

  require is_safe(correction, rows, reported, tolerance), shows(correction, fix)
  require reports_just_the_gaps(before, rows, tolerance),
    reports_just_the_gaps(after, fixed(rows, fix), tolerance)

  claim is_what_remains(after, before, correction.explains)

  prove is_safe_fix(fix, rows, tolerance)
    and correction.explains == explained_by(fix, rows, reported, tolerance)
}

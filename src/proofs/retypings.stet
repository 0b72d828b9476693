part of retypings

// Retyping a proposal's run of rows is the same as retyping its entry.
proof fn trial_is_of_fix(proposal: Proposal, rows: [Row], added: [Row]) {
  require is_of_entry(proposal, rows), added.size == proposal.end - proposal.start
  require every at in 0..added.size {
    added[at] == proposal.retyping.applied_to(rows[proposal.start + at])
  }

  spec fix = proposed(proposal, rows)
  spec after = replaced(rows, proposal.start, proposal.end, added)
  claim after == fixed(rows, fix)
}

proof fn rising_lists_are_equal(a: [Int], b: [Int]) {
  require is_rising(a), is_rising(b), every x in a { b.has(x) }, every x in b { a.has(x) }
  claim a == b
}

pub proof fn explains_what_it_clears(
  fix: Fix,
  rows: [Row],
  mismatches: [Mismatch],
  tolerance: Tolerance,
) {
  spec explained = explained_by(fix, rows, mismatches, tolerance)
  claim is_rising(explained)
  claim every at in explained {
    0 <= at < mismatches.size and clears(fix, mismatches[at], rows, tolerance)
  }

  claim every at in 0..mismatches.size {
    if clears(fix, mismatches[at], rows, tolerance) { explained.has(at) }
  }
}

proof fn explain_the_same(
  one: Fix,
  other: Fix,
  rows: [Row],
  mismatches: [Mismatch],
  tolerance: Tolerance,
) {
  require clears_the_same(one, other, rows, tolerance)
  claim explained_by(one, rows, mismatches, tolerance)
    == explained_by(other, rows, mismatches, tolerance)

  unfold explained_by(one, rows, mismatches, tolerance)
  unfold explained_by(other, rows, mismatches, tolerance)
}

spec fn keeps_the_safe(
  corrections: [Correction],
  proposals: [Proposal],
  rows: [Row],
  tolerance: Tolerance,
) -> Bool {
  every fix: Fix {
    if is_offered(fix, proposals, rows) and is_safe_fix(fix, rows, tolerance) {
      is_shown(fix, corrections)
    }
  }
}

// The two searches cover every field, and a fix to an entry that feeds no row clears nothing.
proof fn contenders_are_offered(proposals: [Proposal], rows: [Row], tolerance: Tolerance) {
  require covers_first(proposals, rows, rows.size, :packages, tolerance)
  require covers_first(proposals, rows, rows.size, :grams, tolerance)
  require every reference: Reference {
    covers_first(proposals, rows, rows.size, reference.field, tolerance)
  }

  claim every fix: Fix {
    if is_contender(fix, rows, tolerance) { is_offered(fix, proposals, rows) }
  }
}

proof fn score_is_count(fix: Fix, rows: [Row], mismatches: [Mismatch], tolerance: Tolerance) {
  claim score_of(fix, rows, mismatches, tolerance)
    == mismatches.count(each => clears(fix, each, rows, tolerance))
}

proof fn outdoing_scores_more(
  better: Fix,
  fix: Fix,
  rows: [Row],
  mismatches: [Mismatch],
  tolerance: Tolerance,
) {
  require are_mismatches_of(mismatches, rows, tolerance), outdoes(better, fix, rows, tolerance)
  claim score_of(fix, rows, mismatches, tolerance)
    < score_of(better, rows, mismatches, tolerance)
    <= mismatches.size

  unfold outdoes(better, fix, rows, tolerance)
  score_is_count(better, rows, mismatches, tolerance)
}

// What the searches and the trials leave for the ranking: safe corrections, with every contender.
spec fn are_candidates(
  corrections: [Correction],
  rows: [Row],
  mismatches: [Mismatch],
  tolerance: Tolerance,
) -> Bool {
  are_mismatches_of(mismatches, rows, tolerance)
    and (every each in corrections { is_safe_retyping(each, rows, mismatches, tolerance) })
    and every fix: Fix {
      if is_contender(fix, rows, tolerance) { is_shown(fix, corrections) }
    }
}

// A safe fix that wasn't found is outdone by another, and that can't go on forever.
proof fn found_does_as_well(
  fix: Fix,
  at: Size,
  corrections: [Correction],
  rows: [Row],
  mismatches: [Mismatch],
  tolerance: Tolerance,
) {
  require are_candidates(corrections, rows, mismatches, tolerance), at < mismatches.size
  require is_safe_fix(fix, rows, tolerance), clears(fix, mismatches[at], rows, tolerance)

  spec score = score_of(fix, rows, mismatches, tolerance)

  decreases max(mismatches.size - score, 0)

  claim is_matched(at, score, corrections)

  explains_what_it_clears(fix, rows, mismatches, tolerance)
  if is_contender(fix, rows, tolerance) { return }
  prove every better: Fix {
    if outdoes(better, fix, rows, tolerance) { is_matched(at, score, corrections) }
  } by {
    outdoing_scores_more(better, fix, rows, mismatches, tolerance)
    found_does_as_well(better, at, corrections, rows, mismatches, tolerance)
  }
}

// Being best among the corrections that were found is the same as being best among all fixes.
proof fn best_either_way(
  correction: Correction,
  fix: Fix,
  at: Size,
  corrections: [Correction],
  rows: [Row],
  mismatches: [Mismatch],
  tolerance: Tolerance,
) {
  require are_candidates(corrections, rows, mismatches, tolerance),
    corrections.has(correction),
    shows(correction, fix)
  claim (correction.explains.has(at) and is_best_for(at, correction, corrections))
    == (at < mismatches.size and best_explains(fix, mismatches[at], rows, mismatches, tolerance))

  prove is_safe_fix(fix, rows, tolerance)
    and correction.explains == explained_by(fix, rows, mismatches, tolerance)

  explains_what_it_clears(fix, rows, mismatches, tolerance)
  if not correction.explains.has(at) { return }
  if is_best_for(at, correction, corrections) {
    prove every rival: Fix {
      if is_safe_fix(rival, rows, tolerance) and clears(rival, mismatches[at], rows, tolerance) {
        score_of(rival, rows, mismatches, tolerance) <= correction.explains.size
      }
    } by {
      found_does_as_well(rival, at, corrections, rows, mismatches, tolerance)
    }
  }

  if best_explains(fix, mismatches[at], rows, mismatches, tolerance) {
    prove every other in corrections {
      if other.explains.has(at) { other.explains.size <= correction.explains.size }
    } by {
      if other.action is :retype(typed) {
        rival = Fix { entry: typed.entry, value: new_value(typed.change) }
        prove is_safe_fix(rival, rows, tolerance)
          and other.explains == explained_by(rival, rows, mismatches, tolerance)
      }
    }
  }
}

// Whether, of all the values that could be typed in any entry, the corrections offer just those
// that best explain some mismatch. It leaves out the other kinds of correction, so it's only a step
// toward `competes_fairly`.
spec fn shows_just_the_best(
  corrections: [Correction],
  rows: [Row],
  mismatches: [Mismatch],
  tolerance: Tolerance,
) -> Bool {
  opaque
  every fix: Fix {
    is_shown(fix, corrections)
      == any each in mismatches { best_explains(fix, each, rows, mismatches, tolerance) }
  }
}

proof fn best_found_are_best(
  best: [Correction],
  corrections: [Correction],
  rows: [Row],
  mismatches: [Mismatch],
  tolerance: Tolerance,
) {
  require are_candidates(corrections, rows, mismatches, tolerance), are_best_of(best, corrections)
  require mismatches.size <= 1 << 48
  claim shows_just_the_best(best, rows, mismatches, tolerance)

  prove every fix: Fix, correction: Correction, at: Size {
    if corrections.has(correction) and shows(correction, fix) {
      (correction.explains.has(at) and is_best_for(at, correction, corrections))
        == (at < mismatches.size
          and best_explains(fix, mismatches[at], rows, mismatches, tolerance))
    }
  } by {
    best_either_way(correction, fix, at, corrections, rows, mismatches, tolerance)
  }

  // A fix that outdid a best one would score more, so a best one is a contender.
  prove every fix: Fix, mismatch: Mismatch {
    if best_explains(fix, mismatch, rows, mismatches, tolerance) { is_shown(fix, corrections) }
  }
}

pub spec fn are_best_retypings(
  retypings: [Correction],
  rows: [Row],
  mismatches: [Mismatch],
  tolerance: Tolerance,
) -> Bool {
  shows_just_the_best(retypings, rows, mismatches, tolerance) and every each in retypings {
    each.action is :retype(_) and is_safe_retyping(each, rows, mismatches, tolerance)
  }
}

// A safe fix that isn't the best is beaten by another, and that can't go on forever.
pub proof fn best_does_as_well(
  fix: Fix,
  at: Int,
  retypings: [Correction],
  rows: [Row],
  mismatches: [Mismatch],
  tolerance: Tolerance,
) {
  require are_best_retypings(retypings, rows, mismatches, tolerance), 0 <= at < mismatches.size
  require is_safe_fix(fix, rows, tolerance), clears(fix, mismatches[at], rows, tolerance)

  spec score = score_of(fix, rows, mismatches, tolerance)

  decreases max(mismatches.size - score, 0)

  claim is_matched(at, score, retypings)
  claim is_shown(fix, retypings) or is_matched(at, score + 1, retypings)

  explains_what_it_clears(fix, rows, mismatches, tolerance)
  if best_explains(fix, mismatches[at], rows, mismatches, tolerance) {
    prove is_shown(fix, retypings)
    return
  }

  prove every rival: Fix {
    if is_safe_fix(rival, rows, tolerance)
        and clears(rival, mismatches[at], rows, tolerance)
        and score_of(rival, rows, mismatches, tolerance) > score {
      is_matched(at, score + 1, retypings)
    }
  } by {
    score_is_count(rival, rows, mismatches, tolerance)
    best_does_as_well(rival, at, retypings, rows, mismatches, tolerance)
  }
}

part of rounding

// What's claimed of a correction holds for its whole range, and rounding stays in that range.
pub proof fn rounding_keeps_the_rules(
  shown: [Correction],
  exact: [Correction],
  step: Step,
  rows: [Row],
  mismatches: [Mismatch],
  tolerance: Tolerance,
) {
  require are_rounded(shown, exact, step)
  require every each in exact { is_safe(each, rows, mismatches, tolerance) }
  require competes_fairly(exact, rows, mismatches, tolerance), is_ranked(exact)

  claim every each in shown { is_safe(each, rows, mismatches, tolerance) }
  claim competes_fairly(shown, rows, mismatches, tolerance)
  claim is_ranked(shown)
  claim count_swaps(shown) == count_swaps(exact)

  same_offers_are_as_fair(shown, exact, rows, mismatches, tolerance)
}

pub proof fn a_gram_rounds_nothing(shown: [Correction], exact: [Correction]) {
  require are_rounded(shown, exact, 1)
  claim shown == exact
}

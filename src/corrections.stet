// Runs the search for each kind of correction, and returns the best of all that they find.

part proofs/corrections

import ./actions { Correction, count_swaps }
import ./additions { find_additions }
import ./fitting { is_fitted }
import ./fixes { Fix, explained_by, is_safe_fix }
import ./inquiry { Inquiry }
import ./ledger { Mismatch }
import ./ranking { are_best_of, best_of }
import ./retypings { are_best_retypings, best_does_as_well, best_retypings }
import ./retypings { explains_what_it_clears }
import ./rows { Row }
import ./safety { is_safe, shows }
import ./standings { Standings }
import ./strikes { find_strikes }
import ./swap_search { best_swaps }
import ./ties { competes_fairly, is_judged_fairly, is_matched, is_ranked, is_shown }
import ./tolerance { Tolerance }

pub data Suggestions { corrections: List<Correction>, has_too_many_swaps: Bool }

pub fn suggest(inquiry: Inquiry, swap_limit: Size) -> Suggestions {
  spec rows = inquiry.ledger.rows
  spec mismatches = inquiry.mismatches
  spec tolerance = inquiry.tolerance
  spec shown = result.corrections
  claim if mismatches.is_empty() { shown.is_empty() and not result.has_too_many_swaps }
  claim every correction in shown { is_safe(correction, rows, mismatches, tolerance) }
  claim every correction in shown { is_fitted(correction, rows) }
  claim competes_fairly(shown, rows, mismatches, tolerance)
  claim is_ranked(shown)
  claim count_swaps(shown) <= if result.has_too_many_swaps { 0 } else { swap_limit }

  if inquiry.mismatches.is_empty() {
    return Suggestions { corrections: [], has_too_many_swaps: false }
  }

  var found = best_retypings(inquiry)
  spec retypings = found
  found += find_strikes(inquiry) + find_additions(inquiry)
  prove count_swaps(found) == 0

  // These come last, since the others show which are worth trying.
  swaps = best_swaps(inquiry, Standings.of(found), swap_limit)
  has_too_many_swaps = swaps is none
  found += swaps else []
  best = best_of(found)
  proof ranking_is_fair(best, found, retypings, rows, mismatches, tolerance)
  Suggestions { corrections: best, has_too_many_swaps }
}

// Chooses which of the corrections that were found are shown, and puts them in order.

import ./actions { Correction, count_swaps }
import ./standings { Standings }
import ./ties { is_best_for, is_ranked }

// Keeps each correction that's a best explanation of some discrepancy, which means that no other
// correction clears that one and more in all. Those that clear the most come first.
pub fn best_of(corrections: [Correction]) -> List<Correction> {
  claim are_best_of(result, corrections)
  claim count_swaps(result) <= count_swaps(corrections)
  claim is_ranked(result)

  standings = Standings.of(corrections)
  var best = corrections.filter(correction => standings.could_show(correction.explains))
  best.sort_by(correction => -correction.explains.size)
  best
}

// Whether one is kept depends only on what it and the others explain.
pub spec fn are_best_of(best: [Correction], corrections: [Correction]) -> Bool {
  (every correction in best { corrections.has(correction) }) and every correction in corrections {
    best.has(correction)
      == any at in correction.explains { is_best_for(at, correction, corrections) }
  }
}

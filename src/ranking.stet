// Chooses which of the corrections that were found are shown, and puts them in order.

import ./actions { Correction, count_swaps }
import ./fixes { Fix }
import ./safety { shows }
import ./standings { Standings }
import ./ties { is_best_for, is_judged_fairly, is_matched, is_ranked, is_shown }

// Keeps each correction that's a best explanation of some discrepancy, which means that no other
// correction clears that one and more in all. Those that clear the most come first.
pub fn best_of(corrections: [Correction]) -> List<Correction> {
  claim are_best_of(result, corrections)
  claim count_swaps(result) <= count_swaps(corrections)
  claim is_ranked(result)

  standings = Standings.of(corrections)
  var best = corrections.filter(correction => standings.could_show(correction.explains))
  best.sort_by(correction => -correction.explains.size)
  best
}

// Whether one is kept depends only on what it and the others explain.
pub spec fn are_best_of(best: [Correction], corrections: [Correction]) -> Bool {
  (every correction in best { corrections.has(correction) }) and every correction in corrections {
    best.has(correction)
      == any at in correction.explains { is_best_for(at, correction, corrections) }
  }
}

proof fn best_keeps_the_match(at: Int, score: Int, best: [Correction], found: [Correction]) {
  require are_best_of(best, found), is_matched(at, score, found)
  decreases max((1 << 56) - score, 0)
  claim is_matched(at, score, best)

  if is_matched(at, score + 1, found) { best_keeps_the_match(at, score + 1, best, found) }
}

pub proof fn fix_is_judged_fairly(
  fix: Fix,
  explained: [Int],
  best: [Correction],
  found: [Correction],
) {
  require are_best_of(best, found)
  require every each in found {
    if shows(each, fix) { each.explains == explained }
  }

  require every at in explained {
    is_matched(at, explained.size, found)
      and (is_shown(fix, found) or is_matched(at, explained.size + 1, found))
  }

  claim is_judged_fairly(fix, explained, best)

  prove every at: Int, score: Int {
    if is_matched(at, score, found) { is_matched(at, score, best) }
  } by {
    best_keeps_the_match(at, score, best, found)
  }
}

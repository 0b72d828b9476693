// Which corrections are shown and in what order, as the claims state it. Nothing here runs, and
// nothing here calls the code that it judges.

import ./actions { Correction }
import ./fixes { Fix, explained_by, is_safe_fix }
import ./ledger { Mismatch }
import ./rows { Row }
import ./safety { shows }
import ./tolerance { Tolerance }

// Whether each correction is a best explanation among those shown, no safe value in any entry beats
// them, and such a value is itself shown just if they leave it a best explanation of something.
pub spec fn competes_fairly(
  corrections: [Correction],
  rows: [Row],
  mismatches: [Mismatch],
  tolerance: Tolerance,
) -> Bool {
  opaque
  are_best = every each in corrections {
    any at in each.explains { is_best_for(at, each, corrections) }
  }

  are_best and every fix: Fix {
    if is_safe_fix(fix, rows, tolerance) {
      is_judged_fairly(fix, explained_by(fix, rows, mismatches, tolerance), corrections)
    } else {
      not is_shown(fix, corrections)
    }
  }
}

pub spec fn is_judged_fairly(fix: Fix, explained: [Int], corrections: [Correction]) -> Bool {
  (every at in explained { is_matched(at, explained.size, corrections) })
    and is_shown(fix, corrections)
      == any at in explained { not is_matched(at, explained.size + 1, corrections) }
}

// Whether some correction explains the mismatch at this position, and at least this many in all.
pub spec fn is_matched(at: Int, score: Int, corrections: [Correction]) -> Bool {
  any each in corrections {
    each.explains.size >= score and any found in each.explains { found == at }
  }
}

pub spec fn is_best_for(at: Size, correction: Correction, corrections: [Correction]) -> Bool {
  every rival in corrections {
    if rival.explains.has(at) { rival.explains.size <= correction.explains.size }
  }
}

pub spec fn is_shown(fix: Fix, corrections: [Correction]) -> Bool {
  any each in corrections { shows(each, fix) }
}

pub spec fn is_ranked(corrections: [Correction]) -> Bool {
  every at in 1..corrections.size {
    corrections[at - 1].explains.size >= corrections[at].explains.size
  }
}

// Fairness depends on what each correction offers and explains, and not on which value it suggests.
pub proof fn same_offers_are_as_fair(
  others: [Correction],
  fair: [Correction],
  rows: [Row],
  mismatches: [Mismatch],
  tolerance: Tolerance,
) {
  require competes_fairly(fair, rows, mismatches, tolerance), others.size == fair.size
  require every at in 0..fair.size {
    others[at].explains == fair[at].explains
      and every fix: Fix { shows(others[at], fix) == shows(fair[at], fix) }
  }

  claim competes_fairly(others, rows, mismatches, tolerance)

  prove every fix: Fix { is_shown(fix, others) == is_shown(fix, fair) }
  prove every at: Int, score: Int { is_matched(at, score, others) == is_matched(at, score, fair) }
}

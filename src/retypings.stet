// Tries each proposed retyping, and keeps the best. The proposals for counts and weights come from
// numbers.stet, and those for texts from references.stet.

part proofs/retypings

import ./actions { Correction, Retype, new_value }
import ./fitting { is_fitted }
import ./fixes { Fix, best_explains, clears, clears_the_same, explained_by, fixed, is_contender }
import ./fixes { is_safe_fix, outdoes, score_of }
import ./inquiry { Inquiry, is_rising }
import ./ledger { Mismatch, are_mismatches_of }
import ./numbers { propose_numbers }
import ./proposals { Proposal, are_sound, covers_first, has_fitted_weight, is_of_entry, is_offered }
import ./proposals { offers, proposed, stands_for_range }
import ./ranking { are_best_of, best_of }
import ./references { propose_references }
import ./rows { Reference, Row }
import ./safety { is_safe_retyping, shows }
import ./ties { is_best_for, is_matched, is_shown }
import ./tolerance { Tolerance }
import ./trial { replaced, replacing_is_exchange }

// Returns the retypings that no other retyping beats.
pub fn best_retypings(inquiry: Inquiry) -> List<Correction> {
  claim are_best_retypings(result, inquiry.ledger.rows, inquiry.mismatches, inquiry.tolerance)
  claim every each in result { is_fitted(each, inquiry.ledger.rows) }

  ledger = inquiry.ledger
  mismatches = inquiry.mismatches
  tolerance = inquiry.tolerance
  proposals = propose_numbers(ledger, mismatches, tolerance)
    + propose_references(ledger, mismatches, tolerance)
  proof contenders_are_offered(proposals, ledger.rows, tolerance)

  corrections = try_all(proposals, inquiry)
  best = best_of(corrections)
  proof best_found_are_best(best, corrections, ledger.rows, mismatches, tolerance)
  best
}

fn try_all(proposals: [Proposal], inquiry: Inquiry) -> List<Correction> {
  spec rows = inquiry.ledger.rows
  spec mismatches = inquiry.mismatches
  spec tolerance = inquiry.tolerance
  proved require are_sound(proposals, rows, tolerance)
  claim every each in result { is_safe_retyping(each, rows, mismatches, tolerance) }
  claim every each in result { is_fitted(each, rows) }
  claim keeps_the_safe(result, proposals, rows, tolerance)

  proposals.filter_map(proposal => try_out(proposal, inquiry))
}

// Returns the proposal as a correction, or none if it would make anything worse.
fn try_out(proposal: Proposal, inquiry: Inquiry) -> Correction? {
  spec rows = inquiry.ledger.rows
  spec mismatches = inquiry.mismatches
  spec tolerance = inquiry.tolerance
  spec fix = proposed(proposal, rows)
  proved require is_of_entry(proposal, rows), stands_for_range(proposal, rows, tolerance)
  proved require has_fitted_weight(proposal, rows)
  claim every other: Fix {
    if offers(proposal, other, rows) and is_safe_fix(other, rows, tolerance) {
      result is some(correction) and shows(correction, other)
    }
  }

  claim if result is some(correction) { is_safe_retyping(correction, rows, mismatches, tolerance) }
  claim if result is some(correction) { is_fitted(correction, rows) }

  removed = inquiry.ledger.rows[proposal.start..proposal.end]
  added = removed.map(row => proposal.retyping.applied_to(row))
  proof trial_is_of_fix(proposal, rows, added)
  proof replacing_is_exchange(rows, proposal.start, proposal.end, added)
  explains = try inquiry.explained(removed, added, proof_only(fixed(rows, fix)))

  proof explains_what_it_clears(fix, rows, mismatches, tolerance)
  proof rising_lists_are_equal(explains, explained_by(fix, rows, mismatches, tolerance))
  prove every other: Fix {
    if clears_the_same(other, fix, rows, tolerance) {
      explains == explained_by(other, rows, mismatches, tolerance)
    }
  } by {
    explain_the_same(other, fix, rows, mismatches, tolerance)
  }

  entry = proposal.retyping.entry_in(removed[0])
  Correction { action: :retype(Retype { entry, change: proposal.retyping.change() }), explains }
}

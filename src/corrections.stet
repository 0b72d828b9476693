// Tries each proposed correction, and keeps the best explanations.

part proofs/corrections

import ./actions { Correction, Retype, count_swaps, new_value }
import ./additions { find_additions }
import ./contest { Contest }
import ./document_swaps { enter_document_swaps }
import ./edits { is_safe_in }
import ./fitting { is_fitted }
import ./fixes { Fix, best_explains, clears, clears_the_same, explained_by, fixed, is_contender }
import ./fixes { is_safe_fix, outdoes, score_of }
import ./inquiry { Inquiry, is_rising }
import ./ledger { Ledger, Mismatch, are_mismatches_of }
import ./line_swaps { enter_line_swaps }
import ./numbers { propose_numbers }
import ./papers { Place }
import ./proposals { Proposal, are_sound, covers_first, has_fitted_weight, is_of_entry, is_offered }
import ./proposals { offers, proposed, stands_for_range }
import ./ranking { are_best_of, best_of, fix_is_judged_fairly }
import ./reading { is_well_formed }
import ./references { propose_references }
import ./rows { Reference, Row }
import ./safety { is_safe, is_safe_retyping, shows }
import ./standings { Standings }
import ./strikes { find_strikes }
import ./ties { competes_fairly, is_best_for, is_judged_fairly, is_matched, is_ranked, is_shown }
import ./tolerance { Tolerance }
import ./trial { replaced, replacing_is_exchange }

pub data Suggestions { corrections: List<Correction>, has_too_many_swaps: Bool }

pub fn suggest(
  ledger: Ledger,
  mismatches: [Mismatch],
  listed: Set<Place>,
  tolerance: Tolerance,
  swap_limit: Size,
) -> Suggestions {
  spec shown = result.corrections
  proved require is_well_formed(ledger.rows), are_mismatches_of(mismatches, ledger.rows, tolerance)
  claim if mismatches.is_empty() { shown.is_empty() and not result.has_too_many_swaps }
  claim every correction in shown { is_safe(correction, ledger.rows, mismatches, tolerance) }
  claim every correction in shown { is_fitted(correction, ledger.rows) }
  claim competes_fairly(shown, ledger.rows, mismatches, tolerance)
  claim is_ranked(shown)
  claim count_swaps(shown) <= if result.has_too_many_swaps { 0 } else { swap_limit }

  if mismatches.is_empty() {
    return Suggestions { corrections: [], has_too_many_swaps: false }
  }

  inquiry = Inquiry(ledger, mismatches, listed, tolerance)
  var found = best_retypings(inquiry)
  spec retypings = found
  found += find_strikes(inquiry) + find_additions(inquiry)
  prove count_swaps(found) == 0

  // These come last, since the others show which are worth trying.
  swaps = best_swaps(inquiry, Standings.of(found), swap_limit)
  has_too_many_swaps = swaps is none
  found += swaps else []
  best = best_of(found)
  proof ranking_is_fair(best, found, retypings, ledger.rows, mismatches, tolerance)
  Suggestions { corrections: best, has_too_many_swaps }
}

// Returns the swaps that neither the standings nor another swap beats, or none if those are more
// than the limit.
fn best_swaps(inquiry: Inquiry, take standings: Standings, limit: Size) -> List<Correction>? {
  claim if result is some(swaps) {
    swaps.size <= limit
      and every each in swaps { each.action is :swap(_) and is_safe_in(each, inquiry) }
  }

  var contest = Contest(inquiry, standings, :heat, room: limit)
  enter_swaps(edit contest)
  if contest.has_overflowed() {
    contest = Contest(inquiry, contest.standings, :final, room: limit)
    enter_swaps(edit contest)
  }

  winners = contest.winners()
  if winners.size > limit { none } else { winners }
}

fn enter_swaps(edit contest: Contest) {
  inquiry = contest.inquiry
  enter_document_swaps(inquiry, edit contest)
  if contest.standings.are_beyond_lines(inquiry.mismatches.size) { return }
  enter_line_swaps(inquiry, edit contest)
}

// Returns the retypings that no other retyping beats.
fn best_retypings(inquiry: Inquiry) -> List<Correction> {
  claim are_best_retypings(result, inquiry.ledger.rows, inquiry.mismatches, inquiry.tolerance)
  claim every each in result { is_fitted(each, inquiry.ledger.rows) }

  ledger = inquiry.ledger
  mismatches = inquiry.mismatches
  tolerance = inquiry.tolerance
  proposals = propose_numbers(ledger, mismatches, tolerance)
    + propose_references(ledger, mismatches, tolerance)
  proof contenders_are_offered(proposals, ledger.rows, tolerance)

  corrections = try_all(proposals, inquiry)
  best = best_of(corrections)
  proof best_found_are_best(best, corrections, ledger.rows, mismatches, tolerance)
  best
}

// Whether, of all the values that could be typed in any entry, the corrections offer just those
// that best explain some mismatch.
pub spec fn shows_just_the_best(
  corrections: [Correction],
  rows: [Row],
  mismatches: [Mismatch],
  tolerance: Tolerance,
) -> Bool {
  opaque
  every fix: Fix {
    is_shown(fix, corrections)
      == any each in mismatches { best_explains(fix, each, rows, mismatches, tolerance) }
  }
}

fn try_all(proposals: [Proposal], inquiry: Inquiry) -> List<Correction> {
  spec rows = inquiry.ledger.rows
  spec mismatches = inquiry.mismatches
  spec tolerance = inquiry.tolerance
  proved require are_sound(proposals, rows, tolerance)
  claim every each in result { is_safe_retyping(each, rows, mismatches, tolerance) }
  claim every each in result { is_fitted(each, rows) }
  claim keeps_the_safe(result, proposals, rows, tolerance)

  proposals.filter_map(proposal => try_out(proposal, inquiry))
}

// Returns the proposal as a correction, or none if it would make anything worse.
fn try_out(proposal: Proposal, inquiry: Inquiry) -> Correction? {
  spec rows = inquiry.ledger.rows
  spec mismatches = inquiry.mismatches
  spec tolerance = inquiry.tolerance
  spec fix = proposed(proposal, rows)
  proved require is_of_entry(proposal, rows), stands_for_range(proposal, rows, tolerance)
  proved require has_fitted_weight(proposal, rows)
  claim every other: Fix {
    if offers(proposal, other, rows) and is_safe_fix(other, rows, tolerance) {
      result is some(correction) and shows(correction, other)
    }
  }

  claim if result is some(correction) { is_safe_retyping(correction, rows, mismatches, tolerance) }
  claim if result is some(correction) { is_fitted(correction, rows) }

  removed = inquiry.ledger.rows[proposal.start..proposal.end]
  added = removed.map(row => proposal.retyping.applied_to(row))
  proof trial_is_of_fix(proposal, rows, added)
  proof replacing_is_exchange(rows, proposal.start, proposal.end, added)
  explains = try inquiry.explained(removed, added, proof_only(fixed(rows, fix)))

  proof explains_what_it_clears(fix, rows, mismatches, tolerance)
  proof rising_lists_are_equal(explains, explained_by(fix, rows, mismatches, tolerance))
  prove every other: Fix {
    if clears_the_same(other, fix, rows, tolerance) {
      explains == explained_by(other, rows, mismatches, tolerance)
    }
  } by {
    explain_the_same(other, fix, rows, mismatches, tolerance)
  }

  entry = proposal.retyping.entry_in(removed[0])
  Correction { action: :retype(Retype { entry, change: proposal.retyping.change() }), explains }
}

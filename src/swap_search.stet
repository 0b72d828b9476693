// Finds the best swaps. This is the outline of the modules that do it.
//
// There are far too many pairs to try, so two searches propose the few that could be shown.
// line_swaps.stet pairs single lines and seals, which it calls suspects, and document_swaps.stet
// pairs whole documents or lists of seals, which it calls blocks. Both go the same way:
//
// 1. A suspect or a block has a *stake* in each subject that it's on (stakes.stet). That says which
//    counts and weights could take its place there without harm, and what happens if it just
//    leaves.
// 2. From its stakes come its *terms*: the count and weight that it has, and those that it wants of
//    a partner. A *market* finds the offers whose terms suit each other (market.stet). A suspect's
//    offer is called a *bid*. Rows that would move to another subject also need a vacancy there.
// 3. A *chance* is a mismatch that its half of a swap might clear (chances.stet), and its *reach*
//    is all of those. A *prospect* is a suspect whose bids have been cut up by the chances that
//    they'd take, so that the market knows the most that each could clear (prospects.stet).
// 4. Each takes a *turn*, starting with those that could clear the most (turns.stet). It asks the
//    judge what score a swap needs, and looks only for the partners that could make that up.
// 5. Each such pair is entered with a *hope*, which lists all that the swap might clear.
//
// The judge is a *contest* (contest.stet), except in tests. It tries each pair whose hope is good
// enough (swaps.stet), and raises the *standings*, so that later turns have less to look for.
//
// Only that trial decides what's safe. So a slip in steps 1 to 5 could lose a swap, but couldn't
// show an unsafe one, and those steps are tested against the model instead of being proved.

import ./actions { Correction }
import ./contest { Contest }
import ./document_swaps { enter_document_swaps }
import ./edits { is_safe_in }
import ./inquiry { Inquiry }
import ./line_swaps { enter_line_swaps }
import ./standings { Standings }

// Returns the swaps that neither the standings nor another swap beats, or none if those are more
// than the limit.
pub fn best_swaps(inquiry: Inquiry, take standings: Standings, limit: Size) -> List<Correction>? {
  claim if result is some(swaps) {
    swaps.size <= limit
      and every each in swaps { each.action is :swap(_) and is_safe_in(each, inquiry) }
  }

  var contest = Contest(inquiry, standings, :heat, room: limit)
  enter_swaps(edit contest)
  if contest.has_overflowed() {
    contest = Contest(inquiry, contest.standings, :final, room: limit)
    enter_swaps(edit contest)
  }

  winners = contest.winners()
  if winners.size > limit { none } else { winners }
}

fn enter_swaps(edit contest: Contest) {
  inquiry = contest.inquiry
  enter_document_swaps(inquiry, edit contest)
  if contest.standings.are_beyond_lines(inquiry.mismatches.size) { return }
  enter_line_swaps(inquiry, edit contest)
}

// The loop that both searches for swaps run, to meet the partners of one row or block.
//
// There are several ways to find those partners, and each is too broad on some papers. So a turn is
// a series of passes, which try them all with a rising limit until one way finds fewer than that.
// The first few partners also tend to raise the score that's needed beyond the reach of the rest.

import ./contest { Hope, Judge, Pair }

// The positions of the mismatches that one half of a swap might clear, and how many it could clear
// at once.
pub data Reach { positions: List<Size>, most: Size }

// A search may stop once it has `limit` partners, and may leave out those whose own half of the
// swap couldn't clear `at_least` so many mismatches.
pub data Pass { limit: Size, at_least: Int }

// All the partners that a pass asks for, or a sample if each way of finding them reached the limit.
pub data Partners<Partner: Copy> { found: List<Partner>, are_all: Bool }

// A swap that's worth entering.
pub data Entrant { pair: Pair, hope: Hope }

const no_limit = Size.largest()

// Each limit is this many times the one before, so the earlier passes cost little beside the last.
const growth = 8

// These go from 4 to 131,072, and then the last pass takes all that there are.
const limits: List<Size> = List.filled_by(6, pass => 4 * growth.pow(pass)) + [no_limit]

// The cheapest pass, which is enough to tell whether there are any partners.
pub const glance = Pass { limit: limits[0], at_least: 0 }

// Returns how many partners a sample takes from each way. A sample is wasted unless it raises the
// score, so this is only one more than the limit of the pass before.
pub fn Pass.sample_size(self) -> Size { @limit / growth + 1 }

// Enters the swaps that could be best for a mismatch in reach. One that's best only for a mismatch
// in its partner's reach is found in that partner's turn. `propose` may be given a partner twice,
// and returns none if their swap is hopeless or already entered.
//
// Returns whether it met all the partners, and not just those that could clear enough.
pub fn take_turn<Partner: Copy, AnyJudge: Judge>(
  reach: Reach,
  edit judge: AnyJudge,
  find: fn(Pass) -> Partners<Partner>,
  propose: fn(Partner, AnyJudge) -> Entrant?,
) -> Bool {
  from constants  // The judge keeps nothing that the functions borrow.

  var has_met_all = true
  for limit in limits {
    at_least = (judge.score_needed(reach.positions) else return false) - reach.most

    // Each half of a swap has to clear something, so asking for 1 leaves no partner out.
    if at_least > 1 { has_met_all = false }
    partners = find(Pass { limit, at_least })
    for partner in partners.found {
      Entrant { pair, hope } = take (propose(partner, judge) else continue)
      judge.enter(pair, hope)
    }

    if partners.are_all { break }
  }

  has_met_all
}

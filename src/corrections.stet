// Tries each proposed correction, and keeps the best explanations.

import ./ledger { Ledger, Mismatch }
import ./numbers { propose_numbers }
import ./papers { Amount, Entry }
import ./proposals { Change, Proposal }
import ./references { propose_references }
import ./rows { Row }
import ./trial { cleared_by, is_cleared, is_harmless, replaced }

// A new value for one entry. Made by itself, it clears the discrepancies at the positions in
// `explains`, which are in rising order, and it creates and widens none.
pub data Correction { entry: Entry, change: Change, explains: List<Size> }

pub fn suggest(ledger: Ledger, mismatches: [Mismatch], tolerance: Amount) -> List<Correction> {
  claim if mismatches.is_empty() { result.is_empty() }
  claim every correction in result { is_safe(correction, ledger.rows, mismatches, tolerance) }

  if mismatches.is_empty() { return [] }
  positions = positions_of(mismatches)
  proposals = propose_numbers(ledger, tolerance) + propose_references(ledger, tolerance)
  var corrections = List<Correction>()
  for proposal in proposals {
    invariant every each in corrections { is_safe(each, ledger.rows, mismatches, tolerance) }

    removed = ledger.rows[proposal.start..proposal.end]
    added = removed.map(row => proposal.retyping.applied_to(row))
    cleared = cleared_by(ledger, proposal.start, proposal.end, added, tolerance) else continue
    correction = Correction {
      entry: proposal.retyping.entry_in(removed[0]),
      change: proposal.retyping.change(),
      explains: look_up(cleared, positions),
    }

    prove is_safe_as(correction, proposal, ledger.rows, mismatches, tolerance)
    corrections.push(correction)
  }

  best_of(corrections)
}

// Whether the correction stands for a retyping of some rows that makes nothing worse, and that
// clears all that the correction says it explains.
pub spec fn is_safe(
  correction: Correction,
  rows: [Row],
  mismatches: [Mismatch],
  tolerance: Int,
) -> Bool {
  opaque
  any proposal: Proposal {
    is_safe_as(correction, proposal, rows, mismatches, tolerance)
  }
}

spec fn is_safe_as(
  correction: Correction,
  proposal: Proposal,
  rows: [Row],
  mismatches: [Mismatch],
  tolerance: Int,
) -> Bool {
  if not proposal.start < proposal.end <= rows.size { return false }
  added = rows[proposal.start..proposal.end].map(row => proposal.retyping.applied_to(row))
  corrected = replaced(rows, proposal.start, proposal.end, added)

  correction.entry == proposal.retyping.entry_in(rows[proposal.start])
    and correction.change == proposal.retyping.change()
    and is_harmless(rows, corrected, tolerance)
    and every at in correction.explains {
      at < mismatches.size and is_cleared(mismatches[at], rows, corrected, tolerance)
    }
}

fn positions_of(mismatches: [Mismatch]) -> Map<Mismatch, Size> {
  claim every mismatch, at in result { at < mismatches.size and mismatches[at] == mismatch }

  var positions = Map<Mismatch, Size>()
  for at, mismatch in mismatches { positions[mismatch] = at }
  positions
}

// Returns the positions of these mismatches, in rising order.
fn look_up(cleared: [Mismatch], positions: Map<Mismatch, Size>) -> List<Size> {
  claim every at in result {
    any mismatch in cleared { positions.get(mismatch) == some(at) }
  }

  cleared.map(mismatch => positions.get(mismatch) else panic("each mismatch was reported")).sorted()
}

// Keeps each correction that's a best explanation of some discrepancy, which means that no other
// correction clears that one and more in all. Those that clear the most come first.
fn best_of(corrections: [Correction]) -> List<Correction> {
  claim every correction in result { corrections.has(correction) }

  var most = Map<Size, Size>()
  for correction in corrections {
    for at in correction.explains {
      most[at] = max(most.get(at) else 0, correction.explains.size)
    }
  }

  var best = corrections.filter(correction => {
    correction.explains.any(at => most.get(at) == some(correction.explains.size))
  })

  best.sort_by(correction => -correction.explains.size)
  best
}

// Tries each proposed correction, and keeps the best explanations.

import ./ledger { Ledger, Mismatch }
import ./numbers { propose_numbers }
import ./papers { Amount, Entry }
import ./proposals { Change, Proposal }
import ./references { propose_references }
import ./rows { Row }
import ./trial { cleared_by, is_cleared, is_harmless, replaced }

// A new value for one entry. Made by itself, it clears the discrepancies at the positions in
// `explains`, which are in rising order, and it creates and widens none.
pub data Correction { entry: Entry, change: Change, explains: List<Size> }

pub fn suggest(ledger: Ledger, mismatches: [Mismatch], tolerance: Amount) -> List<Correction> {
  claim if mismatches.is_empty() { result.is_empty() }
  claim every correction in result { is_safe(correction, ledger.rows, mismatches, tolerance) }

  if mismatches.is_empty() { return [] }
  positions = positions_of(mismatches)
  proposals = propose_numbers(ledger, mismatches, tolerance)
    + propose_references(ledger, mismatches, tolerance)
  var corrections = List<Correction>()
  for proposal in proposals {
    invariant every each in corrections { is_safe(each, ledger.rows, mismatches, tolerance) }

    removed = ledger.rows[proposal.start..proposal.end]
    added = removed.map(row => proposal.retyping.applied_to(row))
    cleared = cleared_by(ledger, proposal.start, proposal.end, added, tolerance) else continue
    correction = Correction {
      entry: proposal.retyping.entry_in(removed[0]),
      change: proposal.retyping.change(),
      explains: look_up(cleared, positions),
    }

    prove is_safe_as(correction, proposal, ledger.rows, mismatches, tolerance)
    corrections.push(correction)
  }

  best_of(corrections)
}

// Whether the correction stands for a retyping of some rows that makes nothing worse, and that
// clears all that the correction says it explains.
pub spec fn is_safe(
  correction: Correction,
  rows: [Row],
  mismatches: [Mismatch],
  tolerance: Int,
) -> Bool {
  opaque
  any proposal: Proposal {
    is_safe_as(correction, proposal, rows, mismatches, tolerance)
  }
}

spec fn is_safe_as(
  correction: Correction,
  proposal: Proposal,
  rows: [Row],
  mismatches: [Mismatch],
  tolerance: Int,
) -> Bool {
  if not proposal.start < proposal.end <= rows.size { return false }
  added = rows[proposal.start..proposal.end].map(row => proposal.retyping.applied_to(row))
  corrected = replaced(rows, proposal.start, proposal.end, added)

  correction.entry == proposal.retyping.entry_in(rows[proposal.start])
    and correction.change == proposal.retyping.change()
    and is_harmless(rows, corrected, tolerance)
    and every at in correction.explains {
      at < mismatches.size and is_cleared(mismatches[at], rows, corrected, tolerance)
    }
}

fn positions_of(mismatches: [Mismatch]) -> Map<Mismatch, Size> {
  claim every mismatch, at in result { at < mismatches.size and mismatches[at] == mismatch }

  var positions = Map<Mismatch, Size>()
  for at, mismatch in mismatches { positions[mismatch] = at }
  positions
}

// Returns the positions of these mismatches, in rising order.
fn look_up(cleared: [Mismatch], positions: Map<Mismatch, Size>) -> List<Size> {
  claim every at in result {
    any mismatch in cleared { positions.get(mismatch) == some(at) }
  }

  cleared.map(mismatch => positions.get(mismatch) else panic("each mismatch was reported")).sorted()
}

// Keeps each correction that's a best explanation of some discrepancy, which means that no other
// correction clears that one and more in all. Those that clear the most come first.
fn best_of(corrections: [Correction]) -> List<Correction> {
  claim every correction in result { corrections.has(correction) }

  // **Ties.** Whether one is kept depends only on what it and the others explain.
  claim every correction in corrections {
    result.has(correction)
      == any at in correction.explains { is_best_for(at, correction, corrections) }
  }

  claim every at in 1..result.size { result[at - 1].explains.size >= result[at].explains.size }

  most = most_cleared(corrections)
  var best = corrections.filter(correction => {
    correction.explains.any(at => most.get(at) == some(correction.explains.size))
  })

  best.sort_by(correction => -correction.explains.size)
  best
}

spec fn is_best_for(at: Size, correction: Correction, corrections: [Correction]) -> Bool {
  every rival in corrections {
    if rival.explains.has(at) { rival.explains.size <= correction.explains.size }
  }
}

// For each discrepancy that has an explanation, returns how many its best explanation clears.
fn most_cleared(corrections: [Correction]) -> Map<Size, Size> {
  claim is_most(result, corrections)

  var most = Map<Size, Size>()
  for correction in corrections {
    count = correction.explains.size
    spec before = most
    for seen, at in correction.explains {
      invariant every other: Size {
        most.get(other)
          == if correction.explains[..seen].has(other) {
            some(max(before.get(other) else 0, count))
          } else {
            before.get(other)
          }
      }

      most[at] = max(most.get(at) else 0, count)
    }
  }

  most
}

spec fn is_most(most: Map<Size, Size>, corrections: [Correction]) -> Bool {
  is_bound = every each in corrections {
    every at in each.explains { most.get(at) is some(count) and each.explains.size <= count }
  }

  is_bound and every at, count in most {
    any each in corrections { each.explains.has(at) and each.explains.size == count }
  }
}

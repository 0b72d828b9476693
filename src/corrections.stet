// Tries each proposed correction, and keeps the best explanations.

import ./ledger { Ledger, Mismatch }
import ./numbers { propose_numbers }
import ./papers { Amount, Entry }
import ./proposals { Change }
import ./references { propose_references }
import ./trial { cleared_by }

// A new value for one entry. Made by itself, it clears the discrepancies at the positions in
// `explains`, which are in rising order, and it creates and widens none.
pub data Correction { entry: Entry, change: Change, explains: List<Size> }

pub fn suggest(ledger: Ledger, mismatches: [Mismatch], tolerance: Amount) -> List<Correction> {
  claim if mismatches.is_empty() { result.is_empty() }

  if mismatches.is_empty() { return [] }
  var positions = Map<Mismatch, Size>(), corrections = List<Correction>()
  for at, mismatch in mismatches { positions[mismatch] = at }

  proposals = propose_numbers(ledger, tolerance) + propose_references(ledger, tolerance)
  for proposal in proposals {
    retyping = proposal.retyping
    removed = ledger.rows[proposal.start..proposal.end]
    added = removed.map(row => retyping.applied_to(row))
    cleared = cleared_by(ledger, removed, added, tolerance) else continue
    explains = cleared.map(mismatch => positions.get(mismatch) else panic("it was reported"))
    corrections.push(Correction {
      entry: retyping.entry_in(removed[0]),
      change: retyping.change(),
      explains: explains.sorted(),
    })
  }

  best_of(corrections)
}

// Keeps each correction that's a best explanation of some discrepancy, which means that no other
// correction clears that one and more in all. Those that clear the most come first.
fn best_of(corrections: [Correction]) -> List<Correction> {
  var most = Map<Size, Size>()
  for correction in corrections {
    for at in correction.explains {
      most[at] = max(most.get(at) else 0, correction.explains.size)
    }
  }

  var best = corrections.filter(correction => {
    correction.explains.any(at => most.get(at) == some(correction.explains.size))
  })

  best.sort_by(correction => -correction.explains.size)
  best
}

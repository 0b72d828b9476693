import ./papers { Amount, Papers }
import ./rows { read_rows }
import /tests/samples { flat_grams, transfer }

// Tries a new count for the tea on the first old note, and returns the comparisons that it clears.
fn recount(papers: Papers, packages: Amount) -> List<Comparison>? {
  rows = read_rows(papers)
  flat = Tolerance { grams: flat_grams, share: 0 }
  added = [Row { ..rows[4], packages }]
  spec corrected = replaced(rows, 4, 5, added)
  cleared = try cleared_by(Ledger.of(rows), rows[4..5], added, proof_only(corrected), flat)
  cleared.map(mismatch => mismatch.subject.comparison)
}

expect recount(transfer(), 100) == some([])
expect recount(transfer(), 101) is none

test "a change may clear mismatches or narrow them, but not widen them" {
  var papers = transfer()
  papers.old_notes[0].lines[0].packages = 110
  expect recount(papers, 100) == some([:packing_to_old, :old_to_tally, :old_to_new])
  expect recount(papers, 105) == some([])
  expect recount(papers, 111) is none
}

test "a change that clears two mismatches and creates one is refused" {
  var papers = transfer()
  papers.tallies[0].lines[0].packages -= 2
  papers.new_notes[0].lines[0].packages -= 2
  expect recount(papers, 98) is none
}

part of corrections

// Retyping a proposal's run of rows is the same as retyping its entry.
proof fn trial_is_of_fix(proposal: Proposal, rows: [Row], added: [Row]) {
  require is_of_entry(proposal, rows), added.size == proposal.end - proposal.start
  require every at in 0..added.size {
    added[at] == proposal.retyping.applied_to(rows[proposal.start + at])
  }

  spec fix = proposed(proposal, rows)
  spec after = replaced(rows, proposal.start, proposal.end, added)
  claim after == fixed(rows, fix)

  prove every at in 0..rows.size { after[at] == fixed_row(rows[at], fix) } by {
    if proposal.start <= at < proposal.end {
      prove after[at] == added[at - proposal.start]
      prove feeds(fix.entry, rows[at])
    }
  }
}

spec fn is_rising(numbers: [Int]) -> Bool {
  every j in 0..numbers.size {
    every i in 0..j { numbers[i] < numbers[j] }
  }
}

proof fn rising_lists_are_equal(a: [Int], b: [Int]) {
  require is_rising(a), is_rising(b), every x in a { b.has(x) }, every x in b { a.has(x) }
  claim a == b

  same_members_sorted(a, b, (x, y) => x < y)
}

proof fn explains_what_it_clears(fix: Fix, rows: [Row], mismatches: [Mismatch], tolerance: Int) {
  spec explained = explained_by(fix, rows, mismatches, tolerance)
  claim is_rising(explained)
  claim every at in explained {
    0 <= at < mismatches.size and clears(fix, mismatches[at], rows, tolerance)
  }

  claim every at in 0..mismatches.size {
    if clears(fix, mismatches[at], rows, tolerance) { explained.has(at) }
  }

  unfold explained_by(fix, rows, mismatches, tolerance)
}

proof fn explain_the_same(
  one: Fix,
  other: Fix,
  rows: [Row],
  mismatches: [Mismatch],
  tolerance: Int,
) {
  require clears_the_same(one, other, rows, tolerance)
  claim explained_by(one, rows, mismatches, tolerance)
    == explained_by(other, rows, mismatches, tolerance)

  unfold explained_by(one, rows, mismatches, tolerance)
  unfold explained_by(other, rows, mismatches, tolerance)
}

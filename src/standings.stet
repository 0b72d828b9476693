// Tells when a correction can't be a best explanation, so that it needn't be tried or shown. Two
// exchanged headings leave every pair of their lines fitting each other, but the headings' swap
// beats those.

import ./actions { Correction }

// For the position of each mismatch that has an explanation, how many its best so far clears.
pub type Standings { most: Map<Size, Size> }

pub fn Standings.of(corrections: [Correction]) -> Standings {
  claim result.are_of(corrections)

  var standings = Standings { most: Map() }
  for each in corrections { standings.record(each.explains) }
  standings
}

// Whether each mismatch has the score of its best explanation among the corrections.
pub spec fn Standings.are_of(self, corrections: [Correction]) -> Bool {
  is_bound = every each in corrections {
    every at in each.explains { @most.get(at) is some(count) and each.explains.size <= count }
  }

  is_bound and every at, count in @most {
    any each in corrections { each.explains.has(at) and each.explains.size == count }
  }
}

fn Standings.best_for(self, at: Size) -> Size { @most.get(at) else 0 }

pub fn Standings.record(edit self, explains: [Size]) {
  claim @have_raised(old self, explains, explains.size)

  for seen, at in explains {
    invariant @have_raised(old self, explains[..seen], explains.size)

    @most[at] = max(@best_for(at), explains.size)
  }
}

// Whether the mismatches at these positions now have at least the score, and nothing else changed.
spec fn Standings.have_raised(self, before: Standings, positions: [Size], score: Size) -> Bool {
  every at: Size {
    @most.get(at)
      == if positions.has(at) { some(max(before.best_for(at), score)) } else { before.most.get(at) }
  }
}

// Returns whether a correction that clears at most these mismatches could be shown.
pub fn Standings.could_show(self, at_most: [Size]) -> Bool {
  at_most.any(at => @best_for(at) <= at_most.size)
}

// Returns how many are cleared by the best explanation of the worst explained of these mismatches.
pub fn Standings.weakest_among(self, positions: [Size]) -> Size? {
  positions.map(at => @best_for(at)).min()
}

// A line is in at most 8 comparisons. In each, two lines can leave two subjects and join two
// others, and no subject has more than two mismatches.
const most_for_two_lines = 8 * 4 * 2

// Returns whether each mismatch has a better explanation than any change to two lines could be.
pub fn Standings.are_beyond_lines(self, mismatches: Size) -> Bool {
  @most.size == mismatches and @most.all((_, cleared) => cleared > most_for_two_lines)
}

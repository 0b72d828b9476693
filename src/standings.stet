// Tells when a correction can't be a best explanation, so that it needn't be tried. Two exchanged
// headings leave every pair of their lines fitting each other, but the headings' swap beats those.

import ./actions { Correction }

// For the position of each mismatch that has an explanation, how many its best so far clears.
pub type Standings { most: Map<Size, Size> }

pub fn Standings.of(corrections: [Correction]) -> Standings {
  var standings = Standings { most: Map() }
  for each in corrections { standings.record(each.explains) }
  standings
}

fn Standings.best_for(self, at: Size) -> Size { @most.get(at) else 0 }

pub fn Standings.record(edit self, explains: [Size]) {
  for at in explains { @most[at] = max(@best_for(at), explains.size) }
}

// Returns whether a correction that clears at most these mismatches could be shown.
pub fn Standings.could_show(self, at_most: [Size]) -> Bool {
  at_most.any(at => @best_for(at) <= at_most.size)
}

// Returns how many are cleared by the best explanation of the worst explained of these mismatches.
pub fn Standings.weakest_among(self, positions: [Size]) -> Size? {
  positions.map(at => @best_for(at)).min()
}

// A line is in at most 8 comparisons. In each, two lines can leave two subjects and join two
// others, and no subject has more than two mismatches.
const most_for_two_lines = 8 * 4 * 2

// Returns whether each mismatch has a better explanation than any change to two lines could be.
pub fn Standings.are_beyond_lines(self, mismatches: Size) -> Bool {
  @most.size == mismatches and @most.all((_, cleared) => cleared > most_for_two_lines)
}

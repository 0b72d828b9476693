// Tells when a swap can't be a best explanation, so that it needn't be tried. Two exchanged
// headings leave every pair of their lines fitting each other, and the headings' own swap beats
// them all.

import ./comparisons { Subject }
import ./ledger { Mismatch }

// For some subjects, how many mismatches they have, and the fewest that a correction has to clear
// to be as good as the best so far for one of those.
pub data Prospect { mismatches: u32 = 0, to_match: Int = Int.max_value() }

pub fn Prospect.plus(self, other: Prospect) -> Prospect {
  Prospect {
    mismatches: @mismatches.saturating_add(other.mismatches),
    to_match: min(@to_match, other.to_match),
  }
}

// Returns whether a correction that touches only these subjects could be shown.
pub fn Prospect.is_hopeful(self) -> Bool { @mismatches >= @to_match }

pub type Prospects { by_subject: Map<Subject, Prospect> }

// For the position of each mismatch that has an explanation, `most` has how many its best clears.
pub fn Prospects.new(mismatches: [Mismatch], most: Map<Size, Size>) -> Prospects {
  var by_subject = Map<Subject, Prospect>()
  for at, each in mismatches {
    edit prospect = by_subject.get_or_insert(each.subject, Prospect {})
    prospect = prospect.plus(Prospect { mismatches: 1, to_match: most.get(at) else 0 })
  }

  Prospects { by_subject }
}

pub fn Prospects.of(self, subject: Subject) -> Prospect {
  @by_subject.get(subject) else Prospect {}
}

// Turns mismatches into discrepancies, which say where on the papers to look.

import ./comparisons { Comparison, Problem, Subject, side_of, subject_of }
import ./ledger { Ledger, Mismatch }
import ./papers { Place }
import ./rows { Row }

// What one side of a comparison says: its totals, and the lines or seals that make them up.
pub data Evidence { packages: Int, grams: Int, places: List<Place> }

// `earlier` and `later` are the kinds of document that the subject's comparison names, in order.
pub data Discrepancy { subject: Subject, problem: Problem, earlier: Evidence, later: Evidence }

type Places { earlier: List<Place> = [], later: List<Place> = [] }

pub fn with_evidence(mismatches: [Mismatch], ledger: Ledger) -> List<Discrepancy> {
  claim result.size == mismatches.size
  claim every at, each in result {
    each.subject == mismatches[at].subject and each.problem == mismatches[at].problem
  }

  places = find_places(mismatches, ledger.rows)
  mismatches.map(mismatch => {
    balance = ledger.balance(mismatch.subject)
    found = places.get(mismatch.subject) else panic("each mismatch's subject was searched for")
    Discrepancy {
      subject: mismatch.subject,
      problem: mismatch.problem,
      earlier: Evidence {
        packages: balance.earlier.packages,
        grams: balance.earlier.grams,
        places: found.earlier,
      },
      later: Evidence {
        packages: balance.later.packages,
        grams: balance.later.grams,
        places: found.later,
      },
    }
  })
}

fn find_places(mismatches: [Mismatch], rows: [Row]) -> Map<Subject, Places> {
  var places = Map.of(mismatches, mismatch => (mismatch.subject, Places {}))
  for row in rows {
    for comparison in Comparison.all {
      side = side_of(row, comparison) else continue
      edit found = places.get(subject_of(row, comparison)) else continue
      if side == :earlier { found.earlier.push(row.place) } else { found.later.push(row.place) }
    }
  }

  places
}

// Turns mismatches into discrepancies, which say where on the papers to look.

import ./comparisons { Comparison, Problem, Side, Subject, side_of, subject_of }
import ./ledger { Ledger, Mismatch }
import ./papers { Place }
import ./rows { Row }
import ./rules { grams_on, is_on, packages_on, places_on }

// What one side of a comparison says: its totals, and the lines or seals that make them up.
pub data Evidence { packages: Int, grams: Int, places: List<Place> }

// `earlier` and `later` are the kinds of document that the subject's comparison names, in order.
pub data Discrepancy { subject: Subject, problem: Problem, earlier: Evidence, later: Evidence }

type Places { earlier: List<Place> = [], later: List<Place> = [] }

// Whether each side has just the lines or seals that are about the subject, in order, and their
// sums.
pub spec fn has_true_evidence(found: Discrepancy, rows: [Row]) -> Bool {
  is_true(found.earlier, rows, found.subject, :earlier)
    and is_true(found.later, rows, found.subject, :later)
}

spec fn is_true(evidence: Evidence, rows: [Row], subject: Subject, side: Side) -> Bool {
  evidence.packages == packages_on(rows, subject, side)
    and evidence.grams == grams_on(rows, subject, side)
    and evidence.places == places_on(rows, subject, side)
}

// Whether they're these mismatches in the same order, each with its true evidence.
pub spec fn are_discrepancies_of(
  found: [Discrepancy],
  mismatches: [Mismatch],
  rows: [Row],
) -> Bool {
  found.size == mismatches.size
    and (every at, each in found {
      each.subject == mismatches[at].subject and each.problem == mismatches[at].problem
    })
    and every each in found { has_true_evidence(each, rows) }
}

pub fn with_evidence(mismatches: [Mismatch], ledger: Ledger) -> List<Discrepancy> {
  claim are_discrepancies_of(result, mismatches, ledger.rows)

  places = find_places(mismatches, ledger.rows)
  mismatches.map(mismatch => {
    balance = ledger.balance(mismatch.subject)
    found = places.get(mismatch.subject) else panic("each mismatch's subject was searched for")
    Discrepancy {
      subject: mismatch.subject,
      problem: mismatch.problem,
      earlier: Evidence {
        packages: balance.earlier.packages,
        grams: balance.earlier.grams,
        places: found.earlier,
      },
      later: Evidence {
        packages: balance.later.packages,
        grams: balance.later.grams,
        places: found.later,
      },
    }
  })
}

pub fn places_listed(discrepancies: [Discrepancy]) -> Set<Place> {
  var listed = Set<Place>()
  for each in discrepancies {
    listed.extend(each.earlier.places)
    listed.extend(each.later.places)
  }

  listed
}

fn find_places(mismatches: [Mismatch], rows: [Row]) -> Map<Subject, Places> {
  claim every each in mismatches { result.has(each.subject) }
  claim has_places_of(result, rows)

  wanted =
    Set.of(mismatches.map(each => (each.subject.invoice, each.subject.item, each.subject.seal)))
  has_whole_load = mismatches.any(each => each.subject.comparison.is_whole_load)
  var places = Map.of(mismatches, mismatch => (mismatch.subject, Places {}))
  for at, row in rows {
    invariant every each in mismatches { places.has(each.subject) }
    invariant every subject, _ in places {
      wanted.has((subject.invoice, subject.item, subject.seal))
        and (has_whole_load or not subject.comparison.is_whole_load)
    }

    invariant has_places_of(places, rows[..at])

    is_wanted = wanted.has((row.invoice, row.item, row.seal))
    add_place(edit places, row, each => if each.is_whole_load { has_whole_load } else { is_wanted })
  }

  places
}

spec fn has_places_of(places: Map<Subject, Places>, rows: [Row]) -> Bool {
  every subject, found in places {
    found.earlier == places_on(rows, subject, :earlier)
      and found.later == places_on(rows, subject, :later)
  }
}

// Adds the row's place to each of these subjects that it's about. To save lookups, it skips the
// comparisons that can't have one.
fn add_place(edit places: Map<Subject, Places>, row: Row, may_have: pure fn(Comparison) -> Bool) {
  proved require every comparison: Comparison {
    may_have(comparison) or not places.has(subject_of(row, comparison))
  }

  claim every subject: Subject {
    is_added(places.get(subject), (old places).get(subject), row, subject)
  }

  for done, comparison in Comparison.all {
    invariant every subject: Subject {
      if Int(subject.comparison) < done {
        is_added(places.get(subject), (old places).get(subject), row, subject)
      } else {
        places.get(subject) == (old places).get(subject)
      }
    }

    if not may_have(comparison) { continue }
    side = side_of(row, comparison) else continue
    edit found = places.get(subject_of(row, comparison)) else continue
    if side == :earlier { found.earlier.push(row.place) } else { found.later.push(row.place) }
  }
}

spec fn is_added(after: Places?, before: Places?, row: Row, subject: Subject) -> Bool {
  was = before else return after is none
  now = after else return false
  now.earlier
      == (if is_on(row, subject, :earlier) { was.earlier + [row.place] } else { was.earlier })
    and now.later == (if is_on(row, subject, :later) { was.later + [row.place] } else { was.later })
}

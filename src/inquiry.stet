// What all the searches share: the rows, their mismatches, and the way to try a change out.

import ./comparisons { Balance, Problem, Subject }
import ./discrepancies { Discrepancy, are_discrepancies_of, places_listed, with_evidence }
import ./ledger { Ledger, Mismatch, are_mismatches_of }
import ./papers { Place, max_rows }
import ./reading { is_well_formed }
import ./rows { Row }
import ./rules { has_no_negative }
import ./tolerance { Tolerance }
import ./trial { cleared_by, is_cleared, is_exchange, is_harmless }

pub type Inquiry {
  pub readonly ledger: Ledger,
  pub readonly mismatches: List<Mismatch>,
  pub readonly tolerance: Tolerance,
  positions: Positions,

  // The mismatches, with their evidence.
  pub readonly discrepancies: List<Discrepancy>,

  // The positions of the rows that some discrepancy lists, in rising order.
  suspects: List<Size>,
}
  claim every at in @suspects { at < @ledger.rows.size }
  claim is_well_formed(@ledger.rows) and are_mismatches_of(@mismatches, @ledger.rows, @tolerance)
  claim are_positions_of(@positions, @mismatches)

// Adds the rows up, and finds where they disagree.
pub fn Inquiry.new(rows: [Row], tolerance: Tolerance) -> Inquiry {
  proved require is_well_formed(rows), rows.size <= max_rows
  claim result.ledger.rows == rows and result.tolerance == tolerance
  claim are_discrepancies_of(result.discrepancies, result.mismatches, rows)

  ledger = Ledger.of(rows)
  mismatches = ledger.mismatches(tolerance)
  discrepancies = with_evidence(mismatches, ledger)
  listed = places_listed(discrepancies)
  var suspects = List<Size>()
  for at, row in rows {
    if listed.has(row.place) { suspects.push(at) }
  }

  positions = positions_of(mismatches)
  Inquiry { ledger, mismatches, tolerance, positions, discrepancies, suspects }
}

pub fn Inquiry.into_discrepancies(take self) -> List<Discrepancy> {
  claim result == (old self).discrepancies

  @discrepancies
}

pub fn Inquiry.suspects_where(self, is_wanted: pure fn(Place) -> Bool) -> List<Size> {
  claim every at in result { at < @ledger.rows.size }

  @suspects.filter(at => is_wanted(@ledger.rows[at].place))
}

// Returns the positions of the mismatches that go away if some rows are removed and others added.
// Returns none if that would make anything worse.
pub fn Inquiry.explained(
  self,
  removed: [Row],
  added: [Row],
  corrected: ProofOnly<[Row]>,
) -> List<Size>? {
  proved require is_exchange(@ledger.rows, removed, added, corrected)
  proved require removed.size <= max_rows, added.size <= max_rows, corrected.size <= max_rows
  claim (result is not none) == is_harmless(@ledger.rows, corrected, @tolerance)
  claim if result is some(found) {
    clears_just(found, @ledger.rows, corrected, @mismatches, @tolerance)
  }

  cleared = try cleared_by(@ledger, removed, added, corrected, @tolerance)
  look_up(cleared, @positions, proof_only(@mismatches))
}

// Returns the positions of those of the problems that the subject has.
pub fn Inquiry.positions_in(self, take subject: Subject, problems: [Problem]) -> List<Size> {
  var mismatch = Mismatch { subject, problem: :unlinked }, found = List<Size>()
  for problem in problems {
    mismatch.problem = problem
    found.push(@positions.get(mismatch) else continue)
  }

  found
}

// Returns the positions of all the mismatches of a subject that has this balance.
pub fn Inquiry.mismatches_of(self, subject: Subject, balance: Balance) -> List<Size> {
  proved require has_no_negative(balance)

  problems = Problem.all.filter(problem => balance.gap(subject.comparison, problem, @tolerance) > 0)
  if problems.is_empty() { [] } else { @positions_in(subject, problems) }
}

// Whether these are the positions of all the mismatches that the change clears, in rising order.
pub spec fn clears_just(
  explains: [Size],
  before: [Row],
  after: [Row],
  mismatches: [Mismatch],
  tolerance: Tolerance,
) -> Bool {
  is_rising(explains)
    and (every at in explains {
      at < mismatches.size and is_cleared(mismatches[at], before, after, tolerance)
    })
    and every at in 0..mismatches.size {
      if is_cleared(mismatches[at], before, after, tolerance) {
        any found in explains { found == at }
      }
    }
}

pub spec fn is_rising(numbers: [Int]) -> Bool {
  every j in 0..numbers.size {
    every i in 0..j { numbers[i] < numbers[j] }
  }
}

type Positions = Map<Mismatch, Size>

fn positions_of(mismatches: [Mismatch]) -> Positions {
  proved require mismatches.all_distinct(each => each)
  claim are_positions_of(result, mismatches)

  var positions: Positions = Map()
  for at, mismatch in mismatches { positions[mismatch] = at }
  positions
}

spec fn are_positions_of(positions: Positions, mismatches: [Mismatch]) -> Bool {
  every at, each in mismatches { positions.get(each) is some(found) and found == at }
}

// Returns the positions of these mismatches, in rising order.
fn look_up(
  cleared: [Mismatch],
  positions: Positions,
  mismatches: ProofOnly<[Mismatch]>,
) -> List<Size> {
  proved require are_positions_of(positions, mismatches), cleared.all_distinct(each => each)
  proved require every each in cleared { mismatches.has(each) }
  claim is_rising(result)
  claim every at in result { at < mismatches.size and cleared.has(mismatches[at]) }
  claim every at in 0..mismatches.size {
    if cleared.has(mismatches[at]) {
      any found in result { found == at }
    }
  }

  cleared.map(mismatch => positions.get(mismatch) else panic("each mismatch was reported")).sorted()
}

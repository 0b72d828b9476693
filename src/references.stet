// Searches for mistyped invoice numbers, item codes, wagon numbers and seals.
//
// Retyping one of those moves its rows out of some subjects and into their neighbors, as
// neighbors.stet explains.

part headroom, openings, shortages, proofs/references, proofs/shortages

import ./actions { TextChange }
import ./comparisons { Balance, Comparison, Problem, Side, Subject, Totals, side_of, subject_of }
import ./entries { is_valid }
import ./fixes { Fix, clears, feeds, fixed, fixed_row, is_contender, is_safe_fix }
import ./ledger { Ledger, Mismatch, are_mismatches_of }
import ./neighbors { blanked, depends_on, is_searched, is_short, text_in, with_text }
import ./papers { Field, max_rows }
import ./proposals { Proposal, are_sound, covers, covers_first, is_of_entry, is_offered, is_run_of }
import ./proposals { offers, proposed, stands_for_range }
import ./reading { has_field, is_accepted, is_tidy, is_well_formed, source_of }
import ./rows { Reference, Row, entry_of, has_reference }
import ./rules { adds_up, fits, gap_in, grams_on, has_no_negative, is_on, opposite, packages_on }
import ./rules { rows_on, sums_fit, totals_of_side }
import ./tolerance { Tolerance }
import ./trial { is_better, is_harmless, is_worse, replaced, rest_is_not_negative, totals_after }

// Some subjects, by the rest that they have in common.
type Neighbors = Map<Subject, List<Destination>>

// One neighbor, by the text that fills the blank.
type Destination { text: Text, balance: Balance }
  claim fits(@balance)

fn neighbors_of(neighbors: Neighbors, rest: Subject) -> [Destination] {
  found = neighbors.get(rest) else return []
  found
}

// One entry, as the rows from `start` up to `end` that take a reference from it.
type Run { start: Size, end: Size, reference: Reference }

pub fn propose_references(
  ledger: Ledger,
  mismatches: [Mismatch],
  tolerance: Tolerance,
) -> List<Proposal> {
  proved require is_well_formed(ledger.rows), are_mismatches_of(mismatches, ledger.rows, tolerance)
  claim are_sound(result, ledger.rows, tolerance)
  claim every reference: Reference {
    covers_first(result, ledger.rows, ledger.rows.size, reference.field, tolerance)
  }

  Reference.all.flat_map(reference => propose_texts(reference, ledger, mismatches, tolerance))
}

fn propose_texts(
  reference: Reference,
  ledger: Ledger,
  mismatches: [Mismatch],
  tolerance: Tolerance,
) -> List<Proposal> {
  proved require is_well_formed(ledger.rows), are_mismatches_of(mismatches, ledger.rows, tolerance)
  claim are_sound(result, ledger.rows, tolerance)
  claim covers_first(result, ledger.rows, ledger.rows.size, reference.field, tolerance)

  // To clear anything, either the old text or the new one has to be part of a mismatch.
  var suspects = Set<Text>()
  for at, each in mismatches {
    invariant every done in mismatches[..at] {
      if depends_on(done.subject.comparison, reference) {
        suspects.has(text_in(done.subject, reference))
      }
    }

    if depends_on(each.subject.comparison, reference) {
      suspects.add(text_in(each.subject, reference))
    }
  }

  all_headroom = find_headroom(ledger, reference, tolerance, _ => true)
  suspect_headroom = find_headroom(ledger, reference, tolerance, text => suspects.has(text))
  shortages = find_shortages(ledger, reference, tolerance)

  rows = ledger.rows
  var proposals = List<Proposal>(), end = 0
  while end < rows.size {
    // Each pass takes all the rows of one entry.
    invariant is_boundary(rows, end, reference.field)

    // No contender was missed in the entries so far.
    invariant covers_first(proposals, rows, end, reference.field, tolerance)

    start = end
    end = end_of_entry(rows, start, reference)
    first = rows[start]
    if not has_reference(first.place.kind, first.place.part, reference) { continue }
    proof run_is_whole(rows, start, end, reference.field)

    run = Run { start, end, reference }
    headroom = if suspects.has(first.text(reference)) { all_headroom } else { suspect_headroom }
    prove every to: Text {
      if is_contender(text_fix(run, rows, to), rows, tolerance) {
        headroom.lists(rows, reference, to)
      }
    } by {
      contender_is_suspect(run, rows, to, tolerance)
    }

    found = propose_for(run, ledger, headroom, shortages, tolerance)
    proposals += found
  }

  proposals
}

fn propose_for(
  run: Run,
  ledger: Ledger,
  headroom: Headroom,
  shortages: Shortages,
  tolerance: Tolerance,
) -> List<Proposal> {
  spec rows = ledger.rows
  proved require is_entry(run, rows), are_shortages(shortages, rows, run.reference, tolerance)
  proved require headroom.tolerance == tolerance
  proved require every to: Text {
    if is_contender(text_fix(run, rows, to), rows, tolerance) {
      headroom.lists(rows, run.reference, to)
    }
  }

  claim are_sound(result, rows, tolerance)
  claim covers(result, rows, rows[run.start], run.reference.field, tolerance)

  texts = likely_texts(run, ledger, headroom, shortages, tolerance)
  first = ledger.rows[run.start]
  proposals = texts.map(to => proposal_of(run, first, to))
  proof texts_cover(run, rows, tolerance, texts, proposals)
  proposals
}

fn proposal_of(run: Run, first: Row, to: Str) -> Proposal {
  change = TextChange { from: first.text(run.reference), to }
  Proposal { start: run.start, end: run.end, retyping: :reference(run.reference, change) }
}

// Returns the end of the run of rows that take this reference from the same entry as rows[start].
fn end_of_entry(rows: [Row], start: Size, reference: Reference) -> Size {
  require start < rows.size
  claim start < result <= rows.size and is_boundary(rows, result, reference.field)
  claim every at in start..result {
    source_of(rows[at].place, reference.field) == source_of(rows[start].place, reference.field)
  }

  entry = entry_of(rows[start].place, reference.field)
  var end = start + 1
  while end < rows.size and entry_of(rows[end].place, reference.field) == entry { end += 1 }
  end
}

// Returns the texts that are worth a full trial for the entry. It leaves out only neighbors that
// are sure to make something worse, or to clear nothing.
fn likely_texts(
  run: Run,
  ledger: Ledger,
  headroom: Headroom,
  shortages: Shortages,
  tolerance: Tolerance,
) -> List<Text> {
  spec rows = ledger.rows
  proved require is_entry(run, rows), are_shortages(shortages, rows, run.reference, tolerance)
  proved require headroom.tolerance == tolerance
  claim every to: Text {
    if is_useful_text(to, run, rows, tolerance) and headroom.lists(rows, run.reference, to) {
      result.has(to)
    }
  }

  // Most entries feed one row, and this settles them without the cost of a ledger.
  if run.end - run.start == 1 and must_stay(run, ledger, tolerance) { return [] }
  moving = Ledger.of(ledger.rows[run.start..run.end])
  sources = sources_of(run, moving, ledger, tolerance) else return []

  // The new text has to suit every subject that the rows leave, so the fewest openings will do.
  source = sources.min_by(each => Openings(each, headroom, shortages).count())
    else panic("each reference is part of some comparison")

  openings = Openings(source, headroom, shortages)
  prove every to: Text {
    if is_safe_text(to, run, rows, tolerance) and headroom.lists(rows, run.reference, to) {
      is_opening(to, openings, source, run, rows, tolerance)
    }
  } by {
    safe_text_is_an_opening(to, source, run, rows, headroom, shortages, tolerance)
  }

  if openings.count() == 0 { return [] }
  helpful = texts_that_help(run, moving, ledger, shortages, openings, tolerance)
    else return open_texts(openings, source, run, ledger, tolerance)

  if helpful.is_empty() { return [] }
  open_texts(openings, source, run, ledger, tolerance).filter(to => helpful.has(to))
}

// A subject that an entry's rows would leave, with a blank for the reference, and what they add to
// it.
type Source { rest: Subject, moved: Balance }
  claim fits(@moved)

// An entry's rows are in one document, so they're all on one side.
fn Source.side(self) -> Side {
  if @moved.earlier.rows > 0 { :earlier } else { :later }
}

fn Source.grams(self) -> Int { @moved.on(@side()).grams }

// Returns whether the rows are seals, or have any packages.
fn Source.is_counted(self) -> Bool {
  @rest.comparison.part != :line or @moved.earlier.packages > 0 or @moved.later.packages > 0
}

// Returns none if one of the subjects would be worse off without the rows.
fn sources_of(run: Run, moving: Ledger, ledger: Ledger, tolerance: Tolerance) -> List<Source>? {
  spec rows = ledger.rows
  proved require is_entry(run, rows), moving.rows == rows[run.start..run.end]
  claim if result is some(found) {
    not found.is_empty() and every each in found { is_source(each, run, rows) }
  } else {
    is_stuck(run, rows, tolerance)
  }

  spec link = subject_of(rows[run.start], linking(rows[run.start], run.reference))
  prove is_searched(link, run.reference) and moving.balances.has(link) by {
    entry_is_linked(run, rows)
  }

  var sources = List<Source>()
  for subject, moved in moving.balances {
    invariant every each in sources { is_source(each, run, rows) }
    invariant _rest.has(link) or not sources.is_empty()

    if not is_searched(subject, run.reference) { continue }
    if is_worse_without(subject, moved, proof_only(run), ledger, tolerance) { return none }
    proof sums_fit(moved, moving.rows, subject)
    proof subject_is_source(run, rows, subject, moved)
    sources.push(Source { rest: blanked(subject, run.reference), moved })
  }

  sources
}

// Returns whether some subject would be worse off without the entry's one row.
fn must_stay(run: Run, ledger: Ledger, tolerance: Tolerance) -> Bool {
  proved require is_entry(run, ledger.rows), run.end == run.start + 1
  claim if result { is_stuck(run, ledger.rows, tolerance) }

  row = ledger.rows[run.start]
  prove ledger.rows[run.start..run.end] == [row]
  for comparison in Comparison.all {
    side = side_of(row, comparison) else continue
    if not depends_on(comparison, run.reference) { continue }
    subject = subject_of(row, comparison)
    moved = Balance.of(row, side)
    if is_worse_without(subject, moved, proof_only(run), ledger, tolerance) { return true }
  }

  false
}

fn is_worse_without(
  subject: Subject,
  moved: Balance,
  run: ProofOnly<Run>,
  ledger: Ledger,
  tolerance: Tolerance,
) -> Bool {
  spec rows = ledger.rows
  proved require is_entry(run, rows), depends_on(subject.comparison, run.reference)
  proved require adds_up(moved, rows[run.start..run.end], subject)
  claim if result { is_stuck(run, rows, tolerance) }

  before = ledger.balance(subject)
  after = before.minus(moved)
  prove has_no_negative(after) by {
    rest_is_not_negative(rows, run.start, run.end, subject, :earlier)
    rest_is_not_negative(rows, run.start, run.end, subject, :later)
  }

  if not is_worse(subject.comparison, before, after, tolerance) { return false }
  prove every to: Text { not is_safe_text(to, run, rows, tolerance) } by {
    totals_after_text(run, rows, to, subject, :earlier)
    totals_after_text(run, rows, to, subject, :later)
    worse_is_unsafe(text_fix(run, rows, to), rows, subject, before, after, tolerance)
  }

  true
}

// Searches for mistyped invoice numbers, item codes, wagon numbers and seals.
//
// Retyping one of those moves its rows out of some subjects and into others. In a full comparison
// they can only move to a subject that's already there, since a new one would be unlinked.

part proofs/references

import ./comparisons { Balance, Comparison, Problem, Side, Subject, Totals, side_of, subject_of }
import ./entries { is_valid }
import ./fixes { Fix, feeds, fixed, fixed_row }
import ./ledger { Ledger, Mismatch }
import ./papers { Amount, Field }
import ./proposals { Proposal, TextChange, are_sound, is_of_entry, is_run_of, proposed }
import ./proposals { stands_for_range }
import ./reading { has_field, is_accepted, is_before, is_tidy, is_well_formed, source_of, value_in }
import ./rows { Reference, Row, entry_of, has_reference }
import ./rules { gap_in, is_on, opposite, rows_on, totals_of_side }
import ./trial { is_harmless, is_worse }

// The subjects that differ only in one reference, by their other fields.
type Neighbors = Map<Subject, List<Destination>>

type Destination { text: Text, balance: Balance }

pub fn propose_references(
  ledger: Ledger,
  mismatches: [Mismatch],
  tolerance: Amount,
) -> List<Proposal> {
  proved require is_well_formed(ledger.rows)
  claim are_sound(result, ledger.rows, tolerance)

  Reference.all.flat_map(reference => propose_texts(reference, ledger, mismatches, tolerance))
}

fn propose_texts(
  reference: Reference,
  ledger: Ledger,
  mismatches: [Mismatch],
  tolerance: Amount,
) -> List<Proposal> {
  proved require is_well_formed(ledger.rows)
  claim are_sound(result, ledger.rows, tolerance)

  // To clear anything, either the old text or the new one has to be part of a mismatch.
  suspects = Set.of(mismatches.filter_map(each => take_out(each.subject, reference)?.1))
  all_neighbors = find_neighbors(ledger, reference, _ => true)
  suspect_neighbors = find_neighbors(ledger, reference, text => suspects.has(text))

  rows = ledger.rows
  var proposals = List<Proposal>(), end = 0
  while end < rows.size {
    invariant 0 <= end and is_boundary(rows, end, reference.field)
    invariant are_sound(proposals, rows, tolerance)

    start = end
    end = end_of_entry(rows, start, reference)
    first = rows[start]
    if not has_reference(first.place.kind, first.place.part, reference) { continue }
    proof run_is_whole(rows, start, end, reference.field)

    from = first.text(reference)
    neighbors = if suspects.has(from) { all_neighbors } else { suspect_neighbors }
    for to in likely_texts(rows[start..end], reference, ledger, neighbors, tolerance) {
      invariant are_sound(proposals, rows, tolerance)

      proposal = Proposal { start, end, retyping: :reference(reference, TextChange { from, to }) }
      proof text_is_sound(proposal, rows, tolerance)
      proposals.push(proposal)
    }
  }

  proposals
}

// Returns the end of the run of rows that take this reference from the same entry as rows[start].
fn end_of_entry(rows: [Row], start: Size, reference: Reference) -> Size {
  require start < rows.size
  claim start < result <= rows.size and is_boundary(rows, result, reference.field)
  claim every at in start..result {
    source_of(rows[at].place, reference.field) == source_of(rows[start].place, reference.field)
  }

  entry = entry_of(rows[start].place, reference.field)
  var end = start + 1
  while end < rows.size and entry_of(rows[end].place, reference.field) == entry { end += 1 }
  end
}

fn find_neighbors(ledger: Ledger, reference: Reference, is_wanted: fn(Str) -> Bool) -> Neighbors {
  var neighbors: Neighbors = Map()
  for subject, balance in ledger.balances {
    if not subject.comparison.is_full { continue }
    (rest, text) = take_out(subject, reference) else continue
    if is_wanted(text) {
      neighbors.get_or_insert(rest, []).push(Destination { text, balance })
    }
  }

  neighbors
}

// Returns the subject with a blank for the reference, and the text that was there. Returns none if
// the subject doesn't depend on that reference.
fn take_out(subject: Subject, reference: Reference) -> (Subject, Text)? {
  is_cargo = subject.comparison.part == :line
  match reference {
    :invoice if is_cargo => (Subject { ..subject, invoice: "" }, subject.invoice)
    :item if is_cargo => (Subject { ..subject, item: "" }, subject.item)
    :seal if not is_cargo => (Subject { ..subject, seal: "" }, subject.seal)
    _ if subject.comparison.wagon == some(reference) =>
      (Subject { ..subject, wagon: "" }, subject.wagon)
    else => none
  }
}

// Returns the texts that are worth a full trial for the entry that these rows share. It leaves out
// only neighbors that are sure to make something worse.
fn likely_texts(
  rows: [Row],
  reference: Reference,
  ledger: Ledger,
  neighbors: Neighbors,
  tolerance: Amount,
) -> List<Text> {
  // Most entries feed one row, and this settles them without the cost of a ledger.
  if rows.size == 1 and must_stay(rows[0], reference, ledger, tolerance) { return [] }

  moving = Ledger.of(rows)
  var sources = List<(Subject, Balance)>()
  for subject, moved in moving.balances {
    if not subject.comparison.is_full { continue }
    (rest, _) = take_out(subject, reference) else continue
    before = ledger.balance(subject)
    if is_worse(subject.comparison, before, before.minus(moved), tolerance) { return [] }
    sources.push((rest, moved))
  }

  // The new text has to suit every subject that the rows leave, so the shortest list will do.
  (rest, moved) = sources.min_by(source => neighbors_of(neighbors, source.0).size)
    else panic("each reference is part of some comparison")

  var texts = List<Text>()
  for each in neighbors_of(neighbors, rest) {
    if is_worse(rest.comparison, each.balance, each.balance.plus(moved), tolerance) { continue }
    if each.text != rows[0].text(reference) { texts.push(each.text) }
  }

  texts
}

// Returns whether a subject that depends on the reference would be worse off without the row.
fn must_stay(row: Row, reference: Reference, ledger: Ledger, tolerance: Amount) -> Bool {
  totals = Totals { rows: 1, packages: row.packages, grams: row.grams }
  for comparison in Comparison.all {
    side = side_of(row, comparison) else continue
    subject = subject_of(row, comparison)
    if take_out(subject, reference) is none { continue }
    before = ledger.balance(subject)
    moved = if side == :earlier { Balance { earlier: totals } } else { Balance { later: totals } }
    if is_worse(comparison, before, before.minus(moved), tolerance) { return true }
  }

  false
}

fn neighbors_of(neighbors: Neighbors, rest: Subject) -> [Destination] {
  found = neighbors.get(rest) else return []
  found
}

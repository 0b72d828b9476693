// Where a row could move to, if one of its texts were different.
//
// Subjects are neighbors if they differ in just one reference, as the tea in wagon N1 and the tea
// in N2 do. A new text takes a row from each of its subjects to a neighbor. The searches look those
// up by the `rest` of the subject, which has a blank for that reference.
//
// A subject can have thousands of neighbors, so there are three indexes of those worth trying:
// - `Shortages` has the ones that lack something. A package or a seal fits nowhere else.
// - `Headroom` has the linked ones, by how much more weight they could take. Only lines with a
//   count of 0 need it. It's far larger than the first, so most papers do without it.
// - `Vacancies` finds the ones that could take a given count and weight, or any in a range.
//
// The first two belong to the search for mistyped texts. That's proved to miss nothing, so they
// keep their subjects in a plain table, `Neighbors`. The searches for swaps and added lines ask by
// ranges and stop early, so they use the third. It's made of markets, which are only tested.

import ./comparisons { Balance, Comparison, Side, Subject }
import ./rows { Reference }
import ./rules { has_no_negative }
import ./tolerance { Tolerance }

// Returns whether the comparison's subjects are told apart by this reference.
pub fn depends_on(comparison: Comparison, reference: Reference) -> Bool {
  match reference {
    :invoice | :item => comparison.part == :line and not comparison.is_whole_load
    :seal => comparison.part != :line
    :old_wagon | :new_wagon => comparison.wagon == some(reference)
  }
}

// Returns whether the subject limits where a new text can take its rows. In a full comparison they
// can only move to a subject that's already there, since a new one would be a mismatch.
pub fn is_searched(subject: Subject, reference: Reference) -> Bool {
  subject.comparison.is_full and depends_on(subject.comparison, reference)
}

pub fn text_in(subject: Subject, reference: Reference) -> Str {
  match reference {
    :invoice => subject.invoice
    :item => subject.item
    :seal => subject.seal
    :old_wagon | :new_wagon => subject.wagon
  }
}

// Returns what the subject has in common with its neighbors.
pub fn blanked(subject: Subject, reference: Reference) -> Subject {
  claim result == with_text(subject, reference, "")

  match reference {
    :invoice => Subject { ..subject, invoice: "" }
    :item => Subject { ..subject, item: "" }
    :seal => Subject { ..subject, seal: "" }
    :old_wagon | :new_wagon => Subject { ..subject, wagon: "" }
  }
}

pub spec fn with_text(subject: Subject, reference: Reference, text: Text) -> Subject {
  match reference {
    :invoice => Subject { ..subject, invoice: text }
    :item => Subject { ..subject, item: text }
    :seal => Subject { ..subject, seal: text }
    :old_wagon | :new_wagon => Subject { ..subject, wagon: text }
  }
}

// Returns whether one side has too few rows or packages, or too little weight.
pub fn is_short(
  side: Side,
  comparison: Comparison,
  balance: Balance,
  tolerance: Tolerance,
) -> Bool {
  proved require has_no_negative(balance)

  own = if side == :earlier { balance.earlier } else { balance.later }
  other = if side == :earlier { balance.later } else { balance.earlier }
  if comparison.part != :line or own.rows == 0 { return own.rows < other.rows }
  own.packages < other.packages
    or other.grams - own.grams > tolerance.allowance(balance.earlier.grams)
}

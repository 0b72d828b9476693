// What a declarant takes an empty report to mean. The rules on totals, loads and seals are worded
// without the comparisons, so a hole between those would show here. Nothing here runs.

part proofs/agreement

import ./comparisons { Comparison, Problem, Side, Subject }
import ./ledger { are_mismatches_of }
import ./papers { Kind, Part }
import ./rows { Reference, Row }
import ./rules { gap_in, grams_on, is_on, packages_on, rows_on, totals_of_side, weights_agree }
import ./tolerance { Tolerance }

// Whether any two kinds of document give each cargo the same count, and weights that are within the
// earlier one's allowance.
pub spec fn is_all_there(rows: [Row], tolerance: Tolerance) -> Bool {
  every cargo: Cargo, one: Kind, other: Kind {
    packages_of(rows, cargo, one) == packages_of(rows, cargo, other)
      and keeps_weight(rows, cargo, one, other, tolerance)
  }
}

spec fn keeps_weight(
  rows: [Row],
  cargo: Cargo,
  from: Kind,
  to: Kind,
  tolerance: Tolerance,
) -> Bool {
  Int(from) >= Int(to)
    or weights_agree(grams_of(rows, cargo, from), grams_of(rows, cargo, to), tolerance)
}

// Whether the same goes for the notes and the tallies, on what each wagon holds of each cargo.
pub spec fn is_each_wagon_right(rows: [Row], tolerance: Tolerance) -> Bool {
  every subject: Subject {
    if subject.comparison is :old_to_tally | :tally_to_new { sides_agree(rows, subject, tolerance) }
  }
}

spec fn sides_agree(rows: [Row], subject: Subject, tolerance: Tolerance) -> Bool {
  packages_on(rows, subject, :earlier) == packages_on(rows, subject, :later)
    and weights_agree(grams_on(rows, subject, :earlier), grams_on(rows, subject, :later), tolerance)
}

// Whether all that the tallies take out of each old wagon weighs what its notes say, and the same
// for all that they put into each new one. That includes a wagon that only one side mentions.
pub spec fn is_each_load_right(rows: [Row], tolerance: Tolerance) -> Bool {
  every wagon: Text { is_load_right(rows, wagon, tolerance) }
}

spec fn is_load_right(rows: [Row], wagon: Text, tolerance: Tolerance) -> Bool {
  arrived = load_of(rows, :old_note, :old_wagon, wagon)
  unloaded = load_of(rows, :tally, :old_wagon, wagon)
  loaded = load_of(rows, :tally, :new_wagon, wagon)
  departed = load_of(rows, :new_note, :new_wagon, wagon)
  weights_agree(arrived, unloaded, tolerance) and weights_agree(loaded, departed, tolerance)
}

spec fn load_of(rows: [Row], kind: Kind, reference: Reference, wagon: Text) -> Int {
  rows.sum(row => if is_aboard(row, kind, reference, wagon) { row.grams } else { 0 })
}

spec fn is_aboard(row: Row, kind: Kind, reference: Reference, wagon: Text) -> Bool {
  row.place.kind == kind
    and row.place.part == :line
    and wagon == if reference == :old_wagon { row.old_wagon } else { row.new_wagon }
}

// Whether the tallies show each seal on each wagon just as often as that wagon's notes do.
pub spec fn is_each_seal_right(rows: [Row]) -> Bool {
  every wagon: Text, seal: Text { is_matched(rows, wagon, seal) }
}

spec fn is_matched(rows: [Row], wagon: Text, seal: Text) -> Bool {
  times_listed(rows, :old_note, :old_seal, wagon, seal)
      == times_listed(rows, :tally, :old_seal, wagon, seal)
    and times_listed(rows, :tally, :new_seal, wagon, seal)
      == times_listed(rows, :new_note, :new_seal, wagon, seal)
}

spec fn times_listed(rows: [Row], kind: Kind, part: Part, wagon: Text, seal: Text) -> Int {
  rows.sum(row => if is_listing(row, kind, part, wagon, seal) { 1 } else { 0 })
}

// A seal's row never has an invoice or an item.
spec fn is_listing(row: Row, kind: Kind, part: Part, wagon: Text, seal: Text) -> Bool {
  row.place.kind == kind
    and row.place.part == part
    and row.invoice == ""
    and row.item == ""
    and row.seal == seal
    and wagon == if part == :old_seal { row.old_wagon } else { row.new_wagon }
}

data Cargo { invoice: Text, item: Text }

// A line's row never has a seal.
spec fn is_line_of(row: Row, cargo: Cargo, kind: Kind) -> Bool {
  row.place.kind == kind
    and row.place.part == :line
    and row.seal == ""
    and row.invoice == cargo.invoice
    and row.item == cargo.item
}

spec fn packages_of(rows: [Row], cargo: Cargo, kind: Kind) -> Int {
  rows.sum(row => if is_line_of(row, cargo, kind) { row.packages } else { 0 })
}

spec fn grams_of(rows: [Row], cargo: Cargo, kind: Kind) -> Int {
  rows.sum(row => if is_line_of(row, cargo, kind) { row.grams } else { 0 })
}

spec fn has_no_gap(rows: [Row], tolerance: Tolerance) -> Bool {
  every subject: Subject, problem: Problem { gap_in(rows, subject, problem, tolerance) <= 0 }
}

pub proof fn nothing_slips_through(rows: [Row], tolerance: Tolerance) {
  require are_mismatches_of([], rows, tolerance)
  claim is_all_there(rows, tolerance)
  claim is_each_wagon_right(rows, tolerance)
  claim is_each_load_right(rows, tolerance)
  claim is_each_seal_right(rows)

  each_wagon_is_right(rows, tolerance)
  each_load_is_right(rows, tolerance)
  each_seal_is_right(rows, tolerance)
  prove every cargo: Cargo, kind: Kind {
    packages_of(rows, cargo, kind) == packages_of(rows, cargo, :old_note)
  } by {
    counts_agree(rows, tolerance, cargo, :invoice_to_packing)
    counts_agree(rows, tolerance, cargo, :packing_to_old)
    counts_agree(rows, tolerance, cargo, :old_to_new)
    tally_count_agrees(rows, tolerance, cargo)
  }

  prove every cargo: Cargo, one: Kind, other: Kind {
    keeps_weight(rows, cargo, one, other, tolerance)
  } by {
    if Int(one) < Int(other) { totals_agree(rows, tolerance, cargo, weighing(one, other)) }
  }
}

// What is compared with what, and when the two sides disagree.

import ./papers { Kind, Part }
import ./rows { Reference, Row }
import ./rules { has_no_negative, is_on }
import ./tolerance { Tolerance }

// Cargo is compared between each kind of document and the next, and wagon by wagon where both name
// the wagon. Its total on the new notes is also compared with the old notes and with the invoice.
//
// Small differences in weight can add up from step to step or from wagon to wagon, so the next six
// weigh a cargo's totals on each remaining pair of kinds. They aren't `is_full`, which means that
// they leave counts and links alone, since any fault in those already shows in a full comparison.
// Differences can also add up from cargo to cargo, so the last two weigh each wagon's whole load.
pub table Comparison | earlier: Kind | later: Kind | part: Part | wagon: Reference? | is_full: Bool
    | is_whole_load: Bool {
  invoice_to_packing | :invoice      | :packing_list | :line     | none       | true  | false
  packing_to_old     | :packing_list | :old_note     | :line     | none       | true  | false
  old_to_tally       | :old_note     | :tally        | :line     | :old_wagon | true  | false
  tally_to_new       | :tally        | :new_note     | :line     | :new_wagon | true  | false
  old_to_new         | :old_note     | :new_note     | :line     | none       | true  | false
  invoice_to_new     | :invoice      | :new_note     | :line     | none       | true  | false
  old_seals          | :old_note     | :tally        | :old_seal | :old_wagon | true  | false
  new_seals          | :tally        | :new_note     | :new_seal | :new_wagon | true  | false
  invoice_to_old     | :invoice      | :old_note     | :line     | none       | false | false
  invoice_to_tally   | :invoice      | :tally        | :line     | none       | false | false
  packing_to_tally   | :packing_list | :tally        | :line     | none       | false | false
  packing_to_new     | :packing_list | :new_note     | :line     | none       | false | false
  old_to_tally_total | :old_note     | :tally        | :line     | none       | false | false
  tally_to_new_total | :tally        | :new_note     | :line     | none       | false | false
  old_whole_load     | :old_note     | :tally        | :line     | :old_wagon | false | true
  new_whole_load     | :tally        | :new_note     | :line     | :new_wagon | false | true
}

// One cargo, seal or wagon's whole load, in one comparison. The texts that don't apply are empty.
pub data Subject { comparison: Comparison, invoice: Text, item: Text, wagon: Text, seal: Text }

pub type Problem =
  // Only one side mentions the cargo, so there's nothing to compare its count and weight with.
  | unlinked
  // The package counts differ.
  | packages
  // The weights differ by more than the tolerance allows.
  | weight
  // One side lacks the seal, or lists it more often than the other.
  | seal

pub type Side = earlier | later

// What some lines or seals add up to.
pub data Totals { rows: Int = 0, packages: Int = 0, grams: Int = 0 }

// What the two sides say about one subject.
pub data Balance { earlier: Totals = Totals {}, later: Totals = Totals {} }

// Returns the side that a row counts toward, if it takes part in the comparison.
pub fn side_of(row: Row, comparison: Comparison) -> Side? {
  if row.place.part != comparison.part { return none }
  comparison.side_for(row.place.kind)
}

pub fn Comparison.side_for(self, kind: Kind) -> Side? {
  if kind == @earlier { return :earlier }
  if kind == @later { :later } else { none }
}

pub fn subject_of(row: Row, comparison: Comparison) -> Subject {
  wagon: Str = if comparison.wagon is some(reference) { row.text(reference) } else { "" }
  if comparison.is_whole_load {
    return Subject { comparison, invoice: "", item: "", wagon, seal: "" }
  }

  Subject { comparison, invoice: row.invoice, item: row.item, wagon, seal: row.seal }
}

pub proof fn is_on_own_subject(row: Row, subject: Subject, side: Side) {
  claim is_on(row, subject, side)
    == (side_of(row, subject.comparison) == some(side)
      and subject == subject_of(row, subject.comparison))
}

// Returns how far apart the sides are in rows, packages or grams, or 0 if that's no problem.
pub fn Balance.gap(self, comparison: Comparison, problem: Problem, tolerance: Tolerance) -> Int {
  proved require has_no_negative(self)
  claim never panics

  is_cargo = comparison.part == :line
  is_linked = @earlier.rows > 0 and @later.rows > 0
  rows = (@earlier.rows - @later.rows).abs()
  packages = (@earlier.packages - @later.packages).abs()
  grams = (@earlier.grams - @later.grams).abs()

  match problem {
    :unlinked if comparison.is_full and is_cargo and not is_linked => rows
    :packages if comparison.is_full and is_cargo and is_linked => packages
    :weight if is_cargo and is_linked and grams > tolerance.allowance(@earlier.grams) => grams
    :seal if not is_cargo => rows
    else => 0
  }
}

pub fn Balance.agrees(self, comparison: Comparison, tolerance: Tolerance) -> Bool {
  proved require has_no_negative(self)

  Problem.all.all(problem => @gap(comparison, problem, tolerance) == 0)
}

// Returns what one row adds to a subject.
pub fn Balance.of(row: Row, side: Side) -> Balance {
  totals = Totals { rows: 1, packages: row.packages, grams: row.grams }
  if side == :earlier { Balance { earlier: totals } } else { Balance { later: totals } }
}

pub fn Balance.on(self, side: Side) -> Totals {
  if side == :earlier { @earlier } else { @later }
}

pub fn Balance.facing(self, side: Side) -> Totals {
  if side == :earlier { @later } else { @earlier }
}

pub fn Totals.plus(self, other: Totals) -> Totals {
  Totals {
    rows: @rows + other.rows,
    packages: @packages + other.packages,
    grams: @grams + other.grams,
  }
}

pub fn Totals.minus(self, other: Totals) -> Totals {
  Totals {
    rows: @rows - other.rows,
    packages: @packages - other.packages,
    grams: @grams - other.grams,
  }
}

pub fn Balance.plus(self, other: Balance) -> Balance {
  Balance { earlier: @earlier.plus(other.earlier), later: @later.plus(other.later) }
}

pub fn Balance.minus(self, other: Balance) -> Balance {
  Balance { earlier: @earlier.minus(other.earlier), later: @later.minus(other.later) }
}

// The rules, as the claims state them. Nothing here runs, and nothing here calls the code that it
// judges.

import ./comparisons { Balance, Comparison, Problem, Side, Subject, Totals }
import ./papers { Kind, Part, Place, max_amount, max_rows }
import ./rows { Row }
import ./tolerance { Tolerance }

// Whether a row is part of what one side says about a subject.
pub spec fn is_on(row: Row, subject: Subject, side: Side) -> Bool {
  is_same = if subject.comparison is :old_whole_load | :new_whole_load {
    subject.invoice == "" and subject.item == "" and subject.seal == ""
  } else {
    row.invoice == subject.invoice and row.item == subject.item and row.seal == subject.seal
  }

  any_wagon = subject.wagon == ""
  old_wagon = subject.wagon == row.old_wagon
  new_wagon = subject.wagon == row.new_wagon

  is_same and match subject.comparison {
    :invoice_to_packing => any_wagon and is_from(row, :line, side, :invoice, :packing_list)
    :packing_to_old => any_wagon and is_from(row, :line, side, :packing_list, :old_note)
    :old_to_tally => old_wagon and is_from(row, :line, side, :old_note, :tally)
    :tally_to_new => new_wagon and is_from(row, :line, side, :tally, :new_note)
    :old_to_new => any_wagon and is_from(row, :line, side, :old_note, :new_note)
    :invoice_to_new => any_wagon and is_from(row, :line, side, :invoice, :new_note)
    :old_seals => old_wagon and is_from(row, :old_seal, side, :old_note, :tally)
    :new_seals => new_wagon and is_from(row, :new_seal, side, :tally, :new_note)
    :invoice_to_old => any_wagon and is_from(row, :line, side, :invoice, :old_note)
    :invoice_to_tally => any_wagon and is_from(row, :line, side, :invoice, :tally)
    :packing_to_tally => any_wagon and is_from(row, :line, side, :packing_list, :tally)
    :packing_to_new => any_wagon and is_from(row, :line, side, :packing_list, :new_note)
    :old_to_tally_total => any_wagon and is_from(row, :line, side, :old_note, :tally)
    :tally_to_new_total => any_wagon and is_from(row, :line, side, :tally, :new_note)
    :old_whole_load => old_wagon and is_from(row, :line, side, :old_note, :tally)
    :new_whole_load => new_wagon and is_from(row, :line, side, :tally, :new_note)
  }
}

spec fn is_from(row: Row, part: Part, side: Side, earlier: Kind, later: Kind) -> Bool {
  row.place.part == part and row.place.kind == if side == :earlier { earlier } else { later }
}

pub spec fn rows_on(rows: [Row], subject: Subject, side: Side) -> Int {
  rows.sum(row => if is_on(row, subject, side) { 1 } else { 0 })
}

pub spec fn packages_on(rows: [Row], subject: Subject, side: Side) -> Int {
  rows.sum(row => if is_on(row, subject, side) { row.packages } else { 0 })
}

pub spec fn grams_on(rows: [Row], subject: Subject, side: Side) -> Int {
  rows.sum(row => if is_on(row, subject, side) { row.grams } else { 0 })
}

pub spec fn places_on(rows: [Row], subject: Subject, side: Side) -> [Place] {
  rows.filter(row => is_on(row, subject, side)).map(row => row.place)
}

spec fn side_adds_up(totals: Totals, rows: [Row], subject: Subject, side: Side) -> Bool {
  totals.rows == rows_on(rows, subject, side)
    and totals.packages == packages_on(rows, subject, side)
    and totals.grams == grams_on(rows, subject, side)
}

pub spec fn adds_up(balance: Balance, rows: [Row], subject: Subject) -> Bool {
  side_adds_up(balance.earlier, rows, subject, :earlier)
    and side_adds_up(balance.later, rows, subject, :later)
}

// How badly the rows disagree about a subject in one way, which is 0 if they don't.
pub spec fn gap_in(rows: [Row], subject: Subject, problem: Problem, tolerance: Tolerance) -> Int {
  earlier = rows_on(rows, subject, :earlier)
  later = rows_on(rows, subject, :later)
  if subject.comparison is :old_seals | :new_seals {
    return if problem == :seal { distance(earlier, later) } else { 0 }
  }

  if problem != :weight and is_weight_only(subject.comparison) { return 0 }
  if earlier <= 0 or later <= 0 {
    return if problem == :unlinked { distance(earlier, later) } else { 0 }
  }

  packages = distance(packages_on(rows, subject, :earlier), packages_on(rows, subject, :later))
  if problem == :packages { return packages }
  was = grams_on(rows, subject, :earlier)
  now = grams_on(rows, subject, :later)
  if problem == :weight and not weights_agree(was, now, tolerance) { distance(was, now) } else { 0 }
}

pub spec fn weights_agree(earlier: Int, later: Int, tolerance: Tolerance) -> Bool {
  distance(earlier, later) <= allowance_on(earlier, tolerance)
}

pub spec fn allowance_on(earlier: Int, tolerance: Tolerance) -> Int {
  opaque

  claim result >= tolerance.grams

  max(tolerance.grams, earlier * tolerance.share / 10_000)
}

// Whatever the share, no more than the grams or a tenth of a weight can go missing or appear
// unseen. With no share, it's just the grams.
pub proof fn a_share_hides_little(earlier: Int, later: Int, tolerance: Tolerance) {
  require earlier >= 0

  spec gap = distance(earlier, later)
  spec agree = weights_agree(earlier, later, tolerance)
  claim if agree { gap <= tolerance.grams or 10 * gap <= earlier }
  claim if tolerance.share == 0 { agree == (gap <= tolerance.grams) }
}

pub spec fn is_weight_only(comparison: Comparison) -> Bool {
  comparison is :invoice_to_old | :invoice_to_tally | :packing_to_tally | :packing_to_new
    or comparison is :old_to_tally_total | :tally_to_new_total | :old_whole_load | :new_whole_load
}

pub spec fn opposite(side: Side) -> Side {
  if side == :earlier { :later } else { :earlier }
}

spec fn distance(a: Int, b: Int) -> Int { max(a - b, b - a) }

// A side has totals only if some row is on it.
pub proof fn totals_of_side(rows: [Row], subject: Subject, side: Side) {
  spec count = rows_on(rows, subject, side)
  claim 0 <= count <= rows.size
  claim (count > 0) == any row in rows { is_on(row, subject, side) }
  claim 0 <= packages_on(rows, subject, side) <= count * max_amount
  claim 0 <= grams_on(rows, subject, side) <= count * max_amount
}

// The limits on a call keep its totals under half of the largest Int.
pub const max_total = max_rows * max_amount

pub spec fn fits(balance: Balance) -> Bool {
  side_fits(balance.earlier) and side_fits(balance.later)
}

spec fn side_fits(totals: Totals) -> Bool {
  0 <= totals.rows <= max_rows
    and 0 <= totals.packages <= max_total
    and 0 <= totals.grams <= max_total
}

pub spec fn has_no_negative(balance: Balance) -> Bool {
  Balance { earlier, later } = balance
  min(earlier.rows, later.rows) >= 0
    and min(earlier.packages, later.packages) >= 0
    and min(earlier.grams, later.grams) >= 0
}

pub proof fn sums_fit(balance: Balance, rows: [Row], subject: Subject) {
  require adds_up(balance, rows, subject), rows.size <= max_rows
  claim fits(balance)
}

// Which weight in its range is suggested, as the claims state it. Nothing here runs, and nothing
// here calls the code that it judges.

import ./actions { Correction, Retype }
import ./comparisons { Side, Subject }
import ./edits { new_row }
import ./rows { Row }
import ./rules { grams_on, is_on, opposite, rows_on }

// Whether any weight that the correction suggests suits its line's own wagon.
pub spec fn is_fitted(correction: Correction, rows: [Row]) -> Bool {
  match correction.action {
    :retype(Retype { entry, change: :number(weight) }) if entry.field == :grams => any row in rows {
      row.place == entry.place
        and suits_own_wagon(weight.to, weight.lowest, weight.highest, row, rows)
    }
    :add(line) => suits_own_wagon(line.grams, line.lowest, line.highest, new_row(line, 0), rows)
    else => true
  }
}

// Whether no weight in the range matches either of the line's wagons more nearly than this one
// matches one of them. The old wagon counts only if it's matched more nearly than the new one can
// be. So if some weight makes the cargo agree exactly in one of those wagons, this one does too.
pub spec fn suits_own_wagon(grams: Int, lowest: Int, highest: Int, line: Row, rows: [Row]) -> Bool {
  opaque
  in_old = Subject {
    comparison: :old_to_tally,
    invoice: line.invoice,
    item: line.item,
    wagon: line.old_wagon,
    seal: line.seal,
  }

  in_new = Subject { ..in_old, comparison: :tally_to_new, wagon: line.new_wagon }
  every other in lowest..=highest {
    (if gap_with(other, line, in_new, rows) is some(gap) {
      is_within(gap, grams, line, in_new, rows) or is_within(gap - 1, grams, line, in_old, rows)
    })
      and if gap_with(other, line, in_old, rows) is some(gap) {
        is_within(gap, grams, line, in_new, rows) or is_within(gap, grams, line, in_old, rows)
      }
  }
}

spec fn is_within(most: Int, grams: Int, line: Row, cargo: Subject, rows: [Row]) -> Bool {
  gap_with(grams, line, cargo, rows) is some(gap) and gap <= most
}

// How far apart the cargo's two weights are, if the line has this weight in place of its own. It's
// none if the line is on neither side, or the other side doesn't list the cargo.
pub spec fn gap_with(grams: Int, line: Row, cargo: Subject, rows: [Row]) -> Int? {
  side: Side = if is_on(line, cargo, :earlier) { :earlier } else { :later }
  if not is_on(line, cargo, side) or rows_on(rows, cargo, opposite(side)) <= 0 { return none }
  own = grams_on(rows, cargo, side) - line.grams + grams
  (own - grams_on(rows, cargo, opposite(side))).abs()
}

// What typing a new value in one entry does, as the claims state it. Nothing here runs, and nothing
// here calls the code that it judges.

import ./entries { Value, is_valid }
import ./ledger { Mismatch }
import ./papers { Entry, Field, max_amount }
import ./reading { has_field, source_of, value_in }
import ./rows { Row }
import ./tolerance { Tolerance }
import ./trial { is_cleared, is_harmless }

pub data Fix { entry: Entry, value: Value }

// Whether the row takes one of its fields from the entry.
pub spec fn feeds(entry: Entry, row: Row) -> Bool {
  has_field(row.place, entry.field) and source_of(row.place, entry.field) == entry
}

pub spec fn holds(rows: [Row], entry: Entry, value: Value) -> Bool {
  any row in rows { feeds(entry, row) and value_in(row, entry.field) == value }
}

// The rows, as they'd be read once the fix is made.
pub spec fn fixed(rows: [Row], fix: Fix) -> [Row] {
  opaque

  claim result.size == rows.size
  claim every at in 0..rows.size { result[at] == fixed_row(rows[at], fix) }

  rows.map(row => fixed_row(row, fix))
}

pub spec fn fixed_row(row: Row, fix: Fix) -> Row {
  if feeds(fix.entry, row) { with_value(row, fix.entry.field, fix.value) } else { row }
}

pub spec fn with_value(row: Row, field: Field, value: Value) -> Row {
  match (field, value) {
    (:invoice, :text(invoice)) => Row { ..row, invoice }
    (:item, :text(item)) => Row { ..row, item }
    (:old_wagon, :text(old_wagon)) => Row { ..row, old_wagon }
    (:new_wagon, :text(new_wagon)) => Row { ..row, new_wagon }
    (:seal, :text(seal)) => Row { ..row, seal }
    (:packages, :number(packages)) if 0 <= packages <= max_amount => Row { ..row, packages }
    (:grams, :number(grams)) if 0 <= grams <= max_amount => Row { ..row, grams }
    else => row
  }
}

// Whether a call would accept the value, and it creates and widens no mismatch.
pub spec fn is_safe_fix(fix: Fix, rows: [Row], tolerance: Tolerance) -> Bool {
  opaque
  is_valid(fix.value, fix.entry.field) and is_harmless(rows, fixed(rows, fix), tolerance)
}

pub spec fn clears(fix: Fix, mismatch: Mismatch, rows: [Row], tolerance: Tolerance) -> Bool {
  opaque
  is_cleared(mismatch, rows, fixed(rows, fix), tolerance)
}

pub spec fn clears_the_same(one: Fix, other: Fix, rows: [Row], tolerance: Tolerance) -> Bool {
  every each: Mismatch {
    clears(one, each, rows, tolerance) == clears(other, each, rows, tolerance)
  }
}

// Whether a fix is safe, and clears all that another does and more.
pub spec fn outdoes(better: Fix, fix: Fix, rows: [Row], tolerance: Tolerance) -> Bool {
  opaque
  is_safe_fix(better, rows, tolerance)
    and (every each: Mismatch {
      clears(better, each, rows, tolerance) or not clears(fix, each, rows, tolerance)
    })
    and any each: Mismatch {
      clears(better, each, rows, tolerance) and not clears(fix, each, rows, tolerance)
    }
}

// Whether the searches have to find the fix: it's safe, it clears something, and none outdoes it.
pub spec fn is_contender(fix: Fix, rows: [Row], tolerance: Tolerance) -> Bool {
  opaque
  is_safe_fix(fix, rows, tolerance)
    and (any each: Mismatch { clears(fix, each, rows, tolerance) })
    and every better: Fix { not outdoes(better, fix, rows, tolerance) }
}

// The positions of the mismatches that the fix clears.
pub spec fn explained_by(
  fix: Fix,
  rows: [Row],
  mismatches: [Mismatch],
  tolerance: Tolerance,
) -> [Int] {
  opaque
  range_list(0, mismatches.size).filter(at => {
    0 <= at < mismatches.size and clears(fix, mismatches[at], rows, tolerance)
  })
}

pub spec fn score_of(fix: Fix, rows: [Row], mismatches: [Mismatch], tolerance: Tolerance) -> Int {
  explained_by(fix, rows, mismatches, tolerance).size
}

// Whether the fix is safe and clears the mismatch, and no other such fix clears more in all.
pub spec fn best_explains(
  fix: Fix,
  mismatch: Mismatch,
  rows: [Row],
  mismatches: [Mismatch],
  tolerance: Tolerance,
) -> Bool {
  opaque
  is_safe_fix(fix, rows, tolerance)
    and clears(fix, mismatch, rows, tolerance)
    and every rival: Fix {
      if is_safe_fix(rival, rows, tolerance) and clears(rival, mismatch, rows, tolerance) {
        score_of(rival, rows, mismatches, tolerance) <= score_of(fix, rows, mismatches, tolerance)
      }
    }
}

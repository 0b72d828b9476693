// When a correction is safe to make, as the claims state it. Nothing here runs, and nothing here
// calls the code that it judges.

import ./actions { Correction, Retype, allows, new_value, old_value }
import ./edits { is_safe_edit }
import ./entries { Value }
import ./fixes { Fix, explained_by, holds, is_safe_fix }
import ./ledger { Mismatch }
import ./rows { Row }
import ./tolerance { Tolerance }

pub spec fn is_safe(
  correction: Correction,
  rows: [Row],
  mismatches: [Mismatch],
  tolerance: Tolerance,
) -> Bool {
  if correction.action is :retype(_) {
    is_safe_retyping(correction, rows, mismatches, tolerance)
  } else {
    is_safe_edit(correction, rows, mismatches, tolerance)
  }
}

// Whether the correction quotes its entry, and each value that it offers is safe to type there and
// clears just what the correction says it explains.
pub spec fn is_safe_retyping(
  correction: Correction,
  rows: [Row],
  mismatches: [Mismatch],
  tolerance: Tolerance,
) -> Bool {
  opaque
  correction.action is :retype(Retype { entry, change })
    and holds(rows, entry, old_value(change))
    and allows(change, new_value(change))
    and every value: Value {
      fix = Fix { entry, value }
      if allows(change, value) {
        is_safe_fix(fix, rows, tolerance)
          and correction.explains == explained_by(fix, rows, mismatches, tolerance)
      }
    }
}

// Whether the correction is a retyping that offers the fix's value for its entry.
pub spec fn shows(correction: Correction, fix: Fix) -> Bool {
  correction.action is :retype(typed)
    and typed.entry == fix.entry
    and allows(typed.change, fix.value)
}

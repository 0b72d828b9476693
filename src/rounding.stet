// Rounds suggested weights to the step of the declarant's scale.

import ./actions { Correction }
import ./papers { Amount, Step }
import ./spans { Span }

pub fn round_weights(edit corrections: List<Correction>, step: Step) {
  for edit correction in corrections { round_weight(edit correction, step) }
}

fn round_weight(edit correction: Correction, step: Step) {
  match edit correction.action {
    :retype(typed) => {
      if typed.entry.field != :grams { return }
      if edit typed.change is :number(weight) {
        weight.to = rounded(weight.to, weight.lowest, weight.highest, step)
      }
    }
    :add(line) => line.grams = rounded(line.grams, line.lowest, line.highest, step)
    :swap(_) | :strike(_) => {}
  }
}

// Returns the multiple of the step that's nearest to the weight, of those above 0 that are in its
// range. If there's none, the weight stays as it is, since only those in the range are safe to
// type.
fn rounded(grams: Amount, lowest: Amount, highest: Amount, step: Step) -> Amount {
  excess = grams % step
  if excess == 0 { return grams }

  below = grams - excess
  above = below + step
  (nearer, further) = if 2 * excess < step { (below, above) } else { (above, below) }
  allowed = Span { low: max(lowest, 1), high: highest }
  if allowed.has(nearer) { nearer } else if allowed.has(further) { further } else { grams }
}

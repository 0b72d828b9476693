// Rounds suggested weights to the step of the declarant's scale.

part proofs/rounding

import ./actions { Correction, NewLine, NumberChange, Retype, count_swaps }
import ./ledger { Mismatch }
import ./papers { Amount, Step }
import ./rows { Row }
import ./safety { is_safe }
import ./spans { Span }
import ./ties { competes_fairly, is_ranked, same_offers_are_as_fair }
import ./tolerance { Tolerance }

pub fn round_weights(edit corrections: List<Correction>, step: Step) {
  claim are_rounded(corrections, old corrections, step)

  for edit correction in corrections { round_weight(edit correction, step) }
}

fn round_weight(edit correction: Correction, step: Step) {
  claim is_rounded(correction, old correction, step)

  match edit correction.action {
    :retype(typed) => {
      if typed.entry.field != :grams { return }
      if edit typed.change is :number(weight) {
        weight.to = rounded(weight.to, weight.lowest, weight.highest, step)
      }
    }
    :add(line) => line.grams = rounded(line.grams, line.lowest, line.highest, step)
    :swap(_) | :strike(_) => {}
  }
}

// Returns the multiple of the step that's nearest to the weight, of those above 0 that are in its
// range. If there's none, the weight stays as it is, since only those in the range are safe to
// type.
fn rounded(grams: Amount, lowest: Amount, highest: Amount, step: Step) -> Amount {
  claim is_rounded_weight(result, grams, Span { low: lowest, high: highest }, step)

  excess = grams % step
  if excess == 0 { return grams }

  below = grams - excess
  above = below + step
  (nearer, further) = if 2 * excess < step { (below, above) } else { (above, below) }
  allowed = Span { low: max(lowest, 1), high: highest }
  if allowed.has(nearer) { nearer } else if allowed.has(further) { further } else { grams }
}

pub spec fn are_rounded(shown: [Correction], exact: [Correction], step: Step) -> Bool {
  shown.size == exact.size and every at in 0..exact.size { is_rounded(shown[at], exact[at], step) }
}

// Whether any suggested weight has been rounded, and nothing else has changed.
spec fn is_rounded(shown: Correction, exact: Correction, step: Step) -> Bool {
  opaque
  shown.explains == exact.explains and match exact.action {
    :retype(Retype { entry, change: :number(was) }) if entry.field == :grams => {
      shown.action is :retype(typed)
        and typed.entry == entry
        and typed.change is :number(now)
        and now == NumberChange { ..was, to: now.to }
        and is_rounded_weight(now.to, was.to, Span { low: was.lowest, high: was.highest }, step)
    }
    :add(was) => shown.action is :add(now)
      and now == NewLine { ..was, grams: now.grams }
      and is_rounded_weight(now.grams, was.grams, Span { low: was.lowest, high: was.highest }, step)
    else => shown.action == exact.action
  }
}

// Whether the weight that's shown is the nearest that could be, and the heavier of two that tie.
// It's the exact one if there's none.
spec fn is_rounded_weight(shown: Int, exact: Int, range: Span, step: Step) -> Bool {
  opaque
  if exact % step == 0 { return shown == exact }
  if not range.low <= exact <= range.high { return true }
  (shown == exact or could_show(shown, exact, range, step)) and every other: Int {
    if could_show(other, exact, range, step) {
      off = (shown - exact).abs()
      other_off = (other - exact).abs()
      could_show(shown, exact, range, step)
        and (off < other_off or (off == other_off and shown >= other))
    }
  }
}

spec fn could_show(weight: Int, exact: Int, range: Span, step: Step) -> Bool {
  weight % step == 0 and range.low <= weight <= range.high and (weight > 0 or exact == 0)
}

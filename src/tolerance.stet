// How far apart two weights may be.

import ./comparisons { Side }
import ./papers { Amount, Share }
import ./rules { allowance_on, max_total, weights_agree }

// Two weights may differ by the larger of `grams` and `share` of the earlier one.
pub data Tolerance { grams: Amount, share: Share }

// A share is in hundredths of a percent.
const whole = 10_000

// Returns how far a later total may be from this earlier one.
pub fn Tolerance.allowance(self, earlier: Int) -> Int {
  proved require earlier >= 0
  claim result == allowance_on(earlier, self)

  // The product may not fit in 64 bits, and the searches call this too often for mul_div.
  max(@grams, earlier / whole * @share + earlier % whole * @share / whole)
}

pub data Leeway { under: Int, over: Int }

// Returns how far under and over the other side's total this side's may be. An earlier total sets
// its own allowance, so it may be further over than under.
pub fn Tolerance.leeway(self, side: Side, other: Int) -> Leeway {
  proved require 0 <= other <= max_total
  claim 0 <= result.under <= max_total and 0 <= result.over <= max_total
  claim every own: Int {
    (other - result.under <= own <= other + result.over)
      == if side == :earlier {
        weights_agree(own, other, self)
      } else {
        weights_agree(other, own, self)
      }
  }

  if side == :later {
    return Leeway { under: @allowance(other), over: @allowance(other) }
  }

  // These solve `under = (other - under) * share / whole`, and the same for `other + over`.
  under = other.mul_div(@share, whole + @share, :floor) else never
  over = other.mul_div(@share, whole - @share, :floor) else never
  Leeway { under: max(@grams, under), over: max(@grams, over) }
}

// How far one side's count and weight can move. The searches use this to choose what to try.

import ./comparisons { Balance, Comparison, Problem, Side }
import ./rules { fits, max_total }
import ./spans { Area, Span }
import ./tolerance { Tolerance }

// The rises in a side's totals that would make it agree, and those that would do no harm. A fall is
// a negative rise. Seals are counted as packages.
pub data Margin { agreeing: Area, safe: Area }

const any_rise = Span { low: -max_total, high: max_total }
pub const any_rises = Area { packages: any_rise, grams: any_rise }

// It supposes that a cargo still has a line on this side afterward.
pub fn margin_of(
  side: Side,
  balance: Balance,
  comparison: Comparison,
  tolerance: Tolerance,
) -> Margin {
  proved require fits(balance)

  other = balance.facing(side)
  shortfall = other.minus(balance.on(side))
  if comparison.part != :line {
    agreeing = Area.only(shortfall.rows, 0)
    return Margin { agreeing, safe: Area { ..agreeing, packages: no_further(shortfall.rows) } }
  }

  if other.rows == 0 { return Margin { agreeing: any_rises, safe: any_rises } }
  leeway = tolerance.leeway(side, other.grams)
  agreeing = Area {
    packages: if comparison.is_full { Span.only(shortfall.packages) } else { any_rise },
    grams: Span { low: shortfall.grams - leeway.under, high: shortfall.grams + leeway.over },
  }

  // Whatever a side's first line gets wrong is a new mismatch.
  if balance.on(side).rows == 0 { return Margin { agreeing, safe: agreeing } }
  safe = Area {
    packages: harmless(agreeing.packages, shortfall.packages),
    grams: harmless(agreeing.grams, shortfall.grams),
  }

  Margin { agreeing, safe }
}

// Returns the harmless rises that would clear the problem, if the subject has it.
pub fn Margin.mending(self, problem: Problem) -> Area {
  if problem == :weight { return Area { ..@safe, grams: @agreeing.grams } }
  Area { ..@safe, packages: @agreeing.packages }
}

type Shortfall = Int where -max_total <= it <= max_total

fn harmless(agreeing: Span, shortfall: Shortfall) -> Span {
  if agreeing.has(0) { agreeing } else { agreeing.hull(no_further(shortfall)) }
}

fn no_further(shortfall: Shortfall) -> Span { Span.only(0).hull(Span.only(2 * shortfall)) }

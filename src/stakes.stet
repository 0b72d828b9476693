// What a swap could do to one subject that its rows are on. Either the partner's rows take their
// place there, or they leave and nothing does.

import ./comparisons { Balance, Comparison, Problem, Side }
import ./margins { Margin, margin_of }
import ./market { Terms }
import ./rules { fits, has_no_negative, max_total }
import ./spans { Area, Span }
import ./tolerance { Tolerance }
import ./trial { is_better, is_worse }

pub data Stake { comparison: Comparison, held: Holding, margin: Margin, without: Outcome }

pub type Outcome = worse | no_worse | better

// What some rows add to a subject. Seals are counted as packages.
pub data Holding { packages: Total, grams: Total }

type Total = Int where 0 <= it <= max_total

// `part` is what the rows add to the subject's `whole` balance.
pub fn Stake.new(
  comparison: Comparison,
  whole: Balance,
  part: Balance,
  tolerance: Tolerance,
) -> Stake {
  proved require fits(whole), fits(part), has_no_negative(whole.minus(part))

  side: Side = if part.earlier.rows > 0 { :earlier } else { :later }
  own = part.on(side)
  held = Holding {
    packages: if comparison.part == :line { own.packages } else { own.rows },
    grams: own.grams,
  }

  without: Outcome = if is_worse(comparison, whole, whole.minus(part), tolerance) {
    :worse
  } else if is_better(comparison, whole, whole.minus(part), tolerance) {
    :better
  } else {
    :no_worse
  }

  Stake { comparison, held, margin: margin_of(side, whole, comparison, tolerance), without }
}

pub fn Stake.given(self, instead: Holding) -> Outcome {
  rise = Area.only(instead.packages - @held.packages, instead.grams - @held.grams)
  if not @margin.safe.meets(rise) { return :worse }
  if @mended_by(instead).is_empty() { :no_worse } else { :better }
}

// Returns the subject's problems that go away if a partner's holding takes this one's place.
pub fn Stake.mended_by(self, instead: Holding) -> List<Problem> {
  @mended_within(Area.only(instead.packages - @held.packages, instead.grams - @held.grams))
}

// Returns the subject's problems that one of these rises would clear.
pub fn Stake.mended_within(self, rises: Area) -> List<Problem> {
  Area { packages, grams } = @margin.agreeing
  var mended = List<Problem>()
  if not packages.overlap(rises.packages).is_empty() and not packages.has(0) {
    mended.push(if @comparison.part == :line { :packages } else { :seal })
  }

  if not grams.overlap(rises.grams).is_empty() and not grams.has(0) { mended.push(:weight) }
  mended
}

// Returns the subject's problems that go away if the rows leave, and nothing takes their place.
pub fn Stake.mended_by_leaving(self) -> List<Problem> {
  if @without != :better { return [] }
  mended = @mended_by(Holding { packages: 0, grams: 0 })
  if not mended.is_empty() { return mended }

  // They were the last rows on their side.
  [if @comparison.is_full { :unlinked } else { :weight }]
}

pub fn Holding.area(self) -> Area { Area.only(@packages, @grams) }

// Returns the terms that find a partner whose holding would be one of these rises.
pub fn Holding.terms(self, rises: Area) -> Terms {
  wants = Area { packages: raised(@packages, rises.packages), grams: raised(@grams, rises.grams) }
  Terms { has: @area(), wants }
}

fn raised(total: Total, rises: Span) -> Span {
  possible = rises.overlap(Span { low: -total, high: max_total - total })
  if possible.is_empty() { return possible }
  Span { low: total + possible.low, high: total + possible.high }
}

// Returns areas that cover each of the safe rises that clears a mismatch of a stake that takes
// part.
pub fn helpful_rises(
  stakes: [Stake],
  safe: Area,
  takes_part: pure fn(Comparison) -> Bool,
) -> List<Area> {
  var counts = Span { low: 1, high: 0 }, weights = Span { low: 1, high: 0 }
  for stake in stakes {
    if not takes_part(stake.comparison) { continue }
    Area { packages, grams } = stake.margin.agreeing
    if not packages.has(0) { counts = counts.hull(packages.overlap(safe.packages)) }
    if not grams.has(0) { weights = weights.hull(grams.overlap(safe.grams)) }
  }

  [Area { ..safe, packages: counts }, Area { ..safe, grams: weights }].filter(
    area => not area.is_empty()
  )
}

// Ranges of counts and weights.

// The numbers from low to high, including both. It's empty if low is the greater.
pub data Span { low: Int, high: Int }

pub fn Span.only(value: Int) -> Span { Span { low: value, high: value } }

pub fn Span.is_empty(self) -> Bool { @low > @high }

pub fn Span.has(self, value: Int) -> Bool { @low <= value <= @high }

pub fn Span.overlap(self, other: Span) -> Span {
  Span { low: max(@low, other.low), high: min(@high, other.high) }
}

// Returns the smallest span that has all of both.
pub fn Span.hull(self, other: Span) -> Span {
  if @is_empty() { return other }
  if other.is_empty() { return self }
  Span { low: min(@low, other.low), high: max(@high, other.high) }
}

// Returns the span in parts, each of which is wholly inside or outside each of the others.
fn Span.cut_by(self, others: [Span]) -> List<Span> {
  var parts: List<Span> = [self]
  for other in others { parts = parts.flat_map(part => part.around(other)) }
  parts
}

fn Span.around(self, other: Span) -> List<Span> {
  inside = @overlap(other)
  if inside.is_empty() { return [self] }
  var parts: List<Span> = [inside]
  if @low < inside.low { parts.push(Span { low: @low, high: inside.low - 1 }) }
  if inside.high < @high { parts.push(Span { low: inside.high + 1, high: @high }) }
  parts
}

// Each count in one span, paired with each weight in another.
pub data Area { packages: Span, grams: Span }

pub fn Area.only(packages: Int, grams: Int) -> Area {
  Area { packages: Span.only(packages), grams: Span.only(grams) }
}

pub fn Area.empty() -> Area {
  Area { packages: Span { low: 1, high: 0 }, grams: Span { low: 1, high: 0 } }
}

pub fn Area.is_empty(self) -> Bool { @packages.is_empty() or @grams.is_empty() }

pub fn Area.overlap(self, other: Area) -> Area {
  Area { packages: @packages.overlap(other.packages), grams: @grams.overlap(other.grams) }
}

pub fn Area.meets(self, other: Area) -> Bool { not @overlap(other).is_empty() }

pub fn Area.hull(self, other: Area) -> Area {
  Area { packages: @packages.hull(other.packages), grams: @grams.hull(other.grams) }
}

// Returns the area in parts, each of which is wholly inside or outside each of the others.
pub fn Area.cut_by(self, others: [Area]) -> List<Area> {
  weights = @grams.cut_by(others.map(other => other.grams))
  @packages.cut_by(others.map(other => other.packages))
    .flat_map(packages => weights.map(grams => Area { packages, grams }))
}

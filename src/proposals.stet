// A new value for one entry, which may or may not turn out to explain anything.

import ./papers { Amount, Entry }
import ./rows { Reference, Row, entry_of }

// A new count or weight. A weight only has to come within the tolerance, so any value from `lowest`
// to `highest` does as well as `to`, which is the one that fits the other documents most closely.
pub data NumberChange { from: Amount, to: Amount, lowest: Amount, highest: Amount }

pub type Change = number(NumberChange)

pub type Retyping = packages(NumberChange) | grams(NumberChange)

// The entry shows in rows[start..end], which is one row unless it's in a heading.
pub data Proposal { start: Size, end: Size, retyping: Retyping }

pub fn Retyping.applied_to(self, row: Row) -> Row {
  match self {
    :packages(change) => Row { ..row, packages: change.to }
    :grams(change) => Row { ..row, grams: change.to }
  }
}

pub fn Retyping.entry_in(self, row: Row) -> Entry {
  match self {
    :packages(_) => entry_of(row.place, :packages)
    :grams(_) => entry_of(row.place, :grams)
  }
}

pub fn Retyping.change(self) -> Change {
  match self {
    :packages(change) | :grams(change) => :number(change)
  }
}

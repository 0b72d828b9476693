// A new value for one entry, which may or may not turn out to explain anything.

import ./papers { Amount, Entry }
import ./rows { Reference, Row, entry_of }

// A new count or weight. A weight only has to come within the tolerance, so any value from `lowest`
// to `highest` does as well as `to`, which is the one that fits the other documents most closely.
pub data NumberChange { from: Amount, to: Amount, lowest: Amount, highest: Amount }

// A new invoice number, item code, wagon number or seal.
pub data TextChange { from: Text, to: Text }

pub type Change = number(NumberChange) | text(TextChange)

pub type Retyping = packages(NumberChange) | grams(NumberChange) | reference(Reference, TextChange)

// The entry shows in rows[start..end], which is one row unless it's in a heading.
pub data Proposal { start: Size, end: Size, retyping: Retyping }

pub fn Retyping.applied_to(self, row: Row) -> Row {
  match self {
    :packages(change) => Row { ..row, packages: change.to }
    :grams(change) => Row { ..row, grams: change.to }
    :reference(reference, change) => row.with_text(reference, change.to)
  }
}

pub fn Retyping.entry_in(self, row: Row) -> Entry {
  match self {
    :packages(_) => entry_of(row.place, :packages)
    :grams(_) => entry_of(row.place, :grams)
    :reference(reference, _) => entry_of(row.place, reference.field)
  }
}

pub fn Retyping.change(self) -> Change {
  match self {
    :packages(change) | :grams(change) => :number(change)
    :reference(_, change) => :text(change)
  }
}

// A new value for one entry, which may or may not turn out to explain anything.

import ./actions { Change, NumberChange, TextChange, allows, new_value, old_value }
import ./entries { Value }
import ./fitting { suits_own_wagon }
import ./fixes { Fix, clears_the_same, feeds, fixed, is_contender, is_safe_fix }
import ./papers { Entry, Field }
import ./reading { source_of, value_in }
import ./rows { Reference, Row, entry_of }
import ./tolerance { Tolerance }
import ./trial { is_harmless }

pub type Retyping = packages(NumberChange) | grams(NumberChange) | reference(Reference, TextChange)

// The entry shows in rows[start..end], which is one row unless it's in a heading.
pub data Proposal { start: Size, end: Size, retyping: Retyping }

pub fn Retyping.applied_to(self, row: Row) -> Row {
  match self {
    :packages(change) => Row { ..row, packages: change.to }
    :grams(change) => Row { ..row, grams: change.to }
    :reference(reference, change) => row.with_text(reference, change.to)
  }
}

pub fn Retyping.entry_in(self, row: Row) -> Entry {
  match self {
    :packages(_) => entry_of(row.place, :packages)
    :grams(_) => entry_of(row.place, :grams)
    :reference(reference, _) => entry_of(row.place, reference.field)
  }
}

pub fn Retyping.change(self) -> Change {
  match self {
    :packages(change) | :grams(change) => :number(change)
    :reference(_, change) => :text(change)
  }
}

pub spec fn field_of(retyping: Retyping) -> Field {
  match retyping {
    :packages(_) => :packages
    :grams(_) => :grams
    :reference(reference, _) => reference.field
  }
}

pub spec fn proposed(proposal: Proposal, rows: [Row]) -> Fix {
  require proposal.start < rows.size

  Fix {
    entry: source_of(rows[proposal.start].place, field_of(proposal.retyping)),
    value: new_value(proposal.retyping.change()),
  }
}

// Whether the proposal's rows are just those that one entry feeds, and it quotes that entry.
pub spec fn is_of_entry(proposal: Proposal, rows: [Row]) -> Bool {
  if not proposal.start < proposal.end <= rows.size { return false }
  entry = proposed(proposal, rows).entry
  is_run_of(entry, rows, proposal.start, proposal.end)
    and value_in(rows[proposal.start], entry.field) == old_value(proposal.retyping.change())
}

pub spec fn is_run_of(entry: Entry, rows: [Row], start: Int, end: Int) -> Bool {
  opaque
  every at in 0..rows.size { feeds(entry, rows[at]) == (start <= at < end) }
}

// Whether trying the proposed value is enough: every value that the proposal offers is safe just if
// that one makes nothing worse, and clears the same mismatches.
pub spec fn stands_for_range(proposal: Proposal, rows: [Row], tolerance: Tolerance) -> Bool {
  opaque
  if proposal.start >= rows.size { return false }
  tried = proposed(proposal, rows)
  change = proposal.retyping.change()
  allows(change, tried.value) and every value: Value {
    fix = Fix { ..tried, value }
    if allows(change, value) {
      is_safe_fix(fix, rows, tolerance) == is_harmless(rows, fixed(rows, tried), tolerance)
        and clears_the_same(fix, tried, rows, tolerance)
    }
  }
}

pub spec fn has_fitted_weight(proposal: Proposal, rows: [Row]) -> Bool {
  :grams(weight) = proposal.retyping else return true
  proposal.start < rows.size
    and suits_own_wagon(weight.to, weight.lowest, weight.highest, rows[proposal.start], rows)
}

pub spec fn are_sound(proposals: [Proposal], rows: [Row], tolerance: Tolerance) -> Bool {
  every each in proposals {
    is_of_entry(each, rows)
      and stands_for_range(each, rows, tolerance)
      and has_fitted_weight(each, rows)
  }
}

pub spec fn is_offered(fix: Fix, proposals: [Proposal], rows: [Row]) -> Bool {
  any each in proposals { offers(each, fix, rows) }
}

pub spec fn offers(proposal: Proposal, fix: Fix, rows: [Row]) -> Bool {
  opaque
  proposal.start < rows.size
    and proposed(proposal, rows).entry == fix.entry
    and allows(proposal.retyping.change(), fix.value)
}

// Whether every contender is offered, for the entry that the row takes this field from.
pub spec fn covers(
  proposals: [Proposal],
  rows: [Row],
  row: Row,
  field: Field,
  tolerance: Tolerance,
) -> Bool {
  every fix: Fix {
    if fix.entry.field == field and feeds(fix.entry, row) and is_contender(fix, rows, tolerance) {
      is_offered(fix, proposals, rows)
    }
  }
}

// The same, for each of the first rows.
pub spec fn covers_first(
  proposals: [Proposal],
  rows: [Row],
  count: Int,
  field: Field,
  tolerance: Tolerance,
) -> Bool {
  every at in 0..min(count, rows.size) { covers(proposals, rows, rows[at], field, tolerance) }
}

// What the papers are once a correction is made on them, as the claims state it. Nothing here runs,
// and nothing here calls the code that it judges.

import ./actions { NewLine, Swap }
import ./edits { is_in_list, is_within, new_row }
import ./entries { documents_of, has_place, size_of_part, value_at }
import ./fixes { Fix, feeds }
import ./papers { Entry, Kind, Papers, Part, Place }
import ./reading { value_in }
import ./rows { Row }

// Whether the corrected papers differ from the others only by the fix.
pub spec fn is_retyped(corrected: Papers, papers: Papers, fix: Fix) -> Bool {
  has_same_shape(corrected, papers) and every entry: Entry {
    value_at(corrected, entry)
      == if entry == fix.entry { some(fix.value) } else { value_at(papers, entry) }
  }
}

pub spec fn has_same_shape(one: Papers, other: Papers) -> Bool {
  (every kind: Kind { documents_of(one, kind) == documents_of(other, kind) })
    and every kind: Kind, document: Int, part: Part {
      size_of_part(one, kind, document, part) == size_of_part(other, kind, document, part)
    }
}

// Whether the two places have each other's values, and nothing else has changed.
pub spec fn is_swapped(corrected: Papers, papers: Papers, swap: Swap) -> Bool {
  (every place: Place {
    has_place(corrected, place) == has_place(papers, across(place, swap))
  })
    and every entry: Entry {
      value_at(corrected, entry) == value_at(papers, counterpart(entry, swap))
    }
}

// The entry that this one gets its value from.
pub spec fn counterpart(entry: Entry, swap: Swap) -> Entry {
  is_exchanged = match swap.values {
    :texts(pair) => entry.field == pair.field
    :numbers(pair) => entry.field == pair.field
    :amounts(_) => entry.field is :packages | :grams
    :seals(_) => false
  }

  if is_exchanged and entry.place == swap.first { return Entry { ..entry, place: swap.second } }
  if is_exchanged and entry.place == swap.second { return Entry { ..entry, place: swap.first } }
  Entry { ..entry, place: across(entry.place, swap) }
}

// The same place on the other note, if it's in a list of seals that's swapped.
pub spec fn across(place: Place, swap: Swap) -> Place {
  if swap.values is not :seals(_) { return place }
  if is_in_list(place, swap.first) { return Place { ..swap.second, index: place.index } }
  if is_in_list(place, swap.second) { Place { ..swap.first, index: place.index } } else { place }
}

// Whether all but what's gone is still there, in the same order.
pub spec fn is_struck(corrected: Papers, papers: Papers, gone: Place) -> Bool {
  has_the_rest = every place: Place {
    is_within(place, gone)
      or has_place(corrected, closed_up(place, gone)) == has_place(papers, place)
  }

  has_the_rest and every entry: Entry {
    is_within(entry.place, gone)
      or value_at(corrected, Entry { ..entry, place: closed_up(entry.place, gone) })
        == value_at(papers, entry)
  }
}

// Where a place is, once a line, a seal or a document is gone from its list.
pub spec fn closed_up(place: Place, gone: Place) -> Place {
  if gone.part == :heading {
    is_later = place.kind == gone.kind and place.document > gone.document
    return if is_later { Place { ..place, document: place.document - 1 } } else { place }
  }

  is_below = Place { ..place, index: gone.index } == gone and place.index > gone.index
  if is_below { Place { ..place, index: place.index - 1 } } else { place }
}

// Whether the line is the one to add, with a weight in its range, at the end of its document.
pub spec fn is_line_for(added: NewLine, line: Row, papers: Papers) -> Bool {
  place = Place { ..added.place, index: line.place.index }
  line == Row { ..new_row(added, line.grams), place }
    and added.lowest <= line.grams <= added.highest
    and place.index == size_of_part(papers, place.kind, place.document, :line)
}

// Whether the line has been added, and nothing else has changed.
pub spec fn is_extended(corrected: Papers, papers: Papers, line: Row) -> Bool {
  has_one_more = every place: Place {
    has_place(corrected, place) == (has_place(papers, place) or place == line.place)
  }

  has_one_more and every entry: Entry {
    is_new = entry.place == line.place and feeds(entry, line)
    value_at(corrected, entry)
      == if is_new { some(value_in(line, entry.field)) } else { value_at(papers, entry) }
  }
}

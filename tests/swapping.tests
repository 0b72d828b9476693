// Lists all the swaps that could be made on some papers.

import /src/actions { Amounts, SealList, Swap, Swapped, SwappedAmounts, SwappedNumbers }
import /src/actions { SwappedSeals, SwappedTexts }
import /src/papers { Entry, Field, Kind, Papers, Part, Place, WagonNote }
import ./typing { Value, entries, retype }

// They're in the order of the three forms. It leaves out those that change nothing, and a swap of
// counts and weights where the counts are equal, which is just a swap of weights.
pub fn swaps_in(papers: Papers) -> List<Swap> {
  var scratch = copy papers
  values = Map.of(entries(papers), at => {
    (
      at,
      retype(edit scratch, at, if at.field is :packages | :grams { :number(0) } else { :text("") }),
    )
  })

  var swaps = List<Swap>(), of_amounts = List<Swap>()
  for one, a in values {
    for other, b in values {
      (first, second, field) = (one.place, other.place, one.field)
      if first.kind != second.kind or field != other.field or a == b { continue }
      if order_of(first) >= order_of(second) { continue }
      swaps.push(Swap { first, second, values: swapped(one, a, b) })
      if field == :packages {
        both = SwappedAmounts {
          first: amounts_at(first, values),
          second: amounts_at(second, values),
        }

        of_amounts.push(Swap { first, second, values: :amounts(both) })
      }
    }
  }

  swaps
    + of_amounts
    + list_swaps(papers.old_notes, :old_note, :old_seal)
    + list_swaps(papers.new_notes, :new_note, :new_seal)
}

fn order_of(place: Place) -> (Int, Int, Int) { (place.document, Int(place.part), place.index) }

fn swapped(at: Entry, one: Value, other: Value) -> Swapped {
  match (one, other) {
    (:text(first), :text(second)) => :texts(SwappedTexts { field: at.field, first, second })
    (:number(first), :number(second)) => :numbers(SwappedNumbers { field: at.field, first, second })
    else => panic("a field has one type of value")
  }
}

fn amounts_at(place: Place, values: Map<Entry, Value>) -> Amounts {
  some(:number(packages)) = values.get(Entry { place, field: :packages }) else panic("no count")
  some(:number(grams)) = values.get(Entry { place, field: :grams }) else panic("no weight")
  Amounts { packages, grams }
}

fn list_swaps(notes: [WagonNote], kind: Kind, part: Part) -> List<Swap> {
  lists = notes.map(note => SealList { wagon: note.wagon, seals: note.seals })
  var swaps = List<Swap>()
  for late, second in lists {
    for early, first in lists[..late] {
      if first.seals == second.seals { continue }
      swaps.push(Swap {
        first: Place { kind, document: early, part, index: 0 },
        second: Place { kind, document: late, part, index: 0 },
        values: :seals(SwappedSeals { first, second }),
      })
    }
  }

  swaps
}

// Writes each value in the other's place, and checks that the swap quotes what was there.
pub fn make_swap(edit papers: Papers, swap: Swap) {
  match swap.values {
    :texts(pair) => exchange(edit papers, swap, pair.field, :text(pair.first), :text(pair.second))
    :numbers(pair) =>
      exchange(edit papers, swap, pair.field, :number(pair.first), :number(pair.second))
    :amounts(SwappedAmounts { first, second }) => {
      exchange(edit papers, swap, :packages, :number(first.packages), :number(second.packages))
      exchange(edit papers, swap, :grams, :number(first.grams), :number(second.grams))
    }
    :seals(SwappedSeals { first, second }) => {
      edit notes = if swap.first.kind == :old_note { papers.old_notes } else { papers.new_notes }
      expect replace(edit notes[swap.first.document].seals, second.seals) == first.seals
      expect replace(edit notes[swap.second.document].seals, first.seals) == second.seals
    }
  }
}

fn exchange(edit papers: Papers, swap: Swap, field: Field, first: Value, second: Value) {
  expect retype(edit papers, Entry { place: swap.first, field }, second) == first
  expect retype(edit papers, Entry { place: swap.second, field }, first) == second
}

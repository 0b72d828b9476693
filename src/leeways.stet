// Finds the subjects that lack no packages, but could still take a line with a count of 0.

part of references

// The linked neighbors, with those that could take the most weight on that side first.
type Leeways { earlier: Neighbors, later: Neighbors, tolerance: Tolerance }
  claim are_by_room(@earlier, :earlier, @tolerance) and are_by_room(@later, :later, @tolerance)

fn find_leeways(
  ledger: Ledger,
  reference: Reference,
  tolerance: Tolerance,
  is_wanted: pure fn(Str) -> Bool,
) -> Leeways {
  claim every text: Text {
    if is_wanted(text) { result.list(ledger.rows, reference, text, tolerance) }
  }

  if not ledger.rows.any(is_uncounted) {
    return Leeways { earlier: Map(), later: Map(), tolerance }
  }

  neighbors = find_neighbors(ledger, reference, is_wanted)
  Leeways {
    earlier: by_room(neighbors, :earlier, tolerance),
    later: by_room(neighbors, :later, tolerance),
    tolerance,
  }
}

fn is_uncounted(row: Row) -> Bool { row.place.part == :line and row.packages == 0 }

fn by_room(take neighbors: Neighbors, side: Side, tolerance: Tolerance) -> Neighbors {
  claim are_by_room(result, side, tolerance)
  claim every rest, found in old neighbors {
    result.get(rest) is some(sorted) and every each in found { sorted.has(each) }
  }

  for _, edit found in neighbors {
    found.sort_by_int(each => -room_on(side, each.balance, tolerance))
  }

  neighbors
}

// Returns how many grams one side can gain before it's too heavy.
fn room_on(side: Side, balance: Balance, tolerance: Tolerance) -> Int {
  proved require fits(balance)

  other = balance.facing(side).grams
  max(other + tolerance.leeway(side, other).over - balance.on(side).grams, 0)
}

// Returns the source's neighbors that have room for its weight.
fn Leeways.near(self, source: Source) -> [Destination] {
  claim every each in neighbors_of(@on(source.side()), source.rest) {
    if room_on(source.side(), each.balance, @tolerance) >= source.grams() { result.has(each) }
  }

  side = source.side()
  linked = neighbors_of(@on(side), source.rest)
  linked[
    ..linked.partition_point(each => room_on(side, each.balance, @tolerance) >= source.grams())
  ]
}

fn Leeways.on(self, side: Side) -> read Neighbors {
  if side == :earlier { @earlier } else { @later }
}

fn Source.grams(self) -> Int { @moved.on(@side()).grams }

spec fn are_by_room(neighbors: Neighbors, side: Side, tolerance: Tolerance) -> Bool {
  every _, found in neighbors {
    every j in 0..found.size {
      every i in 0..j {
        room_on(side, found[i].balance, tolerance) >= room_on(side, found[j].balance, tolerance)
      }
    }
  }
}

// Whether they include every linked subject that has this text, if any line could need one.
spec fn Leeways.list(
  self,
  rows: [Row],
  reference: Reference,
  text: Text,
  tolerance: Tolerance,
) -> Bool {
  opaque
  @tolerance == tolerance
    and if any row in rows { is_uncounted(row) } {
      lists(@earlier, rows, reference, text) and lists(@later, rows, reference, text)
    }
}

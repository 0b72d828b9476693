// Finds the subjects that lack no packages, but could still take a line with a count of 0.

part of references

// The linked neighbors, and an index of each long list of them.
type Headroom { linked: Neighbors, indexes: Map<Subject, RoomIndex>, tolerance: Tolerance }
  claim every rest, index in @indexes {
    are_rooms_of(index.earlier, neighbors_of(@linked, rest), :earlier, @tolerance)
      and are_rooms_of(index.later, neighbors_of(@linked, rest), :later, @tolerance)
  }

// The neighbors' room on each side, with the most first.
type RoomIndex { earlier: List<Room>, later: List<Room> }

// How much weight the neighbor at this position could take.
type Room { at: Size, grams: Int } where grams >= 0

// A list of this many neighbors is quicker to look through than to index.
const few_neighbors = 4

fn find_headroom(
  ledger: Ledger,
  reference: Reference,
  tolerance: Tolerance,
  is_wanted: pure fn(Str) -> Bool,
) -> Headroom {
  claim result.tolerance == tolerance
  claim every text: Text {
    if is_wanted(text) { result.lists(ledger.rows, reference, text) }
  }

  var indexes = Map<Subject, RoomIndex>()
  if not ledger.rows.any(is_uncounted) { return Headroom { linked: Map(), indexes, tolerance } }
  linked = find_linked(ledger, reference, is_wanted)
  for rest, neighbors in linked {
    if neighbors.size <= few_neighbors { continue }
    indexes[rest] = RoomIndex {
      earlier: rooms_of(neighbors, :earlier, tolerance),
      later: rooms_of(neighbors, :later, tolerance),
    }
  }

  Headroom { linked, indexes, tolerance }
}

// Lists the subjects that both sides mention, and that have a wanted text.
fn find_linked(ledger: Ledger, reference: Reference, is_wanted: pure fn(Str) -> Bool) -> Neighbors {
  claim every text: Text {
    if is_wanted(text) { lists(result, ledger.rows, reference, text) }
  }

  prove every subject: Subject {
    if is_linked(ledger.rows, subject) { ledger.balances.has(subject) }
  } by {
    totals_of_side(ledger.rows, subject, :earlier)
    totals_of_side(ledger.rows, subject, :later)
  }

  var neighbors: Neighbors = Map()
  for subject, balance in ledger.balances {
    invariant every done, _ in ledger.balances {
      if not _rest.has(done)
          and is_searched(done, reference)
          and is_linked(ledger.rows, done)
          and is_wanted(text_in(done, reference)) {
        is_listed(done, neighbors, ledger.rows, reference)
      }
    }

    if balance.earlier.rows == 0 or balance.later.rows == 0 { continue }
    text = text_in(subject, reference)
    if not is_searched(subject, reference) or not is_wanted(text) { continue }
    proof sums_fit(balance, ledger.rows, subject)
    neighbors.get_or_insert(blanked(subject, reference), []).push(Destination { text, balance })
  }

  neighbors
}

fn is_uncounted(row: Row) -> Bool { row.place.part == :line and row.packages == 0 }

fn rooms_of(neighbors: [Destination], side: Side, tolerance: Tolerance) -> List<Room> {
  claim are_rooms_of(result, neighbors, side, tolerance)

  var rooms = List<Room>()
  for at, each in neighbors {
    rooms.push(Room { at, grams: room_on(side, each.balance, tolerance) })
  }

  rooms.sort_by_int(room => -room.grams)
  rooms
}

// Returns how many grams one side can gain before it's too heavy.
fn room_on(side: Side, balance: Balance, tolerance: Tolerance) -> Int {
  proved require fits(balance)

  other = balance.facing(side).grams
  max(other + tolerance.leeway(side, other).over - balance.on(side).grams, 0)
}

// One source's linked neighbors, and their room on its side if they have an index.
type Linked { all: [Destination], by_room: [Room]? }

fn Headroom.near(self, source: Source) -> Linked {
  claim result.all == neighbors_of(@linked, source.rest)
  claim result.is_indexed_for(source.side(), @tolerance)

  all = neighbors_of(@linked, source.rest)
  if all.size > few_neighbors and @indexes.get(source.rest) is some(index) {
    rooms: [Room] = if source.side() == :earlier { index.earlier } else { index.later }
    return Linked { all, by_room: rooms }
  }

  Linked { all, by_room: none }
}

// Returns the neighbors in order. It may leave out those that have no room for the source.
fn Linked.with_room_for(
  self,
  source: Source,
  tolerance: ProofOnly<Tolerance>,
) -> List<Destination> {
  proved require @is_indexed_for(source.side(), tolerance)
  claim every each in @all {
    if room_on(source.side(), each.balance, tolerance) >= source.grams() { result.has(each) }
  }

  rooms = @by_room else return @all
  enough = rooms[..rooms.partition_point(room => room.grams >= source.grams())]
  enough.map(room => room.at).sorted().map(at => @all[at])
}

spec fn Linked.is_indexed_for(self, side: Side, tolerance: Tolerance) -> Bool {
  if @by_room is some(rooms) { are_rooms_of(rooms, @all, side, tolerance) }
}

spec fn are_rooms_of(
  rooms: [Room],
  neighbors: [Destination],
  side: Side,
  tolerance: Tolerance,
) -> Bool {
  (every room in rooms { room.at < neighbors.size })
    and (every at, each in neighbors {
      rooms.has(Room { at, grams: room_on(side, each.balance, tolerance) })
    })
    and every j in 0..rooms.size {
      every i in 0..j { rooms[i].grams >= rooms[j].grams }
    }
}

// Whether they include every linked subject that has this text, if any line could need one.
spec fn Headroom.lists(self, rows: [Row], reference: Reference, text: Text) -> Bool {
  opaque
  if any row in rows { is_uncounted(row) } { lists(@linked, rows, reference, text) }
}

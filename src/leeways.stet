// Finds the subjects that lack no packages, but could still take a line with a count of 0.

part of references

// The linked neighbors. A long list of them has an index for each side, with the most room first.
type Leeways { linked: Neighbors, rooms: Map<(Subject, Side), List<Room>>, tolerance: Tolerance }
  claim every key, rooms in @rooms {
    are_rooms_of(rooms, neighbors_of(@linked, key.0), key.1, @tolerance)
  }

// How much weight the neighbor at this position could take.
type Room { at: Size, grams: Int } where grams >= 0

// A list of this many neighbors is quicker to look through than to index.
const few_neighbors = 4

fn find_leeways(
  ledger: Ledger,
  reference: Reference,
  tolerance: Tolerance,
  is_wanted: pure fn(Str) -> Bool,
) -> Leeways {
  claim result.tolerance == tolerance
  claim every text: Text {
    if is_wanted(text) { result.list(ledger.rows, reference, text) }
  }

  var rooms = Map<(Subject, Side), List<Room>>()
  if not ledger.rows.any(is_uncounted) { return Leeways { linked: Map(), rooms, tolerance } }
  linked = find_neighbors(ledger, reference, is_wanted)
  for rest, neighbors in linked {
    if neighbors.size <= few_neighbors { continue }
    rooms[(rest, :earlier)] = rooms_of(neighbors, :earlier, tolerance)
    rooms[(rest, :later)] = rooms_of(neighbors, :later, tolerance)
  }

  Leeways { linked, rooms, tolerance }
}

fn is_uncounted(row: Row) -> Bool { row.place.part == :line and row.packages == 0 }

fn rooms_of(neighbors: [Destination], side: Side, tolerance: Tolerance) -> List<Room> {
  claim are_rooms_of(result, neighbors, side, tolerance)

  var rooms = List<Room>()
  for at, each in neighbors {
    rooms.push(Room { at, grams: room_on(side, each.balance, tolerance) })
  }

  rooms.sort_by_int(room => -room.grams)
  rooms
}

// Returns how many grams one side can gain before it's too heavy.
fn room_on(side: Side, balance: Balance, tolerance: Tolerance) -> Int {
  proved require fits(balance)

  other = balance.facing(side).grams
  max(other + tolerance.leeway(side, other).over - balance.on(side).grams, 0)
}

// Returns the source's linked neighbors in order. It may leave out those that have no room for it.
fn Leeways.near(self, source: Source) -> List<Destination> {
  claim every each in neighbors_of(@linked, source.rest) {
    if room_on(source.side(), each.balance, @tolerance) >= source.grams() { result.has(each) }
  }

  neighbors = neighbors_of(@linked, source.rest)
  rooms = @rooms.get((source.rest, source.side())) else return neighbors
  enough = rooms[..rooms.partition_point(room => room.grams >= source.grams())]
  enough.map(room => room.at).sorted().map(at => neighbors[at])
}

fn Source.grams(self) -> Int { @moved.on(@side()).grams }

spec fn are_rooms_of(
  rooms: [Room],
  neighbors: [Destination],
  side: Side,
  tolerance: Tolerance,
) -> Bool {
  (every room in rooms { room.at < neighbors.size })
    and (every at, each in neighbors {
      rooms.has(Room { at, grams: room_on(side, each.balance, tolerance) })
    })
    and every j in 0..rooms.size {
      every i in 0..j { rooms[i].grams >= rooms[j].grams }
    }
}

// Whether they include every linked subject that has this text, if any line could need one.
spec fn Leeways.list(self, rows: [Row], reference: Reference, text: Text) -> Bool {
  opaque
  if any row in rows { is_uncounted(row) } { lists(@linked, rows, reference, text) }
}

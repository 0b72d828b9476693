// The runs of rows that one correction moves or strikes out together.

import ./papers { Place }
import ./reading { is_in_order }
import ./rows { Row }

// One line or seal, all the lines or one list of seals on a document, or the whole document.
pub type Scope = row | part | document

pub data Piece { start: Size, end: Size }

// Returns the place that names a piece, given the place of any of its rows.
pub fn Scope.place_of(self, place: Place) -> Place {
  match self {
    :row => place
    :part => Place { ..place, index: 0 }
    :document => Place { ..place, part: :heading, index: 0 }
  }
}

// Returns the piece that has the row at this position.
pub fn piece_at(at: Size, scope: Scope, rows: [Row]) -> Piece {
  proved require at < rows.size, is_in_order(rows)
  claim result.start <= at < result.end and is_piece(result, scope, rows)

  place = scope.place_of(rows[at].place)
  var start = at, end = at + 1
  while start > 0 and scope.place_of(rows[start - 1].place) == place {
    invariant 0 <= start <= at
      and every seen in start..end { scope.place_of(rows[seen].place) == place }

    start -= 1
  }

  while end < rows.size and scope.place_of(rows[end].place) == place {
    invariant at < end <= rows.size
      and every seen in start..end { scope.place_of(rows[seen].place) == place }

    end += 1
  }

  Piece { start, end }
}

// Returns each piece that has a row at one of these positions, which are in rising order.
pub fn pieces_at(positions: [Size], scope: Scope, rows: [Row]) -> List<Piece> {
  proved require every at in positions { at < rows.size }, is_in_order(rows)
  claim every piece in result { is_piece(piece, scope, rows) }
  claim are_in_order(result)

  var pieces = List<Piece>()
  for at in positions {
    if pieces.last() is some(last) and at < last.end { continue }
    pieces.push(piece_at(at, scope, rows))
  }

  pieces
}

// Whether the piece has just the rows that belong with its first.
pub spec fn is_piece(piece: Piece, scope: Scope, rows: [Row]) -> Bool {
  piece.start < piece.end <= rows.size and every at in 0..rows.size {
    (scope.place_of(rows[at].place) == scope.place_of(rows[piece.start].place))
      == (piece.start <= at < piece.end)
  }
}

pub spec fn are_in_order(pieces: [Piece]) -> Bool {
  every j in 0..pieces.size {
    every i in 0..j { pieces[i].start < pieces[j].start }
  }
}

pub proof fn filter_finds_piece(rows: [Row], piece: Piece, is_inside: fn(Row) -> Bool) {
  require piece.start <= piece.end <= rows.size
  require every at in 0..rows.size { is_inside(rows[at]) == (piece.start <= at < piece.end) }
  claim rows.filter(row => is_inside(row)) == rows[piece.start..piece.end]
  claim rows.filter(row => not is_inside(row)) == rows[..piece.start] + rows[piece.end..]

  (before, inside, after) = (rows[..piece.start], rows[piece.start..piece.end], rows[piece.end..])
  prove rows == before + inside + after
  prove before.filter(row => is_inside(row)) == []
    and before.filter(row => not is_inside(row)) == before
  prove inside.filter(row => is_inside(row)) == inside
    and inside.filter(row => not is_inside(row)) == []
  prove after.filter(row => is_inside(row)) == []
    and after.filter(row => not is_inside(row)) == after
}

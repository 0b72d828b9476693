// The runs of rows that one correction moves or strikes out together.

import ./papers { Place }
import ./rows { Row }

// One line or seal, all the lines or one list of seals on a document, or the whole document.
pub type Scope = row | part | document

pub data Piece { start: Size, end: Size }

// Returns the place that names a piece, given the place of any of its rows.
pub fn Scope.place_of(self, place: Place) -> Place {
  match self {
    :row => place
    :part => Place { ..place, index: 0 }
    :document => Place { ..place, part: :heading, index: 0 }
  }
}

// Returns the piece that has the row at this position.
pub fn piece_at(at: Size, scope: Scope, rows: [Row]) -> Piece {
  proved require at < rows.size

  place = scope.place_of(rows[at].place)
  var start = at, end = at + 1
  while start > 0 and scope.place_of(rows[start - 1].place) == place { start -= 1 }
  while end < rows.size and scope.place_of(rows[end].place) == place { end += 1 }
  Piece { start, end }
}

// Returns each piece that has a row at one of these positions, which are in rising order.
pub fn pieces_at(positions: [Size], scope: Scope, rows: [Row]) -> List<Piece> {
  proved require every at in positions { at < rows.size }

  var pieces = List<Piece>()
  for at in positions {
    if pieces.last() is some(last) and at < last.end { continue }
    pieces.push(piece_at(at, scope, rows))
  }

  pieces
}

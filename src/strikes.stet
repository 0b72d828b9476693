// Searches for lines, seals and documents that were entered twice.

import ./actions { Correction, Strike }
import ./inquiry { Inquiry }
import ./papers { Place }
import ./pieces { Piece, Scope, pieces_at }
import ./rows { Row }
import ./standings { Standings }
import ./trial { replaced }

pub fn find_strikes(inquiry: Inquiry) -> List<Correction> {
  rows = inquiry.ledger.rows

  // A strike clears nothing unless it takes a suspect, and each copy of a suspect is one too.
  same_rows = identical_pieces(inquiry.suspects, :row, rows)
  repeated = same_rows.flat_map(group => group.map(piece => piece.start)).sorted()
  same_documents = identical_pieces(repeated, :document, rows)
  strikes = same_documents.filter_map(group => strike_last(group, :document, inquiry))
  if Standings.of(strikes).are_beyond_lines(inquiry.mismatches.size) { return strikes }

  // A document of one row is the same piece as that row, and only the document is named.
  documents = Set.of(same_documents.map(group => group[group.size - 1]))
  lesser = same_rows.filter(group => not documents.has(group[group.size - 1]))
  strikes + lesser.filter_map(group => strike_last(group, :row, inquiry))
}

// Returns each group of two or more identical pieces, among those with a row at these positions.
fn identical_pieces(positions: [Size], scope: Scope, rows: [Row]) -> List<List<Piece>> {
  groups = pieces_at(positions, scope, rows).group_by(piece => contents_of(piece, scope, rows))
  groups.filter_map((_, group) => if group.size > 1 { some(copy group) } else { none })
}

// Returns the piece's rows, without what says where the piece is.
fn contents_of(piece: Piece, scope: Scope, rows: [Row]) -> List<Row> {
  rows[piece.start..piece.end].map(row => {
    index = if scope == :row { 0 } else { row.place.index }
    Row { ..row, place: Place { ..row.place, document: 0, index } }
  })
}

fn strike_last(group: [Piece], scope: Scope, inquiry: Inquiry) -> Correction? {
  rows = inquiry.ledger.rows
  (first, last) = (group[0], group[group.size - 1])
  spec corrected = replaced(rows, last.start, last.end, [])
  explains = try inquiry.explained(rows[last.start..last.end], [], proof_only(corrected))
  strike = Strike {
    place: scope.place_of(rows[last.start].place),
    original: scope.place_of(rows[first.start].place),
  }

  Correction { action: :strike(strike), explains }
}

// Searches for lines, seals and documents that were entered twice.

part proofs/strikes

import ./actions { Correction, Strike }
import ./edits { is_repeated, is_safe_in, is_within, struck, twin_of }
import ./inquiry { Inquiry }
import ./papers { Place }
import ./pieces { Piece, Scope, filter_finds_piece, is_piece, pieces_at }
import ./reading { is_in_order, is_well_formed }
import ./rows { Row }
import ./standings { Standings }
import ./trial { replaced, replacing_is_exchange }

pub fn find_strikes(inquiry: Inquiry) -> List<Correction> {
  claim every each in result { each.action is :strike(_) and is_safe_in(each, inquiry) }

  rows = inquiry.ledger.rows

  // A strike clears nothing unless it takes a suspect, and each copy of a suspect is one too.
  copied_rows = copies_among(inquiry.suspects_where(_ => true), :row, rows)
  repeated =
    copied_rows.map(each => each.original.start) + copied_rows.map(each => each.piece.start)
  documents = last_of_each(copies_among(repeated.sorted(), :document, rows))
  strikes = documents.filter_map(each => try_striking(each, :document, inquiry))
  if Standings.of(strikes).are_beyond_lines(inquiry.mismatches.size) { return strikes }

  // A document of one row is the same piece as that row, and only the document is named.
  named = Set.of(documents.map(each => each.piece))
  lesser = last_of_each(copied_rows).filter(each => not named.has(each.piece))
  strikes + lesser.filter_map(each => try_striking(each, :row, inquiry))
}

// A piece, and the first that's identical to it.
type Repeat { piece: Piece, original: Piece }

// Looks at the pieces that have a row at one of these positions.
fn copies_among(positions: [Size], scope: Scope, rows: [Row]) -> List<Repeat> {
  proved require every at in positions { at < rows.size }, is_in_order(rows)
  claim every each in result { is_copy(each, scope, rows) }

  pieces = pieces_at(positions, scope, rows)
  var firsts = Map<List<Row>, Piece>(), copies = List<Repeat>()
  for done, piece in pieces {
    invariant every contents, first in firsts {
      pieces[..done].has(first) and has_contents(first, contents, scope, rows)
    }

    contents = contents_of(piece, scope, rows)
    if firsts.get(contents) is some(original) {
      prove is_copy(Repeat { piece, original }, scope, rows)
      copies.push(Repeat { piece, original })
    } else {
      firsts[contents] = piece
    }
  }

  copies
}

fn last_of_each(copies: [Repeat]) -> List<Repeat> {
  claim every each in result { copies.has(each) }

  var lasts = Map<Piece, Repeat>()
  for each in copies { lasts[each.original] = each }
  lasts.values()
}

fn contents_of(piece: Piece, scope: Scope, rows: [Row]) -> List<Row> {
  proved require piece.start <= piece.end <= rows.size
  claim has_contents(piece, result, scope, rows)

  rows[piece.start..piece.end].map(row => unplaced(row, scope))
}

// Returns the row without what says where its piece is.
fn unplaced(row: Row, scope: Scope) -> Row {
  index = if scope == :row { 0 } else { row.place.index }
  Row { ..row, place: Place { ..row.place, document: 0, index } }
}

fn try_striking(repeat: Repeat, scope: Scope, inquiry: Inquiry) -> Correction? {
  proved require scope != :part, is_copy(repeat, scope, inquiry.ledger.rows)
  claim if result is some(found) { found.action is :strike(_) and is_safe_in(found, inquiry) }

  rows = inquiry.ledger.rows
  (first, last) = (repeat.original, repeat.piece)
  spec corrected = replaced(rows, last.start, last.end, [])
  proof replacing_is_exchange(rows, last.start, last.end, [])
  proof piece_is_what_is_within(scope.place_of(rows[last.start].place), last, scope, rows)
  proof alike_is_repeated(last, first, scope, rows)
  proof alike_is_repeated(first, last, scope, rows)
  explains = try inquiry.explained(rows[last.start..last.end], [], proof_only(corrected))
  strike = Strike {
    place: scope.place_of(rows[last.start].place),
    original: scope.place_of(rows[first.start].place),
  }

  Correction { action: :strike(strike), explains }
}

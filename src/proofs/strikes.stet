part of strikes

spec fn is_copy(repeat: Repeat, scope: Scope, rows: [Row]) -> Bool {
  is_piece(repeat.original, scope, rows)
    and is_piece(repeat.piece, scope, rows)
    and repeat.original.start < repeat.piece.start
    and is_alike(repeat.piece, repeat.original, scope, rows)
}

spec fn has_contents(piece: Piece, contents: [Row], scope: Scope, rows: [Row]) -> Bool {
  piece.end <= rows.size
    and contents.size == piece.end - piece.start
    and every at in 0..contents.size { contents[at] == unplaced(rows[piece.start + at], scope) }
}

spec fn is_alike(one: Piece, other: Piece, scope: Scope, rows: [Row]) -> Bool {
  one.end <= rows.size
    and other.end <= rows.size
    and one.end - one.start == other.end - other.start
    and every at in 0..one.end - one.start {
      unplaced(rows[one.start + at], scope) == unplaced(rows[other.start + at], scope)
    }
}

proof fn alike_is_repeated(one: Piece, other: Piece, scope: Scope, rows: [Row]) {
  require is_well_formed(rows), scope != :part
  require is_piece(one, scope, rows),
    is_piece(other, scope, rows),
    is_alike(one, other, scope, rows)

  spec here = scope.place_of(rows[one.start].place)
  spec there = scope.place_of(rows[other.start].place)
  claim here.kind == there.kind and here.part == there.part
  claim is_repeated(here, there, rows)

  prove unplaced(rows[one.start + 0], scope) == unplaced(rows[other.start + 0], scope)
  piece_is_what_is_within(here, one, scope, rows)
  prove every at in one.start..one.end {
    twin_of(rows[at], there) == rows[other.start + (at - one.start)]
  } by {
    prove unplaced(rows[one.start + (at - one.start)], scope)
      == unplaced(rows[other.start + (at - one.start)], scope)
  }
}

proof fn piece_is_what_is_within(place: Place, piece: Piece, scope: Scope, rows: [Row]) {
  require is_well_formed(rows), scope != :part, is_piece(piece, scope, rows)
  require place == scope.place_of(rows[piece.start].place)
  claim every at in 0..rows.size {
    is_within(rows[at].place, place) == (piece.start <= at < piece.end)
  }

  claim struck(rows, place) == replaced(rows, piece.start, piece.end, [])

  prove every row in rows { row.place.part != :heading }

  filter_finds_piece(rows, piece, row => is_within(row.place, place))
}

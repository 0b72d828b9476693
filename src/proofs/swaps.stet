part of swaps

// Whether the piece is just the rows that change when one of them takes part in such a swap.
spec fn is_half(piece: Piece, form: Form, rows: [Row]) -> Bool {
  piece.start < piece.end <= rows.size
    and form.applies_to(rows[piece.start].place)
    and is_piece(piece, form.scope_at(rows[piece.start].place), rows)
}

spec fn are_halves(early: Piece, late: Piece, form: Form, rows: [Row]) -> Bool {
  is_well_formed(rows)
    and rows.size <= max_rows
    and is_half(early, form, rows)
    and is_half(late, form, rows)
    and early.end <= late.start
    and rows[early.start].place.kind == rows[late.start].place.kind
}

// Whether the swap has the places and values of these rows, apart from the numbers in a list of
// seals.
spec fn is_between(swap: Swap, form: Form, one: Row, other: Row) -> Bool {
  swap.first == form.place_of(one)
    and swap.second == form.place_of(other)
    and match (form, swap.values) {
      (:text(reference), :texts(pair)) => pair.field == reference.field
        and pair.first == one.text(reference)
        and pair.second == other.text(reference)
      (:packages, :numbers(pair)) =>
        pair.field == :packages and pair.first == one.packages and pair.second == other.packages
      (:grams, :numbers(pair)) =>
        pair.field == :grams and pair.first == one.grams and pair.second == other.grams
      (:amounts, :amounts(pair)) =>
        pair.first == amounts_on(one) and pair.second == amounts_on(other)
      (:seals, :seals(pair)) =>
        pair.first.wagon == wagon_of(one) and pair.second.wagon == wagon_of(other)
      else => false
    }
}

// What the swap does to any one row.
proof fn row_is_given(row: Row, swap: Swap, form: Form, one: Row, other: Row) {
  require is_between(swap, form, one, other), is_tidy(row), is_tidy(one), is_tidy(other)
  require form.applies_to(one.place), form.applies_to(other.place)
  require one.place.kind == other.place.kind, swap.first != swap.second

  spec is_first = form.scope_at(one.place).place_of(row.place) == swap.first
  spec is_second = form.scope_at(other.place).place_of(row.place) == swap.second
  claim is_first == is_part_of(row.place, swap.first, swap.values)
  claim is_second == is_part_of(row.place, swap.second, swap.values)
  claim swapped_row(row, swap)
    == if is_first { form.give(row, other) } else if is_second { form.give(row, one) } else { row }

  unfold swapped_row(row, swap)
}

proof fn trial_is_of_swap(
  swap: Swap,
  form: Form,
  early: Piece,
  late: Piece,
  rows: [Row],
  to_early: [Row],
  to_late: [Row],
) {
  require are_halves(early, late, form, rows),
    is_between(swap, form, rows[early.start], rows[late.start])

  spec one = rows[early.start..early.end]
  spec other = rows[late.start..late.end]

  require to_early.size == one.size, to_late.size == other.size
  require every at in 0..one.size { to_early[at] == form.give(one[at], other[0]) }
  require every at in 0..other.size { to_late[at] == form.give(other[at], one[0]) }

  claim is_exchange(rows, one + other, to_early + to_late, swapped(rows, swap))
  claim every row in one { is_part_of(row.place, swap.first, swap.values) }
  claim every row in other { is_part_of(row.place, swap.second, swap.values) }

  prove every row in rows { is_tidy(row) }
  prove swap.first != swap.second
  after = swapped(rows, swap)
  prove every at in 0..rows.size {
    if early.start <= at < early.end {
      after[at] == to_early[at - early.start]
        and is_part_of(rows[at].place, swap.first, swap.values)
    } else if late.start <= at < late.end {
      after[at] == to_late[at - late.start] and is_part_of(rows[at].place, swap.second, swap.values)
    } else {
      after[at] == rows[at]
    }
  } by {
    row_is_given(rows[at], swap, form, one[0], other[0])
  }

  replacing_two_is_exchange(rows, early, late, to_early, to_late, after)
}

proof fn replacing_two_is_exchange(
  rows: [Row],
  early: Piece,
  late: Piece,
  to_early: [Row],
  to_late: [Row],
  after: [Row],
) {
  require early.start <= early.end <= late.start <= late.end <= rows.size, after.size == rows.size
  require to_early.size == early.end - early.start, to_late.size == late.end - late.start
  require every at in 0..rows.size {
    if early.start <= at < early.end {
      after[at] == to_early[at - early.start]
    } else if late.start <= at < late.end {
      after[at] == to_late[at - late.start]
    } else {
      after[at] == rows[at]
    }
  }

  spec removed = rows[early.start..early.end] + rows[late.start..late.end]
  claim is_exchange(rows, removed, to_early + to_late, after)

  half = replaced(rows, early.start, early.end, to_early)
  prove half[late.start..late.end] == rows[late.start..late.end]
  prove after == replaced(half, late.start, late.end, to_late)
  replacing_is_exchange(rows, early.start, early.end, to_early)
  replacing_is_exchange(half, late.start, late.end, to_late)
}

proof fn list_is_held(list: SealList, place: Place, piece: Piece, rows: [Row]) {
  require is_well_formed(rows),
    is_half(piece, :seals, rows),
    list.wagon == wagon_of(rows[piece.start])
  require list.seals == rows[piece.start..piece.end].map(row => row.seal)
  require place == Form.seals.place_of(rows[piece.start])
  claim holds_seals(rows, place, list)

  prove is_tidy(rows[piece.start])

  filter_finds_piece(rows, piece, row => is_in_list(row.place, place))
}

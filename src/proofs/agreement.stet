part of agreement

proof fn each_wagon_is_right(rows: [Row], tolerance: Tolerance) {
  require has_no_gap(rows, tolerance)
  claim is_each_wagon_right(rows, tolerance)

  prove every subject: Subject {
    if subject.comparison is :old_to_tally | :tally_to_new { sides_agree(rows, subject, tolerance) }
  } by {
    totals_of_side(rows, subject, :earlier)
  }
}

proof fn each_load_is_right(rows: [Row], tolerance: Tolerance) {
  require has_no_gap(rows, tolerance)
  claim is_each_load_right(rows, tolerance)

  prove every wagon: Text { is_load_right(rows, wagon, tolerance) } by {
    load_agrees(rows, tolerance, :old_whole_load, :old_wagon, wagon)
    load_agrees(rows, tolerance, :new_whole_load, :new_wagon, wagon)
  }
}

proof fn load_agrees(
  rows: [Row],
  tolerance: Tolerance,
  comparison: Comparison,
  reference: Reference,
  wagon: Text,
) {
  require has_no_gap(rows, tolerance), comparison.is_whole_load, comparison.wagon == some(reference)

  spec earlier = load_of(rows, comparison.earlier, reference, wagon)
  spec later = load_of(rows, comparison.later, reference, wagon)
  claim weights_agree(earlier, later, tolerance)

  subject = Subject { comparison, invoice: "", item: "", wagon, seal: "" }
  prove every row in rows {
    is_on(row, subject, :earlier) == is_aboard(row, comparison.earlier, reference, wagon)
      and is_on(row, subject, :later) == is_aboard(row, comparison.later, reference, wagon)
  }

  prove grams_on(rows, subject, :earlier) == earlier and grams_on(rows, subject, :later) == later
  load_has_both_sides(rows, tolerance, subject)
  totals_of_side(rows, subject, :earlier)
  totals_of_side(rows, subject, :later)
}

// A wagon with lines on only one side would have an unlinked cargo.
proof fn load_has_both_sides(rows: [Row], tolerance: Tolerance, load: Subject) {
  require has_no_gap(rows, tolerance), load.comparison.is_whole_load
  claim (rows_on(rows, load, :earlier) > 0) == (rows_on(rows, load, :later) > 0)

  prove every row in rows {
    if is_on(row, load, :earlier) or is_on(row, load, :later) {
      rows_on(rows, load, :earlier) > 0 and rows_on(rows, load, :later) > 0
    }
  } by {
    comparison: Comparison = if load.comparison == :old_whole_load {
      :old_to_tally
    } else {
      :tally_to_new
    }

    cargo = Subject { ..load, comparison, invoice: row.invoice, item: row.item, seal: row.seal }
    totals_of_side(rows, cargo, :earlier)
    totals_of_side(rows, cargo, :later)
    prove gap_in(rows, cargo, :unlinked, tolerance) <= 0
  }
}

proof fn each_seal_is_right(rows: [Row], tolerance: Tolerance) {
  require has_no_gap(rows, tolerance)
  claim is_each_seal_right(rows)

  prove every wagon: Text, seal: Text { is_matched(rows, wagon, seal) } by {
    seal_agrees(rows, tolerance, :old_seals, wagon, seal)
    seal_agrees(rows, tolerance, :new_seals, wagon, seal)
  }
}

proof fn seal_agrees(
  rows: [Row],
  tolerance: Tolerance,
  comparison: Comparison,
  wagon: Text,
  seal: Text,
) {
  require has_no_gap(rows, tolerance), comparison.part != :line
  claim times_listed(rows, comparison.earlier, comparison.part, wagon, seal)
    == times_listed(rows, comparison.later, comparison.part, wagon, seal)

  subject = Subject { comparison, invoice: "", item: "", wagon, seal }
  prove every row in rows {
    is_on(row, subject, :earlier)
        == is_listing(row, comparison.earlier, comparison.part, wagon, seal)
      and is_on(row, subject, :later)
        == is_listing(row, comparison.later, comparison.part, wagon, seal)
  }
}

// The comparison of a cargo's totals on one kind of document and a later one.
spec fn weighing(one: Kind, other: Kind) -> Comparison {
  opaque

  claim is_of_totals(result)
  claim if Int(one) < Int(other) { (result.earlier, result.later) == (one, other) }

  match (one, other) {
    (:invoice, :packing_list) => :invoice_to_packing
    (:invoice, :old_note) => :invoice_to_old
    (:invoice, :tally) => :invoice_to_tally
    (:invoice, :new_note) => :invoice_to_new
    (:packing_list, :old_note) => :packing_to_old
    (:packing_list, :tally) => :packing_to_tally
    (:packing_list, :new_note) => :packing_to_new
    (:old_note, :tally) => :old_to_tally_total
    (:old_note, :new_note) => :old_to_new
    else => :tally_to_new_total
  }
}

spec fn is_of_totals(comparison: Comparison) -> Bool {
  comparison.part == :line and comparison.wagon is none
}

spec fn subject_for(cargo: Cargo, comparison: Comparison, wagon: Text) -> Subject {
  Subject { comparison, invoice: cargo.invoice, item: cargo.item, wagon, seal: "" }
}

spec fn is_mentioned(rows: [Row], cargo: Cargo, kind: Kind) -> Bool {
  any row in rows { is_line_of(row, cargo, kind) }
}

proof fn side_is_total(rows: [Row], cargo: Cargo, comparison: Comparison, side: Side) {
  require is_of_totals(comparison)

  spec subject = subject_for(cargo, comparison, "")
  spec kind = if side == :earlier { comparison.earlier } else { comparison.later }
  claim packages_on(rows, subject, side) == packages_of(rows, cargo, kind)
  claim grams_on(rows, subject, side) == grams_of(rows, cargo, kind)
  claim (rows_on(rows, subject, side) > 0) == is_mentioned(rows, cargo, kind)
  claim is_mentioned(rows, cargo, kind)
    or (packages_of(rows, cargo, kind) == 0 and grams_of(rows, cargo, kind) == 0)

  prove every row in rows { is_on(row, subject, side) == is_line_of(row, cargo, kind) }
}

// A line on one side of a full comparison is linked to one on the other.
proof fn is_linked(rows: [Row], tolerance: Tolerance, cargo: Cargo, comparison: Comparison) {
  require has_no_gap(rows, tolerance), comparison.is_full, comparison.part == :line
  claim is_mentioned(rows, cargo, comparison.earlier) == is_mentioned(rows, cargo, comparison.later)

  prove every row in rows {
    if is_line_of(row, cargo, comparison.earlier) or is_line_of(row, cargo, comparison.later) {
      is_mentioned(rows, cargo, comparison.earlier) and is_mentioned(rows, cargo, comparison.later)
    }
  } by {
    subject = match comparison {
      :old_to_tally => subject_for(cargo, comparison, row.old_wagon)
      :tally_to_new => subject_for(cargo, comparison, row.new_wagon)
      else => subject_for(cargo, comparison, "")
    }

    prove gap_in(rows, subject, :unlinked, tolerance) <= 0
  }
}

proof fn counts_agree(rows: [Row], tolerance: Tolerance, cargo: Cargo, comparison: Comparison) {
  require has_no_gap(rows, tolerance), comparison.is_full, is_of_totals(comparison)
  claim packages_of(rows, cargo, comparison.earlier) == packages_of(rows, cargo, comparison.later)

  side_is_total(rows, cargo, comparison, :earlier)
  side_is_total(rows, cargo, comparison, :later)
}

proof fn totals_agree(rows: [Row], tolerance: Tolerance, cargo: Cargo, comparison: Comparison) {
  require has_no_gap(rows, tolerance), is_of_totals(comparison)
  claim weights_agree(
    grams_of(rows, cargo, comparison.earlier),
    grams_of(rows, cargo, comparison.later),
    tolerance,
  )

  side_is_total(rows, cargo, comparison, :earlier)
  side_is_total(rows, cargo, comparison, :later)
  prove is_mentioned(rows, cargo, comparison.earlier)
      == is_mentioned(rows, cargo, comparison.later) by {
    is_linked(rows, tolerance, cargo, :invoice_to_packing)
    is_linked(rows, tolerance, cargo, :packing_to_old)
    is_linked(rows, tolerance, cargo, :old_to_tally)
    is_linked(rows, tolerance, cargo, :old_to_new)
  }

  prove gap_in(rows, subject_for(cargo, comparison, ""), :weight, tolerance) <= 0
}

// The tallies' counts are only compared wagon by wagon, so this adds those up.
proof fn tally_count_agrees(rows: [Row], tolerance: Tolerance, cargo: Cargo) {
  require has_no_gap(rows, tolerance)
  claim packages_of(rows, cargo, :tally) == packages_of(rows, cargo, :old_note)

  wagons = rows.map(row => row.old_wagon)
  wagons_agree(rows, tolerance, cargo, wagons)
}

spec fn packages_from(rows: [Row], cargo: Cargo, kind: Kind, wagons: [Text]) -> Int {
  rows.sum(row => if is_line_of(row, cargo, kind) and wagons.has(row.old_wagon) {
    row.packages
  } else {
    0
  })
}

proof fn wagons_agree(rows: [Row], tolerance: Tolerance, cargo: Cargo, wagons: [Text]) {
  require has_no_gap(rows, tolerance)
  claim packages_from(rows, cargo, :tally, wagons) == packages_from(rows, cargo, :old_note, wagons)

  if wagons.size == 0 { return }
  rest = wagons[1..]
  wagons_agree(rows, tolerance, cargo, rest)
  subject = subject_for(cargo, :old_to_tally, wagons[0])
  prove packages_on(rows, subject, :earlier) == packages_on(rows, subject, :later)

  one_more_wagon(rows, cargo, wagons, :earlier)
  one_more_wagon(rows, cargo, wagons, :later)
}

proof fn one_more_wagon(rows: [Row], cargo: Cargo, wagons: [Text], side: Side) {
  require wagons.size > 0

  spec kind = if side == :earlier { Kind.old_note } else { Kind.tally }
  spec first = packages_on(rows, subject_for(cargo, :old_to_tally, wagons[0]), side)
  claim packages_from(rows, cargo, kind, wagons)
    == packages_from(rows, cargo, kind, wagons[1..])
      + (if wagons[1..].has(wagons[0]) { 0 } else { first })
}

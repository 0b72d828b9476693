import ./papers { max_amount, max_share }
import /tests/samples { entry, no_papers, transfer }

expect read_rows(no_papers()) == []

// The claims take these limits from the code, and README.md promises them.
expect max_amount == 10.pow(12) and max_rows == 4_000_000 and max_share == 1000

// The search for a weight goes as far as twice a side's total, and a little more.
expect (2 * max_rows + 2) * max_amount <= Int.max_value()

test "each line and seal becomes a row, with what its heading says" {
  rows = read_rows(transfer())
  expect rows.size == 24
  expect rows[6] == Row {
    place: Place { kind: :old_note, document: 0, part: :old_seal, index: 1 },
    old_wagon: "O1",
    seal: "S2",
  }

  expect rows[22] == Row {
    place: Place { kind: :new_note, document: 1, part: :line, index: 1 },
    invoice: "A",
    item: "silk",
    new_wagon: "N2",
    packages: 20,
    grams: 4000,
  }
}

test "a row has just the references that its place calls for" {
  for row in read_rows(transfer()) {
    for reference in Reference.all {
      is_expected = has_reference(row.place.kind, row.place.part, reference)
      expect row.text(reference).is_empty() != is_expected
    }
  }
}

test "a number out of range is refused, by its entry" {
  bad = each(-1, max_amount + 1, Int.min_value(), Int.max_value())
  var papers = transfer()
  papers.tallies[0].lines[2].grams = bad
  expect read_rows(papers) fails Refusal.out_of_range(entry(:tally, 0, :line, 2, :grams))
  papers.invoices[0].lines[1].packages = bad
  expect read_rows(papers) fails Refusal.out_of_range(entry(:invoice, 0, :line, 1, :packages))
}

test "the ends of the range are accepted" {
  var papers = transfer()
  papers.invoices[0].lines[0].packages = 0
  papers.invoices[0].lines[0].grams = max_amount
  expect read_rows(papers)[0].grams == max_amount
}

test "a blank is refused, by its entry" {
  blank = each("", "  ")
  var papers = transfer()
  papers.new_notes[1].wagon = blank
  expect read_rows(papers) fails Refusal.blank(entry(:new_note, 1, :heading, 0, :new_wagon))
  papers.tallies[0].old_seals[2].seal = blank
  expect read_rows(papers) fails Refusal.blank(entry(:tally, 0, :old_seal, 2, :seal))
  papers.packing_lists[0].invoice = blank
  expect read_rows(papers) fails Refusal.blank(entry(:packing_list, 0, :heading, 0, :invoice))
}

test "a line's numbers are checked before its texts, and before its heading" {
  var papers = transfer()
  papers.invoices[0].number = ""
  papers.invoices[0].lines[0].item = ""
  expect read_rows(papers) fails Refusal.blank(entry(:invoice, 0, :heading, 0, :invoice))
  papers.invoices[0].lines[0].grams = -1
  expect read_rows(papers) fails Refusal.out_of_range(entry(:invoice, 0, :line, 0, :grams))
}

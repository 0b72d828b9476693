// Tests the allowance. Most of these pass 20 kg and 0.5%.

import /rail_check { Report, reconcile }
import /src/corrections { Correction }
import /src/papers { Kind, Papers, Refusal, WagonNote, max_amount }
import /src/proposals { NumberChange }
import /src/rules { max_total }
import /src/tolerance { Leeway, Tolerance }
import ./samples { add_package, empty_wagon, entry, item, load, moved, transfer, weighed }

fn kg(kilograms: Int) -> Int { kilograms * 1000 }

fn checked(papers: Papers) -> Report { reconcile(papers, kg(20), 50) }

// Returns the papers of one cargo, whose weight is different on the new note alone.
fn reweighed(was: Int, now: Int) -> Papers { weighed([was, was, was, was, now]) }

// A correction of the weight on a document's first line, which explains the first discrepancies.
fn new_weight(kind: Kind, change: NumberChange, explained: Size) -> Correction {
  Correction {
    entry: entry(kind, 0, :line, 0, :grams),
    change: :number(change),
    explains: List.filled_by(explained, at => at),
  }
}

expect reconcile(
  transfer(),
  kg(20),
  each(-1, 1001, Int.min_value(), Int.max_value()),
) fails Refusal.bad_tolerance

test "a heavy cargo is allowed its share of the earlier weight, rounded down" {
  (lowest, highest) = (59_700_199, 60_300_199)
  (edge, from) = each((lowest, lowest - 1), (highest, highest + 1))
  expect checked(reweighed(60_000_199, edge)).discrepancies == []

  report = checked(reweighed(60_000_199, from))
  expect report.discrepancies.size == 5
  expect report.corrections
    == [new_weight(:new_note, NumberChange { from, to: 60_000_199, lowest, highest }, 5)]
}

test "a light cargo is allowed the grams, and the share isn't added" {
  expect checked(reweighed(kg(100), 120_000)).discrepancies == []

  report = checked(reweighed(kg(100), 120_001))
  change = NumberChange { from: 120_001, to: kg(100), lowest: 80_000, highest: 120_000 }
  expect report.discrepancies.size == 5
  expect report.corrections == [new_weight(:new_note, change, 5)]
}

test "an earlier weight sets its own allowance, so its range is off center" {
  report = checked(weighed([50_000, 60_000, 60_000, 60_000, 60_000].map(kg)))
  change = NumberChange {
    from: kg(50_000),
    to: kg(60_000),
    lowest: 59_701_493,
    highest: 60_301_507,
  }

  expect report.discrepancies.size == 4
  expect report.corrections == [new_weight(:invoice, change, 4)]
}

test "a range has the weights that agree, even those further off than the one that was typed" {
  report = checked(weighed([59_701_492, kg(60_000), kg(60_000), kg(60_000), kg(60_000)]))
  change = NumberChange {
    from: 59_701_492,
    to: kg(60_000),
    lowest: 59_701_493,
    highest: 60_301_507,
  }

  expect report.corrections == [new_weight(:invoice, change, 4)]
}

test "an honest lot of twenty wagons passes by its share" {
  var papers = empty_wagon()
  papers.invoices[0].lines = [item("ore", 20, kg(1_200_000))]
  papers.packing_lists[0].lines = [item("ore", 20, kg(1_200_000))]
  for number in 0..20 {
    (from, to) = ("O{number}", "N{number}")
    papers.old_notes.push(WagonNote { wagon: from, lines: [load("ore", 1, kg(60_000))], seals: [] })
    papers.tallies[0].lines.push(moved("ore", from, to, 1, kg(59_800)))
    papers.new_notes.push(WagonNote { wagon: to, lines: [load("ore", 1, kg(59_800))], seals: [] })
  }

  expect checked(papers).discrepancies == []
  found = reconcile(papers, kg(300), 0).discrepancies
  expect found.size == 6 and found.all(each => each.subject.wagon == "")
}

test "counts get no allowance" {
  var papers = transfer()
  papers.invoices[0].lines[0].packages += 1
  expect reconcile(papers, max_amount, 1000).discrepancies.map(each => each.problem.name)
    == ["packages", "packages"]
}

test "the allowance is exact where a total times the share is over 64 bits" {
  var papers = empty_wagon()
  for _ in 0..10_000 {
    add_package(edit papers, "ore", [10, 10, 10, 10, 9].map(tenths => tenths * 10.pow(11)))
  }

  expect reconcile(papers, 0, 1000).discrepancies == []
  papers.new_notes[0].lines[0].grams -= 1
  expect reconcile(papers, 0, 1000).discrepancies.size == 5
}

test "the allowance and the leeway are exact at the largest total" {
  tolerance = Tolerance { grams: 0, share: 1000 }
  expect tolerance.allowance(max_total - 1) == max_total / 10 - 1
  expect tolerance.leeway(:earlier, max_total)
    == Leeway { under: max_total / 11, over: max_total / 9 }
}

// Tests the allowance, and the weighing of whole loads. Most of these pass 20 kg and 0.5%.

import /rail_check { Report, reconcile }
import /src/actions { Correction, NumberChange, TextChange }
import /src/comparisons { Comparison, Subject }
import /src/discrepancies { Discrepancy, Evidence }
import /src/papers { Kind, NoteLine, Papers, Place, Refusal, WagonNote, max_amount }
import /src/rules { max_total }
import /src/tolerance { Leeway, Tolerance }
import ./samples { add_package, changes_in, empty_wagon, entry, item, load, moved, retyping }
import ./samples { checked, in_words, kg, transfer, weighed }

// Returns the papers of one cargo, whose weight is different on the new note alone.
fn reweighed(was: Int, now: Int) -> Papers { weighed([was, was, was, was, now]) }

// A correction of the weight on a document's first line, which explains the first discrepancies.
fn new_weight(kind: Kind, change: NumberChange, explained: Size) -> Correction {
  retyping(entry(kind, 0, :line, 0, :grams), :number(change), List.filled_by(explained, at => at))
}

fn whole_load(comparison: Comparison, wagon: Str) -> Subject {
  Subject { comparison, invoice: "", item: "", wagon, seal: "" }
}

test "a share below 0 or above 1,000 is refused" {
  share = each(-1, 1001, Int.min_value(), Int.max_value())
  expect reconcile(transfer(), kg(20), share, 1) fails Refusal.bad_tolerance
}

test "a heavy cargo is allowed its share of the earlier weight, rounded down" {
  (lowest, highest) = (59_700_199, 60_300_199)
  (edge, from) = each((lowest, lowest - 1), (highest, highest + 1))
  expect checked(reweighed(60_000_199, edge)).discrepancies == []

  report = checked(reweighed(60_000_199, from))
  expect report.discrepancies.size == 6
  expect report.discrepancies[5].subject == whole_load(:new_whole_load, "N")
  expect report.corrections
    == [new_weight(:new_note, NumberChange { from, to: 60_000_199, lowest, highest }, 6)]
}

test "a light cargo is allowed the grams, and the share isn't added" {
  expect checked(reweighed(kg(100), 120_000)).discrepancies == []

  report = checked(reweighed(kg(100), 120_001))
  change = NumberChange { from: 120_001, to: kg(100), lowest: 80_000, highest: 120_000 }
  expect report.discrepancies.size == 6
  expect report.corrections == [new_weight(:new_note, change, 6)]
}

test "an earlier weight sets its own allowance, so its range is off center" {
  report = checked(weighed([50_000, 60_000, 60_000, 60_000, 60_000].map(kg)))
  change = NumberChange {
    from: kg(50_000),
    to: kg(60_000),
    lowest: 59_701_493,
    highest: 60_301_507,
  }

  expect report.discrepancies.size == 4
  expect report.corrections == [new_weight(:invoice, change, 4)]
}

test "a range has the weights that agree, even those further off than the one that was typed" {
  report = checked(weighed([59_701_492, kg(60_000), kg(60_000), kg(60_000), kg(60_000)]))
  change = NumberChange {
    from: 59_701_492,
    to: kg(60_000),
    lowest: 59_701_493,
    highest: 60_301_507,
  }

  expect report.corrections == [new_weight(:invoice, change, 4)]
}

test "an honest lot of twenty wagons passes by its share" {
  var papers = empty_wagon()
  papers.invoices[0].lines = [item("ore", 20, kg(1_200_000))]
  papers.packing_lists[0].lines = [item("ore", 20, kg(1_200_000))]
  for number in 0..20 {
    (from, to) = ("O{number}", "N{number}")
    papers.old_notes.push(WagonNote { wagon: from, lines: [load("ore", 1, kg(60_000))], seals: [] })
    papers.tallies[0].lines.push(moved("ore", from, to, 1, kg(59_800)))
    papers.new_notes.push(WagonNote { wagon: to, lines: [load("ore", 1, kg(59_800))], seals: [] })
  }

  expect checked(papers).discrepancies == []
  found = reconcile(papers, kg(300), 0, 1).discrepancies
  expect found.size == 6 and found.all(each => each.subject.wagon == "")
}

test "counts get no allowance" {
  var papers = transfer()
  papers.invoices[0].lines[0].packages += 1
  expect reconcile(papers, max_amount, 1000, 1).discrepancies.map(each => each.problem.name)
    == ["packages", "packages"]
}

test "the allowance is exact where a total times the share is over 64 bits" {
  var papers = empty_wagon()
  for _ in 0..10_000 {
    add_package(edit papers, "ore", [10, 10, 10, 10, 9].map(tenths => tenths * 10.pow(11)))
  }

  expect reconcile(papers, 0, 1000, 1).discrepancies == []
  papers.new_notes[0].lines[0].grams -= 1
  expect reconcile(papers, 0, 1000, 1).discrepancies.size == 6
}

test "the allowance and the leeway are exact at the largest total" {
  tolerance = Tolerance { grams: 0, share: 1000 }
  expect tolerance.allowance(max_total - 1) == max_total / 10 - 1
  expect tolerance.leeway(:earlier, max_total)
    == Leeway { under: max_total / 11, over: max_total / 9 }
}

// Returns the papers of 100 cargoes of 600 kg, which have this weight from the tally onward.
fn hundred_cargoes(kilograms: Int) -> Papers {
  var papers = empty_wagon()
  for number in 0..100 {
    add_package(edit papers, "{number}", [600, 600, 600, kilograms, kilograms].map(kg))
  }

  papers
}

fn hundred_lines(kind: Kind, grams: Int) -> Evidence {
  places = List.filled_by(100, index => Place { kind, document: 0, part: :line, index })
  Evidence { packages: 100, grams, places }
}

test "small losses can't add up unseen over the cargoes of one wagon" {
  lost = Discrepancy {
    subject: whole_load(:old_whole_load, "O"),
    problem: :weight,
    earlier: hundred_lines(:old_note, kg(60_000)),
    later: hundred_lines(:tally, kg(58_000)),
  }

  expect checked(hundred_cargoes(580)) == Report { discrepancies: [lost], corrections: [] }
}

test "a whole load has an allowance of its own" {
  expect checked(hundred_cargoes(597)).discrepancies == []
  found = reconcile(hundred_cargoes(597), kg(20), 0, 1).discrepancies
  expect found.map(each => (each.earlier.grams, each.later.grams)) == [(kg(60_000), kg(59_700))]
}

test "no weight is suggested that would put a whole load out" {
  var papers = reweighed(kg(10_000), kg(30_000))
  add_package(edit papers, "silk", [30_000, 30_000, 30_000, 30_000, 10_000].map(kg))
  report = checked(papers)
  expect report.discrepancies.size == 10
  expect report.corrections.map(in_words) == [
    "swap item of new_note 0 line 0 and new_note 0 line 1 (10)",
    "swap grams of new_note 0 line 0 and new_note 0 line 1 (10)",
  ]

  expect report.discrepancies.all(each => each.subject.item != "")
}

test "a whole load alone is explained by each weight that could mend it" {
  var papers = reweighed(kg(100), kg(85))
  add_package(edit papers, "silk", [200, 200, 200, 200, 185].map(kg))
  report = checked(papers)
  expect report.discrepancies.map(each => each.subject) == [whole_load(:new_whole_load, "N")]
  expect report.corrections == [
    reweighing(:tally, 0, from: 100, to: 85, lowest: 80, highest: 90),
    reweighing(:tally, 1, from: 200, to: 185, lowest: 180, highest: 190),
    reweighing(:new_note, 0, from: 85, to: 100, lowest: 95, highest: 120),
    reweighing(:new_note, 1, from: 185, to: 200, lowest: 195, highest: 220),
  ]
}

// A correction of a line's weight, in kilograms, which explains just the first discrepancy.
fn reweighing(kind: Kind, line: Size, from: Int, to: Int, lowest: Int, highest: Int) -> Correction {
  change = NumberChange { from: kg(from), to: kg(to), lowest: kg(lowest), highest: kg(highest) }
  retyping(entry(kind, 0, :line, line, :grams), :number(change), [0])
}

test "a cargo that links to nothing is still part of its wagon's load" {
  var papers = reweighed(kg(100), kg(95))
  papers.new_notes[0].lines.push(load("dunnage", 0, kg(50)))
  report = checked(papers)
  expect report.discrepancies.map(each => each.problem.name)
    == ["unlinked", "unlinked", "unlinked", "weight"]
  expect changes_in(report)
    == [:number(NumberChange { from: kg(50), to: kg(5), lowest: 0, highest: kg(25) })]
}

test "a wagon with lines on only one side isn't weighed, but one with a weightless line is" {
  var papers = reweighed(kg(100), 0)
  expect checked(papers).discrepancies.any(each => each.subject.item == "")
  papers.new_notes[0].lines = []
  expect checked(papers).discrepancies.all(each => each.problem == :unlinked)
}

test "a light line in the wrong wagon is found by the two whole loads alone" {
  var papers = reweighed(kg(100), kg(90))
  add_package(edit papers, "silk", [300, 300, 300, 100, 100].map(kg))
  papers.tallies[0].lines += [
    moved("silk", "O", "N", 0, kg(15)),
    moved("silk", "O", "M", 0, kg(185)),
  ]
  papers.tallies[0].lines.push(moved("tea", "O", "M", 0, 0))
  lines: List<NoteLine> = [load("silk", 0, kg(200)), load("tea", 0, kg(10))]
  papers.new_notes.push(WagonNote { wagon: "M", lines, seals: [] })

  report = checked(papers)
  expect report.discrepancies.map(each => each.subject)
    == [whole_load(:new_whole_load, "N"), whole_load(:new_whole_load, "M")]
  change = TextChange { from: "N", to: "M" }
  expect report.corrections[0]
    == retyping(entry(:tally, 0, :line, 2, :new_wagon), :text(change), [0, 1])

  // Giving its weight to the weightless line in M moves just as much.
  expect report.corrections[1..].map(in_words)
    == ["swap grams of tally 0 line 2 and tally 0 line 4 (2)"]
}

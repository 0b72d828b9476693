import /src/papers { Papers }
import ./samples { kg, load, outcome, seal, tea_and_rice, transfer, whole_wagons }

fn exchange_new_wagons(edit papers: Papers) {
  papers.new_notes[0].wagon = "N2"
  papers.new_notes[1].wagon = "N1"
}

test "two notes that have each other's wagon get one swap" {
  var papers = tea_and_rice()
  exchange_new_wagons(edit papers)
  expect outcome(papers)
    == (16, ["swap new_wagon of new_note 0 heading 0 and new_note 1 heading 0 (16)"])
}

test "two notes that have each other's seals get one swap" {
  var papers = tea_and_rice()
  papers.new_notes[0].seals = ["T3", "T4"]
  papers.new_notes[1].seals = ["T1", "T2"]
  expect outcome(papers)
    == (8, ["swap lists of new_note 0 new_seal 0 and new_note 1 new_seal 0 (8)"])
}

test "an empty list of seals isn't listed, so it isn't swapped" {
  var papers = tea_and_rice()
  papers.tallies[0].new_seals.truncate(2)
  papers.new_notes[0].seals = []
  papers.new_notes[1].seals = ["T1", "T2"]
  expect outcome(papers)
    == (4, ["tally 0 new_seal 0 new_wagon = N2 (2)", "tally 0 new_seal 1 new_wagon = N2 (2)"])
}

test "two seals that are exchanged can be swapped in three ways" {
  var papers = tea_and_rice()
  papers.new_notes[0].seals[0] = "T3"
  papers.new_notes[1].seals[0] = "T1"
  (discrepancies, corrections) = outcome(papers)
  expect discrepancies == 4
  expect corrections == [
    "swap new_wagon of tally 0 new_seal 0 and tally 0 new_seal 2 (4)",
    "swap seal of tally 0 new_seal 0 and tally 0 new_seal 2 (4)",
    "swap seal of new_note 0 new_seal 0 and new_note 1 new_seal 0 (4)",
  ]
}

test "lists of one seal each are swapped as seals" {
  var papers = transfer()
  papers.new_notes[0].seals = ["T2"]
  papers.new_notes[1].seals = ["T1"]
  expect outcome(papers).1.filter(each => each.contains("new_note"))
    == ["swap seal of new_note 0 new_seal 0 and new_note 1 new_seal 0 (4)"]
}

test "lists that differ in one seal are swapped whole, if that seal isn't listed" {
  var papers = transfer()
  papers.new_notes[0].seals = ["T1", "T1", "T2"]
  papers.new_notes[1].seals = ["T2", "T1", "T2"]
  papers.tallies[0].new_seals =
    ["T2", "T2"].map(each => seal("N1", each)) + ["T1", "T1", "T2"].map(each => seal("N2", each))
  expect outcome(papers).1.filter(each => each.contains("new_note"))
    == ["swap lists of new_note 0 new_seal 0 and new_note 1 new_seal 0 (3)"]
}

test "a removed seal and an applied one are swapped on the tally" {
  var papers = tea_and_rice()
  papers.tallies[0].old_seals[0].seal = "T1"
  papers.tallies[0].new_seals[0].seal = "S1"
  expect outcome(papers) == (4, ["swap seal of tally 0 old_seal 0 and tally 0 new_seal 0 (4)"])
}

test "a line and a seal swap their wagons on the tally" {
  var papers = whole_wagons()
  papers.tallies[0].lines[0].new_wagon = "N2"
  papers.tallies[0].new_seals[1].wagon = "N1"
  expect outcome(papers, step: 1000)
    == (5, ["swap new_wagon of tally 0 line 0 and tally 0 new_seal 1 (5)"])
}

test "two lines swap their counts and weights together" {
  var papers = tea_and_rice()
  papers.new_notes[0].lines[0] = load("tea", 480, kg(12_000))
  papers.new_notes[1].lines[0] = load("tea", 600, kg(15_000))
  expect outcome(papers) == (6, ["swap amounts of new_note 0 line 0 and new_note 1 line 0 (6)"])
}

test "two weights are swapped, though neither could be mended alone" {
  var papers = tea_and_rice()
  papers.new_notes[1].lines[0].grams = kg(25_000)
  papers.new_notes[1].lines[1].grams = kg(12_000)
  expect outcome(papers) == (10, ["swap grams of new_note 1 line 0 and new_note 1 line 1 (10)"])
}

test "exchanged item codes look just like exchanged counts and weights" {
  var papers = tea_and_rice()
  papers.invoices[0].lines[0].item = "rice"
  papers.invoices[0].lines[1].item = "tea"
  (discrepancies, corrections) = outcome(papers)
  expect discrepancies == 12
  expect corrections == [
    "swap item of invoice 0 line 0 and invoice 0 line 1 (12)",
    "swap amounts of invoice 0 line 0 and invoice 0 line 1 (12)",
  ]
}

test "corrections of different kinds are ranked together" {
  var papers = tea_and_rice()
  exchange_new_wagons(edit papers)
  papers.packing_lists.push(papers.packing_lists[0])
  papers.old_notes[0].seals[0] = "S7"
  (discrepancies, corrections) = outcome(papers)
  expect discrepancies == 30
    and corrections == [
      "swap new_wagon of new_note 0 heading 0 and new_note 1 heading 0 (16)",
      "strike packing_list 1 heading 0 (12)",
      "old_note 0 old_seal 0 seal = S1 (2)",
      "tally 0 old_seal 0 seal = S7 (2)",
    ]
}

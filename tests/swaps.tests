import /src/papers { Papers }
import ./samples { outcome, tea_and_rice }

fn exchange_new_wagons(edit papers: Papers) {
  papers.new_notes[0].wagon = "N2"
  papers.new_notes[1].wagon = "N1"
}

test "two notes that have each other's wagon get one swap" {
  var papers = tea_and_rice()
  exchange_new_wagons(edit papers)
  expect outcome(papers)
    == (16, ["swap new_wagon of new_note 0 heading 0 and new_note 1 heading 0 (16)"])
}

test "two notes that have each other's seals get one swap" {
  var papers = tea_and_rice()
  papers.new_notes[0].seals = ["T3", "T4"]
  papers.new_notes[1].seals = ["T1", "T2"]
  expect outcome(papers)
    == (8, ["swap lists of new_note 0 new_seal 0 and new_note 1 new_seal 0 (8)"])
}

test "an empty list of seals isn't listed, so it isn't swapped" {
  var papers = tea_and_rice()
  papers.tallies[0].new_seals.truncate(2)
  papers.new_notes[0].seals = []
  papers.new_notes[1].seals = ["T1", "T2"]
  expect outcome(papers)
    == (4, ["tally 0 new_seal 0 new_wagon = N2 (2)", "tally 0 new_seal 1 new_wagon = N2 (2)"])
}

test "corrections of different kinds are ranked together" {
  var papers = tea_and_rice()
  exchange_new_wagons(edit papers)
  papers.packing_lists.push(papers.packing_lists[0])
  papers.old_notes[0].seals[0] = "S7"
  (discrepancies, corrections) = outcome(papers)
  expect discrepancies == 30
    and corrections == [
      "swap new_wagon of new_note 0 heading 0 and new_note 1 heading 0 (16)",
      "strike packing_list 1 heading 0 (12)",
      "old_note 0 old_seal 0 seal = S1 (2)",
      "tally 0 old_seal 0 seal = S7 (2)",
    ]
}

import /src/actions { Action, Strike }
import /src/papers { WagonNote }
import ./samples { add_package, checked, empty_wagon, kg, load, outcome, place, seal, tea_and_rice }
import ./samples { whole_wagons }

expect outcome(tea_and_rice()) == (0, [])

test "a note that's passed twice is struck whole" {
  var papers = tea_and_rice()
  papers.new_notes.push(papers.new_notes[1])
  expect outcome(papers) == (19, ["strike new_note 2 heading 0 (19)"])
}

test "a tally that's passed twice is named by a heading, though it has none" {
  var papers = whole_wagons()
  papers.tallies.push(papers.tallies[0])
  expect outcome(papers, step: 1000) == (24, ["strike tally 1 heading 0 (24)"])
  strike = Strike { place: place(:tally, 1, :heading, 0), original: place(:tally, 0, :heading, 0) }
  expect checked(papers, step: 1000).corrections[0].action == Action.strike(strike)
}

test "papers that are all passed twice agree" {
  var papers = whole_wagons()
  again = whole_wagons()
  papers.invoices += again.invoices
  papers.packing_lists += again.packing_lists
  papers.old_notes += again.old_notes
  papers.tallies += again.tallies
  papers.new_notes += again.new_notes
  expect outcome(papers, step: 1000) == (0, [])
}

test "a long note that's passed twice doesn't hide a lesser slip" {
  var papers = empty_wagon()
  for number in 1..=20 { add_package(edit papers, "{number}", [kg(100 * number); 5]) }
  papers.new_notes.push(papers.new_notes[0])
  expect outcome(papers) == (161, ["strike new_note 1 heading 0 (161)"])

  papers.tallies[0].old_seals = [seal("O", "S1")]
  papers.old_notes[0].seals = ["S1", "S1"]
  expect outcome(papers).1
    == ["strike new_note 1 heading 0 (161)", "strike old_note 0 old_seal 1 (1)"]
}

test "a repeated line is struck, and its original is named" {
  var papers = tea_and_rice()
  papers.tallies[0].lines.push(papers.tallies[0].lines[1])
  expect outcome(papers) == (10, ["strike tally 0 line 4 (10)"])
  strike = Strike { place: place(:tally, 0, :line, 4), original: place(:tally, 0, :line, 1) }
  expect checked(papers).corrections[0].action == Action.strike(strike)
}

test "a line that's one gram heavier isn't a copy" {
  var papers = tea_and_rice()
  papers.tallies[0].lines.push(papers.tallies[0].lines[1])
  papers.tallies[0].lines[4].grams += 1
  expect outcome(papers).1 == [
    "tally 0 line 1 grams = 0 (8)",
    "tally 0 line 4 grams = 0 (8)",
    "tally 0 line 1 packages = 0 (2)",
    "tally 0 line 4 packages = 0 (2)",
  ]
}

test "a repeated seal is struck, even from another note of its wagon" {
  var papers = tea_and_rice()
  papers.old_notes.push(WagonNote { wagon: "O1", lines: [], seals: ["S2"] })
  expect outcome(papers) == (1, ["strike old_note 2 old_seal 0 (1)"])
}

test "an applied seal isn't a copy of a removed one" {
  var papers = whole_wagons()
  papers.tallies[0].new_seals.push(seal("O1", "S1"))
  expect outcome(papers, step: 1000) == (1, [])
}

test "a repeated document of one line is named, and its line isn't" {
  var papers = tea_and_rice()
  note = WagonNote { wagon: "N1", lines: replace(edit papers.new_notes[0].lines, []), seals: [] }
  papers.new_notes += [note, note]
  expect outcome(papers) == (9, ["strike new_note 3 heading 0 (9)"])
}

test "a copy isn't a discrepancy, and only the last of several is struck" {
  var papers = tea_and_rice()
  papers.new_notes[0].lines = List.filled(2, load("tea", 300, 7_500_000))
  expect outcome(papers) == (0, [])
  papers.new_notes[0].lines.push(load("tea", 300, 7_500_000))
  expect outcome(papers) == (9, ["strike new_note 0 line 2 (9)"])
}

import /src/papers { WagonNote, max_amount }
import ./samples { add_package, checked, kg, load, outcome, tea_and_rice, weighed }

test "a tally line that's left out is added" {
  var papers = tea_and_rice()
  _ = papers.tallies[0].lines.remove(1)
  expect outcome(papers) == (10, ["add tally 0 line 3: A tea O1>N2, 400 and 10000000 g (10)"])
  expect checked(papers).corrections[0].action is :add(line)
    and (line.lowest, line.highest) == (9_940_299, 10_060_301)
}

test "an invoice's line that's left out is added" {
  var papers = tea_and_rice()
  _ = papers.invoices[0].lines.remove(1)
  expect outcome(papers) == (2, ["add invoice 0 line 1: A rice >, 500 and 25000000 g (2)"])
  expect checked(papers).corrections[0].action is :add(line)
    and (line.lowest, line.highest) == (24_875_622, 25_125_628)
}

test "no document is added, and an empty one gets no line" {
  var papers = tea_and_rice()
  _ = papers.new_notes.remove(0)
  expect outcome(papers) == (9, [])
  papers.new_notes.push(WagonNote { wagon: "N1", lines: [], seals: [] })
  expect outcome(papers) == (9, [])
}

test "a low count still reads as a typo" {
  var papers = tea_and_rice()
  papers.new_notes[0].lines[0] = load("tea", 560, kg(14_000))
  expect outcome(papers)
    == (9, ["new_note 0 line 0 grams = 15000000 (6)", "new_note 0 line 0 packages = 600 (3)"])
}

test "a line goes on the last document with its heading, even one that has only seals" {
  var papers = tea_and_rice()
  _ = papers.new_notes[1].lines.remove(1)
  seals = replace(edit papers.new_notes[1].seals, [])
  papers.new_notes.push(WagonNote { wagon: "N2", lines: [], seals })
  papers.new_notes.push(WagonNote { wagon: "N2", lines: [], seals: [] })
  expect outcome(papers).1 == ["add new_note 2 line 0: A rice >N2, 500 and 25000000 g (4)"]
}

test "a line of bulk cargo is added, though no count disagrees" {
  var papers = tea_and_rice()
  _ = papers.tallies[0].lines.remove(1)
  papers.invoices[0].lines[0].packages -= 400
  papers.packing_lists[0].lines[0].packages -= 400
  papers.old_notes[0].lines[0].packages -= 400
  papers.new_notes[1].lines[0].packages -= 400
  expect outcome(papers) == (8, ["add tally 0 line 3: A tea O1>N2, 0 and 10000000 g (8)"])
}

test "no line is added that would be refused" {
  var papers = weighed([1, 1, 1, 1, 1])
  for _ in 0..2 { add_package(edit papers, "ore", [max_amount / 2; 5]) }
  papers.invoices[0].lines.truncate(1)
  expect checked(papers).corrections[0].action is :add(line) and line.highest == max_amount

  add_package(edit papers, "ore", [max_amount / 2; 5])
  papers.invoices[0].lines.truncate(1)
  expect outcome(papers) == (2, [])
}

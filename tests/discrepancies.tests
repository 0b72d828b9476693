import /rail_check { reconcile }
import /src/comparisons { Subject }
import /src/discrepancies { Discrepancy, Evidence }
import /src/papers { Invoice, PackingList, Papers, Place, Refusal, Tally, WagonNote, max_amount }
import ./samples { checked, checked_flat, entry, flat_grams, item, load, moved, no_papers, outcome }
import ./samples { transfer, weighed, whole_wagons }

// Returns a line of words for each discrepancy.
fn found(papers: Papers) -> List<Text> {
  checked_flat(papers).discrepancies.map(each => {
    subject = each.subject
    words = [subject.comparison.name, each.problem.name, subject.wagon, subject.item, subject.seal]
    words.filter(word => not word.is_empty()).join(" ")
  })
}

expect found(transfer()) == []
expect outcome(whole_wagons(), step: 1000) == (0, [])
expect found(no_papers()) == []
expect reconcile(transfer(), each(-1, max_amount + 1), 0, 1) fails Refusal.bad_tolerance

test "a package lost in a split is reported, with the lines on each side" {
  var papers = transfer()
  papers.tallies[0].lines[1].packages = 39
  papers.new_notes[1].lines[0].packages = 69
  expect found(papers)
    == ["old_to_tally packages O1 tea", "old_to_new packages tea", "invoice_to_new packages tea"]

  expect checked_flat(papers).discrepancies[0] == Discrepancy {
    subject: Subject {
      comparison: :old_to_tally,
      invoice: "A",
      item: "tea",
      wagon: "O1",
      seal: "",
    },
    problem: :packages,
    earlier: Evidence {
      packages: 100,
      grams: 10_000,
      places: [Place { kind: :old_note, document: 0, part: :line, index: 0 }],
    },
    later: Evidence {
      packages: 99,
      grams: 10_000,
      places: [0, 1].map(index => Place { kind: :tally, document: 0, part: :line, index }),
    },
  }
}

test "a package in the wrong wagon is reported, though the total is right" {
  var papers = transfer()
  papers.new_notes[0].lines[0].packages += 1
  papers.new_notes[1].lines[0].packages -= 1
  expect found(papers) == ["tally_to_new packages N1 tea", "tally_to_new packages N2 tea"]
}

test "a surplus of one cargo doesn't hide a shortage of another in the same wagon" {
  var papers = transfer()
  papers.tallies[0].lines[2].packages += 1
  papers.tallies[0].lines[3].packages -= 1
  expect found(papers).size == 4
}

test "a weight may be off by the tolerance, and not by a gram more" {
  sign = each(-1, 1)
  var papers = transfer()
  papers.packing_lists[0].lines[1].grams += sign * flat_grams
  expect found(papers) == []
  papers.packing_lists[0].lines[1].grams += sign
  expect found(papers) == [
    "invoice_to_packing weight silk",
    "packing_to_old weight silk",
    "packing_to_tally weight silk",
    "packing_to_new weight silk",
  ]
}

test "small losses of weight can't add up unseen" {
  var papers = transfer()
  for edit note in papers.new_notes { note.lines[0].grams -= flat_grams }
  expect found(papers) == [
    "old_to_new weight tea",
    "invoice_to_new weight tea",
    "packing_to_new weight tea",
    "tally_to_new_total weight tea",
  ]
}

test "a weight can't drift away and back unseen" {
  report = reconcile(weighed([1000, 1010, 1020, 1015, 1010]), 10, 0, 1)
  expect report.discrepancies.map(each => each.subject.comparison.name)
    == ["invoice_to_old", "invoice_to_tally"]
}

test "five weights agree just if the heaviest is within the tolerance of the lightest" {
  grams = [2, each(0..5), each(0..5), each(0..5), each(0..5)]
  sorted = grams.sorted()
  expect reconcile(weighed(grams), 1, 0, 1).discrepancies.is_empty() == (sorted[4] - sorted[0] <= 1)
}

test "small shortfalls on the tally can't add up unseen over many wagons" {
  var papers = no_papers(), tally = Tally { lines: [], old_seals: [], new_seals: [] }
  papers.invoices = [Invoice { number: "A", lines: [item("tea", 10, 10_000)] }]
  papers.packing_lists = [PackingList { invoice: "A", lines: [item("tea", 10, 10_000)] }]
  for number in 0..10 {
    note = WagonNote { wagon: "{number}", lines: [load("tea", 1, 1000)], seals: [] }
    papers.old_notes.push(note)
    papers.new_notes.push(note)
    tally.lines.push(moved("tea", note.wagon, note.wagon, 1, 990))
  }

  papers.tallies = [tally]
  expect reconcile(papers, 10, 0, 1).discrepancies.map(each => each.subject.comparison.name)
    == ["invoice_to_tally", "packing_to_tally", "old_to_tally_total", "tally_to_new_total"]
  expect reconcile(papers, 100, 0, 1).discrepancies == []
}

test "a missing document leaves its cargo unlinked and its seals unmatched" {
  var papers = transfer()
  _ = papers.new_notes.remove(0)
  expect found(papers) == [
    "tally_to_new unlinked N1 tea",
    "old_to_new packages tea",
    "old_to_new weight tea",
    "invoice_to_new packages tea",
    "invoice_to_new weight tea",
    "new_seals seal N1 T1",
    "packing_to_new weight tea",
    "tally_to_new_total weight tea",
  ]
}

test "a line with no packages and no weight still has to be linked" {
  var papers = transfer()
  papers.packing_lists[0].lines.push(item("samples", 0, 0))
  expect found(papers) == ["invoice_to_packing unlinked samples", "packing_to_old unlinked samples"]
}

test "a document that's passed twice is counted twice" {
  var papers = transfer()
  papers.invoices.push(papers.invoices[0])
  expect found(papers).size == 12
}

test "an empty document is ignored even if its heading is blank, but one with a seal isn't" {
  var papers = whole_wagons()
  papers.invoices.push(Invoice { number: "", lines: [] })
  papers.new_notes.push(WagonNote { wagon: "", lines: [], seals: [] })
  expect outcome(papers, step: 1000) == (0, [])

  papers.new_notes[2].seals = ["T3"]
  expect checked(papers, step: 1000) fails Refusal.blank(
    entry(:new_note, 2, :heading, 0, :new_wagon)
  )
}

test "seals match in any order, but only on their own wagon" {
  var papers = transfer()
  papers.old_notes[0].seals.reverse()
  expect found(papers) == []
  papers.new_notes[0].seals = []
  papers.new_notes[1].seals = ["T1", "T2"]
  expect found(papers) == ["new_seals seal N1 T1", "new_seals seal N2 T1"]
}

test "a seal that's listed twice on one side is reported" {
  var papers = transfer()
  papers.old_notes[1].seals.push("S3")
  expect found(papers) == ["old_seals seal O2 S3"]
}

test "two wagons may have the same seal number, and a loaded wagon may have no seal" {
  var papers = whole_wagons()
  papers.new_notes[1].seals = ["T1"]
  papers.tallies[0].new_seals[1].seal = "T1"
  papers.old_notes[0].seals = []
  _ = papers.tallies[0].old_seals.remove(0)
  expect outcome(papers, step: 1000) == (0, [])
}

test "an old and a new wagon may have the same number" {
  var papers = transfer()
  papers.new_notes[0].wagon = "O2"
  papers.tallies[0].lines[0].new_wagon = "O2"
  papers.tallies[0].new_seals[0].wagon = "O2"
  expect found(papers) == []
}

test "a cargo may be spread over several lines of any document" {
  var papers = transfer()
  papers.packing_lists[0].lines[1] = item("silk", 5, 1000)
  papers.packing_lists[0].lines.push(item("silk", 15, 3000))
  papers.tallies[0].lines[3] = moved("silk", "O2", "N2", 19, 3800)
  papers.tallies[0].lines.push(moved("silk", "O2", "N2", 1, 200))
  papers.new_notes[1].lines[1] = load("silk", 10, 2000)
  papers.new_notes[1].lines.push(load("silk", 10, 2000))
  expect found(papers) == []
}

test "each cargo in a wagon has a tolerance of its own, and so has the whole load" {
  var papers = transfer()
  for edit line in papers.new_notes[1].lines { line.grams -= flat_grams }
  expect found(papers) == ["new_whole_load weight N2"]
}

import /rail_check { reconcile }
import /src/actions { NumberChange, TextChange }
import /src/papers { Papers, max_amount }
import ./mending { Mend, as_mend }
import ./samples { changes_in, checked_flat, entry, flat_grams, in_words, item, load, moved }
import ./samples { outcome, retyping, transfer, whole_wagons }
import ./typing { Value, entries, retype }

fn suggested(papers: Papers) -> List<Text> { checked_flat(papers).corrections.map(in_words) }

expect suggested(transfer()) == []

test "one mistyped count explains three discrepancies" {
  var papers = transfer()
  papers.old_notes[1].lines[0].packages = 3
  expect checked_flat(papers).corrections == [
    retyping(
      entry(:old_note, 1, :line, 0, :packages),
      :number(NumberChange { from: 3, to: 30, lowest: 30, highest: 30 }),
      [0, 1, 2],
    ),
  ]
}

test "a lone typo in any entry is traced back to it, with the true value" {
  share = each(0, 100)
  for at in entries(transfer()) {
    var papers = transfer()
    typo: Value = if at.field is :packages | :grams { :number(777) } else { :text("typo") }
    truth = retype(edit papers, at, typo)
    report = reconcile(papers, flat_grams, share, 1)
    expect report.discrepancies.size >= 2
    expect report.corrections.all(each => each.explains.size == report.discrepancies.size)
    expect report.corrections.any(each => as_mend(each.action) == Mend.retype(at, truth))
  }
}

test "the two wagons of a tally line single it out" {
  var papers = transfer()
  papers.tallies[0].lines[1].packages = 400
  expect suggested(papers) == ["tally 0 line 1 packages = 40 (2)"]
}

test "a weight comes with all the values that would do" {
  var papers = transfer()
  papers.tallies[0].lines[3].grams = 4020
  papers.new_notes[1].lines[1].grams = 40_000
  expect changes_in(checked_flat(papers))
    == [:number(NumberChange { from: 40_000, to: 4020, lowest: 3970, highest: 4050 })]
}

test "equally good explanations are all shown" {
  var papers = transfer()
  papers.packing_lists[0].lines[1] = item("silk", 12, 2000)
  papers.packing_lists[0].lines.push(item("silk", 10, 2000))
  expect suggested(papers)
    == ["packing_list 0 line 1 packages = 10 (2)", "packing_list 0 line 2 packages = 8 (2)"]
}

test "a count is never corrected to less than nothing" {
  var papers = transfer()
  papers.packing_lists[0].lines[1] = item("silk", 190, 3800)
  papers.packing_lists[0].lines.push(item("silk", 1, 200))
  expect suggested(papers) == ["packing_list 0 line 1 packages = 19 (2)"]
}

test "a real shortage isn't explained away" {
  var papers = transfer()
  papers.tallies[0].lines[0].packages -= 2
  papers.new_notes[0].lines[0].packages -= 2
  expect checked_flat(papers).discrepancies.size == 3
  expect suggested(papers) == []
}

test "separate typos are each explained, and the one that explains most comes first" {
  var papers = transfer()
  papers.invoices[0].lines[0].packages = 310
  papers.new_notes[1].lines[1].packages = 2
  expect suggested(papers)
    == ["new_note 1 line 1 packages = 20 (3)", "invoice 0 line 0 packages = 130 (2)"]
}

test "of two typos in one cargo, one that would widen the total waits for the other" {
  var papers = transfer()
  papers.new_notes[0].lines[0].packages += 9
  papers.new_notes[1].lines[0].packages -= 2

  // 62 would mend the cargo's total, and 60 its wagon.
  expect suggested(papers)
    == ["new_note 0 line 0 packages = 62 (2)", "new_note 0 line 0 packages = 60 (1)"]

  papers.new_notes[0].lines[0].packages = 60
  expect suggested(papers) == ["new_note 1 line 0 packages = 70 (3)"]
}

test "a total that's only weighed doesn't hold back the correction of a count" {
  var papers = transfer()
  papers.tallies[0].lines[0].packages += 1
  papers.tallies[0].lines[2].packages -= 1
  expect suggested(papers)
    == ["tally 0 line 0 packages = 60 (2)", "tally 0 line 2 packages = 30 (2)"]
}

test "no weight is suggested that would itself be refused" {
  var papers = transfer()
  papers.old_notes[0].lines[0].grams = max_amount
  papers.old_notes[1].lines[0].grams = max_amount
  papers.invoices[0].lines[0].grams = max_amount
  papers.invoices[0].lines.push(item("tea", 0, max_amount))
  expect checked_flat(papers).discrepancies.size == 10
  expect suggested(papers).all(line => not line.starts_with("packing_list"))
}

test "a mistyped wagon on a tally line is found" {
  var papers = transfer()
  papers.tallies[0].lines[1].new_wagon = "N1"
  expect suggested(papers) == ["tally 0 line 1 new_wagon = N2 (6)"]
  papers.tallies[0].lines[1].new_wagon = "N7"
  expect suggested(papers) == ["tally 0 line 1 new_wagon = N2 (4)"]
}

test "a mistyped wagon in a note's heading explains all of its lines and seals" {
  var papers = transfer()
  papers.new_notes[1].wagon = "N22"
  expect checked_flat(papers).corrections == [
    retyping(
      entry(:new_note, 1, :heading, 0, :new_wagon),
      :text(TextChange { from: "N22", to: "N2" }),
      [0, 1, 2, 3, 4, 5],
    ),
  ]
}

test "a mistyped invoice number or item is found" {
  var papers = transfer()
  papers.packing_lists[0].invoice = "B"
  expect suggested(papers) == ["packing_list 0 heading 0 invoice = A (8)"]
  papers = transfer()
  papers.old_notes[1].lines[1].item = "slik"
  expect suggested(papers) == ["old_note 1 line 1 item = silk (6)"]
}

test "an item that differs only in case, spacing or alphabet is a typo" {
  var papers = whole_wagons()
  papers.new_notes[0].lines[0].item = each("Tea", "tea ", "t\u{435}a")
  expect outcome(papers, step: 1000) == (6, ["new_note 0 line 0 item = tea (6)"])
}

test "one wrong count on a note holds back the correction of its heading" {
  var papers = whole_wagons()
  papers.new_notes[0].wagon = "N7"
  expect outcome(papers, step: 1000) == (4, ["new_note 0 heading 0 new_wagon = N1 (4)"])

  papers.new_notes[0].lines[0].packages = 601
  expect outcome(papers, step: 1000)
    == (6, ["new_note 0 line 0 packages = 600 (2)", "tally 0 new_seal 0 new_wagon = N7 (2)"])
}

test "an item that would uncover a wrong weight waits for that weight to be mended" {
  var papers = transfer()
  papers.tallies[0].lines[3].item = "slik"
  papers.invoices[0].lines[1].grams = 400
  expect suggested(papers) == ["invoice 0 line 1 grams = 4000 (3)"]
  papers.invoices[0].lines[1].grams = 4000
  expect suggested(papers) == ["tally 0 line 3 item = silk (4)"]
}

test "either copy of a seal may be the mistyped one" {
  var papers = transfer()
  papers.old_notes[0].seals[1] = "S7"
  expect suggested(papers)
    == ["old_note 0 old_seal 1 seal = S2 (2)", "tally 0 old_seal 1 seal = S7 (2)"]
}

test "a missing seal isn't explained away as a second copy of another" {
  var papers = transfer()
  _ = papers.tallies[0].old_seals.remove(1)
  expect checked_flat(papers).discrepancies.size == 1
  expect suggested(papers) == []
}

test "missing notes aren't explained away by moving all the cargo to one wagon" {
  var papers = transfer()
  papers.new_notes = []
  expect suggested(papers) == []
}

// Goods that share a package with others are entered with a count of 0. One that's light can move
// to any other item without harm, so trying each of those moves would take minutes.
test "many light lines that agree don't slow the search" {
  var papers = transfer()
  for number in 0..2000 {
    code = "part {number / 2}"
    papers.invoices[0].lines.push(item(code, 0, 1))
    papers.packing_lists[0].lines.push(item(code, 0, 1))
    papers.old_notes[0].lines.push(load(code, 0, 1))
    papers.tallies[0].lines.push(moved(code, "O1", "N1", 0, 1))
    papers.new_notes[0].lines.push(load(code, 0, 1))
  }

  papers.invoices[0].lines[0].packages = 310
  expect suggested(papers) == ["invoice 0 line 0 packages = 130 (2)"]
}

test "a light line is found under another item, though that item still agrees" {
  var papers = transfer()
  papers.invoices[0].lines.push(item("labels", 0, 10))
  papers.packing_lists[0].lines.push(item("labels", 0, 10))
  papers.old_notes[1].lines.push(load("labels", 0, 10))
  papers.tallies[0].lines.push(moved("labels", "O2", "N2", 0, 10))
  papers.new_notes[1].lines.push(load("silk", 0, 10))
  expect suggested(papers) == [
    "new_note 1 line 2 item = labels (3)",
    "add new_note 1 line 3: A labels >N2, 0 and 10 g (3)",
  ]
}

// Making a mismatch bigger counts as creating one, as NOTES.md says.
test "a line isn't moved to a cargo that's unlinked, so a lesser explanation is shown" {
  var papers = transfer()
  papers.invoices[0].lines[1] = item("silk", 15, 3000)
  papers.invoices[0].lines.push(item("slik", 5, 1000))
  expect suggested(papers) == ["invoice 0 line 2 item = silk (8)"]
  papers.new_notes = []
  expect suggested(papers)
    == ["invoice 0 line 1 grams = 4000 (3)", "invoice 0 line 1 packages = 20 (1)"]
}

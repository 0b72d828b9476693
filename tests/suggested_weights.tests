// Tests which weight in its range is suggested.

import random
import /rail_check { reconcile }
import /src/actions { Retype }
import /src/papers { Invoice, Kind, PackingList, Papers, Place, Tally, TallyLine, WagonNote }
import ./correction_model { sheets }
import ./mending { Mend, as_mend, mended }
import ./samples { checked, item, kg, load, moved, no_papers }
import ./worlds { spoiled_papers, with_any_share }

// Twenty wagons of 60 tonnes, which each have these weights on the tally and on their new note.
fn wheat(tallied: Int, noted: Int) -> Papers {
  var papers = no_papers()
  papers.invoices = [Invoice { number: "A", lines: [item("wheat", 24_000, kg(1_200_000))] }]
  papers.packing_lists = [PackingList { invoice: "A", lines: papers.invoices[0].lines }]
  papers.tallies = [Tally { lines: [], old_seals: [], new_seals: [] }]
  for number in 1..=20 {
    papers.old_notes.push(note("O{number}", 1200, 60_000))
    papers.tallies[0].lines.push(moved("wheat", "O{number}", "N{number}", 1200, kg(tallied)))
    papers.new_notes.push(note("N{number}", 1200, noted))
  }

  papers
}

fn note(wagon: Str, sacks: Int, kilograms: Int) -> WagonNote {
  WagonNote { wagon, lines: [load("wheat", sacks, kg(kilograms))], seals: [] }
}

// Returns how many discrepancies there are, and the only correction's weight and range.
fn suggestion(papers: Papers) -> (Int, Text) {
  report = checked(papers, step: 1000)
  expect report.corrections.size == 1
  words = match report.corrections[0].action {
    :retype(Retype { change: :number(weight), .. }) =>
      "retype {weight.to}, of {weight.lowest} to {weight.highest}"
    :add(line) => "add {line.grams}, of {line.lowest} to {line.highest}"
    else => panic("expected a weight")
  }

  (report.discrepancies.size, words)
}

test "four sacks don't take on what the other wagons lost" {
  var papers = wheat(tallied: 59_980, noted: 59_980)
  papers.tallies[0].lines[0] = moved("wheat", "O1", "N1", 1196, kg(59_800))
  papers.tallies[0].lines[1].grams = kg(60_000)
  papers.new_notes[0] = note("N1", 1196, 59_800)
  papers.new_notes[1] = note("N2", 1204, 60_200)
  expect suggestion(papers) == (2, "add 200000, of 0 to 500000")

  papers.tallies[0].lines.insert(1, moved("wheat", "O1", "N2", 4, kg(2000)))
  expect suggestion(papers) == (4, "retype 200000, of 0 to 500000")

  papers.tallies[0].lines[1].grams = kg(200)
  expect checked(papers, step: 1000).discrepancies == []
}

test "a new note's weight is its own wagon's on the tally" {
  var papers = wheat(tallied: 59_800, noted: 59_800)
  papers.new_notes[0].lines[0].grams = kg(95_800)
  expect suggestion(papers).1 == "retype 59800000, of 59501000 to 60099000"
}

test "a tally line goes by its new wagon, if both can be matched" {
  var papers = wheat(tallied: 59_800, noted: 59_800)
  papers.tallies[0].lines[0].grams = kg(95_800)
  expect suggestion(papers).1 == "retype 59800000, of 59700000 to 60100502"
}

test "a range that leaves out the wagon's own weight gives its nearer end" {
  var papers = wheat(tallied: 59_750, noted: 59_690)
  papers.new_notes[0].lines[0].grams = kg(95_900)
  expect suggestion(papers).1 == "retype 59890000, of 59890000 to 60048750"
}

test "a tally line goes by its old wagon, if that can be matched more nearly" {
  var papers = wheat(tallied: 60_000, noted: 60_000)
  papers.new_notes[0].lines[0].grams = kg(60_400)
  papers.tallies[0].lines[0].grams = kg(95_800)
  expect suggestion(papers).1 == "retype 60100000, of 60099503 to 60300000"
}

test "an invoice has no wagon, so its weight fits the other documents' totals" {
  var papers = wheat(tallied: 59_800, noted: 59_800)
  papers.packing_lists[0].lines[0].grams = kg(1_198_000)
  papers.invoices[0].lines[0].grams = kg(2_100_000)
  expect suggestion(papers).1.starts_with("retype 1198000000,")
}

// Returns how far the note is from the tally on the line's cargo, in its wagon on one kind of note.
fn gap_in_wagon(notes: Kind, at: Place, papers: Papers) -> Int? {
  if at.kind != notes and at.kind != :tally { return none }
  line = sheets(papers, at.kind)[at.document].lines[at.index]
  sides = [notes, Kind.tally].map(kind => {
    sheets(papers, kind).flat_map(sheet => copy sheet.lines).filter(other => {
      (other.invoice, other.item) == (line.invoice, line.item)
        and if notes == :old_note {
          other.old_wagon == line.old_wagon
        } else {
          other.new_wagon == line.new_wagon
        }
    })
  })

  if sides.any(lines => lines.is_empty()) { return none }
  (sides[0].sum(each => each.grams) - sides[1].sum(each => each.grams)).abs()
}

// Types each weight in the range, to find the wagon that can be matched most nearly.
fn expect_nearest(grams: Int, lowest: Int, highest: Int, at: Place, typed: fn(Int) -> Papers) {
  gaps = [Kind.new_note, :old_note].flat_map(notes => {
    List
      .filled_by(highest - lowest + 1, step => lowest + step)
      .filter_map(other => gap_in_wagon(notes, at, typed(other)).map(gap => (notes, gap)))
  })

  (notes, least) = gaps.min_by(((_, gap)) => gap) else return
  expect gap_in_wagon(notes, at, typed(grams)) == least
}

test "no weight in its range suits a line's own wagon better than the one suggested" (seed: u32) {
  var rng = random.new(seed)
  papers = spoiled_papers(edit rng, :drifting)
  tolerance = with_any_share(rng.below(6), edit rng)
  for each in reconcile(papers, tolerance.grams, tolerance.share, 1).corrections {
    match (each.action, as_mend(each.action)) {
      (:retype(Retype { entry, change: :number(weight) }), _) if entry.field == :grams => {
        expect_nearest(weight.to, weight.lowest, weight.highest, entry.place, grams => {
          mended(papers, Mend.retype(entry, :number(grams)))
        })
      }
      (:add(added), :add(place, line)) => {
        expect_nearest(added.grams, added.lowest, added.highest, place, grams => {
          mended(papers, Mend.add(place, TallyLine { ..line, grams }))
        })
      }
      else => {}
    }
  }
}

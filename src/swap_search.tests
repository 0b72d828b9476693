// Tests the searches for swaps by themselves. A report hides the swaps that are beaten, and small
// papers seldom give one place enough partners for a search to change its way of finding them.

import random { Rng }
import ./contest { Hope, Judge, Pair, Score }
import ./papers { Field, Papers }
import ./rows { read_rows }
import ./swaps { try_swap }
import /tests/correction_model { Explanation, allowed_swaps, expect_the_same }
import /tests/mending { as_mend }
import /tests/samples { no_papers }
import /tests/typing { entries, retype }
import /tests/worlds { slip, spoiled_papers, with_any_share }

// Returns the papers of several transfers at once. They share their texts in some of the fields.
fn crowded_papers(edit rng: Rng) -> Papers {
  apart = [Field.invoice, :item, :old_wagon, :new_wagon, :seal].filter(_ => rng.below(2) == 0)
  var all = no_papers()
  for number in 0..3 {
    var papers = spoiled_papers(edit rng, :small)
    for at in entries(papers).filter(each => apart.has(each.field)) {
      :text(text) = retype(edit papers, at, :text("")) else panic("expected a text")
      _ = retype(edit papers, at, :text("{text}{number}"))
    }

    all.invoices += papers.invoices
    all.packing_lists += papers.packing_lists
    all.old_notes += papers.old_notes
    all.tallies += papers.tallies
    all.new_notes += papers.new_notes
  }

  for _ in 0..rng.below(4) { slip(edit all, edit rng) }
  all
}

// A judge whose standings never change. It keeps each pair that's entered, if it might be shown.
type Collector { standings: List<Score>, pairs: List<Pair> = [] }

Collector is Judge {
  fn score_needed(self, positions: [Size]) -> Score? { positions.map(at => @standings[at]).min() }

  fn has(self, pair: Pair) -> Bool { @pairs.has(pair) }

  fn enter(edit self, pair: Pair, take hope: Hope) {
    if @would_show(hope.at_most) { @pairs.push(pair) }
  }
}

fn Collector.would_show(self, clears: [Size]) -> Bool {
  clears.any(at => @standings[at] <= clears.size)
}

test "the searches find each swap that's allowed, once" (seed: u32) {
  set_time_limit(120s)
  var rng = random.new(seed)
  papers = crowded_papers(edit rng)
  tolerance = with_any_share(rng.below(5), edit rng)
  rows = read_rows(papers)
  inquiry = Inquiry(rows, tolerance)
  allowed = allowed_swaps(papers, tolerance)

  // With standings of 0 they have to find them all, and with others, all that aren't beaten.
  for highest in [0, 6, 40] {
    var judge = Collector { standings: inquiry.mismatches.map(_ => rng.below(highest + 1)) }
    enter_document_swaps(inquiry, edit judge)
    enter_line_swaps(inquiry, edit judge)
    swaps = judge.pairs.filter_map(pair => try_swap(pair.form, pair.first, pair.second, inquiry))
    found = swaps
      .filter(each => judge.would_show(each.explains))
      .map(each => Explanation { mend: as_mend(each.action), clears: each.explains })
    expect_the_same(found, allowed.filter(each => judge.would_show(each.clears)))
  }
}

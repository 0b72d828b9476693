// Tests the searches for swaps by themselves. A report hides the swaps that are beaten, and small
// papers seldom give one place enough partners for a search to change its way of finding them.

import random { Rng }
import ./discrepancies { places_listed, with_evidence }
import ./document_swaps { find_document_swaps }
import ./ledger { Ledger }
import ./papers { Field, Papers }
import ./rows { read_rows }
import /tests/choices { Fix, allowed_swaps }
import /tests/mending { as_mend }
import /tests/samples { no_papers }
import /tests/typing { entries, retype }
import /tests/worlds { slip, spoiled_papers, with_any_share }

// Returns the papers of several transfers at once. They share their texts in some of the fields.
fn crowded_papers(edit rng: Rng) -> Papers {
  apart = [Field.invoice, :item, :old_wagon, :new_wagon, :seal].filter(_ => rng.below(2) == 0)
  var all = no_papers()
  for number in 0..3 {
    var papers = spoiled_papers(edit rng, :small)
    for at in entries(papers).filter(each => apart.has(each.field)) {
      :text(text) = retype(edit papers, at, :text("")) else panic("expected a text")
      _ = retype(edit papers, at, :text("{text}{number}"))
    }

    all.invoices += papers.invoices
    all.packing_lists += papers.packing_lists
    all.old_notes += papers.old_notes
    all.tallies += papers.tallies
    all.new_notes += papers.new_notes
  }

  for _ in 0..rng.below(4) { slip(edit all, edit rng) }
  all
}

test "the searches find each swap that's allowed, once" (seed: u32) {
  set_time_limit(120s)
  var rng = random.new(seed)
  papers = crowded_papers(edit rng)
  tolerance = with_any_share(rng.below(5), edit rng)
  rows = read_rows(papers)
  ledger = Ledger.of(rows)
  mismatches = ledger.mismatches(tolerance)
  inquiry = Inquiry(ledger, mismatches, places_listed(with_evidence(mismatches, ledger)), tolerance)

  var swaps = find_document_swaps(inquiry)
  for kind in Kind.all {
    pairs = hopeful_pairs(kind, inquiry, Standings.of([]))
    swaps += pairs.filter_map(pair => try_swap(pair.form, pair.first, pair.second, inquiry))
  }

  found = swaps.map(each => Fix { mend: as_mend(each.action), clears: each.explains })
  expected = allowed_swaps(papers, tolerance)
  expect found.filter(fix => not expected.has(fix)) == []
  expect expected.filter(fix => not found.has(fix)) == []
  expect found.size == expected.size
}

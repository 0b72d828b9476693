// Tests the rounding of suggested weights to a step.

import random
import /rail_check { reconcile }
import /src/actions { Action, Correction, NewLine, NumberChange, Retype, SwappedNumbers }
import /src/papers { Papers, Refusal, max_step }
import ./correction_model { safe_explanations }
import ./mending { as_mend }
import ./samples { changes_in, checked, empty_wagon, item, kg, load, moved, outcome }
import ./worlds { FewGrams, Scale, spoiled_papers, with_any_share }

// Papers that agree, with this weight of tea. They give their weights to the gram.
fn one_wagon(tea: Int = 25_012_340) -> Papers {
  var papers = empty_wagon()
  for line in [item("tea", 1013, tea), item("rice", 400, 9_987_650), item("samples", 2, 300)] {
    papers.invoices[0].lines.push(line)
    papers.packing_lists[0].lines.push(line)
    papers.old_notes[0].lines.push(load(line.item, line.packages, line.grams))
    papers.tallies[0].lines.push(moved(line.item, "O", "N", line.packages, line.grams))
    papers.new_notes[0].lines.push(load(line.item, line.packages, line.grams))
  }

  papers
}

test "a retyped weight is rounded, but not its range or what it quotes" {
  var papers = one_wagon()
  papers.new_notes[0].lines[0].grams = 52_012_340
  (step, to) = each((1, 25_012_340), (1000, 25_012_000), (20_000, 25_020_000), (50_000, 25_000_000))
  expect outcome(papers, step) == (6, ["new_note 0 line 0 grams = {to} (6)"])
  expect changes_in(checked(papers, step))
    == [:number(NumberChange { from: 52_012_340, to, lowest: 24_887_279, highest: 25_137_401 })]
}

test "exactly halfway rounds up" {
  (tea, to) = each((25_012_500, 25_013_000), (25_012_499, 25_012_000))
  var papers = one_wagon(tea)
  papers.new_notes[0].lines[0].grams = 52_012_340
  expect outcome(papers, 1000) == (6, ["new_note 0 line 0 grams = {to} (6)"])
}

test "an added line's weight is rounded, but not its count or its range" {
  var papers = one_wagon()
  _ = papers.tallies[0].lines.remove(1)
  expect outcome(papers, 20_000) == (4, ["add tally 0 line 2: A rice O>N, 400 and 9980000 g (4)"])
  expect checked(papers, 20_000).corrections[0].action is :add(line)
    and (line.lowest, line.highest) == (9_937_961, 10_037_588)
}

test "a light line weighs one step, and not 0" {
  var papers = one_wagon()
  _ = papers.invoices[0].lines.remove(2)
  expect outcome(papers, 1000) == (2, ["add invoice 0 line 2: A samples >, 2 and 1000 g (2)"])
  expect checked(papers, 1000).corrections[0].action is :add(line)
    and (line.lowest, line.highest) == (0, 20_300)
}

test "a retyped count isn't rounded" {
  var papers = one_wagon()
  papers.new_notes[0].lines[0].packages = 1031
  expect outcome(papers, 1000) == (3, ["new_note 0 line 0 packages = 1013 (3)"])
}

test "a swap's weights aren't rounded" {
  var papers = one_wagon()
  papers.new_notes[0].lines[0].grams = 9_987_650
  papers.new_notes[0].lines[1].grams = 25_012_340
  expect checked(papers, 1000).corrections is [only]
    and only.action is :swap(swap)
    and swap.values
      == :numbers(SwappedNumbers { field: :grams, first: 9_987_650, second: 25_012_340 })
}

test "the papers' own weights needn't be multiples of the step" {
  expect outcome(one_wagon(), 1_000_000) == (0, [])
}

test "a bad step is refused, after the tolerance and before the papers" {
  step = each(0, -1, 1_000_001, Int.min_value(), Int.max_value())
  var papers = one_wagon()
  expect checked(papers, step) fails Refusal.bad_step
  papers.invoices[0].lines[0].item = ""
  expect checked(papers, step) fails Refusal.bad_step
  expect reconcile(papers, kg(20), 1001, step) fails Refusal.bad_tolerance
  expect reconcile(papers, -1, 50, step) fails Refusal.bad_tolerance
}

test "a light line stays exact if one step would be a mismatch" {
  var papers = one_wagon()
  _ = papers.invoices[0].lines.remove(2)
  expect outcome(papers, 50_000) == (2, ["add invoice 0 line 2: A samples >, 2 and 300 g (2)"])
}

test "a weight stays exact if no multiple of the step is in its range" {
  var papers = one_wagon(kg(2025))
  papers.new_notes[0].lines[0].grams = kg(2520)
  expect outcome(papers, 50_000) == (6, ["new_note 0 line 0 grams = 2025000 (6)"])
}

test "a weight is rounded the other way if the nearest multiple would be a mismatch" {
  var papers = one_wagon(kg(2008))
  papers.invoices[0].lines[0].grams = kg(2025)
  papers.new_notes[0].lines[0].grams = kg(2800)
  expect outcome(papers, 1) == (6, ["new_note 0 line 0 grams = 2008000 (6)"])
  expect outcome(papers, 20_000) == (6, ["new_note 0 line 0 grams = 2020000 (6)"])
}

// Tries the multiples around the weight, from the heaviest down, so that halfway rounds up.
fn on_scale(grams: Int, lowest: Int, highest: Int, step: Int) -> Int {
  multiples = List.filled_by(7, down => (grams / step + 3 - down) * step)
  allowed = multiples.filter(each => lowest <= each <= highest and (each > 0 or grams == 0))
  allowed.min_by(each => (each - grams).abs()) else grams
}

fn with_step(action: Action, step: Int) -> Action {
  match action {
    :retype(Retype { entry, change: :number(range) }) if entry.field == :grams => {
      to = on_scale(range.to, range.lowest, range.highest, step)
      :retype(Retype { entry, change: :number(NumberChange { ..range, to }) })
    }
    :add(line) => {
      :add(NewLine { ..line, grams: on_scale(line.grams, line.lowest, line.highest, step) })
    }
    else => action
  }
}

test "a step only rounds suggested weights, and typing one clears just what it explains" (
  seed: u32,
  scale: Scale,
  grams: FewGrams,
) {
  var rng = random.new(seed)
  papers = spoiled_papers(edit rng, scale)
  tolerance = with_any_share(grams, edit rng)
  exact = reconcile(papers, tolerance.grams, tolerance.share, 1)
  for step in [2, 3, 4, 10, 1 + rng.below(max_step)] {
    report = reconcile(papers, tolerance.grams, tolerance.share, step)
    expect report.discrepancies == exact.discrepancies
    expect report.corrections
      == exact.corrections.map(each => Correction { ..each, action: with_step(each.action, step) })

    explanations =
      safe_explanations(report.corrections.map(each => as_mend(each.action)), papers, tolerance)
    expect explanations.map(each => each.clears) == report.corrections.map(each => each.explains)
  }
}

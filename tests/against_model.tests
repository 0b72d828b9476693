// Compares the reports on random papers with the two models.

import random
import /rail_check { Report, reconcile }
import /src/actions { Change, Correction, Retype }
import /src/corrections { Suggestions, suggest }
import /src/discrepancies { Discrepancy }
import /src/inquiry { Inquiry }
import /src/papers { Entry, Papers, TallyLine, max_amount }
import /src/rows { read_rows }
import /src/tolerance { Tolerance }
import ./correction_model { Explanation, allowed_explanations, expect_the_same, shown_explanations }
import ./discrepancy_model { Finding, findings, is_tolerated }
import ./mending { Mend, as_mend, ends_of }
import ./typing { Value, retype }
import ./worlds { FewGrams, Scale, honest_papers, names, spoiled_papers, with_any_share }

fn as_finding(found: Discrepancy) -> Finding {
  (earlier, later) = match found.problem {
    :packages => (found.earlier.packages, found.later.packages)
    :weight => (found.earlier.grams, found.later.grams)
    :unlinked | :seal => (found.earlier.places.size, found.later.places.size)
  }

  gap = (earlier - later).abs()
  Finding { subject: found.subject, problem: found.problem, earlier, later, gap }
}

test "papers that agree raise no alarm" (seed: u32, scale: Scale) {
  var rng = random.new(seed)
  report = reconcile(honest_papers(edit rng, scale), 0, 0, 1)
  expect report.discrepancies == [] and report.corrections == []
}

test "the discrepancies are the model's" (seed: u32, scale: Scale, grams: FewGrams) {
  var rng = random.new(seed)
  for _ in 0..10 {
    papers = spoiled_papers(edit rng, scale)
    tolerance = with_any_share(grams, edit rng)
    found = reconcile(papers, tolerance.grams, tolerance.share, 1).discrepancies.map(as_finding)
    expect found == findings(papers, tolerance)
  }
}

fn numbers(low: Int, high: Int) -> List<Value> {
  List.filled_by(high - low + 1, step => Value.number(low + step))
}

fn texts() -> List<Value> { names.map(name => Value.text(name)) }

type ShownRetyping { entry: Entry, change: Change, explains: List<Size> }

fn retypings_in(report: Report) -> List<ShownRetyping> {
  report.corrections.filter_map(each => {
    :retype(Retype { entry, change }) = each.action else return none
    some(ShownRetyping { entry, change, explains: each.explains })
  })
}

// Returns an explanation for each of these values and weights that the correction allows.
fn as_explanations(
  correction: Correction,
  values_for: fn(Entry) -> List<Value>,
  weights_for: fn(TallyLine) -> List<Int>,
) -> List<Explanation> {
  mends: List<Mend> = match (correction.action, as_mend(correction.action)) {
    (:retype(Retype { entry, change: :number(range) }), _) => values_for(entry)
      .filter(value => value is :number(number) and range.lowest <= number <= range.highest)
      .map(value => Mend.retype(entry, value))
    (:add(range), :add(place, line)) => weights_for(line)
      .filter(grams => range.lowest <= grams <= range.highest)
      .map(grams => Mend.add(place, TallyLine { ..line, grams }))
    (_, mend) => [mend]
  }

  // No range reaches beyond what the model tries.
  expect ends_of(correction.action).all(end => mends.has(end))
  mends.map(mend => Explanation { mend, clears: correction.explains })
}

fn expect_the_models_explanations(
  papers: Papers,
  tolerance: Tolerance,
  values_for: fn(Entry) -> List<Value>,
  weights_for: fn(TallyLine) -> List<Int>,
) {
  report = reconcile(papers, tolerance.grams, tolerance.share, 1)
  allowed = allowed_explanations(papers, tolerance, values_for, weights_for)
  (expected, is_marked) = shown_explanations(allowed, 100_000)
  expect report.has_too_many_swaps == is_marked
  expect_the_same(
    report.corrections.flat_map(each => as_explanations(each, values_for, weights_for)),
    expected,
  )

  // Small papers reach only a small limit.
  swaps = expected.count(each => each.mend is :swap(_))
  for limit in Set.of([0, max(swaps - 1, 0), swaps]) {
    limited = with_swap_limit(limit, papers, tolerance)
    (explanations, is_over) = shown_explanations(allowed, limit)
    expect limited.has_too_many_swaps == is_over
    expect is_over or limited.corrections == report.corrections
    expect_the_same(
      limited.corrections.flat_map(each => as_explanations(each, values_for, weights_for)),
      explanations,
    )
  }
}

fn with_swap_limit(limit: Size, papers: Papers, tolerance: Tolerance) -> Suggestions {
  suggest(Inquiry(read_rows(papers), tolerance), limit)
}

// To clear a discrepancy, no number can be more than its greater side and the allowance.
fn expect_what_every_value_finds(papers: Papers, tolerance: Tolerance) {
  found = reconcile(papers, tolerance.grams, tolerance.share, 1).discrepancies
  most = found.map(each => max(each.earlier.packages, each.later.packages)).max() else 0
  heaviest = found.map(each => max(each.earlier.grams, each.later.grams)).max() else 0
  limit = heaviest + max(heaviest / 9, tolerance.grams)
  expect_the_models_explanations(
    papers,
    tolerance,
    entry => match entry.field {
      :grams => numbers(0, limit)
      :packages => numbers(0, most)
      else => texts()
    },
    _ => List.filled_by(limit + 1, grams => Int(grams)),
  )
}

test "the corrections are those that trying every value finds" (seed: u32, grams: FewGrams) {
  set_time_limit(120s)
  var rng = random.new(seed)
  papers = spoiled_papers(edit rng, :small)
  expect_what_every_value_finds(papers, with_any_share(grams, edit rng))
}

test "the ranges are those that trying every weight finds, where weights drift" (
  seed: u32,
  grams: FewGrams,
) {
  set_time_limit(120s)
  var rng = random.new(seed)
  papers = spoiled_papers(edit rng, :drifting)
  expect_what_every_value_finds(papers, with_any_share(grams, edit rng))
}

test "a range isn't split between two corrections" (seed: u32, scale: Scale, grams: FewGrams) {
  var rng = random.new(seed)
  papers = spoiled_papers(edit rng, scale)
  tolerance = with_any_share(grams, edit rng)
  report = reconcile(papers, tolerance.grams, tolerance.share, 1)
  ranges = retypings_in(report).filter(each => each.change is :number(_))
  expect Set.of(ranges.map(each => (each.entry, each.explains))).size == ranges.size

  lines = report.corrections.filter_map(each => {
    :add(place, line) = as_mend(each.action) else return none
    some((place, TallyLine { ..line, grams: 0 }, copy each.explains))
  })

  expect Set.of(lines).size == lines.size
}

// Returns the values at which something could change: those that just close a gap, and those at
// and beyond the ends of a suggested range.
fn edge_values(
  entry: Entry,
  papers: Papers,
  tolerance: Tolerance,
  shown: [ShownRetyping],
) -> List<Value> {
  if entry.field is not :packages | :grams { return texts() }
  var scratch = copy papers, edges = Set<Int>()
  :number(current) = retype(edit scratch, entry, :number(0)) else panic("expected a number")
  for found in findings(papers, tolerance) {
    if entry.field == :packages and found.problem == :packages {
      edges.extend([current - found.gap, current + found.gap])
    } else if entry.field == :grams and found.problem == :weight {
      Finding { earlier, later, gap, .. } = found
      sign = (later - earlier).sign()
      if_earlier = least(gap, step => is_tolerated(earlier + sign * step, later, tolerance))
      if_later = least(gap, step => is_tolerated(earlier, later - sign * step, tolerance))
      edges.extend([current + sign * if_earlier, current - sign * if_later])
    }
  }

  for each in shown {
    if each.entry == entry and each.change is :number(change) {
      edges.extend([change.lowest - 1, change.lowest, change.highest, change.highest + 1])
    }
  }

  edges.keys().filter(edge => 0 <= edge <= max_amount).map(edge => Value.number(edge))
}

// The same for the weight of a new line.
fn edge_weights(line: TallyLine, report: Report, tolerance: Tolerance) -> List<Int> {
  var edges = Set.of([0])
  for found in report.discrepancies {
    (earlier, later) = (found.earlier.grams, found.later.grams)
    if found.subject.item != "" and found.subject.item != line.item { continue }
    if earlier < later {
      edges.add(least(later - earlier, step => is_tolerated(earlier + step, later, tolerance)))
    } else {
      edges.add(least(earlier - later, step => is_tolerated(earlier, later + step, tolerance)))
    }
  }

  for each in report.corrections {
    if each.action is :add(added) and (added.invoice, added.item) == (line.invoice, line.item) {
      edges.extend([added.lowest - 1, added.lowest, added.highest, added.highest + 1])
    }
  }

  edges.keys()
}

// Returns the least step that's enough, given that 0 isn't and `most` is.
fn least(most: Int, is_enough: fn(Int) -> Bool) -> Int {
  var low = 0, high = most
  while high - low > 1 {
    middle = (low + high) / 2
    if is_enough(middle) { high = middle } else { low = middle }
  }

  high
}

test "the corrections are the model's on larger transfers, weights and tolerances" (seed: u32) {
  set_time_limit(120s)
  var rng = random.new(seed)
  papers = spoiled_papers(edit rng, :large)
  tolerance = with_any_share(rng.below(Scale.large.grams) >> rng.below(8), edit rng)
  var report = reconcile(papers, tolerance.grams, tolerance.share, 1)

  // The edges are also those of the ranges that show only when swaps are left out.
  report.corrections += with_swap_limit(0, papers, tolerance).corrections
  shown = retypings_in(report)
  expect_the_models_explanations(
    papers,
    tolerance,
    entry => edge_values(entry, papers, tolerance, shown),
    line => edge_weights(line, report, tolerance),
  )
}

test "corrections are in order, and quote their entries" (
  seed: u32,
  scale: Scale,
  grams: FewGrams,
) {
  var rng = random.new(seed)
  papers = spoiled_papers(edit rng, scale)
  tolerance = with_any_share(grams, edit rng)
  report = reconcile(papers, tolerance.grams, tolerance.share, 1)
  expect report.corrections.map(each => -each.explains.size).is_sorted()

  for each in retypings_in(report) {
    var changed = copy papers
    match each.change {
      :number(change) => {
        expect change.lowest <= change.to <= change.highest
        expect retype(edit changed, each.entry, :number(change.to)) == :number(change.from)
      }
      :text(change) => {
        expect retype(edit changed, each.entry, :text(change.to)) == :text(change.from)
      }
    }
  }
}

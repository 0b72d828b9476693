import random
import /rail_check { reconcile }
import /src/comparisons { Problem }
import /src/corrections { Correction }
import /src/discrepancies { Discrepancy }
import /src/papers { Entry, Papers, max_amount }
import ./model { Finding, Fix, best_fixes, findings }
import ./samples { transfer }
import ./typing { Value, entries, retype }
import ./worlds { Scale, honest_papers, names, spoiled_papers }

type Tolerance = Int where 0 <= it <= 2

fn as_finding(found: Discrepancy) -> Finding {
  (earlier, later) = match found.problem {
    :packages => (found.earlier.packages, found.later.packages)
    :weight => (found.earlier.grams, found.later.grams)
    :unlinked | :seal => (found.earlier.places.size, found.later.places.size)
  }

  gap = (earlier - later).abs()
  Finding { subject: found.subject, problem: found.problem, earlier, later, gap }
}

test "papers that agree raise no alarm" (seed: u32, scale: Scale) {
  var rng = random.new(seed)
  report = reconcile(honest_papers(edit rng, scale), 0)
  expect report.discrepancies == [] and report.corrections == []
}

test "the discrepancies are the model's" (seed: u32, scale: Scale, tolerance: Tolerance) {
  var rng = random.new(seed)
  for _ in 0..10 {
    papers = spoiled_papers(edit rng, scale)
    found = reconcile(papers, tolerance).discrepancies.map(as_finding)
    expect found == findings(papers, tolerance)
  }
}

fn numbers(low: Int, high: Int) -> List<Value> {
  List.filled_by(high - low + 1, step => Value.number(low + step))
}

fn texts() -> List<Value> { names.map(name => Value.text(name)) }

// Returns a fix for each value that the correction allows.
fn as_fixes(correction: Correction) -> List<Fix> {
  values: List<Value> = match correction.change {
    :number(change) => numbers(change.lowest, change.highest)
    :text(change) => [:text(change.to)]
  }

  values.map(value => Fix { entry: correction.entry, value, clears: correction.explains })
}

test "the corrections are those that trying every value finds" (seed: u32, tolerance: Tolerance) {
  set_time_limit(120s)
  var rng = random.new(seed)
  papers = spoiled_papers(edit rng, :small)
  found = reconcile(papers, tolerance).corrections.flat_map(as_fixes)

  // No side has more than four lines of 9, so no number over 38 is within the tolerance of one.
  expected = best_fixes(papers, tolerance, entry => {
    if entry.field is :packages | :grams { numbers(0, 38) } else { texts() }
  })

  expect found.filter(fix => not expected.has(fix)) == []
  expect expected.filter(fix => not found.has(fix)) == []
  expect found.size == expected.size
}

// Returns the values at which something could change: those that just close a gap, and those at
// and beyond the ends of a suggested range.
fn edge_values(entry: Entry, papers: Papers, tolerance: Int, shown: [Correction]) -> List<Value> {
  if entry.field is not :packages | :grams { return texts() }
  var scratch = copy papers, edges = Set<Int>()
  :number(current) = retype(edit scratch, entry, :number(0)) else panic("expected a number")
  (problem, slack) = if entry.field == :grams {
    (Problem.weight, tolerance)
  } else {
    (Problem.packages, 0)
  }

  for found in findings(papers, tolerance) {
    if found.problem == problem {
      edges.extend([current - found.gap + slack, current + found.gap - slack])
    }
  }

  for each in shown {
    if each.entry == entry and each.change is :number(change) {
      edges.extend([change.lowest - 1, change.lowest, change.highest, change.highest + 1])
    }
  }

  edges.keys().filter(edge => 0 <= edge <= max_amount).map(edge => Value.number(edge))
}

fn is_allowed(value: Value, correction: Correction) -> Bool {
  match correction.change {
    :number(change) => value is :number(number) and change.lowest <= number <= change.highest
    :text(change) => value == :text(change.to)
  }
}

test "the corrections are the model's on larger transfers, weights and tolerances" (seed: u32) {
  set_time_limit(120s)
  var rng = random.new(seed)
  papers = spoiled_papers(edit rng, :large)
  tolerance = rng.below(Scale.large.grams) >> rng.below(8)
  shown = reconcile(papers, tolerance).corrections
  found = shown.flat_map(each => {
    edge_values(each.entry, papers, tolerance, shown)
      .filter(value => is_allowed(value, each))
      .map(value => Fix { entry: each.entry, value, clears: each.explains })
  })

  expected = best_fixes(papers, tolerance, entry => edge_values(entry, papers, tolerance, shown))
  expect found.filter(fix => not expected.has(fix)) == []
  expect expected.filter(fix => not found.has(fix)) == []
  expect found.size == expected.size
}

test "corrections are in order, and quote their entries" (
  seed: u32,
  scale: Scale,
  tolerance: Tolerance,
) {
  var rng = random.new(seed)
  papers = spoiled_papers(edit rng, scale)
  corrections = reconcile(papers, tolerance).corrections
  expect corrections.map(each => -each.explains.size).is_sorted()

  for each in corrections {
    var changed = copy papers
    match each.change {
      :number(change) => {
        expect change.lowest <= change.to <= change.highest
        expect retype(edit changed, each.entry, :number(change.to)) == :number(change.from)
      }
      :text(change) => {
        expect retype(edit changed, each.entry, :text(change.to)) == :text(change.from)
      }
    }
  }
}

test "a lone typo in any entry is traced back to it, with the true value" {
  for entry in entries(transfer()) {
    var papers = transfer()
    typo: Value = if entry.field is :packages | :grams { :number(777) } else { :text("typo") }
    truth = retype(edit papers, entry, typo)
    report = reconcile(papers, 50)
    expect report.discrepancies.size >= 2
    expect report.corrections.all(each => each.explains.size == report.discrepancies.size)
    expect report.corrections.any(each => {
      to: Value = match each.change {
        :number(change) => :number(change.to)
        :text(change) => :text(change.to)
      }

      each.entry == entry and to == truth
    })
  }
}

// The plain model of the discrepancies. It reads the documents themselves, and shares only types
// with the library.

import /src/comparisons { Comparison, Problem, Subject }
import /src/papers { Papers, TallySeal, WagonNote }
import /src/tolerance { Tolerance }

// A disagreement, with the figure on each side and how bad it is.
pub data Finding { subject: Subject, problem: Problem, earlier: Int, later: Int, gap: Int }

type Load { invoice: Text, item: Text, wagon: Text, packages: Int, grams: Int }

pub fn findings(papers: Papers, tolerance: Tolerance) -> List<Finding> {
  invoiced = papers.invoices.flat_map(invoice => invoice.lines.map(line => {
    load(invoice.number, line.item, "", line.packages, line.grams)
  }))

  packed = papers.packing_lists.flat_map(list => list.lines.map(line => {
    load(list.invoice, line.item, "", line.packages, line.grams)
  }))

  moves = papers.tallies.flat_map(tally => copy tally.lines)
  unloaded =
    moves.map(line => load(line.invoice, line.item, line.old_wagon, line.packages, line.grams))
  loaded =
    moves.map(line => load(line.invoice, line.item, line.new_wagon, line.packages, line.grams))
  arrived = loads_on(papers.old_notes)
  departed = loads_on(papers.new_notes)
  removed = papers.tallies.flat_map(tally => copy tally.old_seals)
  applied = papers.tallies.flat_map(tally => copy tally.new_seals)

  compare_loads(:invoice_to_packing, invoiced, packed, tolerance)
    + compare_loads(:packing_to_old, packed, in_any_wagon(arrived), tolerance)
    + compare_loads(:old_to_tally, arrived, unloaded, tolerance)
    + compare_loads(:tally_to_new, loaded, departed, tolerance)
    + compare_loads(:old_to_new, in_any_wagon(arrived), in_any_wagon(departed), tolerance)
    + compare_loads(:invoice_to_new, invoiced, in_any_wagon(departed), tolerance)
    + compare_seals(:old_seals, seals_on(papers.old_notes), removed)
    + compare_seals(:new_seals, applied, seals_on(papers.new_notes))
    + weigh_totals(:invoice_to_old, invoiced, arrived, tolerance)
    + weigh_totals(:invoice_to_tally, invoiced, unloaded, tolerance)
    + weigh_totals(:packing_to_tally, packed, unloaded, tolerance)
    + weigh_totals(:packing_to_new, packed, departed, tolerance)
    + weigh_totals(:old_to_tally_total, arrived, unloaded, tolerance)
    + weigh_totals(:tally_to_new_total, loaded, departed, tolerance)
    + weigh_wagons(:old_whole_load, arrived, unloaded, tolerance)
    + weigh_wagons(:new_whole_load, loaded, departed, tolerance)
}

fn load(invoice: Str, item: Str, wagon: Str, packages: Int, grams: Int) -> Load {
  Load { invoice, item, wagon, packages, grams }
}

fn loads_on(notes: [WagonNote]) -> List<Load> {
  notes.flat_map(note => note.lines.map(line => {
    load(line.invoice, line.item, note.wagon, line.packages, line.grams)
  }))
}

fn in_any_wagon(loads: [Load]) -> List<Load> { loads.map(each => Load { ..each, wagon: "" }) }

fn of_any_cargo(loads: [Load]) -> List<Load> {
  loads.map(each => Load { ..each, invoice: "", item: "" })
}

fn seals_on(notes: [WagonNote]) -> List<TallySeal> {
  notes.flat_map(note => note.seals.map(seal => TallySeal { wagon: note.wagon, seal }))
}

fn is_same_cargo(a: Load, b: Load) -> Bool {
  a.invoice == b.invoice and a.item == b.item and a.wagon == b.wagon
}

fn compare_loads(
  comparison: Comparison,
  earlier: [Load],
  later: [Load],
  tolerance: Tolerance,
) -> List<Finding> {
  var found = List<Finding>()
  for one in earlier + later {
    subject = Subject {
      comparison,
      invoice: one.invoice,
      item: one.item,
      wagon: one.wagon,
      seal: "",
    }

    before = earlier.filter(other => is_same_cargo(one, other))
    after = later.filter(other => is_same_cargo(one, other))
    if before.is_empty() or after.is_empty() {
      found.push_unique(finding(subject, :unlinked, before.size, after.size))
      continue
    }

    count = finding(subject, :packages, before.sum(x => x.packages), after.sum(x => x.packages))
    weight = finding(subject, :weight, before.sum(x => x.grams), after.sum(x => x.grams))
    if count.gap > 0 { found.push_unique(count) }
    if not is_tolerated(weight.earlier, weight.later, tolerance) { found.push_unique(weight) }
  }

  found
}

// A whole number of grams is within a share that's rounded down just if it's within the exact one.
pub fn is_tolerated(earlier: Int, later: Int, tolerance: Tolerance) -> Bool {
  gap = (earlier - later).abs()
  gap <= tolerance.grams or i128(gap) * 100 * 100 <= i128(earlier) * tolerance.share
}

fn weigh_totals(
  comparison: Comparison,
  earlier: [Load],
  later: [Load],
  tolerance: Tolerance,
) -> List<Finding> {
  found = compare_loads(comparison, in_any_wagon(earlier), in_any_wagon(later), tolerance)
  found.filter(each => each.problem == :weight)
}

fn weigh_wagons(
  comparison: Comparison,
  earlier: [Load],
  later: [Load],
  tolerance: Tolerance,
) -> List<Finding> {
  found = compare_loads(comparison, of_any_cargo(earlier), of_any_cargo(later), tolerance)
  found.filter(each => each.problem == :weight)
}

fn compare_seals(
  comparison: Comparison,
  earlier: [TallySeal],
  later: [TallySeal],
) -> List<Finding> {
  var found = List<Finding>()
  for one in earlier + later {
    subject = Subject { comparison, invoice: "", item: "", wagon: one.wagon, seal: one.seal }
    listed = finding(subject, :seal, earlier.count(x => x == one), later.count(x => x == one))
    if listed.gap > 0 { found.push_unique(listed) }
  }

  found
}

fn finding(subject: Subject, problem: Problem, earlier: Int, later: Int) -> Finding {
  Finding { subject, problem, earlier, later, gap: (earlier - later).abs() }
}

pub fn is_same_finding(a: Finding, b: Finding) -> Bool {
  a.subject == b.subject and a.problem == b.problem
}

// The plain model of the corrections. It lists all that the rules allow, makes each on the papers,
// and keeps the best. It takes only the discrepancies' evidence from the library.

import /rail_check { reconcile }
import /src/actions { Strike, Swap }
import /src/comparisons { Subject }
import /src/discrepancies { Discrepancy }
import /src/papers { Entry, ItemLine, Kind, NoteLine, Papers, Part, Place, TallyLine, TallySeal }
import /src/papers { WagonNote, max_amount }
import /src/tolerance { Tolerance }
import ./mending { Mend, mended }
import ./discrepancy_model { findings, is_same_finding, is_tolerated }
import ./swapping { swaps_in }
import ./typing { Value, entries }
import ./worlds { names }

// A mend, and the positions of the findings that it clears.
pub data Explanation { mend: Mend, clears: List<Size> }

// The order doesn't matter, but none may be found twice.
pub fn expect_the_same(found: [Explanation], expected: [Explanation]) {
  expect found.filter(each => not expected.has(each)) == []
  expect expected.filter(each => not found.has(each)) == []
  expect found.size == expected.size
}

// Returns all the explanations that are allowed. It tries these values in every entry, and these
// weights for each line that could be added.
pub fn allowed_explanations(
  papers: Papers,
  tolerance: Tolerance,
  values_for: fn(Entry) -> List<Value>,
  weights_for: fn(TallyLine) -> List<Int>,
) -> List<Explanation> {
  retypings = entries(papers).flat_map(at => values_for(at).map(value => Mend.retype(at, value)))
  additions = additions_to(papers, tolerance, weights_for)
  safe_explanations(retypings + strikes_in(papers) + additions, papers, tolerance)
    + allowed_swaps(papers, tolerance)
}

// Returns the explanations to show, and whether there were too many swaps.
pub fn shown_explanations(allowed: [Explanation], swap_limit: Int) -> (List<Explanation>, Bool) {
  best = best_explanations(allowed)
  if best.count(each => each.mend is :swap(_)) <= swap_limit { return (best, false) }
  (best_explanations(allowed.filter(each => each.mend is not :swap(_))), true)
}

// Keeps those that are the best for some finding.
fn best_explanations(explanations: [Explanation]) -> List<Explanation> {
  explanations.filter(one => one.clears.any(at => {
    not explanations.any(rival => rival.clears.has(at) and rival.clears.size > one.clears.size)
  }))
}

// Keeps the mends that clear some finding, and create and widen none.
pub fn safe_explanations(mends: [Mend], papers: Papers, tolerance: Tolerance) -> List<Explanation> {
  before = findings(papers, tolerance)
  var explanations = List<Explanation>()
  for mend in mends {
    after = findings(mended(papers, mend), tolerance)
    if not after.all(now => before.any(was => is_same_finding(was, now) and now.gap <= was.gap)) {
      continue
    }

    var clears = List<Size>()
    for at, was in before {
      if not after.any(now => is_same_finding(was, now)) { clears.push(at) }
    }

    if not clears.is_empty() { explanations.push(Explanation { mend, clears }) }
  }

  explanations
}

pub fn allowed_swaps(papers: Papers, tolerance: Tolerance) -> List<Explanation> {
  found = reconcile(papers, tolerance.grams, tolerance.share, 1).discrepancies
  var explanations = List<Explanation>(), outcomes = List<Papers>()
  for safe in safe_explanations(swaps_in(papers).map(swap => Mend.swap(swap)), papers, tolerance) {
    :swap(swap) = safe.mend else panic("expected a swap")
    listed = safe.clears.flat_map(at => found[at].earlier.places + found[at].later.places)
    if not is_listed(swap.first, swap, listed) or not is_listed(swap.second, swap, listed) {
      continue
    }

    outcome = mended(papers, safe.mend)
    if outcomes.has(outcome) { continue }
    outcomes.push(outcome)
    explanations.push(safe)
  }

  explanations
}

fn is_listed(place: Place, swap: Swap, listed: [Place]) -> Bool {
  near = listed.filter(each => each.kind == place.kind and each.document == place.document)
  if place.part == :heading { return not near.is_empty() }
  if swap.values is :seals(_) { near.any(each => each.part == place.part) } else { near.has(place) }
}

// A document of any kind, with its heading copied to each line and seal.
pub data Sheet {
  heading: Text = "",
  lines: List<TallyLine>,
  old_seals: List<TallySeal> = [],
  new_seals: List<TallySeal> = [],
}

pub fn sheets(papers: Papers, kind: Kind) -> List<Sheet> {
  match kind {
    :invoice => papers.invoices.map(each => item_sheet(each.number, each.lines))
    :packing_list => papers.packing_lists.map(each => item_sheet(each.invoice, each.lines))
    :old_note => papers.old_notes.map(note => {
      Sheet {
        heading: note.wagon,
        lines: lines_on(note, note.wagon, ""),
        old_seals: seals_on(note),
      }
    })
    :tally => papers.tallies.map(each => {
      Sheet { lines: each.lines, old_seals: each.old_seals, new_seals: each.new_seals }
    })
    :new_note => papers.new_notes.map(note => {
      Sheet {
        heading: note.wagon,
        lines: lines_on(note, "", note.wagon),
        new_seals: seals_on(note),
      }
    })
  }
}

fn item_sheet(invoice: Str, items: [ItemLine]) -> Sheet {
  lines = items.map(each => {
    ItemLine { item, packages, grams } = each
    TallyLine { invoice, item, old_wagon: "", new_wagon: "", packages, grams }
  })

  Sheet { heading: invoice, lines }
}

fn lines_on(note: WagonNote, old_wagon: Str, new_wagon: Str) -> List<TallyLine> {
  note.lines.map(each => {
    NoteLine { invoice, item, packages, grams } = each
    TallyLine { invoice, item, old_wagon, new_wagon, packages, grams }
  })
}

fn seals_on(note: WagonNote) -> List<TallySeal> {
  note.seals.map(seal => TallySeal { wagon: note.wagon, seal })
}

fn Sheet.size(self) -> Int { @lines.size + @old_seals.size + @new_seals.size }

pub type Record = document(Sheet) | line(TallyLine) | seal(Part, TallySeal)

// Returns every document of one kind, and each of their lines and seals.
pub fn records(papers: Papers, kind: Kind) -> Map<Place, Record> {
  var all = Map<Place, Record>()
  for document, sheet in sheets(papers, kind) {
    all[Place { kind, document, part: :heading, index: 0 }] = :document(sheet)
    for index, line in sheet.lines {
      all[Place { kind, document, part: :line, index }] = :line(line)
    }

    for index, seal in sheet.old_seals {
      all[Place { kind, document, part: :old_seal, index }] = :seal(:old_seal, seal)
    }

    for index, seal in sheet.new_seals {
      all[Place { kind, document, part: :new_seal, index }] = :seal(:new_seal, seal)
    }
  }

  all
}

fn strikes_in(papers: Papers) -> List<Mend> {
  var strikes = List<Strike>()
  for kind in Kind.all {
    for _, same in records(papers, kind).entry_list().group_by(each => each.value) {
      if same.size > 1 {
        strikes.push(Strike { place: same[same.size - 1].key, original: same[0].key })
      }
    }
  }

  named = strikes.filter(strike => {
    place = strike.place
    place.part == :heading
      or sheets(papers, place.kind)[place.document].size() > 1
      or not strikes.any(other => other.place == Place { ..place, part: :heading })
  })

  named.map(strike => Mend.strike(strike))
}

// Returns each new line that makes a cargo agree, in a comparison that checks counts.
fn additions_to(
  papers: Papers,
  tolerance: Tolerance,
  weights_for: fn(TallyLine) -> List<Int>,
) -> List<Mend> {
  var mends = Set<Mend>()
  for found in reconcile(papers, tolerance.grams, tolerance.share, 1).discrepancies {
    Discrepancy { subject, earlier, later, .. } = found
    if not subject.comparison.is_full or found.problem == :seal { continue }
    for is_earlier in [true, false] {
      kind = if is_earlier { subject.comparison.earlier } else { subject.comparison.later }
      packages = (later.packages - earlier.packages) * (if is_earlier { 1 } else { -1 })
      for line in lines_about(subject, kind, packages) {
        place = place_for(line, kind, papers) else continue
        for grams in weights_for(line) {
          agrees = if is_earlier {
            is_tolerated(earlier.grams + grams, later.grams, tolerance)
          } else {
            is_tolerated(earlier.grams, later.grams + grams, tolerance)
          }

          if agrees and 0 <= packages <= max_amount and 0 <= grams <= max_amount {
            mends.add(:add(place, TallyLine { ..line, grams }))
          }
        }
      }
    }
  }

  mends.into_list()
}

fn lines_about(subject: Subject, kind: Kind, packages: Int) -> List<TallyLine> {
  Subject { comparison, invoice, item, wagon, .. } = subject
  var old_wagons: List<Text> = [""], new_wagons: List<Text> = [""]
  if kind is :old_note | :tally {
    old_wagons = if comparison == :old_to_tally { [wagon] } else { names }
  }

  if kind is :new_note | :tally {
    new_wagons = if comparison == :tally_to_new { [wagon] } else { names }
  }

  old_wagons.flat_map(old_wagon => new_wagons.map(new_wagon => {
    TallyLine { invoice, item, old_wagon, new_wagon, packages, grams: 0 }
  }))
}

// Returns none if no document has the line's heading, or some line already has its texts.
fn place_for(line: TallyLine, kind: Kind, papers: Papers) -> Place? {
  all = sheets(papers, kind)
  for other in all.flat_map(sheet => copy sheet.lines) {
    if line == TallyLine { ..other, packages: line.packages, grams: line.grams } { return none }
  }

  heading: Str = match kind {
    :invoice | :packing_list => line.invoice
    :old_note => line.old_wagon
    :tally => ""
    :new_note => line.new_wagon
  }

  document = try all.find_last_where(sheet => sheet.heading == heading and sheet.size() > 0)
  Place { kind, document, part: :line, index: all[document].lines.size }
}

// The plain model of the corrections. It lists all that the rules allow, makes each on the papers,
// and keeps the best.

import /src/actions { Strike }
import /src/papers {
  Entry, ItemLine, Kind, NoteLine, Papers, Part, Place, TallyLine, TallySeal, WagonNote,
}
import /src/tolerance { Tolerance }
import ./mending { Mend, mended }
import ./model { findings, is_same_finding }
import ./typing { Value, entries }

// A mend, and the positions of the findings that it clears.
pub data Fix { mend: Mend, clears: List<Size> }

// Returns the fixes that best explain some finding. It tries these values in every entry.
pub fn best_fixes(
  papers: Papers,
  tolerance: Tolerance,
  values_for: fn(Entry) -> List<Value>,
) -> List<Fix> {
  retypings = entries(papers).flat_map(at => values_for(at).map(value => Mend.retype(at, value)))
  fixes = safe_fixes(retypings + strikes_in(papers), papers, tolerance)
  fixes.filter(fix => fix.clears.any(at => {
    not fixes.any(rival => rival.clears.has(at) and rival.clears.size > fix.clears.size)
  }))
}

// Keeps the mends that clear some finding, and create and widen none.
pub fn safe_fixes(mends: [Mend], papers: Papers, tolerance: Tolerance) -> List<Fix> {
  before = findings(papers, tolerance)
  var fixes = List<Fix>()
  for mend in mends {
    after = findings(mended(papers, mend), tolerance)
    if not after.all(now => before.any(was => is_same_finding(was, now) and now.gap <= was.gap)) {
      continue
    }

    var clears = List<Size>()
    for at, was in before {
      if not after.any(now => is_same_finding(was, now)) { clears.push(at) }
    }

    if not clears.is_empty() { fixes.push(Fix { mend, clears }) }
  }

  fixes
}

// A document of any kind, with its heading copied to each line and seal.
pub data Sheet {
  heading: Text = "",
  lines: List<TallyLine>,
  old_seals: List<TallySeal> = [],
  new_seals: List<TallySeal> = [],
}

pub fn sheets(papers: Papers, kind: Kind) -> List<Sheet> {
  match kind {
    :invoice => papers.invoices.map(each => item_sheet(each.number, each.lines))
    :packing_list => papers.packing_lists.map(each => item_sheet(each.invoice, each.lines))
    :old_note => papers.old_notes.map(note => {
      Sheet {
        heading: note.wagon,
        lines: lines_on(note, note.wagon, ""),
        old_seals: seals_on(note),
      }
    })
    :tally => papers.tallies.map(each => {
      Sheet { lines: each.lines, old_seals: each.old_seals, new_seals: each.new_seals }
    })
    :new_note => papers.new_notes.map(note => {
      Sheet {
        heading: note.wagon,
        lines: lines_on(note, "", note.wagon),
        new_seals: seals_on(note),
      }
    })
  }
}

fn item_sheet(invoice: Str, items: [ItemLine]) -> Sheet {
  lines = items.map(each => {
    ItemLine { item, packages, grams } = each
    TallyLine { invoice, item, old_wagon: "", new_wagon: "", packages, grams }
  })

  Sheet { heading: invoice, lines }
}

fn lines_on(note: WagonNote, old_wagon: Str, new_wagon: Str) -> List<TallyLine> {
  note.lines.map(each => {
    NoteLine { invoice, item, packages, grams } = each
    TallyLine { invoice, item, old_wagon, new_wagon, packages, grams }
  })
}

fn seals_on(note: WagonNote) -> List<TallySeal> {
  note.seals.map(seal => TallySeal { wagon: note.wagon, seal })
}

fn Sheet.size(self) -> Int { @lines.size + @old_seals.size + @new_seals.size }

pub type Record = document(Sheet) | line(TallyLine) | seal(Part, TallySeal)

// Returns every document of one kind, and each of their lines and seals.
pub fn records(papers: Papers, kind: Kind) -> Map<Place, Record> {
  var all = Map<Place, Record>()
  for document, sheet in sheets(papers, kind) {
    all[Place { kind, document, part: :heading, index: 0 }] = :document(sheet)
    for index, line in sheet.lines {
      all[Place { kind, document, part: :line, index }] = :line(line)
    }

    for index, seal in sheet.old_seals {
      all[Place { kind, document, part: :old_seal, index }] = :seal(:old_seal, seal)
    }

    for index, seal in sheet.new_seals {
      all[Place { kind, document, part: :new_seal, index }] = :seal(:new_seal, seal)
    }
  }

  all
}

fn strikes_in(papers: Papers) -> List<Mend> {
  var strikes = List<Strike>()
  for kind in Kind.all {
    for _, same in records(papers, kind).entry_list().group_by(each => each.value) {
      if same.size > 1 {
        strikes.push(Strike { place: same[same.size - 1].key, original: same[0].key })
      }
    }
  }

  named = strikes.filter(strike => {
    place = strike.place
    place.part == :heading
      or sheets(papers, place.kind)[place.document].size() > 1
      or not strikes.any(other => other.place == Place { ..place, part: :heading })
  })

  named.map(strike => Mend.strike(strike))
}

// Papers that agree, for tests to spoil, and ways to check them and read the report.

import /rail_check { Report, reconcile }
import /src/actions { Change, Correction, Retype }
import /src/papers { Entry, Field, Invoice, ItemLine, Kind, NoteLine, PackingList, Papers, Part }
import /src/papers { Place, Tally, TallyLine, TallySeal, WagonNote }

// The tea in wagon O1 is split between N1 and N2. In N2 it's merged with the tea and the silk
// from O2.
pub fn transfer() -> Papers {
  Papers {
    invoices: [Invoice { number: "A", lines: [item("tea", 130, 13_000), item("silk", 20, 4000)] }],
    packing_lists: [
      PackingList { invoice: "A", lines: [item("tea", 130, 13_000), item("silk", 20, 4000)] },
    ],
    old_notes: [
      WagonNote { wagon: "O1", lines: [load("tea", 100, 10_000)], seals: ["S1", "S2"] },
      WagonNote {
        wagon: "O2",
        lines: [load("tea", 30, 3000), load("silk", 20, 4000)],
        seals: ["S3"],
      },
    ],
    tallies: [
      Tally {
        lines: [
          moved("tea", "O1", "N1", 60, 6000),
          moved("tea", "O1", "N2", 40, 4000),
          moved("tea", "O2", "N2", 30, 3000),
          moved("silk", "O2", "N2", 20, 4000),
        ],
        old_seals: [seal("O1", "S1"), seal("O1", "S2"), seal("O2", "S3")],
        new_seals: [seal("N1", "T1"), seal("N2", "T2")],
      },
    ],
    new_notes: [
      WagonNote { wagon: "N1", lines: [load("tea", 60, 6000)], seals: ["T1"] },
      WagonNote {
        wagon: "N2",
        lines: [load("tea", 70, 7000), load("silk", 20, 4000)],
        seals: ["T2"],
      },
    ],
  }
}

// The same moves at the weights of real wagons, each with two seals.
pub fn tea_and_rice() -> Papers {
  items: List<ItemLine> = [item("tea", 1080, kg(27_000)), item("rice", 500, kg(25_000))]
  rice = load("rice", 500, kg(25_000))
  Papers {
    invoices: [Invoice { number: "A", lines: items }],
    packing_lists: [PackingList { invoice: "A", lines: items }],
    old_notes: [
      WagonNote { wagon: "O1", lines: [load("tea", 1000, kg(25_000))], seals: ["S1", "S2"] },
      WagonNote { wagon: "O2", lines: [load("tea", 80, kg(2000)), rice], seals: ["S3", "S4"] },
    ],
    tallies: [
      Tally {
        lines: [
          moved("tea", "O1", "N1", 600, kg(15_000)),
          moved("tea", "O1", "N2", 400, kg(10_000)),
          moved("tea", "O2", "N2", 80, kg(2000)),
          moved("rice", "O2", "N2", 500, kg(25_000)),
        ],
        old_seals: [seal("O1", "S1"), seal("O1", "S2"), seal("O2", "S3"), seal("O2", "S4")],
        new_seals: [seal("N1", "T1"), seal("N1", "T2"), seal("N2", "T3"), seal("N2", "T4")],
      },
    ],
    new_notes: [
      WagonNote { wagon: "N1", lines: [load("tea", 600, kg(15_000))], seals: ["T1", "T2"] },
      WagonNote { wagon: "N2", lines: [load("tea", 480, kg(12_000)), rice], seals: ["T3", "T4"] },
    ],
  }
}

// The tea moves whole from O1 to N1, and the rice from O2 to N2. Each wagon has one seal.
pub fn whole_wagons() -> Papers {
  items: List<ItemLine> = [item("tea", 600, kg(15_000)), item("rice", 500, kg(25_000))]
  (tea, rice) = (load("tea", 600, kg(15_000)), load("rice", 500, kg(25_000)))
  Papers {
    invoices: [Invoice { number: "A", lines: items }],
    packing_lists: [PackingList { invoice: "A", lines: items }],
    old_notes: [
      WagonNote { wagon: "O1", lines: [tea], seals: ["S1"] },
      WagonNote { wagon: "O2", lines: [rice], seals: ["S2"] },
    ],
    tallies: [
      Tally {
        lines: [
          moved("tea", "O1", "N1", 600, kg(15_000)),
          moved("rice", "O2", "N2", 500, kg(25_000)),
        ],
        old_seals: [seal("O1", "S1"), seal("O2", "S2")],
        new_seals: [seal("N1", "T1"), seal("N2", "T2")],
      },
    ],
    new_notes: [
      WagonNote { wagon: "N1", lines: [tea], seals: ["T1"] },
      WagonNote { wagon: "N2", lines: [rice], seals: ["T2"] },
    ],
  }
}

pub fn kg(kilograms: Int) -> Int { kilograms * 1000 }

// Checks real weights as the sample caller does, allowing 20 kg or 0.5%.
pub fn checked(papers: Papers, step: Int = 1) -> Report {
  reconcile(papers, tolerance_grams: kg(20), tolerance_share: 50, step_grams: step)
}

// Returns how many discrepancies `checked` finds, and the corrections in words.
pub fn outcome(papers: Papers, step: Int = 1) -> (Int, List<Text>) {
  report = checked(papers, step)
  (report.discrepancies.size, report.corrections.map(in_words))
}

pub const flat_grams = 50

// Checks light weights, such as those of `transfer`, allowing `flat_grams` and no share.
pub fn checked_flat(papers: Papers) -> Report { reconcile(papers, flat_grams, 0, 1) }

// Returns the papers of one package of tea, with its weight on each kind of document in turn.
pub fn weighed(grams: [Int]) -> Papers {
  var papers = empty_wagon()
  add_package(edit papers, "tea", grams)
  papers
}

// One document of each kind, for a move from wagon O to wagon N.
pub fn empty_wagon() -> Papers {
  Papers {
    invoices: [Invoice { number: "A", lines: [] }],
    packing_lists: [PackingList { invoice: "A", lines: [] }],
    old_notes: [WagonNote { wagon: "O", lines: [], seals: [] }],
    tallies: [Tally { lines: [], old_seals: [], new_seals: [] }],
    new_notes: [WagonNote { wagon: "N", lines: [], seals: [] }],
  }
}

// Adds a line to each of those documents, with these weights in turn.
pub fn add_package(edit papers: Papers, code: Str, grams: [Int]) {
  papers.invoices[0].lines.push(item(code, 1, grams[0]))
  papers.packing_lists[0].lines.push(item(code, 1, grams[1]))
  papers.old_notes[0].lines.push(load(code, 1, grams[2]))
  papers.tallies[0].lines.push(moved(code, "O", "N", 1, grams[3]))
  papers.new_notes[0].lines.push(load(code, 1, grams[4]))
}

pub fn no_papers() -> Papers {
  Papers { invoices: [], packing_lists: [], old_notes: [], tallies: [], new_notes: [] }
}

pub fn item(code: Str, packages: Int, grams: Int) -> ItemLine {
  ItemLine { item: code, packages, grams }
}

pub fn load(code: Str, packages: Int, grams: Int) -> NoteLine {
  NoteLine { invoice: "A", item: code, packages, grams }
}

pub fn moved(code: Str, old_wagon: Str, new_wagon: Str, packages: Int, grams: Int) -> TallyLine {
  TallyLine { invoice: "A", item: code, old_wagon, new_wagon, packages, grams }
}

pub fn seal(wagon: Str, number: Str) -> TallySeal { TallySeal { wagon, seal: number } }

pub fn place(kind: Kind, document: Size, part: Part, index: Size) -> Place {
  Place { kind, document, part, index }
}

pub fn entry(kind: Kind, document: Size, part: Part, index: Size, field: Field) -> Entry {
  Entry { place: Place { kind, document, part, index }, field }
}

pub fn retyping(at: Entry, change: Change, explains: [Size]) -> Correction {
  Correction { action: :retype(Retype { entry: at, change }), explains }
}

// Returns the change that each correction makes. They all have to be retypings.
pub fn changes_in(report: Report) -> List<Change> {
  report.corrections.map(each => match each.action {
    :retype(typed) => typed.change
    else => panic("expected a retyping")
  })
}

// Returns a line of words, which ends with how many discrepancies the correction clears.
pub fn in_words(correction: Correction) -> Text {
  words = match correction.action {
    :retype(typed) => {
      value = match typed.change {
        :number(change) => "{change.to}"
        :text(change) => change.to
      }

      "{place_name(typed.entry.place)} {typed.entry.field.name} = {value}"
    }
    :swap(swap) => {
      values: Str = match swap.values {
        :texts(pair) => pair.field.name
        :numbers(pair) => pair.field.name
        :amounts(_) => "amounts"
        :seals(_) => "lists"
      }

      "swap {values} of {place_name(swap.first)} and {place_name(swap.second)}"
    }
    :strike(strike) => "strike {place_name(strike.place)}"
    :add(line) => {
      texts = "{line.invoice} {line.item} {line.old_wagon}>{line.new_wagon}"
      "add {place_name(line.place)}: {texts}, {line.packages} and {line.grams} g"
    }
  }

  "{words} ({correction.explains.size})"
}

fn place_name(at: Place) -> Text { "{at.kind.name} {at.document} {at.part.name} {at.index}" }

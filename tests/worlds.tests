// Makes transfers at random. They use few names, so that loads often meet in a wagon, and
// explanations often tie.

import random { Rng }
import /src/papers { Field, Invoice, ItemLine, NoteLine, PackingList, Papers, Tally, TallyLine }
import /src/papers { TallySeal, WagonNote }
import /src/tolerance { Tolerance }
import ./mending { reenter }
import ./samples { no_papers }
import ./swapping { make_swap, swaps_in }
import ./typing { Value, entries, retype }

// Every text is one of these, whatever its field. Only a typo brings in the last.
pub const names: List<Text> = ["a", "b", "c", "x"]

// The most moves in a transfer, a limit on the weight of each, and how far every weight may drift
// on spoiled papers. Drift puts cargoes and whole loads near the edges of their allowances.
pub table Scale | moves: Int | grams: Int     | drift: Int {
  small         | 4          | 5              | 0
  drifting      | 4          | 20             | 2
  large         | 12         | 50_000_000_000 | 0
}

// Returns papers that agree exactly, because they're all written from one list of moves.
pub fn honest_papers(edit rng: Rng, scale: Scale) -> Papers {
  var papers = no_papers(), tally = Tally { lines: [], old_seals: [], new_seals: [] }
  for _ in 0..=rng.below(scale.moves) {
    tally.lines.push(TallyLine {
      invoice: names[rng.below(2)],
      item: names[rng.below(2)],
      old_wagon: names[rng.below(2)],
      new_wagon: names[rng.below(3)],
      packages: rng.below(3),
      grams: rng.below(scale.grams),
    })
  }

  for name in names {
    items = tally.lines.filter(line => line.invoice == name)
    if not items.is_empty() {
      papers.invoices.push(Invoice { number: name, lines: item_lines(items, edit rng) })
      papers.packing_lists.push(PackingList { invoice: name, lines: item_lines(items, edit rng) })
    }

    unloaded = tally.lines.filter(line => line.old_wagon == name)
    add_note(edit papers.old_notes, edit tally.old_seals, name, unloaded, edit rng)
    loaded = tally.lines.filter(line => line.new_wagon == name)
    add_note(edit papers.new_notes, edit tally.new_seals, name, loaded, edit rng)
  }

  // The lines may be on either of two sheets.
  second_sheet = tally.lines.split_off(rng.below(tally.lines.size + 1))
  papers.tallies = [tally, Tally { lines: second_sheet, old_seals: [], new_seals: [] }]
  papers
}

// Writes the moves as lines. Those of one cargo are usually added together.
fn note_lines(moves: [TallyLine], edit rng: Rng) -> List<NoteLine> {
  var lines = List<NoteLine>()
  for each in moves {
    same = lines.find_where(line => line.invoice == each.invoice and line.item == each.item)
    if same is some(at) and rng.below(4) > 0 {
      lines[at].packages += each.packages
      lines[at].grams += each.grams
    } else {
      lines.push(NoteLine {
        invoice: each.invoice,
        item: each.item,
        packages: each.packages,
        grams: each.grams,
      })
    }
  }

  lines
}

fn item_lines(moves: [TallyLine], edit rng: Rng) -> List<ItemLine> {
  lines = note_lines(moves, edit rng)
  lines.map(line => ItemLine { item: line.item, packages: line.packages, grams: line.grams })
}

fn add_note(
  edit notes: List<WagonNote>,
  edit tallied: List<TallySeal>,
  wagon: Str,
  moves: [TallyLine],
  edit rng: Rng,
) {
  if moves.is_empty() { return }
  seals = copy names[..rng.below(3)]
  for seal in seals { tallied.push(TallySeal { wagon, seal }) }
  notes.push(WagonNote { wagon, lines: note_lines(moves, edit rng), seals })
}

fn any_value(field: Field, edit rng: Rng, scale: Scale) -> Value {
  match field {
    :packages => :number(rng.below(5))
    :grams => :number(rng.below(2 * scale.grams))
    else => :text(names[rng.below(names.size)])
  }
}

// Returns papers with up to five typos and two other slips, and at times a missing note.
pub fn spoiled_papers(edit rng: Rng, scale: Scale) -> Papers {
  var papers = honest_papers(edit rng, scale)
  all = entries(papers)
  for at in all.filter(each => each.field == :grams) {
    :number(grams) = retype(edit papers, at, :number(0)) else panic("expected a number")
    _ = retype(edit papers, at, :number(grams + rng.below(scale.drift + 1)))
  }

  for _ in 0..rng.below(6) {
    at = all[rng.below(all.size)]
    _ = retype(edit papers, at, any_value(at.field, edit rng, scale))
  }

  for _ in 0..rng.below(3) { slip(edit papers, edit rng) }
  if rng.below(10) == 0 { _ = papers.new_notes.pop() }
  papers
}

// A tolerance that's small enough for the weights of any scale to exceed.
pub type FewGrams = Int where 0 <= it <= 2

// Returns a tolerance of these grams. Its share is often the least or the most that's allowed.
pub fn with_any_share(grams: Int, edit rng: Rng) -> Tolerance {
  shares = [0, 1000, rng.below(1001)]
  Tolerance { grams, share: shares[rng.below(3)] }
}

// Enters a line, a seal or a document twice, leaves a line out, or swaps something.
pub fn slip(edit papers: Papers, edit rng: Rng) {
  all = entries(papers)
  lines = all.filter(each => each.field == :grams)
  match rng.below(5) {
    0 => reenter(edit papers, all[rng.below(all.size)].place, :twice)
    1 => reenter(edit papers, lines[rng.below(lines.size)].place, :not_at_all)
    2 => {
      swaps =
        swaps_in(papers).filter(swap => swap.first.part == :heading or swap.values is :seals(_))
      if rng.choice(swaps) is some(swap) { make_swap(edit papers, swap) }
    }
    else => {
      swaps = swaps_in(papers)
      if rng.choice(swaps) is some(swap) { make_swap(edit papers, swap) }
    }
  }
}

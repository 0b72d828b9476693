// Tells which mismatches one half of a swap might clear, before its partner is known.

import ./comparisons { Comparison, Subject }
import ./inquiry { Inquiry }
import ./margins { margin_of }
import ./neighbors { blanked, depends_on, text_in }
import ./papers { Kind }
import ./rows { Reference }
import ./rules { max_total }
import ./spans { Area, Span }
import ./vacancies { Needs, Vacancies }

// Where rows could go with one of their partners' texts, and what they could clear there.
pub data Relocations { vacancies: Vacancies = Vacancies.empty(), arrivals: Arrivals = Arrivals {} }

pub fn Relocations.new(
  kind: Kind,
  reference: Reference,
  needs: Needs,
  texts: Set<Text>,
  inquiry: Inquiry,
) -> Relocations {
  from inquiry

  vacancies = Vacancies(kind, reference, needs, inquiry, text => texts.has(text))
  if vacancies.is_empty() { return Relocations {} }
  Relocations { vacancies, arrivals: Arrivals(kind, reference, texts, inquiry) }
}

// The position of a mismatch, and the counts and weights that would clear it.
pub data Chance { at: Size, by: Area, comparison: Comparison, is_weight: Bool }

// Returns how many of the chances one row could take, as it's on one subject in each comparison.
pub fn most_for_one_row(chances: [Chance]) -> Size {
  Set.of(chances.map(each => (each.comparison, each.is_weight))).size
}

// The mismatches that rows could clear by arriving with a new text. That takes both a mover, which
// has the rest of the subject, and a donor of the text, so only one of them need count on it.
pub type Arrivals {
  for_movers: Map<Subject, List<Chance>> = Map(),
  for_donors: Map<Text, List<Chance>> = Map(),
}

fn Arrivals.new(kind: Kind, reference: Reference, texts: Set<Text>, inquiry: Inquiry) -> Arrivals {
  var for_movers = Map<Subject, List<Chance>>(), for_donors = Map<Text, List<Chance>>()
  any_amount = Span { low: 0, high: max_total }
  for at, mismatch in inquiry.mismatches {
    subject = mismatch.subject
    comparison = subject.comparison
    side = comparison.side_for(kind) else continue
    text = text_in(subject, reference)
    if not depends_on(comparison, reference) or not texts.has(text) { continue }
    balance = inquiry.ledger.balance(subject)
    if balance.facing(side).rows == 0 { continue }

    is_weight = mismatch.problem == :weight
    mending = margin_of(side, balance, comparison, inquiry.tolerance).mending(mismatch.problem)
    by = mending.overlap(Area { packages: any_amount, grams: any_amount })
    if by.is_empty() { continue }
    chance = Chance { at, by, comparison, is_weight }
    for_movers.get_or_insert(blanked(subject, reference), []).push(chance)
    for_donors.get_or_insert(text, []).push(chance)
  }

  // The finer grouping raises fewer false hopes.
  if for_movers.size >= for_donors.size { Arrivals { for_movers } } else { Arrivals { for_donors } }
}

pub fn Arrivals.of_mover(self, rest: Subject, held: Area) -> List<Chance> {
  chances = @for_movers.get(rest) else return []
  chances.filter(each => each.by.meets(held))
}

pub fn Arrivals.of_donor(self, text: Str) -> [Chance] {
  chances = @for_donors.get(text) else return []
  chances
}

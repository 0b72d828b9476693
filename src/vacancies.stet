// Finds the subjects that could take more lines or seals from one kind of document without harm.

import ./comparisons { Side, Subject }
import ./inquiry { Inquiry }
import ./margins { any_rises, margin_of }
import ./market { Market, Offer, Terms, markets_of }
import ./neighbors { blanked, depends_on, is_searched, is_short, text_in }
import ./papers { Kind }
import ./reading { is_accepted, is_well_formed }
import ./rows { Reference, Row }
import ./rules { opposite, rows_on, sums_fit, totals_of_side }
import ./spans { Area }

// For a subject with a blank for one reference, the texts that could fill the blank.
pub type Vacancies { markets: Map<Subject, Market<Filled>> }

type Filled { text: Str }
  claim not @text.is_blank()

pub fn Vacancies.empty() -> Vacancies { Vacancies { markets: Map() } }

pub fn Vacancies.is_empty(self) -> Bool { @markets.is_empty() }

// The blanked subjects that some rows need room in, and whether any of those rows has no count.
pub data Needs { rests: Set<Subject> = Set(), has_uncounted: Bool = false }

pub fn Needs.add(edit self, rest: Subject, count: Int) {
  @rests.add(rest)
  if count == 0 { @has_uncounted = true }
}

// It looks only at what the needs call for, and only at the wanted texts.
pub fn Vacancies.new(
  kind: Kind,
  reference: Reference,
  needs: Needs,
  inquiry: Inquiry,
  is_wanted: pure fn(Str) -> Bool,
) -> Vacancies {
  from inquiry

  if needs.rests.is_empty() { return Vacancies.empty() }
  var offers = Map<Subject, List<Offer<Filled>>>()
  for subject, balance in inquiry.ledger.balances {
    if not is_searched(subject, reference) { continue }
    side = subject.comparison.side_for(kind) else continue
    proof sums_fit(balance, inquiry.ledger.rows, subject)

    // A package or a seal fits only where one is lacking.
    if not needs.has_uncounted
        and not is_short(side, subject.comparison, balance, inquiry.tolerance) {
      continue
    }

    text = text_in(subject, reference)
    if balance.facing(side).rows == 0 or not is_wanted(text) { continue }
    proof has_true_texts(subject, opposite(side), inquiry.ledger.rows)
    rest = blanked(subject, reference)
    if not needs.rests.has(rest) { continue }

    has = margin_of(side, balance, subject.comparison, inquiry.tolerance).safe
    offers.get_or_insert(rest, [])
      .push(Offer { owner: Filled { text }, terms: Terms { has, wants: any_rises } })
  }

  Vacancies { markets: markets_of(offers) }
}

// Returns the texts whose subjects could take one of these rises. It stops once it has `enough`.
pub fn Vacancies.texts(
  self,
  rest: Subject,
  rises: Area,
  enough: Int = Int.max_value(),
) -> List<Str> {
  from self
  claim every text in result { not text.is_blank() }

  market = @markets.get(rest) else return []
  market.partners(Terms { has: any_rises, wants: rises }, enough).map(each => each.text)
}

// A subject that has a row got its texts from that row.
pub proof fn has_true_texts(subject: Subject, side: Side, rows: [Row]) {
  require is_well_formed(rows), rows_on(rows, subject, side) > 0
  claim every reference in Reference.all {
    if depends_on(subject.comparison, reference) { not text_in(subject, reference).is_blank() }
  }

  totals_of_side(rows, subject, side)
  prove every row in rows { is_accepted(row) }
}

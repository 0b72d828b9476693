// Searches for two lines or seals that have each other's values.
//
// What a swap does to one row's subjects depends on the partner's count and weight, and on which
// texts the two have in common. So for each form and each such likeness, every suspect says what it
// wants of a partner, and a market pairs those that want each other.

import ./actions { Correction }
import ./comparisons { Balance, Comparison, Subject, side_of, subject_of }
import ./inquiry { Inquiry }
import ./margins { any_rises }
import ./market { Market, Offer, Terms, markets_of }
import ./papers { Kind }
import ./prospects { Prospect, Prospects }
import ./references { blanked, depends_on }
import ./rows { Reference, Row, has_reference }
import ./spans { Area, Span }
import ./stakes { Holding, Stake, helpful_rises, partner_limits }
import ./swaps { Form, try_swap }
import ./trial { is_worse }
import ./vacancies { Vacancies }

pub fn find_line_swaps(inquiry: Inquiry, prospects: Prospects) -> List<Correction> {
  var swaps = List<Correction>()
  for kind in Kind.all {
    plans = plans_for(kind)
    var suspects = List<Suspect>()
    for at in inquiry.suspects {
      if inquiry.ledger.rows[at].place.kind != kind { continue }
      suspect = suspect_at(at, inquiry)
      if plans.any(plan => not plan.terms_of(suspect).is_empty()) { suspects.push(suspect) }
    }

    for plan in plans { swaps += plan.swaps_among(suspects, inquiry, prospects) }
  }

  swaps
}

type Suspect { at: Size, row: read Row, stakes: List<Stake> }

fn suspect_at(at: Size, inquiry: Inquiry) -> Suspect {
  proved require at < inquiry.ledger.rows.size

  row = inquiry.ledger.rows[at]
  var stakes = List<Stake>()
  for comparison in Comparison.all {
    side = side_of(row, comparison) else continue
    whole = inquiry.ledger.balance(subject_of(row, comparison))
    stakes.push(Stake(comparison, whole, Balance.of(row, side), inquiry.tolerance))
  }

  Suspect { at, row, stakes }
}

type Plan { kind: Kind, form: Form, same: Likeness }

// What two lines have in common, if a text that they swap counts as the same. A seal has nothing in
// common with its partner, since two seals that took each other's place would change nothing.
type Likeness { cargo: Bool = false, old_wagon: Bool = false, new_wagon: Bool = false }

fn plans_for(kind: Kind) -> List<Plan> {
  var plans = List<Plan>()
  for form in Reference.all.map(each => Form.text(each)) + [Form.packages, :grams, :amounts] {
    for cargo in [false, true] {
      for old_wagon in [false, tells_apart(:old_wagon, kind, form)] {
        for new_wagon in [false, tells_apart(:new_wagon, kind, form)] {
          plans.push_unique(Plan { kind, form, same: Likeness { cargo, old_wagon, new_wagon } })
        }
      }
    }
  }

  plans
}

// Returns whether it matters if two lines share this wagon. It doesn't if they swap their other
// one.
fn tells_apart(wagon: Reference, kind: Kind, form: Form) -> Bool {
  has_reference(kind, :line, wagon)
    and (form == :text(wagon) or form is not :text(:old_wagon | :new_wagon))
}

// Returns whether the pair belongs to this plan, and to no other that gives the same papers.
fn Plan.covers(self, one: Row, other: Row) -> Bool {
  if @form == :amounts and (one.packages == other.packages or one.grams == other.grams) {
    return false
  }

  if one.place.part != :line or other.place.part != :line { return @same == Likeness {} }
  @same == Likeness {
    cargo: @is_same(:invoice, one, other) and @is_same(:item, one, other),
    old_wagon: tells_apart(:old_wagon, @kind, @form) and @is_same(:old_wagon, one, other),
    new_wagon: tells_apart(:new_wagon, @kind, @form) and @is_same(:new_wagon, one, other),
  }
}

fn Plan.is_same(self, reference: Reference, one: Row, other: Row) -> Bool {
  @form == :text(reference) or one.text(reference) == other.text(reference)
}

fn Likeness.has(self, reference: Reference) -> Bool {
  match reference {
    :invoice | :item => @cargo
    :old_wagon => @old_wagon
    :new_wagon => @new_wagon
    :seal => false
  }
}

// Returns the texts that the row's partner has to have too.
fn Plan.common_texts(self, row: Row) -> List<Text> {
  Reference.all
    .filter(each => @same.has(each) and @form != :text(each))
    .map(each => copy row.text(each))
}

// A row's subject gets the partner's count or weight in its place, or else just loses the row.
type Effect = nothing | replaces | removes

fn Plan.effect_in(self, comparison: Comparison) -> Effect {
  is_shared = (@same.cargo or comparison.is_whole_load)
    and (comparison.wagon.map(wagon => @same.has(wagon)) else true)
  :text(reference) = @form else return if is_shared { :nothing } else { :replaces }
  if not depends_on(comparison, reference) { return :nothing }
  if is_shared { :replaces } else { :removes }
}

// Returns what a partner needs, for the swap to harm none of the suspect's subjects and mend one.
fn Plan.terms_of(self, suspect: Suspect) -> List<Terms> {
  row = suspect.row
  if not @form.applies_to(row.place) or @form.scope_at(row.place) != :row { return [] }
  if row.place.part != :line and @same != Likeness {} { return [] }

  var held = Holding { packages: row.packages, grams: row.grams }, safe = any_rises
  if @form == :packages {
    held.grams = 0
    safe.grams = Span.only(0)
  }

  if @form == :grams {
    held.packages = 0
    safe.packages = Span.only(0)
  }

  var is_mended = false
  for stake in suspect.stakes {
    match @effect_in(stake.comparison) {
      :replaces => safe = safe.overlap(stake.margin.safe)
      :removes if stake.without == :worse => return []
      :removes if stake.without == :better => is_mended = true
      else => {}
    }
  }

  if @form == :amounts and safe.packages == Span.only(0) { return [] }
  if is_mended { return [held.terms(safe)] }
  helpful_rises(suspect.stakes, safe, each => @effect_in(each) == :replaces)
    .map(rises => held.terms(rises))
}

// Returns the subjects that the suspect would leave in full comparisons, with a blank for its text.
// Its new text has to have room for it in each.
fn Plan.exits_of(self, suspect: Suspect) -> List<Subject> {
  :text(reference) = @form else return []
  suspect.stakes
    .filter(stake => stake.comparison.is_full and @effect_in(stake.comparison) == :removes)
    .map(stake => blanked(subject_of(suspect.row, stake.comparison), reference))
}

fn Plan.swaps_among(
  self,
  suspects: [Suspect],
  inquiry: Inquiry,
  prospects: Prospects,
) -> List<Correction> {
  var groups = Map<List<Text>, List<Offer<Bidder>>>(), exits = Set<Subject>(), texts = Set<Text>()
  for suspect in suspects {
    for terms in @terms_of(suspect) {
      bidder = @bidder(suspect, prospects)
      groups.get_or_insert(@common_texts(suspect.row), []).push(Offer { owner: bidder, terms })
      exits.extend(@exits_of(suspect))
      texts.add(bidder.text)
    }
  }

  vacancies = match @form {
    :text(reference) => Vacancies(@kind, reference, exits, inquiry, text => texts.has(text))
    else => Vacancies.empty()
  }

  var swaps = List<Correction>()
  for _, offers in groups {
    if offers.size < 2 { continue }
    group = Group(offers, are_leaving: not exits.is_empty())
    for own in offers.chunks_by(offer => offer.owner.suspect.at) {
      one = own[0].owner
      for other in group.later_partners(own, @exits_of(one.suspect), vacancies) {
        if not @is_worth_trying(one, other, inquiry, prospects) { continue }
        swaps.push(try_swap(@form, one.suspect.at, other.suspect.at, inquiry) else continue)
      }
    }
  }

  swaps
}

// A suspect in one plan, with the text that it gives, if any, and the prospect of its own subjects.
type Bidder { suspect: read Suspect, text: Str, prospect: Prospect }

fn Plan.bidder(self, suspect: Suspect, prospects: Prospects) -> Bidder {
  from suspect

  var prospect = Prospect {}
  for stake in suspect.stakes {
    if @effect_in(stake.comparison) == :nothing { continue }
    prospect = prospect.plus(prospects.of(subject_of(suspect.row, stake.comparison)))
  }

  text: Str = if @form is :text(reference) { suspect.row.text(reference) } else { "" }
  Bidder { suspect, text, prospect }
}

fn Plan.is_worth_trying(
  self,
  one: Bidder,
  other: Bidder,
  inquiry: Inquiry,
  prospects: Prospects,
) -> Bool {
  if not @covers(one.suspect.row, other.suspect.row) { return false }
  there = @arrival(one.suspect, other.text, inquiry, prospects) else return false
  back = @arrival(other.suspect, one.text, inquiry, prospects) else return false
  one.prospect.plus(other.prospect).plus(there).plus(back).is_hopeful()
}

// Returns the prospect of the subjects that a new text takes the suspect to, apart from its
// partner's. Returns none if it would harm one.
fn Plan.arrival(
  self,
  suspect: Suspect,
  text: Str,
  inquiry: Inquiry,
  prospects: Prospects,
) -> Prospect? {
  :text(reference) = @form else return Prospect {}
  if text == suspect.row.text(reference) { return none }
  moved = suspect.row.with_text(reference, text)
  var prospect = Prospect {}
  for comparison in Comparison.all {
    side = side_of(moved, comparison) else continue
    if @effect_in(comparison) != :removes { continue }
    subject = subject_of(moved, comparison)
    before = inquiry.ledger.balance(subject)
    if is_worse(comparison, before, before.plus(Balance.of(moved, side)), inquiry.tolerance) {
      return none
    }

    prospect = prospect.plus(prospects.of(subject))
  }

  prospect
}

// The bidders that have a plan's texts in common.
type Group { all: Market<Bidder>, by_text: Map<Text, Market<Bidder>> }

fn Group.new(offers: [Offer<Bidder>], are_leaving: Bool) -> Group {
  if not are_leaving { return Group { all: Market.of(offers), by_text: Map() } }
  Group {
    all: Market.of(offers),
    by_text: markets_of(offers.group_by(offer => copy offer.owner.text)),
  }
}

// Returns, once each, the later bidders that suit any of one bidder's offers.
fn Group.later_partners(
  self,
  offers: [Offer<Bidder>],
  exits: [Subject],
  vacancies: Vacancies,
) -> List<Bidder> {
  var found = offers.flat_map(offer => {
    @partners(offer, exits, vacancies).filter(other => other.suspect.at > offer.owner.suspect.at)
  })

  found.sort_by_int(other => other.suspect.at)
  found.dedup_by(other => other.suspect.at)
  found
}

// A partner has to suit the offer's terms, and have a text with room for its row.
fn Group.partners(
  self,
  offer: Offer<Bidder>,
  exits: [Subject],
  vacancies: Vacancies,
) -> List<Bidder> {
  row = offer.owner.suspect.row
  held = if row.place.part == :line { Area.only(row.packages, row.grams) } else { Area.only(1, 0) }
  for limit in partner_limits {
    if exits.is_empty() { break }
    for exit in exits {
      texts = vacancies.texts(exit, held, limit)
      if texts.size < limit { return texts.flat_map(text => @with_text(text, offer.terms)) }
    }

    found = @all.partners(offer.terms, limit)
    if found.size < limit { return found }
  }

  @all.partners(offer.terms)
}

fn Group.with_text(self, text: Str, terms: Terms) -> List<Bidder> {
  from self

  market = @by_text.get(text) else return []
  market.partners(terms)
}

// Searches for two lines or seals that have each other's values.
//
// What a swap does to one row's subjects depends on the partner's count and weight, and on which
// texts the two have in common. So for each form and each such likeness, every suspect says what it
// wants of a partner, and a market pairs those that want each other.

import ./actions { Correction }
import ./comparisons {
  Balance, Comparison, Problem, Subject, is_on_own_subject, side_of, subject_of,
}
import ./edits { is_safe_in }
import ./inquiry { Inquiry }
import ./margins { any_rises }
import ./market { Market, Offer, Terms, drop_outliers, markets_of }
import ./papers { Kind }
import ./references { blanked, depends_on }
import ./rows { Reference, Row, has_reference }
import ./spans { Area, Span }
import ./stakes { Holding, Stake, helpful_rises, partner_limits }
import ./standings { Standings }
import ./swaps { Form, try_swap }
import ./trial { is_worse, rest_is_not_negative }
import ./vacancies { Needs, Vacancies }

pub fn find_line_swaps(inquiry: Inquiry, take standings: Standings) -> List<Correction> {
  claim every each in result { each.action is :swap(_) and is_safe_in(each, inquiry) }

  if standings.are_beyond_lines(inquiry.mismatches.size) { return [] }
  var pairs = Kind.all.flat_map(kind => hopeful_pairs(kind, inquiry, standings))

  // Each swap that's found may beat lesser ones, which then needn't be tried.
  pairs.sort_by_int(pair => -pair.at_most.size)
  var swaps = List<Correction>()
  for pair in pairs {
    if not standings.could_show(pair.at_most) { continue }
    swap = try_swap(pair.form, pair.first, pair.second, inquiry) else continue
    standings.record(swap.explains)
    swaps.push(swap)
  }

  swaps
}

// A swap between two rows, and the positions of all the mismatches that it might clear.
type Pair { form: Form, first: Size, second: Size, at_most: List<Size> }

fn hopeful_pairs(kind: Kind, inquiry: Inquiry, standings: Standings) -> List<Pair> {
  suspects = suspects_on(kind, inquiry)
  var pairs = List<Pair>()
  for form, plans in plans_for(kind).group_by(plan => plan.form) {
    vacancies = vacancies_for(suspects, kind, form, inquiry)
    for plan in plans {
      pairs += plan.pairs_among(suspects, vacancies, inquiry, standings)
    }
  }

  pairs
}

// Returns the rows of one kind that might gain from some swap, if they had the right partner.
fn suspects_on(kind: Kind, inquiry: Inquiry) -> List<Suspect> {
  cargoes = Set.of(inquiry.mismatches.map(each => (each.subject.invoice, each.subject.item)))
  var suspects = List<Suspect>()
  for at in inquiry.suspects_where(place => place.kind == kind) {
    row = inquiry.ledger.rows[at]
    if not cargoes.has((row.invoice, row.item)) and not could_mend_a_load(at, inquiry) { continue }
    stakes = Comparison.all.filter_map(comparison => stake_of(at, comparison, inquiry))
    suspect = Suspect { at, row, stakes }
    if suspect.could_gain() { suspects.push(suspect) }
  }

  suspects
}

// Most suspects are listed only for their wagon's whole load. To mend it, a line has to leave its
// cargo in that wagon, or change that cargo's weight by just as much.
fn could_mend_a_load(line: Size, inquiry: Inquiry) -> Bool {
  proved require line < inquiry.ledger.rows.size

  pairs: [(Comparison, Comparison); 2] = [
    (:old_to_tally, :old_whole_load),
    (:tally_to_new, :new_whole_load),
  ]
  pairs.any(((by_cargo, whole)) => {
    load = stake_of(line, whole, inquiry) else return false
    if load.margin.agreeing.grams.has(0) { return false }
    cargo = stake_of(line, by_cargo, inquiry) else return false
    cargo.without != :worse or cargo.margin.safe.meets(load.margin.agreeing)
  })
}

fn stake_of(at: Size, comparison: Comparison, inquiry: Inquiry) -> Stake? {
  proved require at < inquiry.ledger.rows.size

  row = inquiry.ledger.rows[at]
  side = try side_of(row, comparison)
  whole = inquiry.ledger.balance(subject_of(row, comparison))
  prove inquiry.ledger.rows[at..at + 1] == [row]
  proof is_on_own_subject(row, subject_of(row, comparison), side)
  proof rest_is_not_negative(inquiry.ledger.rows, at, at + 1, subject_of(row, comparison), side)
  Stake(comparison, whole, Balance.of(row, side), inquiry.tolerance)
}

type Suspect { at: Size, row: read Row, stakes: List<Stake> }

// Any swap that mends one of the row's subjects does the same to one of its narrowest.
fn Suspect.could_gain(self) -> Bool {
  has_no_wagon = @row.place.kind is :invoice | :packing_list
  @stakes.any(stake => {
    is_narrowest = stake.comparison.is_full and (has_no_wagon or stake.comparison.wagon is not none)
    is_narrowest
      and (stake.without != :worse
        or not helpful_rises(@stakes, stake.margin.safe, _ => true).is_empty())
  })
}

type Plan { kind: Kind, form: Form, same: Likeness }

// What two lines have in common, if a text that they swap counts as the same. A seal has nothing in
// common with its partner, since two seals that took each other's place would change nothing.
type Likeness { cargo: Bool = false, old_wagon: Bool = false, new_wagon: Bool = false }

fn plans_for(kind: Kind) -> List<Plan> {
  var plans = List<Plan>()
  for form in Reference.all.map(each => Form.text(each)) + [Form.packages, :grams, :amounts] {
    for cargo in [false, true] {
      for old_wagon in [false, tells_apart(:old_wagon, kind, form)] {
        for new_wagon in [false, tells_apart(:new_wagon, kind, form)] {
          plans.push_unique(Plan { kind, form, same: Likeness { cargo, old_wagon, new_wagon } })
        }
      }
    }
  }

  plans
}

// Returns whether it matters if two lines share this wagon. It doesn't if they swap their other
// one.
fn tells_apart(wagon: Reference, kind: Kind, form: Form) -> Bool {
  has_reference(kind, :line, wagon)
    and (form == :text(wagon) or form is not :text(:old_wagon | :new_wagon))
}

// Returns whether the pair belongs to this plan, and to no other that gives the same papers.
fn Plan.covers(self, one: Row, other: Row) -> Bool {
  if @form == :amounts and (one.packages == other.packages or one.grams == other.grams) {
    return false
  }

  if one.place.part != :line or other.place.part != :line { return @same == Likeness {} }
  @same == Likeness {
    cargo: @is_same(:invoice, one, other) and @is_same(:item, one, other),
    old_wagon: tells_apart(:old_wagon, @kind, @form) and @is_same(:old_wagon, one, other),
    new_wagon: tells_apart(:new_wagon, @kind, @form) and @is_same(:new_wagon, one, other),
  }
}

fn Plan.is_same(self, reference: Reference, one: Row, other: Row) -> Bool {
  @form == :text(reference) or one.text(reference) == other.text(reference)
}

fn Likeness.has(self, reference: Reference) -> Bool {
  match reference {
    :invoice | :item => @cargo
    :old_wagon => @old_wagon
    :new_wagon => @new_wagon
    :seal => false
  }
}

// Returns the texts that the row's partner has to have too.
fn Plan.common_texts(self, row: Row) -> List<Text> {
  Reference.all
    .filter(each => @same.has(each) and @form != :text(each))
    .map(each => copy row.text(each))
}

// A row's subject gets the partner's count or weight in its place, or else just loses the row.
type Effect = nothing | replaces | removes

fn Plan.effect_in(self, comparison: Comparison) -> Effect {
  is_shared = (@same.cargo or comparison.is_whole_load)
    and (comparison.wagon.map(wagon => @same.has(wagon)) else true)
  :text(reference) = @form else return if is_shared { :nothing } else { :replaces }
  if not depends_on(comparison, reference) { return :nothing }
  if is_shared { :replaces } else { :removes }
}

// Returns what a partner needs, for the swap to harm none of the suspect's subjects and mend one.
fn Plan.terms_of(self, suspect: Suspect) -> List<Terms> {
  row = suspect.row
  if not @form.applies_to(row.place) or @form.scope_at(row.place) != :row { return [] }
  if row.place.part != :line and @same != Likeness {} { return [] }

  var held = Holding { packages: row.packages, grams: row.grams }, safe = any_rises
  if @form == :packages {
    held.grams = 0
    safe.grams = Span.only(0)
  }

  if @form == :grams {
    held.packages = 0
    safe.packages = Span.only(0)
  }

  var is_mended = false
  for stake in suspect.stakes {
    match @effect_in(stake.comparison) {
      :replaces => safe = safe.overlap(stake.margin.safe)
      :removes if stake.without == :worse => return []
      :removes if stake.without == :better => is_mended = true
      else => {}
    }
  }

  if @form == :amounts and safe.packages == Span.only(0) { return [] }
  if is_mended { return [held.terms(safe)] }
  helpful_rises(suspect.stakes, safe, each => @effect_in(each) == :replaces)
    .map(rises => held.terms(rises))
}

// Returns the subjects that the suspect would leave in full comparisons, with a blank for its text.
// Its new text has to have room for it in each.
fn Plan.exits_of(self, suspect: Suspect) -> List<Subject> {
  :text(reference) = @form else return []
  suspect.stakes
    .filter(stake => @is_exit(stake))
    .map(stake => blanked(subject_of(suspect.row, stake.comparison), reference))
}

fn Plan.is_exit(self, stake: Stake) -> Bool {
  stake.comparison.is_full and @effect_in(stake.comparison) == :removes
}

type Bid = Offer<read Suspect>

fn Plan.pairs_among(
  self,
  suspects: [Suspect],
  vacancies: Vacancies,
  inquiry: Inquiry,
  standings: Standings,
) -> List<Pair> {
  var pairs = List<Pair>()
  for _, bids in @bids_of(suspects, vacancies).group_by(bid => @common_texts(bid.owner.row)) {
    if bids.all(bid => bid.owner.at == bids[0].owner.at) { continue }
    group = Group(bids, self)
    for own in bids.chunks_by(bid => bid.owner.at) {
      one = own[0].owner
      for other in group.later_partners(own, @exits_of(one), vacancies) {
        if not @covers(one.row, other.row) { continue }
        there = @might_clear(one, other.row, inquiry) else continue
        at_most = there + (@might_clear(other, one.row, inquiry) else continue)
        if not standings.could_show(at_most) { continue }
        pairs.push(Pair { form: @form, first: one.at, second: other.at, at_most })
      }
    }
  }

  pairs
}

// It leaves out the bids that plainly have no partner.
fn Plan.bids_of(self, suspects: [Suspect], vacancies: Vacancies) -> List<Bid> {
  from suspects

  var bids = List<Bid>()
  for suspect in suspects {
    if vacancies.is_empty() and suspect.stakes.any(stake => @is_exit(stake)) { continue }
    for terms in @terms_of(suspect) { bids.push(Offer { owner: suspect, terms }) }
  }

  drop_outliers(edit bids)
  bids
}

fn vacancies_for(suspects: [Suspect], kind: Kind, form: Form, inquiry: Inquiry) -> Vacancies {
  :text(reference) = form else return Vacancies.empty()
  var needs = Needs {}, texts = Set<Text>()
  for suspect in suspects {
    if form.scope_at(suspect.row.place) != :row { continue }
    for stake in suspect.stakes {
      if stake.without == :worse or not stake.comparison.is_full { continue }
      if not depends_on(stake.comparison, reference) { continue }
      needs.add(blanked(subject_of(suspect.row, stake.comparison), reference), stake.held.packages)
      texts.add(suspect.row.text(reference))
    }
  }

  Vacancies(kind, reference, needs, inquiry, text => texts.has(text))
}

// Returns the positions of the mismatches that the suspect's half of a swap might clear. Returns
// none if its new text would make one worse.
fn Plan.might_clear(self, suspect: Suspect, donor: Row, inquiry: Inquiry) -> List<Size>? {
  row = suspect.row
  instead = Holding {
    packages: if @form == :grams { row.packages } else { donor.packages },
    grams: if @form == :packages { row.grams } else { donor.grams },
  }

  var found = List<Size>()
  for stake in suspect.stakes {
    comparison = stake.comparison
    match @effect_in(comparison) {
      :nothing => {}
      :replaces => {
        mended = stake.mended_by(instead)
        if not mended.is_empty() {
          found += inquiry.positions_in(subject_of(row, comparison), mended)
        }
      }
      :removes => {
        found += try met_on_arrival(@form.give(row, donor), comparison, inquiry)
        if stake.without == :better {
          found += inquiry.positions_in(subject_of(row, comparison), Problem.all)
        }
      }
    }
  }

  found
}

fn met_on_arrival(row: Row, comparison: Comparison, inquiry: Inquiry) -> List<Size>? {
  subject = subject_of(row, comparison)
  before = inquiry.ledger.balance(subject)
  after = before.plus(Balance.of(row, try side_of(row, comparison)))
  if is_worse(comparison, before, after, inquiry.tolerance) { return none }
  problems = Problem.all.filter(problem => before.gap(comparison, problem, inquiry.tolerance) > 0)
  inquiry.positions_in(subject, problems)
}

// The bids of the suspects that have a plan's texts in common, and the same by the text that they
// give.
type Group { all: Market<read Suspect>, by_text: Map<Text, Market<read Suspect>> }

fn Group.new(bids: [Bid], plan: Plan) -> Group {
  from bids

  all = Market.of(bids)
  :text(reference) = plan.form else return Group { all, by_text: Map() }
  Group { all, by_text: markets_of(bids.group_by(bid => copy bid.owner.row.text(reference))) }
}

// Returns, once each, the later suspects that suit any of one suspect's bids.
fn Group.later_partners(
  self,
  bids: [Bid],
  exits: [Subject],
  vacancies: Vacancies,
) -> List<read Suspect> {
  from self, bids

  var found = bids.flat_map(bid => {
    @partners(bid, exits, vacancies).filter(other => other.at > bid.owner.at)
  })

  found.sort_by_int(other => other.at)
  found.dedup_by(other => other.at)
  found
}

// A partner has to suit the bid's terms, and have a text with room for its row.
fn Group.partners(self, bid: Bid, exits: [Subject], vacancies: Vacancies) -> List<read Suspect> {
  from self

  if exits.is_empty() { return @all.partners(bid.terms) }
  row = bid.owner.row
  held = if row.place.part == :line { Area.only(row.packages, row.grams) } else { Area.only(1, 0) }
  for limit in partner_limits {
    for exit in exits {
      texts = vacancies.texts(exit, held, limit)
      if texts.size < limit { return texts.flat_map(text => @with_text(text, bid.terms)) }
    }

    found = @all.partners(bid.terms, limit)
    if found.size < limit { return found }
  }

  @all.partners(bid.terms)
}

fn Group.with_text(self, text: Str, terms: Terms) -> List<read Suspect> {
  from self

  market = @by_text.get(text) else return []
  market.partners(terms)
}

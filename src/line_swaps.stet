// Searches for two lines or seals that have each other's values. swap_search.stet has the outline.
//
// What a swap does to one row's subjects depends on the partner's count and weight, and on which
// texts the two have in common. So there's a plan for each form and each such likeness. Under each,
// every suspect says what it wants of a partner, and a market pairs those that want each other.

part prospects

import ./chances { Arrivals, Chance, Relocations, most_for_one_row }
import ./comparisons {
  Balance, Comparison, Problem, Subject, is_on_own_subject, side_of, subject_of,
}
import ./contest { Hope, Judge, LineRank, Pair }
import ./inquiry { Inquiry }
import ./margins { any_rises }
import ./market { Market, Offer, Terms, drop_outliers, markets_of }
import ./neighbors { blanked, depends_on }
import ./papers { Kind }
import ./rows { Reference, Row, has_reference }
import ./spans { Area, Span }
import ./stakes { Holding, Stake, helpful_rises }
import ./swaps { Form }
import ./trial { is_worse, rest_is_not_negative }
import ./turns { Entrant, Partners, Pass, Reach, glance, take_turn }
import ./vacancies { Needs, Vacancies }

pub fn enter_line_swaps(inquiry: Inquiry, edit judge: any Judge) {
  for kind in Kind.all {
    suspects = suspects_on(kind, inquiry)
    for form, plans in plans_for(kind).group_by(plan => plan.form) {
      relocations = relocations_of_rows(suspects, kind, form, inquiry)

      // A plan also meets the pairs that have more in common than it asks for. Once their own plan
      // has tried them, the standings rule most of them out.
      for plan in reverse plans { plan.search(suspects, relocations, inquiry, edit judge) }
    }
  }
}

// Returns the rows of one kind that might gain from some swap, if they had the right partner.
fn suspects_on(kind: Kind, inquiry: Inquiry) -> List<Suspect> {
  cargoes = Set.of(inquiry.mismatches.map(each => (each.subject.invoice, each.subject.item)))
  var suspects = List<Suspect>()
  for at in inquiry.suspects_where(place => place.kind == kind) {
    row = inquiry.ledger.rows[at]
    if not cargoes.has((row.invoice, row.item)) and not could_mend_a_load(at, inquiry) { continue }
    stakes = Comparison.all.filter_map(comparison => stake_of(at, comparison, inquiry))
    suspect = Suspect { at, row, stakes }
    if suspect.could_gain() { suspects.push(suspect) }
  }

  suspects
}

// Most suspects are listed only for their wagon's whole load. To mend it, a line has to leave its
// cargo in that wagon, or change that cargo's weight by just as much.
fn could_mend_a_load(line: Size, inquiry: Inquiry) -> Bool {
  proved require line < inquiry.ledger.rows.size

  pairs: [(Comparison, Comparison); 2] = [
    (:old_to_tally, :old_whole_load),
    (:tally_to_new, :new_whole_load),
  ]
  pairs.any(((by_cargo, whole)) => {
    load = stake_of(line, whole, inquiry) else return false
    if load.margin.agreeing.grams.has(0) { return false }
    cargo = stake_of(line, by_cargo, inquiry) else return false
    cargo.without != :worse or cargo.margin.safe.meets(load.margin.agreeing)
  })
}

fn stake_of(at: Size, comparison: Comparison, inquiry: Inquiry) -> Stake? {
  proved require at < inquiry.ledger.rows.size

  row = inquiry.ledger.rows[at]
  side = try side_of(row, comparison)
  whole = inquiry.ledger.balance(subject_of(row, comparison))
  prove inquiry.ledger.rows[at..at + 1] == [row]
  proof is_on_own_subject(row, subject_of(row, comparison), side)
  proof rest_is_not_negative(inquiry.ledger.rows, at, at + 1, subject_of(row, comparison), side)
  Stake(comparison, whole, Balance.of(row, side), inquiry.tolerance)
}

// A line or a seal that a discrepancy lists, with its position among the rows.
type Suspect { at: Size, row: read Row, stakes: List<Stake> }

// Any swap that mends one of the row's subjects does the same to one of its narrowest.
fn Suspect.could_gain(self) -> Bool {
  has_no_wagon = @row.place.kind is :invoice | :packing_list
  @stakes.any(stake => {
    is_narrowest = stake.comparison.is_full and (has_no_wagon or stake.comparison.wagon is not none)
    is_narrowest
      and (stake.without != :worse
        or not helpful_rises(@stakes, stake.margin.safe, _ => true).is_empty())
  })
}

// One search, for the swaps of one form between rows that have just the `same` texts in common.
type Plan { kind: Kind, form: Form, same: Likeness, number: Size }

// What two lines have in common, if a text that they swap counts as the same. A seal has nothing in
// common with its partner, since two seals that took each other's place would change nothing.
type Likeness { cargo: Bool = false, old_wagon: Bool = false, new_wagon: Bool = false }

fn plans_for(kind: Kind) -> List<Plan> {
  var plans = List<Plan>()
  for form in Reference.all.map(each => Form.text(each)) + [Form.packages, :grams, :amounts] {
    for cargo in [false, true] {
      for old_wagon in [false, tells_apart(:old_wagon, kind, form)] {
        for new_wagon in [false, tells_apart(:new_wagon, kind, form)] {
          same = Likeness { cargo, old_wagon, new_wagon }
          if plans.any(plan => plan.form == form and plan.same == same) { continue }
          plans.push(Plan { kind, form, same, number: plans.size })
        }
      }
    }
  }

  plans
}

// Returns whether it matters if two lines share this wagon. It doesn't if they swap their other
// one.
fn tells_apart(wagon: Reference, kind: Kind, form: Form) -> Bool {
  has_reference(kind, :line, wagon)
    and (form == :text(wagon) or form is not :text(:old_wagon | :new_wagon))
}

// Returns whether the pair belongs to this plan, and to no other that gives the same papers.
fn Plan.covers(self, one: Row, other: Row) -> Bool {
  if @form == :amounts and (one.packages == other.packages or one.grams == other.grams) {
    return false
  }

  if one.place.part != :line or other.place.part != :line { return @same == Likeness {} }
  @same == Likeness {
    cargo: @is_same(:invoice, one, other) and @is_same(:item, one, other),
    old_wagon: tells_apart(:old_wagon, @kind, @form) and @is_same(:old_wagon, one, other),
    new_wagon: tells_apart(:new_wagon, @kind, @form) and @is_same(:new_wagon, one, other),
  }
}

// Two lines that swap a wagon count as sharing it, so in the other plans, one of the rows is a
// seal.
fn Plan.needs_a_seal(self) -> Bool {
  @form is :text(wagon) and wagon is :old_wagon | :new_wagon and not @same.has(wagon)
}

fn Plan.is_same(self, reference: Reference, one: Row, other: Row) -> Bool {
  @form == :text(reference) or one.text(reference) == other.text(reference)
}

fn Likeness.has(self, reference: Reference) -> Bool {
  match reference {
    :invoice | :item => @cargo
    :old_wagon => @old_wagon
    :new_wagon => @new_wagon
    :seal => false
  }
}

// Returns the texts that the row's partner has to have too.
fn Plan.common_texts(self, row: Row) -> List<Text> {
  Reference.all
    .filter(each => @same.has(each) and @form != :text(each))
    .map(each => copy row.text(each))
}

// A row's subject gets the partner's count or weight in its place, or else just loses the row.
type Effect = nothing | replaces | removes

fn Plan.effect_in(self, comparison: Comparison) -> Effect {
  is_shared = (@same.cargo or comparison.is_whole_load)
    and (comparison.wagon.map(wagon => @same.has(wagon)) else true)
  :text(reference) = @form else return if is_shared { :nothing } else { :replaces }
  if not depends_on(comparison, reference) { return :nothing }
  if is_shared { :replaces } else { :removes }
}

// Returns what the row would bring to a subject of its partner's.
fn Plan.holding_of(self, row: Row) -> Holding {
  Holding {
    packages: if @form == :grams { 0 } else { row.packages },
    grams: if @form == :packages { 0 } else { row.grams },
  }
}

// Returns what a partner needs, for the swap to harm none of the suspect's subjects and mend one.
fn Plan.terms_of(self, suspect: Suspect) -> List<Terms> {
  row = suspect.row
  if not @form.applies_to(row.place) or @form.scope_at(row.place) != :row { return [] }
  if row.place.part != :line and @same != Likeness {} { return [] }

  held = @holding_of(row)
  var safe = any_rises
  if @form == :packages { safe.grams = Span.only(0) }
  if @form == :grams { safe.packages = Span.only(0) }

  var is_mended = false
  for stake in suspect.stakes {
    match @effect_in(stake.comparison) {
      :replaces => safe = safe.overlap(stake.margin.safe)
      :removes if stake.without == :worse => return []
      :removes if stake.without == :better => is_mended = true
      else => {}
    }
  }

  if @form == :amounts and safe.packages == Span.only(0) { return [] }
  if is_mended { return [held.terms(safe)] }
  helpful_rises(suspect.stakes, safe, each => @effect_in(each) == :replaces)
    .map(rises => held.terms(rises))
}

// Returns the subjects that the suspect would leave in full comparisons, with a blank for its text.
// Its new text has to have room for it in each.
fn Plan.exits_of(self, suspect: Suspect) -> List<Subject> {
  :text(reference) = @form else return []
  suspect.stakes
    .filter(stake => @is_exit(stake))
    .map(stake => blanked(subject_of(suspect.row, stake.comparison), reference))
}

fn Plan.is_exit(self, stake: Stake) -> Bool {
  stake.comparison.is_full and @effect_in(stake.comparison) == :removes
}

type Bid = Offer<read Suspect>

fn Plan.search(
  self,
  suspects: [Suspect],
  relocations: Relocations,
  inquiry: Inquiry,
  edit judge: any Judge,
) {
  Relocations { vacancies, arrivals } = relocations
  for _, bids in @bids_of(suspects, vacancies).group_by(bid => @common_texts(bid.owner.row)) {
    var prospects =
      @paired_among(bids, vacancies).map(suspect => @prospect_of(suspect, arrivals, inquiry))
    if prospects.is_empty() { continue }
    group = Group(prospects.flat_map(each => copy each.bids), self)
    turns = Turns { plan: self, group, group_start: bids[0].owner.at, relocations, inquiry }

    // Each swap that's found may beat lesser ones, which then needn't be looked for.
    prospects.sort_by_int(prospect => -prospect.most())
    var finished = Set<Size>()
    for prospect in prospects { turns.enter_swaps_of(prospect, edit finished, edit judge) }
  }
}

// Returns the suspects that may have a partner. On most papers, few do.
fn Plan.paired_among(self, bids: [Bid], vacancies: Vacancies) -> List<read Suspect> {
  from bids

  if bids.all(bid => bid.owner.at == bids[0].owner.at) { return [] }
  if @lacks_a_second(:old_wagon, bids) or @lacks_a_second(:new_wagon, bids) { return [] }
  group = Group(bids, self)
  var paired = bids.filter(bid => {
    not group.partners(bid, @exits_of(bid.owner), vacancies, glance).found.is_empty()
  })

  paired.dedup_by(bid => bid.owner.at)
  paired.map(bid => bid.owner)
}

// Returns whether the plan is for lines of two different wagons, and the bids are all from one.
fn Plan.lacks_a_second(self, wagon: Reference, bids: [Bid]) -> Bool {
  if not tells_apart(wagon, @kind, @form) or @same.has(wagon) { return false }
  bids.all(bid => {
    bid.owner.row.place.part == :line and @is_same(wagon, bid.owner.row, bids[0].owner.row)
  })
}

// It leaves out the bids that plainly have no partner.
fn Plan.bids_of(self, suspects: [Suspect], vacancies: Vacancies) -> List<Bid> {
  from suspects

  var bids = List<Bid>()
  for suspect in suspects {
    if vacancies.is_empty() and suspect.stakes.any(stake => @is_exit(stake)) { continue }
    for terms in @terms_of(suspect) { bids.push(Offer { owner: suspect, terms }) }
  }

  drop_outliers(edit bids)
  bids
}

fn relocations_of_rows(
  suspects: [Suspect],
  kind: Kind,
  form: Form,
  inquiry: Inquiry,
) -> Relocations {
  from inquiry

  :text(reference) = form else return Relocations {}
  var needs = Needs {}, texts = Set<Text>()
  for suspect in suspects {
    if form.scope_at(suspect.row.place) != :row { continue }
    for stake in suspect.stakes {
      if stake.without == :worse or not stake.comparison.is_full { continue }
      if not depends_on(stake.comparison, reference) { continue }
      needs.add(blanked(subject_of(suspect.row, stake.comparison), reference), stake.held.packages)
      texts.add(suspect.row.text(reference))
    }
  }

  Relocations(kind, reference, needs, texts, inquiry)
}

// Returns the positions of the mismatches that the suspect's half of a swap might clear. Returns
// none if its new text would make one worse.
fn Plan.might_clear(self, suspect: Suspect, donor: Row, inquiry: Inquiry) -> List<Size>? {
  row = suspect.row
  instead = Holding {
    packages: if @form == :grams { row.packages } else { donor.packages },
    grams: if @form == :packages { row.grams } else { donor.grams },
  }

  var found = List<Size>()
  for stake in suspect.stakes {
    comparison = stake.comparison
    match @effect_in(comparison) {
      :nothing => {}
      :replaces => {
        mended = stake.mended_by(instead)
        if not mended.is_empty() {
          found += inquiry.positions_in(subject_of(row, comparison), mended)
        }
      }
      :removes => {
        found += try met_on_arrival(@form.give(row, donor), comparison, inquiry)
        if stake.without == :better {
          found += inquiry.positions_in(subject_of(row, comparison), Problem.all)
        }
      }
    }
  }

  found
}

fn met_on_arrival(row: Row, comparison: Comparison, inquiry: Inquiry) -> List<Size>? {
  subject = subject_of(row, comparison)
  before = inquiry.ledger.balance(subject)
  after = before.plus(Balance.of(row, try side_of(row, comparison)))
  if is_worse(comparison, before, after, inquiry.tolerance) { return none }
  inquiry.mismatches_of(subject, before)
}

// The bids of the suspects that have a plan's texts in common, and the same by the text that they
// give. The seals' bids are also kept apart, if a line can swap only with one of those.
type Group {
  all: Market<read Suspect>,
  by_text: Map<Text, Market<read Suspect>>,
  seals: Market<read Suspect>?,
}

fn Group.new(bids: [Bid], plan: Plan) -> Group {
  from bids

  var group = Group { all: Market.of(bids), by_text: Map(), seals: none }
  :text(reference) = plan.form else return group
  if not bids.any(bid => bid.owner.stakes.any(stake => plan.is_exit(stake))) { return group }
  group.by_text = markets_of(bids.group_by(bid => copy bid.owner.row.text(reference)))
  if plan.needs_a_seal() {
    group.seals = Market.of(bids.filter(bid => bid.owner.row.place.part != :line))
  }

  group
}

// A partner has to suit the bid's terms, and have a text with room for its row at each exit. Each
// of those is one way to find them.
fn Group.partners(
  self,
  bid: Bid,
  exits: [Subject],
  vacancies: Vacancies,
  pass: Pass,
) -> Partners<read Suspect> {
  from self

  row = bid.owner.row
  is_line = row.place.part == :line
  held = if is_line { Area.only(row.packages, row.grams) } else { Area.only(1, 0) }
  market = if is_line and @seals is some(seals) { seals } else { @all }
  by_terms = market.partners(bid.terms, pass.limit, pass.at_least)
  if by_terms.is_empty() { return Partners { found: [], are_all: true } }

  // Any one way may start with many false partners, so the sample has some from each.
  var sample = copy by_terms.first_items(pass.sample_size())
  for exit in exits {
    texts = vacancies.texts(exit, held, pass.limit)
    tried = texts.first_items(if texts.size < pass.limit { texts.size } else { pass.sample_size() })
    found = @with_texts(tried, bid.terms, pass)
    if max(texts.size, found.size) < pass.limit { return Partners { found, are_all: true } }
    sample.extend(found.first_items(pass.sample_size()))
  }

  are_all = by_terms.size < pass.limit
  Partners { found: if are_all { by_terms } else { sample }, are_all }
}

fn Group.with_texts(self, texts: [Str], terms: Terms, pass: Pass) -> List<read Suspect> {
  from self

  var found = List<read Suspect>()
  for text in texts {
    if found.size >= pass.limit { break }
    market = @by_text.get(text) else continue
    found += market.partners(terms, pass.limit, pass.at_least)
  }

  found
}

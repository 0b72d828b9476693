// Searches for two documents that have each other's heading, or each other's list of seals. Either
// way, all of a block's rows move to the other block's invoice or wagon.

import ./actions { Correction }
import ./comparisons { Comparison, Subject, subject_of }
import ./edits { is_safe_in }
import ./inquiry { Inquiry }
import ./ledger { Ledger }
import ./market { Market, Offer, markets_of }
import ./papers { Kind, max_rows }
import ./pieces { Piece, Scope, pieces_at }
import ./references { blanked, depends_on }
import ./rows { Reference, Row }
import ./rules { sums_fit }
import ./spans { Area }
import ./stakes { Stake, helpful_rises, partner_limits }
import ./swaps { Form, try_swap }
import ./trial { rest_is_not_negative }
import ./vacancies { Needs, Vacancies }

pub fn find_document_swaps(inquiry: Inquiry) -> List<Correction> {
  claim every each in result { each.action is :swap(_) and is_safe_in(each, inquiry) }

  swaps_among(:invoice, :invoice, :text(:invoice), inquiry)
    + swaps_among(:packing_list, :invoice, :text(:invoice), inquiry)
    + swaps_among(:old_note, :old_wagon, :text(:old_wagon), inquiry)
    + swaps_among(:old_note, :old_wagon, :seals, inquiry)
    + swaps_among(:new_note, :new_wagon, :text(:new_wagon), inquiry)
    + swaps_among(:new_note, :new_wagon, :seals, inquiry)
}

// A document or its seals, with a stake in each subject that has its heading. The keys have a blank
// for that heading, so two blocks take each other's place wherever they have the same key.
type Block { start: Size, rows: [Row], heading: Text, stakes: Map<Subject, Stake> }
  claim @start <= max_rows

fn swaps_among(kind: Kind, heading: Reference, form: Form, inquiry: Inquiry) -> List<Correction> {
  claim every each in result { each.action is :swap(_) and is_safe_in(each, inquiry) }

  rows = inquiry.ledger.rows
  suspects = inquiry.suspects_where(place => place.kind == kind and form.applies_to(place))
  scope: Scope = if form == :seals { :part } else { :document }
  pieces = unpinned(pieces_at(suspects, scope, rows), inquiry)
  if Set.of(pieces.map(piece => copy rows[piece.start].text(heading))).size < 2 { return [] }
  blocks = pieces.map(piece => block_of(piece, heading, inquiry))
  index = Index(blocks, kind, heading, inquiry)

  var swaps = List<Correction>()
  for block in blocks {
    for other in index.later_partners(block) {
      if not block.gains_from(other) or not other.gains_from(block) { continue }
      if form == :seals and is_one_seal_swap(block, other, inquiry) { continue }
      swaps.push(try_swap(form, block.start, other.start, inquiry) else continue)
    }
  }

  swaps
}

// Most notes are pinned to their wagon by a seal that agrees, and that no other note could replace.
fn unpinned(pieces: [Piece], inquiry: Inquiry) -> List<Piece> {
  proved require every piece in pieces { piece.start < piece.end <= inquiry.ledger.rows.size }
  claim every piece in result { pieces.has(piece) }

  rows = inquiry.ledger.rows
  var seen = Set<Text>(), repeated = Set<Text>()
  for piece in pieces {
    for row in rows[piece.start..piece.end] {
      if row.place.part == :line { continue }
      if seen.has(row.seal) { repeated.add(row.seal) } else { seen.add(row.seal) }
    }
  }

  pieces.filter(piece => rows[piece.start..piece.end].all(row => {
    if row.place.part == :line or repeated.has(row.seal) { return true }
    seals: Comparison = if row.place.part == :old_seal { :old_seals } else { :new_seals }
    not inquiry.ledger.balance(subject_of(row, seals)).agrees(seals, inquiry.tolerance)
  }))
}

fn block_of(piece: Piece, heading: Reference, inquiry: Inquiry) -> Block {
  proved require piece.start < piece.end <= inquiry.ledger.rows.size

  rows = inquiry.ledger.rows[piece.start..piece.end]
  own = Ledger.of(rows)
  var stakes = Map<Subject, Stake>()
  for subject, part in own.balances {
    if not depends_on(subject.comparison, heading) { continue }
    whole = inquiry.ledger.balance(subject)
    proof sums_fit(part, rows, subject)
    proof rest_is_not_negative(inquiry.ledger.rows, piece.start, piece.end, subject, :earlier)
    proof rest_is_not_negative(inquiry.ledger.rows, piece.start, piece.end, subject, :later)
    stakes[blanked(subject, heading)] = Stake(subject.comparison, whole, part, inquiry.tolerance)
  }

  Block { start: piece.start, rows, heading: rows[0].text(heading), stakes }
}

// Returns whether a swap would harm none of the block's own subjects, and mend one.
fn Block.gains_from(self, other: Block) -> Bool {
  var has_gained = false
  for rest, stake in @stakes {
    outcome = if other.stakes.get(rest) is some(theirs) {
      stake.given(theirs.held)
    } else {
      stake.without
    }

    if outcome == :worse { return false }
    if outcome == :better { has_gained = true }
  }

  has_gained
}

// Returns whether swapping two seals is allowed, and gives the same papers as swapping their lists.
fn is_one_seal_swap(one: Block, other: Block, inquiry: Inquiry) -> Bool {
  if one.rows.size != other.rows.size { return false }
  var differing = List<(Size, Size)>()
  for index, row in one.rows {
    if row.seal != other.rows[index].seal {
      differing.push((one.start + index, other.start + index))
    }
  }

  differing is [(first, second)] and try_swap(:text(:seal), first, second, inquiry) is not none
}

type Index {
  by_holding: Map<Subject, Market<read Block>>,
  by_heading: Map<Text, List<read Block>>,
  vacancies: Vacancies,
}

fn Index.new(blocks: [Block], kind: Kind, heading: Reference, inquiry: Inquiry) -> Index {
  var offers = Map<Subject, List<Offer<read Block>>>(), by_heading = Map<Text, List<read Block>>()
  var needs = Needs {}
  for block in blocks {
    by_heading.get_or_insert(block.heading, []).push(block)
    for rest, stake in block.stakes {
      offers.get_or_insert(rest, [])
        .push(Offer { owner: block, terms: stake.held.terms(stake.margin.safe) })
      if stake.without != :worse and rest.comparison.is_full {
        needs.add(rest, stake.held.packages)
      }
    }
  }

  vacancies = Vacancies(kind, heading, needs, inquiry, text => by_heading.has(text))
  Index { by_holding: markets_of(offers), by_heading, vacancies }
}

// Returns, once each, the blocks after this one that it might gain from.
fn Index.later_partners(self, block: Block) -> List<read Block> {
  var found = @partners(block).filter(other => other.start > block.start)
  found.sort_by(other => other.start)
  found.dedup_by(other => other.start)
  found
}

// A partner has to be harmless to every stake, and to help some stake. Either test will do here.
fn Index.partners(self, block: Block) -> List<read Block> {
  for limit in partner_limits {
    for rest, stake in block.stakes {
      if rest.comparison.is_full and @takers(rest, stake, [stake.margin.safe], limit) is some(few) {
        return few
      }
    }

    if @helpers(block, limit) is some(few) { return few }
  }

  @by_heading.values().flat_map(blocks => copy blocks)
}

fn Index.helpers(self, block: Block, limit: Int) -> List<read Block>? {
  var found = List<read Block>()
  for rest, stake in block.stakes {
    found += try @takers(rest, stake, helpful_rises([stake], stake.margin.safe, _ => true), limit)
    if found.size >= limit { return none }
  }

  found
}

// Returns the blocks that would give the stake one of these rises, and those whose headings have
// room for its rows, if they can be spared. Returns none if it reaches the limit.
fn Index.takers(self, rest: Subject, stake: Stake, rises: [Area], limit: Int) -> List<read Block>? {
  var found = List<read Block>()
  if @by_holding.get(rest) is some(market) {
    for area in rises { found += market.partners(stake.held.terms(area), limit) }
  }

  if stake.without != :worse {
    headings = @vacancies.texts(rest, stake.held.area(), limit)
    if headings.size >= limit { return none }
    for heading in headings { found.extend(@by_heading.get(heading) else continue) }
  }

  if found.size < limit { found } else { none }
}

// Searches for two documents that have each other's heading, or each other's list of seals. Either
// way, all of a block's rows move to the other block's invoice or wagon. swap_search.stet has the
// outline.

import ./chances { Arrivals, Relocations, most_for_one_row }
import ./comparisons { Comparison, Subject, subject_of }
import ./contest { Hope, Judge, Pair }
import ./inquiry { Inquiry }
import ./ledger { Ledger }
import ./market { Market, Offer, Terms, markets_of }
import ./neighbors { blanked, depends_on }
import ./papers { Kind, max_rows }
import ./pieces { Piece, Scope, pieces_at }
import ./rows { Reference, Row }
import ./rules { sums_fit }
import ./spans { Area }
import ./stakes { Stake, helpful_rises }
import ./swaps { Form, try_swap }
import ./trial { rest_is_not_negative }
import ./turns { Entrant, Partners, Pass, Reach, take_turn }
import ./vacancies { Needs, Vacancies }

table Search    | kind: Kind    | heading: Reference | form: Form {
  invoices      | :invoice      | :invoice           | :text(:invoice)
  packing_lists | :packing_list | :invoice           | :text(:invoice)
  old_wagons    | :old_note     | :old_wagon         | :text(:old_wagon)
  old_seals     | :old_note     | :old_wagon         | :seals
  new_wagons    | :new_note     | :new_wagon         | :text(:new_wagon)
  new_seals     | :new_note     | :new_wagon         | :seals
}

pub fn enter_document_swaps(inquiry: Inquiry, edit judge: any Judge) {
  for search in Search.all { search.run(inquiry, edit judge) }
}

// A document or its seals, with a stake in each subject that has its heading. The keys have a blank
// for that heading, so two blocks take each other's place wherever they have the same key.
type Block {
  start: Size,
  rows: [Row],
  heading: Text,
  stakes: Map<Subject, Stake>,

  // The positions of those subjects' mismatches.
  mismatches: List<Size>,

  // The most that its half of a swap could clear.
  most: Size = 0,
}
  claim @start <= max_rows

fn Search.run(self, inquiry: Inquiry, edit judge: any Judge) {
  (kind, heading, form) = (@kind, @heading, @form)
  rows = inquiry.ledger.rows
  suspects = inquiry.suspects_where(place => place.kind == kind and form.applies_to(place))
  scope: Scope = if form == :seals { :part } else { :document }
  pieces = unpinned(pieces_at(suspects, scope, rows), inquiry)
  if Set.of(pieces.map(piece => copy rows[piece.start].text(heading))).size < 2 { return }
  var blocks = pieces.map(piece => block_of(piece, heading, inquiry))
  relocations = relocations_of_blocks(blocks, kind, heading, inquiry)
  for edit block in blocks { block.most = block.reach(relocations.arrivals).most }

  // Each swap that's found may beat lesser ones, which then needn't be looked for.
  blocks.sort_by_int(block => -block.most)
  index = Index(blocks, relocations.vacancies)
  for block in blocks {
    @enter_swaps_of(block, index, relocations.arrivals, inquiry, edit judge)
  }
}

fn Search.enter_swaps_of(
  self,
  block: Block,
  index: Index,
  arrivals: Arrivals,
  inquiry: Inquiry,
  edit judge: any Judge,
) {
  var seen = Set.of([block.start])
  _ = take_turn(
    block.reach(arrivals),
    edit judge,
    pass => index.partners(block, pass),
    (other, so_far) => {
      if seen.has(other.start) { return none }
      seen.add(other.start)
      @propose(block, other, arrivals, inquiry, so_far)
    },
  )
}

fn Search.propose(
  self,
  one: Block,
  other: Block,
  arrivals: Arrivals,
  inquiry: Inquiry,
  judge: any Judge,
) -> Entrant? {
  early = if one.start < other.start { one } else { other }
  late = if one.start < other.start { other } else { one }
  pair = Pair { form: @form, first: early.start, second: late.start }
  if judge.has(pair) or not one.gains_from(other) or not other.gains_from(one) { return none }
  if @form == :seals and is_one_seal_swap(early, late, inquiry) { return none }
  at_most = one.reach(arrivals).positions + other.reach(arrivals).positions
  Entrant { pair, hope: Hope { at_most, rank: :documents(Int(self)) } }
}

fn relocations_of_blocks(
  blocks: [Block],
  kind: Kind,
  heading: Reference,
  inquiry: Inquiry,
) -> Relocations {
  from inquiry

  var needs = Needs {}
  for block in blocks {
    for rest, stake in block.stakes {
      if stake.without != :worse and rest.comparison.is_full {
        needs.add(rest, stake.held.packages)
      }
    }
  }

  Relocations(kind, heading, needs, Set.of(blocks.map(block => block.heading)), inquiry)
}

// It has the mismatches of the block's own subjects, and those that a new heading could clear.
fn Block.reach(self, arrivals: Arrivals) -> Reach {
  var positions = Set.of(@mismatches)
  positions.extend(arrivals.of_donor(@heading).map(chance => chance.at))
  var most = positions.size
  for rest, stake in @stakes {
    if stake.without == :worse { continue }
    chances = arrivals.of_mover(rest, stake.held.area())
    positions.extend(chances.map(chance => chance.at))
    most = min(most + most_for_one_row(chances), positions.size)
  }

  Reach { positions: positions.into_list(), most }
}

// Most notes are pinned to their wagon by a seal that agrees, and that no other note could replace.
fn unpinned(pieces: [Piece], inquiry: Inquiry) -> List<Piece> {
  proved require every piece in pieces { piece.start < piece.end <= inquiry.ledger.rows.size }
  claim every piece in result { pieces.has(piece) }

  rows = inquiry.ledger.rows
  var seen = Set<Text>(), repeated = Set<Text>()
  for piece in pieces {
    for row in rows[piece.start..piece.end] {
      if row.place.part == :line { continue }
      if seen.has(row.seal) { repeated.add(row.seal) } else { seen.add(row.seal) }
    }
  }

  pieces.filter(piece => rows[piece.start..piece.end].all(row => {
    if row.place.part == :line or repeated.has(row.seal) { return true }
    seals: Comparison = if row.place.part == :old_seal { :old_seals } else { :new_seals }
    not inquiry.ledger.balance(subject_of(row, seals)).agrees(seals, inquiry.tolerance)
  }))
}

fn block_of(piece: Piece, heading: Reference, inquiry: Inquiry) -> Block {
  proved require piece.start < piece.end <= inquiry.ledger.rows.size

  rows = inquiry.ledger.rows[piece.start..piece.end]
  own = Ledger.of(rows)
  var stakes = Map<Subject, Stake>(), mismatches = List<Size>()
  for subject, part in own.balances {
    if not depends_on(subject.comparison, heading) { continue }
    whole = inquiry.ledger.balance(subject)
    proof sums_fit(part, rows, subject)
    proof rest_is_not_negative(inquiry.ledger.rows, piece.start, piece.end, subject, :earlier)
    proof rest_is_not_negative(inquiry.ledger.rows, piece.start, piece.end, subject, :later)
    stakes[blanked(subject, heading)] = Stake(subject.comparison, whole, part, inquiry.tolerance)
    mismatches += inquiry.mismatches_of(subject, whole)
  }

  Block { start: piece.start, rows, heading: rows[0].text(heading), stakes, mismatches }
}

// Returns the rises that help the stake. On an invoice or a packing list, its cargo is counted in
// two comparisons, and the rise can't harm either.
fn Block.helpful_to(self, rest: Subject, stake: Stake) -> List<Area> {
  var safe = stake.margin.safe
  for comparison in [Comparison.invoice_to_packing, :packing_to_old, :invoice_to_new] {
    if rest.comparison.wagon is none
        and @stakes.get(Subject { ..rest, comparison }) is some(other) {
      safe = safe.overlap(other.margin.safe)
    }
  }

  helpful_rises([stake], safe, _ => true)
}

// Returns whether a swap would harm none of the block's own subjects, and mend one.
fn Block.gains_from(self, other: Block) -> Bool {
  var has_gained = false
  for rest, stake in @stakes {
    outcome = if other.stakes.get(rest) is some(theirs) {
      stake.given(theirs.held)
    } else {
      stake.without
    }

    if outcome == :worse { return false }
    if outcome == :better { has_gained = true }
  }

  has_gained
}

// Returns whether swapping two seals is allowed, and gives the same papers as swapping their lists.
fn is_one_seal_swap(one: Block, other: Block, inquiry: Inquiry) -> Bool {
  if one.rows.size != other.rows.size { return false }
  var differing = List<(Size, Size)>()
  for index, row in one.rows {
    if row.seal != other.rows[index].seal {
      differing.push((one.start + index, other.start + index))
    }
  }

  differing is [(first, second)] and try_swap(:text(:seal), first, second, inquiry) is not none
}

type Index {
  // Those that could clear the most are first.
  blocks: [Block],
  by_holding: Map<Subject, Market<read Block>>,
  by_heading: Map<Text, List<read Block>>,
  vacancies: read Vacancies,
}

fn Index.new(blocks: [Block], vacancies: Vacancies) -> Index {
  var offers = Map<Subject, List<Offer<read Block>>>(), by_heading = Map<Text, List<read Block>>()
  for block in blocks {
    by_heading.get_or_insert(block.heading, []).push(block)
    for rest, stake in block.stakes {
      terms = Terms { ..stake.held.terms(stake.margin.safe), clears: block.most }
      offers.get_or_insert(rest, []).push(Offer { owner: block, terms })
    }
  }

  Index { blocks, by_holding: markets_of(offers), by_heading, vacancies }
}

fn Index.partners(self, block: Block, pass: Pass) -> Partners<read Block> {
  var found = @candidates(block, pass)
  are_all = found.size < pass.limit
  found.retain(other => other.most >= pass.at_least)
  Partners { found, are_all }
}

// A partner has to be able to clear enough, to be harmless to every stake, and to help some stake.
// Each of those is one way to find them, so this returns the first list that's under the limit.
fn Index.candidates(self, block: Block, pass: Pass) -> List<read Block> {
  var found = List<read Block>()
  able = @blocks.partition_point(other => other.most >= pass.at_least)
  if able < pass.limit {
    for other in @blocks[..able] { found.push(other) }
    return found
  }

  for rest, stake in block.stakes {
    if not rest.comparison.is_full { continue }
    harmless = @takers(rest, stake, [stake.margin.safe], pass)
    if harmless.size < pass.limit { return harmless }
  }

  for rest, stake in block.stakes {
    found += @takers(rest, stake, block.helpful_to(rest, stake), pass)
    if found.size >= pass.limit { break }
  }

  found
}

// Returns the blocks that would give the stake one of these rises, and those whose headings have
// room for its rows, if they can be spared. It may stop once it reaches the limit.
fn Index.takers(self, rest: Subject, stake: Stake, rises: [Area], pass: Pass) -> List<read Block> {
  var found = List<read Block>()
  if @by_holding.get(rest) is some(market) {
    for area in rises {
      found += market.partners(stake.held.terms(area), pass.limit, pass.at_least)
    }
  }

  if stake.without == :worse { return found }
  for heading in @vacancies.texts(rest, stake.held.area(), pass.limit) {
    for block in @by_heading.get(heading) else continue {
      if found.size >= pass.limit { return found }
      found.push(block)
    }
  }

  found
}

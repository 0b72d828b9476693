// Works out the most that a suspect's half of a swap could clear. With that, the market can pass
// over all the partners that would only give a swap that's already beaten.

part of line_swaps

// Each of the bids wants partners that would all take the same ones of the suspect's own chances.
// Those that could clear the most are first.
type Prospect { suspect: read Suspect, chances: List<Chance>, bids: List<Bid> }

fn Plan.prospect_of(self, suspect: Suspect, arrivals: Arrivals, inquiry: Inquiry) -> Prospect {
  from suspect

  chances = suspect.stakes.flat_map(stake => @chances_in(stake, suspect.row, inquiry))
  on_arrival = most_for_one_row(@arrivals_for(suspect, arrivals))
  var wanted = Area.empty()
  for terms in @terms_of(suspect) { wanted = wanted.hull(terms.wants) }

  var bids = List<Bid>()
  for wants in wanted.cut_by(chances.map(chance => chance.by)) {
    taken = chances.count(chance => chance.by.meets(wants))
    if taken == 0 { continue }
    terms = Terms { has: @holding_of(suspect.row).area(), wants, clears: taken + on_arrival }
    bids.push(Offer { owner: suspect, terms })
  }

  bids.sort_by_int(bid => -bid.terms.clears)
  Prospect { suspect, chances, bids }
}

fn Prospect.most(self) -> Size { @bids.first()?.terms.clears else 0 }

// Returns the mismatches of one of the row's own subjects, and what a partner needs to clear each.
fn Plan.chances_in(self, stake: Stake, row: Row, inquiry: Inquiry) -> List<Chance> {
  comparison = stake.comparison
  effect = @effect_in(comparison)
  problems = match effect {
    :nothing => return []
    :replaces => stake.mended_within(stake.margin.safe)
    :removes => stake.mended_by_leaving()
  }

  problems.flat_map(problem => {
    rises = if effect == :replaces { stake.margin.mending(problem) } else { any_rises }
    by = @holding_of(row).terms(rises).wants
    inquiry.positions_in(subject_of(row, comparison), [problem])
      .map(at => Chance { at, by, comparison, is_weight: problem == :weight })
  })
}

// Returns the mismatches that either row might clear with its new text, if this one counts on them.
fn Plan.arrivals_for(self, suspect: Suspect, arrivals: Arrivals) -> List<Chance> {
  :text(reference) = @form else return []
  var chances = arrivals.of_donor(suspect.row.text(reference))
    .filter(chance => @effect_in(chance.comparison) == :removes)
  for stake in suspect.stakes {
    if @effect_in(stake.comparison) != :removes { continue }
    rest = blanked(subject_of(suspect.row, stake.comparison), reference)
    chances += arrivals.of_mover(rest, stake.held.area())
  }

  chances
}

// What the turns of one group's prospects have in common.
type Turns {
  plan: Plan,
  group: read Group,
  group_start: Size,
  relocations: read Relocations,
  inquiry: read Inquiry,
}

// The prospect has a turn for each of its bids. `finished` has the positions of the rows that have
// already met all of their partners.
fn Turns.enter_swaps_of(self, prospect: Prospect, edit finished: Set<Size>, edit judge: any Judge) {
  one = prospect.suspect
  exits = @plan.exits_of(one)
  on_arrival = @plan.arrivals_for(one, @relocations.arrivals)
  var has_met_all = true
  for bid in prospect.bids {
    own = prospect.chances.filter(chance => chance.by.meets(bid.terms.wants))
    positions = own.map(chance => chance.at) + on_arrival.map(chance => chance.at)
    is_complete = take_turn(
      Reach { positions, most: bid.terms.clears },
      edit judge,
      pass => @group.partners(bid, exits, @relocations.vacancies, pass),
      (other, so_far) => if finished.has(other.at) { none } else { @propose(one, other, so_far) },
    )

    if not is_complete { has_met_all = false }
  }

  if has_met_all { finished.add(one.at) }
}

fn Turns.propose(self, one: Suspect, other: Suspect, judge: any Judge) -> Entrant? {
  if one.at == other.at or not @plan.covers(one.row, other.row) { return none }
  pair = Pair { form: @plan.form, first: min(one.at, other.at), second: max(one.at, other.at) }
  if judge.has(pair) { return none }

  // The partner was chosen to suit the first row, so its own half is the likelier to fail.
  back = try @plan.might_clear(other, one.row, @inquiry)
  at_most = back + (try @plan.might_clear(one, other.row, @inquiry))
  rank = LineRank {
    might_clear: at_most.size,
    kind: @plan.kind,
    plan: @plan.number,
    group: @group_start,
  }

  Entrant { pair, hope: Hope { at_most, rank: :lines(rank) } }
}

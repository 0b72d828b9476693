// Works out the most that a suspect's half of a swap could clear. With that, the market can pass
// over all the partners that would only give a swap that's already beaten.

part of line_swaps

// Each of the bids wants partners that would all take the same ones of the suspect's own chances.
// Those that could clear the most are first.
type Prospect { suspect: read Suspect, chances: List<Chance>, bids: List<Bid> }

fn Plan.prospect_of(self, suspect: Suspect, arrivals: Arrivals, inquiry: Inquiry) -> Prospect {
  from suspect

  chances = suspect.stakes.flat_map(stake => @chances_in(stake, suspect.row, inquiry))
  on_arrival = most_for_one_row(@arrivals_for(suspect, arrivals))
  var wanted = Area.empty()
  for terms in @terms_of(suspect) { wanted = wanted.hull(terms.wants) }

  var bids = List<Bid>()
  for wants in wanted.cut_by(chances.map(chance => chance.by)) {
    taken = chances.count(chance => chance.by.meets(wants))
    if taken == 0 { continue }
    terms = Terms { has: @holding_of(suspect.row).area(), wants, clears: taken + on_arrival }
    bids.push(Offer { owner: suspect, terms })
  }

  bids.sort_by_int(bid => -bid.terms.clears)
  Prospect { suspect, chances, bids }
}

fn Prospect.most(self) -> Size { @bids.first()?.terms.clears else 0 }

// Returns the mismatches of one of the row's own subjects, and what a partner needs to clear each.
fn Plan.chances_in(self, stake: Stake, row: Row, inquiry: Inquiry) -> List<Chance> {
  comparison = stake.comparison
  effect = @effect_in(comparison)
  problems = match effect {
    :nothing => return []
    :replaces => stake.mended_within(stake.margin.safe)
    :removes => stake.mended_by_leaving()
  }

  problems.flat_map(problem => {
    rises = if effect == :replaces { stake.margin.mending(problem) } else { any_rises }
    by = @holding_of(row).terms(rises).wants
    inquiry.positions_in(subject_of(row, comparison), [problem])
      .map(at => Chance { at, by, comparison, is_weight: problem == :weight })
  })
}

// Returns the mismatches that either row might clear with its new text, if this one counts on them.
fn Plan.arrivals_for(self, suspect: Suspect, arrivals: Arrivals) -> List<Chance> {
  :text(reference) = @form else return []
  var chances = arrivals.of_donor(suspect.row.text(reference))
    .filter(chance => @effect_in(chance.comparison) == :removes)
  for stake in suspect.stakes {
    if @effect_in(stake.comparison) != :removes { continue }
    rest = blanked(subject_of(suspect.row, stake.comparison), reference)
    chances += arrivals.of_mover(rest, stake.held.area())
  }

  chances
}

// Each prospect of a group has a turn, to enter the swaps that could be best for one of its own
// chances. Any that's best only for its partner's is found in that partner's turn.
type Turns {
  plan: Plan,
  group: read Group,
  group_rank: Size,
  relocations: read Relocations,
  inquiry: read Inquiry,
}

// `finished` has the positions of the rows that have already met all of their partners.
fn Turns.take_turn(self, prospect: Prospect, edit finished: Set<Size>, edit judge: any Judge) {
  one = prospect.suspect
  exits = @plan.exits_of(one)
  on_arrival = @plan.arrivals_for(one, @relocations.arrivals)
  var has_met_all = true
  for bid in prospect.bids {
    own = prospect.chances.filter(chance => chance.by.meets(bid.terms.wants))
    positions = own.map(chance => chance.at) + on_arrival.map(chance => chance.at)

    // The first few partners often raise the score that's needed beyond the reach of the rest.
    for limit in partner_limits {
      at_least = (judge.score_needed(positions) else return) - bid.terms.clears
      if at_least > 1 { has_met_all = false }
      partners = @group.partners(bid, exits, @relocations.vacancies, limit, at_least)
      for other in partners.suspects {
        if not finished.has(other.at) { @enter(one, other, edit judge) }
      }

      if partners.are_all { break }
    }
  }

  if has_met_all { finished.add(one.at) }
}

fn Turns.enter(self, one: Suspect, other: Suspect, edit judge: any Judge) {
  if one.at == other.at or not @plan.covers(one.row, other.row) { return }
  pair = Pair { form: @plan.form, first: min(one.at, other.at), second: max(one.at, other.at) }
  if judge.has(pair) { return }

  // The partner was chosen to suit the first row, so its own half is the likelier to fail.
  back = @plan.might_clear(other, one.row, @inquiry) else return
  at_most = back + (@plan.might_clear(one, other.row, @inquiry) else return)
  rank = (-at_most.size, Int(@plan.kind), @plan.number, @group_rank)
  judge.enter(pair, Hope { at_most, rank })
}

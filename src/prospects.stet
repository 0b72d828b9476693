// Works out the most that a suspect's half of a swap could clear. With that, the market can pass
// over all the partners that would only give a swap that's already beaten.

part of line_swaps

// Each of the bids wants partners that would all take the same ones of the suspect's own chances.
// Those that could clear the most are first.
type Prospect { suspect: read Suspect, chances: List<Chance>, bids: List<Bid> }

fn Plan.prospect_of(self, suspect: Suspect, arrivals: Arrivals, inquiry: Inquiry) -> Prospect {
  from suspect

  chances = suspect.stakes.flat_map(stake => @chances_in(stake, suspect.row, inquiry))
  on_arrival = most_for_one_row(@arrivals_for(suspect, arrivals))
  var wanted = Area.empty()
  for terms in @terms_of(suspect) { wanted = wanted.hull(terms.wants) }

  var bids = List<Bid>()
  for wants in wanted.cut_by(chances.map(chance => chance.by)) {
    taken = chances.count(chance => chance.by.meets(wants))
    if taken == 0 { continue }
    terms = Terms { has: @holding_of(suspect.row).area(), wants, clears: taken + on_arrival }
    bids.push(Offer { owner: suspect, terms })
  }

  bids.sort_with((one, other) => one.terms.clears > other.terms.clears)
  Prospect { suspect, chances, bids }
}

fn Prospect.most(self) -> Int { @bids.first()?.terms.clears else 0 }

// Returns the mismatches of one of the row's own subjects, and what a partner needs to clear each.
fn Plan.chances_in(self, stake: Stake, row: Row, inquiry: Inquiry) -> List<Chance> {
  comparison = stake.comparison
  effect = @effect_in(comparison)
  problems = match effect {
    :nothing => return []
    :replaces => stake.mended_within(stake.margin.safe)
    :removes => stake.mended_by_leaving()
  }

  problems.flat_map(problem => {
    rises = if effect == :replaces { stake.margin.mending(problem) } else { any_rises }
    by = @holding_of(row).terms(rises).wants
    inquiry.positions_in(subject_of(row, comparison), [problem])
      .map(at => Chance { at, by, comparison, is_weight: problem == :weight })
  })
}

// Returns the mismatches that either row might clear with its new text, if this one counts on them.
fn Plan.arrivals_for(self, suspect: Suspect, arrivals: Arrivals) -> List<Chance> {
  :text(reference) = @form else return []
  var chances = arrivals.of_donor(suspect.row.text(reference))
    .filter(chance => @effect_in(chance.comparison) == :removes)
  for stake in suspect.stakes {
    if @effect_in(stake.comparison) != :removes { continue }
    rest = blanked(subject_of(suspect.row, stake.comparison), reference)
    chances += arrivals.of_mover(rest, stake.held.area())
  }

  chances
}

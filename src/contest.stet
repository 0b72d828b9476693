// Tries the swaps that the searches propose, and tells them how good the next has to be.
//
// A great many swaps can tie, only to be beaten by one that's found later. So a contest has limited
// room. Once it overflows, it asks just for swaps that beat the standings, and those are few.

import ./actions { Correction }
import ./edits { is_safe_in }
import ./inquiry { Inquiry }
import ./papers { Kind }
import ./standings { Standings }
import ./swaps { Form, try_swap }

// A swap between the rows at two positions.
pub data Pair { form: Form, first: Size, second: Size }

// The positions of all the mismatches that a swap might clear, and its place among swaps that tie.
pub data Hope { at_most: List<Size>, rank: Rank }

// This keeps a report's order from depending on which swap is found first. A swap of documents has
// the position of its search.
pub type Rank = documents(Size) | lines(LineRank)

// `plan` is the plan's number, and `group` is the position of its group's first row.
pub data LineRank { might_clear: Size, kind: Kind, plan: Size, group: Size }

fn Rank.is_before(self, other: Rank) -> Bool {
  match (self, other) {
    (:documents(search), :documents(other_search)) => search < other_search
    (:documents(_), :lines(_)) => true
    (:lines(_), :documents(_)) => false
    (:lines(a), :lines(b)) if a.might_clear != b.might_clear => a.might_clear > b.might_clear
    (:lines(a), :lines(b)) => (Int(a.kind), a.plan, a.group) < (Int(b.kind), b.plan, b.group)
  }
}

pub type Score = Int where it >= 0

// What a search needs of a contest. A test puts in one whose standings never change.
pub trait Judge {
  // Returns how many mismatches a swap has to clear, to be wanted for the sake of one of these.
  // Returns none if no swap is.
  score_needed(self, positions: [Size]) -> Score?
    claim never panics
    claim terminates

  has(self, pair: Pair) -> Bool
    claim never panics
    claim terminates

  enter(edit self, pair: Pair, take hope: Hope)
    claim never panics
    claim terminates
}

// A heat settles the standings. A final starts from those, so each swap that it keeps is a winner,
// and once it overflows it has nothing more to learn.
pub type Round = heat | final

pub type Contest {
  pub readonly inquiry: read Inquiry,
  pub readonly standings: Standings,
  round: Round,
  room: Size,
  tried: Map<Pair, Tried> = Map(),

  // These could only tie, so they aren't tried until the standings are settled.
  waiting: Map<Pair, Hope> = Map(),
}
  claim every _, each in @tried {
    each.swap.action is :swap(_) and is_safe_in(each.swap, @inquiry)
  }

type Tried { swap: Correction, rank: Rank }

pub fn Contest.new(
  inquiry: Inquiry,
  take standings: Standings,
  round: Round,
  room: Size,
) -> Contest {
  Contest { inquiry, standings, round, room }
}

pub fn Contest.has_overflowed(self) -> Bool { @tried.size + @waiting.size > @room }

pub Contest is Judge {
  fn score_needed(self, positions: [Size]) -> Score? {
    weakest = try @standings.weakest_among(positions)
    if not @has_overflowed() { return weakest }
    if @round == :heat { weakest + 1 } else { none }
  }

  fn has(self, pair: Pair) -> Bool { @tried.has(pair) or @waiting.has(pair) }

  fn enter(edit self, pair: Pair, take hope: Hope) {
    most = hope.at_most.size
    if most < (@score_needed(hope.at_most) else return) { return }
    if @round == :heat and @standings.weakest_among(hope.at_most) == some(most) {
      @waiting[pair] = hope
    } else {
      @try_out(pair, hope.rank)
    }
  }
}

fn Contest.try_out(edit self, pair: Pair, rank: Rank) {
  swap = try_swap(pair.form, pair.first, pair.second, @inquiry) else return
  @standings.record(swap.explains)
  if @standings.could_show(swap.explains) and not @has_overflowed() {
    @tried[pair] = Tried { swap, rank }
  }
}

// Returns the swaps that nothing beats. If the contest has overflowed, some may be missing, but a
// final still returns more than it had room for.
pub fn Contest.winners(take self) -> List<Correction> {
  claim every each in result {
    each.action is :swap(_) and is_safe_in(each, (old self).inquiry)
  }

  for pair, hope in replace(edit @waiting, Map()) {
    if @standings.could_show(hope.at_most) { @try_out(pair, hope.rank) }
  }

  var found = @tried.entry_list()
  found.retain(each => @standings.could_show(each.value.swap.explains))
  found.sort_with((a, b) => {
    if a.value.rank != b.value.rank { return a.value.rank.is_before(b.value.rank) }
    (a.key.first, a.key.second) < (b.key.first, b.key.second)
  })

  found.map(each => each.value.swap)
}

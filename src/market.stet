// Finds the offers that have the count and weight that you want, and want those that you have,
// without looking at them all.

import ./spans { Area }

// `clears` is the most mismatches that the owner's half of a swap could clear, where that matters.
pub data Terms { has: Area, wants: Area, clears: Size = 0 }

fn Terms.suit(self, other: Terms) -> Bool { @has.meets(other.wants) and @wants.meets(other.has) }

pub data Offer<Owner: Copy> { owner: Owner, terms: Terms }

// A k-d tree in a flat list. Each node is followed by the rest of its branch.
pub type Market<Owner: Copy> { nodes: List<Node<Owner>> }

// `below` counts the rest of the branch, and `bounds` covers the terms of all of it.
type Node<Owner: Copy> { offer: Offer<Owner>, below: Size, bounds: Terms }

type Branch { end: Size, axis: Axis }

type Axis = Int where 0 <= it < 4

pub fn Market.of(take offers: List<Offer<Owner>>) -> Market<Owner> {
  count = offers.size
  var nodes = List<Node<Owner>>(), branches = List.filled(count, Branch { end: count, axis: 0 })
  for at in 0..count {
    invariant offers.size == count and branches.size == count
    invariant every start, branch in branches { start < branch.end <= count }

    Branch { end, axis } = branches[at]
    offers[at..end].sort_by_int(offer => offer.terms.middle(axis))
    nodes.push(Node { offer: offers[at], below: end - at - 1, bounds: bounds_of(offers[at..end]) })

    half = at + 1 + (end - at) / 2
    if at + 1 < half {
      branches[at + 1] = Branch { end: half, axis: (axis + 1) % 4 }
    }

    if half < end { branches[half] = Branch { end, axis: (axis + 1) % 4 } }
  }

  Market { nodes }
}

fn Terms.middle(self, axis: Axis) -> Int {
  span = [@has.packages, @wants.packages, @has.grams, @wants.grams][axis]
  span.low / 2 + span.high / 2
}

fn bounds_of<Owner: Copy>(offers: [Offer<Owner>]) -> Terms {
  proved require not offers.is_empty()

  var bounds = offers[0].terms
  for offer in offers {
    bounds = Terms {
      has: bounds.has.hull(offer.terms.has),
      wants: bounds.wants.hull(offer.terms.wants),
      clears: max(bounds.clears, offer.terms.clears),
    }
  }

  bounds
}

// Removes the offers that don't suit even the bounds of them all.
pub fn drop_outliers<Owner: Copy>(edit offers: List<Offer<Owner>>) {
  if offers.is_empty() { return }
  bounds = bounds_of(offers)
  offers.retain(offer => offer.terms.suit(bounds))
}

pub fn markets_of<Name: Key + Copy, Owner: Copy>(
  offers: Map<Name, List<Offer<Owner>>>,
) -> Map<Name, Market<Owner>> {
  var markets = Map<Name, Market<Owner>>()
  for name, group in offers { markets[name] = Market.of(group) }
  markets
}

// Returns the owners of the offers that suit these terms, and could clear `at_least` so many
// mismatches. It stops once it has `enough`.
pub fn Market.partners(
  self,
  terms: Terms,
  enough: Int = Int.max_value(),
  at_least: Int = 0,
) -> List<Owner> {
  var found = List<Owner>(), at = 0
  while at < @nodes.size and found.size < enough {
    node = @nodes[at]
    if not node.bounds.suit(terms) or node.bounds.clears < at_least {
      at += node.below
    } else if node.offer.terms.suit(terms) and node.offer.terms.clears >= at_least {
      found.push(node.offer.owner)
    }

    at += 1
  }

  found
}

import random { Rng }
import ./spans { Span }

fn any_span(edit rng: Rng) -> Span {
  low = rng.below(12)
  Span { low, high: low + rng.below(8) - 1 }
}

fn any_terms(edit rng: Rng) -> Terms {
  has = Area { packages: any_span(edit rng), grams: any_span(edit rng) }
  Terms {
    has,
    wants: Area { packages: any_span(edit rng), grams: any_span(edit rng) },
    clears: rng.below(4),
  }
}

test "the partners are those that looking at every offer finds" (seed: u32) {
  var rng = random.new(seed)
  offers = List.filled_by(rng.below(300), owner => Offer { owner, terms: any_terms(edit rng) })
  market = Market.of(offers)
  for _ in 0..80 {
    terms = any_terms(edit rng)
    at_least = rng.below(4)
    expected = offers
      .filter(offer => offer.terms.suit(terms) and offer.terms.clears >= at_least)
      .map(offer => offer.owner)
    expect market.partners(terms, at_least: at_least).sorted() == expected
    expect market.partners(terms, enough: 3, at_least: at_least).size == min(expected.size, 3)
  }
}

import random { Rng }
import ./spans { Span }

fn any_span(edit rng: Rng) -> Span {
  low = rng.below(12)
  Span { low, high: low + rng.below(8) - 1 }
}

fn any_terms(edit rng: Rng) -> Terms {
  has = Area { packages: any_span(edit rng), grams: any_span(edit rng) }
  Terms { has, wants: Area { packages: any_span(edit rng), grams: any_span(edit rng) } }
}

test "the partners are those that looking at every offer finds" (seed: u32) {
  var rng = random.new(seed)
  offers = List.filled_by(rng.below(300), owner => Offer { owner, terms: any_terms(edit rng) })
  market = Market.of(offers)
  for _ in 0..20 {
    terms = any_terms(edit rng)
    expected = offers.filter(offer => offer.terms.suit(terms)).map(offer => offer.owner)
    expect market.partners(terms).sorted() == expected
    expect market.partners(terms, enough: 3).size == min(expected.size, 3)
  }
}

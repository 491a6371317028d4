type Score = Int where 0 <= it <= 3  // With so few, many blends tie.

test "two frontiers join into the offers that no other beats" (
  scores: List<(Score, Score, Score)>,
  cut: u8,
  at_once: Score,
) {
  offers = List.filled_by(scores.size, number => {
    (cost, gap, squares) = scores[number]
    Offer { cost, pass: Pass { number, gap, squares } }
  })

  middle = Int(cut) % (offers.size + 1)
  var frontier = Frontier.new(), other = Frontier.new()
  for some_offers in offers[middle..].chunks(at_once + 1) { frontier.add(some_offers) }
  other.add(offers[..middle])
  frontier.join(other)

  ranked = offers.sorted_by(offer => (offer.pass.gap, offer.pass.squares))
  var expected = List<Offer>()
  for place, offer in ranked {
    if ranked[..place].all(higher => higher.cost > offer.cost) { expected.insert(0, offer) }
  }

  expect frontier.cheapest_first() == expected and frontier.entries == offers.size
}

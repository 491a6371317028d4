// Keeps the passing blends that no other beats, by costing no more and ranking higher.
import ./costs { Cost }
import ./podiums
import ./trials { Pass }

pub data Offer { cost: Cost, pass: Pass }

pub spec fn beats(one: Offer, other: Offer) -> Bool {
  one.cost <= other.cost
    and (one.pass.gap, one.pass.squares, one.pass.number)
      < (other.pass.gap, other.pass.squares, other.pass.number)
}

spec fn is_as_good(one: Offer, other: Offer) -> Bool {
  beats(one, other) or (one.cost <= other.cost and one.pass == other.pass)
}

// Whether `kept` are among `all`, and include one that's as good as each of the others.
spec fn stand_for(kept: [Offer], all: [Offer]) -> Bool {
  (every offer in kept { all.has(offer) }) and every offer in all {
    any rival in kept { is_as_good(rival, offer) }
  }
}

// The first `sorted` of `kept` are cheapest first, and none of those beats another. Sorting in
// each newcomer would be slow when there are many, so they wait until they outnumber the rest.
pub type Frontier {
  pub readonly entries: Size = 0,
  kept: List<Offer> = [],
  sorted: Size = 0,
  pub readonly given: ProofOnly<List<Offer>> = proof_only([]),
}
  claim @entries == @given.size and stand_for(@kept, @given)

pub fn Frontier.new() -> Frontier {
  claim result.given.is_empty()

  Frontier {}
}

pub fn Frontier.add(edit self, offers: [Offer]) {
  claim @given == old @given + offers

  keep(edit @kept, edit @sorted, offers)
  @entries += offers.size
  @given = proof_only(@given + offers)
}

pub fn Frontier.join(edit self, take other: Frontier) {
  claim @given == old @given + (old other).given

  keep(edit @kept, edit @sorted, other.kept)
  @entries += other.entries
  @given = proof_only(@given + other.given)
}

pub fn Frontier.cheapest_first(self) -> List<Offer> {
  // It lists exactly the blends that no other beats.
  claim every offer in result {
    @given.has(offer) and not any rival in @given { beats(rival, offer) }
  }

  claim every offer in @given {
    (any rival in @given { beats(rival, offer) })
      or any listed in result { listed.pass == offer.pass }
  }

  claim every i in 1..result.size { result[i - 1].cost < result[i].cost }

  // Paying more always buys a better blend, and the last is the best of all.
  claim every i in 1..result.size { podiums.is_worse(result[i - 1].pass, result[i].pass) }
  claim every offer in @given {
    result.last() is some(last) and not podiums.is_worse(last.pass, offer.pass)
  }

  unbeaten(@kept)
}

fn keep(edit kept: List<Offer>, edit sorted: Size, offers: [Offer]) {
  claim stand_for(kept, old kept + offers)

  for offer in offers {
    is_beaten = best_for(kept[..sorted], offer.cost) is some(rival)
      and podiums.is_worse(offer.pass, rival.pass)
    if not is_beaten { kept.push(offer) }
  }

  if kept.size > 2 * sorted {
    kept = unbeaten(kept)
    sorted = kept.size
  }
}

// Returns the best offer that this much can buy, from unbeaten ones that are cheapest first.
pub fn best_for(offers: [Offer], cost: Cost) -> Offer? {
  claim if result is some(best) { offers.has(best) and best.cost <= cost }

  offers.get(offers.partition_point(offer => offer.cost <= cost) - 1)
}

fn unbeaten(offers: [Offer]) -> List<Offer> {
  claim stand_for(result, offers)
  claim every i in 0..result.size {
    every j in i + 1..result.size {
      result[i].cost < result[j].cost and podiums.is_worse(result[i].pass, result[j].pass)
    }
  }

  var ordered = copy offers, found = List<Offer>()
  ordered.sort_with((a, b) => if a.cost != b.cost {
    a.cost < b.cost
  } else {
    podiums.is_worse(b.pass, a.pass)
  })

  // An offer can only be beaten by one before it, and the last that was kept is the best of those.
  for at, offer in ordered {
    invariant stand_for(found, ordered[..at])

    if found.last() is some(last) and not podiums.is_worse(last.pass, offer.pass) { continue }
    found.push(offer)
  }

  found
}

// Whether a tier's ads are ever seen on a strip. Every ad in a draw holds some tickets, so that
// doesn't depend on the weights.
import ./by_tiers { count_at }
import ./drawing { Ratio, ad_tickets, gain, listed, one_fewer, sum_of, true_chance }
import ./rotation
import ./site { AdCount, Slot, Weight }

pub spec fn is_seen(slots: [Slot], ads: [AdCount], weights: [Weight], tier: Int) -> Bool {
  opaque

  count_at(ads, tier) > 0 and true_chance(:exposure, slots, ads, weights, tier).top > 0
}

// Says that both are zero, or both are above it.
spec fn are_alike(a: Ratio, b: Ratio) -> Bool {
  (a.top == 0 and b.top == 0) or (a.top > 0 and b.top > 0)
}

proof fn sums_are_alike(a: [Ratio], b: [Ratio]) {
  require a.size == b.size, every at in 0..a.size { are_alike(a[at], b[at]) }
  claim are_alike(sum_of(a), sum_of(b))

  if a.size > 0 { sums_are_alike(a[..a.size - 1], b[..b.size - 1]) }
}

proof fn gains_are_alike(slots: [Slot], a: [Weight], b: [Weight], mine: Int, others: [Int]) {
  claim are_alike(gain(:exposure, slots, a, mine, others), gain(:exposure, slots, b, mine, others))
  decreases slots.size

  if slots.size == 0 { return }

  (slot, pool, winners) = (slots[0], others + [mine], range_list(0, others.size))
  by_a = winners.map(winner => {
    gain(:exposure, slots[1..], a, mine, others.without(winner))
      .times(ad_tickets(slot, a, pool, others[winner]))
  })

  by_b = winners.map(winner => {
    gain(:exposure, slots[1..], b, mine, others.without(winner))
      .times(ad_tickets(slot, b, pool, others[winner]))
  })

  prove every winner in 0..others.size { are_alike(by_a[winner], by_b[winner]) } by {
    gains_are_alike(slots[1..], a, b, mine, others.without(winner))
  }

  sums_are_alike(by_a, by_b)
}

pub proof fn weights_do_not_matter(
  slots: [Slot],
  ads: [AdCount],
  a: [Weight],
  b: [Weight],
  tier: Int,
) {
  claim is_seen(slots, ads, a, tier) == is_seen(slots, ads, b, tier)

  gains_are_alike(slots, a, b, tier, listed(one_fewer(ads, tier)))
}

// Returns, for each tier, whether it has ads and they get any exposure.
pub fn seen_tiers(slots: [Slot], ads: [AdCount]) -> List<Bool> {
  claim result.size == ads.size
  claim every weights: List<Weight> {
    every tier in 0..ads.size { result[tier] == is_seen(slots, ads, weights, tier) }
  }

  // Equal weights make the shortest fractions.
  equal = List<Weight>.filled(ads.size, 1)
  chances = rotation.chances(slots, ads, equal)
  seen = chances.map(found => found is some(ad) and not ad.exposure.is_zero())
  prove every weights: List<Weight> {
    every tier in 0..ads.size { seen[tier] == is_seen(slots, ads, weights, tier) }
  } by {
    weights_do_not_matter(slots, ads, equal, weights, tier)
    prove seen[tier] == is_seen(slots, ads, equal, tier)
  }

  seen
}

// What it means to draw ads by weight, written ad by ad. Nothing here runs. The claims in the other
// modules say that the program agrees with it, so it's the part to read against the spec.
import ./site { Slot, Weight }

// An exact fraction, which needn't be in lowest terms.
pub spec data Ratio { top: Int, bottom: Int } where bottom > 0

pub spec fn Ratio.equals(self, top: Int, bottom: Int) -> Bool { @top * bottom == top * @bottom }

pub spec fn Ratio.plus(self, other: Ratio) -> Ratio {
  Ratio { top: @top * other.bottom + other.top * @bottom, bottom: @bottom * other.bottom }
}

pub spec fn Ratio.times(self, factor: Int) -> Ratio {
  Ratio { top: @top * factor, bottom: @bottom }
}

pub spec fn Ratio.over(self, divisor: Int) -> Ratio {
  require divisor > 0

  Ratio { top: @top, bottom: @bottom * divisor }
}

pub spec fn sum_of(ratios: [Ratio]) -> Ratio {
  last = ratios.last() else return Ratio { top: 0, bottom: 1 }
  sum_of(ratios[..ratios.size - 1]).plus(last)
}

// An ad's chance of being on the strip, or of being seen there.
pub type Measure = appearance | exposure

// Winning a slot is worth `worth(slot) / full()` to an ad.
pub spec fn Measure.worth(self, slot: Slot) -> Int {
  match self {
    :appearance => 1
    :exposure => slot.visibility.units
  }
}

pub spec fn Measure.full(self) -> Int {
  match self {
    :appearance => 1
    :exposure => 1_000_000_000_000_000_000
  }
}

pub spec fn is_reserved_for(slot: Slot, tier: Int) -> Bool {
  any listed in slot.reserved_for { listed == tier }
}

pub spec fn weight_of(weights: [Weight], tier: Int) -> Int {
  claim result >= 1

  weights.get(tier) else 1
}

// The tickets that one ad of `tier` holds in the draw for a slot. `pool` has the tier of each ad
// that isn't on the page yet. While any of those has the slot reserved, the others hold none.
pub spec fn ad_tickets(slot: Slot, weights: [Weight], pool: [Int], tier: Int) -> Int {
  is_claimed = any ad in pool { is_reserved_for(slot, ad) }
  if is_claimed and not is_reserved_for(slot, tier) { 0 } else { weight_of(weights, tier) }
}

pub spec fn pool_tickets(slot: Slot, weights: [Weight], pool: [Int]) -> Int {
  claim if pool.size > 0 { result > 0 }

  pool.sum(ad => ad_tickets(slot, weights, pool, ad))
}

// What one ad of the tier `mine` gets from the slots on average, if `others` has the tier of each
// other ad. Every ticket is equally likely to win the first slot. If mine does, the ad gets that
// slot and no more. If another's does, the remaining slots are drawn without that ad.
pub spec fn gain(
  measure: Measure,
  slots: [Slot],
  weights: [Weight],
  mine: Int,
  others: [Int],
) -> Ratio {
  decreases slots.size

  slot = slots.first() else return Ratio { top: 0, bottom: 1 }
  pool = others + [mine]
  now = Ratio { top: measure.worth(slot), bottom: 1 }.times(ad_tickets(slot, weights, pool, mine))
  later = range_list(0, others.size).map(winner => {
    gain(measure, slots[1..], weights, mine, others.without(winner))
      .times(ad_tickets(slot, weights, pool, others[winner]))
  })

  now.plus(sum_of(later)).over(pool_tickets(slot, weights, pool))
}

// Returns the tier of each ad, in a category that has these counts.
pub spec fn listed(counts: [Int]) -> [Int] {
  count = counts.last() else return []
  tier = counts.size - 1
  listed(counts[..tier]) + range_list(0, count).map(_ => tier)
}

pub spec fn one_fewer(counts: [Int], tier: Int) -> [Int] {
  if counts.get(tier) is some(count) { counts.with_item_at(tier, count - 1) } else { counts }
}

// The true chance of an ad of `tier`, in a category that has `ads` of each tier.
pub spec fn true_chance(
  measure: Measure,
  slots: [Slot],
  ads: [Int],
  weights: [Weight],
  tier: Int,
) -> Ratio {
  gain(measure, slots, weights, tier, listed(one_fewer(ads, tier))).over(measure.full())
}

// Random sites for the tests. Generated parameters tend to be small, so these are built from a seed
// and always have the number of tiers and slots that's asked for.
import random { Rng }
import ./site { AdCount, Category, Site, Slot, Visibility, Weight, full_visibility }

pub data Shape { tiers: Size, slots: Size, most_ads: Int, most_weight: Int, categories: Size = 1 }

// A third of the slots are reserved, for any tiers in any order.
fn slot(edit rng: Rng, tier_count: Size) -> Slot {
  units = match rng.below(6) {
    0 => 0
    1 => full_visibility.units
    else => rng.between(1, full_visibility.units)
  }

  var reserved_for = List<Size>()
  if rng.below(3) == 0 {
    for _ in 0..rng.between(1, 3) { reserved_for.push(rng.below(tier_count)) }
  }

  Slot { visibility: Visibility.units(units), reserved_for }
}

pub fn weights(edit rng: Rng, tier_count: Size, low: Weight, high: Weight) -> List<Weight> {
  var drawn = List<Weight>()
  for _ in 0..tier_count { drawn.push(rng.between(low, high)) }

  drawn
}

// A quarter of the tiers have so few ads that they may run out, or have none.
fn ads(edit rng: Rng, shape: Shape) -> List<AdCount> {
  var counts = List<AdCount>()
  for _ in 0..shape.tiers {
    is_scarce = rng.below(4) == 0
    counts.push(if is_scarce { rng.below(3) } else { rng.between(1, shape.most_ads) })
  }

  counts
}

// Returns a site that makes no promises.
pub fn site(edit rng: Rng, shape: Shape) -> Site {
  var slots = List<Slot>(), categories = List<Category>()
  for _ in 0..shape.slots { slots.push(slot(edit rng, shape.tiers)) }
  for at in 0..shape.categories {
    categories.push(Category { name: "category {at}", ads: ads(edit rng, shape) })
  }

  Site {
    tiers: List.filled_by(shape.tiers, tier => "tier {tier}"),
    weights: weights(edit rng, shape.tiers, 1, shape.most_weight),
    promises: [],
    slots,
    categories,
  }
}

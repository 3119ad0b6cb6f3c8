// Whether a tier's ads are ever seen on a strip.
import ./by_tiers { count_at }
import ./drawing { true_chance }
import ./site { AdCount, Slot, Weight }

pub spec fn is_seen(slots: [Slot], ads: [AdCount], weights: [Weight], tier: Int) -> Bool {
  opaque

  count_at(ads, tier) > 0 and true_chance(:exposure, slots, ads, weights, tier).top > 0
}

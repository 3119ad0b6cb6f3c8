// Judges promises by the exact chances.
import ./fraction { Fraction }
import ./rotation { Chances }
import ./site { Category, Promise, Site, Weight, once }

// A promise doesn't apply where one of its two tiers has no ads, since there's nothing to compare.
pub type Verdict = kept | broken | does_not_apply

// `chances` has one item for each tier.
pub fn verdict(promise: Promise, chances: [Chances?]) -> Verdict {
  buyer = chances[promise.tier] else return :does_not_apply
  other = chances[promise.versus] else return :does_not_apply

  // Nothing is five times nothing, but no buyer would call that a promise kept.
  if buyer.exposure.is_zero() { return :broken }

  owed = other.exposure.times(Fraction(promise.times.units, once.units))
  if buyer.exposure.is_at_least(owed) { :kept } else { :broken }
}

// Returns the multiple that buyers really get, or none if the other tier is never seen.
pub fn real_multiple(promise: Promise, chances: [Chances?]) -> Fraction? {
  buyer = try chances[promise.tier]
  other = try chances[promise.versus]
  buyer.exposure.divided_by(other.exposure)
}

pub fn are_kept_in(site: Site, category: Category, weights: [Weight]) -> Bool {
  chances = rotation.chances(site.slots, category.ads, weights)
  site.promises.all(promise => verdict(promise, chances) is not :broken)
}

// Judges promises by the exact chances.
import ./fraction { Fraction }
import ./rotation { Chances }
import ./site { Category, Multiple, Promise, Site, Weight, once }

// A promise doesn't apply where one of its two tiers has no ads, since there's nothing to compare.
pub type Verdict = kept | broken | does_not_apply

// Says that `given` is at least `times` times `base`, with the denominators multiplied out.
spec fn is_enough(given: Fraction, times: Multiple, base: Fraction) -> Bool {
  given.numerator.value() * base.denominator.value() * 1_000_000_000
    >= times.units * base.numerator.value() * given.denominator.value()
}

// `chances` has one item for each tier.
pub fn verdict(promise: Promise, chances: [Chances?]) -> Verdict {
  claim (result is :does_not_apply)
    == (chances[promise.tier] is none or chances[promise.versus] is none)
  claim if chances[promise.tier] is some(mine) and chances[promise.versus] is some(theirs) {
    (result is :kept)
      == (mine.exposure.numerator.value() > 0
        and is_enough(mine.exposure, promise.times, theirs.exposure))
  }

  // Nobody who was promised more is told that all is well while they get no more than the others.
  claim if result is :kept
      and promise.times > 1
      and chances[promise.tier] is some(mine)
      and chances[promise.versus] is some(theirs) {
    mine.exposure.numerator.value() * theirs.exposure.denominator.value()
      > theirs.exposure.numerator.value() * mine.exposure.denominator.value()
  }

  buyer = chances[promise.tier] else return :does_not_apply
  other = chances[promise.versus] else return :does_not_apply

  // Nothing is five times nothing, but no buyer would call that a promise kept.
  if buyer.exposure.is_zero() { return :broken }

  owed = other.exposure.times(Fraction(promise.times.units, once.units))
  if buyer.exposure.is_at_least(owed) { :kept } else { :broken }
}

// Returns the multiple that buyers really get, or none if the other tier is never seen.
pub fn real_multiple(promise: Promise, chances: [Chances?]) -> Fraction? {
  buyer = try chances[promise.tier]
  other = try chances[promise.versus]
  buyer.exposure.divided_by(other.exposure)
}

pub fn are_kept_in(site: Site, category: Category, weights: [Weight]) -> Bool {
  claim result == every promise in site.promises {
    verdict(promise, rotation.chances(site.slots, category.ads, weights)) is not :broken
  }

  chances = rotation.chances(site.slots, category.ads, weights)
  site.promises.all(promise => verdict(promise, chances) is not :broken)
}

// Judges promises by the exact chances.
import ./drawing { Ratio, true_chance }
import ./fraction { Fraction }
import ./rotation { Chances }
import ./site { AdCount, Category, Multiple, Promise, Site, Slot, Weight, once }

// A promise doesn't apply where one of its two tiers has no ads, since there's nothing to compare.
pub type Verdict = kept | broken | does_not_apply

// What a promise comes to by the true chances, with the denominators multiplied out.
pub spec fn true_verdict(
  slots: [Slot],
  ads: [AdCount],
  weights: [Weight],
  promise: Promise,
) -> Verdict {
  opaque

  if (ads.get(promise.tier) else 0) == 0 { return :does_not_apply }
  if (ads.get(promise.versus) else 0) == 0 { return :does_not_apply }

  given = true_chance(:exposure, slots, ads, weights, promise.tier)
  base = true_chance(:exposure, slots, ads, weights, promise.versus)
  is_met = given.top * base.bottom * 1_000_000_000 >= promise.times.units * base.top * given.bottom
  if given.top > 0 and is_met { :kept } else { :broken }
}

// The same, by a category's own strip and weights, and the shared weights for its other tiers.
pub spec fn verdict_in(
  site: Site,
  category: Category,
  shared: [Weight],
  promise: Promise,
) -> Verdict {
  true_verdict(
    category.true_strip(site.slots),
    category.ads,
    category.true_weights(shared),
    promise,
  )
}

pub spec fn keeps_all_in(site: Site, category: Category, shared: [Weight]) -> Bool {
  every promise in site.promises { verdict_in(site, category, shared, promise) is not :broken }
}

// Says that `given` is at least `times` times `base`, with the denominators multiplied out.
spec fn is_enough(given: Fraction, times: Multiple, base: Fraction) -> Bool {
  given.numerator.value() * base.denominator.value() * 1_000_000_000
    >= times.units * base.numerator.value() * given.denominator.value()
}

// `chances` has one item for each tier.
pub fn verdict(promise: Promise, chances: [Chances?]) -> Verdict {
  claim (result is :does_not_apply)
    == (chances[promise.tier] is none or chances[promise.versus] is none)
  claim if chances[promise.tier] is some(mine) and chances[promise.versus] is some(theirs) {
    (result is :kept)
      == (mine.exposure.numerator.value() > 0
        and is_enough(mine.exposure, promise.times, theirs.exposure))
  }

  // Nobody who was promised more is told that all is well while they get no more than the others.
  claim if result is :kept
      and promise.times > 1
      and chances[promise.tier] is some(mine)
      and chances[promise.versus] is some(theirs) {
    mine.exposure.numerator.value() * theirs.exposure.denominator.value()
      > theirs.exposure.numerator.value() * mine.exposure.denominator.value()
  }

  buyer = chances[promise.tier] else return :does_not_apply
  other = chances[promise.versus] else return :does_not_apply

  // Nothing is five times nothing, but no buyer would call that a promise kept.
  if buyer.exposure.is_zero() { return :broken }

  owed = other.exposure.times(Fraction(promise.times.units, once.units))
  if buyer.exposure.is_at_least(owed) { :kept } else { :broken }
}

// Returns the multiple that buyers really get, or none if the other tier is never seen.
pub fn real_multiple(promise: Promise, chances: [Chances?]) -> Fraction? {
  buyer = try chances[promise.tier]
  other = try chances[promise.versus]
  buyer.exposure.divided_by(other.exposure)
}

// A comparison comes out the same however its two fractions are written.
proof fn compares_alike(
  given: Fraction,
  true_given: Ratio,
  times: Multiple,
  base: Fraction,
  true_base: Ratio,
) {
  (given_bottom, base_bottom) = (given.denominator.value(), base.denominator.value())

  require true_given.equals(given.numerator.value(), given_bottom)
  require true_base.equals(base.numerator.value(), base_bottom)

  claim (given.numerator.value() > 0) == (true_given.top > 0)
  claim is_enough(given, times, base)
    == (true_given.top * true_base.bottom * 1_000_000_000
      >= times.units * true_base.top * true_given.bottom)
}

// One category's chances for each tier, and its verdict for each of the site's promises.
pub data Assessment { chances: List<Chances?>, verdicts: List<Verdict> }

pub fn assess(site: Site, category: Category, shared: [Weight]) -> Assessment {
  claim rotation.are_true(
    result.chances,
    category.true_strip(site.slots),
    category.ads,
    category.true_weights(shared),
  )
  claim result.verdicts.size == site.promises.size
  claim every at, promise in site.promises {
    result.verdicts[at] == verdict_in(site, category, shared, promise)
  }

  slots = category.strip(site.slots)
  weights = category.weights(shared)
  chances = rotation.chances(slots, category.ads, weights)
  var verdicts = List<Verdict>()
  for at, promise in site.promises {
    invariant verdicts.size == at and every done in 0..at {
      verdicts[done] == true_verdict(slots, category.ads, weights, site.promises[done])
    }

    found = verdict(promise, chances)
    prove found == true_verdict(slots, category.ads, weights, promise) by {
      if chances[promise.tier] is some(mine) and chances[promise.versus] is some(theirs) {
        compares_alike(
          mine.exposure,
          true_chance(:exposure, slots, category.ads, weights, promise.tier),
          promise.times,
          theirs.exposure,
          true_chance(:exposure, slots, category.ads, weights, promise.versus),
        )
      }
    }

    verdicts.push(found)
  }

  Assessment { chances, verdicts }
}

pub fn are_kept_in(site: Site, category: Category, shared: [Weight]) -> Bool {
  claim result == keeps_all_in(site, category, shared)

  not assess(site, category, shared).verdicts.has(:broken)
}

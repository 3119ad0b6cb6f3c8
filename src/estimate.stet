// A quick test that lets the search skip a whole region of weights, if they all break a promise.
// It never accepts a set of weights. Only the exact chances do that.
//
// It works backward from the full page to a ceiling on the promise's margin, which is what buyers
// get less what they're owed. Each draw may use whichever of the region's weights suit the buyers
// best, and every rounding is in their favor. So if the ceiling is below zero, no set will do.
//
// backward.stet has that pass. It counts in quick.stet's numbers, and where the ceiling is then too
// near zero to tell, again in precise.stet's.
part backward, quick, precise

import big { Integer, Nat }
import ./by_tiers { count_at, tier_tickets }
import ./cone { Cone }
import ./drawing
import ./fraction { nat }
import ./layers { Layer, Pick, are_layers_of, are_picks, full_page_count, layers_of, lefts_after }
import ./margins { Margin, most_excess }
import ./promises { true_verdict }
import ./region { Bounds, Range, Region }
import ./site { AdCount, Promise, Slot, Weight, once }

// Estimates the margins in one category, by any weights.
pub type Estimator {
  pub readonly slots: ProofOnly<List<Slot>>,
  pub readonly ads: List<AdCount>,
  layers: List<Layer>,
}
  claim are_layers_of(@layers, @slots, @ads)

pub fn Estimator.new(slots: [Slot], ads: [AdCount]) -> Estimator {
  claim result.slots == slots and result.ads == ads

  Estimator { slots: proof_only(slots), ads, layers: layers_of(slots, ads) }
}

// A margin counts `credit` for each view of an ad of `tier`, less `debit` for each of `versus`.
data Terms { tier: Size, credit: Nat, versus: Size, debit: Nat }

spec fn Terms.in_steps_of(self, step: Int) -> Margin {
  Margin { tier: @tier, credit: @credit.value(), versus: @versus, debit: @debit.value(), step }
}

// Returns the terms of a promise's margin, multiplied by `factor`. A promise compares single ads,
// so each tier's views are also multiplied by the other's count.
fn Estimator.terms(self, promise: Promise, factor: Nat) -> Terms {
  claim result.tier == promise.tier and result.versus == promise.versus
  claim result.credit.value() == count_at(@ads, promise.versus) * 1_000_000_000 * factor.value()
  claim result.debit.value() == count_at(@ads, promise.tier) * promise.times.units * factor.value()

  Terms {
    tier: promise.tier,
    credit: nat(@ads[promise.versus]).mul(nat(once.units)).mul(factor),
    versus: promise.versus,
    debit: nat(@ads[promise.tier]).mul(nat(promise.times.units)).mul(factor),
  }
}

// A promise is broken all over the bounds if its margin is below zero, or if buyers get nothing.
proof fn is_broken_throughout(
  estimator: Estimator,
  promise: Promise,
  factor: Int,
  margin: Margin,
  ceiling: Int,
  bounds: Bounds,
) {
  (slots, ads) = (estimator.slots, estimator.ads)

  require count_at(ads, promise.tier) > 0, count_at(ads, promise.versus) > 0
  require margin.shows_broken(ceiling, promise, ads, factor), bounds.lows.size == ads.size
  require is_ceiling(ceiling, ads, margin, slots[..estimator.layers.size], bounds)

  claim every weights: List<Weight> {
    if bounds.hold(weights) { true_verdict(slots, ads, weights, promise) is :broken }
  } by {
    margins.low_ceiling_breaks(margin, ceiling, slots, ads, weights, promise, factor)
  }
}

// Returns a ceiling on `fineness` times the margin of a promise that applies, for all of the cone's
// sets.
fn Estimator.precise_ceiling(self, cone: Cone, promise: Promise, fineness: Nat) -> Integer {
  require cone.spans.size == @ads.size, @ads[promise.tier] > 0, @ads[promise.versus] > 0
  require not fineness.is_zero()
  claim every weights: List<Weight> {
    if result.negative and cone.has(weights) {
      true_verdict(@slots, @ads, weights, promise) is :broken
    }
  }

  terms = @terms(promise, fineness)
  ceiling = @work_backward(Precise { terms, cone })
  if ceiling.negative {
    prove not ceiling.magnitude.is_zero()
    spec margin = terms.in_steps_of(1)
    proof is_broken_throughout(
      self,
      promise,
      fineness.value(),
      margin,
      ceiling.value(),
      cone.bounds(),
    )
  }

  ceiling
}

// A ceiling on a promise's margin in `steps` of size `step`, and a precise one if that's in doubt.
data Ceiling { steps: Int, step: Nat, precise: Integer? }

fn Ceiling.is_negative(self) -> Bool { @precise?.negative else (@steps < 0) }

// Returns a ceiling on the margin of a promise that applies, for the region's sets and their
// multiples. This alone chooses between quick and precise numbers. A fineness takes time to work
// out, so it's only asked for if it's needed.
fn Estimator.ceiling(self, promise: Promise, region: Region, fineness: fn() -> Nat) -> Ceiling {
  require region.ranges.size == @ads.size, @ads[promise.tier] > 0, @ads[promise.versus] > 0
  claim every weights: List<Weight> {
    if result.is_negative() and region.bounds().hold(weights) {
      true_verdict(@slots, @ads, weights, promise) is :broken
    }
  }

  terms = @terms(promise, nat(1))
  step = @step(terms)
  steps = @work_backward(Quick { terms, step, region })
  if @is_in_doubt(steps) {
    return Ceiling {
      steps,
      step,
      precise: @precise_ceiling(Cone.over(region), promise, fineness()),
    }
  }

  spec margin = terms.in_steps_of(step.value())
  if steps < 0 {
    proof is_broken_throughout(self, promise, 1, margin, steps, region.bounds())
  }

  Ceiling { steps, step, precise: none }
}

// Says whether the buyers of a promise that applies get no exposure, by a margin that has no debit.
fn Estimator.is_never_seen(self, promise: Promise, region: Region, step: Nat) -> Bool {
  require region.ranges.size == @ads.size, @ads[promise.tier] > 0, @ads[promise.versus] > 0
  claim every weights: List<Weight> {
    if result and region.bounds().hold(weights) {
      true_verdict(@slots, @ads, weights, promise) is :broken
    }
  }

  terms = Terms { ..@terms(promise, nat(1)), debit: Nat.zero() }
  if @work_backward(Quick { terms, step, region }) != 0 { return false }

  proof is_broken_throughout(self, promise, 1, terms.in_steps_of(step.value()), 0, region.bounds())
  true
}

fn Estimator.is_always_broken(self, promise: Promise, region: Region) -> Bool {
  require region.ranges.size == @ads.size
  claim every weights: List<Weight> {
    if result and region.has(weights) { true_verdict(@slots, @ads, weights, promise) is :broken }
  }

  if @ads[promise.tier] == 0 or @ads[promise.versus] == 0 { return false }

  proof region.is_within_bounds()
  ceiling = @ceiling(promise, region, () => @fineness(region))

  // A margin of zero keeps the promise, unless buyers are never seen.
  ceiling.is_negative() or (ceiling.steps == 0 and @is_never_seen(promise, region, ceiling.step))
}

// Returns true only if every set in the region breaks a promise by the true chances too.
pub fn Estimator.rules_out(self, offered: [Promise], region: Region) -> Bool {
  claim every weights: List<Weight> {
    if result and region.has(weights) {
      any promise in offered { true_verdict(@slots, @ads, weights, promise) is :broken }
    }
  }

  for promise in offered {
    if @is_always_broken(promise, region) { return true }
  }

  false
}

// Returns a ceiling on `fineness` times the margin of a promise that applies, for all of the cone's
// sets. So ceilings that were worked out in different numbers can be compared.
pub fn Estimator.ceiling_in(self, cone: Cone, promise: Promise, fineness: Nat) -> Integer {
  require cone.spans.size == @ads.size, @ads[promise.tier] > 0, @ads[promise.versus] > 0
  claim every weights: List<Weight> {
    if result.negative and cone.has(weights) {
      true_verdict(@slots, @ads, weights, promise) is :broken
    }
  }

  // Quick numbers can't hold a span that's too large for a weight.
  region = cone.as_region() else return @precise_ceiling(cone, promise, fineness)
  Ceiling { steps, step, precise } = @ceiling(promise, region, () => fineness)
  precise else step.mul(fineness).to_integer().mul_int(steps)
}

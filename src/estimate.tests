import random
import ./fraction { Fraction, quotient }
import ./model { SmallStrip }
import ./promises
import ./rotation
import ./samples { Shape, open }
import ./site { Multiple, full_visibility }

// Compares the ceiling with the exact margin, for each tier against the next.
fn expect_close(slots: [Slot], ads: [AdCount], weights: [Weight]) {
  estimator = Estimator(slots, ads)
  chances = rotation.chances(slots, ads, weights)
  for tier, found in chances {
    versus = (tier + 1) % ads.size
    buyer = found?.exposure else continue
    other = chances[versus]?.exposure else continue
    terms = Terms { tier, credit: nat(7), versus, debit: nat(3) }
    size = estimator.step(terms)
    step = Fraction { numerator: size, denominator: nat(full_visibility.units) }
    given = steps(buyer.times(Fraction(ads[tier], 1)).times(Fraction(7, 1)), step)
    owed = steps(other.times(Fraction(ads[versus], 1)).times(Fraction(3, 1)), step)
    region = Region.only(weights)
    error = estimator.work_backward(Quick { terms, step: size, region }) - (given - owed)
    expect 0 <= error <= 1 + slots.size * (2 + ads.size * ads.size)

    only_credit = Terms { ..terms, debit: Nat.zero() }
    unopposed = estimator.work_backward(Quick { terms: only_credit, step: size, region })
    expect (unopposed == 0) == buyer.is_zero()
  }
}

fn steps(amount: Fraction, step: Fraction) -> Int {
  ratio = amount.divided_by(step) else panic("a step isn't zero")
  Int(
    quotient(ratio.numerator, ratio.denominator).to_u64() else panic("a page is about 2^60 steps")
  )
}

test "estimates are only a few steps above the exact margin" (
  strip: SmallStrip,
  ads: [AdCount; 3],
  weights: [Weight; 3],
) {
  expect_close(model.slots_of(strip), ads, weights)
}

test "estimates for a long strip are close to the exact margin, even where chances are tiny" {
  slots = List.filled(24, Slot { visibility: 0.7 })
  expect_close(slots, [5000, 30, 9], [1, 3, 5])
  expect_close(slots, [30, Int.max_value()], [1, Int.max_value()])
}

test "with many tiers or slots, estimates are close, and the tightest promises aren't ruled out" {
  shape = each(
    Shape { tiers: 2, slots: 40, most_ads: 60, most_weight: 9 },
    Shape { tiers: 3, slots: 14, most_ads: 12, most_weight: 30 },
    Shape { tiers: 4, slots: 7, most_ads: 1_000_000, most_weight: 5000 },
    Shape { tiers: 5, slots: 4, most_ads: 1_000_000_000, most_weight: 1_000_000_000 },
    Shape { tiers: 10, slots: 3, most_ads: 500, most_weight: 100 },
  )

  var rng = random.new(u64(each(0..5)))
  site = samples.site(edit rng, shape)
  ads = site.categories[0].ads
  expect_close(site.slots, ads, site.weights)
  expect not Estimator(site.slots, ads)
    .rules_out(samples.tightest_promises(site, site.weights), Region.only(site.weights))
}

test "a precise ceiling is at most a unit for each slot above the exact margin" (
  strip: SmallStrip,
  ads: [AdCount; 3],
  weights: [Weight; 3],
  offer: model.Offer,
) {
  slots = model.slots_of(strip)
  promise = Promise { tier: offer.tier, times: offer.times, versus: offer.versus }
  chances = rotation.chances(slots, ads, weights)
  buyer = chances[promise.tier]?.exposure else return
  other = chances[promise.versus]?.exposure else return

  (estimator, region) = (Estimator(slots, ads), Region.only(weights))
  fineness = estimator.fineness(region)
  terms = estimator.terms(promise, fineness)
  given = whole_units(buyer, ads[promise.tier], terms.credit)
  owed = whole_units(other, ads[promise.versus], terms.debit)
  error = estimator.precise_ceiling(Cone.over(region), promise, fineness).sub(given.sub(owed))
  expect error.to_int() is some(units) and 0 <= units <= 1 + slots.size
}

fn whole_units(exposure: Fraction, count: AdCount, rate: Nat) -> Integer {
  views = exposure.numerator.mul(nat(count)).mul(nat(full_visibility.units))
  quotient(views.mul(rate), exposure.denominator).to_integer()
}

test "a promise that's only just out of reach is ruled out in one go" (seed: u64, high: Weight) {
  var rng = random.new(seed)
  site = samples.just_out_of_reach(edit rng, 3)
  expect Estimator(site.slots, site.categories[0].ads)
    .rules_out(site.promises, Region { ranges: List.filled(3, Range { low: 1, high }) })
}

test "a promise that's met exactly is never ruled out" (
  ads: [AdCount; 2],
  weight: u16,
  times: u16,
) {
  // With one slot, the real multiple is the ratio of the weights.
  multiple = Int(times) + 1
  base = Int(weight) + 1
  promise = Promise { tier: 1, times: Multiple(multiple), versus: 0 }
  expect not Estimator([Slot { visibility: 0.3 }], ads)
    .rules_out([promise], Region.only([base, base * multiple]))
}

test "whatever is ruled out is broken by the exact chances" (
  strip: SmallStrip,
  ads: [AdCount; 3],
  weights: [Weight; 3],
  offer: model.Offer,
) {
  slots = model.slots_of(strip)
  promise = Promise { tier: offer.tier, times: offer.times, versus: offer.versus }
  if Estimator(slots, ads).rules_out([promise], Region.only(weights)) {
    expect promises.verdict(promise, rotation.chances(slots, ads, weights)) == :broken
  }
}

test "a clear shortfall is ruled out, and so is a tier that's never seen" {
  triple = [Promise { tier: 1, times: 3, versus: 0 }]
  expect Estimator([open, open], [100, 5]).rules_out(triple, Region.only([1, 3]))
  expect Estimator([Slot { visibility: 0 }], [100, 5]).rules_out(triple, Region.only([1, 9]))
}

test "a region isn't ruled out while one of its sets keeps the promises" (seed: u64) {
  var rng = random.new(seed)
  site = samples.site(edit rng, Shape { tiers: 4, slots: 4, most_ads: 9, most_weight: 50 })
  var ranges = List<Range>()
  for weight in site.weights {
    high = if rng.below(8) == 0 { Int.max_value() } else { weight + rng.below(3) }
    ranges.push(Range { low: max(weight - rng.below(3), 1), high })
  }

  expect not Estimator(site.slots, site.categories[0].ads)
    .rules_out(samples.tightest_promises(site, site.weights), Region { ranges })
}

test "a region is ruled out up to the weight that would keep the promise" {
  triple = [Promise { tier: 1, times: 3, versus: 0 }]
  estimator = Estimator([open], [100, 5])
  basic = Range { low: 10, high: Int.max_value() }
  expect estimator.rules_out(triple, Region { ranges: [basic, Range { low: 1, high: 29 }] })
  expect not estimator.rules_out(triple, Region { ranges: [basic, Range { low: 1, high: 30 }] })
}

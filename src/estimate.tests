import random
import ./fraction { Fraction }
import ./model { SmallStrip }
import ./promises
import ./samples { Shape }
import ./site { Multiple }

const open = Slot { visibility: 1 }

fn to_float(fraction: Fraction) -> F64 {
  fraction.numerator.to_integer().divide_to_float(fraction.denominator.to_integer())
    else panic("a chance is at most 1")
}

fn expect_close(slots: [Slot], ads: [AdCount], weights: [Weight]) {
  estimator = Estimator(slots, ads)
  views = estimator.views(weights)
  for tier, chances in rotation.chances(slots, ads, weights) {
    exposure = chances?.exposure else continue
    exact = to_float(exposure)
    error = (views[tier] / F64(ads[tier]) - exact).abs()
    expect error <= exact * estimator.relative_error() / 4.0 + underflow_allowance / 1e20
    expect estimator.is_ever_seen[tier] == not exposure.is_zero()
  }
}

test "estimates are well within their allowance" (
  strip: SmallStrip,
  ads: [AdCount; 3],
  weights: [Weight; 3],
) {
  expect_close(model.slots_of(strip), ads, weights)
}

test "so are those of a long strip, even where chances underflow" {
  slots = List.filled(24, Slot { visibility: 0.7 })
  expect_close(slots, [5000, 30, 9], [1, 3, 5])
  expect_close(slots, [30, Int.max_value()], [1, Int.max_value()])
}

test "with many tiers or slots, estimates are as close, and the tightest promises aren't ruled out" {
  shape = each(
    Shape { tiers: 2, slots: 40, most_ads: 60, most_weight: 9 },
    Shape { tiers: 3, slots: 14, most_ads: 12, most_weight: 30 },
    Shape { tiers: 4, slots: 7, most_ads: 1_000_000, most_weight: 5000 },
    Shape { tiers: 5, slots: 4, most_ads: 1_000_000_000, most_weight: 1_000_000_000 },
    Shape { tiers: 10, slots: 3, most_ads: 500, most_weight: 100 },
  )

  var rng = random.new(u64(each(0..5)))
  site = samples.site(edit rng, shape)
  ads = site.categories[0].ads
  expect_close(site.slots, ads, site.weights)
  expect not Estimator(site.slots, ads)
    .rules_out(samples.tightest_promises(site, site.weights), site.weights)
}

test "a promise that's met exactly is never ruled out" (
  ads: [AdCount; 2],
  weight: u16,
  times: u16,
) {
  // With one slot, the real multiple is the ratio of the weights.
  multiple = Int(times) + 1
  base = Int(weight) + 1
  promise = Promise { tier: 1, times: Multiple(multiple), versus: 0 }
  expect not Estimator([Slot { visibility: 0.3 }], ads)
    .rules_out([promise], [base, base * multiple])
}

test "whatever is ruled out is broken by the exact chances" (
  strip: SmallStrip,
  ads: [AdCount; 3],
  weights: [Weight; 3],
  offer: model.Offer,
) {
  slots = model.slots_of(strip)
  promise = Promise { tier: offer.tier, times: offer.times, versus: offer.versus }
  if Estimator(slots, ads).rules_out([promise], weights) {
    expect promises.verdict(promise, rotation.chances(slots, ads, weights)) == :broken
  }
}

test "a clear shortfall is ruled out, and so is a tier that's never seen" {
  triple = [Promise { tier: 1, times: 3, versus: 0 }]
  expect Estimator([open, open], [100, 5]).rules_out(triple, [1, 3])
  expect Estimator([Slot { visibility: 0 }], [100, 5]).rules_out(triple, [1, 9])
}
